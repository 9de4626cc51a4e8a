// The rules that every change to the store has to keep, whichever route makes it. They don't call
// the ticket's actions, so a slip in one of those isn't in the rule too.
import server/saved_state { Tx }
import ./claim_code { CodeHash }
import ./code_in_text { has_working_code_in }
import ./staff { cobbler_role, counter_role }
import ./state { State }
import ./ticket { Change, Consent, Job, Place, Quote, Stamp, Ticket }

pub fn enforce(before: State, after: State, edit tx: Tx) {
  State { tickets } = after  // A new table won't compile until it's listed here.

  none_is_lost = tickets.all_changes(before.tickets, (_, _, now) => now is not none)
  kept_none_is_lost = tx.keeps_rule("a ticket is never removed", none_is_lost)
  proved require kept_none_is_lost

  closed_is_final =
    tickets.all_old_rows(before.tickets, was => was.place is not :collected | :returned)
  kept_closed_is_final = tx.keeps_rule("a closed ticket never changes", closed_is_final)
  proved require kept_closed_is_final

  same_drop_off = all_edits(before, after, (was, now) => {
    now.customer == was.customer and now.description == was.description and now.opened == was.opened
  })

  kept_same_drop_off = tx.keeps_rule("what was noted at drop-off never changes", same_drop_off)
  proved require kept_same_drop_off

  codes_on_record = all_edits(before, after, records_code_change)
  kept_codes_on_record = tx.keeps_rule("every change of code stays on record", codes_on_record)
  proved require kept_codes_on_record

  stamp = Stamp { by: tx.user_id, at: tx.now }
  truly_stamped = tickets.all_changes(before.tickets, (_, was, now) => {
    if now is some(later) { has_true_stamps(was, later, stamp) } else { true }
  })

  kept_truly_stamped = tx.keeps_rule("a stamp says who made the change, and when", truly_stamped)
  proved require kept_truly_stamped

  in_order = tickets.all_changes(before.tickets, (_, was, now) => may_move(was?.place, now?.place))
  kept_in_order = tx.keeps_rule("shoes skip no place", in_order)
  proved require kept_in_order

  stays_ready = all_edits(before, after, (was, now) => {
    not (was.place == :ready and now.place == :shelf) or has_new_work(was, now)
  })

  kept_stays_ready = tx.keeps_rule("ready shoes go back only for more work", stays_ready)
  proved require kept_stays_ready

  terms_hold = all_edits(before, after, keeps_terms)
  kept_terms_hold = tx.keeps_rule("the customer's terms don't change", terms_hold)
  proved require kept_terms_hold

  work_on_record = all_edits(before, after, records_work_changes)
  kept_work_on_record = tx.keeps_rule("every change to the work stays on record", work_on_record)
  proved require kept_work_on_record

  work_in_order = tickets.all_changes(before.tickets, (_, was, now) => {
    if now is some(later) { may_mark_done(was, later) } else { true }
  })

  kept_work_in_order = tx.keeps_rule("a job is marked done only at the bench", work_in_order)
  proved require kept_work_in_order

  one_mark_alone = all_edits(before, after, loses_mark_alone)
  kept_one_mark_alone = tx.keeps_rule("taking back a mark changes nothing else", one_mark_alone)
  proved require kept_one_mark_alone

  no_code_in_text = tickets.all_changes(before.tickets, (_, was, now) => {
    if now is some(later) { not would_store_code(before, was, later) } else { true }
  })

  kept_no_code_in_text = tx.keeps_rule("no new text holds a working code", no_code_in_text)
  proved require kept_no_code_in_text

  by_right_role = tickets.all_changes(before.tickets, (_, was, now) => {
    (tx.role == counter_role or counter_facts(was) == counter_facts(now))
      and (tx.role == cobbler_role or not is_cobblers_work(was, now))
  })

  tx.guard_rule("each role does only its own work", by_right_role)
}

// Whether `rule` holds for each ticket that was edited, as opposed to added or removed.
fn all_edits(before: State, after: State, rule: fn(Ticket, Ticket) -> Bool) -> Bool {
  after.tickets.all_changes(before.tickets, (_, was, now) => {
    if was is some(earlier) and now is some(later) { rule(earlier, later) } else { true }
  })
}

// No entry is dropped or edited, and the code doesn't change without a new one.
fn records_code_change(was: Ticket, now: Ticket) -> Bool {
  count = was.code_replacements.size
  now.code_replacements.first_items(count) == was.code_replacements
    and (now.code_hash == was.code_hash or now.code_replacements.size > count)
}

// No entry is removed or edited, and a new one comes with each added or dropped repair, each
// corrected price and a return.
fn records_work_changes(was: Ticket, now: Ticket) -> Bool {
  now.changes.first_items(was.changes.size) == was.changes
    and (now.place != :returned or adds_entry(was, now, entry => entry.kind == :returned))
    and every index in 0..now.jobs.size { records_job(was, now, index) }
}

fn records_job(was: Ticket, now: Ticket, index: Int) -> Bool {
  job = now.jobs[index]
  earlier = was.jobs.get(index) else return job.consent == :unanswered
    or adds_entry(was, now, entry => entry.kind == :added and entry.job == index + 1)

  records_drop = job.consent != :dropped
    or earlier.consent == :dropped
    or now.place == :returned  // The return's entry stands for it.
    or adds_entry(was, now, entry => entry.kind == :dropped and entry.job == index + 1)

  records_price = job.price() == earlier.price() or adds_entry(was, now, entry => {
    entry.kind == :repriced
      and entry.job == index + 1
      and entry.old_price == earlier.price()
      and entry.new_price == job.price()
  })

  records_drop and records_price
}

fn adds_entry(was: Ticket, now: Ticket, fits: fn(Change) -> Bool) -> Bool {
  any index in was.changes.size..now.changes.size { fits(now.changes[index]) }
}

// Whether each stamp that this change adds is `stamp`.
fn has_true_stamps(was: Ticket?, now: Ticket, stamp: Stamp) -> Bool {
  first_new_code = was?.code_replacements.size else 0
  first_new_change = was?.changes.size else 0
  (was is not none or now.opened == stamp)
    and (now.collected is none or now.collected == stamp)
    and every index in first_new_code..now.code_replacements.size {
      now.code_replacements[index].stamp == stamp
    }
    and every index in first_new_change..now.changes.size { now.changes[index].stamp == stamp }
}

fn may_move(from: Place?, to: Place?) -> Bool {
  match (from, to) {
    (none, some(:shelf))
      | (some(:shelf), some(:bench))
      | (some(:shelf), some(:returned))
      | (some(:bench), some(:shelf))
      | (some(:bench), some(:ready))
      | (some(:ready), some(:collected))
      | (some(:ready), some(:shelf)) => true  // That last one is for more work.
    else => from == to
  }
}

// Whether there's a first yes to an extra, a mark that's taken back, or an added repair.
fn has_new_work(was: Ticket, now: Ticket) -> Bool {
  any index in 0..now.jobs.size {
    if index < was.jobs.size {
      (was.jobs[index].consent == :unanswered and now.jobs[index].consent == :approved)
        or loses_mark(was, now, index)
    } else {
      now.jobs[index].consent == :agreed
    }
  }
}

// No job is removed or gets another quote, and an extra that's added has to wait for the customer's
// answer.
fn keeps_terms(was: Ticket, now: Ticket) -> Bool {
  now.shoes == was.shoes and now.jobs.size >= was.jobs.size and every index in 0..now.jobs.size {
    job = now.jobs[index]
    if index < was.jobs.size {
      job.quote == was.jobs[index].quote and may_become(was.jobs[index].consent, job.consent)
    } else {
      job.consent is :agreed | :unanswered and job.corrected_price is none
    }
  }
}

table may_become(was: Consent, now: Consent) -> Bool {
  :agreed     | :dropped               => true
  :unanswered | :approved or :declined => true
  :approved   | :declined              => true
  _           | _                      => was == now
}

fn may_mark_done(was: Ticket?, now: Ticket) -> Bool {
  every index in 0..now.jobs.size {
    was_done = was is some(earlier) and index < earlier.jobs.size and earlier.jobs[index].is_done
    was_done or was?.place == :bench or not now.jobs[index].is_done
  }
}

fn loses_mark(was: Ticket, now: Ticket, index: Int) -> Bool {
  was.jobs.get(index)?.is_done == true and now.jobs.get(index)?.is_done == false
}

// A change that takes back a mark does nothing else, except to send ready shoes to the shelf. So no
// mark is lost as a side effect of a move, an answer, a drop, a correction or a return.
fn loses_mark_alone(was: Ticket, now: Ticket) -> Bool {
  every lost in 0..was.jobs.size {
    not loses_mark(was, now, lost) or differs_only_in_mark(was, now, lost)
  }
}

fn differs_only_in_mark(was: Ticket, now: Ticket, lost: Int) -> Bool {
  now.place == (if was.place == :ready { :shelf } else { was.place })
    and now.changes == was.changes
    and now.code_replacements == was.code_replacements
    and now.jobs.size == was.jobs.size
    and every index, job in was.jobs {
      now.jobs[index] == Job { ..job, is_done: job.is_done and index != lost }
    }
}

// Whether saving `now` in place of `was` would add a text that holds a working code. It asks the
// state from before the change, in which a code that's being replaced still works. A text that's
// already stored doesn't count, or an old ticket that holds a code could never change again.
fn would_store_code(before: State, was: Ticket?, now: Ticket) -> Bool {
  // A new field won't compile until it's listed here. If staff type it, test it below.
  Ticket {
    customer,
    description,
    jobs,
    code_replacements,
    changes,
    shoes: _,
    opened: _,
    code_hash: _,
    place: _,
    collected: _,
  } = now

  is_new_with_code(before, was?.customer, customer)
    or is_new_with_code(before, was?.description, description)
    or any index in 0..jobs.size {
      is_new_with_code(before, was?.jobs.get(index)?.quote.work, jobs[index].quote.work)
    }
    or any index in 0..code_replacements.size {
      is_new_with_code(
        before,
        was?.code_replacements.get(index)?.identity_check,
        code_replacements[index].identity_check,
      )
    }
    or any index in 0..changes.size {
      changes[index].reason is some(reason)
        and is_new_with_code(before, was?.changes.get(index)?.reason, reason)
    }
}

fn is_new_with_code(before: State, stored: Str?, text: Str) -> Bool {
  stored != text and has_working_code_in(before, [text])
}

// What only counter staff may change: the bill, the customer's answers, the code, the records,
// and whether the shoes have left.
data CounterFacts {
  billed: List<Quote>,
  approved: List<Int>,
  declined: List<Int>,
  code_hash: CodeHash,
  replacement_count: Int,
  change_count: Int,
  has_left: Bool,
}

fn counter_facts(stored: Ticket?) -> CounterFacts? {
  ticket = try stored
  CounterFacts {
    billed: ticket.jobs.filter(job => job.consent is :agreed | :approved).map(job => job.quote),
    approved: jobs_where(stored, job => job.consent == :approved),
    declined: jobs_where(stored, job => job.consent == :declined),
    code_hash: ticket.code_hash,
    replacement_count: ticket.code_replacements.size,
    change_count: ticket.changes.size,
    has_left: ticket.place is :collected | :returned,
  }
}

// Only cobblers say which jobs are done, propose extras, and move shoes to or from the bench.
fn is_cobblers_work(was: Ticket?, now: Ticket?) -> Bool {
  jobs_where(was, job => job.is_done) != jobs_where(now, job => job.is_done)
    or jobs_where(was, job => job.consent is not :agreed | :dropped)
      != jobs_where(now, job => job.consent is not :agreed | :dropped)
    or (now?.place != was?.place and (was?.place == :bench or now?.place is some(:bench | :ready)))
}

// The positions of the ticket's jobs for which `passes` is true.
fn jobs_where(stored: Ticket?, passes: fn(Job) -> Bool) -> List<Int> {
  ticket = stored else return []
  var positions = List<Int>()
  for index, job in ticket.jobs {
    if passes(job) { positions.push(index) }
  }

  positions
}
