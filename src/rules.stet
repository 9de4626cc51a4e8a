// The rules that every change to the store has to keep, whichever route makes it. They don't call
// the ticket's actions, so a slip in one of those isn't in the rule too.
import server/saved_state { Tx }
import ./claim_code { CodeHash }
import ./code_in_text { has_working_code_in }
import ./staff { cobbler_role, counter_role }
import ./state { State }
import ./ticket { Change, Consent, Job, Place, Quote, Stamp, Ticket }

pub fn enforce(before: State, after: State, edit tx: Tx) {
  State { tickets: _ } = after  // A new table won't compile until it's listed here.
  changed = ChangedTickets { before, after }
  stamp = Stamp { by: tx.user_id, at: tx.now }

  keep(edit tx, "a ticket is never removed", changed.all((_, now) => now is not none))
  keep(edit tx, "a closed ticket never changes", changed.all((was, _) => not has_left(was)))
  keep(edit tx, "what was noted at drop-off never changes", changed.all_edited(keeps_drop_off))
  keep(edit tx, "every change of code stays on record", changed.all_edited(records_code_change))
  keep(edit tx, "a stamp says who made the change, and when", changed.all_saved((was, now) => {
    has_true_stamps(was, now, stamp)
  }))

  keep(edit tx, "shoes skip no place", changed.all(may_move))
  keep(edit tx, "ready shoes go back only for more work", changed.all_edited(goes_back_for_work))
  keep(edit tx, "the customer's terms don't change", changed.all_edited(keeps_terms))
  keep(edit tx, "every change to the work stays on record", changed.all_edited(records_work_change))
  keep(edit tx, "a job is marked done only at the bench", changed.all_saved(may_mark_done))
  keep(edit tx, "taking back a mark changes nothing else", changed.all_edited(loses_mark_alone))
  keep(edit tx, "no new text holds a working code", changed.all_saved((was, now) => {
    not would_store_code(before, was, now)
  }))

  // Only a function that has such a line of its own passes on the proofs that `keep` asks for.
  // Without it, the rules would have to hold of any two states.
  proved require true

  // This one is checked on every write, but isn't proved.
  by_right_role = changed.all((was, now) => is_work_of(tx.role, was, now))
  tx.guard_rule("each role does only its own work", by_right_role)
}

// Refuses a change that breaks this rule, and has the prover show that no route makes one.
inline fn keep(edit tx: Tx, rule: Literal, holds: Bool) {
  kept = tx.keeps_rule(rule, holds)
  proved require kept
}

// The tickets that one change adds, edits or removes. A rule is given each as it was and as it now
// is, with none for a ticket that didn't exist, or no longer does.
type ChangedTickets { before: read State, after: read State }

fn ChangedTickets.all(self, rule: fn(Ticket?, Ticket?) -> Bool) -> Bool {
  @after.tickets.all_changes(@before.tickets, (_, was, now) => rule(was, now))
}

// Leaves out those that were removed.
fn ChangedTickets.all_saved(self, rule: fn(Ticket?, Ticket) -> Bool) -> Bool {
  @all((was, now) => if now is some(saved) { rule(was, saved) } else { true })
}

// Leaves out those that were added or removed.
fn ChangedTickets.all_edited(self, rule: fn(Ticket, Ticket) -> Bool) -> Bool {
  @all_saved((was, now) => if was is some(earlier) { rule(earlier, now) } else { true })
}

fn has_left(ticket: Ticket?) -> Bool { ticket?.place is some(:collected | :returned) }

fn keeps_drop_off(was: Ticket, now: Ticket) -> Bool {
  now.customer == was.customer and now.description == was.description and now.opened == was.opened
}

// No entry is dropped or edited, and the code doesn't change without a new one.
fn records_code_change(was: Ticket, now: Ticket) -> Bool {
  count = was.code_replacements.size
  now.code_replacements.first_items(count) == was.code_replacements
    and (now.code_hash == was.code_hash or now.code_replacements.size > count)
}

// No entry is removed or edited, and a new one comes with each added or dropped repair, each
// corrected price and a return.
fn records_work_change(was: Ticket, now: Ticket) -> Bool {
  now.changes.first_items(was.changes.size) == was.changes
    and (now.place != :returned or adds_entry(was, now, entry => entry.kind == :returned))
    and every index in 0..now.jobs.size { records_job(was, now, index) }
}

fn records_job(was: Ticket, now: Ticket, index: Int) -> Bool {
  job = now.jobs[index]
  earlier = was.jobs.get(index) else return job.consent == :unanswered
    or adds_entry(was, now, entry => entry.kind == :added and entry.job == index + 1)

  records_drop = job.consent != :dropped
    or earlier.consent == :dropped
    or now.place == :returned  // The return's entry stands for it.
    or adds_entry(was, now, entry => entry.kind == :dropped and entry.job == index + 1)

  records_price = job.price() == earlier.price() or adds_entry(was, now, entry => {
    entry.kind == :repriced
      and entry.job == index + 1
      and entry.old_price == earlier.price()
      and entry.new_price == job.price()
  })

  records_drop and records_price
}

fn adds_entry(was: Ticket, now: Ticket, fits: fn(Change) -> Bool) -> Bool {
  any index in was.changes.size..now.changes.size { fits(now.changes[index]) }
}

// Whether each stamp that this change adds is `stamp`.
fn has_true_stamps(was: Ticket?, now: Ticket, stamp: Stamp) -> Bool {
  first_new_code = was?.code_replacements.size else 0
  first_new_change = was?.changes.size else 0
  (was is not none or now.opened == stamp)
    and (now.collected is none or now.collected == stamp)
    and every index in first_new_code..now.code_replacements.size {
      now.code_replacements[index].stamp == stamp
    }
    and every index in first_new_change..now.changes.size { now.changes[index].stamp == stamp }
}

fn may_move(was: Ticket?, now: Ticket?) -> Bool {
  (from, to) = (was?.place, now?.place)
  match (from, to) {
    (none, some(:shelf))
      | (some(:shelf), some(:bench))
      | (some(:shelf), some(:returned))
      | (some(:bench), some(:shelf))
      | (some(:bench), some(:ready))
      | (some(:ready), some(:collected))
      | (some(:ready), some(:shelf)) => true  // That last one is for more work.
    else => from == to
  }
}

fn goes_back_for_work(was: Ticket, now: Ticket) -> Bool {
  not (was.place == :ready and now.place == :shelf) or has_new_work(was, now)
}

// Whether there's a first yes to an extra, a mark that's taken back, or an added repair.
fn has_new_work(was: Ticket, now: Ticket) -> Bool {
  any index in 0..now.jobs.size {
    if index < was.jobs.size {
      (was.jobs[index].consent == :unanswered and now.jobs[index].consent == :approved)
        or loses_mark(was, now, index)
    } else {
      now.jobs[index].consent == :agreed
    }
  }
}

// No job is removed or gets another quote, and an extra that's added has to wait for the customer's
// answer.
fn keeps_terms(was: Ticket, now: Ticket) -> Bool {
  now.shoes == was.shoes and now.jobs.size >= was.jobs.size and every index in 0..now.jobs.size {
    job = now.jobs[index]
    if index < was.jobs.size {
      job.quote == was.jobs[index].quote and may_become(was.jobs[index].consent, job.consent)
    } else {
      job.consent is :agreed | :unanswered and job.corrected_price is none
    }
  }
}

table may_become(was: Consent, now: Consent) -> Bool {
  :agreed     | :dropped               => true
  :unanswered | :approved or :declined => true
  :approved   | :declined              => true
  _           | _                      => was == now
}

fn may_mark_done(was: Ticket?, now: Ticket) -> Bool {
  every index in 0..now.jobs.size {
    was_done = was is some(earlier) and index < earlier.jobs.size and earlier.jobs[index].is_done
    was_done or was?.place == :bench or not now.jobs[index].is_done
  }
}

fn loses_mark(was: Ticket, now: Ticket, index: Int) -> Bool {
  was.jobs.get(index)?.is_done == true and now.jobs.get(index)?.is_done == false
}

// A change that takes back a mark does nothing else, except to send ready shoes to the shelf. So no
// mark is lost as a side effect of a move, an answer, a drop, a correction or a return.
fn loses_mark_alone(was: Ticket, now: Ticket) -> Bool {
  every lost in 0..was.jobs.size {
    not loses_mark(was, now, lost) or differs_only_in_mark(was, now, lost)
  }
}

fn differs_only_in_mark(was: Ticket, now: Ticket, lost: Int) -> Bool {
  now.place == (if was.place == :ready { :shelf } else { was.place })
    and now.changes == was.changes
    and now.code_replacements == was.code_replacements
    and now.jobs.size == was.jobs.size
    and every index, job in was.jobs {
      now.jobs[index] == Job { ..job, is_done: job.is_done and index != lost }
    }
}

// Whether saving `now` in place of `was` would add a text that holds a working code. It asks the
// state from before the change, in which a code that's being replaced still works. A text that's
// already stored doesn't count, or an old ticket that holds a code could never change again.
fn would_store_code(before: State, was: Ticket?, now: Ticket) -> Bool {
  // A new field won't compile until it's listed here. If staff type it, test it below.
  Ticket {
    customer,
    description,
    jobs,
    code_replacements,
    changes,
    shoes: _,
    opened: _,
    code_hash: _,
    place: _,
    collected: _,
  } = now

  is_new_with_code(before, was?.customer, customer)
    or is_new_with_code(before, was?.description, description)
    or any index in 0..jobs.size {
      is_new_with_code(before, was?.jobs.get(index)?.quote.work, jobs[index].quote.work)
    }
    or any index in 0..code_replacements.size {
      is_new_with_code(
        before,
        was?.code_replacements.get(index)?.identity_check,
        code_replacements[index].identity_check,
      )
    }
    or any index in 0..changes.size {
      changes[index].reason is some(reason)
        and is_new_with_code(before, was?.changes.get(index)?.reason, reason)
    }
}

fn is_new_with_code(before: State, stored: Str?, text: Str) -> Bool {
  stored != text and has_working_code_in(before, [text])
}

fn is_work_of(role: Int, was: Ticket?, now: Ticket?) -> Bool {
  (role == counter_role or counter_facts(was) == counter_facts(now))
    and (role == cobbler_role or not is_cobblers_work(was, now))
}

// What only counter staff may change: the bill, the customer's answers, the code, the records,
// and whether the shoes have left.
data CounterFacts {
  billed: List<Quote>,
  approved: List<Int>,
  declined: List<Int>,
  code_hash: CodeHash,
  replacement_count: Int,
  change_count: Int,
  has_left: Bool,
}

fn counter_facts(stored: Ticket?) -> CounterFacts? {
  ticket = try stored
  CounterFacts {
    billed: ticket.jobs.filter(job => job.consent is :agreed | :approved).map(job => job.quote),
    approved: jobs_where(stored, job => job.consent == :approved),
    declined: jobs_where(stored, job => job.consent == :declined),
    code_hash: ticket.code_hash,
    replacement_count: ticket.code_replacements.size,
    change_count: ticket.changes.size,
    has_left: has_left(stored),
  }
}

// Only cobblers say which jobs are done, propose extras, and move shoes to or from the bench.
fn is_cobblers_work(was: Ticket?, now: Ticket?) -> Bool {
  jobs_where(was, job => job.is_done) != jobs_where(now, job => job.is_done)
    or jobs_where(was, job => job.consent is not :agreed | :dropped)
      != jobs_where(now, job => job.consent is not :agreed | :dropped)
    or (now?.place != was?.place and (was?.place == :bench or now?.place is some(:bench | :ready)))
}

// The positions of the ticket's jobs for which `passes` is true.
fn jobs_where(stored: Ticket?, passes: fn(Job) -> Bool) -> List<Int> {
  ticket = stored else return []
  var positions = List<Int>()
  for index, job in ticket.jobs {
    if passes(job) { positions.push(index) }
  }

  positions
}
