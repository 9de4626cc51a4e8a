// These tests break each rule in `enforce` on purpose. The routes never do, so nothing else
// would notice if a rule were weakened or removed.
import ./claim_code { ClaimCode }
import ./ticket { Answer, CodeReplacement, DropOff, Price, Words, with_changes, with_price }

const stamp = Stamp { by: "ann", at: Moment.epoch() }

fn heel(price: Price = 10) -> Quote { Quote { shoes: :left, work: "heel", price } }

fn drop_off_with(repairs: [Quote]) -> DropOff {
  DropOff { customer: "Dee", description: "boots", shoes: :pair, repairs }
}

fn opened(repairs: [Quote] = [heel()]) -> Ticket {
  Ticket.open(drop_off_with(repairs), [0; 32], stamp)
}

type Stage = new | on_bench | proposed | approved | declined | done | ready | collected

// The same ticket, once it has been through each stage up to this one.
fn at(stage: Stage) -> Ticket {
  var ticket = opened()
  for step in Stage.all[..=Int(stage)] {
    match step {
      :new => {}
      :on_bench => ticket.move_to_bench()
      :proposed => ticket.propose_extra(heel())
      :approved => ticket.record_answer(2, :yes)
      :declined => ticket.record_answer(2, :no)
      :done => ticket.finish_job(1)
      :ready => ticket.move_to_ready()
      :collected => ticket.pick_up(stamp)
    }
  }

  ticket
}

// The name of the first rule that's broken when `role` makes this change to a ticket.
fn broken(role: Int, was: Ticket?, now: Ticket?) -> Text? {
  var before = State {}, tx = saved_state.fake_tx("ann", Moment.epoch(), role)
  if was is some(ticket) { before.tickets.put("t", ticket) }
  var after = copy before
  if now is some(ticket) { after.tickets.put("t", ticket) } else { after.tickets.remove("t") }
  saved_state.run_rules(before, after, edit tx)
  "{try tx.broken_rule?.text()}"
}

test "a ticket is never removed" {
  expect broken(counter_role, at(each(Stage.all)), none) == "a ticket is never removed"
}

fn Ticket.given_back(self) -> Ticket {
  var ticket = copy self
  ticket.give_back("moving away", stamp)
  ticket
}

test "a closed ticket never changes" {
  (was, now) = each((at(:collected), at(:ready)), (opened().given_back(), opened()))
  expect broken(counter_role, was, now) == "a closed ticket never changes"
}

fn false_stamp() -> Stamp {
  each(Stamp { ..stamp, by: "bo" }, Stamp { ..stamp, at: stamp.at + 1s })
}

test "the customer, the description and the opening stamp stay as they were" {
  now = each(
    Ticket.open(DropOff { ..drop_off_with([heel()]), customer: "Eve" }, [0; 32], stamp),
    Ticket.open(DropOff { ..drop_off_with([heel()]), description: "clogs" }, [0; 32], stamp),
    Ticket.open(drop_off_with([heel()]), [0; 32], false_stamp()),
  )
  expect broken(counter_role, opened(), now) == "what was noted at drop-off never changes"
}

// A new ticket whose code has been replaced once for each pair: by the hash that's filled with that
// byte, after that check of the customer.
fn recoded(replacements: [(u8, Words)], by: Stamp = stamp) -> Ticket {
  var ticket = opened()
  for (byte, identity_check) in replacements {
    ticket.replace_code([byte; 32], CodeReplacement { stamp: by, identity_check })
  }

  ticket
}

test "no code is changed off the record, and no entry is dropped or rewritten" {
  (was, now) = each(
    (opened(), Ticket.open(drop_off_with([heel()]), [1; 32], stamp)),
    (recoded([(1, "passport")]), recoded([(2, "passport")])),
    (recoded([(0, "passport")]), opened()),
    (recoded([(1, "none")]), recoded([(1, "passport")])),
    (recoded([(1, "none")]), recoded([(1, "passport"), (2, "passport")])),
  )
  expect broken(counter_role, was, now) == "every change of code stays on record"
}

fn Ticket.with_repair(self, by: Stamp = stamp) -> Ticket {
  var ticket = copy self
  ticket.add_repair(heel(), by)
  ticket
}

fn Ticket.after_drop(self, number: Int, reason: Words = "too dear") -> Ticket {
  var ticket = copy self
  ticket.drop_repair(number, reason, stamp)
  ticket
}

fn Ticket.repriced(self, number: Int, price: Price) -> Ticket {
  var ticket = copy self
  ticket.correct_price(number, price, "a slip", stamp)
  ticket
}

test "nothing is stamped with another's name or another time" {
  forged = false_stamp()
  var collected = at(:ready)
  collected.pick_up(forged)
  (was, now) = each<(Ticket?, Ticket)>(
    (none, Ticket.open(drop_off_with([heel()]), [0; 32], forged)),
    (opened(), recoded([(1, "passport")], by: forged)),
    (at(:ready), collected),
    (opened(), opened().with_repair(by: forged)),
  )
  expect broken(counter_role, was, now) == "a stamp says who made the change, and when"
}

test "shoes skip no place" {
  (was, now) = each<(Ticket?, Ticket)>(
    (none, at(:on_bench)),
    (at(:new), at(:ready)),
    (at(:done), at(:collected)),
    (at(:on_bench), opened().given_back()),
    (at(:ready), opened().given_back()),
  )
  expect broken(counter_role, was, now) == "shoes skip no place"
}

// A ticket that's on the shelf with an extra, and has had these answers to it.
fn with_extra(answers: [Answer]) -> Ticket {
  var ticket = opened()
  ticket.propose_extra(heel())
  for answer in answers { ticket.record_answer(2, answer) }
  ticket
}

// This ticket once a cobbler has done these jobs at the bench, and left the shoes in `place`.
fn Ticket.left_at(self, place: Place, done: [Int]) -> Ticket {
  var ticket = copy self
  ticket.move_to_bench()
  for number in done { ticket.finish_job(number) }
  match place {
    :bench => {}
    :shelf => ticket.move_to_shelf()
    :ready => ticket.move_to_ready()
    :collected | :returned => panic("a cobbler can't close a ticket")
  }

  ticket
}

// A ticket with two repairs, which is on the bench with these jobs done.
fn on_bench(done: [Int]) -> Ticket { opened([heel(), heel()]).left_at(:bench, done) }

test "ready shoes don't go back for nothing, for a no, or for a yes that was given earlier" {
  (was, now) = each(
    (with_extra([]).left_at(:ready, done: [1]), with_extra([]).left_at(:shelf, done: [1])),
    (with_extra([]).left_at(:ready, done: [1]), with_extra([:no]).left_at(:shelf, done: [1])),
    (
      with_extra([:yes]).left_at(:ready, done: [1, 2]),
      with_extra([:yes]).left_at(:shelf, done: [1, 2]),
    ),
  )
  expect broken(counter_role, was, now) == "ready shoes go back only for more work"
}

test "nothing is quoted again, removed, slipped in, or taken back from a no or a drop" {
  (was, now) = each(
    (opened([heel(10)]), opened([heel(11)])),
    (opened([heel(), heel()]), opened([heel()])),
    (at(:on_bench), at(:approved)),
    (at(:declined), at(:approved)),
    (opened().after_drop(1), opened()),
    (opened(), with_price(opened().with_repair(), 2, 5)),
    (with_extra([]), opened([heel(), heel()]).after_drop(2)),
  )
  expect broken(counter_role, was, now) == "the customer's terms don't change"
}

test "the work isn't changed off the record, and no entry is removed or rewritten" {
  two = opened([heel(), heel()])
  (was, now) = each(
    (opened(), two),
    (opened(), two.with_repair()),
    (opened().with_repair(), two),
    (opened().with_repair(by: false_stamp()), opened().with_repair()),
    (opened().after_drop(1), opened().after_drop(1, "in a hurry")),
    (two, with_changes(two.after_drop(1), [])),
    (two, with_changes(two.after_drop(1), two.after_drop(2).changes)),
    (two, with_changes(two.given_back(), [])),
    (two, with_price(two, 1, 5)),
    (two, with_price(two.repriced(1, 6), 1, 5)),
    (two, with_price(two.repriced(2, 5), 1, 5)),
    (with_price(two, 1, 6), two.repriced(1, 5)),
  )
  expect broken(counter_role, was, now) == "every change to the work stays on record"
}

test "no job is marked done away from the bench" {
  expect broken(cobbler_role, opened([heel(), heel()]), on_bench([1]))
    == "a job is marked done only at the bench"
}

test "no mark is taken back along with another change" {
  two = opened([heel(), heel()])
  (was, now) = each(
    (on_bench([1]), on_bench([2])),
    (on_bench([1, 2]), on_bench([])),
    (on_bench([1]), two),
    (on_bench([1]), on_bench([]).after_drop(1)),
    (on_bench([1]), on_bench([]).repriced(each(1, 2), 5)),
    (on_bench([1]), on_bench([]).repriced(1, 5).repriced(1, 10)),
    (on_bench([1]), with_changes(on_bench([]), two.after_drop(1).changes)),
    (two.left_at(:shelf, done: [1]), two.given_back()),
    (opened().left_at(:shelf, done: [1]), with_extra([])),
    (opened().left_at(:shelf, done: [1]), recoded([(1, "passport")])),
    (with_extra([]).left_at(:ready, done: [1]), with_extra([each(Answer.all)])),
    (with_extra([:yes]).left_at(:shelf, done: [2]), with_extra([:yes, :no])),
  )
  expect broken(cobbler_role, was, now) == "taking back a mark changes nothing else"
}

test "no new text holds a working code, though one that's already stored may" {
  printed = "7KQ2-M9XD-40TB"
  hash = ClaimCode.read(printed)?.hash() else panic("that's a code")
  clean = Ticket.open(drop_off_with([heel()]), hash, stamp)
  quote = Quote { ..heel(), work: printed }
  var once = copy clean, replaced = copy clean
  once.propose_extra(quote)
  replaced.replace_code([1; 32], CodeReplacement { stamp, identity_check: printed })
  var twice = copy once, moved = copy once
  twice.propose_extra(quote)
  moved.move_to_bench()

  expect broken(cobbler_role, clean, once) == "no new text holds a working code"
  expect broken(cobbler_role, once, twice) == "no new text holds a working code"
  expect broken(counter_role, clean, replaced) == "no new text holds a working code"
  expect broken(counter_role, clean, clean.after_drop(1, printed))
    == "no new text holds a working code"
  expect broken(cobbler_role, once, moved) is none
}

fn Ticket.after_yes(self, number: Int) -> Ticket {
  var ticket = copy self
  ticket.record_answer(number, :yes)
  ticket
}

test "each role does only its own work" {
  awaiting_answer = with_extra([]).left_at(:ready, done: [1])
  (owner, was, now) = each<(Int, Ticket?, Ticket)>(
    (counter_role, none, at(:new)),
    (counter_role, at(:new), recoded([(1, "passport")])),
    (counter_role, at(:proposed), at(:approved)),
    (counter_role, at(:new), recoded([(0, "passport")])),
    (counter_role, at(:approved), at(:declined)),
    (counter_role, with_extra([]), with_extra([:no])),
    (counter_role, awaiting_answer, awaiting_answer.after_yes(2)),
    (counter_role, at(:ready), at(:collected)),
    (counter_role, with_extra([:yes]), with_extra([:yes]).given_back()),
    (counter_role, at(:ready), at(:ready).with_repair()),
    (counter_role, at(:on_bench), at(:on_bench).after_drop(1)),
    (counter_role, at(:ready), at(:ready).repriced(1, 5)),
    (cobbler_role, at(:new), at(:on_bench)),
    (cobbler_role, at(:on_bench), at(:new)),
    (cobbler_role, at(:on_bench), at(:proposed)),
    (cobbler_role, at(:declined), at(:done)),
    (cobbler_role, at(:done), at(:ready)),
    (cobbler_role, on_bench([1, 2]), on_bench([2])),
    (cobbler_role, opened().left_at(:shelf, done: [1]), opened()),
    (cobbler_role, opened().left_at(:ready, done: [1]), opened()),
  )
  for role in [0, counter_role, cobbler_role] {
    expect broken(role, was, now)
      == if role == owner { none } else { "each role does only its own work" }
  }
}

// An earlier rule refuses this swap too, so `broken` wouldn't name the rule about roles.
expect is_cobblers_work(on_bench([1]), on_bench([2]))
