// Compares the running service with a plain model of one ticket, which shares none of its code.
import server/scenarios { Reply }
import ./shop { Slip, brogues, clerk, enter_code, give_back, open, with_shop }

with scenarios

type Number = Int where 1 <= it <= 5

// A corrected price, by how it compares with the job's first price.
type NewPrice = free | lower | first | higher

type Step =
  | to_bench
  | to_shelf
  | finish(Number)
  | finish_all
  | take_back(Number)
  | to_ready
  | propose
  | say_yes(Number)
  | say_no(Number)
  | add_repair
  | drop(Number)
  | correct(Number, NewPrice)
  | lose_code
  | enter_first_code
  | enter_latest_code
  | return_by_first_code
  | return_by_latest_code

fn Step.is_return(self) -> Bool { self is :return_by_first_code | :return_by_latest_code }

// The jobs that aren't in `repairs` are extras.
type Model {
  place: Text = "shelf",
  cents: List<Int> = [1250, 1800],
  corrected_cents: Map<Int, Int> = Map(),
  repairs: Set<Int> = Set.of([1, 2]),
  wanted: Set<Int> = Set.of([1, 2]),
  declined: Set<Int> = Set(),
  done: Set<Int> = Set(),
  has_first_code: Bool = true,
  record: List<Text> = [],
}

// Each later job has its own price, so a total shows which were billed.
fn Model.next_price(self) -> Int { 100 + @cents.size }

fn Model.cents_for(self, number: Int, price: NewPrice) -> Int {
  first = @cents.get(number - 1) else return 0  // There's no such job, so any price will do.
  match price {
    :free => 0
    :lower => first - 1
    :first => first
    :higher => first + 1
  }
}

fn money(cents: Int) -> Text { "{cents / 100}.{(cents % 100).zero_pad(2)}" }

fn Model.cents_now(self, number: Int) -> Int {
  @corrected_cents.get(number) else @cents[number - 1]
}

fn Model.total(self) -> Text { money(@wanted.keys().sum(number => @cents_now(number))) }

fn Model.is_extra(self, number: Int) -> Bool { number <= @cents.size and not @repairs.has(number) }

fn Model.move(edit self, from: Str, to: Str) -> Bool {
  if @place != from { return false }
  @place = to
  true
}

fn Model.finish(edit self, number: Int) -> Bool {
  if @place != "bench" or not @wanted.has(number) { return false }
  @done.add(number)
  true
}

fn Model.give_back(edit self) -> Bool {
  if not @move("shelf", "returned") { return false }
  @wanted = @done
  @record.push("returned")
  true
}

// Returns whether the step is allowed.
fn Model.apply(edit self, step: Step) -> Bool {
  if @place is "collected" | "returned" { return false }

  match step {
    :to_bench => return @move("shelf", "bench")
    :to_shelf => return @move("bench", "shelf")
    :to_ready => return @done.has_all(@wanted) and @move("bench", "ready")
    :enter_first_code => return @has_first_code and @move("ready", "collected")
    :enter_latest_code => return @move("ready", "collected")
    :return_by_first_code => return @has_first_code and @give_back()
    :return_by_latest_code => return @give_back()
    :lose_code => @has_first_code = false
    :propose => @cents.push(@next_price() * 100)
    :finish_all => panic("that's taken a job at a time")
    :finish(number) => return @finish(number)
    :take_back(number) => {
      if number > @cents.size { return false }
      _ = @done.swap_remove(number)
      if not @done.has_all(@wanted) { _ = @move("ready", "shelf") }
    }
    :say_yes(number) => {
      if not @is_extra(number) or @declined.has(number) { return false }
      @wanted.add(number)
      if not @done.has(number) { _ = @move("ready", "shelf") }
    }
    :say_no(number) => {
      if not @is_extra(number) or @done.has(number) { return false }
      _ = @wanted.swap_remove(number)
      @declined.add(number)
    }
    :add_repair => {
      @cents.push(@next_price() * 100)
      @repairs.add(@cents.size)
      @wanted.add(@cents.size)
      _ = @move("ready", "shelf")
      @record.push("added")
    }
    :drop(number) => {
      if not @repairs.has(number) or @done.has(number) { return false }
      if @wanted.has(number) { @record.push("dropped") }
      _ = @wanted.swap_remove(number)
    }
    :correct(number, price) => {
      if not @wanted.has(number) or price == :higher { return false }
      cents = @cents_for(number, price)
      if cents != @cents_now(number) { @record.push("repriced") }
      @corrected_cents[number] = cents
    }
  }

  true
}

type Visit { slip: Slip, latest_code: Text, model: Model = Model {} }

fn Visit.finish(self, number: Int) -> Reply { @slip.try_step("jobs/{number}/done") }

fn Visit.send(self, step: Step) -> Reply {
  match step {
    :to_bench => @slip.try_step("bench")
    :to_shelf => @slip.try_step("shelf")
    :finish(number) => @finish(number)
    :finish_all => panic("that's taken a job at a time")
    :take_back(number) => @slip.take_back(number)
    :to_ready => @slip.try_step("ready")
    :propose => @slip.propose("right", "{@model.next_price()}")
    :say_yes(number) => @slip.answer(number, "yes")
    :say_no(number) => @slip.answer(number, "no")
    :add_repair => @slip.add_repair("left", "{@model.next_price()}")
    :drop(number) => @slip.drop(number)
    :correct(number, price) => @slip.correct(number, money(@model.cents_for(number, price)))
    :lose_code => @slip.replace_code()
    :enter_first_code => enter_code(clerk(), @slip.code)
    :enter_latest_code => enter_code(clerk(), @latest_code)
    :return_by_first_code => give_back(clerk(), @slip.code)
    :return_by_latest_code => give_back(clerk(), @latest_code)
  }
}

fn Visit.compare(edit self, step: Step) {
  if step == :finish_all {
    for number in 1..=5 { @compare(:finish(number)) }

    // No step can name a later job, but an added repair there would hold the shoes up.
    for number in 6..=@model.cents.size {
      is_allowed = @model.finish(number)
      expect @finish(number).status() == if is_allowed { 200 } else { 409 }
    }

    return
  }

  reply = @send(step)
  if not @model.apply(step) {
    expect reply.status() is 404 | 409
  } else if step == :lose_code {
    @latest_code = reply.text_at("claim_code")
  } else if step is :enter_first_code | :enter_latest_code or step.is_return() {
    expect reply.json_at("total") == @model.total()
  } else {
    expect reply.status() == 200
  }

  shown = clerk().get(@slip.path())
  kinds =
    List.filled_by(shown.int_at("changes.size"), index => shown.text_at("changes.{index}.kind"))
  expect shown.text_at("place") == @model.place and kinds == @model.record
  expect @slip.total() == @model.total()
  for number in 1..=@model.cents.size {
    expect shown.json_at("jobs.{number - 1}.done") == "{@model.done.has(number)}"
  }
}

fn Visit.get_ready(edit self) {
  for step in [Step.to_bench, Step.finish_all, Step.to_ready] { @compare(step) }
}

// Opens a ticket with two extras, and takes these steps. Returns are left for later, since most
// runs would otherwise close the ticket before the shoes were ever ready.
fn Visit.begin(steps: [Step]) -> Visit {
  slip = open(brogues())
  var visit = Visit { slip, latest_code: slip.code }
  for _ in 0..2 { visit.compare(:propose) }
  for step in steps.filter(it => not it.is_return()) { visit.compare(step) }
  visit
}

// Random steps seldom get as far as ready shoes, so the late ones start from there.
test "the service agrees with the model, and the shoes can always go home" (
  early: [Step; 12],
  late: [Step; 8],
) {
  set_time_limit(120s)
  with_shop(() => {
    var visit = Visit.begin(early)
    visit.get_ready()
    for step in late { visit.compare(step) }
    visit.get_ready()
    for _ in 0..2 { visit.compare(:enter_latest_code) }

    expect visit.model.place
      == if visit.model.record.has("returned") { "returned" } else { "collected" }
  })
}

test "the service agrees with the model, and unfinished shoes can always be given back" (
  steps: [Step; 12],
  finished: [Number; 2],
) {
  set_time_limit(120s)
  with_shop(() => {
    var visit = Visit.begin(steps)
    visit.compare(:to_bench)
    is_unfinished = visit.model.place == "bench"
    for number in finished { visit.compare(:finish(number)) }
    for step in [Step.to_shelf, Step.return_by_first_code, Step.return_by_latest_code] {
      visit.compare(step)
    }

    expect (visit.model.place == "returned") == is_unfinished
  })
}
