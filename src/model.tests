// Compares the running service with a plain model of one ticket, which shares none of its code.
import server/scenarios { Reply }
import ./shop { Slip, brogues, clerk, cobbler, enter_code, open, with_shop }

with scenarios

type Number = Int where 1 <= it <= 5

type Step =
  | to_bench
  | finish(Number)
  | finish_all
  | to_ready
  | propose
  | say_yes(Number)
  | say_no(Number)
  | lose_code
  | enter_first_code
  | enter_latest_code

// Jobs 1 and 2 are the agreed repairs, and the rest are extras.
type Model {
  place: Text = "shelf",
  cents: List<Int> = [1250, 1800],
  wanted: Set<Int> = Set.of([1, 2]),
  declined: Set<Int> = Set(),
  done: Set<Int> = Set(),
  has_first_code: Bool = true,
}

// Each extra has its own price, so a total shows which were billed.
fn Model.next_price(self) -> Int { 100 + @cents.size }

fn Model.total(self) -> Text {
  cents = @wanted.keys().sum(number => @cents[number - 1])
  "{cents / 100}.{(cents % 100).zero_pad(2)}"
}

fn Model.move(edit self, from: Str, to: Str) -> Bool {
  if @place != from { return false }
  @place = to
  true
}

// Returns whether the step is allowed.
fn Model.apply(edit self, step: Step) -> Bool {
  if @place == "collected" { return false }

  match step {
    :to_bench => return @move("shelf", "bench")
    :to_ready => return @done.has_all(@wanted) and @move("bench", "ready")
    :enter_first_code => return @has_first_code and @move("ready", "collected")
    :enter_latest_code => return @move("ready", "collected")
    :lose_code => @has_first_code = false
    :propose => @cents.push(@next_price() * 100)
    :finish_all => panic("that's taken a job at a time")
    :finish(number) => {
      if @place != "bench" or not @wanted.has(number) { return false }
      @done.add(number)
    }
    :say_yes(number) => {
      if not (2 < number <= @cents.size) or @declined.has(number) { return false }
      @wanted.add(number)
      if not @done.has(number) { _ = @move("ready", "shelf") }
    }
    :say_no(number) => {
      if not (2 < number <= @cents.size) or @done.has(number) { return false }
      _ = @wanted.swap_remove(number)
      @declined.add(number)
    }
  }

  true
}

type Visit { slip: Slip, latest_code: Text, model: Model = Model {} }

fn Visit.send(self, step: Step) -> Reply {
  match step {
    :to_bench => cobbler().post("{@slip.path()}/bench", "")
    :finish(number) => cobbler().post("{@slip.path()}/jobs/{number}/done", "")
    :finish_all => panic("that's taken a job at a time")
    :to_ready => cobbler().post("{@slip.path()}/ready", "")
    :propose => @slip.propose("right", "{@model.next_price()}")
    :say_yes(number) => @slip.answer(number, "yes")
    :say_no(number) => @slip.answer(number, "no")
    :lose_code => @slip.replace_code()
    :enter_first_code => enter_code(clerk(), @slip.code)
    :enter_latest_code => enter_code(clerk(), @latest_code)
  }
}

fn Visit.compare(edit self, step: Step) {
  if step == :finish_all {
    for number in 1..=5 { @compare(:finish(number)) }
    return
  }

  reply = @send(step)
  if not @model.apply(step) {
    expect reply.status() is 404 | 409
  } else if step == :lose_code {
    @latest_code = reply.text_at("claim_code")
  } else if step is :enter_first_code | :enter_latest_code {
    expect reply.json_at("total") == @model.total()
  } else {
    expect reply.status() == 200
  }

  expect clerk().get(@slip.path()).text_at("place") == @model.place
}

fn Visit.get_ready(edit self) {
  for step in [Step.to_bench, Step.finish_all, Step.to_ready] { @compare(step) }
}

// Random steps seldom get as far as ready shoes, so the late ones start from there.
test "the service agrees with the model, and the shoes can always go home" (
  early: [Step; 12],
  late: [Step; 8],
) {
  set_time_limit(120s)
  with_shop(() => {
    slip = open(brogues())
    var visit = Visit { slip, latest_code: slip.code }
    for _ in 0..2 { visit.compare(:propose) }
    for step in early { visit.compare(step) }
    visit.get_ready()
    for step in late { visit.compare(step) }
    visit.get_ready()
    for _ in 0..2 { visit.compare(:enter_latest_code) }

    expect visit.model.place == "collected"
    expect clerk().get("{slip.path()}/bill").json_at("total") == visit.model.total()
  })
}
