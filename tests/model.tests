// Runs generated calls on a schedule and on a slow model, which looks at every day in turn and
// shares no code with the package.
import bookahead {
  Amendment, Booking, Conflict, Precondition, Predicate, Refusal, Schedule, Snapshot,
}
import json { Json }
import random
import ./shop { Field, day, problems, record }

data Margin { at_least: Int }

Margin is Json

Margin is Predicate<Field, Int> {
  fn holds(self, record: Map<Field, Int>) -> Bool { record[:price] - record[:cost] >= @at_least }
}

type Shop = Schedule<Field, Int, Margin>

fn new_shop() -> Shop { Shop.new(record(), day(0), problems) }

// There are few days, names and values, so that bookings often meet.
const last_day = 8

type Day = Int where 0 <= it <= last_day
type Name = a | b | c | d | e | f

table Level | price: Int | cost: Int | stock: Int {
  usual     | 100        | 50        | 10
  low       | 60         | 20        | -1
  high      | 120        | 70        | 20
  luxury    | 150        | 110       | 0
}

type Condition = equals(Field, Level) | differs(Field, Level) | margin_of(Level)
type Conditions = List<Condition> where it.size <= 3

data Plan {
  name: Name,
  start: Day,
  end: Day?,
  price: Level?,
  cost: Level?,
  stock: Level?,
  only_if: Conditions,
}

type Request = book(Plan) | cancel(Name) | move_end(Name, Day?)
type Verdict = accepted | malformed | conflicting

// `length` is the one that the booking had when it started, which settles ties for good.
data Entry { plan: Plan, length: Int }
data Model { entries: List<Entry> = [], today: Int = 0 }

fn Level.value(self, field: Field) -> Int {
  match field {
    :price => @price
    :cost => @cost
    :stock => @stock
  }
}

fn Condition.is_met(self, values: Map<Field, Int>) -> Bool {
  match self {
    :equals(field, level) => values[field] == level.value(field)
    :differs(field, level) => values[field] != level.value(field)
    :margin_of(level) => values[:price] + level.cost >= values[:cost] + level.price
  }
}

fn Plan.value(self, field: Field) -> Int? {
  match field {
    :price => @price?.price
    :cost => @cost?.cost
    :stock => @stock?.stock
  }
}

fn Plan.entry(self) -> Entry { Entry { plan: self, length: (@end else 99) - @start } }

// The booking that gives a field its value on a day, of those that start no later than
// `started_by`.
fn Model.winner(self, field: Field, on: Int, started_by: Int) -> Plan? {
  rivals = @entries
    .filter(entry => entry.plan.start <= started_by and on < (entry.plan.end else 99))
    .filter(entry => entry.plan.value(field) is not none)

  rivals.max_by(entry => (entry.plan.start, -entry.length))?.plan
}

fn Model.record_on(self, on: Int, started_by: Int) -> Map<Field, Int> {
  var values = record()
  for field in Field.all {
    if @winner(field, on, started_by)?.value(field) is some(value) { values[field] = value }
  }

  values
}

fn Model.plans(self) -> List<Plan> {
  @entries.sorted_by(entry => (entry.plan.start, -entry.length)).map(entry => entry.plan)
}

// The booking whose start decides a field on a day, or else whose end changes it.
fn Model.cause(self, field: Field, on: Int) -> Text {
  if @winner(field, on, on) is some(plan) and plan.start == on { return plan.name.name }
  ended = @winner(field, on - 1, on - 1) else panic("the field doesn't change")
  "{ended.name}"
}

fn would_have(
  problem: Text,
  take values: Map<Field, Int>,
  fields: [Field],
  source: Map<Field, Int>,
) -> Bool {
  for field in fields { values[field] = source[field] }
  problems(values).has(problem)
}

// The record on a day, if a booking that ends then went on, or any other had never been made.
fn Model.record_without(self, plan: Plan, on: Int) -> Map<Field, Int> {
  var without = copy self
  at = @position(plan.name) else panic("no such booking")
  if plan.end == on { without.entries[at].plan.end = none } else { _ = without.entries.remove(at) }

  without.record_on(on, on)
}

// The bookings that NOTES.md blames for a problem that the record has on a day. No problem here
// depends on three fields, so a booking is a joint cause just if undoing it clears a new problem.
fn Model.culprits(self, problem: Text, on: Int) -> List<Text> {
  var clear_day = on - 1
  while problems(@record_on(clear_day, clear_day)).has(problem) { clear_day -= 1 }

  (before, after) = (@record_on(on - 1, on - 1), @record_on(on, on))
  edited =
    Field.all.filter(field => before[field] != after[field] or @winner(field, on, on)?.start == on)

  var names = List<Text>()
  for plan in @plans().filter(plan => plan.end == on) + @plans().filter(plan => plan.start == on) {
    fields = edited.filter(field => @cause(field, on) == plan.name.name)
    sets = plan.booking().sets
    (own, source) = if plan.start == on { (sets.keys(), sets) } else { (fields, after) }
    if not problems(@record_without(plan, on)).has(problem)
        or (clear_day == on - 1 and not would_have(problem, after, fields, before))
        or would_have(problem, @record_on(clear_day, clear_day), own, source) {
      names.push(plan.name.name)
    }
  }

  // Those that show in the record come first, in the order of its fields.
  names.sorted_by(name => edited.find_where(field => @cause(field, on) == name) else edited.size)
}

// The bookings in force without which a problem that comes on that day wouldn't be there.
fn Model.needed_in_force(self, problem: Text, on: Int) -> List<Plan> {
  if problems(@record_on(on - 1, on - 1)).has(problem) { return [] }
  @plans()
    .filter(plan => plan.start < on < (plan.end else 99))
    .filter(plan => not problems(@record_without(plan, on)).has(problem))
}

fn Request.books_or_moves(self, name: Name) -> Bool {
  match self {
    :book(plan) => plan.name == name
    :cancel(_) => false
    :move_end(moved, _) => moved == name
  }
}

// The conflicts of a model that these requests have been applied to.
fn Model.conflicts(self, requests: [Request]) -> List<Conflict<Field, Int, Margin>> {
  var found = List<Conflict<Field, Int, Margin>>(), happening = copy self
  for on in @today + 1..=last_day {
    before = happening.record_on(on, on - 1)
    for plan in @plans().filter(plan => plan.start == on) {
      for unmet in plan.only_if.filter(condition => not condition.is_met(before)) {
        found.push(Conflict {
          at: day(on),
          reason: :unmet(unmet.precondition()),
          bookings: [plan.name.name],
        })

        happening.entries.retain(entry => entry.plan.name != plan.name)
      }
    }

    for problem in problems(happening.record_on(on, on)) {
      others = happening.needed_in_force(problem, on)
        .filter(plan => not requests.any(request => request.books_or_moves(plan.name)))

      bookings = happening.culprits(problem, on) + others.map(plan => "{plan.name}")
      if bookings.is_empty() { continue }
      found.push(Conflict { at: day(on), reason: :invalid(problem), bookings })
    }
  }

  found
}

fn Model.first_bad_day(self) -> Int? {
  for on in @today + 1..=last_day {
    if not problems(@record_on(on, on)).is_empty() { return on }
    for Entry { plan, .. } in @entries {
      if plan.start != on { continue }
      if not plan.only_if.all(condition => condition.is_met(@record_on(on, on - 1))) { return on }
    }
  }

  none
}

// Returns the refusal if the request is malformed or retroactive.
fn Model.apply(edit self, request: Request) -> Refusal<Field, Int, Margin>? {
  match request {
    :book(plan) => {
      name = plan.name.name
      if plan.start <= @today { return :retroactive(name) }
      if @entries.any(entry => entry.plan.name == plan.name) { return :name_taken(name) }
      if (plan.end else 99) <= plan.start { return :ends_too_soon(name) }
      for Entry { plan: other, .. } in @entries {
        common = Field.all.filter(f => plan.value(f) is not none and other.value(f) is not none)
        if (other.start, other.end) == (plan.start, plan.end) and not common.is_empty() {
          return :clash(name, other.name.name, common[0])
        }
      }

      @entries.push(plan.entry())
    }
    :cancel(name) => {
      at = @position(name) else return :unknown_booking(name.name)
      if @entries.remove(at).plan.start <= @today { return :retroactive(name.name) }
    }
    :move_end(name, end) => {
      at = @position(name) else return :unknown_booking(name.name)
      plan = copy @entries[at].plan
      if plan.start > @today {
        return @apply(:cancel(name)) else @apply(:book(Plan { ..plan, end }))
      }

      if min(plan.end else 99, end else 99) <= @today { return :retroactive(name.name) }
      @entries[at].plan.end = end
    }
  }

  none
}

fn Model.position(self, name: Name) -> Int? {
  @entries.find_where(entry => entry.plan.name == name)
}

fn Condition.precondition(self) -> Precondition<Field, Int, Margin> {
  match self {
    :equals(field, level) => :equals(field, level.value(field))
    :differs(field, level) => :differs(field, level.value(field))
    :margin_of(level) => :custom(Margin { at_least: level.price - level.cost })
  }
}

fn Plan.booking(self) -> Booking<Field, Int, Margin> {
  Booking {
    name: @name.name,
    start: day(@start),
    end: @end.map(day),
    sets: Map.of_pairs(Field.all.filter_map(field => @value(field).map(value => (field, value)))),
    only_if: @only_if.map(condition => condition.precondition()),
  }
}

fn Request.amendment(self) -> Amendment<Field, Int, Margin> {
  match self {
    :book(plan) => :book(plan.booking())
    :cancel(name) => :cancel(name.name)
    :move_end(name, end) => :move_end(name.name, end.map(day))
  }
}

// A lone amendment is also made by its own call, which has to do just the same.
fn refusal_of(
  edit shop: Shop,
  amendments: [Amendment<Field, Int, Margin>],
) -> Refusal<Field, Int, Margin>? {
  var twin = copy shop
  var refusal: Refusal<Field, Int, Margin>? = none
  shop.amend(amendments) catch reason { refusal = reason }
  if amendments is [amendment] {
    expect lone_refusal_of(edit twin, amendment) == refusal
    expect twin.snapshot() == shop.snapshot()
  }

  refusal
}

fn lone_refusal_of(
  edit shop: Shop,
  amendment: Amendment<Field, Int, Margin>,
) -> Refusal<Field, Int, Margin>? {
  match amendment {
    :book(booking) => shop.book(booking) catch refusal { return refusal }
    :cancel(name) => shop.cancel(name) catch refusal { return refusal }
    :move_end(name, end) => shop.move_end(name, end) catch refusal { return refusal }
  }

  none
}

fn amend_both(edit shop: Shop, edit model: Model, requests: [Request]) -> Verdict {
  amendments = requests.map(request => request.amendment())
  var draft = copy model
  faults = requests.filter_map(request => draft.apply(request))
  refusal = refusal_of(edit shop, amendments)
  verdict: Verdict = match refusal {
    none => :accepted
    some(:conflicts(_)) => :conflicting
    else => :malformed
  }

  if faults.first() is some(fault) {
    expect refusal == fault
    expect shop.conflicts(amendments) fails fault
    expect shop.would_spoil(amendments) fails fault
  } else if draft.first_bad_day() is some(on) {
    conflicts = shop.conflicts(amendments)
    expect conflicts == draft.conflicts(requests)
    expect refusal == :conflicts(conflicts)
    expect conflicts[0].at == day(on)
    expect conflicts.all(conflict => not conflict.bookings.is_empty())
    var spoiled = List<Text>()
    for conflict in conflicts {
      for name in conflict.bookings {
        spoiled.push_unique(name)
        expect draft.entries.any(
          Entry { plan, .. } => plan.name.name == name
            and day(plan.start) <= conflict.at <= day(plan.end else 99)
        )
      }
    }

    expect shop.would_spoil(amendments) == spoiled
  } else {
    expect verdict == :accepted
    for on in 0..=model.today { expect draft.record_on(on, on) == model.record_on(on, on) }
    model = draft
  }

  for on in 0..=last_day { expect shop.preview(day(on)) == model.record_on(on, on) }
  expect shop.bookings() == model.plans().map(plan => plan.booking())
  verdict
}

fn advance_both(edit shop: Shop, edit model: Model, to: Int) {
  planned = shop.upcoming()
  passed = shop.advance(day(to))
  expect planned == passed + shop.upcoming()

  var count = 0
  for on in model.today + 1..=to {
    plans = model.plans()
    started = plans.filter(plan => plan.start == on).map(plan => "{plan.name}")
    ended = plans.filter(plan => plan.end == on).map(plan => "{plan.name}")
    if started.is_empty() and ended.is_empty() { continue }
    boundary = passed[count]
    count += 1
    expect boundary.at == day(on) and boundary.record == model.record_on(on, on)
    expect boundary.started == started and boundary.ended == ended

    // The changes lead from the day before, and each names the booking whose value came or went.
    var replayed = model.record_on(on - 1, on - 1)
    for change in boundary.changes {
      expect replayed[change.field] == change.from and change.from != change.to
      replayed[change.field] = change.to
      expect change.booking == model.cause(change.field, on)
      cause =
        plans.first_where(plan => plan.name.name == change.booking) else panic("no such booking")
      expect (cause.start == on and cause.value(change.field) == change.to)
        or (cause.end == on and cause.value(change.field) == change.from)
    }

    expect replayed == boundary.record
  }

  expect passed.size == count
  model.today = to
}

// The model is never saved, so the calls that follow show whatever this loses.
fn save_and_restore(edit shop: Shop) {
  saved = json.encode(shop.snapshot())
  restored = Shop.restore(json.decode<Snapshot<Field, Int, Margin>>(saved), problems)
  expect restored.now == shop.now and restored.bookings() == shop.bookings()
  shop = restored
}

type Step = amend(Request) | amend_two(Request, Request) | wait_a_day | restart

test "a schedule agrees with the model on generated calls" (steps: List<Step>) {
  var shop = new_shop(), model = Model {}
  for step in steps {
    match step {
      :amend(request) => _ = amend_both(edit shop, edit model, [request])
      :amend_two(first, second) => _ = amend_both(edit shop, edit model, [first, second])
      :wait_a_day => advance_both(edit shop, edit model, min(model.today + 1, last_day))
      :restart => save_and_restore(edit shop)
    }
  }

  advance_both(edit shop, edit model, last_day)
}

fn random_level(edit rng: random.Rng, one_in: Int) -> Level? {
  if rng.below(one_in) == 0 { Level.all[rng.below(Level.all.size)] } else { none }
}

fn random_condition(edit rng: random.Rng) -> Condition {
  field = Field.all[rng.below(Field.all.size)]
  match rng.below(3) {
    0 => :equals(field, random_level(edit rng, 2) else :usual)
    1 => :differs(field, random_level(edit rng, 2) else :high)
    else => :margin_of(random_level(edit rng, 2) else :low)
  }
}

fn random_request(edit rng: random.Rng) -> Request {
  name = Name.all[rng.below(Name.all.size)]
  start = 1 + rng.below(last_day - 1)
  end = Day.of(start + 1 + rng.below(5))
  match rng.below(5) {
    0 => :cancel(name)
    1 => :move_end(name, end)
    else => {
      price = random_level(edit rng, 1 + rng.below(2))
      cost = random_level(edit rng, 2)
      stock = random_level(edit rng, 4)
      only_if = List.filled_by(max(rng.below(6) - 2, 0), _ => random_condition(edit rng))
      :book(Plan { name, start, end, price, cost, stock, only_if })
    }
  }
}

// Most generated bookings are malformed, so these runs draw ones that tend to fill the schedule.
test "a busy schedule agrees with the model" {
  var verdicts = Map<Verdict, Int>()
  for seed in 0..100 {
    var rng = random.new(u64(seed)), shop = new_shop(), model = Model {}
    for today in 1..=last_day {
      for _ in 0..24 / today {
        requests = List.filled_by(1 + rng.below(5) / 4, _ => random_request(edit rng))
        verdicts.increment(amend_both(edit shop, edit model, requests))
      }

      advance_both(edit shop, edit model, today)
      if rng.below(2) == 0 { save_and_restore(edit shop) }
    }
  }

  expect Verdict.all.all(verdict => verdicts[verdict] > 300)
}

// A booking that's likely to start or end with others on the same field.
fn crowded_plan(edit rng: random.Rng, name: Name) -> Plan {
  start = 1 + rng.below(4)
  Plan {
    name,
    start,
    end: if rng.below(6) == 0 { none } else { Day.of(max(start + 1, 3 + min(rng.below(4), 1))) },
    price: random_level(edit rng, 3),
    cost: random_level(edit rng, 1),
    stock: none,
    only_if: if rng.below(5) == 0 { [random_condition(edit rng)] } else { [] },
  }
}

test "the model blames the same bookings when they cover each other at a boundary" {
  var rng = random.new(0), refused = 0
  for _ in 0..3000 {
    var shop = new_shop(), model = Model {}, draft = Model {}, requests = List<Request>()
    for name in Name.all {
      request = Request.book(crowded_plan(edit rng, name))
      if draft.apply(request) is none { requests.push(request) }
    }

    if amend_both(edit shop, edit model, requests) == :conflicting { refused += 1 }
  }

  expect refused > 1500
}

test "the model names the same bookings in force when they cover each other or can't start" {
  var rng = random.new(0), refused = 0
  for _ in 0..1500 {
    var shop = new_shop(), model = Model {}
    for name in Name.all {
      plan = Plan { ..crowded_plan(edit rng, name), end: Day.of(5 + rng.below(5)) }
      if amend_both(edit shop, edit model, [:book(plan)]) == :conflicting { refused += 1 }
    }
  }

  expect refused > 1500
}
