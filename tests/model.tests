// Runs generated calls on a schedule and on a slow model, which looks at every day in turn and
// shares no code with the package.
import bookahead {
  Adjustments, Amendment, Arithmetic, Booking, Conflict, Precondition, Predicate, Refusal, Schedule,
  Snapshot,
}
import json { Json }
import random
import ./calls { refusal_of, restarted, restoring }
import ./shop { Field, day, problems, record }

data Margin { at_least: Int }

Margin is Json

Margin is Predicate<Field, Int> {
  fn holds(self, record: Map<Field, Int>) -> Bool { record[:price] - record[:cost] >= @at_least }
}

type MarginShop = Schedule<Field, Int, Margin, Arithmetic>

fn new_margin_shop() -> MarginShop { MarginShop.new(record(), day(0), problems) }

// There are few days, names and values, so that bookings often meet.
const last_day = 8

// Stands for the end of a permanent booking, since it comes after every day.
const no_end = last_day + 1

type Day = Int where 0 <= it <= last_day
type Name = a | b | c | d | e | f

table Level | price: Int | cost: Int | stock: Int {
  usual     | 100        | 50        | 10
  low       | 60         | 20        | -1
  high      | 120        | 70        | 20
  luxury    | 150        | 110       | 0
}

type Condition = equals(Field, Level) | differs(Field, Level) | margin_of(Level)
type Conditions = List<Condition> where it.size <= 3

// None of these has an exact inverse, apart from adding.
table ModelAdjustment | percent: Int | amount: Int {
  less                | 100          | -7
  much_less           | 100          | -35
  more                | 100          | 25
  half                | 50           | 0
  markup              | 135          | 0
}

// A field that's in here is adjusted, and not set.
data ModelAdjustments {
  price: ModelAdjustment?,
  cost: ModelAdjustment?,
  stock: ModelAdjustment?,
  on_top: Bool,
}

data ModelBooking {
  name: Name,
  start: Day,
  end: Day?,
  price: Level?,
  cost: Level?,
  stock: Level?,
  only_if: Conditions,
  adjusts: ModelAdjustments? = none,
}

type Request = book(ModelBooking) | cancel(Name) | move_end(Name, Day?) | switch(Name, Bool)
type Verdict = accepted | malformed | conflicting

// `length` is the one that the booking had when it started, which settles ties for good.
data Entry { booking: ModelBooking, length: Int }
data Model { entries: List<Entry> = [], today: Int = 0 }

fn Level.value(self, field: Field) -> Int {
  match field {
    :price => @price
    :cost => @cost
    :stock => @stock
  }
}

fn Condition.is_met(self, values: Map<Field, Int>) -> Bool {
  match self {
    :equals(field, level) => values[field] == level.value(field)
    :differs(field, level) => values[field] != level.value(field)
    :margin_of(level) => values[:price] + level.cost >= values[:cost] + level.price
  }
}

fn ModelAdjustment.applied(self, value: Int) -> Int {
  value.sign() * ((value.abs() * @percent + 50) / 100) + @amount
}

fn ModelBooking.adjustment(self, field: Field) -> ModelAdjustment? {
  match field {
    :price => @adjusts?.price
    :cost => @adjusts?.cost
    :stock => @adjusts?.stock
  }
}

fn ModelBooking.sets(self, field: Field) -> Bool { @value(field) is not none }

fn ModelBooking.is_on_top(self, field: Field) -> Bool {
  @adjustment(field) is not none and @adjusts?.on_top == true
}

fn ModelBooking.adjusts_beneath(self, field: Field) -> Bool {
  @adjustment(field) is not none and not @is_on_top(field)
}

fn ModelBooking.value(self, field: Field) -> Int? {
  if @adjustment(field) is not none { return none }
  match field {
    :price => @price?.price
    :cost => @cost?.cost
    :stock => @stock?.stock
  }
}

fn ModelBooking.end_day(self) -> Int { @end else no_end }

fn ModelBooking.entry(self) -> Entry { Entry { booking: self, length: @end_day() - @start } }

// The bookings in force on a day, of those that start no later than `started_by`.
fn Model.in_force(self, on: Int, started_by: Int) -> List<ModelBooking> {
  @bookings().filter(booking => booking.start <= started_by and on < booking.end_day())
}

// Those of these bookings that show in a field, in the order that they're applied.
fn showing(field: Field, bookings: [ModelBooking]) -> List<ModelBooking> {
  cover = bookings.find_last_where(booking => booking.sets(field)) else 0
  bookings[cover..].filter(booking => booking.sets(field) or booking.adjusts_beneath(field))
    + bookings.filter(booking => booking.is_on_top(field))
}

fn value_after(field: Field, first: Int, bookings: [ModelBooking]) -> Int {
  var value = first
  for booking in showing(field, bookings) {
    value = booking.adjustment(field)?.applied(value) else booking.value(field) else value
  }

  value
}

fn record_of(value: fn(Field) -> Int) -> Map<Field, Int> {
  Map.of(Field.all, field => (field, value(field)))
}

fn Model.record_on(self, on: Int, started_by: Int) -> Map<Field, Int> {
  (initial, bookings) = (record(), @in_force(on, started_by))
  record_of(field => value_after(field, initial[field], bookings))
}

fn Model.showing(self, field: Field, on: Int) -> List<ModelBooking> {
  showing(field, @in_force(on, on))
}

fn Model.bookings(self) -> List<ModelBooking> {
  @entries.sorted_by(entry => (entry.booking.start, -entry.length)).map(entry => entry.booking)
}

// The last applied of the bookings that start on a day and show in a field, or else of those that
// end then and showed in it.
fn Model.cause(self, field: Field, on: Int) -> Text {
  if @showing(field, on).last_where(booking => booking.start == on) is some(booking) {
    return "{booking.name}"
  }

  ended = @showing(field, on - 1).last_where(booking => booking.end == on)?.name
    else panic("the field doesn't change")
  "{ended}"
}

fn would_have(
  problem: Text,
  take values: Map<Field, Int>,
  fields: [Field],
  source: Map<Field, Int>,
) -> Bool {
  for field in fields { values[field] = source[field] }
  problems(values).has(problem)
}

// The record on a day, if a booking that ends then went on, or any other had never been made.
fn Model.record_without(self, booking: ModelBooking, on: Int) -> Map<Field, Int> {
  var without = copy self
  at = @position(booking.name) else panic("no such booking")
  if booking.end == on {
    without.entries[at].booking.end = none
  } else {
    _ = without.entries.remove(at)
  }

  without.record_on(on, on)
}

fn Model.clear_day(self, problem: Text, on: Int) -> Int {
  var clear_day = on - 1
  while problems(@record_on(clear_day, clear_day)).has(problem) { clear_day -= 1 }
  clear_day
}

// The bookings that NOTES.md blames for a problem that the record has on a day, if there are no
// adjustments. No problem here depends on three fields, so a booking is then a joint cause just if
// undoing it clears a new problem, once those that cause it alone and aren't needed are undone.
fn Model.culprits(self, problem: Text, on: Int) -> List<Text> {
  clear_day = @clear_day(problem, on)
  (before, after) = (@record_on(on - 1, on - 1), @record_on(on, on))
  edited = Field.all.filter(
    field => before[field] != after[field]
      or @showing(field, on).any(booking => booking.start == on)
  )

  turning = @bookings().filter(booking => booking.end == on)
    + @bookings().filter(booking => booking.start == on)
  var blamed = List<ModelBooking>(), joint = copy after
  for booking in turning {
    fields = edited.filter(field => @cause(field, on) == booking.name.name)
    sets = booking.converted().sets
    (own, source) = if booking.start == on { (sets.keys(), sets) } else { (fields, after) }
    if not problems(@record_without(booking, on)).has(problem) {
      blamed.push(booking)
    } else if would_have(problem, @record_on(clear_day, clear_day), own, source) {
      blamed.push(booking)
      for field in fields { joint[field] = before[field] }
    }
  }

  may_be_joint = clear_day == on - 1 and problems(joint).has(problem)
  var names = List<Text>()
  for booking in turning {
    fields = edited.filter(field => @cause(field, on) == booking.name.name)
    if blamed.has(booking) or (may_be_joint and not would_have(problem, joint, fields, before)) {
      names.push(booking.name.name)
    }
  }

  // Those that show in the record come first, in the order of its fields.
  names.sorted_by(name => edited.find_where(field => @cause(field, on) == name) else edited.size)
}

// A field's value on the clear day, with just one booking's start or end on a later day made.
fn Model.value_alone(self, field: Field, booking: ModelBooking, on: Int, clear_day: Int) -> Int {
  (initial, there) = (record()[field], @in_force(clear_day, clear_day))
  if booking.start == on { return value_after(field, initial, there + [booking]) }

  clear = value_after(field, initial, there)
  is_replaced = not booking.is_on_top(field)
    and @bookings().any(other => other.start == on and other.sets(field))
  if is_replaced or not @showing(field, on - 1).has(booking) { return clear }
  value = booking.value(field)
    else return value_after(field, initial, there.filter(other => other != booking))

  earlier = @bookings()
    .first_items(@bookings().find(booking) else panic("no such booking"))
    .filter(other => not other.is_on_top(field))
  uncovered = value_after(field, initial, @in_force(on, on).filter(other => earlier.has(other)))
  if uncovered == value { return clear }
  value_after(
    field,
    uncovered,
    showing(field, there).filter(other => not other.sets(field) and not earlier.has(other)),
  )
}

// The record on a day if only these bookings start or end, each with any that it covers.
fn Model.record_with(self, made: [ModelBooking], on: Int) -> Map<Field, Int> {
  bookings = @in_force(on - 1, on)
  record_of(field => {
    cover = bookings.find_last_where(booking => booking.turns(on) and booking.sets(field)) else 0
    var present = List<ModelBooking>()
    for at, booking in bookings {
      owner = if booking.is_on_top(field) { at } else { max(at, cover) }
      if not booking.turns(on) or made.has(bookings[owner]) == (booking.start == on) {
        present.push(booking)
      }
    }

    value_after(field, record()[field], present)
  })
}

fn ModelBooking.turns(self, on: Int) -> Bool { @start == on or @end == on }

// Whether this start or end brings a problem on when it's added to some choice of the others.
fn Model.tips(self, booking: ModelBooking, problem: Text, on: Int) -> Bool {
  others = @bookings().filter(other => other.turns(on) and other != booking)
  for choice in 0..1 << others.size {
    var made = List<ModelBooking>()
    for bit, other in others {
      if ((choice >> bit) & 1) == 1 { made.push(other) }
    }

    if not problems(@record_with(made, on)).has(problem)
        and problems(@record_with(made + [booking], on)).has(problem) {
      return true
    }
  }

  false
}

// With adjustments, many bookings can bring a problem on together, and NOTES.md doesn't say which
// such groups are found. So this returns those of the named ones that may be blamed, and then any
// others that must be.
fn Model.adjusted_culprits(self, problem: Text, on: Int, named: [Text]) -> List<Text> {
  clear_day = @clear_day(problem, on)
  var must = List<Text>(), may = List<Text>()
  for booking in @bookings().filter(booking => booking.turns(on)) {
    if not problems(@record_without(booking, on)).has(problem)
        or problems(record_of(field => @value_alone(field, booking, on, clear_day))).has(problem) {
      must.push(booking.name.name)
    } else if clear_day == on - 1 and @tips(booking, problem, on) {
      may.push(booking.name.name)
    }
  }

  names = Set.of(named.filter(name => must.has(name) or may.has(name)) + must).keys()
  expect clear_day < on - 1 or not names.is_empty()
  names
}

// Whether a problem has been there ever since the present, which only a snapshot's can have been.
fn Model.has_lasted(self, problem: Text, until: Int) -> Bool {
  for on in @today..=until {
    if not problems(@record_on(on, on)).has(problem) { return false }
  }

  true
}

// The bookings without whose start or end such a problem would be gone, in the order that's named.
fn Model.lasting_culprits(self, problem: Text, on: Int, named: [Text]) -> List<Text> {
  needed = @bookings()
    .filter(
      booking => booking.turns(on) and not problems(@record_without(booking, on)).has(problem)
    )
    .map(booking => "{booking.name}")

  Set.of(named.filter(name => needed.has(name)) + needed).keys()
}

// The bookings in force without which a problem that comes on that day wouldn't be there.
fn Model.needed_in_force(self, problem: Text, on: Int) -> List<ModelBooking> {
  if problems(@record_on(on - 1, on - 1)).has(problem) { return [] }
  @bookings()
    .filter(booking => booking.start < on < booking.end_day())
    .filter(booking => not problems(@record_without(booking, on)).has(problem))
}

fn Request.amends(self, name: Name) -> Bool {
  match self {
    :book(booking) => booking.name == name
    :cancel(_) => false
    :move_end(other, _) | :switch(other, _) => other == name
  }
}

// The conflicts of a model that these requests have been applied to.
fn Model.conflicts(
  self,
  requests: [Request],
  reported: [Conflict<Field, Int, Margin>],
) -> List<Conflict<Field, Int, Margin>> {
  var found = List<Conflict<Field, Int, Margin>>(), happening = copy self
  for problem in problems(@record_on(@today, @today)) {
    found.push(Conflict { at: day(@today), reason: :invalid(problem), bookings: [] })
  }

  for on in @today + 1..=last_day {
    before = happening.record_on(on, on - 1)
    for booking in @bookings().filter(booking => booking.start == on) {
      for unmet in booking.only_if.filter(condition => not condition.is_met(before)) {
        found.push(Conflict {
          at: day(on),
          reason: :unmet(unmet.converted()),
          bookings: [booking.name.name],
        })

        happening.entries.retain(entry => entry.booking.name != booking.name)
      }
    }

    for problem in problems(happening.record_on(on, on)) {
      others = happening.needed_in_force(problem, on)
        .filter(booking => not requests.any(request => request.amends(booking.name)))

      named = reported
        .filter(conflict => conflict.at == day(on) and conflict.reason == :invalid(problem))
        .flat_map(conflict => conflict.bookings)

      culprits = if happening.has_lasted(problem, on) {
        happening.lasting_culprits(problem, on, named)
      } else if happening.entries.all(entry => entry.booking.adjusts is none) {
        happening.culprits(problem, on)
      } else {
        happening.adjusted_culprits(problem, on, named)
      }

      bookings = culprits + others.map(booking => "{booking.name}")
      if bookings.is_empty() { continue }
      found.push(Conflict { at: day(on), reason: :invalid(problem), bookings })
    }
  }

  found
}

fn Model.first_bad_day(self) -> Int? {
  for on in @today + 1..=last_day {
    if not problems(@record_on(on, on)).is_empty() { return on }
    for Entry { booking, .. } in @entries {
      if booking.start != on { continue }
      if not booking.only_if.all(condition => condition.is_met(@record_on(on, on - 1))) {
        return on
      }
    }
  }

  none
}

// Returns the refusal if the request is malformed or retroactive.
fn Model.apply(edit self, request: Request) -> Refusal<Field, Int, Margin>? {
  match request {
    :book(booking) => {
      name = booking.name.name
      if booking.start <= @today { return :retroactive(name) }
      if @entries.any(entry => entry.booking.name == booking.name) { return :name_taken(name) }
      if booking.end_day() <= booking.start { return :ends_too_soon(name) }
      if @clash(booking) is some(clash) { return clash }
      @entries.push(booking.entry())
    }
    :cancel(name) => {
      at = @position(name) else return :unknown_booking(name.name)
      if @entries.remove(at).booking.start <= @today { return :retroactive(name.name) }
    }
    :move_end(name, end) => {
      at = @position(name) else return :unknown_booking(name.name)
      booking = copy @entries[at].booking
      if booking.start > @today {
        return @apply(:cancel(name)) else @apply(:book(ModelBooking { ..booking, end }))
      }

      if min(booking.end_day(), end else no_end) <= @today { return :retroactive(name.name) }
      @entries[at].booking.end = end
    }
    :switch(name, on_top) => {
      at = @position(name) else return :unknown_booking(name.name)
      before = copy self
      if edit @entries[at].booking.adjusts is some(adjusts) { adjusts.on_top = on_top }
      booking = @entries[at].booking
      if booking.start > @today { return @clash(booking) }
      if booking.end_day() <= @today { return :retroactive(name.name) }
      for on in 0..=@today {
        if @record_on(on, on) != before.record_on(on, on) { return :retroactive(name.name) }
      }
    }
  }

  none
}

fn Model.clash(self, booking: ModelBooking) -> Refusal<Field, Int, Margin>? {
  for Entry { booking: other, .. } in @entries {
    if other.name == booking.name { continue }
    common = Field.all.filter(f => booking.sets(f) and other.sets(f))
      + Field.all.filter(f => booking.adjusts_beneath(f) and other.sets(f))
      + Field.all.filter(f => booking.sets(f) and other.adjusts_beneath(f))

    if (other.start, other.end) == (booking.start, booking.end) and not common.is_empty() {
      return :clash(booking.name.name, other.name.name, common[0])
    }
  }

  none
}

fn Model.position(self, name: Name) -> Int? {
  @entries.find_where(entry => entry.booking.name == name)
}

fn Condition.converted(self) -> Precondition<Field, Int, Margin> {
  match self {
    :equals(field, level) => :equals(field, level.value(field))
    :differs(field, level) => :differs(field, level.value(field))
    :margin_of(level) => :custom(Margin { at_least: level.price - level.cost })
  }
}

fn ModelAdjustment.converted(self) -> Arithmetic {
  if @amount == 0 { :scale(@percent) } else { :add(@amount) }
}

fn ModelBooking.converted(self) -> Booking<Field, Int, Margin, Arithmetic> {
  Booking {
    name: @name.name,
    start: day(@start),
    end: @end.map(day),
    sets: Map.of_pairs(Field.all.filter_map(field => @value(field).map(value => (field, value)))),
    only_if: @only_if.map(condition => condition.converted()),
    adjusts: @adjusts.map(
      adjusts => Adjustments.of(
        Field.all.filter_map(
          field => @adjustment(field).map(adjustment => (field, adjustment.converted()))
        ),
        adjusts.on_top,
      )
    ),
  }
}

fn Request.converted(self) -> Amendment<Field, Int, Margin, Arithmetic> {
  match self {
    :book(booking) => :book(booking.converted())
    :cancel(name) => :cancel(name.name)
    :move_end(name, end) => :move_end(name.name, end.map(day))
    :switch(name, on_top) => :set_stay_on_top(name.name, on_top)
  }
}

fn Model.converted(self) -> Snapshot<Field, Int, Margin, Arithmetic> {
  Snapshot {
    initial: record(),
    now: day(@today),
    bookings: @bookings().map(booking => booking.converted()),
  }
}

fn amend_both(edit shop: MarginShop, edit model: Model, requests: [Request]) -> Verdict {
  amendments = requests.map(request => request.converted())
  var draft = copy model
  faults = requests.filter_map(request => draft.apply(request))
  refusal = refusal_of(shop, amendments)
  shop.amend(amendments) catch reason { expect refusal == reason }
  verdict: Verdict = match refusal {
    none => :accepted
    some(:conflicts(_)) => :conflicting
    else => :malformed
  }

  if faults.first() is some(fault) {
    expect refusal == fault
  } else if draft.first_bad_day() is some(on) {
    some(:conflicts(conflicts)) = refusal else panic("they have to be refused for their conflicts")
    expect conflicts == draft.conflicts(requests, conflicts)
    expect conflicts[0].at == day(on)
    expect conflicts.all(conflict => not conflict.bookings.is_empty())
    for conflict in conflicts {
      for name in conflict.bookings {
        expect draft.entries.any(
          Entry { booking, .. } => booking.name.name == name
            and day(booking.start) <= conflict.at <= day(booking.end_day())
        )
      }
    }
  } else {
    expect verdict == :accepted
    for on in 0..=model.today { expect draft.record_on(on, on) == model.record_on(on, on) }
    model = draft
  }

  for on in 0..=last_day { expect shop.preview(day(on)) == model.record_on(on, on) }
  expect shop.bookings() == model.bookings().map(booking => booking.converted())
  verdict
}

fn advance_both(edit shop: MarginShop, edit model: Model, to: Int) {
  planned = shop.upcoming()
  passed = shop.advance(day(to))
  expect planned == passed + shop.upcoming()

  var count = 0
  for on in model.today + 1..=to {
    bookings = model.bookings()
    started = bookings.filter(booking => booking.start == on).map(booking => "{booking.name}")
    ended = bookings.filter(booking => booking.end == on).map(booking => "{booking.name}")
    if started.is_empty() and ended.is_empty() { continue }
    boundary = passed[count]
    count += 1
    expect boundary.at == day(on) and boundary.record == model.record_on(on, on)
    expect boundary.started == started and boundary.ended == ended

    // The changes lead from the day before, and each names the booking whose value came or went.
    var replayed = model.record_on(on - 1, on - 1)
    for change in boundary.changes {
      expect replayed[change.field] == change.from and change.from != change.to
      replayed[change.field] = change.to
      expect change.booking == model.cause(change.field, on)
      shown = model.showing(change.field, on - 1) + model.showing(change.field, on)
      if shown.any(booking => not booking.sets(change.field)) { continue }
      cause = bookings.first_where(booking => booking.name.name == change.booking)
        else panic("no such booking")
      expect (cause.start == on and cause.value(change.field) == change.to)
        or (cause.end == on and cause.value(change.field) == change.from)
    }

    expect replayed == boundary.record
  }

  expect passed.size == count
  model.today = to
}

type Step = amend(Request) | amend_two(Request, Request) | wait_a_day | restart

test "a schedule agrees with the model on generated calls" (steps: List<Step>) {
  var shop = new_margin_shop(), model = Model {}
  for step in steps {
    match step {
      :amend(request) => _ = amend_both(edit shop, edit model, [request])
      :amend_two(first, second) => _ = amend_both(edit shop, edit model, [first, second])
      :wait_a_day => advance_both(edit shop, edit model, min(model.today + 1, last_day))
      // The model is never saved, so the calls that follow show whatever a restart loses.
      :restart => shop = restarted(shop, problems)
    }
  }

  advance_both(edit shop, edit model, last_day)
}

fn random_level(edit rng: random.Rng, one_in: Int) -> Level? {
  if rng.below(one_in) == 0 { Level.all[rng.below(Level.all.size)] } else { none }
}

fn random_condition(edit rng: random.Rng) -> Condition {
  field = Field.all[rng.below(Field.all.size)]
  match rng.below(3) {
    0 => :equals(field, random_level(edit rng, 2) else :usual)
    1 => :differs(field, random_level(edit rng, 2) else :high)
    else => :margin_of(random_level(edit rng, 2) else :low)
  }
}

fn random_request(edit rng: random.Rng) -> Request {
  name = Name.all[rng.below(Name.all.size)]
  start = 1 + rng.below(last_day - 1)
  end = Day.of(start + 1 + rng.below(5))
  match rng.below(5) {
    0 => :cancel(name)
    1 => :move_end(name, end)
    else => {
      price = random_level(edit rng, 1 + rng.below(2))
      cost = random_level(edit rng, 2)
      stock = random_level(edit rng, 4)
      only_if = List.filled_by(max(rng.below(6) - 2, 0), _ => random_condition(edit rng))
      :book(ModelBooking { name, start, end, price, cost, stock, only_if })
    }
  }
}

fn random_adjustment(edit rng: random.Rng, one_in: Int) -> ModelAdjustment? {
  if rng.below(one_in) == 0 {
    ModelAdjustment.all[rng.below(ModelAdjustment.all.size)]
  } else {
    none
  }
}

// Gives two in three of the bookings some adjustments.
fn with_adjustments(edit rng: random.Rng, take request: Request) -> Request {
  if edit request is :book(booking) and rng.below(3) > 0 {
    booking.adjusts = ModelAdjustments {
      price: random_adjustment(edit rng, 2),
      cost: random_adjustment(edit rng, 1 + rng.below(2)),
      stock: random_adjustment(edit rng, 4),
      on_top: rng.below(3) == 0,
    }
  }

  request
}

// Most generated bookings are malformed, so these runs draw ones that tend to fill the schedule.
test "a busy schedule agrees with the model" {
  is_adjusted = each(false, true)
  var verdicts = Map<Verdict, Int>()
  for seed in 0..100 {
    var rng = random.new(u64(seed)), shop = new_margin_shop(), model = Model {}
    for today in 1..=last_day {
      for _ in 0..24 / today {
        var requests = List.filled_by(1 + rng.below(5) / 4, _ => random_request(edit rng))
        if is_adjusted {
          requests = requests.map(request => with_adjustments(edit rng, request))
        }

        verdicts.increment(amend_both(edit shop, edit model, requests))
      }

      advance_both(edit shop, edit model, today)
      if rng.below(2) == 0 { shop = restarted(shop, problems) }
    }
  }

  expect Verdict.all.all(verdict => verdicts[verdict] > 300)
}

// A booking that's likely to start or end with others on the same field.
fn crowded_booking(edit rng: random.Rng, name: Name) -> ModelBooking {
  start = 1 + rng.below(4)
  ModelBooking {
    name,
    start,
    end: if rng.below(6) == 0 { none } else { Day.of(max(start + 1, 3 + min(rng.below(4), 1))) },
    price: random_level(edit rng, 3),
    cost: random_level(edit rng, 1),
    stock: none,
    only_if: if rng.below(5) == 0 { [random_condition(edit rng)] } else { [] },
  }
}

test "the model blames the same bookings when they cover each other at a boundary" {
  var rng = random.new(0), refused = 0
  for _ in 0..3000 {
    var shop = new_margin_shop(), model = Model {}, draft = Model {}, requests = List<Request>()
    for name in Name.all {
      request = Request.book(crowded_booking(edit rng, name))
      if draft.apply(request) is none { requests.push(request) }
    }

    if amend_both(edit shop, edit model, requests) == :conflicting { refused += 1 }
  }

  expect refused > 1500
}

test "a booking isn't a joint cause with one that would have caused the problem alone" {
  blank = ModelBooking {
    name: :a,
    start: 1,
    end: 3,
    price: none,
    cost: none,
    stock: none,
    only_if: [],
  }

  requests = [
    ModelBooking { ..blank, price: :luxury, cost: :high },
    ModelBooking { ..blank, name: :b, start: 3, end: none, price: :usual, cost: :luxury },
    ModelBooking { ..blank, name: :c, start: 3, end: 5, cost: :luxury },
  ].map(booking => Request.book(booking))

  var shop = new_margin_shop(), model = Model {}
  expect shop.would_spoil(requests.map(request => request.converted())) == ["b"]
  expect amend_both(edit shop, edit model, requests) == :conflicting
}

test "the model names the same bookings in force when they cover each other or can't start" {
  var rng = random.new(0), refused = 0
  for _ in 0..1500 {
    var shop = new_margin_shop(), model = Model {}
    for name in Name.all {
      booking = ModelBooking { ..crowded_booking(edit rng, name), end: Day.of(5 + rng.below(5)) }
      if amend_both(edit shop, edit model, [:book(booking)]) == :conflicting { refused += 1 }
    }
  }

  expect refused > 1500
}

test "the model blames the same bookings when adjustments are piled on one field" {
  var rng = random.new(u64(each(0..3))), refused = 0
  for _ in 0..1000 {
    var shop = new_margin_shop(), model = Model {}, draft = Model {}, requests = List<Request>()
    for name in Name.all {
      var booking = crowded_booking(edit rng, name)
      if rng.below(2) == 0 { booking.end = Day.of(booking.start + 1 + rng.below(6)) }
      request = with_adjustments(edit rng, :book(booking))
      if draft.apply(request) is not none { continue }

      // Those that are booked beforehand can be named for being in force.
      if amend_both(edit shop, edit model, [request]) != :accepted { requests.push(request) }
    }

    if amend_both(edit shop, edit model, requests) == :conflicting { refused += 1 }
    advance_both(edit shop, edit model, last_day)
  }

  expect refused > 300
}

test "a refused snapshot has the model's conflicts, whether or not it's valid at the present" {
  is_adjusted = each(false, true)
  var rng = random.new(0), now_and_later = 0
  for _ in 0..1000 {
    var model = Model {}
    for name in Name.all {
      var booking = ModelBooking {
        ..crowded_booking(edit rng, name),
        stock: random_level(edit rng, 2),
      }

      if rng.below(2) == 0 { booking.end = Day.of(booking.start + 1 + rng.below(6)) }
      _ = model.apply(
        if is_adjusted { with_adjustments(edit rng, :book(booking)) } else { :book(booking) }
      )
    }

    for today in 0..=4 {
      model.today = today
      conflicts = restoring(model.converted(), problems)
      expect conflicts == model.conflicts([], conflicts)
      if conflicts.first()?.at == day(today) and conflicts.last()?.at != day(today) {
        now_and_later += 1
      }
    }
  }

  expect now_and_later > 300
}

type SwitchOutcome = ahead | in_force | clash | rewrites_past | conflicting | other

// Switches a booking the other way, and says what came of that.
fn flip_both(edit shop: MarginShop, edit model: Model, booking: ModelBooking) -> SwitchOutcome {
  verdict =
    amend_both(edit shop, edit model, [:switch(booking.name, booking.adjusts?.on_top != true)])
  if booking.adjusts is none or booking.end_day() <= model.today { return :other }
  match verdict {
    :accepted => if booking.start > model.today { :ahead } else { :in_force }
    :malformed => if booking.start > model.today { :clash } else { :rewrites_past }
    :conflicting => :conflicting
  }
}

test "the model agrees on switches before, during and after piled adjustments" {
  var rng = random.new(u64(each(0..3))), outcomes = Map<SwitchOutcome, Int>()
  for _ in 0..250 {
    var shop = new_margin_shop(), model = Model {}
    for name in Name.all {
      _ = amend_both(edit shop, edit model, [
        with_adjustments(edit rng, :book(crowded_booking(edit rng, name))),
      ])
    }

    for today in 1..=5 {
      for booking in model.bookings() {
        outcomes.increment(flip_both(edit shop, edit model, booking))
      }

      switch = Request.switch(Name.all[rng.below(Name.all.size)], rng.below(2) == 0)
      other = with_adjustments(edit rng, random_request(edit rng))
      requests = if rng.below(2) == 0 { [switch, other] } else { [other, switch] }
      _ = amend_both(edit shop, edit model, requests)
      advance_both(edit shop, edit model, today)
      if rng.below(2) == 0 { shop = restarted(shop, problems) }
    }
  }

  expect SwitchOutcome.all.all(outcome => outcomes[outcome] > 10)
}
