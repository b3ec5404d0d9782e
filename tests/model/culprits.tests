// Which of the bookings that start or end the model blames for a problem. It has one way for a
// problem that has lasted since the present, one for fixed values alone, and one for adjustments.
import ../shop { Field, problems, record }
import ./conversions { to_booking }
import ./model { Model, record_of, showing, value_after }
import ./terms { ModelBooking }

// The bookings that start or end on a day and are to blame for a problem, in the order that they're
// named. `named` has those that the package gave.
pub fn culprits(model: Model, problem: Text, on: Int, named: [Text]) -> List<Text> {
  if model.has_lasted(problem, on) {
    model.lasting_culprits(problem, on, named)
  } else if model.entries.all(entry => entry.booking.adjusts is none) {
    model.fixed_culprits(problem, on)
  } else {
    model.adjusted_culprits(problem, on, named)
  }
}

// Whether a problem has been there ever since the present, which only a snapshot's can have been.
fn Model.has_lasted(self, problem: Text, until: Int) -> Bool {
  for on in @today..=until {
    if not problems(@record_on(on, on)).has(problem) { return false }
  }

  true
}

// The bookings without whose start or end such a problem would be gone, in the order that's named.
fn Model.lasting_culprits(self, problem: Text, on: Int, named: [Text]) -> List<Text> {
  needed = @bookings()
    .filter(
      booking => booking.turns(on) and not problems(@record_without(booking, on)).has(problem)
    )
    .map(booking => "{booking.name}")

  Set.of(named.filter(name => needed.has(name)) + needed).keys()
}

// The bookings that NOTES.md blames for a problem that the record has on a day, if there are no
// adjustments. No problem here depends on three fields, so a booking is then a joint cause just if
// undoing it clears a new problem, once those that cause it alone and aren't needed are undone.
fn Model.fixed_culprits(self, problem: Text, on: Int) -> List<Text> {
  clear_day = @clear_day(problem, on)
  (before, after) = (@record_on(on - 1, on - 1), @record_on(on, on))
  edited = Field.all.filter(
    field => before[field] != after[field]
      or @showing(field, on).any(booking => booking.start == on)
  )

  turning = @bookings().filter(booking => booking.end == on)
    + @bookings().filter(booking => booking.start == on)
  var blamed = List<ModelBooking>(), joint = copy after
  for booking in turning {
    fields = edited.filter(field => @cause(field, on) == booking.name.name)
    sets = to_booking(booking).sets
    (own, source) = if booking.start == on { (sets.keys(), sets) } else { (fields, after) }
    if not problems(@record_without(booking, on)).has(problem) {
      blamed.push(booking)
    } else if would_have(problem, @record_on(clear_day, clear_day), own, source) {
      blamed.push(booking)
      for field in fields { joint[field] = before[field] }
    }
  }

  may_be_joint = clear_day == on - 1 and problems(joint).has(problem)
  var names = List<Text>()
  for booking in turning {
    fields = edited.filter(field => @cause(field, on) == booking.name.name)
    if blamed.has(booking) or (may_be_joint and not would_have(problem, joint, fields, before)) {
      names.push(booking.name.name)
    }
  }

  // Those that show in the record come first, in the order of its fields.
  names.sorted_by(name => edited.find_where(field => @cause(field, on) == name) else edited.size)
}

fn Model.clear_day(self, problem: Text, on: Int) -> Int {
  var clear_day = on - 1
  while problems(@record_on(clear_day, clear_day)).has(problem) { clear_day -= 1 }
  clear_day
}

fn would_have(
  problem: Text,
  take values: Map<Field, Int>,
  fields: [Field],
  source: Map<Field, Int>,
) -> Bool {
  for field in fields { values[field] = source[field] }
  problems(values).has(problem)
}

// With adjustments, many bookings can bring a problem on together, and NOTES.md doesn't say which
// such groups are found. So this returns those of the named ones that may be blamed, and then any
// others that must be.
fn Model.adjusted_culprits(self, problem: Text, on: Int, named: [Text]) -> List<Text> {
  clear_day = @clear_day(problem, on)
  var must = List<Text>(), may = List<Text>()
  for booking in @bookings().filter(booking => booking.turns(on)) {
    if not problems(@record_without(booking, on)).has(problem)
        or problems(record_of(field => @value_alone(field, booking, on, clear_day))).has(problem) {
      must.push(booking.name.name)
    } else if clear_day == on - 1 and @tips(booking, problem, on) {
      may.push(booking.name.name)
    }
  }

  names = Set.of(named.filter(name => must.has(name) or may.has(name)) + must).keys()
  expect clear_day < on - 1 or not names.is_empty()
  names
}

// A field's value on the clear day, with just one booking's start or end on a later day made.
fn Model.value_alone(self, field: Field, booking: ModelBooking, on: Int, clear_day: Int) -> Int {
  (initial, there) = (record()[field], @in_force(clear_day, clear_day))
  if booking.start == on { return value_after(field, initial, there + [booking]) }

  clear = value_after(field, initial, there)
  is_replaced = not booking.is_on_top(field)
    and @bookings().any(other => other.start == on and other.sets(field))
  if is_replaced or not @showing(field, on - 1).has(booking) { return clear }
  value = booking.value(field)
    else return value_after(field, initial, there.filter(other => other != booking))

  earlier = @bookings()
    .first_items(@bookings().find(booking) else panic("no such booking"))
    .filter(other => not other.is_on_top(field))
  uncovered = value_after(field, initial, @in_force(on, on).filter(other => earlier.has(other)))
  if uncovered == value { return clear }
  value_after(
    field,
    uncovered,
    showing(field, there).filter(other => not other.sets(field) and not earlier.has(other)),
  )
}

// Whether this start or end brings a problem on when it's added to some choice of the others.
fn Model.tips(self, booking: ModelBooking, problem: Text, on: Int) -> Bool {
  others = @bookings().filter(other => other.turns(on) and other != booking)
  for choice in 0..1 << others.size {
    var made = List<ModelBooking>()
    for bit, other in others {
      if ((choice >> bit) & 1) == 1 { made.push(other) }
    }

    if not problems(@record_with(made, on)).has(problem)
        and problems(@record_with(made + [booking], on)).has(problem) {
      return true
    }
  }

  false
}

// The record on a day if only these bookings start or end, each with any that it covers.
fn Model.record_with(self, made: [ModelBooking], on: Int) -> Map<Field, Int> {
  bookings = @in_force(on - 1, on)
  record_of(field => {
    cover = bookings.find_last_where(booking => booking.turns(on) and booking.sets(field)) else 0
    var present = List<ModelBooking>()
    for at, booking in bookings {
      owner = if booking.is_on_top(field) { at } else { max(at, cover) }
      if not booking.turns(on) or made.has(bookings[owner]) == (booking.start == on) {
        present.push(booking)
      }
    }

    value_after(field, record()[field], present)
  })
}
