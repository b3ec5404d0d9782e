// Works out which bookings are to blame when the record is invalid. The check is a black box, so
// this asks it about records that differ by one booking's edits.

part of bookahead

// What the bookings do to the record at one boundary.
type Turn<Field: Key + Copy + Owned, Value: Equal + Copy + Owned> {
  previous: Map<Field, Value>,
  record: Map<Field, Value>,
  // By name, the fields that a booking's start decides or its end changes. No field is there twice.
  edits: Map<Text, List<Field>>,
  // The value that each of those fields would have without that start or end.
  otherwise: Map<Field, Value>,
}

// The problems that the record has, each with the last record that was free of it.
type Blame<Field: Key + Copy + Owned, Value: Equal + Copy + Owned> {
  lasting: Map<Text, Map<Field, Value>> = Map(),
}

// `causes` has the positions of the bookings that end at this moment and then of those that start.
fn Agenda.turn(
  self,
  at: Moment,
  causes: [Int],
  previous: Map<Field, Value>,
  take before_starts: Map<Field, Value>,
  record: Map<Field, Value>,
) -> Turn<Field, Value> {
  var otherwise = copy previous
  for cause in causes {
    if @bookings[cause].start != at { continue }
    for field, value in @bookings[cause].sets {
      otherwise[field] = replace(edit before_starts[field], value)
    }
  }

  cause_of = @last_setters(causes)
  var edits = Map<Text, List<Field>>()
  for field, value in record {
    booking = @bookings[cause_of.get(field) else continue]
    if booking.start == at or previous[field] != value {
      edits.get_or_insert(booking.name, []).push(field)
    }
  }

  Turn { previous, record, edits, otherwise }
}

// Returns the bookings to blame for a problem that the record has after this turn, or none if it
// had the problem already and they have nothing to do with it.
fn Blame.assign(
  edit self,
  problem: Text,
  turn: Turn<Field, Value>,
  check: fn(Map<Field, Value>) -> List<Text>,
) -> List<Text>? {
  claim if (old @lasting).is_empty() { result is not none }

  is_new = not @lasting.has(problem)
  clear = @lasting.get_or_insert(problem, turn.previous)
  var needed = Set<Text>(), enough = Set<Text>()
  for booking, _ in turn.edits {
    if not check(turn.undone([booking], turn.record)).has(problem)
        or not check(turn.left_out(booking)).has(problem) {
      needed.add(booking)
    }

    // A problem that's already there, or that another booking brings on, can hide this.
    if check(turn.made([booking], clear)).has(problem) { enough.add(booking) }
  }

  var blamed = needed.union(enough)
  if is_new {
    others = turn.edits.keys().filter(booking => not blamed.has(booking))
    blamed.extend(turn.accomplices(problem, needed.keys(), others, check))
  } else if blamed.is_empty() {
    return none
  }

  turn.edits.keys().filter(booking => blamed.has(booking))
}

fn Blame.forget_all_but(edit self, problems: [Text]) {
  @lasting.retain((problem, _) => problems.has(problem))
}

// If any two of three holidays leave a rota short, none is needed for that and none is enough. So
// this adds the others' edits to the needed ones until a new problem appears, and returns each of
// the others that tips the balance there.
fn Turn.accomplices(
  self,
  problem: Text,
  needed: [Text],
  others: [Text],
  check: fn(Map<Field, Value>) -> List<Text>,
) -> List<Text> {
  var under = @made(needed, @previous)
  if check(under).has(problem) or not check(@made(others, under)).has(problem) { return [] }

  for count, next in others {
    over = @made([next], under)
    if check(over).has(problem) {
      return others[..count].filter(booking => not check(@undone([booking], over)).has(problem))
        + others[count..].filter(booking => check(@made([booking], under)).has(problem))
    }

    under = over
  }

  panic("the record has the problem once all of the others' edits are made")
}

// A record with these bookings' edits made on it.
fn Turn.made(self, bookings: [Text], base: Map<Field, Value>) -> Map<Field, Value> {
  @mixed(base, @record, bookings)
}

// A record with these bookings' fields as they were before the turn.
fn Turn.undone(self, bookings: [Text], base: Map<Field, Value>) -> Map<Field, Value> {
  @mixed(base, @previous, bookings)
}

// The record after the turn, had this booking not started or ended. That isn't the same as undoing
// it if it takes over from one that ends.
fn Turn.left_out(self, booking: Text) -> Map<Field, Value> {
  @mixed(@record, @otherwise, [booking])
}

fn Turn.mixed(
  self,
  take base: Map<Field, Value>,
  source: Map<Field, Value>,
  bookings: [Text],
) -> Map<Field, Value> {
  for booking in bookings {
    for field in @edits[booking] { base[field] = source[field] }
  }

  base
}
