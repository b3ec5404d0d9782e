// Works out which bookings are to blame when the record is invalid. The check is a black box, so
// this asks it about records that differ by one booking's edits.

part of bookahead

// What the bookings do to the record at one boundary.
type Turn<Field: Key + Copy + Owned, Value: Equal + Copy + Owned> {
  previous: Map<Field, Value>,
  record: Map<Field, Value>,
  // By name, the fields that a booking's start decides or its end changes. No field is there twice.
  edits: Map<Text, List<Field>>,
  // The value that each of those fields would have without that start or end. It isn't the previous
  // one if the booking takes over from another.
  otherwise: Map<Field, Value>,
}

// The problems that the record has, grouped by the turn that brought them on.
type Blame<Field: Key + Copy + Owned, Value: Equal + Copy + Owned> {
  onsets: List<Onset<Field, Value>> = [],
}

type Onset<Field: Key + Copy + Owned, Value: Equal + Copy + Owned> {
  problems: Set<Text>,
  clear: Map<Field, Value>,  // The last record that was free of them.
}

// `causes` has the positions of the bookings that end at this moment and then of those that start.
fn Agenda.turn(
  self,
  at: Moment,
  causes: [Int],
  previous: Map<Field, Value>,
  take before_starts: Map<Field, Value>,
  record: Map<Field, Value>,
) -> Turn<Field, Value> {
  var otherwise = copy previous
  for cause in causes {
    if @bookings[cause].start != at { continue }
    for field, value in @bookings[cause].sets {
      otherwise[field] = replace(edit before_starts[field], value)
    }
  }

  cause_of = @last_setters(causes)
  var edits = Map<Text, List<Field>>()
  for field, value in record {
    booking = @bookings[cause_of.get(field) else continue]
    if booking.start == at or previous[field] != value {
      edits.get_or_insert(booking.name, []).push(field)
    }
  }

  Turn { previous, record, edits, otherwise }
}

// Returns each problem that the record has after this turn, with the bookings to blame for it. One
// that it had already is left out if they have nothing to do with it.
//
// A long record can have a problem for each field, so each answer of the check is used for all the
// problems that it bears on.
fn Blame.assign(
  edit self,
  problems: [Text],
  turn: Turn<Field, Value>,
  check: fn(Map<Field, Value>) -> List<Text>,
) -> List<(Text, List<Text>)> {
  claim if (old @onsets).is_empty() and not problems.is_empty() { not result.is_empty() }

  fresh = @note_onset(problems, turn.previous)
  needed = turn.needed_for(problems, check)
  enough = @enough_for(turn, check)
  var verdicts = List<(Text, List<Text>)>()
  for problem in problems {
    necessary = needed.get(problem) else []
    var blamed = Set.of(necessary + (enough.get(problem) else []))
    if fresh.has(problem) {
      others = turn.edits.keys().filter(booking => not blamed.has(booking))
      blamed.extend(turn.accomplices(problem, necessary, others, check))
    } else if blamed.is_empty() {
      continue
    }

    verdicts.push((problem, turn.edits.keys().filter(booking => blamed.has(booking))))
  }

  verdicts
}

// Records the problems that are new, and returns them.
fn Blame.note_onset(edit self, problems: [Text], previous: Map<Field, Value>) -> Set<Text> {
  claim if (old @onsets).is_empty() {
    every problem in problems { result.has(problem) }
  }

  var fresh = Set.of(problems)
  for onset in @onsets {
    for problem in onset.problems { fresh.swap_remove(problem) }
  }

  if not fresh.is_empty() { @onsets.push(Onset { problems: fresh, clear: previous }) }
  fresh
}

fn Blame.forget_all_but(edit self, problems: [Text]) {
  claim if (old @onsets).is_empty() { @onsets.is_empty() }

  kept = Set.of(problems)
  for edit onset in @onsets { onset.problems.retain(problem => kept.has(problem)) }
  @onsets.retain(onset => not onset.problems.is_empty())
}

// For each problem, the bookings without which the record wouldn't have it.
fn Turn.needed_for(
  self,
  problems: [Text],
  check: fn(Map<Field, Value>) -> List<Text>,
) -> Map<Text, List<Text>> {
  var needed = Map<Text, List<Text>>()
  for booking, _ in @edits {
    remaining = Set.of(check(@mixed(copy @record, @otherwise, [booking])))
    for problem in problems {
      if not remaining.has(problem) { needed.get_or_insert(problem, []).push(booking) }
    }
  }

  needed
}

// For each problem, the bookings that would cause it alone. That's hidden in the record itself if
// the problem was there already, or another booking brings it on too.
fn Blame.enough_for(
  self,
  turn: Turn<Field, Value>,
  check: fn(Map<Field, Value>) -> List<Text>,
) -> Map<Text, List<Text>> {
  var enough = Map<Text, List<Text>>()
  for onset in @onsets {
    for booking, _ in turn.edits {
      for problem in check(turn.made([booking], onset.clear)) {
        if onset.problems.has(problem) { enough.get_or_insert(problem, []).push(booking) }
      }
    }
  }

  enough
}

// If any two of three holidays leave a rota short, none is needed for that and none is enough. So
// this adds the others' edits to the needed ones until a new problem appears, and returns each of
// the others that tips the balance there.
fn Turn.accomplices(
  self,
  problem: Text,
  needed: [Text],
  others: [Text],
  check: fn(Map<Field, Value>) -> List<Text>,
) -> List<Text> {
  if others.is_empty() { return [] }
  var under = @made(needed, @previous)
  if check(under).has(problem) or not check(@made(others, under)).has(problem) { return [] }

  for count, next in others {
    over = @made([next], under)
    if check(over).has(problem) {
      return others[..count].filter(booking => not check(@undone([booking], over)).has(problem))
        + others[count..].filter(booking => check(@made([booking], under)).has(problem))
    }

    under = over
  }

  panic("the record has the problem once all of the others' edits are made")
}

// A record with these bookings' edits made on it.
fn Turn.made(self, bookings: [Text], base: Map<Field, Value>) -> Map<Field, Value> {
  @mixed(base, @record, bookings)
}

// A record with these bookings' fields as they were before the turn.
fn Turn.undone(self, bookings: [Text], base: Map<Field, Value>) -> Map<Field, Value> {
  @mixed(base, @previous, bookings)
}

// A record with these bookings' fields taken from another.
fn Turn.mixed(
  self,
  take base: Map<Field, Value>,
  source: Map<Field, Value>,
  bookings: [Text],
) -> Map<Field, Value> {
  for booking in bookings {
    for field in @edits[booking] { base[field] = source[field] }
  }

  base
}
