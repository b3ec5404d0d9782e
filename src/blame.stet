// Works out which bookings are to blame when the record is invalid. The check is a black box, so
// this asks it about records that differ by one booking's edits.

part of bookahead

// What the bookings do to the record at one boundary.
type Turn<Field: Key + Copy + Owned, Value: Equal + Copy + Owned> {
  previous: Map<Field, Value>,
  record: Map<Field, Value>,
  effects: Map<Text, Effect<Field, Value>>,  // By the booking's name.
}

// What one booking's start or end does. If another covers it, it may show in no field and still
// matter.
type Effect<Field: Key + Copy + Owned, Value: Equal + Copy + Owned> {
  // The fields that its start decides or its end changes. No two effects share one.
  shows_in: List<Field> = [],
  // All that its start sets, or the values that its end uncovers.
  edits: Map<Field, Value> = Map(),
  // What the record would have without it. That isn't the previous value if it takes over from
  // another booking.
  otherwise: Map<Field, Value> = Map(),
}

// The problems that the record has, grouped by the turn that brought them on.
type Blame<Field: Key + Copy + Owned, Value: Equal + Copy + Owned> {
  onsets: List<Onset<Field, Value>> = [],
}

type Onset<Field: Key + Copy + Owned, Value: Equal + Copy + Owned> {
  problems: Set<Text>,
  clear: Map<Field, Value>,  // The last record that was free of them.
}

// `causes` has the positions of the bookings that end at this moment and then of those that start.
fn Agenda.turn(
  self,
  at: Moment,
  causes: [Int],
  dropped: Set<Text>,
  previous: Map<Field, Value>,
  take before_starts: Map<Field, Value>,
  record: Map<Field, Value>,
) -> Turn<Field, Value> {
  var otherwise = copy previous
  for cause in causes {
    if @bookings[cause].start != at { continue }
    for field, value in @bookings[cause].sets {
      otherwise[field] = replace(edit before_starts[field], value)
    }
  }

  var cause_of = Map<Field, Int>()
  @note_last_applied(causes, edit cause_of)
  var effects = Map<Text, Effect<Field, Value>>()
  for field, value in record {
    booking = @bookings[cause_of.get(field) else continue]
    if booking.start != at and previous[field] == value { continue }
    edit effect = effects.get_or_insert(booking.name, Effect {})
    effect.shows_in.push(field)
    effect.edits[field] = value
    effect.otherwise[field] = otherwise[field]
  }

  lingering = @lingering(at, causes, cause_of, dropped)
  for cause in causes {
    booking = @bookings[cause]
    if booking.start == at {
      effects.get_or_insert(booking.name, Effect {}).edits = booking.sets
    } else if lingering.get(cause) is some(values) {
      effects.get_or_insert(booking.name, Effect {}).otherwise = values
    }
  }

  Turn { previous, record, effects }
}

// By position, the values that a booking that ends at this moment would show if it went on. That's
// only in doubt if it ends under another that ends too, so this looks no further back than those.
fn Agenda.lingering(
  self,
  at: Moment,
  causes: [Int],
  cause_of: Map<Field, Int>,
  dropped: Set<Text>,
) -> Map<Int, Map<Field, Value>> {
  var lingering = Map<Int, Map<Field, Value>>(), covered = Set<Field>()
  first = causes.first_where(
    cause => @bookings[cause].sets.any(
      (field, _) => cause_of[field] != cause and @bookings[cause_of[field]].end == at
    )
  ) else return lingering

  for position in reverse first..@count_started(at) {
    booking = @bookings[position]
    if dropped.has(booking.name) { continue }
    for field, value in booking.sets {
      if not has_passed(booking.end, at) {
        covered.add(field)
      } else if booking.end == at and not covered.has(field) {
        lingering.get_or_insert(position, Map())[field] = value
      }
    }
  }

  lingering
}

// Returns each problem that the record has after this turn, with the bookings to blame for it. One
// that it had already is left out if they have nothing to do with it. `standing` gives the bookings
// that were in force already, which only a new problem is blamed on.
//
// A long record can have a problem for each field, so each answer of the check is used for all the
// problems that it bears on.
fn Blame.assign(
  edit self,
  problems: [Text],
  turn: Turn<Field, Value>,
  check: fn(Map<Field, Value>) -> List<Text>,
  standing: fn() -> Map<Text, Map<Field, Value>>,
) -> List<(Text, List<Text>)> {
  claim if (old @onsets).is_empty() and not problems.is_empty() { not result.is_empty() }

  fresh = @note_onset(problems, turn.previous)
  otherwise = Map.of_pairs(turn.effects.map((booking, effect) => (booking, effect.otherwise)))
  needed = needed_for(problems, turn.record, otherwise, check)
  enough = @enough_for(turn, check)
  underlying = if fresh.is_empty() {
    Map<Text, List<Text>>()
  } else {
    needed_for(fresh.keys(), turn.record, standing(), check)
  }

  var verdicts = List<(Text, List<Text>)>()
  for problem in problems {
    necessary = needed.get(problem) else []
    var blamed = Set.of(necessary + (enough.get(problem) else []))
    if fresh.has(problem) {
      others = turn.effects.keys().filter(booking => not blamed.has(booking))
      blamed.extend(turn.accomplices(problem, necessary, others, check))
    } else if blamed.is_empty() {
      continue
    }

    turning = turn.effects.keys().filter(booking => blamed.has(booking))
    verdicts.push((problem, turning + (underlying.get(problem) else [])))
  }

  verdicts
}

// Records the problems that are new, and returns them.
fn Blame.note_onset(edit self, problems: [Text], previous: Map<Field, Value>) -> Set<Text> {
  claim if (old @onsets).is_empty() {
    every problem in problems { result.has(problem) }
  }

  var fresh = Set.of(problems)
  for onset in @onsets {
    for problem in onset.problems { fresh.swap_remove(problem) }
  }

  if not fresh.is_empty() { @onsets.push(Onset { problems: fresh, clear: previous }) }
  fresh
}

fn Blame.forget_all_but(edit self, problems: [Text]) {
  claim if (old @onsets).is_empty() { @onsets.is_empty() }

  kept = Set.of(problems)
  for edit onset in @onsets { onset.problems.retain(problem => kept.has(problem)) }
  @onsets.retain(onset => not onset.problems.is_empty())
}

// For each problem, the bookings without which the record wouldn't have it. `otherwise` has the
// ones to ask about, each with the values that the record would have without it.
fn needed_for<Field: Key + Copy + Owned, Value: Equal + Copy + Owned>(
  problems: [Text],
  record: Map<Field, Value>,
  otherwise: Map<Text, Map<Field, Value>>,
  check: fn(Map<Field, Value>) -> List<Text>,
) -> Map<Text, List<Text>> {
  var needed = Map<Text, List<Text>>()
  for booking, values in otherwise {
    var cleared = Set.of(problems)
    for problem in check(patched(copy record, values)) { cleared.swap_remove(problem) }
    for problem in cleared { needed.get_or_insert(problem, []).push(booking) }
  }

  needed
}

// For each problem, the bookings that would cause it alone. That's hidden in the record itself if
// the problem was there already, or another booking brings it on too.
fn Blame.enough_for(
  self,
  turn: Turn<Field, Value>,
  check: fn(Map<Field, Value>) -> List<Text>,
) -> Map<Text, List<Text>> {
  var enough = Map<Text, List<Text>>()
  for onset in @onsets {
    for booking, effect in turn.effects {
      for problem in check(patched(copy onset.clear, effect.edits)) {
        if onset.problems.has(problem) { enough.get_or_insert(problem, []).push(booking) }
      }
    }
  }

  enough
}

// If any two of three holidays leave a rota short, none is needed for that and none is enough. So
// this adds the others' edits to the needed ones until a new problem appears, and returns each of
// the others that tips the balance there.
fn Turn.accomplices(
  self,
  problem: Text,
  needed: [Text],
  others: [Text],
  check: fn(Map<Field, Value>) -> List<Text>,
) -> List<Text> {
  if others.is_empty() { return [] }
  var under = @made(needed, @previous)
  if check(under).has(problem) or not check(@made(others, under)).has(problem) { return [] }

  for count, next in others {
    over = @made([next], under)
    if check(over).has(problem) {
      return others[..count].filter(booking => not check(@undone([booking], over)).has(problem))
        + others[count..].filter(booking => check(@made([booking], under)).has(problem))
    }

    under = over
  }

  panic("the record has the problem once all of the others' edits are made")
}

fn patched<Field: Key + Copy + Owned, Value: Equal + Copy + Owned>(
  take record: Map<Field, Value>,
  values: Map<Field, Value>,
) -> Map<Field, Value> {
  for field, value in values { record[field] = value }
  record
}

// A record with these bookings' fields as they are after the turn.
fn Turn.made(self, bookings: [Text], base: Map<Field, Value>) -> Map<Field, Value> {
  @mixed(base, @record, bookings)
}

// A record with these bookings' fields as they were before the turn.
fn Turn.undone(self, bookings: [Text], base: Map<Field, Value>) -> Map<Field, Value> {
  @mixed(base, @previous, bookings)
}

// A record with these bookings' fields taken from another.
fn Turn.mixed(
  self,
  take base: Map<Field, Value>,
  source: Map<Field, Value>,
  bookings: [Text],
) -> Map<Field, Value> {
  for booking in bookings {
    for field in @effects[booking].shows_in { base[field] = source[field] }
  }

  base
}
