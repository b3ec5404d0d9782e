// Works out which bookings are to blame when the record is invalid. The check is a black box, so
// this asks it about records that differ by one booking's edits.

part of bookahead

// What the bookings do to the record at one boundary. Here a booking goes by its position.
type Turn<Field: Key + Copy + Owned, Value: Equal + Copy + Owned, Kind: Adjustment<Value> + Copy + Owned> {
  previous: Map<Field, Value>,
  record: Map<Field, Value>,
  piles: Map<Field, Pile<Value, Kind>>,  // For the fields that they edit.
  effects: Map<Int, Effect<Field, Value, Kind>>,
  // What the record would have without each start or end. That isn't the previous value if it takes
  // over from another booking.
  otherwise: Map<Int, Map<Field, Value>>,
}

// What one booking's start or end does. If another covers it, it may show in no field and still
// matter.
type Effect<Field: Key + Copy + Owned, Value: Equal + Copy + Owned, Kind: Adjustment<Value> + Copy + Owned> {
  shows_in: List<Field> = [],  // The fields in which it's decisive.
  // All that its start sets or adjusts, or what its end takes off those fields.
  edits: Map<Field, Layer<Value, Kind>> = Map(),
}

// The problems that the record has, grouped by the turn that brought them on.
type Blame<Field: Key + Copy + Owned, Value: Equal + Copy + Owned, Kind: Adjustment<Value> + Copy + Owned> {
  onsets: List<Onset<Field, Value, Kind>> = [],
  // Those that it has had ever since the present. No record was free of them, so a booking is only
  // blamed for one if it's needed for it.
  inherited: Set<Text>,
}

spec fn Blame.is_empty(self) -> Bool { @onsets.is_empty() and @inherited.is_empty() }

type Onset<Field: Key + Copy + Owned, Value: Equal + Copy + Owned, Kind: Adjustment<Value> + Copy + Owned> {
  problems: Set<Text>,
  clear: Map<Field, Value>,                 // The last record that was free of them.
  adjusted: Map<Field, Pile<Value, Kind>>,  // The adjustments that showed in it.
}

// `causes` has the positions of the bookings that end at this moment and then of those that start.
fn Agenda.turn(
  self,
  at: Moment,
  causes: [Int],
  take piles: Map<Field, Pile<Value, Kind>>,
  take previous: Map<Field, Value>,
  record: Map<Field, Value>,
) -> Turn<Field, Value, Kind> {
  var effects = Map<Int, Effect<Field, Value, Kind>>(), otherwise = Map<Int, Map<Field, Value>>()
  for field, value in record {
    pile = piles.get(field) else continue
    for layer in pile.decisive() {
      edit effect = effects.get_or_insert(layer.position, Effect {})
      effect.shows_in.push(field)
      effect.edits[field] = layer
    }

    for (cause, other) in pile.alternatives(layer => layer.phase is not :stays) {
      if @bookings[cause].start == at or other != value {
        otherwise.get_or_insert(cause, Map())[field] = other
      }
    }
  }

  for cause in causes {
    if @bookings[cause].start == at or otherwise.has(cause) {
      _ = effects.get_or_insert(cause, Effect {})
    }
  }

  for field, pile in piles {
    for layer in pile.layers {
      if layer.phase is :starts { effects[layer.position].edits[field] = layer }
    }
  }

  Turn { previous, record, piles, effects, otherwise }
}

// Returns each problem that the record has after this turn, with the bookings to blame for it. One
// that it had already is left out if they have nothing to do with it. `standing` gives the bookings
// that were in force already, which only a new problem is blamed on.
//
// A long record can have a problem for each field, so each answer of the check is used for all the
// problems that it bears on.
fn Blame.assign(
  edit self,
  problems: [Text],
  turn: Turn<Field, Value, Kind>,
  check: fn(Map<Field, Value>) -> List<Text>,
  standing: fn() -> Standing<Field, Value, Kind>,
) -> List<(Text, List<Int>)> {
  claim if (old self).is_empty() and not problems.is_empty() { not result.is_empty() }

  fresh = @new_among(problems)
  var underlying = Map<Text, List<Int>>()
  if not fresh.is_empty() {
    Standing { otherwise, adjusted } = standing()
    @onsets.push(Onset { problems: fresh, clear: turn.previous, adjusted })
    underlying = needed_for(fresh.keys(), turn.record, otherwise, check)
  }

  needed = needed_for(problems, turn.record, turn.otherwise, check)
  enough = @enough_for(turn, check)
  var verdicts = List<(Text, List<Int>)>()
  for problem in problems {
    necessary = needed.get(problem) else []
    var blamed = Set.of(necessary + (enough.get(problem) else []))
    if fresh.has(problem) {
      others = turn.effects.keys().filter(booking => not blamed.has(booking))
      blamed.extend(turn.accomplices(problem, necessary, others, check))
    } else if blamed.is_empty() {
      continue
    }

    turning = turn.effects.keys().filter(booking => blamed.has(booking))
    verdicts.push((problem, turning + (underlying.get(problem) else [])))
  }

  verdicts
}

fn Blame.new_among(self, problems: [Text]) -> Set<Text> {
  claim if @is_empty() {
    every problem in problems { result.has(problem) }
  }

  var fresh = Set.of(problems)
  for problem in @inherited { fresh.swap_remove(problem) }
  for onset in @onsets {
    for problem in onset.problems { fresh.swap_remove(problem) }
  }

  fresh
}

fn Blame.forget_all_but(edit self, problems: [Text]) {
  claim if (old self).is_empty() { @is_empty() }

  kept = Set.of(problems)
  @inherited.retain(problem => kept.has(problem))
  for edit onset in @onsets { onset.problems.retain(problem => kept.has(problem)) }
  @onsets.retain(onset => not onset.problems.is_empty())
}

// For each problem, the bookings without which the record wouldn't have it. `otherwise` has the
// ones to ask about, each with the values that the record would have without it.
fn needed_for<Field: Key + Copy + Owned, Value: Equal + Copy + Owned>(
  problems: [Text],
  record: Map<Field, Value>,
  otherwise: Map<Int, Map<Field, Value>>,
  check: fn(Map<Field, Value>) -> List<Text>,
) -> Map<Text, List<Int>> {
  var needed = Map<Text, List<Int>>()
  for booking, values in otherwise {
    var cleared = Set.of(problems)
    for problem in check(patched(copy record, values)) { cleared.swap_remove(problem) }
    for problem in cleared { needed.get_or_insert(problem, []).push(booking) }
  }

  needed
}

// For each problem, the bookings that would cause it alone. That's hidden in the record itself if
// the problem was there already, or another booking brings it on too.
fn Blame.enough_for(
  self,
  turn: Turn<Field, Value, Kind>,
  check: fn(Map<Field, Value>) -> List<Text>,
) -> Map<Text, List<Int>> {
  var enough = Map<Text, List<Int>>()
  for onset in @onsets {
    for booking, effect in turn.effects {
      for problem in check(onset.record_after(effect)) {
        if onset.problems.has(problem) { enough.get_or_insert(problem, []).push(booking) }
      }
    }
  }

  enough
}

// The last record that was free of the problems, with just this start or end made on it.
fn Onset.record_after(self, effect: Effect<Field, Value, Kind>) -> Map<Field, Value> {
  var record = copy @clear
  for field, layer in effect.edits {
    record[field] = match @adjusted.get(field) {
      some(pile) => pile.value_after(layer, @clear[field])
      none => Pile<Value, Kind> { base: @clear[field] }.value_after(layer, @clear[field])
    }
  }

  record
}

// If any two of three holidays leave a rota short, none is needed for that and none is enough. So
// this adds the others' edits to the needed ones until a new problem appears, and returns each of
// the others that tips the balance there.
fn Turn.accomplices(
  self,
  problem: Text,
  needed: [Int],
  others: [Int],
  check: fn(Map<Field, Value>) -> List<Text>,
) -> List<Int> {
  if others.is_empty() { return [] }
  var made = Set.of(needed), under = @mixed(@previous, needed, booking => made.has(booking))
  if check(under).has(problem) { return [] }
  all = made.union(Set.of(others))
  if not check(@mixed(under, others, booking => all.has(booking))).has(problem) { return [] }

  for count, next in others {
    over = @toggled(under, next, made)
    if check(over).has(problem) {
      made_over = made.union(Set.of([next]))
      return others[..count].filter(
        booking => not check(@toggled(over, booking, made_over)).has(problem)
      ) + others[count..].filter(booking => check(@toggled(under, booking, made)).has(problem))
    }

    made.add(next)
    under = over
  }

  panic("the record has the problem once all of the others' edits are made")
}

fn patched<Field: Key + Copy + Owned, Value: Equal + Copy + Owned>(
  take record: Map<Field, Value>,
  values: Map<Field, Value>,
) -> Map<Field, Value> {
  for field, value in values { record[field] = value }
  record
}

// A record with these bookings' fields as they'd be if just some of the starts and ends were made.
fn Turn.mixed(
  self,
  base: Map<Field, Value>,
  bookings: [Int],
  is_made: fn(Int) -> Bool,
) -> Map<Field, Value> {
  var record = copy base
  for booking in bookings {
    for field in @effects[booking].shows_in { record[field] = @piles[field].mixed(is_made) }
  }

  record
}

// `base` has the starts and ends in `made`. This makes one more, or undoes one of those.
fn Turn.toggled(self, base: Map<Field, Value>, booking: Int, made: Set<Int>) -> Map<Field, Value> {
  @mixed(base, [booking], other => made.has(other) != (other == booking))
}
