// Works out which bookings are to blame when the record is invalid. The check is a black box, so
// this asks it about records that differ by one booking's edits.
//
// These are all the reasons for which a conflict names a booking, each with the function that
// decides it. The last two only apply to a problem that's new at that boundary.
//
//   Agenda.unmet          Its precondition fails. This one is in src/projection.stet.
//   Turn.necessary_for    It starts or ends, and the problem wouldn't be there without that.
//   Blame.sufficient_for  It starts or ends, and that alone would have caused the problem.
//   Turn.accomplices      It starts or ends, and only brings the problem on together with others.
//   Standing.underlying   It was in force already, and the problem wouldn't be there without it.
//
// The files in src/blame/ work out the values that the check is asked about. Here and in those, a
// booking goes by its position.

part of bookahead

// What has to be kept from one boundary to the next, to say who's to blame.
type Blame<Field: Key + Copy + Owned, Value: Equal + Copy + Owned, Kind: Adjustment<Value> + Copy + Owned> {
  // The problems that the record has, grouped by the turn that brought them on.
  onsets: List<Onset<Field, Value, Kind>> = [],
  // Those that it has had ever since the present. No record was free of them, so a booking is only
  // blamed for one if it's necessary for it.
  inherited: Set<Text>,
  endings: Map<Moment, List<Int>>,  // The bookings that end at each moment to come.
  editors: EditorIndex<Field> = EditorIndex {},
  // The bookings that the call books, moves or switches. They're only collected once there's a
  // problem, so an accepted amendment doesn't pay for it.
  amended: Set<Text>? = none,
}

spec fn Blame.has_no_problems(self) -> Bool { @onsets.is_empty() and @inherited.is_empty() }

type Onset<Field: Key + Copy + Owned, Value: Equal + Copy + Owned, Kind: Adjustment<Value> + Copy + Owned> {
  problems: Set<Text>,
  clear: Map<Field, Value>,                 // The last record that was free of them.
  adjusted: Map<Field, Pile<Value, Kind>>,  // The adjustments that showed in it.
}

// Checks the record after a boundary, and lists its problems with the bookings to blame. It has to
// be called for each boundary in turn. The bookings in `dropped` are taken not to happen.
fn Agenda.blamed_problems(
  self,
  edit blame: Blame<Field, Value, Kind>,
  at: Moment,
  take previous: Map<Field, Value>,
  record: Map<Field, Value>,
  dropped: Set<Text>,
  check: fn(Map<Field, Value>) -> List<Text>,
  amendments: [Amendment<Field, Value, Custom, Kind>],
) -> List<Conflict<Field, Value, Custom>> {
  claim if (old blame).has_no_problems() {
    if check(record).is_empty() {
      result.is_empty() and blame.has_no_problems()
    } else {
      not result.is_empty()
    }
  }

  problems = check(record)
  blame.forget_all_but(problems)
  if problems.is_empty() { return [] }

  count = @count_started(at)
  var causes = (blame.endings.get(at) else []) + positions_between(@count_started_before(at), count)
  causes.retain(cause => not dropped.has(@bookings[cause].name))
  @catch_up(edit blame.editors, count, dropped)
  turn = @turn(at, causes, previous, record, edit blame.editors)

  fresh = blame.new_among(problems)
  var underlying = Map<Text, List<Int>>()
  if not fresh.is_empty() {
    amended = blame.amended.take() else amended_names(amendments)
    standing = @standing(at, amended, edit blame.editors)
    blame.amended = amended
    underlying = standing.underlying(fresh.keys(), record, check)
    blame.onsets.push(Onset {
      problems: fresh,
      clear: turn.previous,
      adjusted: take standing.adjusted,
    })
  }

  blame.assign(distinct(problems), fresh, turn, underlying, check)
    .map(((problem, blamed)) => Conflict<Field, Value, Custom> {
      at,
      reason: :invalid(problem),
      bookings: blamed.map(position => @bookings[position].name),
    })
}

fn Blame.new_among(self, problems: [Text]) -> Set<Text> {
  claim if @has_no_problems() {
    every problem in problems { result.has(problem) }
  }

  var fresh = Set.of(problems)
  for problem in @inherited { fresh.swap_remove(problem) }
  for onset in @onsets {
    for problem in onset.problems { fresh.swap_remove(problem) }
  }

  fresh
}

fn Blame.forget_all_but(edit self, problems: [Text]) {
  claim if (old self).has_no_problems() { @has_no_problems() }

  kept = Set.of(problems)
  @inherited.retain(problem => kept.has(problem))
  for edit onset in @onsets { onset.problems.retain(problem => kept.has(problem)) }
  @onsets.retain(onset => not onset.problems.is_empty())
}

fn amended_names<Field: Key + Copy + Owned, Value: Equal + Copy + Owned, Custom: Predicate<Field, Value> + Copy + Owned, Kind: Adjustment<Value> + Copy + Owned>(
  amendments: [Amendment<Field, Value, Custom, Kind>],
) -> Set<Text> {
  var names = Set<Text>()
  for amendment in amendments {
    match amendment {
      :book(booking) => names.add(booking.name)
      :move_end(name, _) | :set_stay_on_top(name, _) => names.add(name)
      :cancel(_) => {}
    }
  }

  names
}

// Returns each problem that the record has after this turn, with the bookings to blame for it:
// those that start or end, and then the underlying ones. A problem that isn't fresh is left out if
// no start or end has anything to do with it.
//
// A long record can have a problem for each field, so each answer of the check is used for all the
// problems that it bears on.
fn Blame.assign(
  self,
  problems: [Text],
  fresh: Set<Text>,
  turn: Turn<Field, Value, Kind>,
  underlying: Map<Text, List<Int>>,
  check: fn(Map<Field, Value>) -> List<Text>,
) -> List<(Text, List<Int>)> {
  claim if any problem in problems { fresh.has(problem) } { not result.is_empty() }

  necessary = turn.necessary_for(problems, check)
  sufficient = @sufficient_for(turn, check)
  var verdicts = List<(Text, List<Int>)>()
  for problem in problems {
    needed = necessary.get(problem) else []
    var blamed = Set.of(needed + (sufficient.get(problem) else []))
    if fresh.has(problem) {
      others = turn.effects.keys().filter(booking => not blamed.has(booking))
      blamed.extend(turn.accomplices(problem, needed, others, check))
    } else if blamed.is_empty() {
      continue
    }

    turning = turn.effects.keys().filter(booking => blamed.has(booking))
    verdicts.push((problem, turning + (underlying.get(problem) else [])))
  }

  verdicts
}

// For each problem, the bookings without whose start or end the record wouldn't have it.
fn Turn.necessary_for(
  self,
  problems: [Text],
  check: fn(Map<Field, Value>) -> List<Text>,
) -> Map<Text, List<Int>> {
  cleared_without(problems, @record, @otherwise, check)
}

// For each problem, the bookings that would cause it alone. That's hidden in the record itself if
// the problem was there already, or another booking brings it on too.
fn Blame.sufficient_for(
  self,
  turn: Turn<Field, Value, Kind>,
  check: fn(Map<Field, Value>) -> List<Text>,
) -> Map<Text, List<Int>> {
  var sufficient = Map<Text, List<Int>>()
  for onset in @onsets {
    for booking, effect in turn.effects {
      for problem in check(onset.record_after(effect)) {
        if onset.problems.has(problem) { sufficient.get_or_insert(problem, []).push(booking) }
      }
    }
  }

  sufficient
}

// The last record that was free of the problems, with just this start or end made on it.
fn Onset.record_after(self, effect: Effect<Field, Value, Kind>) -> Map<Field, Value> {
  var record = copy @clear
  for field, layer in effect.edits {
    record[field] = match @adjusted.get(field) {
      some(pile) => pile.value_after(layer, @clear[field])
      none => Pile<Value, Kind> { base: @clear[field] }.value_after(layer, @clear[field])
    }
  }

  record
}

// If any two of three holidays leave a rota short, none is needed for that and none is enough. So
// this adds the others' edits to the needed ones until a new problem appears, and returns each of
// the others that tips the balance there.
fn Turn.accomplices(
  self,
  problem: Text,
  needed: [Int],
  others: [Int],
  check: fn(Map<Field, Value>) -> List<Text>,
) -> List<Int> {
  if others.is_empty() { return [] }
  var made = Set.of(needed), under = @mixed(@previous, needed, booking => made.has(booking))
  if check(under).has(problem) { return [] }
  all = made.union(Set.of(others))
  if not check(@mixed(under, others, booking => all.has(booking))).has(problem) { return [] }

  for count, next in others {
    over = @toggled(under, next, made)
    if check(over).has(problem) {
      made_over = made.union(Set.of([next]))
      return others[..count].filter(
        booking => not check(@toggled(over, booking, made_over)).has(problem)
      ) + others[count..].filter(booking => check(@toggled(under, booking, made)).has(problem))
    }

    made.add(next)
    under = over
  }

  panic("the record has the problem once all of the others' edits are made")
}

// For each problem, the bookings in force without which the record wouldn't have it.
fn Standing.underlying(
  self,
  problems: [Text],
  record: Map<Field, Value>,
  check: fn(Map<Field, Value>) -> List<Text>,
) -> Map<Text, List<Int>> {
  cleared_without(problems, record, @otherwise, check)
}

// For each problem, the bookings without which the record wouldn't have it. `otherwise` has the
// ones to ask about, each with the values that the record would have without it.
fn cleared_without<Field: Key + Copy + Owned, Value: Equal + Copy + Owned>(
  problems: [Text],
  record: Map<Field, Value>,
  otherwise: Map<Int, Map<Field, Value>>,
  check: fn(Map<Field, Value>) -> List<Text>,
) -> Map<Text, List<Int>> {
  var needed = Map<Text, List<Int>>()
  for booking, values in otherwise {
    var cleared = Set.of(problems)
    for problem in check(patched(copy record, values)) { cleared.swap_remove(problem) }
    for problem in cleared { needed.get_or_insert(problem, []).push(booking) }
  }

  needed
}

fn patched<Field: Key + Copy + Owned, Value: Equal + Copy + Owned>(
  take record: Map<Field, Value>,
  values: Map<Field, Value>,
) -> Map<Field, Value> {
  for field, value in values { record[field] = value }
  record
}
