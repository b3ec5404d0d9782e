// Works out which bookings are to blame when the record is invalid. The check is a black box, so
// this asks it about records that differ by one change.

part of bookahead

// The problems that the record has, each with the last record that was free of it.
type Blame<Field: Key + Copy + Owned, Value: Equal + Copy + Owned> {
  lasting: Map<Text, Map<Field, Value>> = Map(),
}

// Returns the bookings to blame for a problem that the record has after these changes, or none if
// it had the problem already and they have nothing to do with it.
fn Blame.assign(
  edit self,
  problem: Text,
  record: Map<Field, Value>,
  changes: [Change<Field, Value>],
  check: fn(Map<Field, Value>) -> List<Text>,
) -> List<Text>? {
  claim if (old @lasting).is_empty() { result is not none }

  // A problem that's already there can hide that a change would cause it too.
  if @lasting.get(problem) is some(clear) {
    sufficient =
      changes.filter(change => check(with_value(clear, change.field, change.to)).has(problem))
    return if sufficient.is_empty() { none } else { bookings_behind(sufficient) }
  }

  var previous = copy record
  for change in changes { previous[change.field] = change.from }
  @lasting[problem] = previous

  // Unrelated bookings often share a date, so a change is only blamed if the problem goes away
  // without it. If no single change is needed for the problem, they're all blamed.
  needed =
    changes.filter(change => not check(with_value(record, change.field, change.from)).has(problem))
  bookings_behind(if needed.is_empty() { changes } else { needed[..] })
}

fn Blame.forget_all_but(edit self, problems: [Text]) {
  @lasting.retain((problem, _) => problems.has(problem))
}

fn with_value<Field: Key + Copy + Owned, Value: Copy + Owned>(
  record: Map<Field, Value>,
  field: Field,
  value: Value,
) -> Map<Field, Value> {
  var changed = copy record
  changed[field] = value
  changed
}

fn bookings_behind<Field: Key + Copy + Owned, Value: Equal + Copy + Owned>(
  changes: [Change<Field, Value>],
) -> List<Text> {
  Set.of(changes.map(change => change.booking)).keys()
}
