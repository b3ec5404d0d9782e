// Projects the record through every future boundary, to find what would go wrong.

part of bookahead

fn Agenda.require_no_conflicts(self, now: Moment, check: fn(Map<Field, Value>) -> List<Text>)
    fails Refusal<Field> {
  conflicts = @conflicts(now, check)
  if not conflicts.is_empty() { fail :conflicts(conflicts) }
}

// A problem is reported where it begins, and not again at each boundary that it lasts through,
// since the bookings there have nothing to do with it.
fn Agenda.conflicts(
  self,
  now: Moment,
  check: fn(Map<Field, Value>) -> List<Text>,
) -> List<Conflict> {
  endings = @endings_after(now)
  var overlay = @overlay_at(now), next = @count_started(now)
  var problems = check(overlay.record)
  var conflicts =
    problems.map(problem => Conflict { at: now, reason: :invalid(problem), bookings: [] })
  for at in @moments_after(now) {
    previous = copy overlay.record
    due_end = @count_started(at)
    overlay.expire(at)
    for booking in @bookings[next..due_end] { overlay.apply(booking.sets, booking.end) }

    earlier_problems = replace(edit problems, check(overlay.record))
    for problem in problems {
      if earlier_problems.has(problem) { continue }
      causes = (endings.get(at) else []) + positions_between(next, due_end)
      changes = @changes(previous, overlay.record, causes)
      bookings = culprits(problem, overlay.record, changes, check)
      conflicts.push(Conflict { at, reason: :invalid(problem), bookings })
    }

    next = due_end
  }

  conflicts
}

// Unrelated bookings often share a date, so a change is only blamed if the problem goes away
// without it. If no single change is needed for the problem, they're all blamed.
fn culprits<Field: Key + Copy + Owned, Value: Equal + Copy + Owned>(
  problem: Text,
  record: Map<Field, Value>,
  changes: [Change<Field, Value>],
  check: fn(Map<Field, Value>) -> List<Text>,
) -> List<Text> {
  needed = changes.filter(change => {
    var without = copy record
    without[change.field] = change.from
    not check(without).has(problem)
  })

  blamed = if needed.is_empty() { changes } else { needed[..] }
  Set.of(blamed.map(change => change.booking)).keys()
}
