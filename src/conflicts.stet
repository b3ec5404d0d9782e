// Projects the record through every future boundary, to find what would go wrong.

part of bookahead

fn Agenda.require_no_conflicts(self, now: Moment, check: fn(Map<Field, Value>) -> List<Text>)
    fails Refusal<Field, Value, Custom> {
  conflicts = @conflicts(now, check)
  if not conflicts.is_empty() { fail :conflicts(conflicts) }
}

// A booking whose precondition fails is left out from there on, so that the bookings that rely on
// it are reported too.
//
// A problem is reported where it begins, and not again at each boundary that it lasts through,
// since the bookings there have nothing to do with it.
fn Agenda.conflicts(
  self,
  now: Moment,
  check: fn(Map<Field, Value>) -> List<Text>,
) -> List<Conflict<Field, Value, Custom>> {
  endings = @endings_after(now)
  var overlay = @overlay_at(now), next = @count_started(now)
  var problems = check(overlay.record)
  var conflicts = List<Conflict<Field, Value, Custom>>()
  for problem in problems {
    conflicts.push(Conflict { at: now, reason: :invalid(problem), bookings: [] })
  }

  var dropped = Set<Int>()
  for at in @moments_after(now) {
    previous = copy overlay.record
    due_end = @count_started(at)
    overlay.expire(at)

    // Bookings that start together don't see each other's edits, so their order can't matter.
    for position in next..due_end {
      booking = @bookings[position]
      for condition in booking.only_if {
        if condition.holds(overlay.record) { continue }
        conflicts.push(Conflict { at, reason: :unmet(condition), bookings: [booking.name] })
        dropped.add(position)
      }
    }

    for position in next..due_end {
      if not dropped.has(position) { @lay(edit overlay, position) }
    }

    earlier_problems = replace(edit problems, check(overlay.record))
    for problem in problems {
      if earlier_problems.has(problem) { continue }
      causes = (endings.get(at) else []) + positions_between(next, due_end)
      changes = @changes(previous, overlay.record, causes.filter(cause => not dropped.has(cause)))
      bookings = culprits(problem, overlay.record, changes, check)
      conflicts.push(Conflict { at, reason: :invalid(problem), bookings })
    }

    next = due_end
  }

  conflicts
}

// Unrelated bookings often share a date, so a change is only blamed if the problem goes away
// without it. If no single change is needed for the problem, they're all blamed.
fn culprits<Field: Key + Copy + Owned, Value: Equal + Copy + Owned>(
  problem: Text,
  record: Map<Field, Value>,
  changes: [Change<Field, Value>],
  check: fn(Map<Field, Value>) -> List<Text>,
) -> List<Text> {
  needed = changes.filter(change => {
    var without = copy record
    without[change.field] = change.from
    not check(without).has(problem)
  })

  blamed = if needed.is_empty() { changes } else { needed[..] }
  Set.of(blamed.map(change => change.booking)).keys()
}
