// Projects the record through every future boundary, to find what would go wrong.

part of bookahead

fn Agenda.require_no_conflicts(
  self,
  now: Moment,
  check: fn(Map<Field, Value>) -> List<Text>,
  amendments: [Amendment<Field, Value, Custom, Kind>],
) fails Refusal<Field, Value, Custom> {
  claim if succeeds { @is_sound(now, check) } else { @is_spoiled(now, check) }

  conflicts = @conflicts(now, check, amendments)
  if not conflicts.is_empty() { fail :conflicts(conflicts) }
}

// A booking whose precondition fails is left out from there on, so that the bookings that rely on
// it are reported too. `amendments` are those that led to this agenda, and only affect who's named.
fn Agenda.conflicts(
  self,
  now: Moment,
  check: fn(Map<Field, Value>) -> List<Text>,
  amendments: [Amendment<Field, Value, Custom, Kind>],
) -> List<Conflict<Field, Value, Custom>> {
  claim if result.is_empty() { @is_sound(now, check) } else { @is_spoiled(now, check) }

  moments = @moments_after(now)
  var overlay = @overlay_at(now), next = @count_started(now)
  present = distinct(check(overlay.record))
  var conflicts = present.map(problem => Conflict<Field, Value, Custom> {
    at: now,
    reason: :invalid(problem),
    bookings: [],
  })

  var blame = Blame<Field, Value, Kind> { inherited: Set.of(present), endings: @endings_after(now) }
  var dropped = Set<Text>()
  for index, at in moments {
    spec reached = moment_before(now, moments, index)

    invariant @splits_at(next, reached) and overlay.record.keys() == @initial.keys()
    invariant if conflicts.is_empty() {
      @is_sound_through(now, reached, check)
    } else {
      @is_spoiled(now, check)
    }

    invariant if conflicts.is_empty() {
      blame.has_no_problems() and dropped.is_empty() and @is_overlay_of(overlay, next, reached)
    }

    proof if conflicts.is_empty() { @soundness_goes_by_boundaries(now, reached, at, check) }
    spec was_sound = conflicts.is_empty()
    previous = copy overlay.record
    due_end = @count_started(at)
    prove next <= due_end and every i, booking in @bookings {
      (booking.start == at) == (next <= i < due_end) and (booking.start < at) == (i < next)
    }

    overlay.expire(at)
    prove if was_sound { @is_overlay_of(overlay, next, at) and overlay.is_current(at) }
    @settle(edit overlay, next, at)

    // Bookings that start together don't see each other's edits, so their order can't matter.
    unmet = @unmet(next, due_end, overlay.record, edit dropped)
    proof if was_sound { @tests_decide(overlay.record, next, due_end, at, now, check) }
    conflicts.extend(unmet)
    @start(edit overlay, next, due_end, dropped)
    @settle(edit overlay, due_end, at)
    proof if conflicts.is_empty() {
      @started_are_first(due_end, at)
      @check_decides(overlay.record, at, now, check)
    }

    conflicts.append(
      @blamed_problems(edit blame, at, previous, overlay.record, dropped, check, amendments)
    )
    next = due_end
  }

  // Nothing changes after the last boundary, so a record that's valid there is valid for good.
  proof if conflicts.is_empty() {
    @soundness_goes_by_boundaries(now, moment_before(now, moments, moments.size), none, check)
  }

  conflicts
}

fn distinct(problems: [Text]) -> List<Text> {
  claim result.is_empty() == problems.is_empty()

  Set.of(problems).keys()
}

// Tests the preconditions of the bookings in a range of positions, and drops each that fails one.
fn Agenda.unmet(
  self,
  first: Size,
  end: Size,
  record: Map<Field, Value>,
  edit dropped: Set<Text>,
) -> List<Conflict<Field, Value, Custom>> {
  proved require first <= end <= @bookings.size
  claim result.is_empty() == every i in first..end { @bookings[i].is_met_by(record) }

  claim if result.is_empty() { identical(dropped, old dropped) }

  var conflicts = List<Conflict<Field, Value, Custom>>()
  for position in first..end {
    booking = @bookings[position]
    for precondition in booking.only_if {
      if precondition.holds(record) { continue }
      conflicts.push(Conflict {
        at: booking.start,
        reason: :unmet(precondition),
        bookings: [booking.name],
      })

      dropped.add(booking.name)
    }
  }

  conflicts
}
