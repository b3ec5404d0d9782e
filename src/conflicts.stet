// Finds what would go wrong, at the present and at every boundary to come.

part of bookahead

fn Agenda.require_no_conflicts(
  self,
  now: Moment,
  check: fn(Map<Field, Value>) -> List<Text>,
  amendments: [Amendment<Field, Value, Custom, Kind>],
) fails Refusal<Field, Value, Custom> {
  claim if succeeds { @is_sound(now, check) } else { @is_spoiled(now, check) }

  conflicts = @conflicts(now, check, amendments)
  if not conflicts.is_empty() { fail :conflicts(conflicts) }
}

// A booking whose precondition fails is left out from there on, so that the bookings that rely on
// it are reported too. `amendments` are those that led to this agenda, and only affect who's named.
fn Agenda.conflicts(
  self,
  now: Moment,
  check: fn(Map<Field, Value>) -> List<Text>,
  amendments: [Amendment<Field, Value, Custom, Kind>],
) -> List<Conflict<Field, Value, Custom>> {
  claim if result.is_empty() { @is_sound(now, check) } else { @is_spoiled(now, check) }

  moments = @moments_after(now)
  var overlay = @overlay_at(now), next = @count_started(now)
  present = distinct(check(overlay.record))
  var conflicts = present.map(problem => Conflict<Field, Value, Custom> {
    at: now,
    reason: :invalid(problem),
    bookings: [],
  })

  var blame = Blame<Field, Value, Kind> { inherited: Set.of(present), endings: @endings_after(now) }
  var dropped = Set<Text>()
  for index, at in moments {
    spec reached = moment_before(now, moments, index)

    invariant @splits_at(next, reached) and overlay.record.keys() == @initial.keys()
    invariant if conflicts.is_empty() {
      @is_sound_through(now, reached, check)
    } else {
      @is_spoiled(now, check)
    }

    invariant if conflicts.is_empty() {
      blame.has_no_problems() and dropped.is_empty() and @is_overlay_of(overlay, next, reached)
    }

    proof if conflicts.is_empty() { @soundness_goes_by_boundaries(now, reached, at, check) }
    previous = copy overlay.record
    due_end = @count_started(at)
    conflicts.append(@pass_if_met(edit overlay, next, due_end, at, edit dropped))
    proof if conflicts.is_empty() { @check_decides(overlay.record, at, now, check) }
    conflicts.append(
      @blamed_problems(edit blame, at, previous, overlay.record, dropped, check, amendments)
    )
    next = due_end
  }

  // Nothing changes after the last boundary, so a record that's valid there is valid for good.
  proof if conflicts.is_empty() {
    @soundness_goes_by_boundaries(now, moment_before(now, moments, moments.size), none, check)
  }

  conflicts
}

fn distinct(problems: [Text]) -> List<Text> {
  claim result.is_empty() == problems.is_empty()
  claim every problem in problems { result.has(problem) }

  Set.of(problems).keys()
}
