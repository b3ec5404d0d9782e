// Switches staying on top. Unlike the other amendments, that can alter a booking that has started,
// so it has to project the past to see whether it's retroactive.

part of bookahead

fn Agenda.set_stay_on_top(edit self, name: Str, stay_on_top: Bool, now: Moment)
    fails Refusal<Field, Value, Custom> {
  proved require @plan(now).is_ranked()
  claim if succeeds { @has_same_past(old self, now) and @plan(now).is_ranked() }
  claim identical(
    (old self).plan(now).switched(name, stay_on_top),
    if succeeds { some(@plan(now)) } else { none },
  )

  position = @position(name) else fail :unknown_booking(name)
  booking = @bookings[position]
  if has_passed(booking.end, now) { fail :retroactive(name) }
  adjusts = booking.adjusts else return
  if adjusts.stay_on_top == stay_on_top { return }

  switched = Booking { ..booking, adjusts: Box.of(Adjustments { ..adjusts, stay_on_top }) }

  if booking.start > now {
    @require_no_clash(switched, replacing: position)
    @bookings[position] = switched
    return
  }

  // The switch applies from the booking's start, so it mustn't have made any difference yet.
  before = copy self
  @bookings[position] = switched
  proof @switch_is_local(before, position, adjusts.fields.keys(), now)
  if not @agrees_with(before, adjusts.fields.keys(), booking.start, now) { fail :retroactive(name) }
}

// Whether two agendas give these fields the same values from `since` up to and including `until`.
// Their bookings have to start and end alike. Unlike `boundaries`, this keeps no records.
fn Agenda.agrees_with(
  self,
  other: Agenda<Field, Value, Custom, Kind>,
  fields: [Field],
  since: Moment,
  until: Moment,
) -> Bool {
  proved require since <= until and @is_timed_like(other)
  claim result == @agrees_through(other, fields, since, until)

  var ours = @overlay_at(since), theirs = other.overlay_at(since), next = @count_started(since)
  if differ_in(fields, ours.record, theirs.record) { return false }
  moments = @moments_after(since)
  for index, at in moments {
    spec reached = moment_before(since, moments, index)

    invariant since <= reached <= until and @agrees_through(other, fields, since, reached)
    invariant @splits_at(next, reached)
    invariant @is_overlay_of(ours, next, reached) and other.is_overlay_of(theirs, next, reached)

    proof @agreement_is_steady(other, fields, reached, at)
    if at > until { return true }
    due_end = @count_started(at)
    prove next <= due_end and every i in next..due_end { @bookings[i].start == at }
    @pass(edit ours, next, due_end, at)
    other.pass(edit theirs, next, due_end, at)
    if differ_in(fields, ours.record, theirs.record) { return false }
    next = due_end
  }

  proof @agreement_is_steady(other, fields, moment_before(since, moments, moments.size), none)
  true
}

fn differ_in<Field: Key + Copy + Owned, Value: Equal + Copy + Owned>(
  fields: [Field],
  record: Map<Field, Value>,
  other: Map<Field, Value>,
) -> Bool {
  fields.any(field => record.get(field) != other.get(field))
}
