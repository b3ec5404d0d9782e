// Projects the record through time. `overlay_at` gives it at any one moment, and `pass` takes it on
// from there, through each of `moments_after` in turn.

part of bookahead

// The record at this time, with what it needs to be taken further.
fn Agenda.overlay_at(self, time: Moment) -> Overlay<Field, Value, Kind> {
  claim @is_overlay_of(result, @count_started(time), time)
  claim @is_record_at(result.record, time) by { @started_are_first(@count_started(time), time) }

  var overlay = Overlay<Field, Value, Kind> { record: @initial }
  for position in 0..@count_started(time) {
    invariant @is_overlay_of(overlay, position, time) and overlay.is_current(time)

    if not has_passed(@bookings[position].end, time) { @add_edits(edit overlay, position) }
  }

  @settle(edit overlay, @count_started(time), time)
  overlay
}

// The moments after `since` at which a booking starts or ends, in order and each once.
fn Agenda.moments_after(self, since: Moment) -> List<Moment> {
  claim every i, at in result { since <= moment_before(since, result, i) < at }
  claim every i in 0..=result.size { @is_quiet(moment_before(since, result, i), result.get(i)) }
  claim every time: Moment {
    result.has(time) == (time > since and @bookings.any(booking => booking.starts_or_ends_at(time)))
  }

  claim every j in 0..result.size {
    every i in 0..j { result[i] < result[j] }
  }

  var moments = List<Moment>()
  for booking in @bookings {
    invariant every moment in moments {
      moment > since and @bookings.any(other => other.starts_or_ends_at(moment))
    }

    if booking.start > since { moments.push(booking.start) }
    if booking.end is some(end) and end > since { moments.push(end) }
  }

  moments.sort()
  moments.dedup()
  prove every booking in @bookings { booking.is_listed(moments, since) }
  prove every i in 0..=moments.size {
    @is_quiet(moment_before(since, moments, i), moments.get(i))
  } by {
    @gap_is_quiet(moments, since, i)
  }

  moments
}

// For each moment after `since`, the positions of the bookings that end at it.
fn Agenda.endings_after(self, since: Moment) -> Map<Moment, List<Int>> {
  claim every at: Moment {
    if at > since { @are_endings(result.get(at) else [], @bookings.size, at) }
  }

  var endings = Map<Moment, List<Int>>()
  for position, booking in @bookings {
    invariant every at: Moment {
      if at > since { @are_endings(endings.get(at) else [], position, at) }
    }

    if booking.end is some(end) and end > since { endings.get_or_insert(end, []).push(position) }
  }

  endings
}

// Takes the overlay past a boundary, at which the bookings in a range of positions start. Nothing
// reads the record between the ends and the starts, so it's only settled once.
fn Agenda.pass(
  self,
  edit overlay: Overlay<Field, Value, Kind>,
  first: Size,
  end: Size,
  at: Moment,
) {
  proved require first <= end and @splits_at(end, at) and @is_overlay_of(overlay, first, at)
  proved require every i in first..end { @bookings[i].start == at }
  claim @is_overlay_of(overlay, end, at)
  claim @is_record_at(overlay.record, at) by { @started_are_first(end, at) }

  overlay.expire(at)
  @pass_starts(edit overlay, first, end, at, Set())
}

// Like `pass`, but tests the preconditions between the ends and the starts, and returns those that
// are unmet. Their bookings don't start, and are added to `dropped`.
fn Agenda.pass_if_met(
  self,
  edit overlay: Overlay<Field, Value, Kind>,
  first: Size,
  end: Size,
  at: Moment,
  edit dropped: Set<Text>,
) -> List<Conflict<Field, Value, Custom>> {
  spec was_ready = (old dropped).is_empty() and @is_overlay_of(old overlay, first, at)

  proved require @start_together(first, end, at) and overlay.record.keys() == @initial.keys()
  claim overlay.record.keys() == @initial.keys()
  claim if was_ready {
    if result.is_empty() { @may_all_start(at) } else { @is_any_start_unmet(at) }
  }

  claim if was_ready and result.is_empty() {
    dropped.is_empty() and @is_overlay_of(overlay, end, at) and @is_record_at(overlay.record, at)
  } by {
    @started_are_first(end, at)
  }

  overlay.expire(at)
  @settle(edit overlay, first, at)

  // Bookings that start together don't see each other's edits, so their order can't matter.
  unmet = @unmet(first, end, overlay.record, edit dropped)
  proof if was_ready { @tests_decide(overlay.record, first, end, at) }
  @pass_starts(edit overlay, first, end, at, dropped)
  unmet
}

// Finishes passing a boundary, once the edits that end at it have been taken off. The bookings in a
// range of positions start there, apart from any dropped.
fn Agenda.pass_starts(
  self,
  edit overlay: Overlay<Field, Value, Kind>,
  first: Size,
  end: Size,
  at: Moment,
  dropped: Set<Text>,
) {
  spec was_ready =
    dropped.is_empty() and @is_overlay_of(old overlay, first, at) and (old overlay).is_current(at)

  proved require first <= end <= @bookings.size and overlay.record.keys() == @initial.keys()
  proved require every i in first..end { @bookings[i].start == at }
  claim overlay.record.keys() == @initial.keys()
  claim if was_ready { @is_overlay_of(overlay, end, at) and overlay.is_current(at) }
  claim if was_ready { @shows(overlay.record, end, at) }

  for position in first..end {
    if not dropped.has(@bookings[position].name) { @add_edits(edit overlay, position) }
  }

  @settle(edit overlay, end, at)
}

// Tests the preconditions of the bookings in a range of positions, and drops each that fails one.
fn Agenda.unmet(
  self,
  first: Size,
  end: Size,
  record: Map<Field, Value>,
  edit dropped: Set<Text>,
) -> List<Conflict<Field, Value, Custom>> {
  proved require first <= end <= @bookings.size
  claim result.is_empty() == every i in first..end { @bookings[i].is_met_by(record) }

  claim if result.is_empty() { identical(dropped, old dropped) }

  var conflicts = List<Conflict<Field, Value, Custom>>()
  for position in first..end {
    booking = @bookings[position]
    for precondition in booking.only_if {
      if precondition.holds(record) { continue }
      conflicts.push(Conflict {
        at: booking.start,
        reason: :unmet(precondition),
        bookings: [booking.name],
      })

      dropped.add(booking.name)
    }
  }

  conflicts
}

// Puts the edits of the booking at this position over those of the ones before it.
fn Agenda.add_edits(self, edit overlay: Overlay<Field, Value, Kind>, position: Size) {
  proved require position < @bookings.size and overlay.record.keys() == @initial.keys()
  claim overlay.record.keys() == @initial.keys()
  claim every time: Moment {
    if @is_overlay_of(old overlay, position, time) { @is_overlay_of(overlay, position + 1, time) }
  }

  claim every time: Moment {
    if @bookings[position].outlasts(time) and (old overlay).is_current(time) {
      overlay.is_current(time)
    }
  }

  booking = @bookings[position]
  if booking.adjusts is some(adjusts) { overlay.adjust_all(adjusts, booking.end) }
  overlay.set_all(booking.sets, booking.end)
}

// Finishes the record at this time, once the first `count` bookings' edits have been added.
// Only the claims use `count`.
fn Agenda.settle(self, edit overlay: Overlay<Field, Value, Kind>, count: Size, time: Moment) {
  spec was_ready = @is_overlay_of(old overlay, count, time) and (old overlay).is_current(time)

  claim overlay.record.keys() == (old overlay).record.keys()
  claim if was_ready {
    @is_overlay_of(overlay, count, time) and overlay.is_current(time)
  }

  claim if was_ready { @shows(overlay.record, count, time) }

  overlay.settle(time)
}
