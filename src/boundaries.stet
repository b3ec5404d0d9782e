// Finds the moments at which bookings start or end, and says what changes at each.

part of bookahead

// The moments after `since` at which a booking starts or ends, in order and each once.
fn Agenda.moments_after(self, since: Moment) -> List<Moment> {
  claim every i, at in result { since <= moment_before(since, result, i) < at }
  claim every i in 0..=result.size { @is_quiet(moment_before(since, result, i), result.get(i)) }
  claim every time: Moment {
    result.has(time) == (time > since and @bookings.any(booking => booking.starts_or_ends_at(time)))
  }

  claim every j in 0..result.size {
    every i in 0..j { result[i] < result[j] }
  }

  var moments = List<Moment>()
  for booking in @bookings {
    invariant every moment in moments {
      moment > since and @bookings.any(other => other.starts_or_ends_at(moment))
    }

    if booking.start > since { moments.push(booking.start) }
    if booking.end is some(end) and end > since { moments.push(end) }
  }

  moments.sort()
  moments.dedup()
  prove every booking in @bookings { booking.is_listed(moments, since) }
  prove every i in 0..=moments.size {
    @is_quiet(moment_before(since, moments, i), moments.get(i))
  } by {
    @gap_is_quiet(moments, since, i)
  }

  moments
}

// For each moment after `since`, the positions of the bookings that end at it.
fn Agenda.endings_after(self, since: Moment) -> Map<Moment, List<Int>> {
  claim every at: Moment {
    if at > since { @are_endings(result.get(at) else [], @bookings.size, at) }
  }

  var endings = Map<Moment, List<Int>>()
  for position, booking in @bookings {
    invariant every at: Moment {
      if at > since { @are_endings(endings.get(at) else [], position, at) }
    }

    if booking.end is some(end) and end > since { endings.get_or_insert(end, []).push(position) }
  }

  endings
}

// The boundaries after `since`, up to and including `until` if it's given.
fn Agenda.boundaries(self, since: Moment, until: Moment?) -> List<Boundary<Field, Value>> {
  claim @are_boundaries(result, since, until)
  claim @are_reports(result, since)

  endings = @endings_after(since)
  moments = @moments_after(since)
  var boundaries = List<Boundary<Field, Value>>()
  var overlay = @overlay_at(since), next = @count_started(since)
  for index, at in moments {
    spec reached = moment_before(since, moments, index)

    invariant @splits_at(next, reached) and @is_overlay_of(overlay, next, reached)
    invariant boundaries.size == index

    // Each boundary so far reports what has happened since the moment before it.
    invariant every i, boundary in boundaries {
      boundary.at == moments[i] and @is_report(boundary, moment_before(since, moments, i))
    }

    if until is some(last) and at > last { break }
    previous = copy overlay.record
    due_end = @count_started(at)
    prove next <= due_end and every i in next..due_end { @bookings[i].start == at }
    @pass(edit overlay, next, due_end, at)

    started = positions_between(next, due_end)
    ended = endings.get(at) else []
    prove @are_starts(started, at)
    prove reached < at and @is_quiet(reached, at) and @is_record_at(previous, reached)
    boundaries.push(@boundary(at, started, ended, previous, overlay.record))
    next = due_end
  }

  proof @prefix_is_boundaries(boundaries, moments, since, until)
  boundaries
}

// Whether two agendas give these fields the same values from `since` up to and including `until`.
// Their bookings have to start and end alike. Unlike `boundaries`, this keeps no records.
fn Agenda.agrees_with(
  self,
  other: Agenda<Field, Value, Custom, Kind>,
  fields: [Field],
  since: Moment,
  until: Moment,
) -> Bool {
  proved require since <= until and @is_timed_like(other)
  claim result == @agrees_through(other, fields, since, until)

  var ours = @overlay_at(since), theirs = other.overlay_at(since), next = @count_started(since)
  if differ_in(fields, ours.record, theirs.record) { return false }
  moments = @moments_after(since)
  for index, at in moments {
    spec reached = moment_before(since, moments, index)

    invariant since <= reached <= until and @agrees_through(other, fields, since, reached)
    invariant @splits_at(next, reached)
    invariant @is_overlay_of(ours, next, reached) and other.is_overlay_of(theirs, next, reached)

    proof @agreement_is_steady(other, fields, reached, at)
    if at > until { return true }
    due_end = @count_started(at)
    prove next <= due_end and every i in next..due_end { @bookings[i].start == at }
    @pass(edit ours, next, due_end, at)
    other.pass(edit theirs, next, due_end, at)
    if differ_in(fields, ours.record, theirs.record) { return false }
    next = due_end
  }

  proof @agreement_is_steady(other, fields, moment_before(since, moments, moments.size), none)
  true
}

fn differ_in<Field: Key + Copy + Owned, Value: Equal + Copy + Owned>(
  fields: [Field],
  record: Map<Field, Value>,
  other: Map<Field, Value>,
) -> Bool {
  fields.any(field => record.get(field) != other.get(field))
}

// Takes the overlay past a boundary, at which the bookings in a range of positions start.
fn Agenda.pass(
  self,
  edit overlay: Overlay<Field, Value, Kind>,
  first: Size,
  end: Size,
  at: Moment,
) {
  proved require first <= end and @splits_at(end, at) and @is_overlay_of(overlay, first, at)
  proved require every i in first..end { @bookings[i].start == at }
  claim @is_overlay_of(overlay, end, at)
  claim @is_record_at(overlay.record, at) by { @started_are_first(end, at) }

  overlay.expire(at)
  prove @is_overlay_of(overlay, first, at) and overlay.is_current(at)
  @start(edit overlay, first, end, Set())
  @settle(edit overlay, end, at)
}

// Describes the boundary at which the bookings at these positions start and end.
fn Agenda.boundary(
  self,
  at: Moment,
  started: [Int],
  ended: [Int],
  previous: Map<Field, Value>,
  record: Map<Field, Value>,
) -> Boundary<Field, Value> {
  proved require @are_starts(started, at) and @are_endings(ended, @bookings.size, at)
  claim result.at == at and identical(result.record, record)
  claim every since: Moment {
    if since < at
        and @is_quiet(since, at)
        and @is_record_at(previous, since)
        and @is_record_at(record, at) {
      @is_report(result, since)
    }
  } by {
    @changes_are_complete(result.changes, previous, record, started, ended, since, at)
  }

  Boundary {
    at,
    started: @names_at(started),
    ended: @names_at(ended),
    changes: @changes(previous, record, ended, started),
    record,
  }
}

fn positions_between(first: Size, end: Size) -> List<Int> {
  claim is_ascending(result)
  claim every position: Int { result.has(position) == (first <= position < end) }

  List.filled_by(end - first, offset => first + offset)
}

fn Agenda.names_at(self, positions: [Int]) -> List<Text> {
  proved require is_ascending(positions)
    and every position in positions { 0 <= position < @bookings.size }
  claim result.all_distinct(name => name)
  claim every name: Text {
    result.has(name) == any position in positions { @bookings[position].name == name }
  }

  positions.map(position => @bookings[position].name)
}

// Compares the record on the two sides of a boundary. A change names the last applied of the
// bookings that started there and edit the field, or else of those that ended. That one has to show
// in the field, or have shown, since whatever covered it would cover the others too.
fn Agenda.changes(
  self,
  previous: Map<Field, Value>,
  record: Map<Field, Value>,
  ended: [Int],
  started: [Int],
) -> List<Change<Field, Value>> {
  spec causes = ended + started

  claim @are_caused(result, previous, record, causes)

  var cause_of = Map<Field, Int>()
  @note_last_applied(ended, edit cause_of)
  @note_last_applied(started, edit cause_of)
  var changes = List<Change<Field, Value>>()
  for field, to in record {
    invariant changes.all_distinct(change => change.field)
    invariant every change in changes {
      not _rest.has(change.field) and @is_caused(change, previous, record, causes)
    }

    invariant every other: Field {
      if record.has(other)
          and not _rest.has(other)
          and cause_of.has(other)
          and previous.get(other) != record.get(other) {
        changes.any(change => change.field == other)
      }
    }

    if cause_of.get(field) is some(cause) and previous[field] != to {
      changes.push(Change { field, from: previous[field], to, booking: @bookings[cause].name })
    }
  }

  changes
}

// For each field that the bookings at these positions edit, notes the one that's applied last.
fn Agenda.note_last_applied(self, positions: [Int], edit editors: Map<Field, Int>) {
  claim every field, position in editors {
    (old editors).get(field) == position or (positions.has(position) and @edits_at(position, field))
  }

  claim every field: Field {
    if (old editors).has(field) or any position in positions { @edits_at(position, field) } {
      editors.has(field)
    }
  }

  for position in positions {
    for field, _ in @bookings[position].sets { editors[field] = position }
    adjusts = @bookings[position].adjusts else continue
    for field, _ in adjusts.fields { editors[field] = position }
  }

  for position in positions {
    adjusts = @bookings[position].adjusts else continue
    if not adjusts.stay_on_top { continue }
    for field, _ in adjusts.fields { editors[field] = position }
  }
}
