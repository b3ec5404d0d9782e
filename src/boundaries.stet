// Says what changes at each moment at which bookings start or end.

part of bookahead

// The boundaries after `since`, up to and including `until` if it's given.
fn Agenda.boundaries(self, since: Moment, until: Moment?) -> List<Boundary<Field, Value>> {
  claim @are_boundaries(result, since, until)
  claim @are_reports(result, since)

  endings = @endings_after(since)
  moments = @moments_after(since)
  var boundaries = List<Boundary<Field, Value>>()
  var overlay = @overlay_at(since), next = @count_started(since)
  for index, at in moments {
    spec reached = moment_before(since, moments, index)

    invariant @splits_at(next, reached) and @is_overlay_of(overlay, next, reached)
    invariant boundaries.size == index

    // Each boundary so far reports what has happened since the moment before it.
    invariant every i, boundary in boundaries {
      boundary.at == moments[i] and @is_report(boundary, moment_before(since, moments, i))
    }

    if until is some(last) and at > last { break }
    previous = copy overlay.record
    due_end = @count_started(at)
    prove next <= due_end and every i in next..due_end { @bookings[i].start == at }
    @pass(edit overlay, next, due_end, at)

    started = positions_between(next, due_end)
    ended = endings.get(at) else []
    prove @are_starts(started, at)
    prove reached < at and @is_quiet(reached, at) and @is_record_at(previous, reached)
    boundaries.push(@boundary(at, started, ended, previous, overlay.record))
    next = due_end
  }

  proof @prefix_is_boundaries(boundaries, moments, since, until)
  boundaries
}

// Describes the boundary at which the bookings at these positions start and end.
fn Agenda.boundary(
  self,
  at: Moment,
  started: [Int],
  ended: [Int],
  previous: Map<Field, Value>,
  record: Map<Field, Value>,
) -> Boundary<Field, Value> {
  proved require @are_starts(started, at) and @are_endings(ended, @bookings.size, at)
  claim result.at == at and identical(result.record, record)
  claim every since: Moment {
    if since < at
        and @is_quiet(since, at)
        and @is_record_at(previous, since)
        and @is_record_at(record, at) {
      @is_report(result, since)
    }
  } by {
    @changes_are_complete(result.changes, previous, record, started, ended, since, at)
  }

  Boundary {
    at,
    started: @names_at(started),
    ended: @names_at(ended),
    changes: @changes(previous, record, ended, started),
    record,
  }
}

fn positions_between(first: Size, end: Size) -> List<Int> {
  claim is_ascending(result)
  claim every position: Int { result.has(position) == (first <= position < end) }

  List.filled_by(end - first, offset => first + offset)
}

fn Agenda.names_at(self, positions: [Int]) -> List<Text> {
  proved require is_ascending(positions)
    and every position in positions { 0 <= position < @bookings.size }
  claim result.all_distinct(name => name)
  claim every name: Text {
    result.has(name) == any position in positions { @bookings[position].name == name }
  }

  positions.map(position => @bookings[position].name)
}

// Compares the record on the two sides of a boundary. A change names the last applied of the
// bookings that started there and edit the field, or else of those that ended. That one has to show
// in the field, or have shown, since whatever covered it would cover the others too.
fn Agenda.changes(
  self,
  previous: Map<Field, Value>,
  record: Map<Field, Value>,
  ended: [Int],
  started: [Int],
) -> List<Change<Field, Value>> {
  spec causes = ended + started

  claim @are_caused(result, previous, record, causes)

  var cause_of = Map<Field, Int>()
  @note_last_applied(ended, edit cause_of)
  @note_last_applied(started, edit cause_of)
  var changes = List<Change<Field, Value>>()
  for field, to in record {
    invariant every change in changes {
      not _rest.has(change.field) and @is_caused(change, previous, record, causes)
    }

    invariant every other: Field {
      if record.has(other)
          and not _rest.has(other)
          and cause_of.has(other)
          and previous.get(other) != record.get(other) {
        changes.any(change => change.field == other)
      }
    }

    if cause_of.get(field) is some(cause) and previous[field] != to {
      changes.push(Change { field, from: previous[field], to, booking: @bookings[cause].name })
    }
  }

  changes
}

// For each field that the bookings at these positions edit, notes the one that's applied last.
fn Agenda.note_last_applied(self, positions: [Int], edit editors: Map<Field, Int>) {
  claim every field, position in editors {
    (old editors).get(field) == position or (positions.has(position) and @edits_at(position, field))
  }

  claim every field: Field {
    if (old editors).has(field) or any position in positions { @edits_at(position, field) } {
      editors.has(field)
    }
  }

  for position in positions {
    @bookings[position].each_edit((field, _) => editors[field] = position)
  }

  for position in positions {
    @bookings[position].each_edit((field, way) => {
      if way is :adjusts_on_top { editors[field] = position }
    })
  }
}
