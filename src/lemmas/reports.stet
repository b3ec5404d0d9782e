// `Agenda.boundaries` reports each boundary, and all that changes at it.

part of bookahead

// A report for each of the moments up to `until` is just the list of boundaries that's asked for.
proof fn Agenda.prefix_is_boundaries(
  self,
  boundaries: [Boundary<Field, Value>],
  moments: [Moment],
  since: Moment,
  until: Moment?,
) {
  require every time: Moment {
    moments.has(time)
      == (time > since and @bookings.any(booking => booking.starts_or_ends_at(time)))
  }

  require every j in 0..moments.size {
    every i in 0..j { moments[i] < moments[j] }
  }

  require boundaries.size <= moments.size
  require every i, boundary in boundaries {
    boundary.at == moments[i] and @is_record_at(boundary.record, boundary.at)
  }

  require every i, at in moments {
    (i < boundaries.size) == (if until is some(last) { at <= last })
  }

  claim @are_boundaries(boundaries, since, until)
}

// Each position is greater than those before it, so none is there twice.
spec fn is_ascending(positions: [Int]) -> Bool {
  every j in 0..positions.size {
    every i in 0..j { positions[i] < positions[j] }
  }
}

// These are the positions of the bookings that start at this moment.
spec fn Agenda.are_starts(self, positions: [Int], at: Moment) -> Bool {
  is_ascending(positions)
    and (every i in positions { 0 <= i < @bookings.size and @bookings[i].start == at })
    and every i, booking in @bookings {
      if booking.start == at { positions.has(i) }
    }
}

// Of the first `count` bookings, these are the positions of those that end at this moment.
spec fn Agenda.are_endings(self, positions: [Int], count: Int, at: Moment) -> Bool {
  is_ascending(positions)
    and (every i in positions { 0 <= i < count <= @bookings.size and @bookings[i].end == at })
    and every i, booking in @bookings {
      if i < count and booking.end == at { positions.has(i) }
    }
}

// There's a booking at this position, and it edits the field.
spec fn Agenda.edits_at(self, position: Int, field: Field) -> Bool {
  0 <= position < @bookings.size and @bookings[position].edits(field)
}

// The change is a real difference between the records, and names one of the causes that edits it.
spec fn Agenda.is_caused(
  self,
  change: Change<Field, Value>,
  previous: Map<Field, Value>,
  record: Map<Field, Value>,
  causes: [Int],
) -> Bool {
  change.from != change.to
    and identical(previous.get(change.field), some(change.from))
    and identical(record.get(change.field), some(change.to))
    and any cause in causes {
      @edits_at(cause, change.field) and @bookings[cause].name == change.booking
    }
}

// These are the differences between two records, in the fields that the causes edit.
spec fn Agenda.are_caused(
  self,
  changes: [Change<Field, Value>],
  previous: Map<Field, Value>,
  record: Map<Field, Value>,
  causes: [Int],
) -> Bool {
  changes.all_distinct(change => change.field)
    and (every change in changes { @is_caused(change, previous, record, causes) })
    and every field: Field {
      if record.has(field)
          and previous.get(field) != record.get(field)
          and any cause in causes { @edits_at(cause, field) } {
        changes.any(change => change.field == field)
      }
    }
}

// Only the fields that the starts and ends edit need comparing.
proof fn Agenda.changes_are_complete(
  self,
  changes: [Change<Field, Value>],
  previous: Map<Field, Value>,
  record: Map<Field, Value>,
  started: [Int],
  ended: [Int],
  since: Moment,
  at: Moment,
) {
  require @are_starts(started, at) and @are_endings(ended, @bookings.size, at)
  require since < at and @is_quiet(since, at)
  require @is_record_at(previous, since) and @is_record_at(record, at)
  require @are_caused(changes, previous, record, ended + started)
  claim @are_changes(changes, since, at)

  prove every field: Field {
    if @value_at(field, since) != @value_at(field, at) {
      changes.any(change => change.field == field)
    }
  } by {
    @change_has_cause(field, since, at)
  }
}

// A field only changes at a boundary if a booking that edits it starts or ends there.
proof fn Agenda.change_has_cause(self, field: Field, since: Moment, at: Moment) {
  require since < at and @is_quiet(since, at)
  claim identical(@value_at(field, since), @value_at(field, at))
    or any booking in @bookings { booking.edits(field) and booking.starts_or_ends_at(at) }

  if not @bookings.any(booking => booking.edits(field) and booking.starts_or_ends_at(at)) {
    first = @first_unstarted(since)
    end = @first_unstarted(at)
    @started_are_first(first, since)
    @started_are_first(end, at)
    layered_is_steady(@initial, @bookings[..first], field, since, at)
    @skips_others(first, end, field, at)
  }
}
