// What a schedule means, in the slow and obvious terms that the claims use. None of this is built,
// and it calls nothing of the code that finds the record.

part of bookahead

spec fn nearest_int(exact: Int) -> Int { max(Int.min_value(), min(exact, Int.max_value())) }

// The whole number that's nearest to so many hundredths, with halves away from zero.
spec fn rounded_hundredths(count: Int) -> Int {
  if count >= 0 { (count + 50) / 100 } else { -((50 - count) / 100) }
}

// Whether a booking that has started gives this field a value at this time.
spec fn Booking.covers(self, field: Field, time: Moment) -> Bool {
  @sets.has(field) and (if @end is some(end) { time < end } else { true })
}

spec fn Booking.edits(self, field: Field) -> Bool {
  @sets.has(field) or (@adjusts is some(adjusts) and adjusts.fields.has(field))
}

spec fn Booking.adjustment(self, field: Field, on_top: Bool) -> Kind? {
  adjusts = try @adjusts
  if adjusts.stay_on_top == on_top { adjusts.fields.get(field) } else { none }
}

// What a booking that has started makes of the value beneath it at this time, when it's the turn of
// the adjustments that stay on top, or of the others.
spec fn Booking.adjusted(self, value: Value, field: Field, time: Moment, on_top: Bool) -> Value {
  if @outlasts(time) and @adjustment(field, on_top) is some(adjustment) {
    adjustment.apply(value)
  } else {
    value
  }
}

// A field's value once each of these started bookings has set or adjusted it in turn, apart from
// the adjustments that stay on top.
spec fn layered<Field: Key + Copy + Owned, Value: Equal + Copy + Owned, Custom: Predicate<Field, Value> + Copy + Owned, Kind: Adjustment<Value> + Copy + Owned>(
  initial: Map<Field, Value>,
  started: [Booking<Field, Value, Custom, Kind>],
  field: Field,
  time: Moment,
) -> Value? {
  last = started.last() else return initial.get(field)
  if last.covers(field, time) { return last.sets.get(field) }
  beneath = try layered(initial, started[..started.size - 1], field, time)
  last.adjusted(beneath, field, time, on_top: false)
}

// What the adjustments that stay on top make of a field's value, each in turn.
spec fn topped<Field: Key + Copy + Owned, Value: Equal + Copy + Owned, Custom: Predicate<Field, Value> + Copy + Owned, Kind: Adjustment<Value> + Copy + Owned>(
  beneath: Value,
  started: [Booking<Field, Value, Custom, Kind>],
  field: Field,
  time: Moment,
) -> Value {
  last = started.last() else return beneath
  last.adjusted(
    topped(beneath, started[..started.size - 1], field, time),
    field,
    time,
    on_top: true,
  )
}

spec fn worked_out<Field: Key + Copy + Owned, Value: Equal + Copy + Owned, Custom: Predicate<Field, Value> + Copy + Owned, Kind: Adjustment<Value> + Copy + Owned>(
  initial: Map<Field, Value>,
  started: [Booking<Field, Value, Custom, Kind>],
  field: Field,
  time: Moment,
) -> Value? {
  beneath = try layered(initial, started, field, time)
  topped(beneath, started, field, time)
}

spec fn Agenda.started_by(self, time: Moment) -> [Booking<Field, Value, Custom, Kind>] {
  @bookings.filter(booking => booking.start <= time)
}

spec fn Agenda.value_at(self, field: Field, time: Moment) -> Value? {
  worked_out(@initial, @started_by(time), field, time)
}

spec fn Agenda.is_record_at(self, record: Map<Field, Value>, time: Moment) -> Bool {
  record.keys() == @initial.keys()
    and every field: Field { identical(record.get(field), @value_at(field, time)) }
}

// Once a booking has ended, every field has just the value that it would have had without it.
pub proof fn Agenda.ended_booking_leaves_no_trace(
  self,
  position: Size,
  field: Field,
  time: Moment,
) {
  require position < @bookings.size and @bookings[position].end is some(end) and end <= time
  claim identical(
    @value_at(field, time),
    worked_out(
      @initial,
      @bookings.without(position).filter(booking => booking.start <= time),
      field,
      time,
    ),
  )

  earlier = @bookings[..position].filter(booking => booking.start <= time)
  later = @bookings[position + 1..].filter(booking => booking.start <= time)
  if @bookings[position].start <= time {
    skips_ended(@initial, earlier, @bookings[position], later, field, time)
  }
}

// The two agendas give the same record at every moment up to and including `now`.
spec fn Agenda.has_same_past(self, other: Agenda<Field, Value, Custom, Kind>, now: Moment) -> Bool {
  identical(@initial, other.initial) and every field: Field {
    every time: Moment {
      if time <= now {
        identical(@value_at(field, time), other.value_at(field, time))
      }
    }
  }
}

// The two agendas have the same bookings in the same order, but for whether this one stays on top.
spec fn Agenda.differs_by_switch(
  self,
  other: Agenda<Field, Value, Custom, Kind>,
  name: Str,
) -> Bool {
  @bookings.size == other.bookings.size and every i, booking in @bookings {
    if booking.name == name {
      identical(Booking { ..booking, adjusts: other.bookings[i].adjusts }, other.bookings[i])
        and identical(booking.adjusts?.fields, other.bookings[i].adjusts?.fields)
    } else {
      identical(booking, other.bookings[i])
    }
  }
}

// The check, given the record at this time, accepts it or rejects it as `is_valid` says.
spec fn Agenda.check_says(
  self,
  is_valid: Bool,
  time: Moment,
  check: fn(Map<Field, Value>) -> List<Text>,
) -> Bool {
  opaque
  any record: Map<Field, Value> {
    @is_record_at(record, time) and check(record).is_empty() == is_valid
  }
}

// The record at this time, if the bookings that start just then are left out.
spec fn Agenda.is_record_before_starts(self, record: Map<Field, Value>, time: Moment) -> Bool {
  started = @bookings.filter(booking => booking.start < time)
  record.keys() == @initial.keys() and every field: Field {
    identical(record.get(field), worked_out(@initial, started, field, time))
  }
}

spec fn Agenda.preconditions_say(
  self,
  may_start: Bool,
  booking: Booking<Field, Value, Custom, Kind>,
) -> Bool {
  opaque
  any record: Map<Field, Value> {
    @is_record_before_starts(record, booking.start) and booking.is_met_by(record) == may_start
  }
}

spec fn Booking.is_met_by(self, record: Map<Field, Value>) -> Bool {
  every precondition in @only_if { precondition.holds(record) }
}

// The record is valid now and at every later moment, whether or not it's a boundary, and the
// preconditions of every booking that's yet to start will hold when it does.
spec fn Agenda.is_sound(self, now: Moment, check: fn(Map<Field, Value>) -> List<Text>) -> Bool {
  (every time: Moment {
    if time >= now { @check_says(true, time, check) }
  })
    and every booking in @bookings {
      if booking.start > now { @preconditions_say(true, booking) }
    }
}

pub spec fn Schedule.is_sound(self) -> Bool { @is_sound_by(@check) }

pub spec fn Schedule.is_sound_by(self, check: fn(Map<Field, Value>) -> List<Text>) -> Bool {
  @agenda.is_sound(@now, check)
}

// There's a real reason to refuse this agenda.
spec fn Agenda.is_spoiled(self, now: Moment, check: fn(Map<Field, Value>) -> List<Text>) -> Bool {
  opaque
  (any time: Moment { time >= now and @check_says(false, time, check) })
    or any booking in @bookings { booking.start > now and @preconditions_say(false, booking) }
}

spec fn Booking.starts_or_ends_at(self, time: Moment) -> Bool { @start == time or @end == time }

// There's one boundary for each moment after `since`, and up to `until`, at which a booking starts
// or ends. They're in order, and each has the record that a preview of its moment shows.
spec fn Agenda.are_boundaries(
  self,
  boundaries: [Boundary<Field, Value>],
  since: Moment,
  until: Moment?,
) -> Bool {
  (every i in 1..boundaries.size { boundaries[i - 1].at < boundaries[i].at })
    and (every boundary in boundaries { @is_record_at(boundary.record, boundary.at) })
    and every time: Moment {
      boundaries.any(boundary => boundary.at == time)
        == (time > since
          and (if until is some(last) { time <= last })
          and @bookings.any(booking => booking.starts_or_ends_at(time)))
    }
}

// Each boundary says just what has happened since the one before it, or for the first, since
// `since`.
spec fn Agenda.are_reports(self, boundaries: [Boundary<Field, Value>], since: Moment) -> Bool {
  every i, boundary in boundaries {
    @is_report(boundary, if i == 0 { since } else { boundaries[i - 1].at })
  }
}

spec fn Agenda.is_report(self, boundary: Boundary<Field, Value>, since: Moment) -> Bool {
  opaque
  at = boundary.at
  boundary.started.all_distinct(name => name)
    and boundary.ended.all_distinct(name => name)
    and (every name: Text {
      boundary.started.has(name)
        == any booking in @bookings { booking.name == name and booking.start == at }
    })
    and (every name: Text {
      boundary.ended.has(name)
        == any booking in @bookings { booking.name == name and booking.end == at }
    })
    and @are_changes(boundary.changes, since, at)
}

// There's one change for each field whose value differs between the two moments. It has both
// values, and names a booking that edits the field and starts or ends at the second.
spec fn Agenda.are_changes(
  self,
  changes: [Change<Field, Value>],
  since: Moment,
  at: Moment,
) -> Bool {
  changes.all_distinct(change => change.field)
    and (every field: Field {
      changes.any(change => change.field == field)
        == (@value_at(field, since) != @value_at(field, at))
    })
    and every change in changes {
      identical(@value_at(change.field, since), some(change.from))
        and identical(@value_at(change.field, at), some(change.to))
        and any booking in @bookings {
          booking.name == change.booking
            and booking.edits(change.field)
            and booking.starts_or_ends_at(at)
        }
    }
}
