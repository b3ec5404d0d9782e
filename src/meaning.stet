// What a schedule means, in the slow and obvious terms that the claims use. None of this is built,
// and it calls nothing of the code that finds the record.

part of bookahead

// Whether a booking that has started gives this field a value at this time.
spec fn Booking.covers(self, field: Field, time: Moment) -> Bool {
  @sets.has(field) and (if @end is some(end) { time < end } else { true })
}

// A field's value from the last of these started bookings to cover it, or else its initial value.
spec fn layered<Field: Key + Copy + Owned, Value: Equal + Copy + Owned, Custom: Predicate<Field, Value> + Copy + Owned>(
  initial: Map<Field, Value>,
  started: [Booking<Field, Value, Custom>],
  field: Field,
  time: Moment,
) -> Value? {
  last = started.last() else return initial.get(field)
  if last.covers(field, time) { return last.sets.get(field) }
  layered(initial, started[..started.size - 1], field, time)
}

spec fn Agenda.started_by(self, time: Moment) -> [Booking<Field, Value, Custom>] {
  @bookings.filter(booking => booking.start <= time)
}

spec fn Agenda.value_at(self, field: Field, time: Moment) -> Value? {
  layered(@initial, @started_by(time), field, time)
}

spec fn Agenda.is_record_at(self, record: Map<Field, Value>, time: Moment) -> Bool {
  record.keys() == @initial.keys()
    and every field: Field { identical(record.get(field), @value_at(field, time)) }
}
