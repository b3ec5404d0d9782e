// What makes no difference to a field's value. Each of these goes by induction on the bookings.

part of bookahead

// A booking that has ended can be left out of the list.
proof fn skips_ended<Field: Key + Copy + Owned, Value: Equal + Copy + Owned, Custom: Predicate<Field, Value> + Copy + Owned, Kind: Adjustment<Value> + Copy + Owned>(
  initial: Map<Field, Value>,
  earlier: [Booking<Field, Value, Custom, Kind>],
  booking: Booking<Field, Value, Custom, Kind>,
  later: [Booking<Field, Value, Custom, Kind>],
  field: Field,
  time: Moment,
) {
  require not booking.outlasts(time)
  claim identical(
    layered(initial, earlier + [booking] + later, field, time),
    layered(initial, earlier + later, field, time),
  )

  claim every value: Value {
    identical(
      topped(value, earlier + [booking] + later, field, time),
      topped(value, earlier + later, field, time),
    )
  }

  if later.size > 0 {
    skips_ended(initial, earlier, booking, later[..later.size - 1], field, time)
  }
}

// Bookings that don't edit a field make no difference to it.
proof fn Agenda.skips_others(self, first: Int, end: Int, field: Field, time: Moment) {
  require 0 <= first <= end <= @bookings.size
  require every i in first..end { not @bookings[i].edits(field) }
  claim identical(
    layered(@initial, @bookings[..end], field, time),
    layered(@initial, @bookings[..first], field, time),
  )

  claim every value: Value {
    identical(
      topped(value, @bookings[..end], field, time),
      topped(value, @bookings[..first], field, time),
    )
  }

  if first < end { @skips_others(first, end - 1, field, time) }
}

// Two lists give a field the same value if their bookings edit it alike at this time.
proof fn layered_alike<Field: Key + Copy + Owned, Value: Equal + Copy + Owned, Custom: Predicate<Field, Value> + Copy + Owned, Kind: Adjustment<Value> + Copy + Owned>(
  initial: Map<Field, Value>,
  a: [Booking<Field, Value, Custom, Kind>],
  b: [Booking<Field, Value, Custom, Kind>],
  field: Field,
  time: Moment,
) {
  require a.size == b.size
  require every i in 0..a.size {
    identical(a[i].sets, b[i].sets)
      and identical(a[i].adjustment(field, on_top: false), b[i].adjustment(field, on_top: false))
      and identical(a[i].adjustment(field, on_top: true), b[i].adjustment(field, on_top: true))
      and a[i].outlasts(time) == b[i].outlasts(time)
  }

  claim identical(layered(initial, a, field, time), layered(initial, b, field, time))
  claim every value: Value {
    identical(topped(value, a, field, time), topped(value, b, field, time))
  }

  if a.size > 0 {
    layered_alike(initial, a[..a.size - 1], b[..b.size - 1], field, time)
  }
}

// A field has the same value at two times if none of its edits ends between them.
proof fn layered_is_steady<Field: Key + Copy + Owned, Value: Equal + Copy + Owned, Custom: Predicate<Field, Value> + Copy + Owned, Kind: Adjustment<Value> + Copy + Owned>(
  initial: Map<Field, Value>,
  started: [Booking<Field, Value, Custom, Kind>],
  field: Field,
  since: Moment,
  time: Moment,
) {
  require every booking in started {
    if booking.edits(field) { booking.outlasts(since) == booking.outlasts(time) }
  }

  claim identical(layered(initial, started, field, since), layered(initial, started, field, time))
  claim every value: Value {
    identical(topped(value, started, field, since), topped(value, started, field, time))
  }

  if started.size > 0 {
    layered_is_steady(initial, started[..started.size - 1], field, since, time)
  }
}
