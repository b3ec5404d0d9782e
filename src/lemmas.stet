// Facts that only the proofs need.

part of bookahead

// From `since` on, the overlay will show what the first `count` bookings add up to.
spec fn Agenda.is_overlay_of(
  self,
  overlay: Overlay<Field, Value>,
  count: Int,
  since: Moment,
) -> Bool {
  0 <= count <= @bookings.size and overlay.record.keys() == @initial.keys() and every field: Field {
    every time: Moment {
      if time >= since {
        identical(overlay.outlook(field, time), layered(@initial, @bookings[..count], field, time))
      }
    }
  }
}

// The overlay's record is that of the first `count` bookings at this time.
spec fn Agenda.shows(self, record: Map<Field, Value>, count: Int, time: Moment) -> Bool {
  0 <= count <= @bookings.size and record.keys() == @initial.keys() and every field: Field {
    identical(record.get(field), layered(@initial, @bookings[..count], field, time))
  }
}

// Just the first `count` bookings have started by this time.
spec fn Agenda.splits_at(self, count: Int, time: Moment) -> Bool {
  0 <= count <= @bookings.size
    and every i, booking in @bookings { (i < count) == (booking.start <= time) }
}

proof fn Agenda.started_are_first(self, count: Int, time: Moment) {
  require @splits_at(count, time)
  claim identical(@started_by(time), @bookings[..count])

  filter_all(@bookings[..count], booking => booking.start <= time)
  filter_none(@bookings[count..], booking => booking.start <= time)
  filter_join(@bookings[..count], @bookings[count..], booking => booking.start <= time)
}
