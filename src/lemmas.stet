// Facts that only the proofs need.

part of bookahead

// From `since` on, the overlay will show what the first `count` bookings add up to.
spec fn Agenda.is_overlay_of(
  self,
  overlay: Overlay<Field, Value>,
  count: Int,
  since: Moment,
) -> Bool {
  0 <= count <= @bookings.size and overlay.record.keys() == @initial.keys() and every field: Field {
    every time: Moment {
      if time >= since {
        identical(overlay.outlook(field, time), layered(@initial, @bookings[..count], field, time))
      }
    }
  }
}

// The overlay's record is that of the first `count` bookings at this time.
spec fn Agenda.shows(self, record: Map<Field, Value>, count: Int, time: Moment) -> Bool {
  0 <= count <= @bookings.size and record.keys() == @initial.keys() and every field: Field {
    identical(record.get(field), layered(@initial, @bookings[..count], field, time))
  }
}

// Just the first `count` bookings have started by this time.
spec fn Agenda.splits_at(self, count: Int, time: Moment) -> Bool {
  0 <= count <= @bookings.size
    and every i, booking in @bookings { (i < count) == (booking.start <= time) }
}

proof fn Agenda.started_are_first(self, count: Int, time: Moment) {
  require @splits_at(count, time)
  claim identical(@started_by(time), @bookings[..count])

  filter_all(@bookings[..count], booking => booking.start <= time)
  filter_none(@bookings[count..], booking => booking.start <= time)
  filter_join(@bookings[..count], @bookings[count..], booking => booking.start <= time)
}

proof fn skips_uncovering<Field: Key + Copy + Owned, Value: Equal + Copy + Owned, Custom: Predicate<Field, Value> + Copy + Owned>(
  initial: Map<Field, Value>,
  earlier: [Booking<Field, Value, Custom>],
  booking: Booking<Field, Value, Custom>,
  later: [Booking<Field, Value, Custom>],
  field: Field,
  time: Moment,
) {
  require not booking.covers(field, time)
  claim identical(
    layered(initial, earlier + [booking] + later, field, time),
    layered(initial, earlier + later, field, time),
  )

  if later.size > 0 {
    skips_uncovering(initial, earlier, booking, later[..later.size - 1], field, time)
  }
}

// The same bookings have started in both agendas, and they only differ in ends that are to come.
spec fn Agenda.keeps_started(self, other: Agenda<Field, Value, Custom>, now: Moment) -> Bool {
  identical(@initial, other.initial)
    and (every i, booking in @bookings {
      if booking.start <= now { i < other.bookings.size and other.bookings[i].start <= now }
    })
    and every i, was in other.bookings {
      if was.start <= now {
        i < @bookings.size
          and @bookings[i].start == was.start
          and identical(@bookings[i].sets, was.sets)
          and (@bookings[i].end == was.end
            or not (has_passed(@bookings[i].end, now) or has_passed(was.end, now)))
      }
    }
}

proof fn layered_alike<Field: Key + Copy + Owned, Value: Equal + Copy + Owned, Custom: Predicate<Field, Value> + Copy + Owned>(
  initial: Map<Field, Value>,
  a: [Booking<Field, Value, Custom>],
  b: [Booking<Field, Value, Custom>],
  field: Field,
  time: Moment,
) {
  require a.size == b.size
  require every i in 0..a.size {
    identical(a[i].sets, b[i].sets) and a[i].covers(field, time) == b[i].covers(field, time)
  }

  claim identical(layered(initial, a, field, time), layered(initial, b, field, time))

  if a.size > 0 {
    layered_alike(initial, a[..a.size - 1], b[..b.size - 1], field, time)
  }
}

proof fn Agenda.value_is_kept(
  self,
  other: Agenda<Field, Value, Custom>,
  now: Moment,
  field: Field,
  time: Moment,
) {
  require @keeps_started(other, now) and time <= now
  claim identical(@value_at(field, time), other.value_at(field, time))

  count = @bookings.find_where(booking => booking.start > time) else @bookings.size
  @started_are_first(count, time)
  other.started_are_first(count, time)
  layered_alike(@initial, @bookings[..count], other.bookings[..count], field, time)
}

proof fn Agenda.past_is_kept(self, other: Agenda<Field, Value, Custom>, now: Moment) {
  require @keeps_started(other, now)
  claim @has_same_past(other, now)

  prove every field: Field {
    every time: Moment {
      if time <= now {
        identical(@value_at(field, time), other.value_at(field, time))
      }
    }
  } by {
    @value_is_kept(other, now, field, time)
  }
}
