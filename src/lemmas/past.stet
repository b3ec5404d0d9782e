// Booking, canceling and moving an end leave the past as it was. `Agenda.amended` relies on this.

part of bookahead

// The same bookings have started in both agendas, and they only differ in ends that are to come.
spec fn Agenda.keeps_started(self, other: Agenda<Field, Value, Custom, Kind>, now: Moment) -> Bool {
  identical(@initial, other.initial)
    and (every i, booking in @bookings {
      if booking.start <= now { i < other.bookings.size and other.bookings[i].start <= now }
    })
    and every i, was in other.bookings {
      if was.start <= now {
        i < @bookings.size
          and @bookings[i].start == was.start
          and identical(@bookings[i].sets, was.sets)
          and identical(@bookings[i].adjusts, was.adjusts)
          and (@bookings[i].end == was.end
            or not (has_passed(@bookings[i].end, now) or has_passed(was.end, now)))
      }
    }
}

// Booking, canceling and moving an end all keep the started bookings, and so keep the past.
proof fn Agenda.past_is_kept(self, other: Agenda<Field, Value, Custom, Kind>, now: Moment) {
  require @keeps_started(other, now)
  claim @has_same_past(other, now)

  prove every field: Field {
    every time: Moment {
      if time <= now {
        identical(@value_at(field, time), other.value_at(field, time))
      }
    }
  } by {
    @value_is_kept(other, now, field, time)
  }
}

// This is `past_is_kept` for one field and one moment.
proof fn Agenda.value_is_kept(
  self,
  other: Agenda<Field, Value, Custom, Kind>,
  now: Moment,
  field: Field,
  time: Moment,
) {
  require @keeps_started(other, now) and time <= now
  claim identical(@value_at(field, time), other.value_at(field, time))

  count = @first_unstarted(time)
  @started_are_first(count, time)
  other.started_are_first(count, time)
  layered_alike(@initial, @bookings[..count], other.bookings[..count], field, time)
}
