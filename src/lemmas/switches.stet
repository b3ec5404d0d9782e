// A switch keeps the past just when `Agenda.agrees_with` says so.

part of bookahead

// The two agendas have the same initial record, and their bookings start and end alike.
spec fn Agenda.is_timed_like(self, other: Agenda<Field, Value, Custom, Kind>) -> Bool {
  identical(@initial, other.initial)
    and @bookings.size == other.bookings.size
    and every i in 0..@bookings.size {
      @bookings[i].start == other.bookings[i].start and @bookings[i].end == other.bookings[i].end
    }
}

// The two agendas give these fields the same values at this time.
spec fn Agenda.agrees_at(
  self,
  other: Agenda<Field, Value, Custom, Kind>,
  fields: [Field],
  time: Moment,
) -> Bool {
  every field in fields {
    identical(@value_at(field, time), other.value_at(field, time))
  }
}

// They do so at every moment from `since` up to and including `until`.
spec fn Agenda.agrees_through(
  self,
  other: Agenda<Field, Value, Custom, Kind>,
  fields: [Field],
  since: Moment,
  until: Moment,
) -> Bool {
  every time: Moment {
    if since <= time <= until { @agrees_at(other, fields, time) }
  }
}

// Two agendas that agree at one boundary do so until the next.
proof fn Agenda.agreement_is_steady(
  self,
  other: Agenda<Field, Value, Custom, Kind>,
  fields: [Field],
  since: Moment,
  until: Moment?,
) {
  require @is_timed_like(other) and @is_quiet(since, until) and @agrees_at(other, fields, since)
  claim every time: Moment {
    if is_between(time, since, until) { @agrees_at(other, fields, time) }
  }

  prove every field: Field {
    every time: Moment {
      if is_between(time, since, until) {
        identical(@value_at(field, since), @value_at(field, time))
          and identical(other.value_at(field, since), other.value_at(field, time))
      }
    }
  } by {
    @value_is_steady(field, since, time, until)

    // Its boundaries are the same, so nothing changes in the other agenda either.
    other.value_is_steady(field, since, time, until)
  }
}

// The agendas only differ in what the booking at this position does to these fields.
spec fn Agenda.differs_only_in(
  self,
  other: Agenda<Field, Value, Custom, Kind>,
  position: Int,
  fields: [Field],
) -> Bool {
  0 <= position < @bookings.size and @is_timed_like(other) and every i in 0..@bookings.size {
    identical(@bookings[i].sets, other.bookings[i].sets)
      and if i == position {
        (if @bookings[i].adjusts is some(adjusts) { identical(adjusts.fields.keys()[..], fields) })
          and if other.bookings[i].adjusts is some(adjusts) {
            identical(adjusts.fields.keys()[..], fields)
          }
      } else {
        identical(@bookings[i].adjusts, other.bookings[i].adjusts)
      }
  }
}

// A switch can only change the fields that the booking adjusts, and only from its start on.
proof fn Agenda.switch_is_local(
  self,
  other: Agenda<Field, Value, Custom, Kind>,
  position: Int,
  fields: [Field],
  now: Moment,
) {
  require @differs_only_in(other, position, fields)
  claim @has_same_past(other, now) == @agrees_through(other, fields, @bookings[position].start, now)

  prove every field: Field {
    every time: Moment {
      if time < @bookings[position].start or not fields.has(field) {
        identical(@value_at(field, time), other.value_at(field, time))
      }
    }
  } by {
    count = @first_unstarted(time)
    @started_are_first(count, time)
    other.started_are_first(count, time)
    layered_alike(@initial, @bookings[..count], other.bookings[..count], field, time)
  }
}
