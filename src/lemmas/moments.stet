// Nothing changes between boundaries, which is why the code only has to visit those.

part of bookahead

// The time is strictly between the two, where an `until` of none never comes.
spec fn is_between(time: Moment, since: Moment, until: Moment?) -> Bool {
  since < time and (if until is some(limit) { time < limit })
}

// Nothing starts or ends strictly between these two moments.
spec fn Agenda.is_quiet(self, since: Moment, until: Moment?) -> Bool {
  every booking in @bookings {
    not is_between(booking.start, since, until)
      and not (booking.end is some(end) and is_between(end, since, until))
  }
}

// No field changes between two boundaries.
proof fn Agenda.value_is_steady(self, field: Field, since: Moment, time: Moment, until: Moment?) {
  require @is_quiet(since, until) and is_between(time, since, until)
  claim identical(@value_at(field, since), @value_at(field, time))

  count = @first_unstarted(since)
  @started_are_first(count, since)
  @started_are_first(count, time)
  layered_is_steady(@initial, @bookings[..count], field, since, time)
}

// The moment that a walk through these has reached after `count` of them.
spec fn moment_before(since: Moment, moments: [Moment], count: Int) -> Moment {
  moments.get(count - 1) else since
}

// Whichever of the booking's start and end come after `since` are among the moments.
spec fn Booking.is_listed(self, moments: [Moment], since: Moment) -> Bool {
  (@start <= since or moments.has(@start))
    and (if @end is some(end) { end <= since or moments.has(end) })
}

// If a sorted list has every start and end, nothing happens between two of its moments.
proof fn Agenda.gap_is_quiet(self, moments: [Moment], since: Moment, gap: Int) {
  require 0 <= gap <= moments.size and every moment in moments { moment > since }
  require every j in 0..moments.size {
    every i in 0..j { moments[i] < moments[j] }
  }

  require every booking in @bookings { booking.is_listed(moments, since) }
  claim @is_quiet(moment_before(since, moments, gap), moments.get(gap))
}
