// Facts about the order of the list: which bookings have started, and which are in rank.

part of bookahead

// Just the first `count` bookings have started by this time.
spec fn Agenda.splits_at(self, count: Int, time: Moment) -> Bool {
  0 <= count <= @bookings.size
    and every i, booking in @bookings { (i < count) == (booking.start <= time) }
}

// The position of the first booking that hasn't started by this time, or the list's size.
spec fn Agenda.first_unstarted(self, time: Moment) -> Int {
  @bookings.find_where(booking => booking.start > time) else @bookings.size
}

// The meaning filters the bookings, where the code takes a prefix. This says that those are the
// same.
proof fn Agenda.started_are_first(self, count: Int, time: Moment) {
  require @splits_at(count, time)
  claim identical(@started_by(time), @bookings[..count])

  filter_none(@bookings[count..], booking => booking.start <= time)
}

// The bookings in this range of positions are just those that start at this moment.
spec fn Agenda.start_together(self, first: Int, end: Int, at: Moment) -> Bool {
  0 <= first <= end <= @bookings.size and every i, booking in @bookings {
    (booking.start == at) == (first <= i < end) and (booking.start < at) == (i < first)
  }
}

// The bookings that start at this time or later are in order of rank.
spec fn Agenda.is_ranked_from(self, time: Moment) -> Bool {
  every j in 0..@bookings.size {
    every i in 0..j {
      if @bookings[i].start >= time { not @bookings[i].outranks(@bookings[j]) }
    }
  }
}
