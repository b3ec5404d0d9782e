// `Agenda.conflicts` finds none just when the agenda is sound.

part of bookahead

// The agenda is sound as far as a walk through its boundaries has reached.
spec fn Agenda.is_sound_through(
  self,
  now: Moment,
  reached: Moment,
  check: fn(Map<Field, Value>) -> List<Text>,
) -> Bool {
  (every time: Moment {
    if now <= time <= reached { @check_says(true, time, check) }
  })
    and every booking in @bookings {
      if now < booking.start <= reached { @preconditions_say(true, booking) }
    }
}

// It's enough to look at the boundaries. This is one step of that walk, or with no `next`, its end.
proof fn Agenda.soundness_goes_by_boundaries(
  self,
  now: Moment,
  reached: Moment,
  next: Moment?,
  check: fn(Map<Field, Value>) -> List<Text>,
) {
  require now <= reached and @is_quiet(reached, next) and @is_sound_through(now, reached, check)
  claim if next is some(at) {
    if @check_says(true, at, check) and @may_all_start(at) { @is_sound_through(now, at, check) }
  } else {
    @is_sound(now, check)
  }

  prove every time: Moment {
    if is_between(time, reached, next) { @check_says(true, time, check) }
  } by {
    @validity_is_steady(reached, time, next, check)
  }
}

// A record that's valid at one boundary stays so until the next.
proof fn Agenda.validity_is_steady(
  self,
  since: Moment,
  time: Moment,
  until: Moment?,
  check: fn(Map<Field, Value>) -> List<Text>,
) {
  require @is_quiet(since, until) and is_between(time, since, until)
  require @check_says(true, since, check)
  claim @check_says(true, time, check)

  prove every field: Field { identical(@value_at(field, since), @value_at(field, time)) } by {
    @value_is_steady(field, since, time, until)
  }
}

// What the check says of the projected record settles whether the agenda is valid at that time.
proof fn Agenda.check_decides(
  self,
  record: Map<Field, Value>,
  time: Moment,
  now: Moment,
  check: fn(Map<Field, Value>) -> List<Text>,
) {
  require @is_record_at(record, time) and time >= now
  claim if check(record).is_empty() {
    @check_says(true, time, check)
  } else {
    @is_spoiled(now, check)
  }
}

// Each booking that starts at this moment has its preconditions met.
spec fn Agenda.may_all_start(self, at: Moment) -> Bool {
  every booking in @bookings {
    if booking.start == at { @preconditions_say(true, booking) }
  }
}

// Some booking that starts at this moment has a precondition unmet.
spec fn Agenda.is_any_start_unmet(self, at: Moment) -> Bool {
  any booking in @bookings { booking.start == at and @preconditions_say(false, booking) }
}

// Testing the preconditions on the projected record settles whether they really hold.
proof fn Agenda.tests_decide(self, record: Map<Field, Value>, first: Size, end: Size, at: Moment) {
  require @shows(record, first, at) and @start_together(first, end, at)
  claim if every i in first..end { @bookings[i].is_met_by(record) } {
    @may_all_start(at)
  } else {
    @is_any_start_unmet(at)
  }

  filter_all(@bookings[..first], booking => booking.start < at)
  prove @is_record_before_starts(record, at)
}

// The terms for "has to be accepted" and "may be refused" never both hold.
pub proof fn Schedule.sound_is_not_spoiled(self, check: fn(Map<Field, Value>) -> List<Text>) {
  require @is_sound_by(check)
  claim not @plan().is_spoiled(check)

  prove every other: Agenda<Field, Value, Custom, Kind> {
    if identical(other.plan(@now), @plan()) { not other.is_spoiled(@now, check) }
  } by {
    @agenda.sound_is_not_spoiled(other, @now, check)
  }
}

// This is the same for any other agenda with that plan.
proof fn Agenda.sound_is_not_spoiled(
  self,
  other: Agenda<Field, Value, Custom, Kind>,
  now: Moment,
  check: fn(Map<Field, Value>) -> List<Text>,
) {
  require @is_sound(now, check) and identical(other.plan(now), @plan(now))
  claim not other.is_spoiled(now, check)

  maps_go_by_entries()
  prove every a: Map<Field, Value> {
    every b: Map<Field, Value> {
      if a.keys() == b.keys() and every field: Field { identical(a.get(field), b.get(field)) } {
        identical(a, b)
      }
    }
  }

  prove every booking in @bookings {
    not (@preconditions_say(true, booking) and other.preconditions_say(false, booking))
  }
}
