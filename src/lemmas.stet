// Facts that only the proofs need.

part of bookahead

// From `since` on, the overlay will show what the first `count` bookings add up to.
spec fn Agenda.is_overlay_of(
  self,
  overlay: Overlay<Field, Value, Kind>,
  count: Int,
  since: Moment,
) -> Bool {
  0 <= count <= @bookings.size
    and overlay.record.keys() == @initial.keys()
    and (every field: Field {
      every time: Moment {
        if time >= since {
          identical(
            overlay.outlook(field, time),
            layered(@initial, @bookings[..count], field, time),
          )
        }
      }
    })
    and every field: Field {
      every value: Value {
        every time: Moment {
          if time >= since {
            identical(
              stacked(value, overlay.tops_of(field), time),
              topped(value, @bookings[..count], field, time),
            )
          }
        }
      }
    }
}

// The record is that of the first `count` bookings at this time.
spec fn Agenda.shows(self, record: Map<Field, Value>, count: Int, time: Moment) -> Bool {
  0 <= count <= @bookings.size and record.keys() == @initial.keys() and every field: Field {
    identical(record.get(field), worked_out(@initial, @bookings[..count], field, time))
  }
}

// Just the first `count` bookings have started by this time.
spec fn Agenda.splits_at(self, count: Int, time: Moment) -> Bool {
  0 <= count <= @bookings.size
    and every i, booking in @bookings { (i < count) == (booking.start <= time) }
}

proof fn Agenda.started_are_first(self, count: Int, time: Moment) {
  require @splits_at(count, time)
  claim identical(@started_by(time), @bookings[..count])

  filter_none(@bookings[count..], booking => booking.start <= time)
}

proof fn skips_ended<Field: Key + Copy + Owned, Value: Equal + Copy + Owned, Custom: Predicate<Field, Value> + Copy + Owned, Kind: Adjustment<Value> + Copy + Owned>(
  initial: Map<Field, Value>,
  earlier: [Booking<Field, Value, Custom, Kind>],
  booking: Booking<Field, Value, Custom, Kind>,
  later: [Booking<Field, Value, Custom, Kind>],
  field: Field,
  time: Moment,
) {
  require not booking.outlasts(time)
  claim identical(
    layered(initial, earlier + [booking] + later, field, time),
    layered(initial, earlier + later, field, time),
  )

  claim every value: Value {
    identical(
      topped(value, earlier + [booking] + later, field, time),
      topped(value, earlier + later, field, time),
    )
  }

  if later.size > 0 {
    skips_ended(initial, earlier, booking, later[..later.size - 1], field, time)
  }
}

// The same bookings have started in both agendas, and they only differ in ends that are to come.
spec fn Agenda.keeps_started(self, other: Agenda<Field, Value, Custom, Kind>, now: Moment) -> Bool {
  identical(@initial, other.initial)
    and (every i, booking in @bookings {
      if booking.start <= now { i < other.bookings.size and other.bookings[i].start <= now }
    })
    and every i, was in other.bookings {
      if was.start <= now {
        i < @bookings.size
          and @bookings[i].start == was.start
          and identical(@bookings[i].sets, was.sets)
          and identical(@bookings[i].adjusts, was.adjusts)
          and (@bookings[i].end == was.end
            or not (has_passed(@bookings[i].end, now) or has_passed(was.end, now)))
      }
    }
}

proof fn layered_alike<Field: Key + Copy + Owned, Value: Equal + Copy + Owned, Custom: Predicate<Field, Value> + Copy + Owned, Kind: Adjustment<Value> + Copy + Owned>(
  initial: Map<Field, Value>,
  a: [Booking<Field, Value, Custom, Kind>],
  b: [Booking<Field, Value, Custom, Kind>],
  field: Field,
  time: Moment,
) {
  require a.size == b.size
  require every i in 0..a.size {
    identical(a[i].sets, b[i].sets)
      and identical(a[i].adjustment(field, on_top: false), b[i].adjustment(field, on_top: false))
      and identical(a[i].adjustment(field, on_top: true), b[i].adjustment(field, on_top: true))
      and a[i].outlasts(time) == b[i].outlasts(time)
  }

  claim identical(layered(initial, a, field, time), layered(initial, b, field, time))
  claim every value: Value {
    identical(topped(value, a, field, time), topped(value, b, field, time))
  }

  if a.size > 0 {
    layered_alike(initial, a[..a.size - 1], b[..b.size - 1], field, time)
  }
}

proof fn Agenda.value_is_kept(
  self,
  other: Agenda<Field, Value, Custom, Kind>,
  now: Moment,
  field: Field,
  time: Moment,
) {
  require @keeps_started(other, now) and time <= now
  claim identical(@value_at(field, time), other.value_at(field, time))

  count = @bookings.find_where(booking => booking.start > time) else @bookings.size
  @started_are_first(count, time)
  other.started_are_first(count, time)
  layered_alike(@initial, @bookings[..count], other.bookings[..count], field, time)
}

proof fn Agenda.past_is_kept(self, other: Agenda<Field, Value, Custom, Kind>, now: Moment) {
  require @keeps_started(other, now)
  claim @has_same_past(other, now)

  prove every field: Field {
    every time: Moment {
      if time <= now {
        identical(@value_at(field, time), other.value_at(field, time))
      }
    }
  } by {
    @value_is_kept(other, now, field, time)
  }
}

proof fn Agenda.check_decides(
  self,
  record: Map<Field, Value>,
  time: Moment,
  now: Moment,
  check: fn(Map<Field, Value>) -> List<Text>,
) {
  require @is_record_at(record, time) and time >= now
  claim if check(record).is_empty() {
    @check_says(true, time, check)
  } else {
    @is_spoiled(now, check)
  }
}

spec fn is_between(time: Moment, since: Moment, until: Moment?) -> Bool {
  since < time and (if until is some(limit) { time < limit })
}

// Nothing starts or ends strictly between these two moments.
spec fn Agenda.is_quiet(self, since: Moment, until: Moment?) -> Bool {
  every booking in @bookings {
    not is_between(booking.start, since, until)
      and not (booking.end is some(end) and is_between(end, since, until))
  }
}

proof fn layered_is_steady<Field: Key + Copy + Owned, Value: Equal + Copy + Owned, Custom: Predicate<Field, Value> + Copy + Owned, Kind: Adjustment<Value> + Copy + Owned>(
  initial: Map<Field, Value>,
  started: [Booking<Field, Value, Custom, Kind>],
  field: Field,
  since: Moment,
  time: Moment,
) {
  require every booking in started {
    if booking.edits(field) { booking.outlasts(since) == booking.outlasts(time) }
  }

  claim identical(layered(initial, started, field, since), layered(initial, started, field, time))
  claim every value: Value {
    identical(topped(value, started, field, since), topped(value, started, field, time))
  }

  if started.size > 0 {
    layered_is_steady(initial, started[..started.size - 1], field, since, time)
  }
}

proof fn Agenda.value_is_steady(self, field: Field, since: Moment, time: Moment, until: Moment?) {
  require @is_quiet(since, until) and is_between(time, since, until)
  claim identical(@value_at(field, since), @value_at(field, time))

  count = @bookings.find_where(booking => booking.start > since) else @bookings.size
  @started_are_first(count, since)
  @started_are_first(count, time)
  layered_is_steady(@initial, @bookings[..count], field, since, time)
}

proof fn Agenda.validity_is_steady(
  self,
  since: Moment,
  time: Moment,
  until: Moment?,
  check: fn(Map<Field, Value>) -> List<Text>,
) {
  require @is_quiet(since, until) and is_between(time, since, until)
  require @check_says(true, since, check)
  claim @check_says(true, time, check)

  prove every field: Field { identical(@value_at(field, since), @value_at(field, time)) } by {
    @value_is_steady(field, since, time, until)
  }
}

spec fn Agenda.is_sound_through(
  self,
  now: Moment,
  reached: Moment,
  check: fn(Map<Field, Value>) -> List<Text>,
) -> Bool {
  (every time: Moment {
    if now <= time <= reached { @check_says(true, time, check) }
  })
    and every booking in @bookings {
      if now < booking.start <= reached { @preconditions_say(true, booking) }
    }
}

proof fn Agenda.soundness_goes_by_boundaries(
  self,
  now: Moment,
  reached: Moment,
  next: Moment?,
  check: fn(Map<Field, Value>) -> List<Text>,
) {
  require now <= reached and @is_quiet(reached, next) and @is_sound_through(now, reached, check)
  claim if next is some(at) {
    if @check_says(true, at, check) and @may_all_start(at) { @is_sound_through(now, at, check) }
  } else {
    @is_sound(now, check)
  }

  prove every time: Moment {
    if is_between(time, reached, next) { @check_says(true, time, check) }
  } by {
    @validity_is_steady(reached, time, next, check)
  }
}

spec fn Agenda.may_all_start(self, at: Moment) -> Bool {
  every booking in @bookings {
    if booking.start == at { @preconditions_say(true, booking) }
  }
}

// The moment that a walk through these has reached after `count` of them.
spec fn moment_before(since: Moment, moments: [Moment], count: Int) -> Moment {
  moments.get(count - 1) else since
}

spec fn Agenda.is_any_start_unmet(self, at: Moment) -> Bool {
  any booking in @bookings { booking.start == at and @preconditions_say(false, booking) }
}

// The bookings in this range of positions are just those that start at this moment.
spec fn Agenda.start_together(self, first: Int, end: Int, at: Moment) -> Bool {
  0 <= first <= end <= @bookings.size and every i, booking in @bookings {
    (booking.start == at) == (first <= i < end) and (booking.start < at) == (i < first)
  }
}

proof fn Agenda.tests_decide(self, record: Map<Field, Value>, first: Size, end: Size, at: Moment) {
  require @shows(record, first, at) and @start_together(first, end, at)
  claim if every i in first..end { @bookings[i].is_met_by(record) } {
    @may_all_start(at)
  } else {
    @is_any_start_unmet(at)
  }

  filter_all(@bookings[..first], booking => booking.start < at)
  prove @is_record_before_starts(record, at)
}

proof fn Agenda.unmet_start_spoils(
  self,
  at: Moment,
  now: Moment,
  check: fn(Map<Field, Value>) -> List<Text>,
) {
  require now < at and @is_any_start_unmet(at)
  claim @is_spoiled(now, check)
}

// Whichever of the booking's start and end come after `since` are among the moments.
spec fn Booking.is_listed(self, moments: [Moment], since: Moment) -> Bool {
  (@start <= since or moments.has(@start))
    and (if @end is some(end) { end <= since or moments.has(end) })
}

proof fn Agenda.gap_is_quiet(self, moments: [Moment], since: Moment, gap: Int) {
  require 0 <= gap <= moments.size and every moment in moments { moment > since }
  require every j in 0..moments.size {
    every i in 0..j { moments[i] < moments[j] }
  }

  require every booking in @bookings { booking.is_listed(moments, since) }
  claim @is_quiet(moment_before(since, moments, gap), moments.get(gap))
}

proof fn Agenda.prefix_is_boundaries(
  self,
  boundaries: [Boundary<Field, Value>],
  moments: [Moment],
  since: Moment,
  until: Moment?,
) {
  require every time: Moment {
    moments.has(time)
      == (time > since and @bookings.any(booking => booking.starts_or_ends_at(time)))
  }

  require every j in 0..moments.size {
    every i in 0..j { moments[i] < moments[j] }
  }

  require boundaries.size <= moments.size
  require every i, boundary in boundaries {
    boundary.at == moments[i] and @is_record_at(boundary.record, boundary.at)
  }

  require every i, at in moments {
    (i < boundaries.size) == (if until is some(last) { at <= last })
  }

  claim @are_boundaries(boundaries, since, until)
}

// The terms for "has to be accepted" and "may be refused" never both hold.
pub proof fn Schedule.sound_is_not_spoiled(self, check: fn(Map<Field, Value>) -> List<Text>) {
  require @is_sound_by(check)
  claim not @plan().is_spoiled(check)

  prove every other: Agenda<Field, Value, Custom, Kind> {
    if identical(other.plan(@now), @plan()) { not other.is_spoiled(@now, check) }
  } by {
    @agenda.sound_is_not_spoiled(other, @now, check)
  }
}

proof fn Agenda.sound_is_not_spoiled(
  self,
  other: Agenda<Field, Value, Custom, Kind>,
  now: Moment,
  check: fn(Map<Field, Value>) -> List<Text>,
) {
  require @is_sound(now, check) and identical(other.plan(now), @plan(now))
  claim not other.is_spoiled(now, check)

  maps_go_by_entries()
  prove every a: Map<Field, Value> {
    every b: Map<Field, Value> {
      if a.keys() == b.keys() and every field: Field { identical(a.get(field), b.get(field)) } {
        identical(a, b)
      }
    }
  }

  prove every booking in @bookings {
    not (@preconditions_say(true, booking) and other.preconditions_say(false, booking))
  }
}

spec fn is_ascending(positions: [Int]) -> Bool {
  every j in 0..positions.size {
    every i in 0..j { positions[i] < positions[j] }
  }
}

// These are the positions of the bookings that start at this moment.
spec fn Agenda.are_starts(self, positions: [Int], at: Moment) -> Bool {
  is_ascending(positions)
    and (every i in positions { 0 <= i < @bookings.size and @bookings[i].start == at })
    and every i, booking in @bookings {
      if booking.start == at { positions.has(i) }
    }
}

// Of the first `count` bookings, these are the positions of those that end at this moment.
spec fn Agenda.are_endings(self, positions: [Int], count: Int, at: Moment) -> Bool {
  is_ascending(positions)
    and (every i in positions { 0 <= i < count <= @bookings.size and @bookings[i].end == at })
    and every i, booking in @bookings {
      if i < count and booking.end == at { positions.has(i) }
    }
}

spec fn Agenda.edits_at(self, position: Int, field: Field) -> Bool {
  0 <= position < @bookings.size and @bookings[position].edits(field)
}

spec fn Agenda.is_caused(
  self,
  change: Change<Field, Value>,
  previous: Map<Field, Value>,
  record: Map<Field, Value>,
  causes: [Int],
) -> Bool {
  change.from != change.to
    and identical(previous.get(change.field), some(change.from))
    and identical(record.get(change.field), some(change.to))
    and any cause in causes {
      @edits_at(cause, change.field) and @bookings[cause].name == change.booking
    }
}

// These are the differences between two records, in the fields that the causes edit.
spec fn Agenda.are_caused(
  self,
  changes: [Change<Field, Value>],
  previous: Map<Field, Value>,
  record: Map<Field, Value>,
  causes: [Int],
) -> Bool {
  changes.all_distinct(change => change.field)
    and (every change in changes { @is_caused(change, previous, record, causes) })
    and every field: Field {
      if record.has(field)
          and previous.get(field) != record.get(field)
          and any cause in causes { @edits_at(cause, field) } {
        changes.any(change => change.field == field)
      }
    }
}

proof fn Agenda.changes_are_complete(
  self,
  changes: [Change<Field, Value>],
  previous: Map<Field, Value>,
  record: Map<Field, Value>,
  started: [Int],
  ended: [Int],
  since: Moment,
  at: Moment,
) {
  require @are_starts(started, at) and @are_endings(ended, @bookings.size, at)
  require since < at and @is_quiet(since, at)
  require @is_record_at(previous, since) and @is_record_at(record, at)
  require @are_caused(changes, previous, record, ended + started)
  claim @are_changes(changes, since, at)

  prove every field: Field {
    if @value_at(field, since) != @value_at(field, at) {
      changes.any(change => change.field == field)
    }
  } by {
    @change_has_cause(field, since, at)
  }
}

// A field only changes at a boundary if a booking that edits it starts or ends there.
proof fn Agenda.change_has_cause(self, field: Field, since: Moment, at: Moment) {
  require since < at and @is_quiet(since, at)
  claim identical(@value_at(field, since), @value_at(field, at))
    or any booking in @bookings { booking.edits(field) and booking.starts_or_ends_at(at) }

  if not @bookings.any(booking => booking.edits(field) and booking.starts_or_ends_at(at)) {
    first = @bookings.find_where(booking => booking.start > since) else @bookings.size
    end = @bookings.find_where(booking => booking.start > at) else @bookings.size
    @started_are_first(first, since)
    @started_are_first(end, at)
    layered_is_steady(@initial, @bookings[..first], field, since, at)
    @skips_others(first, end, field, at)
  }
}

proof fn Agenda.skips_others(self, first: Int, end: Int, field: Field, time: Moment) {
  require 0 <= first <= end <= @bookings.size
  require every i in first..end { not @bookings[i].edits(field) }
  claim identical(
    layered(@initial, @bookings[..end], field, time),
    layered(@initial, @bookings[..first], field, time),
  )

  claim every value: Value {
    identical(
      topped(value, @bookings[..end], field, time),
      topped(value, @bookings[..first], field, time),
    )
  }

  if first < end { @skips_others(first, end - 1, field, time) }
}

// The two agendas have the same initial record, and their bookings start and end alike.
spec fn Agenda.is_timed_like(self, other: Agenda<Field, Value, Custom, Kind>) -> Bool {
  identical(@initial, other.initial)
    and @bookings.size == other.bookings.size
    and every i in 0..@bookings.size {
      @bookings[i].start == other.bookings[i].start and @bookings[i].end == other.bookings[i].end
    }
}

spec fn Agenda.agrees_at(
  self,
  other: Agenda<Field, Value, Custom, Kind>,
  fields: [Field],
  time: Moment,
) -> Bool {
  every field in fields {
    identical(@value_at(field, time), other.value_at(field, time))
  }
}

spec fn Agenda.agrees_through(
  self,
  other: Agenda<Field, Value, Custom, Kind>,
  fields: [Field],
  since: Moment,
  until: Moment,
) -> Bool {
  every time: Moment {
    if since <= time <= until { @agrees_at(other, fields, time) }
  }
}

proof fn Agenda.agreement_is_steady(
  self,
  other: Agenda<Field, Value, Custom, Kind>,
  fields: [Field],
  since: Moment,
  until: Moment?,
) {
  require @is_timed_like(other) and @is_quiet(since, until) and @agrees_at(other, fields, since)
  claim every time: Moment {
    if is_between(time, since, until) { @agrees_at(other, fields, time) }
  }

  prove other.is_quiet(since, until)
  prove every field: Field {
    every time: Moment {
      if is_between(time, since, until) {
        identical(@value_at(field, since), @value_at(field, time))
          and identical(other.value_at(field, since), other.value_at(field, time))
      }
    }
  } by {
    @value_is_steady(field, since, time, until)

    // Its boundaries are the same, so nothing changes in the other agenda either.
    other.value_is_steady(field, since, time, until)
  }
}

// The agendas only differ in what the booking at this position does to these fields.
spec fn Agenda.differs_only_in(
  self,
  other: Agenda<Field, Value, Custom, Kind>,
  position: Int,
  fields: [Field],
) -> Bool {
  0 <= position < @bookings.size and @is_timed_like(other) and every i in 0..@bookings.size {
    identical(@bookings[i].sets, other.bookings[i].sets)
      and if i == position {
        (if @bookings[i].adjusts is some(adjusts) { identical(adjusts.fields.keys()[..], fields) })
          and if other.bookings[i].adjusts is some(adjusts) {
            identical(adjusts.fields.keys()[..], fields)
          }
      } else {
        identical(@bookings[i].adjusts, other.bookings[i].adjusts)
      }
  }
}

// A switch can only change the fields that the booking adjusts, and only from its start on.
proof fn Agenda.switch_is_local(
  self,
  other: Agenda<Field, Value, Custom, Kind>,
  position: Int,
  fields: [Field],
  now: Moment,
) {
  require @differs_only_in(other, position, fields)
  claim @has_same_past(other, now) == @agrees_through(other, fields, @bookings[position].start, now)

  prove every field: Field {
    every time: Moment {
      if time < @bookings[position].start or not fields.has(field) {
        identical(@value_at(field, time), other.value_at(field, time))
      }
    }
  } by {
    count = @bookings.find_where(booking => booking.start > time) else @bookings.size
    @started_are_first(count, time)
    other.started_are_first(count, time)
    layered_alike(@initial, @bookings[..count], other.bookings[..count], field, time)
  }
}

// The bookings that start at this time or later are in order of rank.
spec fn Agenda.is_ranked_from(self, time: Moment) -> Bool {
  every j in 0..@bookings.size {
    every i in 0..j {
      if @bookings[i].start >= time { not @bookings[i].outranks(@bookings[j]) }
    }
  }
}
