// Which amendments are well formed, and what each asks for. Like src/meaning.stet, this is only for
// the claims, and calls nothing of the code that makes them.

part of bookahead

// All that a user can see of a schedule, apart from its check.
spec data Plan<Field: Key + Copy + Owned, Value: Equal + Copy + Owned, Custom: Predicate<Field, Value> + Copy + Owned, Kind: Adjustment<Value> + Copy + Owned> {
  initial: Map<Field, Value>,
  now: Moment,
  bookings: List<Booking<Field, Value, Custom, Kind>>,
}

spec fn Agenda.plan(self, now: Moment) -> Plan<Field, Value, Custom, Kind> {
  Plan { initial: @initial, now, bookings: @bookings }
}

spec fn Schedule.plan(self) -> Plan<Field, Value, Custom, Kind> { @agenda.plan(@now) }

spec fn Snapshot.plan(self) -> Plan<Field, Value, Custom, Kind> {
  Plan { initial: @initial, now: @now, bookings: @bookings }
}

spec fn Booking.is_well_formed(self, initial: Map<Field, Value>) -> Bool {
  (if @end is some(end) { @start < end })
    and (every field, _ in @sets { initial.has(field) })
    and if @adjusts is some(adjusts) {
      adjusts.repeated is none
        and every field, _ in adjusts.fields { initial.has(field) and not @sets.has(field) }
    }
}

// Where the two overlap, this one wins: it starts later, or starts with the other and is shorter.
spec fn Booking.outranks(self, other: Booking<Field, Value, Custom, Kind>) -> Bool {
  @start > other.start or (@start == other.start and @end is some(end) and other.outlasts(end))
}

spec fn Booking.outlasts(self, time: Moment) -> Bool {
  if @end is some(end) { end > time } else { true }
}

spec fn Booking.clashes_with(self, other: Booking<Field, Value, Custom, Kind>) -> Bool {
  @start == other.start and @end == other.end and (@would_cover(other) or other.would_cover(self))
}

spec fn Booking.would_cover(self, other: Booking<Field, Value, Custom, Kind>) -> Bool {
  any field, _ in @sets {
    other.sets.has(field) or other.adjustment(field, on_top: false) is not none
  }
}

// The same booking, but for whether any adjustments that it has stay on top.
spec fn Booking.made_with(self, stay_on_top: Bool) -> Booking<Field, Value, Custom, Kind> {
  adjusts = @adjusts else return self
  Booking { ..self, adjusts: Box.of(Adjustments { ..adjusts, stay_on_top }) }
}

// The bookings that are yet to start are in order of rank, and no two of them clash.
spec fn Plan.is_ranked(self) -> Bool {
  every j in 0..@bookings.size {
    every i in 0..j {
      if @bookings[i].start > @now {
        not @bookings[i].outranks(@bookings[j]) and not @bookings[j].clashes_with(@bookings[i])
      }
    }
  }
}

// A schedule could have this plan, if its check and the preconditions allowed.
spec fn Plan.is_intact(self) -> Bool {
  @is_ranked()
    and (every booking in @bookings { booking.is_well_formed(@initial) })
    and every j in 0..@bookings.size {
      every i in 0..j {
        @bookings[i].start <= @bookings[j].start and @bookings[i].name != @bookings[j].name
      }
    }
}

spec fn Plan.value_at(self, field: Field, time: Moment) -> Value? {
  worked_out(@initial, @bookings.filter(booking => booking.start <= time), field, time)
}

spec fn Plan.has_same_past(self, other: Plan<Field, Value, Custom, Kind>) -> Bool {
  every field: Field {
    every time: Moment {
      if time <= @now {
        identical(@value_at(field, time), other.value_at(field, time))
      }
    }
  }
}

// Each amendment has a function like this one, and `after` makes a list of them in turn. They
// return the plan that's asked for, or none if the request is malformed.
spec fn Plan.booked(
  self,
  booking: Booking<Field, Value, Custom, Kind>,
) -> Plan<Field, Value, Custom, Kind>? {
  if booking.start <= @now or not booking.is_well_formed(@initial) { return none }
  if any other in @bookings { other.name == booking.name } { return none }
  if any other in @bookings { booking.clashes_with(other) } { return none }

  place = @bookings.find_where(other => other.outranks(booking)) else @bookings.size
  Plan { ..self, bookings: @bookings[..place] + [booking] + @bookings[place..] }
}

spec fn Plan.canceled(self, name: Str) -> Plan<Field, Value, Custom, Kind>? {
  place = try @bookings.find_where(booking => booking.name == name)
  if @bookings[place].start <= @now { return none }
  Plan { ..self, bookings: @bookings.without(place) }
}

spec fn Plan.with_end(self, name: Str, end: Moment?) -> Plan<Field, Value, Custom, Kind>? {
  place = try @bookings.find_where(booking => booking.name == name)
  moved = Booking { ..@bookings[place], end }
  if moved.start > @now { return (try @canceled(name)).booked(moved) }
  if not (@bookings[place].outlasts(@now) and moved.outlasts(@now)) { return none }
  Plan { ..self, bookings: @bookings.with_item_at(place, moved) }
}

spec fn Plan.switched(self, name: Str, stay_on_top: Bool) -> Plan<Field, Value, Custom, Kind>? {
  place = try @bookings.find_where(booking => booking.name == name)
  switched = @bookings[place].made_with(stay_on_top)
  asked = Plan { ..self, bookings: @bookings.with_item_at(place, switched) }
  is_allowed = if switched.start > @now {
    every other in @bookings { other.name == name or not switched.clashes_with(other) }
  } else {
    switched.outlasts(@now) and asked.has_same_past(self)
  }

  if is_allowed { asked } else { none }
}

spec fn Plan.after(
  self,
  amendments: [Amendment<Field, Value, Custom, Kind>],
) -> Plan<Field, Value, Custom, Kind>? {
  decreases amendments.size

  first = amendments.first() else return self
  next = match first {
    :book(booking) => @booked(booking)
    :cancel(name) => @canceled(name)
    :move_end(name, end) => @with_end(name, end)
    :set_stay_on_top(name, stay_on_top) => @switched(name, stay_on_top)
  }

  (try next).after(amendments[1..])
}

spec fn Plan.is_sound(self, check: fn(Map<Field, Value>) -> List<Text>) -> Bool {
  any agenda: Agenda<Field, Value, Custom, Kind> {
    identical(agenda.plan(@now), self) and agenda.is_sound(@now, check)
  }
}

spec fn Plan.is_spoiled(self, check: fn(Map<Field, Value>) -> List<Text>) -> Bool {
  any agenda: Agenda<Field, Value, Custom, Kind> {
    identical(agenda.plan(@now), self) and agenda.is_spoiled(@now, check)
  }
}

// The request is malformed, or the check or a precondition really would fail after it.
spec fn Schedule.may_refuse(self, asked: Plan<Field, Value, Custom, Kind>?) -> Bool {
  plan = asked else return true
  plan.is_spoiled(@check)
}
