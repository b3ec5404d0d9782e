// The list of bookings, and the rules that can be decided without projecting the record. A switch
// can't be, so it's in src/switch.stet.

part of bookahead

// The bookings are in order of their start. At any moment, a field begins with its initial value,
// and each booking in the list that's in force sets or adjusts the value so far. The adjustments
// that stay on top are left until last.
type Agenda<Field: Key + Copy + Owned, Value: Equal + Copy + Owned, Custom: Predicate<Field, Value> + Copy + Owned, Kind: Adjustment<Value> + Copy + Owned> {
  initial: Map<Field, Value>,
  bookings: List<Booking<Field, Value, Custom, Kind>>,
  names: Set<Text> = Set(),  // Those of the bookings, so that adding one needs no search.
}
  claim every j in 0..@bookings.size {
    every i in 0..j { @bookings[i].start <= @bookings[j].start }
  }
  claim every booking in @bookings { booking.is_well_formed(@initial) }
  claim every j in 0..@bookings.size {
    every i in 0..j { @bookings[i].name != @bookings[j].name }
  }
  claim every name: Text {
    @names.has(name) == any booking in @bookings { booking.name == name }
  }

fn Agenda.position(self, name: Str) -> Int? {
  @bookings.find_where(booking => booking.name == name)
}

fn Agenda.amended(
  self,
  amendments: [Amendment<Field, Value, Custom, Kind>],
  now: Moment,
) -> Agenda<Field, Value, Custom, Kind> fails Refusal<Field, Value, Custom> {
  proved require @plan(now).is_ranked()
  claim if succeeds {
    result.has_same_past(self, now) and result.plan(now).is_ranked()
  }

  claim identical(
    @plan(now).after(amendments),
    if succeeds { some(result.plan(now)) } else { none },
  )

  var draft = copy self
  for done, amendment in amendments {
    invariant identical(draft.plan(now).after(amendments[done..]), @plan(now).after(amendments))

    spec before = draft
    match amendment {
      :book(booking) => draft.add(booking, now)
      :cancel(name) => _ = draft.remove(name, now)
      :move_end(name, end) => draft.move_end(name, end, now)
      :set_stay_on_top(name, stay_on_top) => draft.set_stay_on_top(name, stay_on_top, now)
    }

    // A switch may alter a booking that has started, so it shows for itself that the past is kept.
    proof if amendment is not :set_stay_on_top(_, _) { draft.past_is_kept(before, now) }
  }

  draft
}

fn Agenda.add(edit self, booking: Booking<Field, Value, Custom, Kind>, now: Moment)
    fails Refusal<Field, Value, Custom> {
  proved require @plan(now).is_ranked()
  claim if succeeds { @keeps_started(old self, now) and @plan(now).is_ranked() }
  claim identical(
    (old self).plan(now).booked(booking),
    if succeeds { some(@plan(now)) } else { none },
  )

  if booking.start <= now { fail :retroactive(booking.name) }
  @require_well_formed(booking)
  @require_no_clash(booking, replacing: none)
  @insert(@place_for(booking), booking)
}

// Of two that start together, the shorter goes on top, since it would never be seen otherwise.
fn Booking.goes_after(self, other: Booking<Field, Value, Custom, Kind>) -> Bool {
  @start > other.start or (@start == other.start and ends_sooner(@end, other.end))
}

// A booking goes after any for the very same span. It mustn't have started, since those that have
// may be out of rank.
fn Agenda.place_for(self, booking: Booking<Field, Value, Custom, Kind>) -> Size {
  proved require @is_ranked_from(booking.start)
  claim result <= @bookings.size
  claim every i, other in @bookings { other.outranks(booking) == (i >= result) }

  @bookings.partition_point(other => not other.goes_after(booking))
}

// If the booking is to replace the one at some position, it can't clash with that.
fn Agenda.require_no_clash(self, booking: Booking<Field, Value, Custom, Kind>, replacing: Size?)
    fails Refusal<Field, Value, Custom> {
  proved require @is_ranked_from(booking.start)
  claim fails == any i, other in @bookings { replacing != i and booking.clashes_with(other) }

  // Those for the very same span are next to each other.
  for position in @bookings.partition_point(other => booking.goes_after(other))..@bookings.size {
    other = @bookings[position]
    if other.goes_after(booking) { return }
    if replacing != position and booking.clashing_field(other) is some(field) {
      fail :clash(booking.name, other.name, field)
    }
  }
}

fn Agenda.insert(edit self, position: Size, booking: Booking<Field, Value, Custom, Kind>) {
  proved require position <= @bookings.size and booking.is_well_formed(@initial)
  proved require every i, other in @bookings {
    if i < position { other.start <= booking.start } else { other.start >= booking.start }
  }

  proved require not @names.has(booking.name)
  claim identical(@initial, old @initial)
  claim identical(@bookings, (old @bookings)[..position] + [booking] + (old @bookings)[position..])

  @names.add(booking.name)
  @bookings.insert(position, booking)
}

fn Agenda.remove(edit self, name: Str, now: Moment) -> Booking<Field, Value, Custom, Kind>
    fails Refusal<Field, Value, Custom> {
  claim if succeeds { @keeps_started(old self, now) }
  claim if succeeds and (old self).plan(now).is_ranked() { @plan(now).is_ranked() }
  claim identical(
    (old self).plan(now).canceled(name),
    if succeeds { some(@plan(now)) } else { none },
  )

  position = @position(name) else fail :unknown_booking(name)
  if @bookings[position].start <= now { fail :retroactive(name) }
  @names.swap_remove(name)
  @bookings.remove(position)
}

fn Agenda.move_end(edit self, name: Str, end: Moment?, now: Moment)
    fails Refusal<Field, Value, Custom> {
  proved require @plan(now).is_ranked()
  claim if succeeds { @keeps_started(old self, now) and @plan(now).is_ranked() }
  claim identical(
    (old self).plan(now).with_end(name, end),
    if succeeds { some(@plan(now)) } else { none },
  )

  position = @position(name) else fail :unknown_booking(name)
  if @bookings[position].start > now {
    booking = @remove(name, now)
    return @add(Booking { ..booking, end }, now)
  }

  // A booking that has started keeps its place, even if that's no longer the place for its length.
  // Moving it past one that started with it would change the past.
  if has_passed(@bookings[position].end, now) or has_passed(end, now) { fail :retroactive(name) }
  @bookings[position].end = end
}

fn ends_sooner(end: Moment?, other: Moment?) -> Bool {
  end is some(at) and not has_passed(other, at)
}

fn sooner(end: Moment?, other: Moment?) -> Moment? {
  if ends_sooner(end, other) { end } else { other }
}

fn has_passed(end: Moment?, now: Moment) -> Bool { end is some(at) and at <= now }

fn Agenda.require_well_formed(self, booking: Booking<Field, Value, Custom, Kind>)
    fails Refusal<Field, Value, Custom> {
  claim succeeds == (booking.is_well_formed(@initial) and not @names.has(booking.name))

  if @names.has(booking.name) { fail :name_taken(booking.name) }
  if booking.end is some(end) and end <= booking.start { fail :ends_too_soon(booking.name) }
  if booking.first_edit((field, _) => not @initial.has(field)) is some(field) {
    fail :unknown_field(booking.name, field)
  }

  if booking.edited_twice() is some(field) { fail :clash(booking.name, booking.name, field) }
}

// The bookings that have started by this time are the first so many in the list.
fn Agenda.count_started(self, time: Moment) -> Size {
  claim @splits_at(result, time)

  @bookings.partition_point(booking => booking.start <= time)
}

fn Agenda.count_started_before(self, time: Moment) -> Size {
  claim result <= @bookings.size
  claim every i, booking in @bookings { (i < result) == (booking.start < time) }

  @bookings.partition_point(booking => booking.start < time)
}
