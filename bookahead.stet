// A record with edits booked on it for later, some of them temporary.

pub module

part src/adjustment
part src/agenda
part src/asked
part src/blame
part src/blame/editors
part src/blame/pile
part src/blame/turn
part src/boundaries
part src/conflicts
part src/edits
part src/lemmas/moments
part src/lemmas/order
part src/lemmas/overlay
part src/lemmas/past
part src/lemmas/reports
part src/lemmas/soundness
part src/lemmas/switches
part src/lemmas/values
part src/meaning
part src/messages
part src/overlay
part src/precondition
part src/projection
part src/snapshot
part src/switch
part src/tops

pub type Schedule<Field: Key + Copy + Owned, Value: Equal + Copy + Owned, Custom: Predicate<Field, Value> + Copy + Owned = NoCustom, Kind: Adjustment<Value> + Copy + Owned = NoAdjustment> {
  agenda: Agenda<Field, Value, Custom, Kind>,
  check: fn(Map<Field, Value>) -> List<Text>,
  // The schedule's own clock. Whatever starts or ends at this moment has already done so.
  pub readonly now: Moment,
}
  // Of two bookings that will start together, the shorter goes on top, and they don't clash.
  claim @agenda.plan(@now).is_ranked()
  // The record is valid from now on, and no booking will start with a precondition unmet.
  claim every method {
    if (old self).is_sound() { @is_sound() }
  }
  // No call changes what the record is or was, and the clock never goes back.
  claim every method {
    @now >= old @now and @agenda.has_same_past(old @agenda, old @now)
  }
  // The check is always the one that the schedule was given.
  claim every method { identical(@check, old @check) }
  // A call that's refused changes nothing.
  claim every method {
    if fails { identical(self, old self) }
  }

// Sets or adjusts some fields together, from `start` until just before `end`, or for good if
// there's no end.
pub data Booking<Field: Key + Copy + Owned, Value: Equal + Copy + Owned, Custom: Predicate<Field, Value> + Copy + Owned = NoCustom, Kind: Adjustment<Value> + Copy + Owned = NoAdjustment> {
  name: Text,  // No two of a schedule's bookings have the same name.
  start: Moment,
  end: Moment? = none,
  sets: Map<Field, Value> = Map(),
  // These are tested on the record at `start`, after the edits that end then and before any that
  // start then.
  only_if: List<Precondition<Field, Value, Custom>> = [],
  // `Adjustments.of` makes these. They're boxed since bookings are copied and moved all the time,
  // which would otherwise take half as long again, even for those that have none.
  adjusts: Box<Adjustments<Field, Kind>>? = none,
}

// One change to a schedule's bookings.
pub type Amendment<Field: Key + Copy + Owned, Value: Equal + Copy + Owned, Custom: Predicate<Field, Value> + Copy + Owned = NoCustom, Kind: Adjustment<Value> + Copy + Owned = NoAdjustment> =
  | book(Booking<Field, Value, Custom, Kind>)
  | cancel(name: Text)
  | move_end(name: Text, end: Moment?)
  | set_stay_on_top(name: Text, stay_on_top: Bool)

// A moment at which bookings start or end. All that happens at it happens at once.
pub data Boundary<Field: Key + Copy + Owned, Value: Equal + Copy + Owned> {
  at: Moment,
  started: List<Text>,
  ended: List<Text>,
  changes: List<Change<Field, Value>>,  // Only the fields whose values differ afterward.
  record: Map<Field, Value>,            // The record from this moment until the next boundary.
}

// A field's change of value, and the booking whose start or end caused it.
pub data Change<Field: Key + Copy + Owned, Value: Equal + Copy + Owned> {
  field: Field,
  from: Value,
  to: Value,
  booking: Text,
}

// Something that would go wrong at a moment, and the bookings that it spoils.
pub data Conflict<Field: Key + Copy + Owned, Value: Equal + Copy + Owned, Custom: Predicate<Field, Value> + Copy + Owned = NoCustom> {
  at: Moment,
  reason: Reason<Field, Value, Custom>,
  bookings: List<Text>,
}

pub type Reason<Field: Key + Copy + Owned, Value: Equal + Copy + Owned, Custom: Predicate<Field, Value> + Copy + Owned = NoCustom> =
  // The booking's precondition wouldn't hold at its start.
  | unmet(Precondition<Field, Value, Custom>)
  // The record would have this problem, in the check's own words. The bookings that it spoils are
  // those whose start or end would bring the problem on, and then any others in force without which
  // it wouldn't come on.
  | invalid(problem: Text)

// Why a call was refused. A call that's refused changes nothing.
pub type Refusal<Field: Key + Copy + Owned, Value: Equal + Copy + Owned, Custom: Predicate<Field, Value> + Copy + Owned = NoCustom> =
  | name_taken(booking: Text)
  | unknown_booking(booking: Text)
  | unknown_field(booking: Text, field: Field)
  | ends_too_soon(booking: Text)
  // `other` is the booking itself if it edits the field more than once.
  | clash(booking: Text, other: Text, field: Field)
  | retroactive(booking: Text)
  | conflicts(List<Conflict<Field, Value, Custom>>)

// The clock was asked to go back, which would let the past be booked over.
pub data ClockWentBack { now: Moment, to: Moment }

// Starts a schedule with no bookings. The record keeps the fields that it's given here. `check`
// lists what's wrong with a record, and returns an empty list for a valid one.
pub fn Schedule.new(
  take record: Map<Field, Value>,
  now: Moment,
  take check: fn(Map<Field, Value>) -> List<Text>,
) -> Schedule<Field, Value, Custom, Kind> fails Refusal<Field, Value, Custom> {
  spec empty = Plan<Field, Value, Custom, Kind> { initial: old record, now, bookings: [] }

  claim if succeeds { result.is_sound() and identical(result.check, old check) }
  claim if succeeds { identical(result.plan(), empty) } else { empty.is_spoiled(old check) }

  agenda = Agenda<Field, Value, Custom, Kind> { initial: record, bookings: [] }
  agenda.require_no_conflicts(now, check, amendments: [])
  Schedule { agenda, check, now }
}

// Returns the record as it was or will be at any moment. Until the first booking starts, that's the
// record that the schedule began with.
pub fn Schedule.preview(self, at: Moment) -> Map<Field, Value> {
  claim @agenda.is_record_at(result, at)

  @agenda.overlay_at(at).record
}

pub fn Schedule.current(self) -> Map<Field, Value> {
  claim @agenda.is_record_at(result, @now)

  @preview(@now)
}

// Projects the record through every boundary that's still to come, in order.
pub fn Schedule.upcoming(self) -> List<Boundary<Field, Value>> {
  claim @agenda.are_boundaries(result, @now, none) and @agenda.are_reports(result, @now)

  @agenda.boundaries(@now, none)
}

// Moves the clock on, and returns the boundaries that it passed, in order, including one at `to`.
pub fn Schedule.advance(edit self, to: Moment) -> List<Boundary<Field, Value>> fails ClockWentBack {
  claim fails == (to < old @now)
  claim identical(@agenda, old @agenda)
  claim if succeeds { @now == to and @agenda.are_boundaries(result, old @now, to) }
  claim if succeeds { @agenda.are_reports(result, old @now) }

  if to < @now { fail ClockWentBack { now: @now, to } }
  passed = @agenda.boundaries(@now, to)
  @now = to
  passed
}

// Lists the bookings by their start, including those that have started or ended.
pub fn Schedule.bookings(self) -> [Booking<Field, Value, Custom, Kind>] {
  claim identical(result, @plan().bookings[..])

  @agenda.bookings
}

pub fn Schedule.book(edit self, take booking: Booking<Field, Value, Custom, Kind>)
    fails Refusal<Field, Value, Custom> {
  spec asked = (old self).plan().booked(old booking)

  claim if succeeds { identical(some(@plan()), asked) } else { @may_refuse(asked) }

  @amend([:book(booking)])
}

// Removes a booking that hasn't started.
pub fn Schedule.cancel(edit self, name: Str) fails Refusal<Field, Value, Custom> {
  spec asked = (old self).plan().canceled(name)

  claim if succeeds { identical(some(@plan()), asked) } else { @may_refuse(asked) }

  @amend([:cancel(name)])
}

// Gives a booking another end, or none. It may be in force, but both ends have to be in the future.
pub fn Schedule.move_end(edit self, name: Str, end: Moment?) fails Refusal<Field, Value, Custom> {
  spec asked = (old self).plan().with_end(name, end)

  claim if succeeds { identical(some(@plan()), asked) } else { @may_refuse(asked) }

  @amend([:move_end(name, end)])
}

// Switches staying on top on or off for a booking's adjustments. It keeps its place in the list.
// It may be in force, so long as the record is then the same now and at every earlier time.
pub fn Schedule.set_stay_on_top(edit self, name: Str, stay_on_top: Bool)
    fails Refusal<Field, Value, Custom> {
  spec asked = (old self).plan().switched(name, stay_on_top)

  claim if succeeds { identical(some(@plan()), asked) } else { @may_refuse(asked) }
  claim @agenda.differs_by_switch(old @agenda, name)

  @amend([:set_stay_on_top(name, stay_on_top)])
}

// Makes all of these amendments in order, or none of them. They're refused if they would leave a
// precondition unmet or the record invalid at any time. That's only judged of their combined
// effect, so this can replace a booking that others rely on. But each has to be well formed in its
// turn, so cancel a booking before another takes its name or its span.
pub fn Schedule.amend(edit self, amendments: [Amendment<Field, Value, Custom, Kind>])
    fails Refusal<Field, Value, Custom> {
  spec asked = (old self).plan().after(amendments)

  claim if succeeds { identical(some(@plan()), asked) } else { @may_refuse(asked) }

  draft = @agenda.amended(amendments, @now)
  draft.require_no_conflicts(@now, @check, amendments)
  @agenda = draft
}

// Lists what would go wrong after these amendments, earliest first, without making them. The list
// is empty just when `amend` would accept them. Any other refusal of `amend`'s is a failure here
// too.
pub fn Schedule.conflicts(
  self,
  amendments: [Amendment<Field, Value, Custom, Kind>],
) -> List<Conflict<Field, Value, Custom>> fails Refusal<Field, Value, Custom> {
  claim fails == (@plan().after(amendments) is none)
  claim if succeeds and @plan().after(amendments) is some(asked) {
    if result.is_empty() { asked.is_sound(@check) } else { asked.is_spoiled(@check) }
  }

  @agenda.amended(amendments, @now).conflicts(@now, @check, amendments)
}

// Names each booking in those conflicts once. A new booking may be among them.
pub fn Schedule.would_spoil(self, amendments: [Amendment<Field, Value, Custom, Kind>]) -> List<Text>
    fails Refusal<Field, Value, Custom> {
  claim fails == (@plan().after(amendments) is none)
  claim if succeeds { result.all_distinct(name => name) }
  claim if succeeds and @conflicts(amendments) returns conflicts {
    every name: Text {
      result.has(name) == conflicts.any(conflict => conflict.bookings.has(name))
    }
  }

  Set.of(@conflicts(amendments).flat_map(conflict => conflict.bookings)).keys()
}
