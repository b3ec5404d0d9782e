// Turns a schedule into plain data and back, since bookings outlive the program that made them.

part of bookahead

import json { Json }

// All of a schedule but its check. The order of the bookings has to be kept, since it says which
// won of two that started together.
pub data Snapshot<Field: Key + Copy + Owned, Value: Equal + Copy + Owned, Custom: Predicate<Field, Value> + Copy + Owned = NoCustom, Kind: Adjustment<Value> + Copy + Owned = NoAdjustment> {
  initial: Map<Field, Value>,
  now: Moment,
  bookings: List<Booking<Field, Value, Custom, Kind>>,
}

pub Snapshot<Field: Json + Key + Copy + Owned, Value: Json + Equal + Copy + Owned, Custom: Json + Predicate<Field, Value> + Copy + Owned, Kind: Json + Adjustment<Value> + Copy + Owned> is Json
pub Precondition<Field: Json + Key + Copy + Owned, Value: Json + Equal + Copy + Owned, Custom: Json + Predicate<Field, Value> + Copy + Owned> is Json
pub NoCustom is Json
pub NoAdjustment is Json
pub Arithmetic is Json

// As an empty record, it would be read from any other program's precondition that's an object.
pub NoCustom is StandIn {
  rejection = "is a custom precondition, and this schedule has none"

  fn stand_in(self) -> json.RawJson { json.object().finish_raw() }

  fn from_stand_in(take _saved: json.RawJson) -> NoCustom? { none }
}

// A booking as it's saved. Here `sets` has no default, so that a reader notices if it's missing.
// It's only public so that a program can save a Booking inside a type of its own.
pub data SavedBooking<Field: Key + Copy + Owned, Value: Equal + Copy + Owned, Custom: Predicate<Field, Value> + Copy + Owned, Kind: Adjustment<Value> + Copy + Owned> {
  name: Text,
  start: Moment,
  end: Moment? = none,
  sets: Map<Field, Value>,
  only_if: List<Precondition<Field, Value, Custom>> = [],
  adjusts: Box<Adjustments<Field, Kind>>? = none,
}

pub Booking<Field: Key + Copy + Owned, Value: Equal + Copy + Owned, Custom: Predicate<Field, Value> + Copy + Owned, Kind: Adjustment<Value> + Copy + Owned> is StandIn {
  is_lossless = true

  fn stand_in(self) -> SavedBooking<Field, Value, Custom, Kind> {
    Booking { name, start, end, sets, only_if, adjusts } = self
    SavedBooking { name, start, end, sets, only_if, adjusts }
  }

  fn from_stand_in(
    take saved: SavedBooking<Field, Value, Custom, Kind>,
  ) -> Booking<Field, Value, Custom, Kind>? {
    SavedBooking { name, start, end, sets, only_if, adjusts } = take saved
    Booking { name, start, end, sets, only_if, adjusts }
  }
}

pub fn Schedule.snapshot(self) -> Snapshot<Field, Value, Custom, Kind> {
  claim identical(result.plan(), @plan()) and result.plan().is_intact()

  Snapshot { initial: @agenda.initial, now: @now, bookings: @agenda.bookings }
}

// The present and the future are checked again, since the snapshot or the check may have changed.
// The past is taken as it's given.
pub fn Schedule.restore(
  snapshot: Snapshot<Field, Value, Custom, Kind>,
  take check: fn(Map<Field, Value>) -> List<Text>,
) -> Schedule<Field, Value, Custom, Kind> fails Refusal<Field, Value, Custom> {
  spec saved = snapshot.plan()

  claim if succeeds { result.is_sound() and identical(result.check, old check) }
  claim if saved.is_intact() {
    if succeeds { identical(result.plan(), saved) } else { saved.is_spoiled(old check) }
  }

  agenda = snapshot.agenda()
  agenda.require_no_conflicts(snapshot.now, check, amendments: [])
  Schedule { agenda, check, now: snapshot.now }
}

fn Snapshot.agenda(self) -> Agenda<Field, Value, Custom, Kind> fails Refusal<Field, Value, Custom> {
  claim if succeeds { result.plan(@now).is_ranked() }
  claim if @plan().is_intact() { succeeds and identical(result.plan(@now), @plan()) }

  var agenda = Agenda<Field, Value, Custom, Kind> { initial: @initial, bookings: [] }
  for done, booking in @bookings {
    invariant if @plan().is_intact() { identical(agenda.bookings[..], @bookings[..done]) }

    if booking.start > @now { agenda.add(booking, @now) } else { agenda.add_started(booking) }
  }

  agenda
}

// Its end may have been moved since it started, so its length says nothing about its place, and
// another booking may have just the same span.
fn Agenda.add_started(edit self, booking: Booking<Field, Value, Custom, Kind>)
    fails Refusal<Field, Value, Custom> {
  claim identical(@initial, old @initial)
  claim every now: Moment {
    if succeeds and booking.start <= now and (old self).plan(now).is_ranked() {
      @plan(now).is_ranked()
    }
  }

  claim if booking.is_well_formed(@initial) and every other in old @bookings {
    other.start <= booking.start and other.name != booking.name
  } {
    succeeds and identical(@bookings, old @bookings + [booking])
  }

  @require_well_formed(booking)
  @insert(@count_started(booking.start), booking)
}
