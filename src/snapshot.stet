// Turns a schedule into plain data and back, since bookings outlive the program that made them.

part of bookahead

import json { Json }

// All of a schedule but its check. The order of the bookings has to be kept, since it says which
// won of two that started together.
pub data Snapshot<Field: Key + Copy + Owned, Value: Equal + Copy + Owned, Custom: Predicate<Field, Value> + Copy + Owned = NoCustom> {
  initial: Map<Field, Value>,
  now: Moment,
  bookings: List<Booking<Field, Value, Custom>>,
}

pub Snapshot<Field: Json + Key + Copy + Owned, Value: Json + Equal + Copy + Owned, Custom: Json + Predicate<Field, Value> + Copy + Owned> is Json
pub Precondition<Field: Json + Key + Copy + Owned, Value: Json + Equal + Copy + Owned, Custom: Json + Predicate<Field, Value> + Copy + Owned> is Json
pub NoCustom is Json

pub fn Schedule.snapshot(self) -> Snapshot<Field, Value, Custom> {
  Snapshot { initial: @agenda.initial, now: @now, bookings: @agenda.bookings }
}

// The present and the future are checked again, since the snapshot or the check may have changed.
// The past is taken as it's given.
pub fn Schedule.restore(
  snapshot: Snapshot<Field, Value, Custom>,
  take check: fn(Map<Field, Value>) -> List<Text>,
) -> Schedule<Field, Value, Custom> fails Refusal<Field, Value, Custom> {
  claim if succeeds { result.is_sound() }

  var agenda = Agenda<Field, Value, Custom> { initial: snapshot.initial, bookings: [] }
  for booking in snapshot.bookings {
    if booking.start > snapshot.now {
      agenda.add(booking, snapshot.now)
    } else {
      agenda.add_started(booking)
    }
  }

  agenda.require_no_conflicts(snapshot.now, check)
  Schedule { agenda, check, now: snapshot.now }
}

// Its end may have been moved since it started, so its length says nothing about its place, and
// another booking may have just the same span.
fn Agenda.add_started(edit self, booking: Booking<Field, Value, Custom>)
    fails Refusal<Field, Value, Custom> {
  @require_well_formed(booking)
  @insert(@count_started(booking.start), booking)
}
