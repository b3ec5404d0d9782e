// Ways of calling a schedule, for any of the tests' types.
import bookahead {
  Adjustment, Amendment, Booking, Conflict, Predicate, Refusal, Schedule, Snapshot,
}
import json { Json }

pub fn accept_any<Field: Key + Owned, Value: Owned>(_record: Map<Field, Value>) -> List<Text> { [] }

pub fn booked<Field: Key + Copy + Owned, Value: Equal + Copy + Owned, Custom: Predicate<Field, Value> + Equal + Copy + Owned, Kind: Adjustment<Value> + Equal + Copy + Owned>(
  bookings: [Booking<Field, Value, Custom, Kind>],
) -> List<Amendment<Field, Value, Custom, Kind>> {
  bookings.map(booking => Amendment<Field, Value, Custom, Kind>.book(booking))
}

// Tries these amendments on a copy, and returns why they're refused, if they are. A refusal has to
// change nothing, and every other way of asking has to agree.
pub fn refusal_of<Field: Key + Copy + Owned, Value: Equal + Copy + Owned, Custom: Predicate<Field, Value> + Equal + Copy + Owned, Kind: Adjustment<Value> + Equal + Copy + Owned>(
  schedule: Schedule<Field, Value, Custom, Kind>,
  amendments: [Amendment<Field, Value, Custom, Kind>],
) -> Refusal<Field, Value, Custom>? {
  var tried = copy schedule
  var refusal: Refusal<Field, Value, Custom>? = none
  tried.amend(amendments) catch reason { refusal = reason }
  expect refusal is none or tried.snapshot() == schedule.snapshot()

  if amendments is [amendment] {
    var twin = copy schedule
    expect make_by_own_call(edit twin, amendment) == refusal
    expect twin.snapshot() == tried.snapshot()
  }

  if refusal is some(:conflicts(conflicts)) {
    var spoiled = List<Text>()
    for name in conflicts.flat_map(conflict => conflict.bookings) { spoiled.push_unique(name) }
    expect schedule.conflicts(amendments) == conflicts
    expect schedule.would_spoil(amendments) == spoiled
  } else if refusal is some(fault) {
    expect schedule.conflicts(amendments) fails fault
    expect schedule.would_spoil(amendments) fails fault
  }

  refusal
}

fn make_by_own_call<Field: Key + Copy + Owned, Value: Equal + Copy + Owned, Custom: Predicate<Field, Value> + Equal + Copy + Owned, Kind: Adjustment<Value> + Equal + Copy + Owned>(
  edit schedule: Schedule<Field, Value, Custom, Kind>,
  amendment: Amendment<Field, Value, Custom, Kind>,
) -> Refusal<Field, Value, Custom>? {
  match amendment {
    :book(booking) => schedule.book(booking)
    :cancel(name) => schedule.cancel(name)
    :move_end(name, end) => schedule.move_end(name, end)
    :set_stay_on_top(name, stay_on_top) => schedule.set_stay_on_top(name, stay_on_top)
  } catch refusal {
    return refusal
  }

  none
}

// Tries a booking that has to spoil something, and returns what.
pub fn conflicts_of<Field: Key + Copy + Owned, Value: Equal + Copy + Owned, Custom: Predicate<Field, Value> + Equal + Copy + Owned, Kind: Adjustment<Value> + Equal + Copy + Owned>(
  schedule: Schedule<Field, Value, Custom, Kind>,
  booking: Booking<Field, Value, Custom, Kind>,
) -> List<Conflict<Field, Value, Custom>> {
  some(:conflicts(conflicts)) =
    refusal_of(schedule, [:book(booking)]) else panic("the booking spoils nothing")
  conflicts
}

// The conflicts that a snapshot is refused for, which are none if it's restored.
pub fn restoring<Field: Key + Copy + Owned, Value: Equal + Copy + Owned, Custom: Predicate<Field, Value> + Equal + Copy + Owned, Kind: Adjustment<Value> + Equal + Copy + Owned>(
  snapshot: Snapshot<Field, Value, Custom, Kind>,
  take check: fn(Map<Field, Value>) -> List<Text>,
) -> List<Conflict<Field, Value, Custom>> {
  _ = Schedule.restore(snapshot, check) catch :conflicts(conflicts) { return conflicts }
  []
}

// Saves a schedule as JSON and restores it. Strict and plain reading have to agree.
pub fn restarted<Field: Json + Key + Copy + Owned, Value: Json + Equal + Copy + Owned, Custom: Json + Predicate<Field, Value> + Equal + Copy + Owned, Kind: Json + Adjustment<Value> + Equal + Copy + Owned>(
  schedule: Schedule<Field, Value, Custom, Kind>,
  take check: fn(Map<Field, Value>) -> List<Text>,
) -> Schedule<Field, Value, Custom, Kind> {
  saved = json.encode(schedule.snapshot())
  snapshot = json.decode_strict<Snapshot<Field, Value, Custom, Kind>>(saved)
  expect json.decode<Snapshot<Field, Value, Custom, Kind>>(saved) == snapshot

  restored = Schedule.restore(snapshot, check)
  expect restored.now == schedule.now and restored.bookings() == schedule.bookings()
  restored
}
