// Loading a snapshot in a program that has no custom preconditions.
import bookahead { Booking, NoCustom, Precondition, Predicate, Schedule, Snapshot }
import json { Json }
import ./shop { Edit, Field, StockOf, day, new_shop, problems, record }

data WellStocked is Json {}

WellStocked is Predicate<Field, Int> {
  fn holds(self, record: Map<Field, Int>) -> Bool { record[:stock] >= 20 }
}

// A delivery and a sale that relies on it, as they're saved on some day.
fn saved_sale<Custom: Json + Predicate<Field, Int> + Copy + Owned>(
  only_if: List<Precondition<Field, Int, Custom>>,
  on: Int,
) -> Text {
  var shop = Schedule<Field, Int, Custom>.new(record(), day(0), problems)
  shop.book(Booking { name: "delivery", start: day(1), sets: Map.of_pairs([(:stock, 20)]) })
  sets: Map<Field, Int> = Map.of_pairs([(:price, 80)])
  shop.book(Booking { name: "sale", start: day(2), end: day(4), sets, only_if })
  _ = shop.advance(day(on))
  json.encode(shop.snapshot())
}

// Tries both strict and plain reading.
fn load<Custom: Json + Predicate<Field, Int> + Copy + Owned>(
  saved: Str,
) -> Schedule<Field, Int, Custom> {
  snapshot = if each(true, false) {
    json.decode_strict<Snapshot<Field, Int, Custom>>(saved)
  } else {
    json.decode<Snapshot<Field, Int, Custom>>(saved)
  }

  Schedule.restore(snapshot, problems)
}

fn expect_only_its_own_program_loads<Custom: Json + Predicate<Field, Int> + Copy + Owned>(
  custom: Custom,
) {
  on = each(0, 3, 5)
  saved = saved_sale<Custom>([:custom(custom)], on)
  expect load<NoCustom>(saved) fails json.Error { .. }

  var own = load<Custom>(saved)
  expect json.encode(own.snapshot()) == saved
  if on == 0 { expect own.cancel("delivery") fails :conflicts([_]) }
}

test "a custom precondition with data isn't loaded, even if its booking has started or ended" {
  expect_only_its_own_program_loads(StockOf { at_least: 20 })
}

test "a custom precondition with no data isn't loaded either" {
  expect_only_its_own_program_loads(WellStocked {})
}

test "a snapshot with no custom precondition is loaded, whichever program saved it" {
  var shop = load<NoCustom>(saved_sale<StockOf>([:equals(:stock, 20)], 0))
  expect shop.cancel("delivery") fails :conflicts([_])
}

test "the failure says where the custom precondition is" {
  saved = saved_sale<WellStocked>([:custom(WellStocked {})], 0)
  _ = load<NoCustom>(saved) catch failure {
    expect "{failure}"
      == `"bookings[1].only_if[0].custom": is a custom precondition, and this schedule has none`
    return
  }

  panic("the snapshot was loaded")
}

test "a schedule with no custom preconditions can't be given one by hand" {
  flyer = Edit { name: "flyer", start: day(1), only_if: [:custom(NoCustom {})] }
  expect new_shop().book(flyer) fails :conflicts([_])
}

// Between them, these are written as every kind of JSON value.
type Written =
  | null
  | flag(Bool)
  | number(Int)
  | text(Text)
  | list(List<Int>)
  | object(Map<Text, Int>)

// Any program's custom precondition.
data Foreign { written: Written }

Foreign is Predicate<Field, Int> {
  fn holds(self, _record: Map<Field, Int>) -> Bool { true }
}

Foreign is StandIn {
  fn stand_in(self) -> json.RawJson {
    match @written {
      :null => json.encode_raw(json.Tree.null)
      :flag(flag) => json.encode_raw(flag)
      :number(number) => json.encode_raw(number)
      :text(text) => json.encode_raw(text)
      :list(list) => json.encode_raw(list)
      :object(object) => json.encode_raw(object)
    }
  }

  fn from_stand_in(take _raw: json.RawJson) -> Foreign? { none }
}

Foreign is Json

// Each of these is the custom precondition, or else a comparison that holds.
type Customs = List<Foreign?> where it.size <= 3

test "a snapshot is loaded just if it has no custom precondition, however one is written" (
  customs: Customs,
) {
  only_if = customs.map(custom => match custom {
    some(foreign) => Precondition<Field, Int, Foreign>.custom(foreign)
    none => :differs(:stock, 10)
  })

  saved = saved_sale(only_if, each(0..=5))
  if customs.any(custom => custom is not none) {
    expect load<NoCustom>(saved) fails json.Error { .. }
  } else {
    expect json.encode(load<NoCustom>(saved).snapshot()) == saved
  }
}
