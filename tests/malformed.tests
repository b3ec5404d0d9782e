// The faults that a booking is refused for before the record is checked, such as editing a field
// twice.
import bookahead { Adjustments, Arithmetic, Booking, NoCustom, Schedule }
import json { Json }
import ./calls { accept_any, refusal_of }
import ./shop { Field, day, new_shop, set }

test "a booking that makes no sense is refused" {
  var shop = new_shop()
  shop.book(set("sale", :price, 80, 2, 4))
  expect shop.book(set("sale", :stock, 1, 5)) fails :name_taken("sale")
  expect shop.book(set("late", :stock, 1, each(-1, 0))) fails :retroactive("late")
  expect shop.book(set("brief", :stock, 1, 3, each(2, 3))) fails :ends_too_soon("brief")
  expect shop.book(set("twin", :price, 70, 2, 4)) fails :clash("twin", "sale", :price)
  expect shop.bookings() == [set("sale", :price, 80, 2, 4)]
}

test "a misspelled field is refused" {
  var settings = Schedule<Text, Int>.new(Map.of_pairs([("limit", 1)]), day(0), accept_any)
  typo = Booking<Text, Int> { name: "raise", start: day(1), sets: Map.of_pairs([("limt", 2)]) }
  expect settings.book(typo) fails :unknown_field("raise", "limt")
}

// The fields are texts, so that one can be unknown.
type TextShop = Schedule<Text, Int, NoCustom, Arithmetic>
type TextEdit = Booking<Text, Int, NoCustom, Arithmetic>

fn problems(record: Map<Text, Int>) -> List<Text> {
  if record["stock"] < 0 { ["oversold"] } else { [] }
}

fn new_text_shop() -> TextShop {
  TextShop.new(Map.of_pairs([("price", 100), ("cost", 50), ("stock", 10)]), day(0), problems)
}

fn orders(pairs: List<(Text, Arithmetic)>) -> TextEdit {
  TextEdit { name: "orders", start: day(10), adjusts: Adjustments.of(pairs) }
}

fn promo(pairs: List<(Text, Arithmetic)>) -> TextEdit {
  TextEdit { name: "promo", start: day(10), end: day(20), adjusts: Adjustments.of(pairs, true) }
}

test "a booking that adjusts one field twice clashes with itself, even if the two are equal" {
  (first, second) = each((-8, -7), (-1, -1))
  refusal =
    refusal_of(new_text_shop(), [:book(orders([("stock", :add(first)), ("stock", :add(second))]))])
  expect refusal == :clash("orders", "orders", "stock")
  expect refusal?.text() == `"orders" edits stock more than once, so it clashes with itself`
}

test "an unknown field is refused before a clash with itself, and a clash with another after" {
  painted = orders([("stock", :add(-8)), ("stock", :add(-7)), ("colour", :add(1))])
  expect refusal_of(new_text_shop(), [:book(painted)]) == :unknown_field("orders", "colour")

  var shop = new_text_shop()
  shop.book(TextEdit { name: "count", start: day(10), sets: Map.of_pairs([("stock", 20)]) })
  expect refusal_of(shop, [:book(orders([("stock", :add(-8)), ("stock", :add(-7))]))])
    == :clash("orders", "orders", "stock")
}

test "a booking that stays on top can't edit one field twice either" {
  twice = each(promo([("price", :scale(80)), ("stock", :add(-1)), ("price", :add(-5))]), TextEdit {
    ..promo([("price", :scale(80))]),
    sets: Map.of_pairs([("price", 90)]),
  })

  expect refusal_of(new_text_shop(), [:book(twice)])?.text()
    == `"promo" edits price more than once, so it clashes with itself`
}

test "a booking may adjust several fields once each" {
  var shop = new_text_shop()
  shop.book(promo([("price", :scale(80)), ("stock", :add(-1))]))
  expect shop.preview(day(10)) == Map.of_pairs([("price", 80), ("cost", 50), ("stock", 9)])
}

type Listed = List<(Field, Arithmetic)> where it.size <= 4

data Draft is Json { booking: TextEdit }

test "a booking makes every edit that's listed for it, or is refused for a field that has two" (
  sets: Map<Field, Int>,
  listed: Listed,
  stay_on_top: Bool,
  is_saved_first: Bool,
) {
  var shop = TextShop.new(new_text_shop().current(), day(0), accept_any), expected = shop.current()
  var booking = TextEdit {
    name: "edits",
    start: day(1),
    sets: Map.of(sets.keys(), field => ("{field}", sets[field])),
    adjusts: Adjustments.of(listed.map(((field, how)) => ("{field}", how)), stay_on_top),
  }

  if is_saved_first {
    booking = json.decode_strict<Draft>(json.encode(Draft { booking })).booking
  }

  edited = sets.keys() + listed.map(((field, _)) => field)
  twice = Field.all.filter(field => edited.count(other => other == field) > 1)
  if not twice.is_empty() {
    refusal = refusal_of(shop, [:book(booking)])
    expect twice.any(field => refusal == :clash("edits", "edits", field.name))
    return
  }

  for field, value in sets { expected[field.name] = value }
  for (field, how) in listed { expected[field.name] = how.apply(expected[field.name]) }
  shop.book(booking)
  expect shop.preview(day(1)) == expected
}

test "a booking with several faults is refused for each in turn, as they're mended" {
  var shop = new_text_shop()
  shop.book(TextEdit {
    name: "sale",
    start: day(10),
    end: day(20),
    sets: Map.of_pairs([("price", 80)]),
  })

  var booking = TextEdit {
    name: "sale",
    start: day(0),
    end: day(0),
    sets: Map.of_pairs([("price", 70), ("colour", 1)]),
    adjusts: Adjustments.of([("price", :add(1))]),
  }

  expect refusal_of(shop, [:book(booking)]) == :retroactive("sale")
  booking.start = day(10)
  expect refusal_of(shop, [:book(booking)]) == :name_taken("sale")
  booking.name = "promo"
  expect refusal_of(shop, [:book(booking)]) == :ends_too_soon("promo")
  booking.end = day(20)
  expect refusal_of(shop, [:book(booking)]) == :unknown_field("promo", "colour")
  booking.sets.swap_remove("colour")
  expect refusal_of(shop, [:book(booking)]) == :clash("promo", "promo", "price")
  booking.adjusts = none
  expect refusal_of(shop, [:book(booking)]) == :clash("promo", "sale", "price")
}
