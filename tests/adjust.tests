// Bookings that adjust a value, and don't set it.
import bookahead { Adjustment, Adjustments, Booking, NoCustom, Schedule }
import ./calls { accept_any }
import ./shop {
  Conflict, Edit, Field, Shop, adjust, changes, day, problems, record, sale, set, shop_with, values,
  voucher,
}

test "adjustments that overlap build on each other" {
  shop = shop_with([
    adjust("loan a", :stock, :add(-4), 10, 20),
    adjust("loan b", :stock, :add(-4), 15, 25),
  ])

  expect values(shop, :stock, [10, 15, 20, 25]) == [6, 2, 6, 10]
}

test "an adjustment follows the value beneath it" {
  var shop = shop_with([sale(), set("list", :price, 120, 5)])
  expect values(shop, :price, [5, 10, 20]) == [120, 96, 120]
  shop.cancel("list")
  expect values(shop, :price, [5, 10, 20]) == [100, 80, 100]
}

test "a later fixed value covers an adjustment" {
  expect changes(shop_with([sale(), set("list", :price, 120, 15)]))
    == [(10, 100, 80, "sale"), (15, 80, 120, "list")]
}

test "adjustments are made again when what's beneath them ends" {
  shop = shop_with([
    set("peak", :price, 150, 5, 15),
    adjust("rise", :price, :add(10), 10),
    adjust("promo", :price, :scale(85), 12, 20),
  ])

  expect changes(shop) == [
    (5, 100, 150, "peak"),
    (10, 150, 160, "rise"),
    (12, 160, 136, "promo"),
    (15, 136, 94, "peak"),
    (20, 94, 110, "promo"),
  ]
}

test "an adjustment that ends leaves no trace of what it rounded or couldn't fit" {
  shop = shop_with([
    adjust("extreme", :stock, each(:scale(1), :scale(0), :add(Int.max_value())), 1, 3),
    adjust("delivery", :stock, :add(7), 2),
  ])

  expect shop.upcoming()[2].record == record(stock: 17) and values(shop, :stock, [3]) == [17]
}

test "of two adjustments for the same span, the one booked first is applied first" {
  expect changes(shop_with([voucher(), sale()]))[0] == (10, 100, 72, "sale")
  expect changes(shop_with([sale(), voucher()]))[0] == (10, 100, 70, "voucher")
}

test "moving an end counts as booking again, until the booking starts" {
  var shop = shop_with([voucher(), sale()])
  shop.move_end("voucher", day(20))
  expect values(shop, :price, [10]) == [70]
  _ = shop.advance(day(10))
  shop.move_end("sale", day(20))
  expect values(shop, :price, [10, 19]) == [70, 70]
}

test "setting a field clashes with adjusting it for the same span" {
  special = set("special", :price, 75, 10, 20)
  bookings = each([voucher(), sale()], [sale(), voucher()])
  expect shop_with(bookings).book(special) fails :clash("special", _, :price)
  expect shop_with([special]).book(sale()) fails :clash("sale", "special", :price)
  expect shop_with([set("special", :cost, 40, 10, 20)]).book(sale()) succeeds
}

test "a booking that sets and adjusts one field clashes with itself" {
  var shop = shop_with([])
  shop.book(Edit { ..sale(), sets: Map.of_pairs([(:price, 90)]) }) catch refusal {
    expect refusal == :clash("sale", "sale", :price)
    expect "{refusal}" == `"sale" edits price more than once, so it clashes with itself`
    shop.book(Edit { ..sale(), sets: Map.of_pairs([(:cost, 40)]) })
  }

  expect shop.preview(day(10)) == record(price: 80, cost: 40)
}

test "adjusting an unknown field is refused as setting one is" {
  var shop = Shop.new(Map.of_pairs([(:price, 100)]), day(0), accept_any)
  typo = Edit { ..adjust("loan", :stock, :add(-1), 1), sets: Map.of_pairs([(:price, 90)]) }
  expect shop.book(typo) fails :unknown_field("loan", :stock)
}

test "a precondition sees the adjusted value" {
  flyer = Edit { name: "flyer", start: day(12), only_if: [:equals(:price, 80)] }
  expect shop_with([sale(), flyer]).conflicts([:book(set("list", :price, 120, 5))])
    == [Conflict { at: day(12), reason: :unmet(:equals(:price, 80)), bookings: ["flyer"] }]
}

data Suffix { text: Text }

Suffix is Adjustment<Text> {
  fn apply(self, value: Text) -> Text { value + @text }
}

test "a caller can have adjustments of its own, for any type of value" {
  labels: Map<Field, Text> = Map.of_pairs([(:price, "$10")])
  var shop = Schedule<Field, Text, NoCustom, Suffix>.new(labels, day(0), accept_any)
  for (text, start, end) in [(" each", 1, 3), ("!", 2, 4)] {
    adjusts = Adjustments.of([(Field.price, Suffix { text })])
    shop.book(Booking { name: text, start: day(start), end: day(end), adjusts })
  }

  expect shop.upcoming().map(boundary => boundary.record[:price])
    == ["$10 each", "$10 each!", "$10!", "$10"]
}

data Double {}

Double is Adjustment<Int> {
  fn apply(self, value: Int) -> Int { value * 2 }
}

test "adjustments that have ended aren't piled up, where they might overflow" {
  var shop = Schedule<Field, Int, NoCustom, Double>.new(record(), day(0), problems)
  adjusts = Adjustments.of([(Field.price, Double {})])
  for n in 1..=70 {
    shop.book(Booking { name: "{n}", start: day(n), end: day(n + 1), adjusts })
  }

  expect shop.preview(day(70)) == record(price: 200)
}
