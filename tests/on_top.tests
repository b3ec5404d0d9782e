// Adjustments that stay on top of everything else.
import ./shop { Edit, adjust, changes, day, on_top, record, sale, set, shop_with, values }

test "a sale that stays on top carries on over a new price list" {
  expect changes(shop_with([on_top(sale()), set("list", :price, 120, 15)]))
    == [(10, 100, 80, "sale"), (15, 80, 96, "list"), (20, 96, 120, "sale")]
}

test "it follows the value beneath it when that ends" {
  shop = shop_with([on_top(sale()), adjust("rise", :price, :add(50), 12, 14)])
  expect changes(shop)[1..3] == [(12, 80, 120, "rise"), (14, 120, 80, "rise")]
}

test "those on top are applied in the order of the bookings" {
  shop = shop_with([
    on_top(adjust("voucher", :price, :add(-10), 12, 25)),
    on_top(sale()),
    set("list", :price, 120, 15),
  ])

  expect values(shop, :price, [10, 12, 15, 20, 25]) == [80, 70, 86, 110, 120]
  expect shop.upcoming().map(boundary => boundary.record[:price]) == [80, 70, 86, 110, 120]
}

test "it doesn't clash with a fixed value for the same span, and is the one that's named" {
  special = set("special", :price, 75, 10, 20)
  expect changes(shop_with(each([on_top(sale()), special], [special, on_top(sale())])))
    == [(10, 100, 60, "sale"), (20, 60, 100, "sale")]
}

test "a booking that starts is named before one on top that ends" {
  shop = shop_with([on_top(sale()), set("list", :price, 120, 20)])
  expect changes(shop)[1] == (20, 80, 120, "list")
}

test "the fixed values of a booking that stays on top behave as ever" {
  cheaper = on_top(Edit { ..sale(), sets: Map.of_pairs([(:cost, 40)]) })
  var shop = shop_with([cheaper, set("roaster", :cost, 60, 15)])
  expect shop.preview(day(15)) == record(price: 80, cost: 60)
  expect shop.book(set("twin", :cost, 45, 10, 20)) fails :clash("twin", "sale", :cost)
  expect shop.book(Edit { ..cheaper, name: "both", sets: record() }) fails :clash(
    "both",
    "both",
    :price,
  )
}

test "the check sees the value with what's on top" {
  expect shop_with([on_top(sale())]).book(set("list", :price, 60, 15)) fails :conflicts([_])
  expect shop_with([on_top(adjust("tax", :price, :add(20), 1))])
    .book(set("list", :price, 40, 15)) succeeds
}
