// Switching a booking's adjustments to staying on top, and back.
import ./adjustable_shop { Edit, Shop, adjust, on_top, sale, set, shop_with, values }
import ./shop { Conflict, day, loss }

fn list(price: Int = 120) -> Edit { set("list", :price, price, 15) }

fn special() -> Edit { set("special", :price, 75, 10, 20) }

fn voucher() -> Edit { adjust("voucher", :price, :add(-10), 10, 20) }

test "a sale that's switched on carries on over a price list, until it's switched off" {
  var shop = shop_with([sale(), list()])
  shop.set_stay_on_top("sale", true)
  expect values(shop, :price, [10, 15, 20]) == [80, 96, 120]
  shop.set_stay_on_top("sale", false)
  expect values(shop, :price, [10, 15, 20]) == [80, 120, 120]
}

test "a switch that would sell at a loss is refused, and isn't named for being in force" {
  var shop = shop_with([sale(), list(60)])
  expect shop.conflicts([:set_stay_on_top("sale", true)]) == [loss(15, ["list"])]
  expect shop.would_spoil([:set_stay_on_top("sale", true)]) == ["list"]
  expect shop.set_stay_on_top("sale", true) fails :conflicts([loss(15, ["list"])])
  expect values(shop, :price, [15]) == [60]
}

test "a booking isn't named for being in force even if its switch alters nothing" {
  shop = shop_with([on_top(sale())])
  expect shop.would_spoil([:book(list(60))]) == ["list", "sale"]
  expect shop.would_spoil([:book(list(60)), :set_stay_on_top("sale", true)]) == ["list"]
}

test "a switch is refused if a later precondition relies on the value without it" {
  flyer = Edit { name: "flyer", start: day(17), only_if: [:equals(:price, 120)] }
  expect shop_with([sale(), list(), flyer]).conflicts([:set_stay_on_top("sale", true)])
    == [Conflict { at: day(17), reason: :unmet(:equals(:price, 120)), bookings: ["flyer"] }]
}

test "switching off clashes with a fixed value for the very same span" {
  var shop = shop_with([sale()])
  shop.amend([:set_stay_on_top("sale", true), :book(special())])
  expect values(shop, :price, [10]) == [60]
  shop.set_stay_on_top("sale", false) catch refusal {
    expect refusal == :clash("sale", "special", :price)
    expect "{refusal}" == `"sale" edits price for the same span as "special"`
    return
  }

  panic("the switch was accepted")
}

test "a booking's own fixed values don't clash with its switch" {
  cheaper = Edit { ..sale(), sets: Map.of_pairs([(:cost, 40)]), only_if: [:equals(:stock, 10)] }
  var shop = shop_with([cheaper])
  shop.set_stay_on_top("sale", true)
  expect shop.bookings() == [on_top(cheaper)]
  shop.set_stay_on_top("sale", false)
  expect shop.bookings() == [cheaper]
}

test "a booking that's switched keeps its place in the list" {
  var shop = shop_with([sale(), voucher()])
  expect values(shop, :price, [10]) == [70]
  shop.set_stay_on_top("sale", true)
  expect values(shop, :price, [10]) == [72]
  shop.set_stay_on_top("voucher", true)
  expect values(shop, :price, [10]) == [70]
  shop.set_stay_on_top("sale", false)
  shop.set_stay_on_top("sale", true)
  expect values(shop, :price, [10]) == [70]
  expect shop.bookings() == [on_top(sale()), on_top(voucher())]
}

test "a switch that alters nothing is accepted, but not for an unknown name" {
  var shop = shop_with([sale(), list()])
  before = shop.snapshot()
  shop.set_stay_on_top("list", each(true, false))
  shop.set_stay_on_top("sale", false)
  expect shop.set_stay_on_top("nobody", true) fails :unknown_booking("nobody")
  expect shop.snapshot() == before
}
