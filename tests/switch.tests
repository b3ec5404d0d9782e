// Switching a booking's adjustments to staying on top, and back.
import bookahead { Adjustments }
import ./calls { refusal_of, restarted }
import ./shop {
  Conflict, Edit, Shop, adjust, changes, day, loss, on_top, problems, sale, set, shop_with, values,
  voucher,
}

fn list(price: Int = 120) -> Edit { set("list", :price, price, 15) }

fn special() -> Edit { set("special", :price, 75, 10, 20) }

test "a sale that's switched on carries on over a price list, until it's switched off" {
  var shop = shop_with([sale(), list()])
  shop.set_stay_on_top("sale", true)
  expect values(shop, :price, [10, 15, 20]) == [80, 96, 120]
  shop.set_stay_on_top("sale", false)
  expect values(shop, :price, [10, 15, 20]) == [80, 120, 120]
}

test "a switch that would sell at a loss is refused, and isn't named for being in force" {
  var shop = shop_with([sale(), list(60)])
  expect shop.conflicts([:set_stay_on_top("sale", true)]) == [loss(15, ["list"])]
  expect shop.would_spoil([:set_stay_on_top("sale", true)]) == ["list"]
  expect shop.set_stay_on_top("sale", true) fails :conflicts([loss(15, ["list"])])
  expect values(shop, :price, [15]) == [60]
}

test "a booking isn't named for being in force even if its switch alters nothing" {
  shop = shop_with([on_top(sale())])
  expect shop.would_spoil([:book(list(60))]) == ["list", "sale"]
  expect shop.would_spoil([:book(list(60)), :set_stay_on_top("sale", true)]) == ["list"]
}

test "a switch is refused if a later precondition relies on the value without it" {
  flyer = Edit { name: "flyer", start: day(17), only_if: [:equals(:price, 120)] }
  expect shop_with([sale(), list(), flyer]).conflicts([:set_stay_on_top("sale", true)])
    == [Conflict { at: day(17), reason: :unmet(:equals(:price, 120)), bookings: ["flyer"] }]
}

test "switching off clashes with a fixed value for the very same span" {
  var shop = shop_with([sale()])
  shop.amend([:set_stay_on_top("sale", true), :book(special())])
  expect values(shop, :price, [10]) == [60]
  shop.set_stay_on_top("sale", false) catch refusal {
    expect refusal == :clash("sale", "special", :price)
    expect "{refusal}" == `"sale" edits price for the same span as "special"`
    return
  }

  panic("the switch was accepted")
}

test "a booking's own fixed values don't clash with its switch" {
  cheaper = Edit { ..sale(), sets: Map.of_pairs([(:cost, 40)]), only_if: [:equals(:stock, 10)] }
  var shop = shop_with([cheaper])
  shop.set_stay_on_top("sale", true)
  expect shop.bookings() == [on_top(cheaper)]
  shop.set_stay_on_top("sale", false)
  expect shop.bookings() == [cheaper]
}

test "a booking that's switched keeps its place in the list" {
  var shop = shop_with([sale(), voucher()])
  expect values(shop, :price, [10]) == [70]
  shop.set_stay_on_top("sale", true)
  expect values(shop, :price, [10]) == [72]
  shop.set_stay_on_top("voucher", true)
  expect values(shop, :price, [10]) == [70]
  shop.set_stay_on_top("sale", false)
  shop.set_stay_on_top("sale", true)
  expect values(shop, :price, [10]) == [70]
  expect shop.bookings() == [on_top(sale()), on_top(voucher())]
}

test "a switch that alters nothing is accepted, but not for an unknown name" {
  var shop = shop_with([sale(), list()])
  before = shop.snapshot()
  shop.set_stay_on_top("list", each(true, false))
  shop.set_stay_on_top("sale", false)
  expect shop.set_stay_on_top("nobody", true) fails :unknown_booking("nobody")
  expect shop.snapshot() == before
}

fn shop_at(now: Moment, bookings: [Edit]) -> Shop {
  var shop = shop_with(bookings)
  _ = shop.advance(now)
  shop
}

fn expect_retroactive(shop: Shop, stay_on_top: Bool) {
  expect refusal_of(shop, [:set_stay_on_top("sale", stay_on_top)]) == :retroactive("sale")
}

test "a sale that has begun can be kept going over a new price list" {
  var shop = shop_at(day(12), [sale()])
  shop.book(list())
  shop.set_stay_on_top("sale", true)

  var restored = restarted(shop, problems)
  expect changes(restored) == [(15, 80, 96, "list"), (20, 96, 120, "sale")]
  expect restored.advance(day(20)) == shop.upcoming()
}

test "a running sale can be switched until the very moment that the price list starts" {
  (booked, wanted, stay_on_top) =
    each((sale(), on_top(sale()), true), (on_top(sale()), sale(), false))

  var shop = shop_at(each(day(10), day(15) - 1us), [booked, list()])
  shop.set_stay_on_top("sale", stay_on_top)
  expect shop.bookings() == [wanted, list()]
  expect_retroactive(shop_at(day(each(15, 17)), [booked, list()]), stay_on_top)
}

test "a switch is refused if only the past would change, however briefly" {
  flash = Edit { ..set("flash", :price, 90, 12), end: day(12) + 1us }
  expect_retroactive(shop_at(day(14), [sale(), flash]), true)
  expect_retroactive(shop_at(day(14), [sale(), set("opening", :price, 90, 10, 11)]), true)
}

test "a switch is refused if any of its fields would have had another value" {
  both = Edit { ..sale(), adjusts: Adjustments.of([(:price, :scale(80)), (:stock, :add(-1))]) }
  expect_retroactive(shop_at(day(14), [both, set("recount", :stock, 5, 12)]), true)
}

test "a switch that reorders past edits is accepted just if their values stay the same" {
  var shop = shop_at(day(14), [voucher(), adjust("coupon", :price, :add(-5), 12)])
  shop.set_stay_on_top("voucher", true)
  expect values(shop, :price, [10, 12, 14]) == [90, 85, 85]
  expect_retroactive(shop_at(day(14), [sale(), voucher()]), true)
}

test "each switch in a call has to keep the past in its turn" {
  var shop = shop_at(day(12), [sale(), voucher(), list()])
  expect shop.amend([
    :set_stay_on_top("sale", true),
    :set_stay_on_top("voucher", true),
  ]) fails :retroactive("sale")

  shop.amend([:set_stay_on_top("voucher", true), :set_stay_on_top("sale", true)])
  expect values(shop, :price, [10, 12, 15]) == [70, 70, 86]
}

test "once a booking has started, switching it off is no clash" {
  var shop = shop_at(day(10), [special(), on_top(sale())])
  shop.set_stay_on_top("sale", false)
  expect restarted(shop, problems).bookings() == [special(), sale()]
    and values(shop, :price, [10]) == [60]

  // In this order the fixed value would have covered it.
  expect_retroactive(shop_at(day(10), [on_top(sale()), special()]), false)
}

test "a switch that alters nothing is accepted until the booking ends" {
  var shop = shop_at(day(17), [sale(), list()])
  before = shop.snapshot()
  shop.amend([:set_stay_on_top("sale", false), :set_stay_on_top("list", true)])
  expect shop.snapshot() == before

  ended = each(sale(), on_top(sale()), set("sale", :price, 80, 10, 20))
  expect_retroactive(shop_at(day(each(20, 25)), [ended]), each(true, false))
}

test "a running sale's switch is refused if it would sell at a loss later" {
  var shop = shop_at(day(12), [sale(), list(60)])
  expect shop.set_stay_on_top("sale", true) fails :conflicts([loss(15, ["list"])])
}
