import ./shop { Edit, Shop, day, if_price, loss, new_shop, price_unmet, prices, set }

fn shop_with_two_rises() -> Shop {
  var shop = new_shop()
  shop.book(set("first rise", :price, 110, 2))
  shop.book(if_price(110, set("second rise", :price, 120, 4)))
  shop
}

test "a canceled booking leaves no trace, and frees its name" {
  var shop = new_shop()
  shop.book(set("sale", :price, 80, 2, 4))
  shop.cancel("sale")
  expect shop.upcoming().is_empty()
  expect shop.cancel("sale") fails :unknown_booking("sale")
  shop.book(set("sale", :price, 70, 2, 4))
}

test "a booking that others rely on can't be canceled without them" {
  var shop = shop_with_two_rises()
  shop.book(set("new supplier", :cost, 115, 5))
  expect shop.conflicts([:cancel("first rise")])
    == [price_unmet(4, 110, "second rise"), loss(5, ["new supplier"])]

  expect shop.would_spoil([:cancel("first rise")]) == ["second rise", "new supplier"]
  expect shop.would_spoil([:cancel("new supplier")]).is_empty()
  expect shop.cancel("first rise") fails :conflicts(_)
  shop.amend([:cancel("first rise"), :cancel("second rise"), :cancel("new supplier")])
  expect shop.bookings().is_empty()
}

test "a booking that would be spoiled twice over is named once" {
  var shop = new_shop()
  shop.book(set("rebate", :cost, 20, 1, 6))
  shop.book(Edit {
    ..set("sale", :price, 30, 2, 3),
    only_if: [:equals(:cost, 20), :differs(:cost, 50)],
  })

  shop.book(set("clearance", :price, 25, 4, 5))
  expect shop.conflicts([:cancel("rebate")]).map(conflict => conflict.bookings)
    == [["sale"], ["sale"], ["clearance"]]

  expect shop.would_spoil([:cancel("rebate")]) == ["sale", "clearance"]
}

test "a booking that others rely on can be replaced in one step" {
  var shop = shop_with_two_rises()
  shop.amend([:cancel("first rise"), :book(set("first rise", :price, 110, 3))])
  expect prices(shop) == [100, 100, 100, 110, 120, 120, 120]
}

test "if one amendment is refused, none is made" {
  var shop = shop_with_two_rises()
  expect shop.amend([:cancel("second rise"), :cancel("third rise")]) fails :unknown_booking(_)
  expect shop.bookings() == shop_with_two_rises().bookings()
}

test "a booking that has started can't be canceled" {
  var shop = new_shop()
  shop.book(set("sale", :price, 80, 2, 4))
  _ = shop.advance(day(each(2, 3, 4, 5)))
  expect shop.cancel("sale") fails :retroactive("sale")
}

test "a sale that's running can be cut short or extended, but only in the future" {
  var shop = new_shop()
  shop.book(set("sale", :price, 80, 1, 4))
  _ = shop.advance(day(2))
  expect shop.move_end("sale", day(2)) fails :retroactive("sale")
  shop.move_end("sale", none)
  expect prices(shop) == [100, 80, 80, 80, 80, 80, 80]
  shop.move_end("sale", day(3))
  expect prices(shop) == [100, 80, 80, 100, 100, 100, 100]
  _ = shop.advance(day(3))
  expect shop.move_end("sale", day(6)) fails :retroactive("sale")
}

test "moving an end is judged like any other amendment" {
  var shop = shop_with_two_rises()
  _ = shop.advance(day(each(1, 2)))
  expect shop.would_spoil([:move_end("first rise", day(3))]) == ["second rise"]
  expect shop.move_end("second rise", day(4)) fails :ends_too_soon("second rise")
}

test "extending one of two edits that started together doesn't swap them in the past" {
  var shop = new_shop()
  shop.book(set("sale", :price, 80, 1, 4))
  shop.book(set("flash", :price, 60, 1, 3))
  var not_started = copy shop
  not_started.move_end("flash", day(5))
  expect prices(not_started) == [100, 80, 80, 80, 60, 100, 100]

  _ = shop.advance(day(2))
  shop.move_end("flash", day(5))
  expect prices(shop) == [100, 60, 60, 60, 60, 100, 100]
}

test "each amendment has to be well formed in its turn, even if the outcome would be" {
  var shop = new_shop()
  shop.book(set("sale", :price, 80, 1, 4))
  shop.book(set("flash", :price, 60, 1, 3))
  expect shop.amend([:move_end("sale", day(3)), :move_end("flash", day(4))]) fails :clash(
    "sale",
    "flash",
    :price,
  )

  shop.amend([:cancel("flash"), :move_end("sale", day(3)), :book(set("flash", :price, 60, 1, 4))])
  expect prices(shop) == [100, 80, 80, 60, 100, 100, 100]
}
