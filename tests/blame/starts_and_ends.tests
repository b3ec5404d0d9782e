// Which of the bookings that start or end at a conflict it names, when they set fixed values.
import ../calls { conflicts_of }
import ../shop { Edit, Field, day, if_price, loss, new_shop, price_unmet, set }

test "every spoiled booking is named, and no bystander" {
  var shop = new_shop()
  shop.book(set("spring sale", :price, 60, 2, 4))
  shop.book(set("delivery", :stock, 20, 2))
  shop.book(set("stocktake", :stock, 19, 3))
  shop.book(set("autumn sale", :price, 65, 5, 6))
  expect conflicts_of(shop, set("new supplier", :cost, 70, 1))
    == [loss(2, ["spring sale"]), loss(5, ["autumn sale"])]
}

test "a booking is named even if the one before it has the same problem" {
  var shop = new_shop()
  shop.book(set("sale", :price, 60, 2, 4))
  shop.book(set("clearance", :price, 55, 4, 6))
  expect conflicts_of(shop, set("new supplier", :cost, 70, 1))
    == [loss(2, ["sale"]), loss(4, ["clearance"])]
}

test "a booking is named once, even if any of its edits would cause the problem" {
  sets = Map.of_pairs([(Field.cost, 200), (Field.price, 10)])
  expect conflicts_of(new_shop(), Edit { name: "swap", start: day(1), sets }) == [loss(1, ["swap"])]
}

test "bookings that only bring a problem on together are all named" {
  var shop = new_shop()
  shop.book(set("sale", :price, 60, 2, 4))
  shop.book(set("delivery", :stock, 20, 2))
  expect conflicts_of(shop, set("new supplier", :cost, 70, 2))
    == [loss(2, ["sale", "new supplier"])]
}

test "a problem that goes and comes back is blamed afresh" {
  var shop = new_shop()
  shop.book(set("peak", :price, 120, 2, 4))

  // The price of 100 that comes back on day 4 was harmless before day 1.
  expect conflicts_of(shop, set("new supplier", :cost, 110, 1))
    == [loss(1, ["new supplier"]), loss(4, ["peak"])]
}

test "a booking that can't start isn't blamed for what happens at its start" {
  var shop = new_shop()
  shop.book(set("giveaway", :price, 50, 2))
  shop.book(if_price(100, set("sale", :price, 80, 2, 4)))
  sets = Map.of_pairs([(Field.price, 110), (Field.cost, 60)])
  expect conflicts_of(shop, Edit { name: "inflation", start: day(1), sets })
    == [price_unmet(2, 100, "sale"), loss(2, ["giveaway"])]
}

test "a booking that can't start isn't blamed for what happens at its end" {
  var shop = new_shop()
  shop.book(if_price(100, set("sale", :price, 80, 2, 4)))
  peak = set("peak", :price, 120, 1, 4)
  expect shop.conflicts([:book(peak), :book(set("new supplier", :cost, 110, 3))])
    == [price_unmet(2, 100, "sale"), loss(4, ["peak"])]
}

test "bookings that would each bring a problem on are all named" {
  sale = set("sale", :price, 10, 1)
  expect new_shop().conflicts([:book(sale), :book(set("new supplier", :cost, 200, 1))])
    == [loss(1, ["sale", "new supplier"])]
}

test "a bystander isn't named beside a booking that keeps a problem going" {
  var shop = new_shop()
  shop.book(set("sale", :price, 60, 2, 4))
  shop.book(set("clearance", :price, 55, 4, 6))
  shop.book(set("delivery", :stock, 20, 4))
  expect conflicts_of(shop, set("new supplier", :cost, 70, 1))
    == [loss(2, ["sale"]), loss(4, ["clearance"])]
}

test "a booking is named even if it sets the value that was there already" {
  var shop = new_shop()
  shop.book(set("first week", :price, 60, 2, 4))
  shop.book(set("second week", :price, 60, 4, 6))
  expect conflicts_of(shop, set("new supplier", :cost, 70, 1))
    == [loss(2, ["first week"]), loss(4, ["second week"])]

  expect conflicts_of(shop, set("new supplier", :cost, 70, 4))
    == [loss(4, ["second week", "new supplier"])]
}

test "a booking is named if the problem would have ended without it" {
  var shop = new_shop()
  shop.book(set("sale", :price, 60, 1, 4))
  shop.book(set("clearance", :price, 55, 4, 6))
  expect conflicts_of(shop, set("new supplier", :cost, 70, 2))
    == [loss(2, ["new supplier", "sale"]), loss(4, ["clearance"])]
}

test "a booking is named if its edits together would cause a problem that's already there" {
  var shop = new_shop()
  shop.book(set("sale", :price, 60, 2))
  sets = Map.of_pairs([(Field.price, 80), (Field.cost, 90)])
  cheap_line = Edit { name: "cheap line", start: day(4), sets }
  expect shop.conflicts([:book(set("new supplier", :cost, 70, 1)), :book(cheap_line)])
    == [loss(2, ["sale"]), loss(4, ["cheap line"])]
}

test "a bystander isn't named when no single edit is needed for the problem" {
  var shop = new_shop()
  shop.book(set("delivery", :stock, 20, 1))
  sets = Map.of_pairs([(Field.cost, 200), (Field.price, 10)])
  expect conflicts_of(shop, Edit { name: "swap", start: day(1), sets }) == [loss(1, ["swap"])]

  sale = set("sale", :price, 10, 1)
  expect shop.conflicts([:book(sale), :book(set("new supplier", :cost, 200, 1))])
    == [loss(1, ["sale", "new supplier"])]
}

test "a booking that takes over from a better one is named, though it's better than none" {
  var shop = new_shop()
  shop.book(set("peak", :price, 120, 1, 3))
  shop.book(set("rise", :price, 105, 3))
  expect conflicts_of(shop, set("new supplier", :cost, 110, 3))
    == [loss(3, ["rise", "new supplier"])]
}

test "a booking is named even if a shorter one starts on top of it" {
  var shop = new_shop()
  shop.book(set("long sale", :price, 60, 2, 6))
  shop.book(set("opening offer", :price, 55, 2, 3))
  expect shop.would_spoil([:book(set("new supplier", :cost, 70, 1))])
    == ["opening offer", "long sale"]
}

test "a booking is named even if it ends under another that ends with it" {
  var shop = new_shop()
  shop.book(set("rebate", :cost, 20, 1, 6))
  shop.book(set("extra rebate", :cost, 15, 2, 4))
  shop.book(set("sale", :price, 30, 2, 5))
  expect shop.conflicts([:move_end("rebate", day(4))])
    == [loss(4, ["extra rebate", "rebate", "sale"])]
}

test "a booking that only deepens a problem isn't named" {
  var shop = new_shop()
  shop.book(set("long sale", :price, 60, 1, 6))
  shop.book(set("clearance", :price, 55, 4, 5))
  expect conflicts_of(shop, set("new supplier", :cost, 70, 2))
    == [loss(2, ["new supplier", "long sale"])]
}
