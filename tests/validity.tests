// The record has to be valid at every moment to come. Whom a conflict names is tested in blame/.
import ./calls { conflicts_of }
import ./shop { Conflict, Edit, Field, Shop, day, loss, new_shop, problems, record, set }

test "a schedule can't begin with an invalid record" {
  expect Shop.new(record(price: 1), day(0), problems) fails :conflicts([Conflict { .. }])
}

test "a booking that's fine at first is refused if it spoils a later one" {
  var shop = new_shop()
  shop.book(set("sale", :price, 60, 5, 6))
  expect conflicts_of(shop, set("new supplier", :cost, 70, 1)) == [loss(5, ["sale"])]
  shop.book(set("stopgap supplier", :cost, 70, 1, 5))
}

test "the record has to be valid when a temporary edit ends" {
  var shop = new_shop()
  shop.book(set("rebate", :cost, 20, 1, 4))
  expect conflicts_of(shop, set("sale", :price, 30, 2, 5)) == [loss(4, ["rebate"])]
}

test "edits at the same moment are checked together" {
  var shop = new_shop()
  shop.book(set("rebate", :cost, 20, 1, 4))
  shop.book(set("sale", :price, 30, 1, 4))
  sets = Map.of_pairs([(Field.cost, 200), (Field.price, 300)])
  shop.book(Edit { name: "luxury", start: day(4), sets })
  expect shop.preview(day(4)) == record(price: 300, cost: 200)
}

test "one problem doesn't hide another" {
  var shop = new_shop()
  shop.book(set("sale", :price, 60, 2))
  sets = Map.of_pairs([(Field.cost, 70), (Field.stock, -1)])
  oversold = Conflict { at: day(1), reason: :invalid("oversold"), bookings: ["mistake"] }
  expect conflicts_of(shop, Edit { name: "mistake", start: day(1), sets })
    == [oversold, loss(2, ["sale"])]
}

fn problems_twice(record: Map<Field, Int>) -> List<Text> { problems(record) + problems(record) }

test "a problem that the check lists twice is one conflict" {
  shop = Shop.new(record(), day(0), problems_twice)
  expect shop.conflicts([:book(set("giveaway", :price, 0, 1))]) == [loss(1, ["giveaway"])]
  expect Shop.new(record(price: 0), day(0), problems_twice) fails :conflicts([_])
}
