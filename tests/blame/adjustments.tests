// Which bookings a conflict names when adjustments have a part in it.
import ../calls { booked }
import ../shop {
  Conflict, Edit, Field, Shop, adjust, day, loss, on_top, record, sale, set, shop_with,
}

fn conflicts(kept: [Edit], added: [Edit]) -> List<Conflict> {
  shop_with(kept).conflicts(booked(added))
}

fn oversold(on: Int, bookings: List<Text>) -> Conflict {
  Conflict { at: day(on), reason: :invalid("oversold"), bookings }
}

fn stock(name: Str, amount: Int, start: Int, end: Int? = none) -> Edit {
  adjust(name, :stock, :add(amount), start, end)
}

test "each loan that a shortage needs is named" {
  loans = [stock("loan a", -4, 10, 20), stock("loan b", -4, 15, 25)]
  expect conflicts(loans, [stock("loan c", -4, 17, 19)])
    == [oversold(17, ["loan c", "loan a", "loan b"])]
}

test "a price list beneath a sale is named" {
  list = set("list", :price, 80, 5)
  expect conflicts([list, each(sale(), on_top(sale()))], [set("roaster", :cost, 70, 15)])
    == [loss(15, ["roaster", "list", "sale"])]
}

test "a covered adjustment isn't named, and nor is one that helps" {
  kept = [sale(), set("list", :price, 60, 12), adjust("rise", :price, :add(5), 13)]
  expect conflicts(kept, [set("roaster", :cost, 70, 15)]) == [loss(15, ["roaster", "list"])]
}

test "loans that start together are all named if any two would run the stock out" {
  added = [stock("delivery", 1, 5), stock("a", -6, 5), stock("b", -6, 5), stock("c", -6, 5)]
  expect conflicts([], added) == [oversold(5, ["a", "b", "c"])]
}

test "of adjustments that end together, only those whose end does harm are named" {
  kept = [stock("a", 10, 1, 9), stock("b", 10, 2, 9), stock("loan", -1, 3, 9)]
  expect conflicts(kept, [stock("order", -25, 4)]) == [oversold(9, ["a", "b"])]
}

test "a loan that only deepens a shortage isn't named for starting or for ending" {
  expect conflicts([stock("small", -1, 12, 14)], [stock("large", -12, 10, 30)])
    == [oversold(10, ["large"])]
}

test "a start or an end that would cause a lasting problem alone is named" {
  kept = [stock("borrowed", 20, 1, 14), stock("order", -15, 2, 20), stock("loan", -16, 12, 13)]
  expect conflicts([], kept + [stock("large", -50, 10, 30)])
      .filter(conflict => conflict.at > day(10))
    == [oversold(12, ["loan"]), oversold(14, ["borrowed"])]
}

test "a price list is judged alone with what stays on top of it" {
  roaster = set("roaster", :cost, 200, each(12, 15), 18)
  named = conflicts([on_top(sale())], [roaster, set("list", :price, 60, 15, 17)])
  expect named.flat_map(conflict => conflict.bookings).has("list")

  tax = on_top(adjust("tax", :price, :add(20), 10))
  expect conflicts([tax, set("list", :price, 45, 15)], [roaster]).map(conflict => conflict.bookings)
    == [["roaster"]]
}

test "the end of a fixed value is judged with the adjustments that were over it" {
  kept = [set("count", :stock, 30, 1, 9), stock("order", -20, 2, 12)]
  expect conflicts([], kept + [set("giveaway", :price, 0, 9)]).has(oversold(9, ["count"]))
}

fn shortfall(record: Map<Field, Int>) -> List<Text> {
  if record[:stock] < 0 { ["oversold by {-record[:stock]}"] } else { [] }
}

test "a delivery that eases a shortage is only named if that changes the problem's words" {
  (delivery, order) = (stock("delivery", 1, 7), stock("order", -13, 5))
  expect shop_with([delivery]).book(order) fails :conflicts([oversold(5, ["order"])])

  var shop = Shop.new(record(), day(0), shortfall)
  shop.book(delivery)
  expect shop.book(order) fails :conflicts([
    Conflict { at: day(5), reason: :invalid("oversold by 3"), bookings: ["order"] },
    Conflict { at: day(7), reason: :invalid("oversold by 2"), bookings: ["delivery"] },
  ])
}
