import bookahead { Booking, Precondition, Schedule }
import ./calls { conflicts_of }
import ./shop { Field, StockOf, day, if_price, new_shop, price_unmet, problems, record, set }

test "a precondition is about the record at the booking's start, and not today's" {
  var shop = new_shop()
  shop.book(set("rise", :price, 120, 1))
  sale = set("sale", :price, 80, 2)
  expect conflicts_of(shop, if_price(100, sale)) == [price_unmet(2, 100, "sale")]
  shop.book(if_price(120, sale))
}

test "an earlier edit is refused if it breaks a precondition, and so is told of the whole chain" {
  var shop = new_shop()
  shop.book(if_price(100, set("first rise", :price, 110, 3)))
  shop.book(if_price(110, set("second rise", :price, 120, 5)))
  expect conflicts_of(shop, set("cut", :price, 90, 1))
    == [price_unmet(3, 100, "first rise"), price_unmet(5, 110, "second rise")]
}

test "an edit that ends at a booking's start is gone by then" {
  var shop = new_shop()
  shop.book(if_price(100, set("rise", :price, 110, 3)))
  shop.book(set("sale", :price, 80, 1, 3))
  expect conflicts_of(shop, set("longer", :price, 70, 2, 4)) == [price_unmet(3, 100, "rise")]
}

test "bookings that start together don't see each other" {
  var shop = new_shop()
  shop.book(set("rise", :price, 110, 3))
  delivery = set("delivery", :stock, 20, 3)
  expect conflicts_of(shop, if_price(110, delivery)) == [price_unmet(3, 110, "delivery")]
  shop.book(if_price(100, delivery))
}

test "no comparison holds of a missing field" {
  settings = Map<Text, Int>.of_pairs([("limit", 1)])
  expect Precondition<Text, Int>.differs("limit", 2).holds(settings)
  expect not Precondition<Text, Int>.differs("limit", 1).holds(settings)
  expect not Precondition<Text, Int>.differs("limt", 2).holds(settings)
  expect not Precondition<Text, Int>.equals("limt", 1).holds(settings)
}

test "a caller can have preconditions of its own" {
  var shop = Schedule<Field, Int, StockOf>.new(record(), day(0), problems)
  sale = Booking<Field, Int, StockOf> {
    name: "sale",
    start: day(2),
    sets: Map.of_pairs([(:price, 80)]),
    only_if: [:custom(StockOf { at_least: 20 })],
  }

  expect shop.book(sale) fails :conflicts([_])
  shop.book(Booking { name: "delivery", start: day(1), sets: Map.of_pairs([(:stock, 20)]) })
  shop.book(sale)
}
