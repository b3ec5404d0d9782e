import ./shop { Edit, day, new_shop, prices, record, set }

// Books two edits in each order, since the order of booking mustn't matter.
fn prices_with(a: Edit, b: Edit) -> List<Int> {
  var shop = new_shop()
  for booking in each([a, b], [b, a]) { shop.book(booking) }
  prices(shop)
}

test "an edit is in force at its start, and not at its end" {
  var shop = new_shop()
  shop.book(set("sale", :price, 80, 2, 4))
  expect shop.preview(day(2) - 1us) == record()
  expect shop.preview(day(2)) == record(price: 80)
  expect shop.preview(day(4) - 1us) == record(price: 80)
  expect shop.preview(day(4)) == record()
}

test "a sale ends at the price that was set before it began" {
  expect prices_with(set("rise", :price, 120, 1), set("sale", :price, 80, 2, 4))
    == [100, 120, 80, 80, 120, 120, 120]
}

test "the end of a sale doesn't undo a rise that came during it" {
  expect prices_with(set("sale", :price, 80, 1, 5), set("rise", :price, 120, 3))
    == [100, 80, 80, 120, 120, 120, 120]
}

test "an edit inside another goes back to the outer one" {
  expect prices_with(set("sale", :price, 80, 1, 5), set("flash", :price, 60, 2, 3))
    == [100, 80, 60, 80, 80, 100, 100]
}

test "an edit that ended while it was covered doesn't come back" {
  expect prices_with(set("sale", :price, 80, 1, 3), set("flash", :price, 60, 2, 5))
    == [100, 80, 60, 60, 60, 100, 100]
}

test "of two edits that start together, the shorter comes first" {
  expect prices_with(set("rise", :price, 120, 1), set("sale", :price, 80, 1, 3))
    == [100, 80, 80, 120, 120, 120, 120]

  expect prices_with(set("sale", :price, 80, 1, 4), set("flash", :price, 60, 1, 2))
    == [100, 60, 80, 80, 100, 100, 100]
}

test "the first and last moments can be previewed" {
  first = Moment.checked_from_micros(-(1 << 59)) else panic("it's in range")
  last = Moment.checked_from_micros(1 << 59) else panic("it's in range")
  var shop = new_shop()
  shop.book(Edit { ..set("rise", :price, 120, 1), start: last })
  expect shop.preview(first) == record() and shop.preview(last) == record(price: 120)
}
