import bookahead { Boundary, Change, ClockWentBack }
import ./shop { Edit, Field, day, new_shop, record, set }

fn price_change(from: Int, to: Int, booking: Str) -> Change<Field, Int> {
  Change { field: :price, from, to, booking }
}

test "a sale that came and went between two advances is still reported" {
  var shop = new_shop()
  shop.book(set("sale", :price, 80, 2, 4))
  expect shop.advance(day(9)) == [
    Boundary {
      at: day(2),
      started: ["sale"],
      ended: [],
      changes: [price_change(100, 80, "sale")],
      record: record(price: 80),
    },
    Boundary {
      at: day(4),
      started: [],
      ended: ["sale"],
      changes: [price_change(80, 100, "sale")],
      record: record(),
    },
  ]
}

test "a boundary is reported once, as soon as the clock reaches it" {
  var shop = new_shop()
  shop.book(set("sale", :price, 80, 2, 4))
  planned = shop.upcoming()
  expect shop.advance(day(2) - 1us).is_empty()
  expect shop.advance(day(2)) == planned[..1]
  expect shop.advance(day(2)).is_empty()
  expect shop.current() == record(price: 80) and shop.upcoming() == planned[1..]
}

test "one sale that follows another is a single change" {
  var shop = new_shop()
  shop.book(set("sale", :price, 80, 1, 3))
  shop.book(set("clearance", :price, 60, 3, 5))
  expect shop.upcoming()[1].changes == [price_change(80, 60, "clearance")]
}

test "the end of a covered edit is a boundary with no changes" {
  var shop = new_shop()
  shop.book(set("sale", :price, 80, 1, 3))
  shop.book(set("rise", :price, 120, 2))
  boundary = shop.upcoming()[2]
  expect boundary.ended == ["sale"] and boundary.changes.is_empty()
}

test "changes come in the order of the record's fields" {
  var shop = new_shop()
  sets = Map.of_pairs([(Field.stock, 0), (Field.cost, 50), (Field.price, 90)])
  shop.book(Edit { name: "all", start: day(1), sets })
  expect shop.advance(day(1))[0].changes.map(change => change.field) == [:price, :stock]
}

test "the clock doesn't go back, and the past can still be seen" {
  var shop = new_shop()
  shop.book(set("sale", :price, 80, 2, 4))
  _ = shop.advance(day(5))
  expect shop.advance(day(3)) fails ClockWentBack { now: day(5), to: day(3) }
  expect shop.book(set("late", :price, 1, 5)) fails :retroactive("late")
  expect shop.now == day(5) and shop.preview(day(3)) == record(price: 80)
}

test "a booking that edits nothing still makes boundaries, and its precondition needn't last" {
  var shop = new_shop()
  shop.book(Edit { name: "flyer", start: day(3), end: day(9), only_if: [:equals(:stock, 10)] })
  shop.book(set("count", :stock, 5, 4))
  counted = Change<Field, Int> { field: :stock, from: 10, to: 5, booking: "count" }
  expect shop.upcoming() == [
    Boundary { at: day(3), started: ["flyer"], ended: [], changes: [], record: record() },
    Boundary {
      at: day(4),
      started: ["count"],
      ended: [],
      changes: [counted],
      record: record(stock: 5),
    },
    Boundary { at: day(9), started: [], ended: ["flyer"], changes: [], record: record(stock: 5) },
  ]
}
