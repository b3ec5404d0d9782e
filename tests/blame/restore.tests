// Whom a refused snapshot names, and what's listed if its record is invalid at the present.
import ../calls { booked, restoring }
import ../shop {
  Conflict, Edit, Field, Saved, Shop, day, fixed_sale, loss, problems, record, roaster, saved_on,
  set,
}

test "restoring may name any booking in force" {
  expect restoring(saved_on(each(0, 12), [fixed_sale(), roaster(15)]), problems)
    == [loss(15, ["roaster", "sale"])]
  expect restoring(saved_on(each(0, 7), [roaster(5), fixed_sale()]), problems)
    == [loss(10, ["sale", "roaster"])]
}

test "the conflict for a problem at the present names nobody" {
  expect restoring(saved_on(15, [fixed_sale(), roaster(15)]), problems) == [loss(15, [])]
}

fn usual(record: Map<Field, Int>) -> List<Text> {
  if record[:stock] < 0 { ["oversold"] } else { [] }
}

fn stricter(record: Map<Field, Int>) -> List<Text> {
  var found = List<Text>()
  if record[:price] <= 2 * record[:cost] { found.push("thin margin") }
  if record[:stock] < 5 { found.push("low stock") }
  found
}

fn snapshot_of(bookings: [Edit]) -> Saved {
  var shop = Shop.new(record(), day(0), usual)
  shop.amend(booked(bookings))
  shop.snapshot()
}

fn thin(on: Int, bookings: List<Text>) -> Conflict {
  Conflict { at: day(on), reason: :invalid("thin margin"), bookings }
}

test "a later problem is listed along with one at the present" {
  expect restoring(snapshot_of([set("order", :stock, 2, 5)]), stricter)
    == [thin(0, []), Conflict { at: day(5), reason: :invalid("low stock"), bookings: ["order"] }]
}

test "a problem at the present is new if it goes and comes back, and preconditions are tested" {
  var snapshot = snapshot_of([
    set("supplier", :cost, 55, 2),
    set("list", :price, 120, 4, 8),
    Edit { name: "flyer", start: day(9), only_if: [:equals(:stock, 10)] },
  ])

  snapshot.initial[:stock] = 9
  unmet = Conflict { at: day(9), reason: :unmet(:equals(:stock, 10)), bookings: ["flyer"] }
  expect restoring(snapshot, stricter) == [thin(0, []), thin(8, ["list"]), unmet]
}

test "a problem at the present is listed again for a booking that keeps it there" {
  snapshot = snapshot_of([set("list", :price, 120, 4), set("supplier", :cost, 70, 4)])
  expect restoring(snapshot, stricter) == [thin(0, []), thin(4, ["supplier"])]
}
