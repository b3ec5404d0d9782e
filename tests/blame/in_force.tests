// Which of the bookings that are already in force a conflict names, when its problem comes on.
import bookahead { Booking, Schedule }
import ../calls { conflicts_of, refusal_of, restoring }
import ../shop {
  Conflict, Edit, Request, Shop, day, fixed_sale, loss, new_shop, problems, record, roaster,
  saved_on, set, shop_with,
}

// Every way of asking has to give this one conflict.
fn expect_loss(shop: Shop, amendments: [Request], on: Int, names: List<Text>) {
  expect refusal_of(shop, amendments) == :conflicts([loss(on, names)])
  expect shop.would_spoil(amendments) == names
}

test "a sale that a dearer supplier spoils midway is named, and no bystander" {
  var shop = shop_with([fixed_sale(), set("delivery", :stock, 20, 12)])
  _ = shop.advance(day(each(0, 10, 12)))
  expect_loss(shop, [:book(roaster(15))], 15, ["roaster", "sale"])
}

test "a new booking isn't named for being in force" {
  expect_loss(shop_with([fixed_sale()]), [:book(roaster(5))], 10, ["sale"])
}

test "a sale is named if a cancellation spoils it midway" {
  shop = shop_with([
    set("contract", :cost, 30, 5, 15),
    set("renewal", :cost, 30, 15, 25),
    set("sale", :price, 40, 10, 20),
  ])

  expect_loss(shop, [:cancel("renewal")], 15, ["contract", "sale"])
}

test "a sale is named if a moved end spoils it midway" {
  shop = shop_with([set("rebate", :cost, 30, 5, 30), set("sale", :price, 40, 10, 20)])
  expect_loss(shop, [:move_end("rebate", day(15))], 15, ["rebate", "sale"])
}

test "a sale is named if it's below cost when it's uncovered" {
  shop = shop_with([set("sale", :price, 60, 10, 30), set("peak", :price, 120, 12, 20)])
  expect_loss(shop, [:book(roaster(15))], 20, ["peak", "sale"])
}

test "a permanent booking is named, and one whose end is being moved isn't" {
  shop = shop_with([fixed_sale(), roaster(25)])
  expect_loss(shop, [:move_end("sale", day(30))], 25, ["roaster"])
  expect_loss(shop, [:book(set("summer", :price, 65, 40, 50))], 40, ["summer", "roaster"])
}

test "a sale isn't named if the loss would be there without it" {
  expect_loss(shop_with([fixed_sale()]), [:book(set("roaster", :cost, 110, 15))], 15, ["roaster"])
}

test "a booking that's in force when a problem comes on is named, even if it started covered" {
  var shop = new_shop()
  shop.book(set("long sale", :price, 60, 1, 6))
  shop.book(set("peak", :price, 120, 1, 3))
  expect conflicts_of(shop, set("new supplier", :cost, 70, 1)) == [loss(3, ["peak", "long sale"])]
}

fn staffing_problems(posts: Map<Text, Int>) -> List<Text> {
  if posts.count((_, staffed) => staffed == 1) < 2 { ["understaffed"] } else { [] }
}

fn leave(post: Text, start: Int, end: Int) -> Booking<Text, Int> {
  Booking {
    name: "leave {post}",
    start: day(start),
    end: day(end),
    sets: Map.of_pairs([(post, 0)]),
  }
}

test "those in force are named last, in the order of the bookings" {
  posts: Map<Text, Int> = Map.of_pairs([("a", 1), ("b", 1), ("c", 1), ("d", 1)])
  var rota = Schedule<Text, Int>.new(posts, day(0), staffing_problems)
  (first, second) = each(("a", "b"), ("b", "a"))
  rota.book(leave(second, 12, 22))
  rota.book(leave(first, 10, 20))
  expect rota.conflicts([:book(leave("c", 15, 18))]) == [
    bookahead.Conflict<Text, Int> {
      at: day(15),
      reason: :invalid("understaffed"),
      bookings: ["leave c", "leave {first}", "leave {second}"],
    },
  ]
}

test "without a booking, its field has the value from the one under it that's still in force" {
  cut = set("cut", :price, 60, 10, each(some(20), none))
  lasting = shop_with([set("old price", :price, 65, 5), cut])
  expect_loss(lasting, [:book(roaster(15))], 15, ["roaster"])

  ended = shop_with([set("old price", :price, 65, 5, 15), cut])
  expect_loss(ended, [:book(roaster(15))], 15, ["roaster", "cut"])
}

test "a booking's edits are taken away together" {
  mistake = Edit { name: "mistake", start: day(10), sets: record(price: 40, cost: 110) }
  cover = Edit { name: "cover", start: day(10), end: day(15), sets: record() }
  expect restoring(saved_on(0, [mistake, cover]), problems) == [loss(15, ["cover", "mistake"])]
}

test "a booking that can't start isn't named for being in force, and hides no other" {
  start = each(8, 12)
  offer = Edit { ..set("offer", :price, 55, start, 18), only_if: [:equals(:stock, 10)] }
  unmet = Conflict { at: day(start), reason: :unmet(:equals(:stock, 10)), bookings: ["offer"] }
  shop = shop_with([fixed_sale(), offer])
  expect shop.conflicts([:book(set("delivery", :stock, 20, 5)), :book(roaster(15))])
    == [unmet, loss(15, ["roaster", "sale"])]
}

test "a booking that the call books again or gives an end isn't named for being in force" {
  shop = shop_with([fixed_sale()])
  expect_loss(shop, [:cancel("sale"), :book(fixed_sale()), :book(roaster(15))], 15, ["roaster"])
  expect_loss(shop, [:book(roaster(15)), :move_end("sale", day(each(18, 20)))], 15, ["roaster"])
}
