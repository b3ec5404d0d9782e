import bookahead { Adjustment, Adjustments, Arithmetic, Booking, NoCustom, Schedule, Snapshot }
import json { Json }
import ./calls { restarted }
import ./shop {
  Edit, Field, Saved, Shop, day, if_price, new_shop, on_top, prices, problems, record, sale, set,
  shop_with, values,
}

test "a restored schedule carries on where it left off" {
  var shop = new_shop()
  shop.book(set("sale", :price, 80, 1, 3))
  shop.book(if_price(100, set("rise", :price, 120, 4)))
  _ = shop.advance(day(2))

  var restored = restarted(shop, problems)
  expect restored.snapshot() == shop.snapshot()
  expect restored.cancel("sale") fails :retroactive("sale")
  expect restored.advance(day(9)) == shop.advance(day(9))
}

test "a restored schedule has the same past, and the names in it stay taken" {
  var shop = new_shop()
  shop.book(set("sale", :price, 80, 1, 3))
  _ = shop.advance(day(each(3, 4)))

  var restored = restarted(shop, problems)
  expect prices(restored) == [100, 80, 80, 100, 100, 100, 100]
  expect restored.book(set("sale", :price, 70, 5)) fails :name_taken("sale")
}

test "a snapshot can be taken at the very moment that a booking starts or ends" {
  var shop = new_shop()
  shop.book(if_price(100, set("sale", :price, 80, 1, 3)))
  _ = shop.advance(day(each(1, 3)) + 1us * each(-1, 0, 1))

  restored = restarted(shop, problems)
  expect restored.now == shop.now and restored.bookings() == shop.bookings()
  expect restored.current() == shop.current() and restored.upcoming() == shop.upcoming()
}

test "edits that started together keep their order after an end was moved" {
  var shop = new_shop()
  shop.book(set("sale", :price, 80, 1, 4))
  shop.book(set("flash", :price, 60, 1, 3))
  _ = shop.advance(day(2))
  shop.move_end("flash", day(each(4, 5)))
  expect prices(restarted(shop, problems)) == prices(shop)
}

test "every time is saved exactly" (start: Moment) {
  if start <= day(0) { return }
  var shop = new_shop()
  shop.book(Edit { ..set("rise", :price, 120, 1), start })
  expect restarted(shop, problems).bookings()[0].start == start
}

fn needs_margin(record: Map<Field, Int>) -> List<Text> {
  if record[:price] < 2 * record[:cost] { ["sold at a loss"] } else { [] }
}

test "a snapshot that fails a stricter check is refused" {
  var shop = new_shop()
  shop.book(set("sale", :price, 80, 1, 3))
  expect Shop.restore(shop.snapshot(), needs_margin) fails :conflicts([_])
  _ = shop.advance(day(3))
  expect Shop.restore(shop.snapshot(), needs_margin) succeeds
}

test "a damaged snapshot is refused" {
  var snapshot = new_shop().snapshot()
  snapshot.now = day(each(0, 5))
  snapshot.bookings = [set("sale", :price, 80, 1, 3), set("sale", :price, 70, 2, 3)]
  expect Shop.restore(snapshot, problems) fails :name_taken("sale")
  snapshot.initial.swap_remove(:price)
  expect Shop.restore(snapshot, problems) fails :unknown_field("sale", :price)
}

test "a strict reading accepts a saved snapshot, and refuses a misspelled end" {
  var shop = new_shop()
  shop.book(if_price(100, set("sale", :price, 80, 1, 3)))
  saved = json.encode(shop.snapshot())
  expect json.decode_strict<Saved>(saved) == shop.snapshot()
  expect json.decode_strict<Saved>(saved.replace(`"end"`, `"ends"`)) fails _
  expect json.encode(json.decode_strict<Snapshot<Field, Int>>(saved)) == saved
  expect json.decode_strict<Snapshot<Field, Int>>(saved.replace(`"end"`, `"ends"`)) fails _
}

test "a snapshot whose bookings are out of order is put back in order" {
  var shop = new_shop()
  shop.book(set("sale", :price, 80, 1, 3))
  shop.book(set("rise", :price, 120, 2))
  shop.book(set("clearance", :price, 70, 4, 6))
  shop.book(set("flash", :price, 60, 4, 5))
  _ = shop.advance(day(each(0..4)))

  var snapshot = shop.snapshot()
  snapshot.bookings.reverse()
  expect Shop.restore(snapshot, problems).snapshot() == shop.snapshot()
}

test "a sale still stays on top after it has been saved" {
  var shop = shop_with([on_top(sale()), set("list", :price, 120, 15)])

  _ = shop.advance(day(16))
  var restored = restarted(shop, problems)
  expect restored.snapshot() == shop.snapshot()
  restored.move_end("sale", day(18))
  expect values(restored, :price, [12, 16, 17, 18]) == [80, 96, 96, 120]
}

test "a schedule that has no adjustments won't read a snapshot that has some" {
  saved = json.encode(shop_with([sale()]).snapshot())
  expect json.decode<Snapshot<Field, Int>>(saved) fails _
}

test "a snapshot is refused if a booking in it sets and adjusts one field" {
  both = Edit { ..sale(), sets: Map.of_pairs([(:price, 90)]) }
  snapshot = Saved { initial: record(), now: day(each(0, 15)), bookings: [both] }
  expect Shop.restore(snapshot, problems) fails :clash("sale", "sale", :price)
}

// This was written by the package before it had adjustments.
const older_snapshot = `{"initial":[["price",100],["cost",50],["stock",10]],"now":"1970-01-01T00:00:00.000Z","bookings":[{"name":"sale","start":"1970-01-02T00:00:00.000Z","end":"1970-01-04T00:00:00.000Z","sets":[["price",80]],"only_if":[]},{"name":"flyer","start":"1970-01-03T00:00:00.000Z","sets":[],"only_if":[{"equals":["price",80]}]}]}`

test "an older snapshot is read, and written again just as it was" {
  snapshot = json.decode_strict<Snapshot<Field, Int>>(older_snapshot)
  restored = Schedule.restore(snapshot, problems)
  expect List.filled_by(7, on => restored.preview(day(on))[:price])
    == [100, 80, 80, 100, 100, 100, 100]
  expect json.encode(snapshot) == older_snapshot
  expect json.encode(json.decode_strict<Saved>(older_snapshot)) == older_snapshot
  expect json.decode_strict<Snapshot<Field, Int>>(older_snapshot.replace(`"sets"`, `"set"`)) fails _
}

// Removes a saved booking's fixed values, misspells their key, or makes them null.
fn without_sets(saved: Str) -> Text {
  saved.replace(`"sets":[["price",120]],`, each("", `"set":[["price",120]],`, `"sets":null,`))
}

test "any reading refuses a saved booking that lacks its fixed values" {
  saved = json.encode(shop_with([set("list", :price, 120, 15)]).snapshot())
  expect json.decode<Saved>(saved) succeeds

  damaged = without_sets(saved)
  expect json.decode<Saved>(damaged) fails _
  expect json.decode_strict<Saved>(damaged) fails _
  expect json.decode<Snapshot<Field, Int>>(damaged) fails _
  expect json.decode_strict<Snapshot<Field, Int>>(damaged) fails _
}

// This was written by the package while a saved booking could leave out `sets`.
const adjusted_snapshot = `{"initial":[["price",100],["cost",50],["stock",10]],"now":"1970-01-01T00:00:00.000Z","bookings":[{"name":"sale","start":"1970-01-11T00:00:00.000Z","end":"1970-01-21T00:00:00.000Z","sets":[],"only_if":[],"adjusts":{"fields":[["price",{"scale":80}]],"stay_on_top":true}}]}`

test "a saved booking that only adjusts is read, and written again just as it was" {
  snapshot = json.decode_strict<Saved>(adjusted_snapshot)
  expect snapshot == shop_with([on_top(sale())]).snapshot()
  expect json.encode(snapshot) == adjusted_snapshot
}

data Draft is Json { booking: Edit }

test "a program can save a booking inside a type of its own" {
  draft = Draft { booking: set("sale", :price, 80, 1, 3) }
  expect json.decode<Draft>(json.encode(draft)) == draft
}

test "a booking inside a program's own type has to have its fixed values too" {
  saved = json.encode(Draft { booking: set("list", :price, 120, 15) })
  expect json.decode<Draft>(without_sets(saved)) fails _
}

test "a strict reading refuses a misspelled only_if, stay_on_top or adjusts" {
  shop = shop_with([
    Edit { ..on_top(sale()), only_if: [:equals(:stock, 10)] },
    set("list", :price, 120, 15),
  ])

  saved = json.encode(shop.snapshot())
  expect json.decode_strict<Saved>(saved) == shop.snapshot()

  (key, typo) = each(("only_if", "onlyif"), ("stay_on_top", "stayontop"), ("adjusts", "adjust"))
  expect json.decode_strict<Saved>(saved.replace(key, typo)) fails _
}

// This is the kind of adjustment that README.md shows.
type Pricing = by(Arithmetic) | at_most(Int)

Pricing is Adjustment<Int> {
  fn apply(self, price: Int) -> Int {
    match self {
      :by(arithmetic) => arithmetic.apply(price)
      :at_most(cap) => min(price, cap)
    }
  }
}

Pricing is Json

test "a caller's own kind of adjustment is saved, and isn't read as another kind" {
  var shop = Schedule<Field, Int, NoCustom, Pricing>.new(record(), day(0), problems)
  shop.book(Booking {
    name: "cap",
    start: day(5),
    end: day(25),
    adjusts: Adjustments.of([(:price, :at_most(110))], stay_on_top: true),
  })

  shop.book(Booking {
    name: "rise",
    start: day(10),
    adjusts: Adjustments.of([(:price, :by(:scale(125)))]),
  })

  restored = restarted(shop, problems)
  expect [5, 10, 25].map(on => restored.preview(day(on))[:price]) == [100, 110, 125]
  expect json.decode<Saved>(json.encode(shop.snapshot())) fails _
}
