// The record that most of the tests book their changes on, and the bookings that they share.
import bookahead {
  Adjustments, Amendment, Arithmetic, Booking, Change, NoCustom, Predicate, Schedule, Snapshot,
}
import json { Json }

pub type Field = price | cost | stock
pub type Shop = Schedule<Field, Int, NoCustom, Arithmetic>
pub type Edit = Booking<Field, Int, NoCustom, Arithmetic>
pub type Request = Amendment<Field, Int, NoCustom, Arithmetic>
pub type Saved = Snapshot<Field, Int, NoCustom, Arithmetic>
pub type Conflict = bookahead.Conflict<Field, Int>

pub fn day(n: Int) -> Moment { Moment.epoch() + 24h * n }

pub fn record(price: Int = 100, cost: Int = 50, stock: Int = 10) -> Map<Field, Int> {
  Map.of_pairs([(Field.price, price), (Field.cost, cost), (Field.stock, stock)])
}

pub fn problems(record: Map<Field, Int>) -> List<Text> {
  var found = List<Text>()
  if record[:price] < record[:cost] { found.push("sold at a loss") }
  if record[:stock] < 0 { found.push("oversold") }
  found
}

pub fn new_shop() -> Shop { Shop.new(record(), day(0), problems) }

// Books each of these in turn.
pub fn shop_with(bookings: [Edit]) -> Shop {
  var shop = new_shop()
  for booking in bookings { shop.book(booking) }
  shop
}

// A snapshot that needn't be valid.
pub fn saved_on(today: Int, bookings: List<Edit>) -> Saved {
  Saved { initial: record(), now: day(today), bookings }
}

// Sets one field from the day `start`, and until the day `end` if there is one.
pub fn set(name: Str, field: Field, value: Int, start: Int, end: Int? = none) -> Edit {
  Edit { name, start: day(start), end: end.map(day), sets: Map.of_pairs([(field, value)]) }
}

pub fn adjust(name: Str, field: Field, how: Arithmetic, start: Int, end: Int? = none) -> Edit {
  Edit { name, start: day(start), end: end.map(day), adjusts: Adjustments.of([(field, how)]) }
}

pub fn on_top(booking: Edit) -> Edit {
  adjusts = booking.adjusts else panic("it has no adjustments")
  Edit { ..booking, adjusts: Box.of(Adjustments { fields: adjusts.fields, stay_on_top: true }) }
}

// A booking that can only start if the price is as given.
pub fn if_price(price: Int, booking: Edit) -> Edit {
  Edit { ..booking, only_if: [:equals(:price, price)] }
}

pub fn sale() -> Edit { adjust("sale", :price, :scale(80), 10, 20) }

pub fn fixed_sale() -> Edit { set("sale", :price, 60, 10, 20) }

// A dearer supplier, with whom the fixed sale would make a loss.
pub fn roaster(start: Int) -> Edit { set("roaster", :cost, 70, start) }

pub fn voucher() -> Edit { adjust("voucher", :price, :add(-10), 10, 20) }

// A custom precondition.
pub data StockOf { at_least: Int }

pub StockOf is Json

pub StockOf is Predicate<Field, Int> {
  fn holds(self, record: Map<Field, Int>) -> Bool { record[:stock] >= @at_least }
}

pub fn values(shop: Shop, field: Field, days: [Int]) -> List<Int> {
  days.map(on => shop.preview(day(on))[field])
}

// Each change that's to come, as its day, its two values and the booking that it names.
pub fn changes(shop: Shop) -> List<(Int, Int, Int, Text)> {
  shop.upcoming().flat_map(
    boundary => boundary.changes.map(
      Change { from, to, booking, .. } => ((boundary.at - day(0)) / 24h, from, to, booking)
    )
  )
}

// The price on each of the days 0 to 6.
pub fn prices(shop: Shop) -> List<Int> { List.filled_by(7, n => shop.preview(day(n))[:price]) }

pub fn loss(on: Int, bookings: List<Text>) -> Conflict {
  Conflict { at: day(on), reason: :invalid("sold at a loss"), bookings }
}

pub fn price_unmet(on: Int, price: Int, booking: Str) -> Conflict {
  Conflict { at: day(on), reason: :unmet(:equals(:price, price)), bookings: [booking] }
}
