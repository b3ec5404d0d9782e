// The record that the tests book their changes on.
import bookahead { Booking, Schedule }

pub type Field = price | cost | stock
pub type Shop = Schedule<Field, Int>
pub type Edit = Booking<Field, Int>
pub type Conflict = bookahead.Conflict<Field, Int>

pub fn day(n: Int) -> Moment { Moment.epoch() + 24h * n }

pub fn record(price: Int = 100, cost: Int = 50, stock: Int = 10) -> Map<Field, Int> {
  Map.of_pairs([(Field.price, price), (Field.cost, cost), (Field.stock, stock)])
}

pub fn problems(record: Map<Field, Int>) -> List<Text> {
  var found = List<Text>()
  if record[:price] < record[:cost] { found.push("sold at a loss") }
  if record[:stock] < 0 { found.push("oversold") }
  found
}

pub fn new_shop() -> Shop { Shop.new(record(), day(0), problems) }

// Sets one field from the day `start`, and until the day `end` if there is one.
pub fn set(name: Str, field: Field, value: Int, start: Int, end: Int? = none) -> Edit {
  Edit { name, start: day(start), end: end.map(day), sets: Map.of_pairs([(field, value)]) }
}

// The price on each of the days 0 to 6.
pub fn prices(shop: Shop) -> List<Int> { List.filled_by(7, n => shop.preview(day(n))[:price]) }

pub fn loss(on: Int, bookings: List<Text>) -> Conflict {
  Conflict { at: day(on), reason: :invalid("sold at a loss"), bookings }
}

// Tries a booking that has to be refused, and returns why.
pub fn conflicts_of(shop: Shop, booking: Edit) -> List<Conflict> {
  var tried = copy shop
  tried.book(booking) catch :conflicts(conflicts) {
    expect tried.bookings() == shop.bookings()
    expect shop.conflicts([:book(booking)]) == conflicts
    return conflicts
  }

  panic("the booking was accepted")
}

// A booking that can only start if the price is as given.
pub fn if_price(price: Int, booking: Edit) -> Edit {
  Edit { ..booking, only_if: [:equals(:price, price)] }
}

pub fn price_unmet(on: Int, price: Int, booking: Str) -> Conflict {
  Conflict { at: day(on), reason: :unmet(:equals(:price, price)), bookings: [booking] }
}
