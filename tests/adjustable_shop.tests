// The same record as in shop.tests, on a schedule that has the ready-made adjustments.
import bookahead { Adjustments, Arithmetic, Booking, Change, NoCustom, Schedule }
import ./shop { Field, day, problems, record }

pub type Shop = Schedule<Field, Int, NoCustom, Arithmetic>
pub type Edit = Booking<Field, Int, NoCustom, Arithmetic>

pub fn set(name: Str, field: Field, value: Int, start: Int, end: Int? = none) -> Edit {
  Edit { name, start: day(start), end: end.map(day), sets: Map.of_pairs([(field, value)]) }
}

pub fn adjust(name: Str, field: Field, how: Arithmetic, start: Int, end: Int? = none) -> Edit {
  Edit { name, start: day(start), end: end.map(day), adjusts: Adjustments.of([(field, how)]) }
}

pub fn sale() -> Edit { adjust("sale", :price, :scale(80), 10, 20) }

pub fn on_top(booking: Edit) -> Edit {
  adjusts = booking.adjusts else panic("it has no adjustments")
  Edit { ..booking, adjusts: Box.of(Adjustments { fields: adjusts.fields, stay_on_top: true }) }
}

pub fn shop_with(bookings: [Edit]) -> Shop {
  var shop = Shop.new(record(), day(0), problems)
  for booking in bookings { shop.book(booking) }
  shop
}

pub fn values(shop: Shop, field: Field, days: [Int]) -> List<Int> {
  days.map(on => shop.preview(day(on))[field])
}

// Each change that's to come, as its day, its two values and the booking that it names.
pub fn changes(shop: Shop) -> List<(Int, Int, Int, Text)> {
  shop.upcoming().flat_map(
    boundary => boundary.changes.map(
      Change { from, to, booking, .. } => ((boundary.at - day(0)) / 24h, from, to, booking)
    )
  )
}
