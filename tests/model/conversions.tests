// Turns the model's terms into the package's.
import bookahead {
  Adjustments, Amendment, Arithmetic, Booking, Precondition, Predicate, Schedule, Snapshot,
}
import json { Json }
import ../shop { Field, day, problems, record }
import ./model { Model }
import ./terms { Condition, ModelAdjustment, ModelBooking, ModelRequest }

pub data Margin { at_least: Int }

pub Margin is Json

pub Margin is Predicate<Field, Int> {
  fn holds(self, record: Map<Field, Int>) -> Bool { record[:price] - record[:cost] >= @at_least }
}

pub type MarginShop = Schedule<Field, Int, Margin, Arithmetic>

pub fn new_margin_shop() -> MarginShop { MarginShop.new(record(), day(0), problems) }

pub fn to_precondition(condition: Condition) -> Precondition<Field, Int, Margin> {
  match condition {
    :equals(field, level) => :equals(field, level.value(field))
    :differs(field, level) => :differs(field, level.value(field))
    :margin_of(level) => :custom(Margin { at_least: level.price - level.cost })
  }
}

fn to_arithmetic(adjustment: ModelAdjustment) -> Arithmetic {
  if adjustment.amount == 0 { :scale(adjustment.percent) } else { :add(adjustment.amount) }
}

pub fn to_booking(booking: ModelBooking) -> Booking<Field, Int, Margin, Arithmetic> {
  Booking {
    name: booking.name.name,
    start: day(booking.start),
    end: booking.end.map(day),
    sets: Map.of_pairs(
      Field.all.filter_map(field => booking.value(field).map(value => (field, value)))
    ),
    only_if: booking.only_if.map(to_precondition),
    adjusts: booking.adjusts.map(
      adjusts => Adjustments.of(
        Field.all.filter_map(
          field => booking.adjustment(field).map(adjustment => (field, to_arithmetic(adjustment)))
        ),
        adjusts.on_top,
      )
    ),
  }
}

pub fn to_amendment(request: ModelRequest) -> Amendment<Field, Int, Margin, Arithmetic> {
  match request {
    :book(booking) => :book(to_booking(booking))
    :cancel(name) => :cancel(name.name)
    :move_end(name, end) => :move_end(name.name, end.map(day))
    :switch(name, on_top) => :set_stay_on_top(name.name, on_top)
  }
}

pub fn to_snapshot(model: Model) -> Snapshot<Field, Int, Margin, Arithmetic> {
  Snapshot { initial: record(), now: day(model.today), bookings: model.bookings().map(to_booking) }
}
