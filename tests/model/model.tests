// A slow model of a schedule, which looks at every day in turn and shares no code with the package.
// The tests that use it are in agreement.tests.
import bookahead { Refusal }
import ../shop { Field, problems, record }
import ./conversions { Margin }
import ./terms { ModelBooking, ModelRequest, Name, last_day, no_end }

pub data Model { entries: List<Entry> = [], today: Int = 0 }

// `length` is the one that the booking had when it started, which settles ties for good.
pub data Entry { booking: ModelBooking, length: Int }

fn ModelBooking.entry(self) -> Entry { Entry { booking: self, length: @end_day() - @start } }

pub fn Model.bookings(self) -> List<ModelBooking> {
  @entries.sorted_by(entry => (entry.booking.start, -entry.length)).map(entry => entry.booking)
}

fn Model.position(self, name: Name) -> Int? {
  @entries.find_where(entry => entry.booking.name == name)
}

// The bookings in force on a day, of those that start no later than `started_by`.
pub fn Model.in_force(self, on: Int, started_by: Int) -> List<ModelBooking> {
  @bookings().filter(booking => booking.start <= started_by and on < booking.end_day())
}

// Those of these bookings that show in a field, in the order that they're applied.
pub fn showing(field: Field, bookings: [ModelBooking]) -> List<ModelBooking> {
  cover = bookings.find_last_where(booking => booking.sets(field)) else 0
  bookings[cover..].filter(booking => booking.sets(field) or booking.adjusts_beneath(field))
    + bookings.filter(booking => booking.is_on_top(field))
}

pub fn Model.showing(self, field: Field, on: Int) -> List<ModelBooking> {
  showing(field, @in_force(on, on))
}

pub fn value_after(field: Field, first: Int, bookings: [ModelBooking]) -> Int {
  var value = first
  for booking in showing(field, bookings) {
    value = booking.adjustment(field)?.applied(value) else booking.value(field) else value
  }

  value
}

pub fn record_of(value: fn(Field) -> Int) -> Map<Field, Int> {
  Map.of(Field.all, field => (field, value(field)))
}

pub fn Model.record_on(self, on: Int, started_by: Int) -> Map<Field, Int> {
  (initial, bookings) = (record(), @in_force(on, started_by))
  record_of(field => value_after(field, initial[field], bookings))
}

// The record on a day, if a booking that ends then went on, or any other had never been made.
pub fn Model.record_without(self, booking: ModelBooking, on: Int) -> Map<Field, Int> {
  var without = copy self
  at = @position(booking.name) else panic("no such booking")
  if booking.end == on {
    without.entries[at].booking.end = none
  } else {
    _ = without.entries.remove(at)
  }

  without.record_on(on, on)
}

// The last applied of the bookings that start on a day and show in a field, or else of those that
// end then and showed in it.
pub fn Model.cause(self, field: Field, on: Int) -> Text {
  if @showing(field, on).last_where(booking => booking.start == on) is some(booking) {
    return "{booking.name}"
  }

  ended = @showing(field, on - 1).last_where(booking => booking.end == on)?.name
    else panic("the field doesn't change")
  "{ended}"
}

pub fn Model.first_bad_day(self) -> Int? {
  for on in @today + 1..=last_day {
    if not problems(@record_on(on, on)).is_empty() { return on }
    for Entry { booking, .. } in @entries {
      if booking.start != on { continue }
      if not booking.only_if.all(condition => condition.is_met(@record_on(on, on - 1))) {
        return on
      }
    }
  }

  none
}

// Returns the refusal if the request is malformed or retroactive.
pub fn Model.apply(edit self, request: ModelRequest) -> Refusal<Field, Int, Margin>? {
  match request {
    :book(booking) => {
      name = booking.name.name
      if booking.start <= @today { return :retroactive(name) }
      if @entries.any(entry => entry.booking.name == booking.name) { return :name_taken(name) }
      if booking.end_day() <= booking.start { return :ends_too_soon(name) }
      if @clash(booking) is some(clash) { return clash }
      @entries.push(booking.entry())
    }
    :cancel(name) => {
      at = @position(name) else return :unknown_booking(name.name)
      if @entries.remove(at).booking.start <= @today { return :retroactive(name.name) }
    }
    :move_end(name, end) => {
      at = @position(name) else return :unknown_booking(name.name)
      booking = copy @entries[at].booking
      if booking.start > @today {
        return @apply(:cancel(name)) else @apply(:book(ModelBooking { ..booking, end }))
      }

      if min(booking.end_day(), end else no_end) <= @today { return :retroactive(name.name) }
      @entries[at].booking.end = end
    }
    :switch(name, on_top) => {
      at = @position(name) else return :unknown_booking(name.name)
      before = copy self
      if edit @entries[at].booking.adjusts is some(adjusts) { adjusts.on_top = on_top }
      booking = @entries[at].booking
      if booking.start > @today { return @clash(booking) }
      if booking.end_day() <= @today { return :retroactive(name.name) }
      for on in 0..=@today {
        if @record_on(on, on) != before.record_on(on, on) { return :retroactive(name.name) }
      }
    }
  }

  none
}

fn Model.clash(self, booking: ModelBooking) -> Refusal<Field, Int, Margin>? {
  for Entry { booking: other, .. } in @entries {
    if other.name == booking.name { continue }
    common = Field.all.filter(f => booking.sets(f) and other.sets(f))
      + Field.all.filter(f => booking.adjusts_beneath(f) and other.sets(f))
      + Field.all.filter(f => booking.sets(f) and other.adjusts_beneath(f))

    if (other.start, other.end) == (booking.start, booking.end) and not common.is_empty() {
      return :clash(booking.name.name, other.name.name, common[0])
    }
  }

  none
}
