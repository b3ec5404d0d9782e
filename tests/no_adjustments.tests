// Most tests use a schedule that could have adjustments. One that names no kind has to do the same.
import bookahead { Booking, Schedule }
import json
import ./calls { refusal_of, restarted }
import ./shop { Field, day, new_shop, problems, record, set }

// There are few days and values, so that bookings often meet.
type Small = Int where 0 <= it <= 5

data Fixed { field: Field, level: Small, start: Small, length: Small? }

test "a schedule with no kind of adjustment gives the same answers, also after it's saved" (
  drawn: List<Fixed>,
  today: Small,
) {
  var shop = new_shop(), plain = Schedule<Field, Int>.new(record(), day(0), problems)
  for number, Fixed { field, level, start, length } in drawn {
    booking = set("{number}", field, 30 * level - 10, start, length.map(days => start + days))
    Booking { name, end, sets, .. } = booking
    plain_booking = Booking<Field, Int> { name, start: day(start), end, sets }
    refusal = refusal_of(shop, [:book(booking)])
    expect refusal_of(plain, [:book(plain_booking)]) == refusal
    if refusal is not none { continue }
    shop.book(booking)
    plain.book(plain_booking)
  }

  expect plain.advance(day(today)) == shop.advance(day(today))
  expect json.encode(plain.snapshot()) == json.encode(shop.snapshot())
  expect restarted(plain, problems).upcoming() == shop.upcoming()
}
