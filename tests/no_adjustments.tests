// Most tests use a schedule that could have adjustments. One that names no kind has to do the same.
import bookahead { Booking, Refusal, Schedule, Snapshot }
import json
import ./shop { Field, day, new_shop, problems, record, set }

// There are few days and values, so that bookings often meet.
type Small = Int where 0 <= it <= 5

data Fixed { field: Field, level: Small, start: Small, length: Small? }

test "a schedule with no kind of adjustment gives the same answers, also after it's saved" (
  drawn: List<Fixed>,
  today: Small,
) {
  var shop = new_shop(), plain = Schedule<Field, Int>.new(record(), day(0), problems)
  for number, Fixed { field, level, start, length } in drawn {
    booking = set("{number}", field, 30 * level - 10, start, length.map(days => start + days))
    var refusal: Refusal<Field, Int>? = none, plain_refusal: Refusal<Field, Int>? = none
    shop.book(booking) catch reason { refusal = reason }
    plain.book(Booking {
      name: booking.name,
      start: booking.start,
      end: booking.end,
      sets: booking.sets,
    }) catch reason {
      plain_refusal = reason
    }

    expect plain_refusal == refusal
  }

  expect plain.advance(day(today)) == shop.advance(day(today))
  saved = json.encode(plain.snapshot())
  expect saved == json.encode(shop.snapshot())

  restored = Schedule.restore(json.decode<Snapshot<Field, Int>>(saved), problems)
  expect restored.snapshot() == plain.snapshot() and restored.upcoming() == shop.upcoming()
}
