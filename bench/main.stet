// Times each call on a schedule with as many bookings as the argument says.
import bookahead { Amendment, Booking, Schedule }

const field_count = 10

fn problems(record: Map<Int, Int>) -> List<Text> {
  if record.any((_, value) => value < 0) { ["a value is negative"] } else { [] }
}

fn hour(n: Int) -> Moment { Moment.epoch() + 1h * n }

// Nine in ten are temporary, and overlap others on the same field.
fn nth_booking(n: Int) -> Booking<Int, Int> {
  Booking {
    name: "booking {n}",
    start: hour(n + 1),
    end: if n % 11 == 0 { none } else { hour(n + 26) + 30m },
    sets: Map.of_pairs([(n % field_count, n)]),
    only_if: [:differs(0, -1)],
  }
}

fn timed<E>(label: Str, work: fn() fails E) fails E {
  began = Clock.monotonic()
  work()
  Console.print("{label}: {Clock.monotonic() - began}")
}

fn main() {
  [argument] = Env.args() else panic("give the number of bookings")
  count = argument.to_int() else panic("give the number of bookings")
  record = Map.of_pairs(List.filled_by(field_count, field => (field, 0)))
  var schedule = Schedule<Int, Int>.new(record, hour(0), problems)

  batch = List.filled_by(count, n => Amendment<Int, Int>.book(nth_booking(n)))
  timed("book them all in one amend", () => schedule.amend(batch))
  timed("book one more", () => schedule.book(nth_booking(count)))
  timed("cancel the first", () => schedule.cancel("booking 0"))
  timed("preview the end", () => _ = schedule.preview(hour(count)))
  timed("upcoming", () => _ = schedule.upcoming())
  timed("advance an hour", () => _ = schedule.advance(hour(1)))
  timed("advance halfway", () => _ = schedule.advance(hour(count / 2 + 1)))
  timed("snapshot and restore", () => _ = Schedule.restore(schedule.snapshot(), problems))
}
