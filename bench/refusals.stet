// Times the refusals that README.md calls slow. The arguments are a shape and a size.
import bookahead { Amendment, Booking, Schedule }

type Record = Map<Int, Int>
type Edit = Booking<Int, Int>

// Field 0 is a limit, which none of the others may be under.
fn under_limit(record: Record) -> List<Text> {
  limit = record[0]
  record.filter_map((field, value) => if value < limit { some("{field} is too low") } else { none })
}

// The fields after 0 are people in teams of four, and any two holidays leave a team short.
fn short_teams(record: Record) -> List<Text> {
  var found = List<Text>()
  for first in 1..record.size - 3 by 4 {
    if record[first] + record[first + 1] + record[first + 2] + record[first + 3] < 3 * 90 {
      found.push("the team of {first} is short")
    }
  }

  found
}

fn hour(n: Int) -> Moment { Moment.epoch() + 1h * n }

fn set(field: Int, value: Int, start: Int, end: Int? = none) -> Edit {
  Edit {
    name: "{field} from {start}",
    start: hour(start),
    end: end.map(hour),
    sets: Map.of_pairs([(field, value)]),
  }
}

fn booked(bookings: [Edit]) -> List<Amendment<Int, Int>> {
  bookings.map(booking => Amendment<Int, Int>.book(booking))
}

fn time_refusal(
  field_count: Int,
  take check: fn(Record) -> List<Text>,
  kept: [Edit],
  refused: [Edit],
) {
  record = Map.of_pairs(List.filled_by(field_count + 1, field => (field, min(field, 1) * 90)))
  var schedule = Schedule<Int, Int>.new(record, hour(0), check)
  schedule.amend(booked(kept))
  began = Clock.monotonic()
  spoiled = schedule.would_spoil(booked(refused))
  Console.print("{spoiled.size} bookings named in {Clock.monotonic() - began}")
}

fn main() {
  [shape, argument] = Env.args() else panic("give a shape and a size")
  size = argument.to_int() else panic("give a shape and a size")
  raise = [set(0, 60, 2)]
  match shape {
    // Each field gets a lasting problem, on one of a dozen dates or on its own.
    "dozen" => time_refusal(
      size,
      under_limit,
      List.filled_by(size, n => set(n + 1, 50, 3 + n * 12 / size)),
      raise,
    )
    "lasting" =>
      time_refusal(size, under_limit, List.filled_by(size, n => set(n + 1, 50, 3 + n)), raise)
    // Each field has a booking in force, and then a brief problem on its own date.
    "brief" => {
      list = List.filled_by(size, n => set(n + 1, 80, 1))
      sales = List.filled_by(size, n => set(n + 1, 50, 3 + n, 4 + n))
      time_refusal(size, under_limit, list + sales, raise)
    }
    // Ten fields take turns to have a brief problem.
    "repeated" => time_refusal(
      10,
      under_limit,
      List.filled_by(size, n => set(1 + n % 10, 50, 3 + n, 4 + n)),
      raise,
    )
    "teams" => {
      holidays = List
        .filled_by(size, n => set(n + 1, 0, 1))
        .filter(holiday => holiday.sets.keys()[0] % 4 != 0)
      time_refusal(size, short_teams, [], holidays)
    }
    "pairs" => time_refusal(
      1,
      under_limit,
      List.filled_by(size, n => set(1, 50, 3 + n, 3 + size + n / 2)),
      raise,
    )
    else => panic("the shapes are dozen, lasting, brief, repeated, teams and pairs")
  }
}
