// Times what README.md calls slow about adjustments. The arguments are a shape and a size.
import bookahead { Adjustments, Amendment, Arithmetic, Booking, NoCustom, Schedule }

type Depot = Schedule<Int, Int, NoCustom, Arithmetic>
type Edit = Booking<Int, Int, NoCustom, Arithmetic>
type Request = Amendment<Int, Int, NoCustom, Arithmetic>

fn problems(record: Map<Int, Int>) -> List<Text> {
  if record[0] < 0 { ["oversold"] } else { [] }
}

fn hour(n: Int) -> Moment { Moment.epoch() + 1h * n }

fn add(amount: Int, start: Int, end: Int? = none, on_top: Bool = false) -> Edit {
  Edit {
    name: "{amount} from {start}",
    start: hour(start),
    end: end.map(hour),
    adjusts: Adjustments.of([(0, :add(amount))], on_top),
  }
}

fn depot_with(bookings: [Edit]) -> Depot {
  var depot = Depot.new(Map.of_pairs([(0, 0)]), hour(0), problems)
  depot.amend(bookings.map(booking => Request.book(booking)))
  depot
}

fn time_one_more(kept: [Edit], booking: Edit) {
  depot = depot_with(kept)
  began = Clock.monotonic()
  spoiled = depot.would_spoil([:book(booking)])
  Console.print("{spoiled.size} bookings named in {Clock.monotonic() - began}")
}

// Switches all of these running deliveries in one call.
fn time_switches(running: [Edit]) {
  var depot = depot_with(running)
  _ = depot.advance(hour(running.size + 9))
  began = Clock.monotonic()
  depot.amend(running.map(booking => Request.set_stay_on_top(booking.name, true)))
  Console.print("{running.size} bookings switched in {Clock.monotonic() - began}")
}

fn main() {
  [shape, argument] = Env.args() else panic("give a shape and a size")
  size = argument.to_int() else panic("give a shape and a size")
  (delivery, shortage) = (add(1, size + 9), -(size * size))
  match shape {
    // They all overlap, and end in the order that they started.
    "overlapping" => time_one_more(List.filled_by(size, n => add(1, n + 2, size + n + 2)), delivery)
    // Every other one stays on top.
    "mixed" => time_one_more(List.filled_by(size, n => add(1, n + 2, on_top: n % 2 == 0)), delivery)
    // The stock runs out after deliveries of a hundred amounts, or of all different ones.
    "alike" =>
      time_one_more(List.filled_by(size, n => add(n % 100, n + 2)), add(shortage, size + 9))
    "different" => time_one_more(List.filled_by(size, n => add(n, n + 2)), add(shortage, size + 9))
    // It runs out before them, and stays short. Then every other one is a brief loan.
    "lasting" => time_one_more(List.filled_by(size, n => add(1, n + 2)), add(shortage, 1))
    "loans" => time_one_more(
      List.filled_by(size, n => if n % 2 == 0 { add(1, n + 2) } else { add(-1, n + 2, n + 3) }),
      add(shortage, 1),
    )
    "switches" => time_switches(List.filled_by(size, n => add(1, n + 2)))
    else =>
      panic("the shapes are overlapping, mixed, alike, different, lasting, loans and switches")
  }
}
