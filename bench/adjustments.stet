// Times what README.md calls slow about adjustments. The arguments are a shape and a size.
import bookahead { Adjustments, Amendment, Arithmetic, Booking, NoCustom, Schedule, Snapshot }

type Depot = Schedule<Int, Int, NoCustom, Arithmetic>
type Edit = Booking<Int, Int, NoCustom, Arithmetic>
type Request = Amendment<Int, Int, NoCustom, Arithmetic>

fn problems(record: Map<Int, Int>) -> List<Text> {
  if record[0] < 0 { ["oversold"] } else { [] }
}

fn numbered_problems(record: Map<Int, Int>) -> List<Text> {
  if record[0] < 0 { ["oversold by {-record[0]}"] } else { [] }
}

fn hour(n: Int) -> Moment { Moment.epoch() + 1h * n }

fn add(amount: Int, start: Int, end: Int? = none, on_top: Bool = false) -> Edit {
  Edit {
    name: "{amount} from {start}",
    start: hour(start),
    end: end.map(hour),
    adjusts: Adjustments.of([(0, :add(amount))], on_top),
  }
}

fn depot_with(bookings: [Edit], take check: fn(Map<Int, Int>) -> List<Text>) -> Depot {
  var depot = Depot.new(Map.of_pairs([(0, 0)]), hour(0), check)
  depot.amend(bookings.map(booking => Request.book(booking)))
  depot
}

fn time_one_more(kept: [Edit], booking: Edit) { time_booking(depot_with(kept, problems), booking) }

fn time_booking(depot: Depot, booking: Edit) {
  began = Clock.monotonic()
  spoiled = depot.would_spoil([:book(booking)])
  Console.print("{spoiled.size} bookings named in {Clock.monotonic() - began}")
}

// Switches each of these bookings that adjusts a field, in one call, once they've all started.
fn time_switches(field_count: Int, bookings: List<Edit>) {
  switches = bookings
    .filter(booking => booking.adjusts is not none)
    .map(booking => Request.set_stay_on_top(booking.name, true))
  initial = Map.of_pairs(List.filled_by(field_count, field => (field, 0)))
  now = bookings[bookings.size - 1].start + 1h
  var depot = Depot.restore(Snapshot { initial, now, bookings }, problems)
  began = Clock.monotonic()
  depot.amend(switches)
  Console.print("{switches.size} bookings switched in {Clock.monotonic() - began}")
}

// Each of so many products has had ten prices, and then has a sale.
fn prices_and_sales(count: Int) -> List<Edit> {
  prices = List.filled_by(10 * count, n => Edit {
    name: "price {n}",
    start: hour(n + 1),
    sets: Map.of_pairs([(n % count, 100)]),
  })

  start = hour(prices.size + 1)
  prices + List.filled_by(count, n => Edit {
    name: "sale {n}",
    start,
    adjusts: Adjustments.of([(n, :scale(80))]),
  })
}

// The stock is short at the present, and stays so through all of these.
fn time_restore(bookings: List<Edit>) {
  snapshot = Snapshot { initial: Map.of_pairs([(0, -2 * bookings.size)]), now: hour(0), bookings }
  began = Clock.monotonic()
  _ = Depot.restore(snapshot, problems) catch :conflicts(conflicts) {
    Console.print("{conflicts.size} conflicts listed in {Clock.monotonic() - began}")
  }
}

fn main() {
  [shape, argument] = Env.args() else panic("give a shape and a size")
  size = argument.to_int() else panic("give a shape and a size")
  (delivery, shortage) = (add(1, size + 9), -(size * size))
  deliveries = List.filled_by(size, n => add(1, n + 2))
  match shape {
    // They all overlap, and end in the order that they started.
    "overlapping" => time_one_more(List.filled_by(size, n => add(1, n + 2, size + n + 2)), delivery)
    // Every other one stays on top.
    "mixed" => time_one_more(List.filled_by(size, n => add(1, n + 2, on_top: n % 2 == 0)), delivery)
    // The stock runs out after deliveries of a hundred amounts, or of all different ones.
    "alike" =>
      time_one_more(List.filled_by(size, n => add(n % 100, n + 2)), add(shortage, size + 9))
    "different" => time_one_more(List.filled_by(size, n => add(n, n + 2)), add(shortage, size + 9))
    // It runs out before them, and stays short. Then every other one is a brief loan.
    "lasting" => time_one_more(deliveries, add(shortage, 1))
    "loans" => time_one_more(
      List.filled_by(size, n => if n % 2 == 0 { add(1, n + 2) } else { add(-1, n + 2, n + 3) }),
      add(shortage, 1),
    )
    // It stays short as in "lasting", but the check says by how much.
    "numbered" => time_booking(depot_with(deliveries, numbered_problems), add(shortage, 1))
    "restore" => time_restore(List.filled_by(size, n => add(1, n + 2, on_top: true)))
    // Running adjustments are switched, on one field or each on its own.
    "switches" => time_switches(1, deliveries)
    "sales" => time_switches(size, prices_and_sales(size))
    else => panic("the shapes are listed in bench/adjustments.stet")
  }
}
