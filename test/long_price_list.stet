// A refusal has to come promptly even if it has a problem for each of a thousand items, or for each
// of very many sales.
import bookahead { Amendment, Booking, Schedule, Snapshot }

const item_count = 1000

// It takes well under a second. Asking the check about each pair of a problem and a booking takes
// over a minute.
const time_limit = 5s

// Field 0 is the lowest price that's allowed, and the others are the items' prices.
fn problems(prices: Map<Int, Int>) -> List<Text> {
  lowest = prices[0]
  prices.filter_map((item, price) => if price < lowest {
    some("{item} is too cheap")
  } else {
    none
  })
}

fn week(n: Int) -> Moment { Moment.epoch() + 24h * 7 * n }

fn sale(name: Text, start: Moment, items: [Int]) -> Amendment<Int, Int> {
  :book(Booking { name, start, sets: Map.of(items, item => (item, 50)) })
}

// Puts every item on sale, by bookings of one size over some weeks, and then spoils them all.
fn spoil_sales(items_per_sale: Int, week_count: Int, raised_in: Int) {
  prices =
    Map.of_pairs(List.filled_by(item_count + 1, item => (item, if item == 0 { 0 } else { 90 })))
  var shop = Schedule<Int, Int>.new(prices, week(0), problems)
  sale_count = item_count / items_per_sale
  shop.amend(List.filled_by(sale_count, n => {
    items = List.filled_by(items_per_sale, offset => 1 + n * items_per_sale + offset)
    sale("sale {n}", week(2 + n * week_count / sale_count), items)
  }))

  raise = Booking<Int, Int> { name: "raise", start: week(raised_in), sets: Map.of_pairs([(0, 60)]) }
  began = Clock.monotonic()
  spoiled = shop.would_spoil([:book(raise)])
  took = Clock.monotonic() - began
  report = "{sale_count} sales in {week_count} weeks: {spoiled.size} bookings named in {took}"
  Console.print(report)
  if spoiled.count(name => name != "raise") != sale_count or took > time_limit { panic("{report}") }
}

// Each sale is spoiled midway by a raise of its own. Searching all the earlier bookings for each
// would take far too long.
fn spoil_sales_in_turn(sale_count: Int) {
  var bookings = List<Booking<Int, Int>>()
  for n in 1..=sale_count {
    (start, end) = (week(n), week(n + 1))
    bookings.push(Booking { name: "sale {n}", start, end, sets: Map.of_pairs([(1, 50)]) })
    bookings.push(Booking {
      name: "raise {n}",
      start: start + 24h,
      end,
      sets: Map.of_pairs([(0, 60)]),
    })
  }

  snapshot = Snapshot<Int, Int> { initial: Map.of_pairs([(0, 0), (1, 90)]), now: week(0), bookings }
  began = Clock.monotonic()
  var named = 0
  _ = Schedule.restore(snapshot, problems) catch :conflicts(conflicts) {
    named = conflicts.sum(conflict => conflict.bookings.size)
  }

  took = Clock.monotonic() - began
  report = "{sale_count} sales in turn: {named} bookings named in {took}"
  Console.print(report)
  if named != bookings.size or took > time_limit { panic("{report}") }
}

// One item is too cheap at the present, and stays so through all of another's sales.
fn restore_past_a_lasting_problem(sale_count: Int) {
  bookings = List.filled_by(sale_count, n => Booking<Int, Int> {
    name: "sale {n}",
    start: week(n + 1),
    end: week(n + 1) + 24h,
    sets: Map.of_pairs([(1, 50)]),
  })

  initial = Map<Int, Int>.of_pairs([(0, 60), (1, 90), (2, 50)])
  snapshot = Snapshot<Int, Int> { initial, now: week(0), bookings }
  began = Clock.monotonic()
  var listed = 0
  _ = Schedule.restore(snapshot, problems) catch :conflicts(conflicts) { listed = conflicts.size }

  took = Clock.monotonic() - began
  report = "{sale_count} sales past a lasting problem: {listed} conflicts listed in {took}"
  Console.print(report)
  if listed != sale_count + 1 or took > time_limit { panic("{report}") }
}

// The problems come all at once or over some weeks, from one booking or many, and the raise comes
// before the sales, with the first of them or while they're all running.
fn main() {
  for items_per_sale in [1, 10, item_count] {
    for week_count in [1, 12] {
      for raised_in in [1, 2, 20] { spoil_sales(items_per_sale, week_count, raised_in) }
    }
  }

  spoil_sales_in_turn(100_000)
  restore_past_a_lasting_problem(100_000)
}
