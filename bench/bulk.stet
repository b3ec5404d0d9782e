// Times the calls on many bookings that README.md calls slow. The arguments are a shape and a size.
import bookahead { Amendment, Booking, Schedule }

type Prices = Schedule<Int, Int>
type Edit = Booking<Int, Int>
type Request = Amendment<Int, Int>

fn problems(prices: Map<Int, Int>) -> List<Text> {
  if prices[0] < 0 { ["the first price is negative"] } else { [] }
}

fn hour(n: Int) -> Moment { Moment.epoch() + 1h * n }

// The `n`th booking, which sets one product's price.
fn price(n: Int, product: Int, start: Int, end: Int? = none) -> Edit {
  Edit {
    name: "price {n}",
    start: hour(start),
    end: end.map(hour),
    sets: Map.of_pairs([(product, n)]),
  }
}

fn booked(bookings: [Edit]) -> List<Request> { bookings.map(booking => Request.book(booking)) }

fn prices_with(product_count: Int, bookings: [Edit]) -> Prices {
  record = Map.of_pairs(List.filled_by(product_count, product => (product, 0)))
  var prices = Prices.new(record, hour(0), problems)
  prices.amend(booked(bookings))
  prices
}

fn time_amend(product_count: Int, kept: [Edit], amendments: [Request]) {
  var prices = prices_with(product_count, kept)
  began = Clock.monotonic()
  prices.amend(amendments)
  Console.print("{amendments.size} amendments made in {Clock.monotonic() - began}")
}

// Its memory matters more than its time, so measure that from outside.
fn time_advance(sales: [Edit]) {
  var prices = prices_with(sales.size, sales)
  began = Clock.monotonic()
  passed = prices.advance(hour(2 * sales.size))
  Console.print("{passed.size} boundaries passed in {Clock.monotonic() - began}")
}

fn main() {
  [shape, argument] = Env.args() else panic("give a shape and a size")
  size = argument.to_int() else panic("give a shape and a size")
  in_order = List.filled_by(size, n => price(n, n % 10, n + 1))
  match shape {
    // Prices for ten products are loaded in order of start, or product by product.
    "in_order" => time_amend(10, [], booked(in_order))
    "by_product" => time_amend(10, [], booked(in_order.sorted_by(booking => booking.sets.keys())))
    // Each product has one price, and they're all for the very same span.
    "together" => time_amend(size, [], booked(List.filled_by(size, n => price(n, n, 1))))
    "cancels" => time_amend(10, in_order, in_order.map(booking => Request.cancel(booking.name)))
    "ends" => time_amend(
      10,
      in_order,
      in_order.map(booking => Request.move_end(booking.name, hour(size + 1))),
    )
    // Each product has a sale on its own dates.
    "advance" => time_advance(List.filled_by(size, n => price(n, n, 2 * n + 1, 2 * n + 2)))
    else => panic("the shapes are in_order, by_product, together, cancels, ends and advance")
  }
}
