// With 100,000 permanent adjustments to one field, one more booking has to be accepted in under a
// second. So does a switch, which has to compare all of the past.
import bookahead { Adjustments, Amendment, Arithmetic, Booking, NoCustom, Schedule }

const delivery_count = 100_000

type Field = price | stock
type Depot = Schedule<Field, Int, NoCustom, Arithmetic>
type Edit = Booking<Field, Int, NoCustom, Arithmetic>

fn problems(record: Map<Field, Int>) -> List<Text> {
  if record[:stock] < 0 { ["oversold"] } else { [] }
}

fn hour(n: Int) -> Moment { Moment.epoch() + 1h * n }

fn add(name: Text, amount: Int, start: Moment, end: Moment? = none, on_top: Bool = false) -> Edit {
  Edit { name, start, end, adjusts: Adjustments.of([(:stock, :add(amount))], on_top) }
}

fn amount(n: Int) -> Int { 1 + n % 100 }

fn stocked_depot(on_top: Bool) -> Depot {
  var depot = Depot.new(Map.of_pairs([(:stock, 10)]), hour(0), problems)
  depot.amend(
    List.filled_by(
      delivery_count,
      n => Amendment<Field, Int, NoCustom, Arithmetic>.book(
        add("delivery {n}", amount(n), hour(n + 1), on_top: on_top)
      ),
    )
  )
  depot
}

// Each booking comes while deliveries are arriving, and must leave the stock as it would have been
// once it's over.
fn book_one_more(depot: Depot) {
  (soon, last) = (depot.now + 1m, hour(delivery_count + 9))
  stock = 10 + List.filled_by(delivery_count, amount).sum()
  for booking in [
    add("loan", -4, soon, last),
    add("hold", -4, soon, last, on_top: true),
    Edit { name: "recount", start: soon, end: last, sets: Map.of_pairs([(:stock, 5)]) },
    add("late delivery", 7, last + 1h),
  ] {
    var tried = copy depot
    began = Clock.monotonic()
    tried.book(booking)
    took = Clock.monotonic() - began
    report = "{booking.name} at {depot.now}: accepted in {took}"
    Console.print(report)
    if took >= 1s or tried.preview(last)[:stock] != stock { panic("{report}") }
  }
}

// The order of the deliveries makes no difference to the stock, so this is never retroactive.
fn switch_the_first(depot: Depot, stay_on_top: Bool) {
  var tried = copy depot
  began = Clock.monotonic()
  tried.set_stay_on_top("delivery 0", stay_on_top)
  took = Clock.monotonic() - began
  report = "switch at {depot.now}: accepted in {took}"
  Console.print(report)
  if took >= 1s or tried.bookings()[0].adjusts?.stay_on_top != stay_on_top { panic("{report}") }
}

fn main() {
  for on_top in [false, true] {
    var depot = stocked_depot(on_top)
    for now in [0, delivery_count / 2, delivery_count] {
      _ = depot.advance(hour(now))
      book_one_more(depot)
      switch_the_first(depot, not on_top)
    }
  }
}
