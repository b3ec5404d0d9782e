// A café books a season's changes to the price and the cost of a bag of coffee, in cents.
import bookahead { Booking, Boundary, Schedule }
import time

type Field = price | cost

fn problems(bag: Map<Field, Int>) -> List<Text> {
  if bag[:price] < bag[:cost] { ["the price of {bag[:price]} is below cost"] } else { [] }
}

fn on(date: Str) -> Moment {
  (time.Date.parse(date) else panic("{date} isn't a date")).start_of_day()
}

fn print_changes(title: Str, boundaries: [Boundary<Field, Int>]) {
  Console.print(title)
  for boundary in boundaries {
    for change in boundary.changes {
      event = if boundary.ended.has(change.booking) { "ends" } else { "starts" }
      Console.print(
        "  {time.date(boundary.at)} {change.booking} {event}: {change.field} {change.from} -> {change.to}"
      )
    }
  }
}

fn main() {
  bag = Map.of_pairs([(Field.price, 1000), (Field.cost, 600)])
  var coffee = Schedule<Field, Int>.new(bag, on("2027-01-06"), problems)

  coffee.book(Booking {
    name: "spring sale",
    start: on("2027-03-01"),
    end: on("2027-03-15"),
    sets: Map.of_pairs([(:price, 700)]),
  })

  // This is booked after the sale but starts before it, so the sale now ends at 1100.
  coffee.book(Booking {
    name: "new price list",
    start: on("2027-02-01"),
    sets: Map.of_pairs([(:price, 1100)]),
  })

  coffee.book(Booking {
    name: "organic beans",
    start: on("2027-04-01"),
    sets: Map.of_pairs([(:price, 1400), (:cost, 900)]),
    only_if: [:equals(:price, 1100)],
  })

  print_changes("The plan:", coffee.upcoming())
  Console.print("The price on March 20: {coffee.preview(on("2027-03-20"))[:price]}")

  // This cost would do in February, but not once the sale starts.
  coffee.book(Booking {
    name: "new roaster",
    start: on("2027-02-10"),
    sets: Map.of_pairs([(:cost, 800)]),
  }) catch refusal {
    Console.print("Refused: {refusal}")
  }

  spoiled = coffee.would_spoil([:cancel("new price list")])
  Console.print("Canceling the new price list would spoil: {spoiled.join(", ")}")

  print_changes("In force by March 5:", coffee.advance(on("2027-03-05")))
  coffee.cancel("spring sale") catch refusal { Console.print("Refused: {refusal}") }
  coffee.move_end("spring sale", on("2027-03-08"))
  print_changes("With the sale cut short:", coffee.upcoming())
}
