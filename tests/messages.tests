import bookahead { Adjustments, Arithmetic, Booking, NoCustom, Schedule }
import ./calls { accept_any, refusal_of }
import ./shop { Edit, Request, Shop, day, if_price, new_shop, problems, record, set }

fn message_for(amendment: Request) -> Text {
  var shop = new_shop()
  shop.book(if_price(100, set("sale", :price, 60, 2, 4)))
  refusal_of(shop, [amendment])?.text() else "accepted"
}

test message_for {
  :cancel("rise")                      => `there's no booking called "rise"`
  :book(set("sale", :stock, 1, 1))     => `there's already a booking called "sale"`
  :move_end("sale", day(2))            => `"sale" has to end after it starts`
  :book(set("twin", :price, 70, 2, 4)) => `"twin" edits price for the same span as "sale"`
  :book(set("late", :price, 70, 0))    => `that change to "late" would rewrite the past or the present`
}

expect message_for(:book(set("rise", :price, 120, 1)))
  == `"sale" would be spoiled at 1970-01-03T00:00:00.000Z: it needs price = 100`

expect message_for(:book(set("new supplier", :cost, 70, 1)))
  == `"sale" would be spoiled at 1970-01-03T00:00:00.000Z: sold at a loss`

test "a record that's invalid from the start blames no booking" {
  _ = Shop.new(record(price: 1, stock: -1), day(0), problems) catch refusal {
    invalid = "the record is invalid at 1970-01-01T00:00:00.000Z"
    expect "{refusal}" == "{invalid}: sold at a loss; {invalid}: oversold"
    return
  }

  panic("the record was accepted")
}

test "a conflict at any time can be shown" (start: Moment) {
  new_shop().book(Edit { ..set("giveaway", :price, 0, 1), start }) catch refusal {
    expect "{refusal}".contains("giveaway")
  }
}

test "an unknown field is said to be edited, whether it's set or adjusted" {
  prices: Map<Text, Int> = Map.of_pairs([("price", 100)])
  var shop = Schedule<Text, Int, NoCustom, Arithmetic>.new(prices, day(0), accept_any)
  shop.book(
    each(
      Booking { name: "paint", start: day(5), adjusts: Adjustments.of([("colour", :add(1))]) },
      Booking { name: "paint", start: day(5), sets: Map.of_pairs([("colour", 1)]) },
    )
  ) catch refusal {
    expect "{refusal}" == `"paint" edits colour, which the record doesn't have`
    return
  }

  panic("the booking was accepted")
}

test "values needn't be of a type that can be shown" {
  var rota = Schedule<Text, Text?>.new(Map.of_pairs([("on call", some("Ann"))]), day(0), accept_any)
  rota.book(Booking {
    name: "holiday",
    start: day(1),
    end: day(2),
    sets: Map.of_pairs([("on call", none)]),
  })

  expect rota.preview(day(1))["on call"] is none and rota.preview(day(2))["on call"] == "Ann"
}

test "a conflict's words have each booking that it names" {
  var shop = new_shop()
  shop.book(set("sale", :price, 60, 10, 20))
  shop.book(set("roaster", :cost, 70, 15)) catch refusal {
    expect "{refusal}"
      == `"roaster" and "sale" would be spoiled at 1970-01-16T00:00:00.000Z: sold at a loss`
    return
  }

  panic("the booking was accepted")
}

test "each unmet precondition is worded as a conflict of its own" {
  flyer = Edit {
    name: "flyer",
    start: day(5),
    only_if: [:differs(:price, 100), :equals(:stock, 20)],
  }

  new_shop().book(flyer) catch refusal {
    spoiled = `"flyer" would be spoiled at 1970-01-06T00:00:00.000Z`
    expect "{refusal}" == "{spoiled}: it needs price != 100; {spoiled}: it needs stock = 20"
    return
  }

  panic("the booking was accepted")
}

test "a clock that would go back is refused with both times" {
  var shop = new_shop()
  _ = shop.advance(day(5))
  _ = shop.advance(day(3)) catch failure {
    expect "{failure}"
      == "the clock is at 1970-01-06T00:00:00.000Z, and can't go back to 1970-01-04T00:00:00.000Z"
    return
  }

  panic("the clock went back")
}
