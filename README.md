# bookahead

A Stet package for a record with changes booked on it for later, such as a price list, a staffing
plan or some settings. It previews any date, and refuses a booking or a cancellation that would
spoil a later one. It reads no clock and no files: you tell it the time.

Add it to your program with `stet add PATH/TO/THIS/FOLDER you/bookahead`.

```stet
import you/bookahead { Booking, Schedule }

type Field = price | cost

// Lists what's wrong with a record. A valid one has no problems.
fn problems(bag: Map<Field, Int>) -> List<Text> {
  if bag[:price] < bag[:cost] { ["sold at a loss"] } else { [] }
}

fn main() {
  today = Clock.now()
  bag = Map.of_pairs([(Field.price, 1000), (Field.cost, 600)])
  var coffee = Schedule<Field, Int>.new(bag, today, problems)

  coffee.book(Booking {
    name: "sale",
    start: today + 24h * 7,
    end: today + 24h * 14,
    sets: Map.of_pairs([(:price, 700)]),
    only_if: [:equals(:price, 1000)],
  })

  Console.print("{coffee.preview(today + 24h * 10)[:price]}")  // 700

  dearer = Booking<Field, Int> {
    name: "new roaster",
    start: today + 24h,
    sets: Map.of_pairs([(:cost, 800)]),
  }

  Console.print(coffee.would_spoil([:book(dearer)]).join(", "))  // sale
  coffee.book(dearer) catch refusal {
    Console.print("{refusal}")  // "sale" would be spoiled at …: sold at a loss
  }

  for boundary in coffee.advance(today + 24h * 30) {
    for change in boundary.changes {
      // price: 1000 -> 700, and then price: 700 -> 1000
      Console.print("{change.field}: {change.from} -> {change.to}")
    }
  }
}
```

demo/main.stet is a longer example, which `stet run demo/main.stet` builds and runs.

## The calls

| Call | What it does |
|-|-|
| `Schedule.new(record, now, check)` | Starts a schedule. The record is a Map, and keeps the fields that it begins with. |
| `book(booking)` | Adds a booking, which has to start after the schedule's `now`. |
| `cancel(name)` | Removes a booking that hasn't started. |
| `move_end(name, end)` | Cuts a booking short, extends it or makes it permanent, even if it's in force. |
| `amend(amendments)` | Makes several of those changes, or none, and judges only the outcome. |
| `conflicts(amendments)` | Says when and why they would go wrong, and changes nothing. |
| `would_spoil(amendments)` | Names the bookings in those conflicts. |
| `preview(at)`, `current()` | Returns the record at any moment, past or future, or at `now`. |
| `upcoming()` | Lists each future boundary, with its changes and the record after it. |
| `advance(to)` | Moves the clock on, and returns the boundaries that it passed. |
| `bookings()` | Lists the bookings, past ones too. |
| `snapshot()`, `Schedule.restore(snapshot, check)` | Converts to and from plain data, which can be written as JSON. |

A call that's refused fails with a `Refusal`, or for `advance` a `ClockWentBack`. In a real program,
call `advance(Clock.now())` before each amendment, since the schedule only knows of its own clock.

## How bookings combine

- A booking is in force from its start until just before its end. A *boundary* is a moment at which
  any start or end, and all that happens at one is checked together.
- A field has its value from the booking in force that started last. So when a temporary edit ends,
  the field has the value that it would have had without it, and an edit that starts in the middle of
  a temporary one takes over at once.
- Of two that start together, the shorter goes first. Two that set one field for the very same span
  are refused.
- Preconditions are tested once, at the start, after the edits that end then and before any that
  start then. Besides `:equals` and `:differs`, there's `:custom(x)`, for a type of yours that
  `is Predicate<Field, Value>`. Name that type third, as in `Schedule<Field, Int, StockOf>`.
  tests/preconditions.tests has one.
- For fields of different types, make the value a variant. For a field that may be empty, make it
  optional.

## What's proved

- The record passes your check now and at every later moment, and each booking's preconditions hold
  when it starts, after any series of calls.
- Well-formed amendments are refused, or said to have conflicts, only if the check or a precondition
  really would fail.
- A preview gives each field its value from the last booking in `bookings()` that's in force and
  sets it, and that list is in order of start. A booking that has ended has no effect on any field.
- No call changes the record at `now` or at any earlier time, and the clock never goes back.
- A call that fails leaves the schedule as it was.
- `upcoming` and `advance` list each boundary in their span once and in order, with the record that a
  preview of it shows.

The proofs are checked for records of Text fields and Int values, with any check and any custom
precondition that return. Their terms are defined in src/meaning.stet.

## What's only tested

Generated calls are compared with a day-by-day model. That covers whether an amendment adds, removes
or changes the booking that you meant, which amendments count as malformed, the order of bookings
that start together, `:equals`, and the names and changes in each boundary. Examples cover
`:differs`, just which bookings a conflict blames, the messages, and that a snapshot restores the
same schedule.

## Speed

Every amendment goes through all the bookings, and past ones are kept so that the past can be
previewed. With ten fields, one takes about 0.6 ms among 1,000 bookings and 60 ms among 100,000. So
to load many, pass them to one `amend`, in order of start. bench/main.stet times each call.
