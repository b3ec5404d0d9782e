# bookahead

A Stet package for a record with changes booked on it for later, such as a price list, a staffing
plan or some settings. It previews any date, and refuses a booking or a cancellation that would
spoil a later one. It reads no clock and no files: you tell it the time.

Add it to your program with `stet add PATH/TO/THIS/FOLDER you/bookahead`.

```stet
import you/bookahead { Booking, Schedule }

type Field = price | cost

// Lists what's wrong with a record. A valid one has no problems.
fn problems(bag: Map<Field, Int>) -> List<Text> {
  if bag[:price] < bag[:cost] { ["sold at a loss"] } else { [] }
}

fn main() {
  today = Clock.now()
  bag = Map.of_pairs([(Field.price, 1000), (Field.cost, 600)])
  var coffee = Schedule<Field, Int>.new(bag, today, problems)

  coffee.book(Booking {
    name: "sale",
    start: today + 24h * 7,
    end: today + 24h * 14,
    sets: Map.of_pairs([(:price, 700)]),
    only_if: [:equals(:price, 1000)],
  })

  Console.print("{coffee.preview(today + 24h * 10)[:price]}")  // 700

  dearer = Booking<Field, Int> {
    name: "new roaster",
    start: today + 24h,
    sets: Map.of_pairs([(:cost, 800)]),
  }

  Console.print(coffee.would_spoil([:book(dearer)]).join(", "))  // sale
  coffee.book(dearer) catch refusal {
    Console.print("{refusal}")  // "sale" would be spoiled at …: sold at a loss
  }

  for boundary in coffee.advance(today + 24h * 30) {
    for change in boundary.changes {
      // price: 1000 -> 700, and then price: 700 -> 1000
      Console.print("{change.field}: {change.from} -> {change.to}")
    }
  }
}
```

demo/main.stet is a longer example, which `stet run demo/main.stet` builds and runs.

## Adjustments

A booking can adjust fields, as well as or instead of setting them. Name the kind of adjustment as
the schedule's fourth type. `Arithmetic` comes ready-made for `Int`, with `:add(amount)` and
`:scale(percent)`. Scaling rounds to the nearest, with halves away from zero, and a result that
doesn't fit stops at the nearest number that does.

```stet
import you/bookahead { Adjustment, Adjustments, Arithmetic, Booking, NoCustom, Schedule }

// In main, as above:
var coffee = Schedule<Field, Int, NoCustom, Arithmetic>.new(bag, today, problems)

// 20% off, whatever the price is by then.
coffee.book(Booking {
  name: "sale",
  start: today + 24h * 7,
  end: today + 24h * 14,
  adjusts: Adjustments.of([(:price, :scale(80))], stay_on_top: true),
})

// This would cover the sale if that didn't stay on top.
coffee.book(Booking { name: "list", start: today + 24h * 9, sets: Map.of_pairs([(:price, 1200)]) })

Console.print("{coffee.preview(today + 24h * 10)[:price]}")  // 960
```

If you only learn of the price list after the sale is booked, or has begun, switch the sale on with
`coffee.set_stay_on_top("sale", true)`. Previews are then as if it had been booked that way. So do it
before the price list starts, since a switch that would change the record now or at any earlier time
is refused as retroactive. To bring back a sale that a price list has already covered, cut it short
and book the rest of it again.

For a kind of your own, on any type of value, write a type that `is Adjustment`. One schedule has
one such type, so make it a variant to have several kinds, or to keep the ready-made ones:

```stet
import json { Json }

type Pricing = by(Arithmetic) | at_most(Int)

Pricing is Adjustment<Int> {
  fn apply(self, price: Int) -> Int {
    match self {
      :by(arithmetic) => arithmetic.apply(price)
      :at_most(cap) => min(price, cap)
    }
  }
}

Pricing is Json  // Only needed to write snapshots as JSON.

fn cap_prices(edit coffee: Schedule<Field, Int, NoCustom, Pricing>, start: Moment) {
  coffee.book(Booking { name: "cap", start, adjusts: Adjustments.of([(:price, :at_most(900))]) })
}
```

`apply` has to give an answer for any value, since it's also asked about values that the record
never has. A snapshot that was saved without adjustments can be read with any kind.

## The calls

| Call | What it does |
|-|-|
| `Schedule.new(record, now, check)` | Starts a schedule. The record is a Map, and keeps the fields that it begins with. |
| `book(booking)` | Adds a booking, which has to start after the schedule's `now`. |
| `cancel(name)` | Removes a booking that hasn't started. |
| `move_end(name, end)` | Gives a booking another end, or none, even if it's permanent or in force. |
| `set_stay_on_top(name, stay_on_top)` | Switches staying on top on or off for a booking that hasn't ended. It keeps its place in the list. |
| `amend(amendments)` | Makes several of those changes, or none. Each has to be well formed in its turn, but the check and the preconditions only judge the outcome. |
| `conflicts(amendments)` | Says when and why they would go wrong, and changes nothing. |
| `would_spoil(amendments)` | Names the bookings in those conflicts. |
| `preview(at)`, `current()` | Returns the record at any moment, past or future, or at `now`. |
| `upcoming()` | Lists each future boundary, with its changes and the record after it. |
| `advance(to)` | Moves the clock on, and returns the boundaries that it passed. |
| `bookings()` | Lists the bookings, past ones too. |
| `snapshot()`, `Schedule.restore(snapshot, check)` | Converts to and from plain data, which can be written as JSON. |

A call that's refused fails with a `Refusal`, or for `advance` a `ClockWentBack`. In a real program,
call `advance(Clock.now())` before each amendment, since the schedule only knows of its own clock.
Read a saved snapshot with `json.decode_strict`. Plain `decode` skips a misspelled `end`, which makes
a temporary edit permanent, and a misspelled `adjusts`, which loses the edit. Either reading refuses a
booking without `sets`.

With `NoCustom`, either reading refuses a snapshot in which any booking has a custom precondition,
even one that has ended. But a saved precondition doesn't say what type it had. So a program with a
custom type of its own takes another program's for its own if the JSON fits, as it does when neither
has any data. Plain `decode` also skips any fields that its type lacks. To tell them apart, make
each type a variant whose cases have names of their own.

## How bookings combine

- A booking is in force from its start until just before its end. A *boundary* is a moment at which
  any start or end, and all that happens at one is checked together.
- A field begins with its initial value, and each booking in force sets or adjusts the value so far,
  in order of start. So adjustments build on each other, and a later fixed value covers all that's
  beneath it. When a temporary edit ends, the field has the value that it would have had without it.
- Adjustments that stay on top are applied after everything else, in that same order.
- Of two that start together, the shorter comes later. Of two for the very same span, the one that
  was booked later does, and moving the end of one that hasn't started counts as booking it again.
- For the very same span, setting a field clashes with setting it, and with adjusting it unless that
  stays on top. So switching that off can clash. Once they've started, neither a switch nor moving an
  end is a clash, or changes their order in the list. A booking that sets and adjusts one field, or
  adjusts it more than once, clashes with itself, even if it stays on top or the adjustments are
  equal.
- Each amendment in an `amend` has to be well formed in its turn. So two bookings that start together
  on one field can only swap their ends if one is canceled and booked again. And to put a running
  sale and a voucher over it both on top, switch the voucher first.
- A booking *shows* in a field if it's in force, sets or adjusts the field, and isn't covered. A
  change names the last applied of those that start then and show in its field, or else of those
  that end then and showed in it.
- Preconditions are tested once, at the start, after the edits that end then and before any that
  start then. Besides `:equals` and `:differs`, there's `:custom(x)`, for a type of yours that
  `is Predicate<Field, Value>`. Name that type third, as in `Schedule<Field, Int, StockOf>`.
  tests/preconditions.tests has one.
- For fields of different types, make the value a variant. For a field that may be empty, make it
  optional, and print refusals as shown below.

## Printing a refusal when a field may be empty

Stet can't print an optional value, so `"{refusal}"` doesn't compile for such a schedule. Call
`text_with` and say how a value is shown, and you get the usual words. A `Conflict` has it too.

```stet
// In main, as above:
people: Map<Text, Text?> = Map.of_pairs([("lead", some("Ann")), ("deputy", none)])
var rota = Schedule<Text, Text?>.new(people, today, rota_problems)

cover = Booking<Text, Text?> { name: "cover", start: today + 24h, only_if: [:equals("lead", none)] }
rota.book(cover) catch refusal {
  // "cover" would be spoiled at …: it needs lead = none
  Console.print(refusal.text_with(person => person else "none"))
}
```

Catch each refusal there, since one that `main` fails with is logged without those words.

## Which bookings a conflict names

A conflict names the booking whose precondition fails, or those whose start or end at that moment
causes the problem. That may be the new booking itself.

When a problem comes on, its conflict goes on to name each booking that started earlier and is still
in force, if the record would be free of the problem without that one booking. So if a dearer
supplier starts in the middle of a sale, the supplier is named and then the sale. The fields are
worked out afresh without each booking, so a price list beneath a sale can be named too. These names
are in the order of `bookings()`. They leave out any booking that the same call books or switches, or
whose end it moves, even if that alters nothing. They also leave out any whose precondition fails.

Your check can't say which fields a problem is about, so this has a limit. A booking isn't added if
the problem would be there without it too, or if it only deepens a problem that has already come on.
Dealing with the named bookings can therefore uncover others.

`restore` may find a problem that's there at `now`, such as under a stricter check. That conflict
names nobody, and the later ones are listed too. For as long as the problem lasts, it's only listed
again at a start or end without which it wouldn't be there, and names that booking. If it goes and
comes back, it's new.

## What's proved

- The record, with its adjustments applied, passes your check now and at every later moment, and each
  booking's preconditions hold when it starts, after any series of calls.
- `book`, `cancel`, `move_end`, `set_stay_on_top` and `amend` make just the change that you asked
  for. They refuse it just when it's malformed, or when the check or a precondition really would
  fail. It's malformed if it has a name that's taken or unknown, an unknown field, an end that isn't
  after its start or a clash, or if it's retroactive.
- Booking or canceling is retroactive if the start is at or before `now`. So is moving an end from or
  to such a time, once the booking has started. A switch is retroactive if the booking has ended, or
  if some field would have another value now or earlier.
- Switching a booking changes whether it stays on top, and nothing else about the bookings or their
  order. Previews are then just as if it had been made that way.
- `conflicts` and `would_spoil` fail just when the amendments are malformed. Otherwise the list of
  conflicts is empty just when the check and the preconditions would hold, and `would_spoil` has each
  name in that list once.
- `new` accepts just the records that pass your check. `:equals` and `:differs` compare as they say,
  and neither holds of a missing field.
- A preview gives each field its value from the last booking in `bookings()` that's in force and
  sets it, or else its initial value. Each later adjustment in force is applied once to the value so
  far, and then each one that stays on top. A booking that has ended has no effect on any field.
- `bookings()` is in order of start, and no name is in it twice. Of two bookings that are yet to
  start together, the shorter is later in it, and a new one goes after any with the very same span.
- A booking that's accepted has every adjustment that you listed for it in `Adjustments.of`.
- `:add` and `:scale` give the exact answer, rounded and kept in range as described above.
- No call changes the record at `now` or at any earlier time, and the clock never goes back.
- A call that fails leaves the schedule as it was.
- `upcoming` and `advance` list each boundary in their span once and in order, with the record that a
  preview of it shows, and the names of just the bookings that start and end then. It has one change
  for each field whose value differs, with both values, and the name of a booking that sets or
  adjusts the field and starts or ends then.
- Restoring a snapshot gives the same clock, initial record and bookings, past ones too. With the
  same check, it's never refused. Whatever `restore` accepts, even from a damaged snapshot, passes
  the check that it was given from then on.

### Where the proofs stop

- They start from the `Booking` or `Snapshot` that you pass in. Reading one from JSON is only tested.
- They're checked for records of Text fields and Int values, with any check, any custom precondition
  and any kind of adjustment. That an ended booking has no effect is checked for example types that
  Stet picks.
- They cover the calls that return. That no call panics is only tested, and some indexes are checked
  at run time.
- They say whether a call is refused, and not what the refusal or a conflict says.
- They assume that your check gives the same answer for two Maps with the same entries in the same
  order.

Their terms are defined in src/meaning.stet and src/asked.stet. The only code that those call is
`Precondition.holds`, which has its own claim, and your kind of adjustment.

## What's only tested

Generated calls are compared with a day-by-day model. They have every kind of precondition, up to
three on a booking, adjustments on top and beneath, switches, and restarts through JSON. That covers:

- which refusal a malformed amendment gets, apart from an unknown field, which has examples, and a
  clash with itself, which has drawn lists of edits
- each conflict's time and reason, whom it blames, and that none is left out, also in restoring a
  snapshot that's invalid at `now`. Where adjustments only bring a problem on together, the model
  just checks that each one that's named has a part in it
- which booking a change names when several could be, and the order of a boundary's names
- that a snapshot survives being written as JSON

Drawn staff rotas, with and without adjustments, test that a booking is named if a problem wouldn't
be there without its start or its end, or if it starts with one that it would have caused alone.
They also test that each new problem is blamed on someone, and that a booking with no bearing on a
problem never is. After an amendment or a restore, they test that a new problem names just the other
bookings in force that it wouldn't be there without.

Drawn custom preconditions, written as each kind of JSON value, test that a schedule with `NoCustom`
loads a snapshot just when it has none.

Drawn refusals test that `text_with` gives the words that they're printed with.

Examples cover the messages, the order of a boundary's changes, the rarer cases of blame, and which
damaged snapshots are refused, such as one with a booking that lacks `sets`.

## Speed

Every amendment goes through all the bookings, and past ones are kept so that the past can be
previewed. With ten fields, one takes about 0.6 ms among 1,000 bookings and 60 ms among 100,000. So
to load many, pass them to one `amend`, in order of start. With 100,000 permanent adjustments to one
field, one more booking takes about 50 ms, whether they all stay on top or none does, and so does a
switch. bench/main.stet times the other calls, and bench/refusals.stet and bench/adjustments.stet the
slow cases below.

Some things take more than their share as they grow:

- Bookings that start at the very same moment are compared in pairs. Loading or restoring 10,000 of
  them takes 0.5 s, and 40,000 take 11 s. Canceling as many in one `amend` takes half as long.
- The record is copied and checked at each boundary, and `upcoming` and `advance` return every copy.
- To say whom a refusal spoils, the check is run a few times for each booking that starts or ends
  while the record is invalid, and once more for each moment at which a problem that's still there
  began. Whenever a problem comes on, it's also run for each earlier booking that shows in the
  record. With 1,000 fields that each get a lasting problem, that's 0.3 s if they begin on a dozen
  dates, and 13 s if each has its own. With 2,000 it's about two minutes.
- So even brief problems are slow on a long record that has a booking in force on every field. If
  each of 1,000 fields has a problem on its own date, the refusal takes 2 s, and for 2,000 it takes
  15 s. With ten fields, 100,000 such problems take 0.3 s.
- A problem that takes several bookings together, none of which is needed for it, has the check run
  for each booking at its boundary. If three of each team of four go on holiday at once, and any two
  leave it short, the refusal takes 2 s for 1,000 people and 16 s for 2,000.
- When an edit ends, each adjustment over it is applied again. If 10,000 overlap on one field and end
  in the order that they started, each amendment takes 0.3 s, and with 40,000 it takes 6 s.
- All that stays on top of a field is applied again whenever one of those ends, or the value beneath
  them changes. If every other one of 100,000 permanent adjustments stays on top, each amendment
  takes about 2 s.
- Each switch of a booking in force goes through the past since its start twice, even in one `amend`.
  Switching on all of 1,000 running adjustments to one field takes 0.6 s, and 2,000 take 5 s.
- When a problem comes on, a field is worked out again without each adjustment that shows in it.
  After 100,000 deliveries to one field, a refusal takes 4 s for each such moment.
- While the record is invalid, a field is worked out from its last fixed value whenever an edit to it
  ends, and at each start too if something stays on top of it. A shortage that lasts through 20,000
  deliveries and as many loans takes 6 s to refuse. That goes for restoring a record that's invalid
  at `now` too, which takes 3 s if it stays so through 20,000 adjustments that stay on top.
