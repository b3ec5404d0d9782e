# bookahead

Prices, staffing plans and settings are often changed weeks before the change takes effect. This Stet
package keeps a record with such changes booked on it. It shows you the record on any date, and it
refuses a booking or a cancellation that would make the record invalid later, or spoil another
booking. It reads no clock and no files, so you tell it the time.

## Booking a change

Add the package to your program with `stet add PATH/TO/THIS/FOLDER you/bookahead`. Then:

1. Make a `Schedule` from your record, the time and a *check*. The record is a Map from fields to
   values, and the check is a function that lists what's wrong with one.
2. Call `book` for each change. A `Booking` has a name, a start and the values that it sets. If it
   has an end, its fields then go back to what they would have been without it. It may also have
   *preconditions*, which have to hold when it starts.
3. Call `preview` to see the record on any date, and `would_spoil` to try a change without making it.
4. Call `advance` as time passes. It returns each *boundary* that has gone by, which is a moment at
   which bookings start or end, with the changes that came into force there.

This is a whole program:

```stet
import you/bookahead { Booking, Schedule }

type Field = price | cost

// Lists what's wrong with a record. A valid one has no problems.
fn problems(bag: Map<Field, Int>) -> List<Text> {
  if bag[:price] < bag[:cost] { ["sold at a loss"] } else { [] }
}

fn main() {
  today = Clock.now()
  bag = Map.of_pairs([(Field.price, 1000), (Field.cost, 600)])
  var coffee = Schedule<Field, Int>.new(bag, today, problems)

  coffee.book(Booking {
    name: "sale",
    start: today + 24h * 7,
    end: today + 24h * 14,
    sets: Map.of_pairs([(:price, 700)]),
    only_if: [:equals(:price, 1000)],
  })

  Console.print("{coffee.preview(today + 24h * 10)[:price]}")  // 700

  dearer = Booking<Field, Int> {
    name: "new roaster",
    start: today + 24h,
    sets: Map.of_pairs([(:cost, 800)]),
  }

  Console.print(coffee.would_spoil([:book(dearer)]).join(", "))  // sale
  coffee.book(dearer) catch refusal {
    Console.print("{refusal}")  // "sale" would be spoiled at …: sold at a loss
  }

  for boundary in coffee.advance(today + 24h * 30) {
    for change in boundary.changes {
      // price: 1000 -> 700, and then price: 700 -> 1000
      Console.print("{change.field}: {change.from} -> {change.to}")
    }
  }
}
```

A call that's refused changes nothing. It fails with a `Refusal`, or for `advance` a `ClockWentBack`.
The schedule only knows of its own clock, so in a real program call `advance(Clock.now())` before you
change the bookings.

demo/main.stet is a longer example, which `stet run demo/main.stet` builds and runs.

## What you can rely on

Stet's prover has proved these of any series of calls, with any check:

- Your record passes your check now and at every later moment, and each booking's preconditions hold
  when it starts.
- A change to the bookings is made just as you asked. It's only refused if it's malformed, if it's
  retroactive, or if the check or a precondition really would fail.
- Once a temporary booking has ended, each field has the value that it would have had without it.
- No call rewrites the record for the present or the past, and a call that fails changes nothing.
- `advance` reports each change once and in order, with the record that a preview of it shows.

Some things are only tested: the reason that a refusal gives, which bookings it names, how it's
worded, saving a schedule as JSON and reading it back, and that no call panics. The package is
generic, so the proofs are checked for example types, such as Text fields with Int values.
[The proofs and tests in detail](#the-proofs-and-tests-in-detail) has the full lists.

## The calls

| Call | What it does |
|-|-|
| `Schedule.new(record, now, check)` | Starts a schedule. The record is a Map, and keeps the fields that it begins with. |
| `book(booking)` | Adds a booking, which has to start after the schedule's `now`. |
| `cancel(name)` | Removes a booking that hasn't started. |
| `move_end(name, end)` | Gives a booking another end, or none, even if it's permanent or in force. |
| `set_stay_on_top(name, stay_on_top)` | Switches staying on top on or off for a booking that hasn't ended. It keeps its place in the list. |
| `amend(amendments)` | Makes several of those changes, or none. Each has to be well formed in its turn, but the check and the preconditions only judge the outcome. |
| `conflicts(amendments)` | Says when and why they would go wrong, and changes nothing. |
| `would_spoil(amendments)` | Names the bookings in those conflicts. |
| `preview(at)`, `current()` | Returns the record at any moment, past or future, or at `now`. |
| `upcoming()` | Lists each future boundary, with its changes and the record after it. |
| `advance(to)` | Moves the clock on, and returns the boundaries that it passed. |
| `bookings()` | Lists the bookings, past ones too. |
| `snapshot()`, `Schedule.restore(snapshot, check)` | Converts to and from plain data, which can be written as JSON. |

## Adjustments

A booking can adjust fields, as well as or instead of setting them. Name the kind of adjustment as
the schedule's fourth type. `Arithmetic` comes ready-made for `Int`, with `:add(amount)` and
`:scale(percent)`. Scaling rounds to the nearest, with halves away from zero, and a result that
doesn't fit stops at the nearest number that does.

To try it, replace the import in the program above with this one:

```stet
import you/bookahead { Adjustment, Adjustments, Arithmetic, Booking, NoCustom, Schedule }
```

Then add this at the end of `main`:

```stet
var tea = Schedule<Field, Int, NoCustom, Arithmetic>.new(bag, today, problems)

// This takes 20% off, whatever the price is by then.
tea.book(Booking {
  name: "sale",
  start: today + 24h * 7,
  end: today + 24h * 14,
  adjusts: Adjustments.of([(:price, :scale(80))], stay_on_top: true),
})

// This would cover the sale if that didn't stay on top.
tea.book(Booking { name: "list", start: today + 24h * 9, sets: Map.of_pairs([(:price, 1200)]) })

Console.print("{tea.preview(today + 24h * 10)[:price]}")  // 960
```

If you only learn of the price list after the sale is booked, or has begun, switch the sale on with
`tea.set_stay_on_top("sale", true)`. Previews are then as if it had been booked that way. So do it
before the price list starts, since a switch that would change the record now or at any earlier time
is refused as retroactive. To bring back a sale that a price list has already covered, cut it short
and book the rest of it again.

For a kind of your own, on any type of value, write a type that `is Adjustment`. One schedule has
one such type, so make it a variant to have several kinds, or to keep the ready-made ones. This goes
just below that import:

```stet
import json { Json }

type Pricing = by(Arithmetic) | at_most(Int)

Pricing is Adjustment<Int> {
  fn apply(self, price: Int) -> Int {
    match self {
      :by(arithmetic) => arithmetic.apply(price)
      :at_most(cap) => min(price, cap)
    }
  }
}

Pricing is Json  // Only needed to write snapshots as JSON.

fn cap_prices(edit coffee: Schedule<Field, Int, NoCustom, Pricing>, start: Moment) {
  coffee.book(Booking { name: "cap", start, adjusts: Adjustments.of([(:price, :at_most(900))]) })
}
```

`apply` has to give an answer for any value, since it's also asked about values that the record
never has.

## How bookings combine

- A booking is in force from its start until just before its end. All that happens at one boundary
  is checked together.
- A field begins with its initial value, and each booking in force sets or adjusts the value so far,
  in order of start. So adjustments build on each other, and a later fixed value covers all that's
  beneath it. When a temporary edit ends, the field has the value that it would have had without it.
- Adjustments that stay on top are applied after everything else, in that same order.
- Of two that start together, the shorter comes later. Of two for the very same span, the one that
  was booked later does, and moving the end of one that hasn't started counts as booking it again.
- For the very same span, setting a field clashes with setting it, and with adjusting it unless that
  stays on top. So switching that off can clash. Once they've started, neither a switch nor moving an
  end is a clash, or changes their order in the list. A booking that sets and adjusts one field, or
  adjusts it more than once, clashes with itself, even if it stays on top or the adjustments are
  equal.
- Each amendment in an `amend` has to be well formed in its turn. So two bookings that start together
  on one field can only swap their ends if one is canceled and booked again. And to put a running
  sale and a voucher over it both on top, switch the voucher first.
- A booking *shows* in a field if it's in force, sets or adjusts the field, and isn't covered. A
  change names the last applied of those that start then and show in its field, or else of those
  that end then and showed in it.
- Preconditions are tested once, at the start, after the edits that end then and before any that
  start then. Besides `:equals` and `:differs`, there's `:custom(x)`, for a type of yours that
  `is Predicate<Field, Value>`. Name that type third, as in `Schedule<Field, Int, StockOf>`.
  tests/shop.tests defines `StockOf`.
- For fields of different types, make the value a variant. For a field that may be empty, make it
  optional, and print refusals as shown below.

## Which bookings a conflict names

A `Conflict` is something that would go wrong at one moment, and a refusal lists them all. It names
the booking whose precondition fails, or those whose start or end at that moment causes the problem.
That may be the new booking itself.

When a problem comes on, its conflict goes on to name each booking that started earlier and is still
in force, if the record would be free of the problem without that one booking. So if a dearer
supplier starts in the middle of a sale, the supplier is named and then the sale. The fields are
worked out afresh without each booking, so a price list beneath a sale can be named too. These names
are in the order of `bookings()`. They leave out any booking that the same call books or switches, or
whose end it moves, even if that alters nothing. They also leave out any whose precondition fails.

Your check can't say which fields a problem is about, so this has a limit. A booking isn't added if
the problem would be there without it too, or if it only deepens a problem that has already come on.
Dealing with the named bookings can therefore uncover others.

`restore` may find a problem that's there at `now`, such as under a stricter check. That conflict
names nobody, and the later ones are listed too. For as long as the problem lasts, it's only listed
again at a start or end without which it wouldn't be there, and names that booking. If it goes and
comes back, it's new.

## Printing a refusal when a field may be empty

Stet can't print an optional value, so `"{refusal}"` doesn't compile for such a schedule. Call
`text_with` and say how a value is shown, and you get the usual words. A `Conflict` has it too.

This is another whole program:

```stet
import you/bookahead { Booking, Schedule }

fn rota_problems(rota: Map<Text, Text?>) -> List<Text> {
  if rota["lead"] is none and rota["deputy"] is none { ["nobody in charge"] } else { [] }
}

fn main() {
  today = Clock.now()
  people: Map<Text, Text?> = Map.of_pairs([("lead", some("Ann")), ("deputy", none)])
  var rota = Schedule<Text, Text?>.new(people, today, rota_problems)

  cover = Booking<Text, Text?> { name: "cover", start: today + 1h, only_if: [:equals("lead", none)] }
  rota.book(cover) catch refusal {
    // "cover" would be spoiled at …: it needs lead = none
    Console.print(refusal.text_with(person => person else "none"))
  }
}
```

Catch each refusal there, since one that `main` fails with is logged without those words.

## Saving a schedule

`snapshot()` returns all of a schedule but its check, and `Schedule.restore` takes that back. A
snapshot can be written as JSON, but not in Stet's binary format. One that was saved without
adjustments can be read with any kind.

Read a saved snapshot with `json.decode_strict`. Plain `decode` skips a misspelled key. So a
misspelled `end` makes a temporary edit permanent, `adjusts` loses the edit, `only_if` loses the
preconditions, and `stay_on_top` turns that off. Either reading refuses a booking without `sets`.

With `NoCustom`, either reading refuses a snapshot in which any booking has a custom precondition,
even one that has ended. But a saved precondition doesn't say what type it had. So a program with a
custom type of its own takes another program's for its own if the JSON fits, as it does when neither
has any data. Plain `decode` also skips any fields that its type lacks. To tell them apart, make
each type a variant whose cases have names of their own.

## Speed

Every amendment goes through all the bookings, and past ones are kept so that the past can be
previewed. With ten fields, one takes about 0.5 ms among 1,000 bookings and 65 ms among 100,000. With
100,000 permanent adjustments to one field, one more booking takes 20 to 80 ms, whether they all stay
on top or none does, and so does a switch.

To keep it that fast:

- **Load many bookings in one `amend`, in order of start.** That takes 0.1 s for 200,000 prices.
  Listed product by product, the same prices take over a minute.
- **Keep numbers out of a problem's text.** Each new wording is a new problem. Through 4,000
  deliveries, "oversold by 3" takes 9 s to refuse, where "oversold" takes 6 ms.
- **Avoid canceling, moving or switching thousands of bookings at once.** In one `amend`, canceling
  40,000 takes 6 s and moving their ends 20 s, even if their starts differ. Switching 5,000 running
  sales takes 44 s even on separate fields, and 2,000 on one field take 4 s.
- **Advance a long record a little at a time, and avoid `upcoming` on one.** Both return a copy of
  the record for each boundary. Advancing past 5,000 products' sales, each on its own dates, takes
  2.4 GB.
- **Put edits for the very same span in one booking.** Such bookings are compared in pairs, so
  loading 10,000 takes 0.4 s, and 40,000 take 7 s. Restoring them before they start does that again.
- **Avoid piling thousands of temporary adjustments on one field.** When an edit ends, each
  adjustment over it is applied again. If 10,000 overlap and end in the order that they started, each
  amendment takes 0.2 s, and with 40,000 it takes 5 s.
- **Keep all of a field's many adjustments on top, or none.** Those on top are applied again whenever
  one of them ends, or the value beneath them changes. If every other one of 100,000 permanent
  adjustments stays on top, each amendment takes 1.3 s.

Expect a large refusal to be slow, since your check is run many times to say who's to blame. It's run
for each booking that starts or ends while the record is invalid, and again for each moment at which
a problem that's still there began. Whenever a problem comes on, it's also run for each earlier
booking that shows in the record.

| What's refused | How long it takes |
|-|-|
| Ten fields have 100,000 brief problems between them. | 0.3 s |
| Each of 1,000 fields gets a lasting problem, on one of a dozen dates. | 0.3 s |
| Each of 1,000 fields gets a lasting problem, on its own date. | 18 s, or 150 s for 2,000 |
| Each of 1,000 fields has a booking in force, and a brief problem on its own date. | 2 s, or 21 s for 2,000 |
| Of 1,000 people in teams of four, three of each team go on holiday at once, and any two leave it short. | 3 s, or 19 s for 2,000 |
| The stock runs out after 100,000 deliveries. | 3 s each time that it runs out |
| A shortage lasts through 20,000 deliveries and as many loans. | 6 s |
| A restored record is invalid at `now`, and stays so through 20,000 adjustments that stay on top. | 5 s |

These figures are from the programs in bench/ and from test/many_deliveries.stet, each built with
`stet build`. Take them as rough. The refusal after 100,000 deliveries has also been measured at
14 s, and it takes 22 s under `stet run`, which doesn't optimize.

## The proofs and tests in detail

### What's proved

- The record, with its adjustments applied, passes your check now and at every later moment, and each
  booking's preconditions hold when it starts, after any series of calls.
- `book`, `cancel`, `move_end`, `set_stay_on_top` and `amend` make just the change that you asked
  for. They refuse it just when it's malformed, or when the check or a precondition really would
  fail. It's malformed if it has a name that's taken or unknown, an unknown field, an end that isn't
  after its start or a clash, or if it's retroactive.
- Booking or canceling is retroactive if the start is at or before `now`. So is moving an end from or
  to such a time, once the booking has started. A switch is retroactive if the booking has ended, or
  if some field would have another value now or earlier.
- Switching a booking changes whether it stays on top, and nothing else about the bookings or their
  order. Previews are then just as if it had been made that way.
- `conflicts` and `would_spoil` fail just when the amendments are malformed. Otherwise the list of
  conflicts is empty just when the check and the preconditions would hold, and `would_spoil` has each
  name in that list once.
- `new` accepts just the records that pass your check. `:equals` and `:differs` compare as they say,
  and neither holds of a missing field.
- A preview gives each field its value from the last booking in `bookings()` that's in force and
  sets it, or else its initial value. Each later adjustment in force is applied once to the value so
  far, and then each one that stays on top. A booking that has ended has no effect on any field.
- `bookings()` is in order of start, and no name is in it twice. Of two bookings that are yet to
  start together, the shorter is later in it, and a new one goes after any with the very same span.
- A booking that's accepted has every adjustment that you listed for it in `Adjustments.of`.
- `:add` and `:scale` give the exact answer, rounded and kept in range as described above.
- No call changes the record at `now` or at any earlier time, and the clock never goes back.
- A call that fails leaves the schedule as it was.
- `upcoming` and `advance` list each boundary in their span once and in order, with the record that a
  preview of it shows, and the names of just the bookings that start and end then. It has one change
  for each field whose value differs, with both values, and the name of a booking that sets or
  adjusts the field and starts or ends then.
- Restoring a snapshot gives the same clock, initial record and bookings, past ones too. With the
  same check, it's never refused. Whatever `restore` accepts, even from a damaged snapshot, passes
  the check that it was given from then on.

### Where the proofs stop

- They start from the `Booking` or `Snapshot` that you pass in. Reading one from JSON is only tested.
- They're checked for records of Text fields and Int values, with any check, any custom precondition
  and any kind of adjustment. That an ended booking has no effect is checked for example types that
  Stet picks.
- They cover the calls that return. That no call panics is only tested, and some indexes are checked
  at run time.
- They say whether a call is refused, and not what the refusal or a conflict says.
- They assume that your check gives the same answer for two Maps with the same entries in the same
  order.

Their terms are defined in src/meaning.stet and src/asked.stet. The only code that those call is
`Precondition.holds`, which has its own claim, and your kind of adjustment.

### What's only tested

Generated calls are compared with a day-by-day model. They have every kind of precondition, up to
three on a booking, adjustments on top and beneath, switches, and restarts through JSON. That covers:

- which refusal a malformed amendment gets, apart from an unknown field, which has examples, and a
  clash with itself, which has drawn lists of edits
- each conflict's time and reason, whom it blames, and that none is left out, also in restoring a
  snapshot that's invalid at `now`. Where adjustments only bring a problem on together, the model
  just checks that each one that's named has a part in it
- which booking a change names when several could be, and the order of a boundary's names
- that a snapshot survives being written as JSON

Drawn staff rotas, with and without adjustments, test that a booking is named if a problem wouldn't
be there without its start or its end, or if it starts with one that it would have caused alone.
They also test that each new problem is blamed on someone, and that a booking with no bearing on a
problem never is. After an amendment or a restore, they test that a new problem names just the other
bookings in force that it wouldn't be there without.

Drawn custom preconditions, written as each kind of JSON value, test that a schedule with `NoCustom`
loads a snapshot just when it has none.

Drawn fixed values test that a schedule with no kind of adjustment gives the same answers as one that
has a kind.

Drawn refusals test that `text_with` gives the words that they're printed with.

Examples cover the messages, the order of a boundary's changes, the rarer cases of blame, and which
damaged snapshots are refused, such as one with a booking that lacks `sets`.
