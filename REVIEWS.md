# Reviews

## 2027-01-07, of 8c414e5

I called the package from a separate program. On 150,000 drawn schedules, with up to 22 bookings,
many ties, moved ends and switches, I compared previews, retroactive switches, JSON round trips and
the names in `restore`'s 238,000 conflicts with brute force. None differed, and nothing panicked. I
also tried optional values with a kind of my own, dates 16,000 years off, odd names, the largest Int,
JSON that's cut short or has a key twice, and a snapshot of 300,000 bookings. Those were all right.

Each case below starts on day 0, with Text fields price 100, cost 50 and stock 10. A record is
invalid if the stock is below 0.

### Bugs

1. **Of two adjustments to one field in a booking, the first is silently lost.**
   - Input: book "orders" from day 10, with
     `adjusts: Adjustments.of([("stock", :add(-8)), ("stock", :add(-7))])`.
   - Right answer: a refusal, either since the stock would be -5, or as a clash with itself.
     README.md says that adjustments build on each other, and sets no limit of one for each field.
     The same two orders as two bookings are refused as oversold, and a booking that sets and
     adjusts one field is refused too.
   - What it did: accepted it, and previewed a stock of 3. Likewise
     `[("price", :scale(80)), ("price", :add(-5))]` gives a price of 95, and not 75. The snapshot has
     no trace of the first adjustment.

2. **A schedule without custom preconditions loads a snapshot that has some, and takes them as met.**
   - Input: on a `Schedule<Text, Int, StockOf>`, book "delivery", stock = 20 from day 1, and "sale",
     price = 80 from day 2, only if `:custom(StockOf { at_least: 20 })`. Save it as JSON. Read it with
     `json.decode<Snapshot<Text, Int>>`, restore it, and cancel "delivery".
   - Right answer: reading or restoring fails, as it does when a schedule without adjustments is given
     a snapshot with some. Rule 2 in NOTES.md says that no booking starts with a precondition unmet.
     The first schedule refuses that cancellation.
   - What it did: restored it and accepted the cancellation. Saved again, the precondition is
     `{"custom":{}}`, so the 20 is lost, and the first program can't read the snapshot any more.
   - `decode_strict` refuses that one, but not one whose predicate has no fields, such as
     `data WellStocked {}` for a stock of at least 20. There the sale came into force with 10 in stock.

### For the owner to decide

- **Plain `json.decode` skips more than README.md warns of.** A misspelled `only_if` loses the
  preconditions. A misspelled `stay_on_top` turns it off, so a sale of 20% over a list price of 120
  gives 120, and not 96. `decode_strict` refuses both. Should any reading refuse them, as with `sets`?
- **A check that puts a number in its words makes a refusal very slow,** since each new wording is a
  new problem. With 10,000 deliveries of 1 and an earlier order of 10,001, "oversold by {n}" takes
  72 s to refuse, with 50 million names. For 4,000 it takes 6 s, where plain "oversold" takes 4 ms.
  A stock that goes short at every other one of 10,000 adjustments takes 37 s even so. NOTES.md allows
  this, but README.md doesn't advise keeping numbers out of a problem's text.
- **Many cancellations or moved ends in one `amend` are slow even if the starts all differ.**
  README.md only says so of bookings that start together. Moving the ends of 40,000 takes 13 s, and
  of 100,000 it takes 88 s. Canceling 100,000 takes 28 s, where saving and restoring 300,000 takes
  0.3 s.
- **Switching many running sales in one `amend` is slow even if each has its own field.** With a sale
  and ten earlier prices for each of 5,000 products, it takes 22 s, though the sales began an hour
  ago. On one field, 4,000 take 16 s.

## 2027-01-07, of f1d4bdf

The code is as it was for the review above, so its two bugs are still there. I looked elsewhere, from
programs that add the package with `stet add`.

On 100,000 drawn schedules I compared `conflicts` with brute force, for batches of up to seven mixed
amendments, with preconditions that fail, adjustments of my own and a check that isn't monotonic.
That covered 1,020,000 unmet preconditions, and the names in 291,000 conflicts about the check. None
differed, and nothing panicked. Snapshots came back exactly from JSON with Decimals, infinities,
variants, records, Maps, Sets and the last possible Moment, and with tuples, optionals and Moments as
fields. README.md's examples run, and a program that uses the package can be released. Canceling the
first of 100,000 bookings that each rely on the one before names all the rest in 0.1 s.

### Bugs

1. **If the record is invalid at `now`, `restore` leaves out every later conflict.** This one is
   small, since the snapshot is rightly refused.
   - Input: on day 0, with price 100, cost 50 and stock 10, book "order", stock = 2 from day 5.
     Restore its snapshot with a stricter check, which says "thin margin" unless the price is more
     than twice the cost, and "low stock" if the stock is below 5.
   - Right answer: two conflicts. One is "thin margin" on day 0, which names nobody, and the other is
     "low stock" on day 5, which names "order". NOTES.md says that a refusal lists every conflict, and
     that restoring checks the present and the future. Its "a record that's invalid at `now` names
     nobody" could be stretched to cover this, but "low stock" is another problem on another day.
   - What it did: gave "thin margin" alone. With the snapshot's price mended to 101, it was refused
     again, and only then for "order".

### For the owner to decide

- **A refusal can't be printed if the values are optional,** which is what README.md advises for a
  field that may be empty. On a `Schedule<Text, Text?>`, its `Console.print("{refusal}")` doesn't
  compile. If `main` fails with the refusal, it logs "error: Refusal" and a trace, with no booking,
  date or problem. So such a caller has to word every refusal itself, and README.md doesn't say so.
- **A snapshot can't be saved in Stet's binary format.** `data Saved is Bytes { snapshot: … }` doesn't
  compile, since `Precondition` has no line for that format. README.md only promises JSON.
- **`advance` can take gigabytes on a long price list.** With 5,000 products that each have one sale
  on dates of their own, advancing past them all takes 3.9 GB, and 2,000 take 0.6 GB. README.md says
  that every copy of the record is returned, but only under Speed, and with no word of memory.
- **Loading out of order is some 600 times slower.** In one `amend`, 200,000 prices for ten products
  take 70 s if they're listed product by product, and 0.1 s in order of start. README.md advises that
  order, but doesn't list the other among the slow cases.
