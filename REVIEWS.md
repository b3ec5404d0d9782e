# Reviews

## 2027-01-07, of 8c414e5

I called the package from a separate program. On 150,000 drawn schedules, with up to 22 bookings,
many ties, moved ends and switches, I compared previews, retroactive switches, JSON round trips and
the names in `restore`'s 238,000 conflicts with brute force. None differed, and nothing panicked. I
also tried optional values with a kind of my own, dates 16,000 years off, odd names, the largest Int,
JSON that's cut short or has a key twice, and a snapshot of 300,000 bookings. Those were all right.

Each case below starts on day 0, with Text fields price 100, cost 50 and stock 10. A record is
invalid if the stock is below 0.

### Bugs

1. **Of two adjustments to one field in a booking, the first is silently lost.**
   - Input: book "orders" from day 10, with
     `adjusts: Adjustments.of([("stock", :add(-8)), ("stock", :add(-7))])`.
   - Right answer: a refusal, either since the stock would be -5, or as a clash with itself.
     README.md says that adjustments build on each other, and sets no limit of one for each field.
     The same two orders as two bookings are refused as oversold, and a booking that sets and
     adjusts one field is refused too.
   - What it did: accepted it, and previewed a stock of 3. Likewise
     `[("price", :scale(80)), ("price", :add(-5))]` gives a price of 95, and not 75. The snapshot has
     no trace of the first adjustment.

2. **A schedule without custom preconditions loads a snapshot that has some, and takes them as met.**
   - Input: on a `Schedule<Text, Int, StockOf>`, book "delivery", stock = 20 from day 1, and "sale",
     price = 80 from day 2, only if `:custom(StockOf { at_least: 20 })`. Save it as JSON. Read it with
     `json.decode<Snapshot<Text, Int>>`, restore it, and cancel "delivery".
   - Right answer: reading or restoring fails, as it does when a schedule without adjustments is given
     a snapshot with some. Rule 2 in NOTES.md says that no booking starts with a precondition unmet.
     The first schedule refuses that cancellation.
   - What it did: restored it and accepted the cancellation. Saved again, the precondition is
     `{"custom":{}}`, so the 20 is lost, and the first program can't read the snapshot any more.
   - `decode_strict` refuses that one, but not one whose predicate has no fields, such as
     `data WellStocked {}` for a stock of at least 20. There the sale came into force with 10 in stock.

### For the owner to decide

- **Plain `json.decode` skips more than README.md warns of.** A misspelled `only_if` loses the
  preconditions. A misspelled `stay_on_top` turns it off, so a sale of 20% over a list price of 120
  gives 120, and not 96. `decode_strict` refuses both. Should any reading refuse them, as with `sets`?
- **A check that puts a number in its words makes a refusal very slow,** since each new wording is a
  new problem. With 10,000 deliveries of 1 and an earlier order of 10,001, "oversold by {n}" takes
  72 s to refuse, with 50 million names. For 4,000 it takes 6 s, where plain "oversold" takes 4 ms.
  A stock that goes short at every other one of 10,000 adjustments takes 37 s even so. NOTES.md allows
  this, but README.md doesn't advise keeping numbers out of a problem's text.
- **Many cancellations or moved ends in one `amend` are slow even if the starts all differ.**
  README.md only says so of bookings that start together. Moving the ends of 40,000 takes 13 s, and
  of 100,000 it takes 88 s. Canceling 100,000 takes 28 s, where saving and restoring 300,000 takes
  0.3 s.
- **Switching many running sales in one `amend` is slow even if each has its own field.** With a sale
  and ten earlier prices for each of 5,000 products, it takes 22 s, though the sales began an hour
  ago. On one field, 4,000 take 16 s.
