# Notes

## Open questions about the spec
None.

## Rules that must always hold
1. My record is valid now and at every moment to come, with its adjustments applied, whatever has
   been booked or canceled.
2. No booking comes into force with a precondition unmet.
3. When my temporary edit or adjustment ends, the field has exactly the value that it would have had
   without it, whatever was rounded.
4. Nothing changes what the record is now, or was at any earlier time.
5. A refusal changes nothing, and I'm only refused for a real reason.
6. What I previewed is what happens, and advancing the clock tells me of each change once, in order.
7. When a problem comes on, I'm told of each other booking in force without which it wouldn't be
   there.
8. A booking that has no bearing on a problem is never named for it.
9. At every moment, each adjustment that shows is applied just once, to the value that's beneath it
   then.
10. A switch changes nothing about any booking, except whether this one stays on top.
11. After an accepted switch, previews are just as if the booking had been made that way.
12. If a booking is accepted, it has every adjustment that I listed for it.
13. A program without custom preconditions never loads one and takes it as met.
14. A refused restore lists every conflict, whether or not the record is valid at the present.

## Other rules that a user would notice
- The bookings in force set or adjust a field in the order of `bookings()`, and the adjustments that
  stay on top come after all of those. So a new fixed price in the middle of a sale cuts the sale
  short, unless the sale is an adjustment that stays on top.
- Of two bookings for the very same span, the one booked first is listed first. Moving the end of one
  that hasn't started counts as booking it again.
- For the very same span, setting a field clashes with adjusting it, unless the adjustment stays on
  top. A booking that sets and adjusts one field, or adjusts it more than once, clashes with
  itself, even if it stays on top or the adjustments are equal.
- Staying on top can be switched on or off until the booking ends. It keeps its place in the list.
  Switching off can clash before it starts, but not afterward. A switch that alters nothing is
  accepted, also for a booking with no adjustments, unless the booking has ended.
- A switch is retroactive if some field would have another value now or at any earlier moment. One
  that only changes the order of edits, and none of those values, is accepted. To bring back a sale
  that a price list has covered, cut it short and book the rest of it again.
- Each switch in an `amend` has to keep the past in its turn. So to put a running sale and a voucher
  over it both on top, switch the voucher first.
- The refusals for an unknown field, and for any clash, always say "edits".
- The limit of a second for one more booking among 100,000 adjustments doesn't cover those of which
  only some stay on top.
- The ready-made adjustments are for `Int`. Scaling rounds halves away from zero, the percentage may
  be zero or negative, and a result that doesn't fit stops at the nearest number that does.
- A change names the last applied of the bookings that start then and show in the field, or else the
  last applied of those that end then and showed in it.
- A booking that the call switches, or whose end it moves, isn't named for being in force, even if
  that alters nothing. Nor is one that the call cancels and books again unchanged.
- A precondition is tested once, at its booking's start. It needn't stay true afterward.
- A booking in force may have its end moved, while both the old end and the new one are in the
  future. It can't be canceled.
- A clash in the middle of an `amend` is refused. So two bookings that start together on one field
  can only swap their ends if one is canceled and booked again.
- A refusal lists every conflict and everyone to blame, even when that makes a huge one slow.
- A booking's name stays taken after it has ended, and is only freed by canceling it.
- A booking may set and adjust no fields. It then only guards its preconditions, and still makes
  boundaries.
- A booking that's in force keeps its rank among those that started with it when its end is moved.
- A permanent booking that's in force may be given an end, which reverts it from then on.
- A preview of a time before the schedule began shows the record that it began with.
- In a list of conflicts, a booking whose precondition fails is taken not to happen, so those that
  rely on it are listed too. One that only makes the record invalid is taken to happen.
- A problem is blamed on a booking that starts or ends at that moment, if it wouldn't be there
  without that, or if the booking would have caused it alone on the last record that was free of it.
  The second doesn't apply to a problem that has lasted since `now`.
  A new problem is also blamed on those that only bring it on together. A booking's edits are judged
  together, including any that sets the value that's already there or that a shorter booking covers.
  The end of a fixed value is judged by the value that it uncovers. To tell who's to blame, the
  check and the adjustments are also called on values that the record would never have.
- To tell whether an adjustment causes a problem alone, just that start or end is made on the last
  record that was free of the problem, in its place among the adjustments that showed in that record.
  So a price list is judged with the sale that stayed on top of it, and a loan that was made after
  the stock ran out isn't named for ending.
- A new problem also names the bookings in force that it needs, as README.md says. Each is taken away
  whole, and its fields are worked out afresh, so a price list beneath a sale can be named. The
  preconditions of other bookings aren't tested again without it.
- `restore` books nothing, so its refusal may name any booking in force.
- Problems are told apart by their text, and one that goes and comes back is a new one. So a booking
  bears on a problem if the check would word it differently without that booking, or leave it out.
- Restoring a snapshot checks the present and the future again, and trusts the past. Bookings that
  are out of order in it are put in order of start.
- `:custom(NoCustom {})` is never met, so a booking that has it is refused.
- A saved booking has to have `sets`, even if it's empty, and any reading refuses one without it.
- A booking with several faults is refused for the first of these: it's retroactive, its name is
  taken, it ends too soon, it sets or adjusts an unknown field, it clashes with itself, it clashes
  with another.
