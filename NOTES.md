# Notes

## Open questions about the spec
None.

## Rules that must always hold
1. My record is valid now and at every moment to come, with its adjustments applied, whatever has
   been booked or canceled.
2. No booking comes into force with a precondition unmet. A program without custom preconditions
   never loads one and takes it as met.
3. When my temporary edit or adjustment ends, the field has exactly the value that it would have had
   without it, whatever was rounded.
4. Nothing changes what the record is now, or was at any earlier time.
5. A refusal changes nothing, and I'm only refused for a real reason.
6. What I previewed is what happens, and advancing the clock tells me of each change once, in order.
7. When a problem comes on, I'm told of each other booking in force without which it wouldn't be
   there. A booking that has no bearing on a problem is never named for it.
8. A refusal lists every conflict and everyone to blame, even when that makes a huge one slow. So
   does a refused restore, whether or not the record is valid at the present.
9. If a booking is accepted, it has every adjustment that I listed for it. At every moment, each
   adjustment that shows is applied just once, to the value that's beneath it then.
10. A switch changes nothing about any booking, except whether this one stays on top. Previews are
    then just as if the booking had been made that way.

## Other rules that a user would notice

### Bookings
- A booking may set and adjust no fields. It then only guards its preconditions, and still makes
  boundaries.
- A booking's name stays taken after it has ended, and is only freed by canceling it.
- A booking with several faults is refused for the first of these: it's retroactive, its name is
  taken, it ends too soon, it sets or adjusts an unknown field, it clashes with itself, it clashes
  with another. The words for the last three say "edits", whether the field is set or adjusted.
- `:custom(NoCustom {})` is never met, so a booking that has it is refused.
- The percentage in `:scale` may be zero or negative.
- A switch that alters nothing is accepted until the booking ends, even if it has no adjustments.
- A preview of a time before the schedule began shows the record that it began with.
- One more booking among 100,000 permanent adjustments to one field takes under a second, unless
  only some of them stay on top.

### Conflicts
- In a list of conflicts, a booking whose precondition fails is taken not to happen, so those that
  rely on it are listed too. One that only makes the record invalid is taken to happen.
- Problems are told apart by their text, and one that goes and comes back is a new one. So a booking
  bears on a problem if the check would word it differently without that booking, or leave it out.
- A problem is blamed on a booking that starts or ends at that moment, if it wouldn't be there
  without that, or if the booking would have caused it alone. A new problem is also blamed on those
  that only bring it on together.
- To tell whether a booking causes a problem alone, just its start or end is made on the last record
  that was free of the problem, in its place among the adjustments that showed in that record. So a
  price list is judged with the sale that stayed on top of it, and a loan that was made after the
  stock ran out isn't named for ending. The end of a fixed value is judged by the value that it
  uncovers.
- A booking's edits are judged together, including any that sets the value that's already there or
  that a shorter booking covers. A booking in force is taken away whole, and the preconditions of
  the others aren't tested again without it.
- To tell who's to blame, the check is also called on records that the schedule would never have.

### Snapshots
- Restoring a snapshot checks the present and the future again, and trusts the past. It books
  nothing, so its refusal may name any booking in force.
- Bookings that are out of order in a snapshot are put in order of start.
