// Which fields a booking edits, and which edits clash.

part of bookahead

// The way in which a booking edits a field.
type Way = sets | adjusts_beneath | adjusts_on_top

fn Adjustments.way(self) -> Way {
  if @stay_on_top { :adjusts_on_top } else { :adjusts_beneath }
}

// Visits the fields that the booking sets, and then those that it adjusts.
fn Booking.each_edit(self, visit: fn(Field, Way)) {
  for field, _ in @sets { visit(field, :sets) }
  adjusts = @adjusts else return
  for field, _ in adjusts.fields { visit(field, adjusts.way()) }
}

// The first field, in that same order, whose edit is wanted.
fn Booking.first_edit(self, is_wanted: pure fn(Field, Way) -> Bool) -> Field? {
  claim (result is not none)
    == ((any field, _ in @sets { is_wanted(field, :sets) })
      or (@adjusts is some(adjusts)
        and any field, _ in adjusts.fields { is_wanted(field, adjusts.way()) }))

  for field, _ in @sets {
    if is_wanted(field, :sets) { return field }
  }

  adjusts = try @adjusts
  for field, _ in adjusts.fields {
    if is_wanted(field, adjusts.way()) { return field }
  }

  none
}

// A field on which the booking clashes with itself.
fn Booking.edited_twice(self) -> Field? {
  @first_edit((field, way) => way is not :sets and @sets.has(field)) else @adjusts?.repeated
}

// If a booking sets a field over just the span that another edits it, the other could silently be
// lost, unless it stays on top.
fn Booking.clashing_field(self, other: Booking<Field, Value, Custom, Kind>) -> Field? {
  proved require other.start == @start and other.end == @end
  claim (result is not none) == @clashes_with(other)

  // The first search finds any field that both of them set, so the second needn't.
  @first_edit((field, way) => way is not :adjusts_on_top and other.sets.has(field))
    else other.first_edit((field, way) => way is :adjusts_beneath and @sets.has(field))
}
