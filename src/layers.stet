// Finds the bookings that show in the record, and what lies under each. An Overlay can't say, since
// it keeps no names and forgets what a permanent edit covers.

part of bookahead

// It's only filled in once there's a problem, so an accepted amendment doesn't pay for it. From
// then on it's kept up, so that a long refusal doesn't search all the bookings for each problem.
type Layers<Field: Key + Copy + Owned> {
  count: Size = 0,  // How many of the agenda's bookings have been laid.
  // The positions of those that set each field. One that has ended stays until it comes to the top.
  stacks: Map<Field, List<Int>> = Map(),
  amended: Set<Text>? = none,  // The bookings that the call books, or whose end it moves.
}

// The bookings that started before this moment and show in the record at it, in order, apart from
// those that the amendments book or move. Each has the values that its fields would have without
// it. `at` mustn't go back from one call to the next.
fn Agenda.standing(
  self,
  at: Moment,
  dropped: Set<Text>,
  amendments: [Amendment<Field, Value, Custom, Kind>],
  edit layers: Layers<Field>,
) -> Map<Text, Map<Field, Value>> {
  amended = layers.amended.take() else booked_or_moved(amendments)
  for position in layers.count..@count_started(at) {
    if dropped.has(@bookings[position].name) { continue }
    for field, _ in @bookings[position].sets {
      layers.stacks.get_or_insert(field, []).push(position)
    }
  }

  layers.count = @count_started(at)
  var otherwise = Map<Int, Map<Field, Value>>()
  for field, edit stack in layers.stacks {
    top = @uncover(edit stack, at) else continue
    if @bookings[top].start == at or amended.has(@bookings[top].name) { continue }
    _ = stack.pop()
    otherwise.get_or_insert(top, Map())[field] = match @uncover(edit stack, at) {
      some(under) => @bookings[under].sets[field]
      none => @initial[field]
    }

    stack.push(top)
  }

  layers.amended = amended
  Map.of(otherwise.keys().sorted(), position => (@bookings[position].name, otherwise[position]))
}

// Takes the bookings that have ended off the top of a stack, and returns the one that's left there.
fn Agenda.uncover(self, edit stack: List<Int>, at: Moment) -> Int? {
  while stack.last() is some(top) and has_passed(@bookings[top].end, at) { _ = stack.pop() }
  stack.last()
}

fn booked_or_moved<Field: Key + Copy + Owned, Value: Equal + Copy + Owned, Custom: Predicate<Field, Value> + Copy + Owned, Kind: Adjustment<Value> + Copy + Owned>(
  amendments: [Amendment<Field, Value, Custom, Kind>],
) -> Set<Text> {
  var names = Set<Text>()
  for amendment in amendments {
    match amendment {
      :book(booking) => names.add(booking.name)
      :move_end(name, _) => names.add(name)
      :cancel(_) => {}
    }
  }

  names
}
