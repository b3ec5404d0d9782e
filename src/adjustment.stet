// The ways in which a booking can change a value, other than by setting it.

part of bookahead

// What a booking does to some fields. Each applies to whatever value is beneath it at the time.
pub data Adjustments<Field: Key + Copy + Owned, Kind: Copy + Owned> {
  fields: Map<Field, Kind>,
  // Whether they're applied after everything else, so that no fixed value covers them.
  stay_on_top: Bool = false,
  // A field that was given more adjustments than `fields` has room for. Such a booking is refused.
  repeated: Field? = none,
}

// A booking clashes with itself if a field is in more than one of the pairs.
pub fn Adjustments.of(
  take pairs: List<(Field, Kind)>,
  stay_on_top: Bool = false,
) -> Box<Adjustments<Field, Kind>> {
  claim (result.repeated is none) == (old pairs).all_distinct(pair => pair.0)

  repeated = first_repeated(pairs)
  Box.of(Adjustments { fields: Map.of_pairs(pairs), stay_on_top, repeated })
}

fn first_repeated<Field: Key + Copy + Owned, Kind: Owned>(pairs: [(Field, Kind)]) -> Field? {
  claim (result is none) == pairs.all_distinct(pair => pair.0)

  var seen = Set<Field>()
  for done, (field, _) in pairs {
    invariant every other: Field {
      seen.has(other) == any i in 0..done { pairs[i].0 == other }
    }

    if seen.has(field) { return field }
    seen.add(field)
  }

  none
}

// Lets a type of the caller's be a kind of adjustment. It's data and not a function, so that it can
// be saved. `apply` has to give an answer for any value, since it's also asked about values that
// the record never has.
pub trait Adjustment<Value: Copy + Owned> { apply(self, value: Value) -> Value uses nothing }

// Stands in for that type in a schedule that has none. Unlike an empty record, it can't be read
// from the JSON of a real adjustment, which would be lost.
pub type NoAdjustment = unchanged

pub NoAdjustment is Adjustment {
  fn apply(self, value: Value) -> Value { value }
}

// The ready-made adjustments for whole numbers. A result that doesn't fit stops at the nearest
// number that does.
pub type Arithmetic =
  | add(amount: Int)
  | scale(percent: Int)  // Rounds to the nearest, with halves away from zero.

pub Arithmetic is Adjustment<Int> {
  fn apply(self, value: Int) -> Int {
    claim result == match self {
      :add(amount) => nearest_int(value + amount)
      :scale(percent) => nearest_int(rounded_hundredths(value * percent))
    }

    match self {
      :add(amount) => value.saturating_add(amount)
      :scale(percent) => value.mul_div(percent, 100, :half_up)
        else if (value < 0) == (percent < 0) { Int.max_value() } else { Int.min_value() }
    }
  }
}
