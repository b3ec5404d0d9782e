// The conditions that a booking can put on its start.

part of bookahead

// What a booking may ask of the record. It's data and not a function, so that it can be shown and
// saved. Neither comparison holds of a field that the record doesn't have.
pub type Precondition<Field: Key + Copy + Owned, Value: Equal + Copy + Owned, Custom: Predicate<Field, Value> + Copy + Owned = NoCustom> =
  | equals(Field, Value)
  | differs(Field, Value)
  | custom(Custom)

// Lets a type of the caller's be a precondition, for anything that the comparisons can't say.
pub trait Predicate<Field: Key, Value> {
  holds(self, record: Map<Field, Value>) -> Bool uses nothing
}

// Stands in for that type in a schedule that has none. It's never met, and can't be read from JSON.
pub data NoCustom {}

pub NoCustom is Predicate {
  fn holds(self, _record: Map<Field, Value>) -> Bool { false }
}

pub fn Precondition.holds(self, record: Map<Field, Value>) -> Bool {
  claim result == match self {
    :equals(field, value) => record.get(field) == some(value)
    :differs(field, value) => record.has(field) and record.get(field) != some(value)
    :custom(predicate) => predicate.holds(record)
  }

  match self {
    :equals(field, value) => record.get(field) is some(found) and found == value
    :differs(field, value) => record.get(field) is some(found) and found != value
    :custom(predicate) => predicate.holds(record)
  }
}
