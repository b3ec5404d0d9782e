// Words each refusal for the person who made the booking.

part of bookahead

pub Precondition<Field: Shown + Key + Copy + Owned, Value: Shown + Equal + Copy + Owned, Custom: Shown + Predicate<Field, Value> + Copy + Owned> is Shown {
  fn text(self) -> Text { @text_with(value => "{value}") }
}

fn Precondition.text_with<Field: Shown + Key + Copy + Owned, Value: Equal + Copy + Owned, Custom: Shown + Predicate<Field, Value> + Copy + Owned>(
  self,
  show: fn(Value) -> Text,
) -> Text {
  match self {
    :equals(field, value) => "{field} = {show(value)}"
    :differs(field, value) => "{field} != {show(value)}"
    :custom(predicate) => "{predicate}"
  }
}

pub Conflict<Field: Shown + Key + Copy + Owned, Value: Shown + Equal + Copy + Owned, Custom: Shown + Predicate<Field, Value> + Copy + Owned> is Shown {
  fn text(self) -> Text { @text_with(value => "{value}") }
}

// The usual words, with each value as `show` gives it.
pub fn Conflict.text_with<Field: Shown + Key + Copy + Owned, Value: Equal + Copy + Owned, Custom: Shown + Predicate<Field, Value> + Copy + Owned>(
  self,
  show: fn(Value) -> Text,
) -> Text {
  why = match @reason {
    :unmet(precondition) => "it needs {precondition.text_with(show)}"
    :invalid(problem) => problem
  }

  if @bookings.is_empty() { return "the record is invalid at {@at}: {why}" }
  "{@bookings.map(quoted).join(" and ")} would be spoiled at {@at}: {why}"
}

pub Refusal<Field: Shown + Key + Copy + Owned, Value: Shown + Equal + Copy + Owned, Custom: Shown + Predicate<Field, Value> + Copy + Owned> is Shown {
  fn text(self) -> Text { @text_with(value => "{value}") }
}

// The usual words, with each value as `show` gives it. It's for values that can't be printed as
// they are, such as optional ones.
pub fn Refusal.text_with<Field: Shown + Key + Copy + Owned, Value: Equal + Copy + Owned, Custom: Shown + Predicate<Field, Value> + Copy + Owned>(
  self,
  show: fn(Value) -> Text,
) -> Text {
  match self {
    :name_taken(name) => "there's already a booking called {quoted(name)}"
    :unknown_booking(name) => "there's no booking called {quoted(name)}"
    :unknown_field(name, field) => "{quoted(name)} edits {field}, which the record doesn't have"
    :ends_too_soon(name) => "{quoted(name)} has to end after it starts"
    :clash(name, other, field) if other == name =>
      "{quoted(name)} edits {field} more than once, so it clashes with itself"
    :clash(name, other, field) =>
      "{quoted(name)} edits {field} for the same span as {quoted(other)}"
    :retroactive(name) => "that change to {quoted(name)} would rewrite the past or the present"
    :conflicts(conflicts) => conflicts.map(conflict => conflict.text_with(show)).join("; ")
  }
}

pub ClockWentBack is Shown {
  fn text(self) -> Text { "the clock is at {@now}, and can't go back to {@to}" }
}

fn quoted(name: Str) -> Text { "\"{name}\"" }
