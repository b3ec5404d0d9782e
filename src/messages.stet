// Words each refusal for the person who made the booking.

part of bookahead

pub Precondition<Field: Shown + Key + Copy + Owned, Value: Shown + Equal + Copy + Owned, Custom: Shown + Predicate<Field, Value> + Copy + Owned> is Shown {
  fn text(self) -> Text {
    match self {
      :equals(field, value) => "{field} = {value}"
      :differs(field, value) => "{field} != {value}"
      :custom(predicate) => "{predicate}"
    }
  }
}

pub Conflict<Field: Shown + Key + Copy + Owned, Value: Shown + Equal + Copy + Owned, Custom: Shown + Predicate<Field, Value> + Copy + Owned> is Shown {
  fn text(self) -> Text {
    why = match @reason {
      :unmet(precondition) => "it needs {precondition}"
      :invalid(problem) => problem
    }

    if @bookings.is_empty() { return "the record is invalid at {@at}: {why}" }
    "{@bookings.map(quoted).join(" and ")} would be spoiled at {@at}: {why}"
  }
}

pub Refusal<Field: Shown + Key + Copy + Owned, Value: Shown + Equal + Copy + Owned, Custom: Shown + Predicate<Field, Value> + Copy + Owned> is Shown {
  fn text(self) -> Text {
    match self {
      :name_taken(name) => "there's already a booking called {quoted(name)}"
      :unknown_booking(name) => "there's no booking called {quoted(name)}"
      :unknown_field(name, field) => "{quoted(name)} edits {field}, which the record doesn't have"
      :ends_too_soon(name) => "{quoted(name)} has to end after it starts"
      :clash(name, other, field) if other == name =>
        "{quoted(name)} edits {field} more than once, so it clashes with itself"
      :clash(name, other, field) =>
        "{quoted(name)} edits {field} for the same span as {quoted(other)}"
      :retroactive(name) => "that change to {quoted(name)} would rewrite the past or the present"
      :conflicts(conflicts) => conflicts.map(conflict => "{conflict}").join("; ")
    }
  }
}

pub ClockWentBack is Shown {
  fn text(self) -> Text { "the clock is at {@now}, and can't go back to {@to}" }
}

fn quoted(name: Str) -> Text { "\"{name}\"" }
