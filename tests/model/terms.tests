// The bookings and amendments that the model works with. They're small enough to be generated.
import ../shop { Field }

// There are few days, names and values, so that bookings often meet.
pub const last_day = 8

// Stands for the end of a permanent booking, since it comes after every day.
pub const no_end = last_day + 1

pub type Day = Int where 0 <= it <= last_day

pub type Name = a | b | c | d | e | f

pub table Level | price: Int | cost: Int | stock: Int {
  usual         | 100        | 50        | 10
  low           | 60         | 20        | -1
  high          | 120        | 70        | 20
  luxury        | 150        | 110       | 0
}

pub fn Level.value(self, field: Field) -> Int {
  match field {
    :price => @price
    :cost => @cost
    :stock => @stock
  }
}

pub type Condition = equals(Field, Level) | differs(Field, Level) | margin_of(Level)

pub type Conditions = List<Condition> where it.size <= 3

pub fn Condition.is_met(self, values: Map<Field, Int>) -> Bool {
  match self {
    :equals(field, level) => values[field] == level.value(field)
    :differs(field, level) => values[field] != level.value(field)
    :margin_of(level) => values[:price] + level.cost >= values[:cost] + level.price
  }
}

// None of these has an exact inverse, apart from adding.
pub table ModelAdjustment | percent: Int | amount: Int {
  less                    | 100          | -7
  much_less               | 100          | -35
  more                    | 100          | 25
  half                    | 50           | 0
  markup                  | 135          | 0
}

pub fn ModelAdjustment.applied(self, value: Int) -> Int {
  value.sign() * ((value.abs() * @percent + 50) / 100) + @amount
}

// A field that's in here is adjusted, and not set.
pub data ModelAdjustments {
  price: ModelAdjustment?,
  cost: ModelAdjustment?,
  stock: ModelAdjustment?,
  on_top: Bool,
}

pub data ModelBooking {
  name: Name,
  start: Day,
  end: Day?,
  price: Level?,
  cost: Level?,
  stock: Level?,
  only_if: Conditions,
  adjusts: ModelAdjustments? = none,
}

pub fn ModelBooking.value(self, field: Field) -> Int? {
  if @adjustment(field) is not none { return none }
  match field {
    :price => @price?.price
    :cost => @cost?.cost
    :stock => @stock?.stock
  }
}

pub fn ModelBooking.adjustment(self, field: Field) -> ModelAdjustment? {
  match field {
    :price => @adjusts?.price
    :cost => @adjusts?.cost
    :stock => @adjusts?.stock
  }
}

pub fn ModelBooking.sets(self, field: Field) -> Bool { @value(field) is not none }

pub fn ModelBooking.is_on_top(self, field: Field) -> Bool {
  @adjustment(field) is not none and @adjusts?.on_top == true
}

pub fn ModelBooking.adjusts_beneath(self, field: Field) -> Bool {
  @adjustment(field) is not none and not @is_on_top(field)
}

pub fn ModelBooking.end_day(self) -> Int { @end else no_end }

pub fn ModelBooking.turns(self, on: Int) -> Bool { @start == on or @end == on }

pub type ModelRequest =
  | book(ModelBooking)
  | cancel(Name)
  | move_end(Name, Day?)
  | switch(Name, Bool)

pub fn ModelRequest.amends(self, name: Name) -> Bool {
  match self {
    :book(booking) => booking.name == name
    :cancel(_) => false
    :move_end(other, _) | :switch(other, _) => other == name
  }
}
