// Draws bookings and amendments that are likelier to be well formed than generated ones.
import random
import ../shop { Field }
import ./terms {
  Condition, Day, Level, ModelAdjustment, ModelAdjustments, ModelBooking, ModelRequest, Name,
  last_day,
}

pub fn random_level(edit rng: random.Rng, one_in: Int) -> Level? {
  if rng.below(one_in) == 0 { Level.all[rng.below(Level.all.size)] } else { none }
}

fn random_condition(edit rng: random.Rng) -> Condition {
  field = Field.all[rng.below(Field.all.size)]
  match rng.below(3) {
    0 => :equals(field, random_level(edit rng, 2) else :usual)
    1 => :differs(field, random_level(edit rng, 2) else :high)
    else => :margin_of(random_level(edit rng, 2) else :low)
  }
}

pub fn random_request(edit rng: random.Rng) -> ModelRequest {
  name = Name.all[rng.below(Name.all.size)]
  start = 1 + rng.below(last_day - 1)
  end = Day.of(start + 1 + rng.below(5))
  match rng.below(5) {
    0 => :cancel(name)
    1 => :move_end(name, end)
    else => {
      price = random_level(edit rng, 1 + rng.below(2))
      cost = random_level(edit rng, 2)
      stock = random_level(edit rng, 4)
      only_if = List.filled_by(max(rng.below(6) - 2, 0), _ => random_condition(edit rng))
      :book(ModelBooking { name, start, end, price, cost, stock, only_if })
    }
  }
}

fn random_adjustment(edit rng: random.Rng, one_in: Int) -> ModelAdjustment? {
  if rng.below(one_in) == 0 {
    ModelAdjustment.all[rng.below(ModelAdjustment.all.size)]
  } else {
    none
  }
}

// Gives two in three of the bookings some adjustments.
pub fn with_adjustments(edit rng: random.Rng, take request: ModelRequest) -> ModelRequest {
  if edit request is :book(booking) and rng.below(3) > 0 {
    booking.adjusts = ModelAdjustments {
      price: random_adjustment(edit rng, 2),
      cost: random_adjustment(edit rng, 1 + rng.below(2)),
      stock: random_adjustment(edit rng, 4),
      on_top: rng.below(3) == 0,
    }
  }

  request
}

// A booking that's likely to start or end with others on the same field.
pub fn crowded_booking(edit rng: random.Rng, name: Name) -> ModelBooking {
  start = 1 + rng.below(4)
  ModelBooking {
    name,
    start,
    end: if rng.below(6) == 0 { none } else { Day.of(max(start + 1, 3 + min(rng.below(4), 1))) },
    price: random_level(edit rng, 3),
    cost: random_level(edit rng, 1),
    stock: none,
    only_if: if rng.below(5) == 0 { [random_condition(edit rng)] } else { [] },
  }
}
