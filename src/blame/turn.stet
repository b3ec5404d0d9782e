// What the starts and ends at one boundary do to the record, and what some of them would do without
// the rest.

part of bookahead

// What the bookings do to the record at one boundary.
type Turn<Field: Key + Copy + Owned, Value: Equal + Copy + Owned, Kind: Adjustment<Value> + Copy + Owned> {
  previous: Map<Field, Value>,
  record: Map<Field, Value>,
  piles: Map<Field, Pile<Value, Kind>>,  // For the fields that they edit.
  effects: Map<Int, Effect<Field, Value, Kind>>,
  // What the record would have without each start or end. That isn't the previous value if it takes
  // over from another booking.
  otherwise: Map<Int, Map<Field, Value>>,
}

// What one booking's start or end does. If another covers it, it may show in no field and still
// matter.
type Effect<Field: Key + Copy + Owned, Value: Equal + Copy + Owned, Kind: Adjustment<Value> + Copy + Owned> {
  shows_in: List<Field> = [],  // The fields in which it's decisive.
  // All that its start sets or adjusts, or what its end takes off those fields.
  edits: Map<Field, Layer<Value, Kind>> = Map(),
}

// `causes` has the positions of the bookings that end at this moment and then of those that start.
// The index has to have caught up with it.
fn Agenda.turn(
  self,
  at: Moment,
  causes: [Int],
  take previous: Map<Field, Value>,
  record: Map<Field, Value>,
  edit index: EditorIndex<Field>,
) -> Turn<Field, Value, Kind> {
  piles = @piles(at, causes, previous, edit index)
  var effects = Map<Int, Effect<Field, Value, Kind>>(), otherwise = Map<Int, Map<Field, Value>>()
  for field, value in record {
    pile = piles.get(field) else continue
    for layer in pile.decisive() {
      edit effect = effects.get_or_insert(layer.position, Effect {})
      effect.shows_in.push(field)
      effect.edits[field] = layer
    }

    for (cause, other) in pile.alternatives(layer => layer.phase is not :stays) {
      if @bookings[cause].start == at or other != value {
        otherwise.get_or_insert(cause, Map())[field] = other
      }
    }
  }

  for cause in causes {
    if @bookings[cause].start == at or otherwise.has(cause) {
      _ = effects.get_or_insert(cause, Effect {})
    }
  }

  for field, pile in piles {
    for layer in pile.layers {
      if layer.phase is :starts { effects[layer.position].edits[field] = layer }
    }
  }

  Turn { previous, record, piles, effects, otherwise }
}

// A record with these bookings' fields as they'd be if just some of the starts and ends were made.
fn Turn.mixed(
  self,
  base: Map<Field, Value>,
  bookings: [Int],
  is_made: fn(Int) -> Bool,
) -> Map<Field, Value> {
  var record = copy base
  for booking in bookings {
    for field in @effects[booking].shows_in { record[field] = @piles[field].mixed(is_made) }
  }

  record
}

// `base` has the starts and ends in `made`. This makes one more, or undoes one of those.
fn Turn.toggled(self, base: Map<Field, Value>, booking: Int, made: Set<Int>) -> Map<Field, Value> {
  @mixed(base, [booking], other => made.has(other) != (other == booking))
}
