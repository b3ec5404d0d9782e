// Keeps an index of the bookings that edit each field, and makes piles from it. An Overlay can't
// serve for that, since it keeps no names and forgets what a permanent edit covers.

part of bookahead

// It's only filled in once there's a problem, so an accepted amendment doesn't pay for it. From
// then on it's kept up, so that a long refusal doesn't search all the bookings for each problem.
type EditorIndex<Field: Key + Copy + Owned> {
  count: Size = 0,  // How many of the agenda's bookings have been gone through.
  fields: Map<Field, Editors> = Map(),
}

// The positions of the bookings that edit a field. One that has ended stays until it's come across.
type Editors { beneath: List<Int> = [], on_top: List<Int> = [], is_ever_adjusted: Bool = false }

// What was in force already at a boundary.
type Standing<Field: Key + Copy + Owned, Value: Equal + Copy + Owned, Kind: Adjustment<Value> + Copy + Owned> {
  // The bookings that still show in the record, in order, apart from those that the amendments
  // book, move or switch. Each has the values that its fields would have without it.
  otherwise: Map<Int, Map<Field, Value>>,
  adjusted: Map<Field, Pile<Value, Kind>>,  // The adjustments that showed until then.
}

// Brings the index up to the first `count` bookings, which mustn't go down from call to call.
fn Agenda.catch_up(self, edit index: EditorIndex<Field>, count: Size, dropped: Set<Text>) {
  for position in index.count..count {
    booking = @bookings[position]
    if dropped.has(booking.name) { continue }
    booking.each_edit((field, way) => {
      edit editors = index.fields.get_or_insert(field, Editors {})
      if way is not :sets { editors.is_ever_adjusted = true }
      if way is :adjusts_on_top {
        editors.on_top.push(position)
      } else {
        editors.beneath.push(position)
      }
    })
  }

  index.count = count
}

// The index has to have caught up with `at`.
fn Agenda.standing(
  self,
  at: Moment,
  amended: Set<Text>,
  edit index: EditorIndex<Field>,
) -> Standing<Field, Value, Kind> {
  var otherwise = Map<Int, Map<Field, Value>>(), adjusted = Map<Field, Pile<Value, Kind>>()
  for field, edit editors in index.fields {
    // Of fixed values only the top one shows, which usually saves making a pile.
    if not editors.is_ever_adjusted {
      top = @bookings[editors.beneath.last() else continue]
      if not has_passed(top.end, at) and (top.start == at or amended.has(top.name)) { continue }
    }

    pile = @pile(field, at, edit editors)
    for (position, value) in pile.alternatives(
      layer => layer.phase is :stays and not amended.has(@bookings[layer.position].name)
    ) {
      otherwise.get_or_insert(position, Map())[field] = value
    }

    if editors.is_ever_adjusted { adjusted[field] = pile.before() }
  }

  Standing {
    otherwise: Map.of(otherwise.keys().sorted(), position => (position, otherwise[position])),
    adjusted,
  }
}

// The pile of each field that these bookings edit. Those that end at this moment have to come
// first, and then those that start at it. The index has to have caught up with it.
fn Agenda.piles(
  self,
  at: Moment,
  causes: [Int],
  previous: Map<Field, Value>,
  edit index: EditorIndex<Field>,
) -> Map<Field, Pile<Value, Kind>> {
  var piles = Map<Field, Pile<Value, Kind>>()
  for cause in causes {
    @bookings[cause].each_edit((field, _) => {
      piles
        .get_or_insert_by(field, () => Pile { base: previous[field] }).layers
        .push(@layer(cause, field, at))
    })
  }

  // Where bookings only start, with nothing on top, it doesn't matter what's beneath them. The ends
  // were pushed before the starts, so if any booking ends in this field, the first layer does.
  for field, edit pile in piles {
    edit editors = index.fields[field]
    has_end = pile.layers[0].phase is :ends
    if has_end or not editors.on_top.is_empty() { pile = @pile(field, at, edit editors) }
  }

  piles
}

// This goes down to the second fixed value that stays in force, since blame takes away at most one.
fn Agenda.pile(self, field: Field, at: Moment, edit editors: Editors) -> Pile<Value, Kind> {
  var layers = List<Layer<Value, Kind>>(), fixed_count = 0
  while fixed_count < 2 and editors.beneath.pop() is some(position) {
    if ends_sooner(@bookings[position].end, at) { continue }
    layer = @layer(position, field, at)
    if layer.phase is :ends and fixed_count > 0 { continue }
    if layer.phase is :stays and layer.action is :set(_) { fixed_count += 1 }
    layers.push(layer)
  }

  layers.reverse()
  for layer in layers { editors.beneath.push(layer.position) }
  editors.on_top.retain(position => not ends_sooner(@bookings[position].end, at))
  for position in editors.on_top { layers.push(@layer(position, field, at)) }
  Pile { base: @initial[field], layers }
}

fn Agenda.layer(self, position: Int, field: Field, at: Moment) -> Layer<Value, Kind> {
  booking = @bookings[position]
  phase: Phase = if booking.start == at {
    :starts
  } else if booking.end == at {
    :ends
  } else {
    :stays
  }

  if booking.sets.get(field) is some(value) {
    return Layer { position, phase, action: :set(value) }
  }

  adjusts = booking.adjusts else panic("the booking edits the field")
  Layer { position, phase, action: :adjust(adjusts.fields[field]), on_top: adjusts.stay_on_top }
}
