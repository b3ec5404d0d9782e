// Works out what one field would be if a boundary went differently. This is only for laying blame.

part of bookahead

// The edits that matter to a field on either side of a boundary, in the order that they're applied.
type Pile<Value: Equal + Copy + Owned, Kind: Adjustment<Value> + Copy + Owned> {
  base: Value,
  layers: List<Layer<Value, Kind>> = [],
}

// One booking's edit of the field, and what becomes of it at the boundary.
type Layer<Value: Equal + Copy + Owned, Kind: Adjustment<Value> + Copy + Owned> {
  position: Int,
  phase: Phase,
  action: Action<Value, Kind>,
  on_top: Bool = false,
}

type Phase = ends | stays | starts

type Action<Value: Equal + Copy + Owned, Kind: Adjustment<Value> + Copy + Owned> =
  | set(Value)
  | adjust(Kind)

fn Layer.over(self, beneath: Value) -> Value {
  match @action {
    :set(value) => value
    :adjust(adjustment) => adjustment.apply(beneath)
  }
}

fn Layer.is_beneath(self, other: Layer<Value, Kind>) -> Bool {
  (@on_top, @position) < (other.on_top, other.position)
}

// By position, what the field would have after the boundary without each of the wanted layers, or
// if it ends there, with it. Those that are covered are left out, since they make no difference.
fn Pile.alternatives(self, is_wanted: fn(Layer<Value, Kind>) -> Bool) -> List<(Int, Value)> {
  var value = copy @base, others = List<(Int, Value)>()
  for layer in @layers {
    if layer.phase is :ends {
      if is_wanted(layer) { others.push((layer.position, layer.over(value))) }
      continue
    }

    match layer.action {
      :set(_) => others.clear()
      :adjust(adjustment) => for edit other in others { other.1 = adjustment.apply(other.1) }
    }

    if is_wanted(layer) { others.push((layer.position, value)) }
    value = layer.over(value)
  }

  others
}

// The position of the last fixed value to start or end, if any does. It hides the other starts and
// ends beneath it.
fn Pile.cover(self) -> Int? {
  @layers.last_where(layer => layer.phase is not :stays and layer.action is :set(_))?.position
}

fn Layer.is_listed_before(self, cover: Int?) -> Bool {
  cover is some(position) and @position < position
}

// The booking whose fixed value hides this start or end, if one does.
fn Layer.hidden_by(self, cover: Int?) -> Int? {
  if @is_listed_before(cover) and not @on_top { cover } else { none }
}

// The starts and ends that aren't hidden. The end of a fixed value is given as setting the value
// that it uncovers, and is left out if that's no different.
fn Pile.decisive(self) -> List<Layer<Value, Kind>> {
  cover = @cover()
  var uncovered = copy @base, decisive = List<Layer<Value, Kind>>()
  for layer in @layers {
    if layer.phase is :stays {
      if layer.is_listed_before(cover) { uncovered = layer.over(uncovered) }
    } else if layer.phase is :ends and layer.action is :set(value) {
      if layer.position == cover and value != uncovered {
        decisive.push(Layer { ..layer, action: :set(uncovered) })
      }
    } else if layer.hidden_by(cover) is none {
      decisive.push(layer)
    }
  }

  decisive
}

// The field's value if just some bookings start or end. A hidden one goes with what hides it.
fn Pile.mixed(self, is_made: fn(Int) -> Bool) -> Value {
  cover = @cover()
  var value = copy @base
  for layer in @layers {
    owner = layer.hidden_by(cover) else layer.position
    if layer.phase is :stays or is_made(owner) == (layer.phase is :starts) {
      value = layer.over(value)
    }
  }

  value
}

// The adjustments that show before the boundary, and the value beneath them.
fn Pile.before(self) -> Pile<Value, Kind> {
  var before = Pile<Value, Kind> { base: @base }
  for layer in @layers {
    if layer.phase is :starts { continue }
    if layer.action is :set(base) { before = Pile { base } } else { before.layers.push(layer) }
  }

  before
}

// What a pile from `before` gives with one start or end made in its place. `shown` is what it gives
// otherwise.
fn Pile.value_after(self, turning: Layer<Value, Kind>, shown: Value) -> Value {
  count = @layers.partition_point(layer => layer.is_beneath(turning))
  var value = copy shown
  if count < @layers.size {
    value = copy @base
    for layer in @layers[..count] { value = layer.over(value) }
  }

  if turning.phase is :starts or turning.action is :set(_) { value = turning.over(value) }
  for layer in @layers[count..] {
    if layer.position != turning.position { value = layer.over(value) }
  }

  value
}
