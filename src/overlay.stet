// A record that remembers what to go back to when each of its temporary edits ends.

part of bookahead

// An adjustment that has started.
type Running<Kind: Copy + Owned> { adjustment: Kind, end: Moment? }

type Revert<Value: Equal + Copy + Owned, Kind: Adjustment<Value> + Copy + Owned> {
  at: Moment,
  value: Value,
  redo: Running<Kind>? = none,  // The adjustment that it takes off, which may not have ended.
}

// Each field has a stack of reverts, and only the top one can be due. So an edit that ends while a
// later one covers it changes nothing then, and is popped along with that later one. An adjustment
// covers nothing, so it's due as soon as what's beneath it is, and is then made again.
type Overlay<Field: Key + Copy + Owned, Value: Equal + Copy + Owned, Kind: Adjustment<Value> + Copy + Owned> {
  record: Map<Field, Value>,  // It only has all that stays on top once it has been settled.
  reverts: Map<Field, List<Revert<Value, Kind>>> = Map(),
  tops: Map<Field, Tops<Value, Kind>> = Map(),
}
  claim every field, _ in @reverts { @record.has(field) }

spec fn applied<Value: Equal + Copy + Owned, Kind: Adjustment<Value> + Copy + Owned>(
  running: Running<Kind>,
  value: Value,
  time: Moment,
) -> Value {
  if has_passed(running.end, time) { value } else { running.adjustment.apply(value) }
}

// What a value becomes once the reverts that are due by this time have been made.
spec fn reverted<Value: Equal + Copy + Owned, Kind: Adjustment<Value> + Copy + Owned>(
  value: Value,
  stack: [Revert<Value, Kind>],
  time: Moment,
) -> Value {
  top = stack.last() else return value
  if top.at > time { return value }
  beneath = reverted(top.value, stack[..stack.size - 1], time)
  if top.redo is some(redo) { applied(redo, beneath, time) } else { beneath }
}

// The value that a field will have at this time if no more edits are applied.
spec fn Overlay.outlook(self, field: Field, time: Moment) -> Value? {
  value = try @record.get(field)
  stack = @reverts.get(field) else return value
  reverted(value, stack, time)
}

// Lays a booking's fixed values over those that are already there.
fn Overlay.apply(edit self, sets: Map<Field, Value>, end: Moment?) {
  proved require every field, _ in sets { @record.has(field) }
  claim @record.keys() == (old @record).keys()
  claim every field: Field {
    identical(@record.get(field), sets.get(field) else (old @record).get(field))
  }

  claim every field: Field {
    every time: Moment {
      identical(
        @outlook(field, time),
        if sets.has(field) and not has_passed(end, time) {
          sets.get(field)
        } else {
          (old self).outlook(field, time)
        },
      )
    }
  }

  for field, value in sets {
    invariant every other: Field {
      every time: Moment {
        identical(
          @outlook(other, time),
          if sets.has(other) and not _rest.has(other) and not has_passed(end, time) {
            sets.get(other)
          } else {
            (old self).outlook(other, time)
          },
        )
      }
    }

    @set(field, value, end)
  }
}

fn Overlay.set(edit self, field: Field, value: Value, end: Moment?) {
  proved require @record.has(field)
  claim @record.keys() == (old @record).keys()
  claim every other: Field {
    identical(
      @record.get(other),
      if other == field { some(value) } else { (old @record).get(other) },
    )
  }

  claim every other: Field {
    every time: Moment {
      identical(
        @outlook(other, time),
        if other == field and not has_passed(end, time) {
          some(value)
        } else {
          (old self).outlook(other, time)
        },
      )
    }
  }

  @lift(field)
  beneath = replace(edit @record[field], value)
  if end is some(at) {
    @reverts.get_or_insert(field, []).push(Revert { at, value: beneath })
  } else {
    // Nothing under a permanent edit can show again.
    @reverts.swap_remove(field)
  }
}

fn Overlay.adjust_all(edit self, adjusts: Adjustments<Field, Kind>, end: Moment?) {
  for field, adjustment in adjusts.fields {
    running = Running { adjustment, end }
    if adjusts.stay_on_top { @adjust_on_top(field, running) } else { @adjust(field, running) }
  }
}

fn Overlay.adjust(edit self, field: Field, running: Running<Kind>) {
  @lift(field)
  adjust(edit @record[field], edit @reverts.get_or_insert(field, []), running)
}

fn Overlay.adjust_on_top(edit self, field: Field, running: Running<Kind>) {
  @tops.get_or_insert(field, Tops {}).add(edit @record[field], running)
}

fn Overlay.lift(edit self, field: Field) {
  if @tops.is_empty() { return }
  if edit @tops.get(field) is some(tops) { tops.lift(edit @record[field]) }
}

// Applies what stays on top at the time that the overlay has been brought to.
fn Overlay.settle(edit self, time: Moment) {
  for field, edit tops in @tops { tops.settle(edit @record[field], time) }
}

fn adjust<Value: Equal + Copy + Owned, Kind: Adjustment<Value> + Copy + Owned>(
  edit value: Value,
  edit stack: List<Revert<Value, Kind>>,
  running: Running<Kind>,
) {
  if sooner(running.end, stack.last()?.at) is some(at) {
    stack.push(Revert { at, value, redo: running })
  }

  value = running.adjustment.apply(value)
}

// Takes off the edits that have ended by this time.
fn Overlay.expire(edit self, time: Moment) {
  claim @record.keys() == (old @record).keys()
  claim every field: Field {
    identical(@record.get(field), (old self).outlook(field, time))
  }

  claim every field: Field {
    every later: Moment {
      if later >= time {
        identical(@outlook(field, later), (old self).outlook(field, later))
      }
    }
  }

  for field, edit stack in @reverts {
    invariant every other: Field {
      identical(
        @record.get(other),
        if _rest.has(other) { (old @record).get(other) } else { (old self).outlook(other, time) },
      )
    }

    if not has_passed(stack.last()?.at, time) { continue }
    if edit @tops.get(field) is some(tops) { tops.lift(edit @record[field]) }
    revert(edit @record[field], edit stack, time)
  }
}

fn revert<Value: Equal + Copy + Owned, Kind: Adjustment<Value> + Copy + Owned>(
  edit value: Value,
  edit stack: List<Revert<Value, Kind>>,
  time: Moment,
) {
  claim identical(value, reverted(old value, old stack, time))
  claim every later: Moment {
    if later >= time {
      identical(reverted(value, stack, later), reverted(old value, old stack, later))
    }
  }

  var redos = List<Running<Kind>>()
  while stack.last() is some(top) and top.at <= time {
    value = copy top.value
    if top.redo is some(redo) and not has_passed(redo.end, time) { redos.push(redo) }
    _ = stack.pop()
  }

  while redos.pop() is some(redo) { adjust(edit value, edit stack, redo) }
}
