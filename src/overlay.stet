// A record that remembers what to go back to when each of its temporary edits ends.

part of bookahead

// An adjustment that has started.
type Running<Kind: Copy + Owned> { adjustment: Kind, end: Moment? }

type Revert<Value: Equal + Copy + Owned, Kind: Adjustment<Value> + Copy + Owned> {
  at: Moment,
  value: Value,
  redo: Running<Kind>? = none,  // The adjustment that it takes off, which may not have ended.
}

// Each field has a stack of reverts, and only the top one can be due. So an edit that ends while a
// later one covers it changes nothing then, and is popped along with that later one. An adjustment
// covers nothing, so it's due as soon as what's beneath it is, and is then made again.
type Overlay<Field: Key + Copy + Owned, Value: Equal + Copy + Owned, Kind: Adjustment<Value> + Copy + Owned> {
  record: Map<Field, Value>,  // It only has all that stays on top once it has been settled.
  reverts: Map<Field, List<Revert<Value, Kind>>> = Map(),
  tops: Map<Field, Tops<Value, Kind>> = Map(),
}
  claim every field, _ in @reverts { @record.has(field) }
  claim every field, tops in @tops { @record.has(field) and tops.agree_with(@record[field]) }

spec fn applied<Value: Equal + Copy + Owned, Kind: Adjustment<Value> + Copy + Owned>(
  running: Running<Kind>,
  value: Value,
  time: Moment,
) -> Value {
  if has_passed(running.end, time) { value } else { running.adjustment.apply(value) }
}

// What a value becomes once the reverts that are due by this time have been made.
spec fn reverted<Value: Equal + Copy + Owned, Kind: Adjustment<Value> + Copy + Owned>(
  value: Value,
  stack: [Revert<Value, Kind>],
  time: Moment,
) -> Value {
  top = stack.last() else return value
  if top.at > time { return value }
  beneath = reverted(top.value, stack[..stack.size - 1], time)
  if top.redo is some(redo) { applied(redo, beneath, time) } else { beneath }
}

// The value that a field will have at this time if no more edits are applied, beneath its tops.
spec fn Overlay.outlook(self, field: Field, time: Moment) -> Value? {
  value = try @beneath(field)
  stack = @reverts.get(field) else return value
  reverted(value, stack, time)
}

spec fn Overlay.beneath(self, field: Field) -> Value? {
  value = try @record.get(field)
  tops = @tops.get(field) else return value
  tops.beneath else value
}

spec fn Overlay.tops_of(self, field: Field) -> [Running<Kind>] {
  tops = @tops.get(field) else return []
  tops.running
}

spec fn Overlay.has_tops_of(self, other: Overlay<Field, Value, Kind>) -> Bool {
  every field: Field { identical(@tops_of(field), other.tops_of(field)) }
}

// No revert is due by this time.
spec fn Overlay.is_current(self, time: Moment) -> Bool {
  every _, stack in @reverts { not is_due(stack, time) }
}

// Puts a booking's fixed values over the edits that are already there.
fn Overlay.set_all(edit self, sets: Map<Field, Value>, end: Moment?) {
  proved require every field, _ in sets { @record.has(field) }
  claim @record.keys() == (old @record).keys() and @has_tops_of(old self)
  claim every time: Moment {
    if (old self).is_current(time) and not has_passed(end, time) { @is_current(time) }
  }

  claim every field: Field {
    every time: Moment {
      identical(
        @outlook(field, time),
        if sets.has(field) and not has_passed(end, time) {
          sets.get(field)
        } else {
          (old self).outlook(field, time)
        },
      )
    }
  }

  for field, value in sets {
    invariant every other: Field {
      every time: Moment {
        identical(
          @outlook(other, time),
          if sets.has(other) and not _rest.has(other) and not has_passed(end, time) {
            sets.get(other)
          } else {
            (old self).outlook(other, time)
          },
        )
      }
    }

    @set(field, value, end)
  }
}

fn Overlay.set(edit self, field: Field, value: Value, end: Moment?) {
  proved require @record.has(field)
  claim @record.keys() == (old @record).keys() and @has_tops_of(old self)
  claim every time: Moment {
    if (old self).is_current(time) and not has_passed(end, time) { @is_current(time) }
  }

  claim every other: Field {
    every time: Moment {
      identical(
        @outlook(other, time),
        if other == field and not has_passed(end, time) {
          some(value)
        } else {
          (old self).outlook(other, time)
        },
      )
    }
  }

  @lift(field)
  beneath = replace(edit @record[field], value)
  if end is some(at) {
    @reverts.get_or_insert(field, []).push(Revert { at, value: beneath })
  } else {
    // Nothing under a permanent edit can show again.
    @reverts.swap_remove(field)
  }
}

// This is the other overlay with one more adjustment to a field, or none.
spec fn Overlay.is_adjusted(
  self,
  other: Overlay<Field, Value, Kind>,
  field: Field,
  adjustment: Kind?,
  end: Moment?,
  on_top: Bool,
) -> Bool {
  identical(
    @tops_of(field),
    if on_top and adjustment is some(made) {
      other.tops_of(field) + [Running { adjustment: made, end }]
    } else {
      other.tops_of(field)
    },
  )
    and every time: Moment {
      identical(
        @outlook(field, time),
        if not on_top and adjustment is some(made) and other.outlook(field, time) is some(value) {
          some(applied(Running { adjustment: made, end }, value, time))
        } else {
          other.outlook(field, time)
        },
      )
    }
}

fn Overlay.adjust_all(edit self, adjusts: Adjustments<Field, Kind>, end: Moment?) {
  proved require every field, _ in adjusts.fields { @record.has(field) }
  claim @record.keys() == (old @record).keys()
  claim every time: Moment {
    if (old self).is_current(time) and not has_passed(end, time) { @is_current(time) }
  }

  claim every field: Field {
    @is_adjusted(old self, field, adjusts.fields.get(field), end, adjusts.stay_on_top)
  }

  for field, adjustment in adjusts.fields {
    invariant every other: Field {
      @is_adjusted(
        old self,
        other,
        if _rest.has(other) { none } else { adjusts.fields.get(other) },
        end,
        adjusts.stay_on_top,
      )
    }

    @adjust(field, Running { adjustment, end }, adjusts.stay_on_top)
  }
}

fn Overlay.adjust(edit self, field: Field, running: Running<Kind>, on_top: Bool) {
  proved require @record.has(field)
  claim @record.keys() == (old @record).keys()
  claim every time: Moment {
    if (old self).is_current(time) and not has_passed(running.end, time) { @is_current(time) }
  }

  claim every other: Field {
    @is_adjusted(
      old self,
      other,
      if other == field { some(running.adjustment) } else { none },
      running.end,
      on_top,
    )
  }

  if on_top {
    @tops.get_or_insert(field, Tops {}).add(edit @record[field], running)
  } else {
    @lift(field)
    adjust(edit @record[field], edit @reverts.get_or_insert(field, []), running)
  }
}

fn adjust<Value: Equal + Copy + Owned, Kind: Adjustment<Value> + Copy + Owned>(
  edit value: Value,
  edit stack: List<Revert<Value, Kind>>,
  running: Running<Kind>,
) {
  claim every time: Moment {
    identical(
      reverted(value, stack, time),
      applied(running, reverted(old value, old stack, time), time),
    )
  }

  claim every time: Moment {
    is_due(stack, time) == (is_due(old stack, time) or has_passed(running.end, time))
  }

  if sooner(running.end, stack.last()?.at) is some(at) {
    stack.push(Revert { at, value, redo: running })
  }

  value = running.adjustment.apply(value)
}

fn Overlay.lift(edit self, field: Field) {
  claim @record.keys() == (old @record).keys() and @has_tops_of(old self)
  claim identical(@reverts, old @reverts) and @tops.get(field)?.beneath is none
  claim every other: Field { identical(@beneath(other), (old self).beneath(other)) }

  if @tops.is_empty() { return }
  if edit @tops.get(field) is some(tops) { tops.lift(edit @record[field]) }
}

// Applies what stays on top at the time that the overlay has been brought to.
fn Overlay.settle(edit self, time: Moment) {
  claim @record.keys() == (old @record).keys() and identical(@reverts, old @reverts)
  claim every field: Field { @is_settled(old self, field, time) }

  for field, edit tops in @tops {
    invariant every other: Field {
      if _rest.has(other) {
        identical(@record.get(other), (old @record).get(other))
          and identical(@tops.get(other), (old @tops).get(other))
      } else {
        @is_settled(old self, other, time)
      }
    }

    tops.expire(edit @record[field], time)
    tops.settle(edit @record[field])
  }
}

// From this time on, the field is as in the other overlay, and the record has it with its tops.
spec fn Overlay.is_settled(
  self,
  other: Overlay<Field, Value, Kind>,
  field: Field,
  time: Moment,
) -> Bool {
  identical(@beneath(field), other.beneath(field))
    and (if @beneath(field) is some(beneath) {
      identical(@record.get(field), some(stacked(beneath, @tops_of(field), time)))
    })
    and every value: Value {
      every later: Moment {
        if later >= time {
          identical(
            stacked(value, @tops_of(field), later),
            stacked(value, other.tops_of(field), later),
          )
        }
      }
    }
}

// Takes off the edits that have ended by this time.
fn Overlay.expire(edit self, time: Moment) {
  claim @record.keys() == (old @record).keys() and @has_tops_of(old self) and @is_current(time)
  claim every field: Field {
    every later: Moment {
      if later >= time {
        identical(@outlook(field, later), (old self).outlook(field, later))
      }
    }
  }

  for field, edit stack in @reverts {
    if not is_due(stack, time) { continue }
    if edit @tops.get(field) is some(tops) { tops.lift(edit @record[field]) }
    revert(edit @record[field], edit stack, time)
  }
}

fn is_due<Value: Equal + Copy + Owned, Kind: Adjustment<Value> + Copy + Owned>(
  stack: [Revert<Value, Kind>],
  time: Moment,
) -> Bool {
  stack.last() is some(top) and top.at <= time
}

// What a value becomes at this time once these are made again, last first.
spec fn redone<Value: Equal + Copy + Owned, Kind: Adjustment<Value> + Copy + Owned>(
  value: Value,
  redos: [Running<Kind>],
  time: Moment,
) -> Value {
  last = redos.last() else return value
  redone(applied(last, value, time), redos[..redos.size - 1], time)
}

fn revert<Value: Equal + Copy + Owned, Kind: Adjustment<Value> + Copy + Owned>(
  edit value: Value,
  edit stack: List<Revert<Value, Kind>>,
  time: Moment,
) {
  claim not is_due(stack, time)
  claim every later: Moment {
    if later >= time {
      identical(reverted(value, stack, later), reverted(old value, old stack, later))
    }
  }

  var redos = List<Running<Kind>>()
  while stack.last() is some(top) and top.at <= time {
    invariant every redo in redos { not has_passed(redo.end, time) }

    value = copy top.value
    if top.redo is some(redo) and not has_passed(redo.end, time) { redos.push(redo) }
    _ = stack.pop()
  }

  while redos.pop() is some(redo) {
    invariant every later: Moment {
      if later >= time {
        identical(
          redone(reverted(value, stack, later), redos, later),
          reverted(old value, old stack, later),
        )
      }
    }

    adjust(edit value, edit stack, redo)
  }
}
