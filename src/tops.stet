// The adjustments that stay on top of one field.

part of bookahead

// They're lifted off the field's value for anything to change beneath them, and settled on it again
// before it's read. So one more on top doesn't mean applying them all again.
type Tops<Value: Equal + Copy + Owned, Kind: Adjustment<Value> + Copy + Owned> {
  running: List<Running<Kind>> = [],
  due: Moment? = none,     // None of them ends before this.
  beneath: Value? = none,  // The value that they're settled on, or none while they're lifted.
}
  claim every running in @running { not ends_sooner(running.end, @due) }

// What a value becomes at this time, under each of these in turn.
spec fn stacked<Value: Equal + Copy + Owned, Kind: Adjustment<Value> + Copy + Owned>(
  value: Value,
  running: [Running<Kind>],
  time: Moment,
) -> Value {
  last = running.last() else return value
  applied(last, stacked(value, running[..running.size - 1], time), time)
}

// If they're settled, this is the value that they give until one of them ends.
spec fn Tops.agree_with(self, value: Value) -> Bool {
  if @beneath is some(beneath) {
    every time: Moment {
      if not has_passed(@due, time) { identical(value, stacked(beneath, @running, time)) }
    }
  }
}

fn Tops.add(edit self, edit value: Value, running: Running<Kind>) {
  claim identical(@running, old @running + [running]) and @due == sooner(old @due, running.end)
  claim identical(@beneath, old @beneath) and (if @beneath is none { identical(value, old value) })
  claim if (old self).agree_with(old value) { @agree_with(value) }

  @due = sooner(@due, running.end)
  @running.push(running)
  if @beneath is not none { value = running.adjustment.apply(value) }
}

fn Tops.lift(edit self, edit value: Value) {
  if @beneath.take() is some(beneath) { value = beneath }
}

// Forgets those that have ended by this time.
fn Tops.expire(edit self, edit value: Value, time: Moment) {
  claim not has_passed(@due, time)
  claim identical(@beneath else value, (old @beneath) else (old value))
  claim if (old self).agree_with(old value) { @agree_with(value) }
  claim every beneath: Value {
    every later: Moment {
      if later >= time {
        identical(stacked(beneath, @running, later), stacked(beneath, old @running, later))
      }
    }
  }

  if not has_passed(@due, time) { return }
  @lift(edit value)
  var kept = Tops<Value, Kind> {}
  for running in @running {
    if not has_passed(running.end, time) { kept.add(edit value, running) }
  }

  self = kept
}

fn Tops.settle(edit self, edit value: Value) {
  claim identical(self, Tops { ..old self, beneath: (old @beneath) else (old value) })
  claim if (old self).agree_with(old value) { @agree_with(value) }

  if @beneath is not none { return }
  @beneath = value
  for running in @running { value = running.adjustment.apply(value) }
}
