// The adjustments that stay on top of one field.

part of bookahead

// They're lifted off the field's value for anything to change beneath them, and settled on it again
// before it's read. So one more on top doesn't mean applying them all again.
type Tops<Value: Equal + Copy + Owned, Kind: Adjustment<Value> + Copy + Owned> {
  running: List<Running<Kind>> = [],
  due: Moment? = none,     // None of them ends before this.
  beneath: Value? = none,  // The value that they're settled on, or none while they're lifted.
}

fn Tops.add(edit self, edit value: Value, running: Running<Kind>) {
  @running.push(running)
  @due = sooner(@due, running.end)
  if @beneath is not none { value = running.adjustment.apply(value) }
}

fn Tops.lift(edit self, edit value: Value) {
  if @beneath.take() is some(beneath) { value = beneath }
}

// Applies those that haven't ended by this time, and forgets the rest.
fn Tops.settle(edit self, edit value: Value, time: Moment) {
  if has_passed(@due, time) {
    @lift(edit value)
    var kept = Tops<Value, Kind> {}
    for running in @running {
      if not has_passed(running.end, time) { kept.add(edit value, running) }
    }

    self = kept
  }

  if @beneath is not none { return }
  @beneath = value
  for running in @running { value = running.adjustment.apply(value) }
}
