// The adjustments that stay on top of one field.

part of bookahead

type Tops<Value: Equal + Copy + Owned, Kind: Adjustment<Value> + Copy + Owned> {
  running: List<Running<Kind>> = [],
  due: Moment? = none,  // None of them ends before this.
  // What they make of the value beneath them. It's cleared when that changes, and kept otherwise,
  // so that one more on top doesn't mean applying them all again.
  value: Value? = none,
}

fn Tops.add(edit self, running: Running<Kind>) {
  @running.push(running)
  @due = sooner(@due, running.end)
  if @value is some(value) { @value = running.adjustment.apply(value) }
}

// Takes off those that have ended by this time.
fn Tops.expire(edit self, time: Moment) {
  if not has_passed(@due, time) { return }
  var kept = Tops<Value, Kind> {}
  for running in @running {
    if not has_passed(running.end, time) { kept.add(running) }
  }

  self = kept
}

fn Tops.over(edit self, beneath: Value) -> Value {
  if @value is some(value) { return value }
  var value = copy beneath
  for running in @running { value = running.adjustment.apply(value) }
  @value = value
  value
}
