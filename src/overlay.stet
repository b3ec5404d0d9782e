// A record that remembers what to go back to when each of its temporary edits ends.

part of bookahead

type Revert<Value: Equal + Copy + Owned> { at: Moment, value: Value }

// Each field has a stack of reverts, and only the top one can be due. So an edit that ends while a
// later one covers it changes nothing then, and is popped along with that later one.
type Overlay<Field: Key + Copy + Owned, Value: Equal + Copy + Owned> {
  record: Map<Field, Value>,
  reverts: Map<Field, List<Revert<Value>>> = Map(),
}

// Lays a booking's edits over those that are already there.
fn Overlay.apply(edit self, sets: Map<Field, Value>, end: Moment?) {
  for field, value in sets { @set(field, value, end) }
}

fn Overlay.set(edit self, field: Field, value: Value, end: Moment?) {
  if end is some(at) {
    @reverts.get_or_insert(field, []).push(Revert { at, value: @record[field] })
  } else {
    // Nothing under a permanent edit can show again.
    @reverts.swap_remove(field)
  }

  @record[field] = value
}

// Takes off the edits that have ended by this time.
fn Overlay.expire(edit self, time: Moment) {
  for field, edit stack in @reverts {
    while stack.last() is some(top) and top.at <= time {
      @record[field] = top.value
      _ = stack.pop()
    }
  }
}
