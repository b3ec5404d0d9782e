// Makes each call on both a schedule and the model, and compares what comes of it.
import ../calls { refusal_of }
import ../shop { day }
import ./conflicts { expected_conflicts }
import ./conversions { MarginShop, to_amendment, to_booking }
import ./model { Entry, Model }
import ./terms { ModelBooking, ModelRequest, last_day }

pub type Verdict = accepted | malformed | conflicting

pub fn amend_both(edit shop: MarginShop, edit model: Model, requests: [ModelRequest]) -> Verdict {
  amendments = requests.map(to_amendment)
  var draft = copy model
  faults = requests.filter_map(request => draft.apply(request))
  refusal = refusal_of(shop, amendments)
  shop.amend(amendments) catch reason { expect refusal == reason }
  verdict: Verdict = match refusal {
    none => :accepted
    some(:conflicts(_)) => :conflicting
    else => :malformed
  }

  if faults.first() is some(fault) {
    expect refusal == fault
  } else if draft.first_bad_day() is some(on) {
    some(:conflicts(conflicts)) = refusal else panic("they have to be refused for their conflicts")
    expect conflicts == expected_conflicts(draft, requests, conflicts)
    expect conflicts[0].at == day(on)
    expect conflicts.all(conflict => not conflict.bookings.is_empty())
    for conflict in conflicts {
      for name in conflict.bookings {
        expect draft.entries.any(
          Entry { booking, .. } => booking.name.name == name
            and day(booking.start) <= conflict.at <= day(booking.end_day())
        )
      }
    }
  } else {
    expect verdict == :accepted
    for on in 0..=model.today { expect draft.record_on(on, on) == model.record_on(on, on) }
    model = draft
  }

  for on in 0..=last_day { expect shop.preview(day(on)) == model.record_on(on, on) }
  expect shop.bookings() == model.bookings().map(to_booking)
  verdict
}

pub fn advance_both(edit shop: MarginShop, edit model: Model, to: Int) {
  planned = shop.upcoming()
  passed = shop.advance(day(to))
  expect planned == passed + shop.upcoming()

  var count = 0
  for on in model.today + 1..=to {
    bookings = model.bookings()
    started = bookings.filter(booking => booking.start == on).map(booking => "{booking.name}")
    ended = bookings.filter(booking => booking.end == on).map(booking => "{booking.name}")
    if started.is_empty() and ended.is_empty() { continue }
    boundary = passed[count]
    count += 1
    expect boundary.at == day(on) and boundary.record == model.record_on(on, on)
    expect boundary.started == started and boundary.ended == ended

    // The changes lead from the day before, and each names the booking whose value came or went.
    var replayed = model.record_on(on - 1, on - 1)
    for change in boundary.changes {
      expect replayed[change.field] == change.from and change.from != change.to
      replayed[change.field] = change.to
      expect change.booking == model.cause(change.field, on)
      shown = model.showing(change.field, on - 1) + model.showing(change.field, on)
      if shown.any(booking => not booking.sets(change.field)) { continue }
      cause = bookings.first_where(booking => booking.name.name == change.booking)
        else panic("no such booking")
      expect (cause.start == on and cause.value(change.field) == change.to)
        or (cause.end == on and cause.value(change.field) == change.from)
    }

    expect replayed == boundary.record
  }

  expect passed.size == count
  model.today = to
}

pub type SwitchOutcome = ahead | in_force | clash | rewrites_past | conflicting | other

// Switches a booking the other way, and says what came of that.
pub fn flip_both(edit shop: MarginShop, edit model: Model, booking: ModelBooking) -> SwitchOutcome {
  verdict =
    amend_both(edit shop, edit model, [:switch(booking.name, booking.adjusts?.on_top != true)])
  if booking.adjusts is none or booking.end_day() <= model.today { return :other }
  match verdict {
    :accepted => if booking.start > model.today { :ahead } else { :in_force }
    :malformed => if booking.start > model.today { :clash } else { :rewrites_past }
    :conflicting => :conflicting
  }
}
