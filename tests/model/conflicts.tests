// The conflicts that the model expects.
import bookahead { Conflict }
import ../shop { Field, day, problems }
import ./conversions { Margin, to_precondition }
import ./culprits { culprits }
import ./model { Model }
import ./terms { ModelBooking, ModelRequest, last_day }

// The conflicts of a model that these requests have been applied to. `reported` has the package's,
// which only settle what the rules leave open.
pub fn expected_conflicts(
  model: Model,
  requests: [ModelRequest],
  reported: [Conflict<Field, Int, Margin>],
) -> List<Conflict<Field, Int, Margin>> {
  var found = List<Conflict<Field, Int, Margin>>(), happening = copy model
  for problem in problems(model.record_on(model.today, model.today)) {
    found.push(Conflict { at: day(model.today), reason: :invalid(problem), bookings: [] })
  }

  for on in model.today + 1..=last_day {
    before = happening.record_on(on, on - 1)
    for booking in model.bookings().filter(booking => booking.start == on) {
      for unmet in booking.only_if.filter(condition => not condition.is_met(before)) {
        found.push(Conflict {
          at: day(on),
          reason: :unmet(to_precondition(unmet)),
          bookings: [booking.name.name],
        })

        happening.entries.retain(entry => entry.booking.name != booking.name)
      }
    }

    for problem in problems(happening.record_on(on, on)) {
      others = happening.needed_in_force(problem, on)
        .filter(booking => not requests.any(request => request.amends(booking.name)))

      named = reported
        .filter(conflict => conflict.at == day(on) and conflict.reason == :invalid(problem))
        .flat_map(conflict => conflict.bookings)

      bookings = culprits(happening, problem, on, named) + others.map(booking => "{booking.name}")
      if bookings.is_empty() { continue }
      found.push(Conflict { at: day(on), reason: :invalid(problem), bookings })
    }
  }

  found
}

// The bookings in force without which a problem that comes on that day wouldn't be there.
fn Model.needed_in_force(self, problem: Text, on: Int) -> List<ModelBooking> {
  if problems(@record_on(on - 1, on - 1)).has(problem) { return [] }
  @bookings()
    .filter(booking => booking.start < on < booking.end_day())
    .filter(booking => not problems(@record_without(booking, on)).has(problem))
}
