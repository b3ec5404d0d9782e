// Wording a refusal when the values can't be printed as they are.
import bookahead { Booking, Conflict, Precondition, Reason, Refusal, Schedule }
import ./shop { day }

type Rota = Schedule<Text, Text?>
type RotaEdit = Booking<Text, Text?>

fn problems(rota: Map<Text, Text?>) -> List<Text> {
  if rota["lead"] is none and rota["deputy"] is none { ["nobody in charge"] } else { [] }
}

fn new_rota() -> Rota {
  Rota.new(Map.of_pairs([("lead", some("Ann")), ("deputy", none)]), day(0), problems)
}

// The refusal and its one conflict have to be worded alike.
fn words_for(booking: RotaEdit) -> Text {
  var rota = new_rota()
  rota.book(booking) catch refusal {
    words = refusal.text_with(person => person else "none")
    conflicts = rota.conflicts([:book(booking)])
    expect conflicts.map(conflict => conflict.text_with(person => person else "none")) == [words]
    return words
  }

  "accepted"
}

expect words_for(RotaEdit { name: "leave", start: day(5), sets: Map.of_pairs([("lead", none)]) })
  == `"leave" would be spoiled at 1970-01-06T00:00:00.000Z: nobody in charge`

expect words_for(RotaEdit { name: "cover", start: day(5), only_if: [:equals("lead", none)] })
  == `"cover" would be spoiled at 1970-01-06T00:00:00.000Z: it needs lead = none`

expect words_for(RotaEdit { name: "handover", start: day(5), only_if: [:equals("deputy", "Bo")] })
  == `"handover" would be spoiled at 1970-01-06T00:00:00.000Z: it needs deputy = Bo`

fn with_optional_value(precondition: Precondition<Text, Text>) -> Precondition<Text, Text?> {
  match precondition {
    :equals(field, value) => :equals(field, value)
    :differs(field, value) => :differs(field, value)
    :custom(custom) => :custom(custom)
  }
}

fn with_optional_values(conflict: Conflict<Text, Text>) -> Conflict<Text, Text?> {
  reason: Reason<Text, Text?> = match conflict.reason {
    :unmet(precondition) => :unmet(with_optional_value(precondition))
    :invalid(problem) => :invalid(problem)
  }

  Conflict { at: conflict.at, reason, bookings: conflict.bookings }
}

test "any refusal has the same words with optional values as it's printed with plain ones" (
  plain: Refusal<Text, Text>,
) {
  optional: Refusal<Text, Text?> = match plain {
    :name_taken(name) => :name_taken(name)
    :unknown_booking(name) => :unknown_booking(name)
    :unknown_field(name, field) => :unknown_field(name, field)
    :ends_too_soon(name) => :ends_too_soon(name)
    :clash(name, other, field) => :clash(name, other, field)
    :retroactive(name) => :retroactive(name)
    :conflicts(conflicts) => :conflicts(conflicts.map(with_optional_values))
  }

  expect optional.text_with(value => value else "none") == "{plain}"
}
