// Judges whom the conflicts name by what a user needs of them, and not by how they're chosen. The
// records that it compares come from previews of schedules that accept anything.
import bookahead { Adjustments, Amendment, Arithmetic, Booking, Conflict, NoCustom, Schedule }
import random
import ../calls { accept_any, booked }
import ../shop { day }

// Each person's field is the number of shifts that they work.
type Field = ann | bo | cy | di | needed | budget | menu
type Rota = Schedule<Field, Int, NoCustom, Arithmetic>
type RotaEdit = Booking<Field, Int, NoCustom, Arithmetic>

const people: List<Field> = [:ann, :bo, :cy, :di]
const last_day = 6

fn usual(needed: Int = 3) -> Map<Field, Int> {
  Map.of_pairs(people.map(person => (person, 1)) + [(:needed, needed), (:budget, 6), (:menu, 0)])
}

fn problems(rota: Map<Field, Int>) -> List<Text> {
  shifts = people.sum(person => rota[person])
  var found = List<Text>()
  if shifts < rota[:needed] { found.push("understaffed") }
  if shifts > rota[:budget] { found.push("over budget") }
  if rota[:ann] + rota[:bo] == 0 { found.push("no keyholder") }
  found
}

fn depends_on(problem: Str, field: Field) -> Bool {
  match problem {
    "understaffed" => people.has(field) or field == :needed
    "over budget" => people.has(field) or field == :budget
    else => field is :ann | :bo
  }
}

fn bears_on(problem: Str, booking: RotaEdit) -> Bool {
  (booking.sets.keys() + (booking.adjusts?.fields.keys() else [])).any(
    field => depends_on(problem, field)
  )
}

fn problems_on(unchecked: Rota, on: Int) -> List<Text> { problems(unchecked.preview(day(on))) }

const adjustments: List<Arithmetic> = [:add(-1), :add(-1), :add(1), :scale(0), :scale(150)]

// Half of the rotas only have fixed values.
fn random_rota(edit rng: random.Rng) -> Rota {
  is_adjusted = rng.below(2) == 0
  var unchecked = Rota.new(usual(), day(0), accept_any)
  for number in 0..2 + rng.below(10) {
    start = 1 + rng.below(3)
    var sets = Map<Field, Int>()
    for _ in 0..=rng.below(5) / 2 {
      field = Field.all[rng.below(Field.all.size)]
      sets[field] = if people.has(field) { rng.below(4) * 2 / 3 } else { 2 + rng.below(4) }
    }

    end = if rng.below(3) == 0 { none } else { some(day(start + 1 + rng.below(3))) }
    var booking = RotaEdit { name: "{number}", start: day(start), end, sets }
    if is_adjusted and rng.below(3) > 0 {
      field = Field.all[rng.below(1 + rng.below(Field.all.size))]
      booking.sets.retain((other, _) => other != field and rng.below(3) == 0)
      booking.adjusts =
        Adjustments.of([(field, adjustments[rng.below(adjustments.size)])], rng.below(3) == 0)
    }

    unchecked.book(booking) catch :clash(_, _, _) {}
  }

  unchecked
}

fn conflicts_in(unchecked: Rota) -> List<Conflict<Field, Int>> {
  Rota.new(usual(), day(0), problems).conflicts(booked(unchecked.bookings()))
}

fn named(conflicts: [Conflict<Field, Int>], on: Int, problem: Text) -> List<Text> {
  conflicts
    .filter(conflict => conflict.at == day(on) and conflict.reason == :invalid(problem))
    .flat_map(conflict => conflict.bookings)
}

test "a booking is named if it starts with a problem that wouldn't be there without it" (
  seed: u64,
) {
  var rng = random.new(seed)
  for _ in 0..40 {
    unchecked = random_rota(edit rng)
    conflicts = conflicts_in(unchecked)
    for on in 1..=last_day {
      for booking in unchecked.bookings().filter(booking => booking.start == day(on)) {
        var without = copy unchecked
        without.cancel(booking.name)
        for problem in problems_on(unchecked, on) {
          expect problems_on(without, on).has(problem)
            or named(conflicts, on, problem).has(booking.name)
        }
      }
    }
  }
}

test "a booking is named if it ends with a problem that wouldn't be there if it went on" (
  seed: u64,
) {
  var rng = random.new(seed)
  for _ in 0..40 {
    unchecked = random_rota(edit rng)
    conflicts = conflicts_in(unchecked)
    for on in 1..=last_day {
      for booking in unchecked.bookings().filter(booking => booking.end == day(on)) {
        // It has to be in force, or a longer span would change its rank.
        var extended = copy unchecked
        _ = extended.advance(booking.start)
        extended.move_end(booking.name, none)
        for problem in problems_on(unchecked, on) {
          expect problems_on(extended, on).has(problem)
            or named(conflicts, on, problem).has(booking.name)
        }
      }
    }
  }
}

// A rota that stays for good as this one is on a day.
fn frozen_on(unchecked: Rota, on: Int) -> Rota {
  var snapshot = unchecked.snapshot()
  snapshot.now = day(on)
  snapshot.bookings.retain(
    booking => booking.start <= day(on) and not (booking.end is some(end) and end <= day(on))
  )
  for edit booking in snapshot.bookings { booking.end = none }
  Rota.restore(snapshot, accept_any)
}

test "a booking is named if it starts with a problem that it would have caused alone" (seed: u64) {
  var rng = random.new(seed)
  for _ in 0..40 {
    unchecked = random_rota(edit rng)
    conflicts = conflicts_in(unchecked)
    for on in 1..=last_day {
      for problem in problems_on(unchecked, on) {
        var clear_day = on - 1
        while problems_on(unchecked, clear_day).has(problem) { clear_day -= 1 }
        for booking in unchecked.bookings().filter(booking => booking.start == day(on)) {
          var alone = frozen_on(unchecked, clear_day)
          alone.book(booking)
          expect not problems_on(alone, on).has(problem)
            or named(conflicts, on, problem).has(booking.name)
        }
      }
    }
  }
}

test "each new problem is blamed on someone, and never on a bystander" (seed: u64) {
  var rng = random.new(seed)
  for _ in 0..40 {
    unchecked = random_rota(edit rng)
    conflicts = conflicts_in(unchecked)
    for on in 1..=last_day {
      for problem in problems_on(unchecked, on) {
        names = named(conflicts, on, problem)
        expect problems_on(unchecked, on - 1).has(problem) or not names.is_empty()
        for booking in unchecked.bookings().filter(booking => names.has(booking.name)) {
          expect booking.start == day(on) or booking.end == day(on)
          expect bears_on(problem, booking)
        }
      }
    }
  }
}

// A valid rota, some amendments to it, and the rota that they'd give if anything were accepted.
data Trial {
  rota: Rota,
  amendments: List<Amendment<Field, Int, NoCustom, Arithmetic>>,
  unchecked: Rota,
}

fn random_trial(edit rng: random.Rng) -> Trial {
  var rota = Rota.new(usual(), day(0), problems)
  var wanted = List<Amendment<Field, Int, NoCustom, Arithmetic>>()
  for booking in random_rota(edit rng).bookings() {
    rota.book(booking) catch :conflicts(_) { wanted.push(:book(booking)) }
  }

  for booking in rota.bookings() {
    match rng.below(8) {
      0 => wanted.push(:cancel(booking.name))
      1 => wanted.push(:move_end(booking.name, day(2 + rng.below(5))))
      2 => wanted.push(:set_stay_on_top(booking.name, booking.adjusts?.stay_on_top != true))
      else => {}
    }
  }

  _ = rota.advance(day(rng.below(2)))
  var unchecked = Rota.restore(rota.snapshot(), accept_any)
  var amendments = List<Amendment<Field, Int, NoCustom, Arithmetic>>()
  for amendment in wanted {
    unchecked.amend([amendment]) catch _ { continue }
    amendments.push(amendment)
  }

  Trial { rota, amendments, unchecked }
}

// The bookings that have started before this day, and that a problem that comes on then needs.
fn needed_in_force(unchecked: Rota, on: Int, problem: Text) -> List<Text> {
  if problems_on(unchecked, on - 1).has(problem) { return [] }
  var names = List<Text>()
  for position, booking in unchecked.bookings() {
    if booking.start >= day(on) { continue }

    // Unlike a cancellation, this can take out a booking that has started.
    var without = unchecked.snapshot()
    _ = without.bookings.remove(position)
    if not problems_on(Rota.restore(without, accept_any), on).has(problem) {
      names.push(booking.name)
    }
  }

  names
}

// After those that start or end at it, each conflict has to name just the bookings in force that
// its problem needs, apart from the caller's own. Returns how many those were.
fn expect_in_force_named(conflicts: [Conflict<Field, Int>], unchecked: Rota, own: [Text]) -> Int {
  var count = 0
  for on in 1..=last_day {
    if day(on) <= unchecked.now { continue }
    turning = unchecked.bookings()
      .filter(booking => booking.start == day(on) or booking.end == day(on))
      .map(booking => booking.name)

    for problem in problems_on(unchecked, on) {
      names = named(conflicts, on, problem)
      needed = needed_in_force(unchecked, on, problem).filter(name => not own.has(name))
      expect names == names.filter(name => turning.has(name)) + needed
      expect Set.of(names).size == names.size
      for booking in unchecked.bookings().filter(booking => names.has(booking.name)) {
        expect bears_on(problem, booking)
      }

      count += needed.size
    }
  }

  count
}

test "a new problem names each other booking in force that it needs, and no bystander" (seed: u64) {
  var rng = random.new(seed), count = 0
  while count < 20 {
    Trial { rota, amendments, unchecked } = random_trial(edit rng)
    own = amendments.map(amendment => match amendment {
      :book(booking) => booking.name
      :cancel(name) | :move_end(name, _) | :set_stay_on_top(name, _) => name
    })

    count += expect_in_force_named(rota.conflicts(amendments), unchecked, own)
  }
}

test "a refused snapshot names each booking in force that a new problem needs" (seed: u64) {
  var rng = random.new(seed), count = 0
  while count < 20 {
    var unchecked = random_rota(edit rng)
    _ = unchecked.advance(day(rng.below(3)))
    _ = Rota.restore(unchecked.snapshot(), problems) catch :conflicts(conflicts) {
      count += expect_in_force_named(conflicts, unchecked, [])
    }
  }
}

fn from_day_one(field: Field, value: Int) -> RotaEdit {
  RotaEdit { name: field.name, start: day(1), sets: Map.of_pairs([(field, value)]) }
}

test "holidays that start together are all named, however many of them it takes" {
  holidays = people.last_items(each(1..=3)).map(person => from_day_one(person, 0))
  var culprits = copy holidays
  needed = each(1..=4)
  raised = each(needed..=4)
  if raised > needed { culprits.push(from_day_one(:needed, raised)) }
  if 4 - holidays.size >= raised { return }

  rota = Rota.new(usual(needed), day(0), problems)
  conflicts = rota.conflicts(booked(culprits + [from_day_one(:ann, 1), from_day_one(:menu, 1)]))
  names = named(conflicts, 1, "understaffed")
  expect holidays.all(holiday => names.has(holiday.name))
  expect not names.has("ann") and not names.has("menu")
}

test "a swap of shifts isn't named beside the booking that leaves the rota short" {
  swap = RotaEdit {
    name: "swap",
    start: day(1),
    sets: Map.of_pairs([(Field.cy, 0), (Field.di, 2)]),
  }

  rota = Rota.new(usual(4), day(0), problems)
  expect rota.would_spoil(booked([swap, from_day_one(:ann, 0)])) == ["ann"]
}
