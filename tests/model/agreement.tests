// Compares a schedule with the model in model.tests, on generated and drawn calls.
import random
import ../calls { restarted, restoring }
import ../shop { day, problems }
import ./conflicts { expected_conflicts }
import ./conversions { new_margin_shop, to_amendment, to_snapshot }
import ./draws { crowded_booking, random_level, random_request, with_adjustments }
import ./drivers { SwitchOutcome, Verdict, advance_both, amend_both, flip_both }
import ./model { Model }
import ./terms { Day, ModelBooking, ModelRequest, Name, last_day }

type Step = amend(ModelRequest) | amend_two(ModelRequest, ModelRequest) | wait_a_day | restart

test "a schedule agrees with the model on generated calls" (steps: List<Step>) {
  var shop = new_margin_shop(), model = Model {}
  for step in steps {
    match step {
      :amend(request) => _ = amend_both(edit shop, edit model, [request])
      :amend_two(first, second) => _ = amend_both(edit shop, edit model, [first, second])
      :wait_a_day => advance_both(edit shop, edit model, min(model.today + 1, last_day))
      // The model is never saved, so the calls that follow show whatever a restart loses.
      :restart => shop = restarted(shop, problems)
    }
  }

  advance_both(edit shop, edit model, last_day)
}

// Most generated bookings are malformed, so these runs draw ones that tend to fill the schedule.
test "a busy schedule agrees with the model" {
  is_adjusted = each(false, true)
  var verdicts = Map<Verdict, Int>()
  for seed in 0..100 {
    var rng = random.new(u64(seed)), shop = new_margin_shop(), model = Model {}
    for today in 1..=last_day {
      for _ in 0..24 / today {
        var requests = List.filled_by(1 + rng.below(5) / 4, _ => random_request(edit rng))
        if is_adjusted {
          requests = requests.map(request => with_adjustments(edit rng, request))
        }

        verdicts.increment(amend_both(edit shop, edit model, requests))
      }

      advance_both(edit shop, edit model, today)
      if rng.below(2) == 0 { shop = restarted(shop, problems) }
    }
  }

  expect Verdict.all.all(verdict => verdicts[verdict] > 300)
}

test "the model blames the same bookings when they cover each other at a boundary" {
  var rng = random.new(0), refused = 0
  for _ in 0..3000 {
    var shop = new_margin_shop()
    var model = Model {}
    var draft = Model {}
    var requests = List<ModelRequest>()
    for name in Name.all {
      request = ModelRequest.book(crowded_booking(edit rng, name))
      if draft.apply(request) is none { requests.push(request) }
    }

    if amend_both(edit shop, edit model, requests) == :conflicting { refused += 1 }
  }

  expect refused > 1500
}

test "a booking isn't a joint cause with one that would have caused the problem alone" {
  blank = ModelBooking {
    name: :a,
    start: 1,
    end: 3,
    price: none,
    cost: none,
    stock: none,
    only_if: [],
  }

  requests = [
    ModelBooking { ..blank, price: :luxury, cost: :high },
    ModelBooking { ..blank, name: :b, start: 3, end: none, price: :usual, cost: :luxury },
    ModelBooking { ..blank, name: :c, start: 3, end: 5, cost: :luxury },
  ].map(booking => ModelRequest.book(booking))

  var shop = new_margin_shop(), model = Model {}
  expect shop.would_spoil(requests.map(to_amendment)) == ["b"]
  expect amend_both(edit shop, edit model, requests) == :conflicting
}

test "the model names the same bookings in force when they cover each other or can't start" {
  var rng = random.new(0), refused = 0
  for _ in 0..1500 {
    var shop = new_margin_shop(), model = Model {}
    for name in Name.all {
      booking = ModelBooking { ..crowded_booking(edit rng, name), end: Day.of(5 + rng.below(5)) }
      if amend_both(edit shop, edit model, [:book(booking)]) == :conflicting { refused += 1 }
    }
  }

  expect refused > 1500
}

test "the model blames the same bookings when adjustments are piled on one field" {
  var rng = random.new(u64(each(0..3))), refused = 0
  for _ in 0..1000 {
    var shop = new_margin_shop()
    var model = Model {}
    var draft = Model {}
    var requests = List<ModelRequest>()
    for name in Name.all {
      var booking = crowded_booking(edit rng, name)
      if rng.below(2) == 0 { booking.end = Day.of(booking.start + 1 + rng.below(6)) }
      request = with_adjustments(edit rng, :book(booking))
      if draft.apply(request) is not none { continue }

      // Those that are booked beforehand can be named for being in force.
      if amend_both(edit shop, edit model, [request]) != :accepted { requests.push(request) }
    }

    if amend_both(edit shop, edit model, requests) == :conflicting { refused += 1 }
    advance_both(edit shop, edit model, last_day)
  }

  expect refused > 300
}

test "a refused snapshot has the model's conflicts, whether or not it's valid at the present" {
  is_adjusted = each(false, true)
  var rng = random.new(0), now_and_later = 0
  for _ in 0..1000 {
    var model = Model {}
    for name in Name.all {
      var booking = ModelBooking {
        ..crowded_booking(edit rng, name),
        stock: random_level(edit rng, 2),
      }

      if rng.below(2) == 0 { booking.end = Day.of(booking.start + 1 + rng.below(6)) }
      _ = model.apply(
        if is_adjusted { with_adjustments(edit rng, :book(booking)) } else { :book(booking) }
      )
    }

    for today in 0..=4 {
      model.today = today
      conflicts = restoring(to_snapshot(model), problems)
      expect conflicts == expected_conflicts(model, [], conflicts)
      if conflicts.first()?.at == day(today) and conflicts.last()?.at != day(today) {
        now_and_later += 1
      }
    }
  }

  expect now_and_later > 300
}

test "the model agrees on switches before, during and after piled adjustments" {
  var rng = random.new(u64(each(0..3))), outcomes = Map<SwitchOutcome, Int>()
  for _ in 0..250 {
    var shop = new_margin_shop(), model = Model {}
    for name in Name.all {
      _ = amend_both(edit shop, edit model, [
        with_adjustments(edit rng, :book(crowded_booking(edit rng, name))),
      ])
    }

    for today in 1..=5 {
      for booking in model.bookings() {
        outcomes.increment(flip_both(edit shop, edit model, booking))
      }

      switch = ModelRequest.switch(Name.all[rng.below(Name.all.size)], rng.below(2) == 0)
      other = with_adjustments(edit rng, random_request(edit rng))
      requests = if rng.below(2) == 0 { [switch, other] } else { [other, switch] }
      _ = amend_both(edit shop, edit model, requests)
      advance_both(edit shop, edit model, today)
      if rng.below(2) == 0 { shop = restarted(shop, problems) }
    }
  }

  expect SwitchOutcome.all.all(outcome => outcomes[outcome] > 10)
}
