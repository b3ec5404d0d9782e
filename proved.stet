// Generic code is only proved for the types that the package gives it, so this file makes each call
// with a check, a custom precondition and an adjustment that could be any functions at all. Users
// can't import it.
import ./bookahead { Adjustment, Adjustments, Amendment, Booking, Predicate, Schedule, Snapshot }

pub type Record = Map<Text, Int>

pub data AnyTest { test: fn(Record) -> Bool }

pub AnyTest is Predicate<Text, Int> {
  fn holds(self, record: Record) -> Bool { @test(record) }
}

pub data AnyKind { adjust: fn(Int) -> Int }

pub AnyKind is Adjustment<Int> {
  fn apply(self, value: Int) -> Int { @adjust(value) }
}

pub type Sample = Schedule<Text, Int, AnyTest, AnyKind>

pub fn start(record: Record, now: Moment, take check: fn(Record) -> List<Text>) -> Sample {
  claim succeeds == (old check)(record).is_empty()

  proof maps_go_by_entries()
  Sample.new(record, now, check)
}

pub fn restore(
  snapshot: Snapshot<Text, Int, AnyTest, AnyKind>,
  take check: fn(Record) -> List<Text>,
) -> Sample {
  Sample.restore(snapshot, check)
}

// A snapshot gives the same schedule back, with its own check or any other that it passes.
pub fn restart(schedule: Sample, take check: fn(Record) -> List<Text>) -> Sample {
  claim if schedule.is_sound_by(old check) { succeeds }
  claim if succeeds { identical(result.snapshot(), schedule.snapshot()) }

  proof if schedule.is_sound_by(check) { schedule.sound_is_not_spoiled(check) }
  Sample.restore(schedule.snapshot(), check)
}

// A booking that's accepted has every adjustment that was listed for it, even two that are equal.
pub fn book_listed(
  edit schedule: Sample,
  booking: Booking<Text, Int, AnyTest, AnyKind>,
  listed: List<(Text, AnyKind)>,
  stay_on_top: Bool,
) {
  claim if succeeds {
    any kept in schedule.bookings() {
      kept.name == booking.name
        and kept.adjusts is some(adjusts)
        and adjusts.stay_on_top == stay_on_top
        and adjusts.fields.size == listed.size
        and every pair in listed { identical(adjusts.fields.get(pair.0), some(pair.1)) }
    }
  }

  schedule.book(Booking { ..booking, adjusts: Adjustments.of(listed, stay_on_top) })
}

// A booking that's switched, at once or later on, gives the previews of one that was made that way.
pub fn switched_and_made(
  schedule: Sample,
  booking: Booking<Text, Int, AnyTest, AnyKind>,
  adjusts: Adjustments<Text, AnyKind>,
  stay_on_top: Bool,
  later: Moment,
) -> (Sample, Sample) {
  claim if succeeds {
    every at: Moment {
      every field: Text {
        result.0.preview(at).get(field) == result.1.preview(at).get(field)
      }
    }
  }

  var switched = copy schedule, made = copy schedule
  switched.book(Booking { ..booking, adjusts: Box.of(adjusts) })
  _ = switched.advance(later)
  switched.set_stay_on_top(booking.name, stay_on_top)
  made.book(Booking { ..booking, adjusts: Box.of(Adjustments { ..adjusts, stay_on_top }) })
  (switched, made)
}

pub type Call =
  | preview(Moment)
  | current
  | upcoming
  | advance(Moment)
  | book(Booking<Text, Int, AnyTest, AnyKind>)
  | cancel(Text)
  | move_end(Text, Moment?)
  | set_stay_on_top(Text, Bool)
  | amend(List<Amendment<Text, Int, AnyTest, AnyKind>>)
  | conflicts(List<Amendment<Text, Int, AnyTest, AnyKind>>)
  | would_spoil(List<Amendment<Text, Int, AnyTest, AnyKind>>)
  | bookings
  | snapshot

pub fn make_call(edit schedule: Sample, call: Call) {
  match call {
    :preview(at) => _ = schedule.preview(at)
    :current => _ = schedule.current()
    :upcoming => _ = schedule.upcoming()
    :advance(to) => _ = schedule.advance(to)
    :book(booking) => schedule.book(booking)
    :cancel(name) => schedule.cancel(name)
    :move_end(name, end) => schedule.move_end(name, end)
    :set_stay_on_top(name, stay_on_top) => schedule.set_stay_on_top(name, stay_on_top)
    :amend(amendments) => schedule.amend(amendments)
    :conflicts(amendments) => _ = schedule.conflicts(amendments)
    :would_spoil(amendments) => _ = schedule.would_spoil(amendments)
    :bookings => _ = schedule.bookings()
    :snapshot => _ = schedule.snapshot()
  }
}
