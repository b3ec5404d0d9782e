// Generic code is only proved for the types that the package gives it, so this file gives it some.
// Users can't import it.
import ./bookahead { Amendment, Predicate, Schedule, Snapshot }

pub type Record = Map<Text, Int>

// Like a schedule's check, this stands for any function at all.
pub data AnyTest { test: fn(Record) -> Bool }

pub AnyTest is Predicate<Text, Int> {
  fn holds(self, record: Record) -> Bool { @test(record) }
}

pub type Sample = Schedule<Text, Int, AnyTest>

pub fn preview(schedule: Sample, at: Moment) -> Record { schedule.preview(at) }

pub fn amend(edit schedule: Sample, amendments: [Amendment<Text, Int, AnyTest>]) {
  schedule.amend(amendments)
}

pub fn advance(edit schedule: Sample, to: Moment) { _ = schedule.advance(to) }
