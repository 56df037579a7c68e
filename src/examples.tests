// Values for the tests of the planning rules.
import ./calendar { Kind, Period }
import ./eras { Eras }
import ./job { Job }
import ./pattern { Span }
import ./progress { Progress }
import ./schedule { Schedule }
import ./timetable { Class, ClockTime, Day }
import ./week { one_day, Slot }

// Monday 2027-03-01, at 00:00 on campus.
const first_midnight = Moment.from_seconds(1_803_848_400)

// Returns a local time in the week of 2027-03-01.
pub fn at(day: Day, time: Duration) -> Moment { first_midnight + one_day * Int(day) + time }

pub fn lecture(day: Day, from: Duration, until: Duration) -> Class {
  Class { day, starts: ClockTime { minutes: from / 1m }, ends: ClockTime { minutes: until / 1m } }
}

pub fn dated(kind: Kind, start: Moment, end: Moment) -> Period {
  Period { kind, span: Span { start, end } }
}

pub fn every_week(busy: [Slot]) -> Schedule { Schedule(busy, [], Eras([])) }

// A job of 100 units that take a minute each.
pub fn small_job() -> Job {
  Job {
    owner: "hana",
    title: "teff yields",
    command: "simulate --teff",
    seconds_per_unit: 60,
    checkpoint_bytes: 0,
    progress: Progress(100),
  }
}
