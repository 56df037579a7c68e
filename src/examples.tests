// Values that the tests share. Every time in the tests is campus time.
import ./calendar { CampusTime, Kind, Period }
import ./eras { Eras }
import ./hardware { Hardware }
import ./history { History }
import ./job { Job }
import ./pattern { Span }
import ./presence { Presence }
import ./progress { Progress }
import ./schedule { Schedule }
import ./state { Machine, Room, State }
import ./timetable { Class, ClockTime, Day }
import ./week { one_day, Slot }

// Monday 2027-03-01, at 00:00 on campus.
const first_midnight = Moment.from_seconds(1_803_848_400)

// Returns a time on a day of March 2027.
pub fn march(day: Int, time: Duration) -> Moment { first_midnight + one_day * (day - 1) + time }

// Returns a time in the week of March 1, for a test that goes by a weekly timetable.
pub fn at(day: Day, time: Duration) -> Moment { march(1 + Int(day), time) }

// Returns a time in March as the calendar has it, to the minute.
pub fn calendar_time(moment: Moment) -> CampusTime {
  minutes = (moment - first_midnight) / 1m
  date = "2027-03-{(1 + minutes / 1_440).zero_pad(2)}"
  clock = "{(minutes / 60 % 24).zero_pad(2)}:{(minutes % 60).zero_pad(2)}"
  CampusTime.read("{date}T{clock}") else panic("it's in March")
}

pub fn lecture(day: Day, from: Duration, until: Duration) -> Class {
  Class { day, starts: ClockTime { minutes: from / 1m }, ends: ClockTime { minutes: until / 1m } }
}

pub fn dated(kind: Kind, start: Moment, end: Moment) -> Period {
  Period { kind, span: Span { start, end } }
}

pub fn every_week(busy: [Slot]) -> Schedule { Schedule(busy, [], Eras([])) }

// A job of 100 units that take a minute each.
pub fn small_job() -> Job {
  Job {
    owner: "hana",
    title: "teff yields",
    command: "simulate --teff",
    seconds_per_unit: 60,
    checkpoint_bytes: 0,
    progress: Progress(100),
  }
}

// Returns a State with one room, the lab, which has these machines. None has checked in.
pub fn lab_with(machines: [Str], classes: [Class] = []) -> State {
  var state = State {}
  state.rooms.put("lab", Room { classes })
  for name in machines { enroll(edit state, name) }
  state
}

// Puts a machine in the lab, with whatever the server already knows of it. Its link carries a byte
// a second, unless it's given another.
pub fn enroll(
  edit state: State,
  name: Str,
  speed_percent: Int = 100,
  link: Int = 1,
  presence: Presence? = none,
  history: History? = none,
) {
  hardware = Hardware { speed_percent, link_bytes_per_second: link }
  state.machines.put(name, Machine { room: "lab", hardware, presence })
  if history is some(known) { state.histories.put(name, known) }
}

// The presence of a machine that was free at its last check-in.
pub fn free_at(moment: Moment) -> Presence {
  Presence { last_seen: moment, last_free: moment, is_in_use: false }
}
