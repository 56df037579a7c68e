// The dates on which a room departs from its weekly timetable.
import json { Json }
import time { Date }
import ./state { Name }
import ./timetable { ClockTime }
import ./week { utc_offset }

// A date and a time in East Africa Time, written as 2027-03-06T08:00.
pub data CampusTime { date: Date, clock: ClockTime }

pub CampusTime is Shown {
  fn text(self) -> Text { "{@date}T{@clock}" }
}

pub CampusTime is FromText {
  misfit = "must be a real date and a time on campus, such as 2027-03-06T08:00"

  fn read(text: Str) -> CampusTime? {
    (date, clock) = text.cut('T')
    CampusTime { date: try Date.parse(date), clock: try ClockTime.read(try clock) }
  }
}

pub fn CampusTime.moment(self) -> Moment { @date.start_of_day() + 1m * @clock.minutes - utc_offset }

pub type Kind = class | holiday | power_cut

pub type RoomNames = List<Name> where not it.is_empty(), "must have a room, or be left out"

// An entry covers from `starts` until just before `ends`. Without `rooms`, it's for every room.
pub data Entry { kind: Kind, starts: CampusTime, ends: CampusTime, rooms: RoomNames? = none }
  where starts.moment() < ends.moment(), "must end after it starts"

pub Entry is Json
