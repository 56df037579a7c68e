// A room's weekly classes.
import json { Json }

pub type Day = monday | tuesday | wednesday | thursday | friday | saturday | sunday

// A local time on the 24-hour clock, from 00:00 to 24:00.
pub data ClockTime { minutes: Int } where 0 <= minutes <= 24 * 60

pub ClockTime is Shown {
  fn text(self) -> Text {
    "{(@minutes / 60).zero_pad(2)}:{(@minutes % 60).zero_pad(2)}"
  }
}

pub ClockTime is FromText {
  misfit = "must be a time from 00:00 to 24:00"

  fn read(text: Str) -> ClockTime? {
    (hour_text, rest) = text.cut(':')
    minute_text = try rest
    if hour_text.size != 2 or minute_text.size != 2 { return none }
    hours = try hour_text.to_u64()
    minutes = try minute_text.to_u64()
    if hours > 24 or minutes > 59 or (hours == 24 and minutes > 0) { return none }
    ClockTime { minutes: Int(hours) * 60 + Int(minutes) }
  }
}

// A class has its room from `starts` until just before `ends`. Classes may overlap.
pub data Class { day: Day, starts: ClockTime, ends: ClockTime }
  where starts.minutes < ends.minutes, "must end after it starts"

pub Class is Json

pub type Timetable = List<Class> where it.size <= 200
