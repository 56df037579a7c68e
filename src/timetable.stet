// A room's weekly classes.
import json { Json }
import ./week { one_day, one_week, Slot }

pub type Day = monday | tuesday | wednesday | thursday | friday | saturday | sunday

// A local time on the 24-hour clock, from 00:00 to 24:00.
pub data ClockTime { minutes: Int } where 0 <= minutes <= 24 * 60

pub ClockTime is Shown {
  fn text(self) -> Text {
    "{(@minutes / 60).zero_pad(2)}:{(@minutes % 60).zero_pad(2)}"
  }
}

pub ClockTime is FromText {
  misfit = "must be a time from 00:00 to 24:00"

  fn read(text: Str) -> ClockTime? {
    (hour_text, rest) = text.cut(':')
    minute_text = try rest
    if hour_text.size != 2 or minute_text.size != 2 { return none }
    hours = try hour_text.to_u64()
    minutes = try minute_text.to_u64()
    if hours > 24 or minutes > 59 or (hours == 24 and minutes > 0) { return none }
    ClockTime { minutes: Int(hours) * 60 + Int(minutes) }
  }
}

// A class has its room from `starts` until just before `ends`. Classes may overlap.
pub data Class { day: Day, starts: ClockTime, ends: ClockTime }
  where starts.minutes < ends.minutes, "must end after it starts"

pub Class is Json

pub type Timetable = List<Class> where it.size <= 200

pub fn Class.slot(self) -> Slot {
  midnight = one_day * Int(@day)
  Slot { start: midnight + 1m * @starts.minutes, end: midnight + 1m * @ends.minutes }
}

// This reads the timetable as a person would, by the weekday and the clock, and shares nothing with
// the code. 1970-01-01 was a Thursday.
pub spec fn is_in_class(classes: [Class], moment: Moment) -> Bool {
  local_minutes = moment.micros().floor_div(60_000_000) + 3 * 60
  weekday = (local_minutes.floor_div(24 * 60) + 3).floor_mod(7)
  minute = local_minutes.floor_mod(24 * 60)
  any class in classes {
    Int(class.day) == weekday and class.starts.minutes <= minute < class.ends.minutes
  }
}

// Returns when the next class starts, which is `now` during one. It looks a week ahead at most.
pub fn free_until(classes: [Class], now: Moment) -> Moment {
  claim every moment: Moment {
    if now <= moment < result { not is_in_class(classes, moment) }
  }

  claim now <= result and (result == now + one_week or is_in_class(classes, result))

  var wait = one_week
  for class in classes { wait = min(wait, class.slot().wait_from(now)) }
  now + wait
}
