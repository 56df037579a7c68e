// The dates on which a room departs from its weekly timetable.
import json { Json }
import time { Date }
import server/store
import ./calendar_spec { is_covered, is_for }
import ./pattern { Span }
import ./state { Name }
import ./timetable { is_in_class, Class, ClockTime }
import ./week { one_week, utc_offset }

// A date and a time in East Africa Time, written as 2027-03-06T08:00.
pub data CampusTime { date: Date, clock: ClockTime }

pub CampusTime is Shown {
  fn text(self) -> Text { "{@date}T{@clock}" }
}

pub CampusTime is FromText {
  misfit = "must be a real date and a time on campus, such as 2027-03-06T08:00"

  fn read(text: Str) -> CampusTime? {
    (date, clock) = text.cut('T')
    CampusTime { date: try Date.parse(date), clock: try ClockTime.read(try clock) }
  }
}

pub fn CampusTime.moment(self) -> Moment { @date.start_of_day() + 1m * @clock.minutes - utc_offset }

pub type Kind = class | holiday | power_cut

pub type RoomNames = List<Name> where not it.is_empty(), "must have a room, or be left out"

// An entry covers from `starts` until just before `ends`. Without `rooms`, it's for every room.
pub data Entry { kind: Kind, starts: CampusTime, ends: CampusTime, rooms: RoomNames? = none }
  where starts.moment() < ends.moment(), "must end after it starts"

pub Entry is Json

// No room has this name.
const every_room = ""

spec fn has_key(entry: Entry, key: Str) -> Bool {
  if entry.rooms is none { key == every_room } else { is_for(entry, key) }
}

// An entry may list thousands of rooms, and a check-in may look at every machine's.
pub data EntryIndexes { room: store.Index<Text> }

pub EntryIndexes is store.Indexes<Text, Entry> {
  fn add_keys(edit self, _name: Text, entry: Entry) {
    claim every key: Text {
      @room.has(key) == ((old @room).has(key) or has_key(entry, key))
    }

    rooms = entry.rooms else return @room.add(every_room)
    for at, room in rooms {
      invariant every key: Text {
        @room.has(key) == ((old @room).has(key) or any listed in rooms[..at] { listed == key })
      }

      @room.add(room)
    }
  }
}

pub type Calendar = store.Table<Text, Entry, store.InMemory, EntryIndexes>

// What an entry means for one of its rooms.
pub data Period { kind: Kind, span: Span } where span.start < span.end

fn Entry.period(self) -> Period {
  Period { kind: @kind, span: Span { start: @starts.moment(), end: @ends.moment() } }
}

pub fn Period.covers(self, kind: Kind, moment: Moment) -> Bool {
  @kind == kind and @span.start <= moment < @span.end
}

spec fn is_during(periods: [Period], kind: Kind, moment: Moment) -> Bool {
  any period in periods { period.covers(kind, moment) }
}

spec fn meets(classes: [Class], periods: [Period], moment: Moment) -> Bool {
  is_during(periods, :class, moment)
    or (is_in_class(classes, moment) and not is_during(periods, :holiday, moment))
}

// Returns a room's periods, which may overlap and are in no order.
pub fn periods_for(calendar: Calendar, room: Str) -> List<Period> {
  claim every kind: Kind, moment: Moment {
    is_during(result, kind, moment) == is_covered(calendar, kind, room, moment)
  }

  periods_with_key(calendar, every_room) + periods_with_key(calendar, room)
}

fn periods_with_key(calendar: Calendar, key: Str) -> List<Period> {
  claim every name: Text {
    if calendar.row(name) is some(entry) and has_key(entry, key) { result.has(entry.period()) }
  }

  claim every period in result {
    any name: Text {
      calendar.row(name) is some(entry) and has_key(entry, key) and entry.period() == period
    }
  }

  var periods = List<Period>()
  for row in calendar.all_with_key(it => it.room, key) {
    invariant every name: Text {
      if calendar.row(name) is some(entry) and has_key(entry, key) {
        _rest.rows_left().has(name) or periods.has(entry.period())
      }
    }

    invariant every period in periods {
      any name: Text {
        calendar.row(name) is some(entry) and has_key(entry, key) and entry.period() == period
      }
    }

    periods.push(row.read(entry => entry.period()))
  }

  periods
}

// Returns whether a dated class is meeting, or a weekly one that no holiday cancels.
pub fn has_class(classes: [Class], periods: [Period], now: Moment) -> Bool {
  claim if now < now + 1s { result == meets(classes, periods, now) }

  periods.any(it => it.covers(:class, now))
    or (timetable.free_until(classes, now) == now
      and not periods.any(it => it.covers(:holiday, now)))
}

// Returns when an announced power cut next begins, even if another is under way.
pub fn next_cut(periods: [Period], now: Moment) -> Moment? {
  periods.filter(it => it.kind is :power_cut and it.span.start > now).map(it => it.span.start).min()
}

// Returns when a class next meets, which is `now` during one. It looks a week ahead at most.
pub fn next_class(classes: [Class], periods: [Period], now: Moment) -> Moment {
  claim every moment: Moment {
    if now <= moment < result { not meets(classes, periods, moment) }
  }

  claim now <= result <= now + one_week
  claim result == now + one_week or meets(classes, periods, result)

  var limit = now + one_week
  for at, period in periods {
    invariant every moment: Moment {
      if now <= moment < limit { not is_during(periods[..at], :class, moment) }
    }

    if period.kind is :class and now < period.span.end {
      limit = min(limit, max(now, period.span.start))
    }
  }

  var from = now
  loop {
    invariant now <= from and every moment: Moment {
      if now <= moment < from and is_in_class(classes, moment) {
        is_during(periods, :holiday, moment)
      }
    }

    weekly = timetable.free_until(classes, from)
    if weekly >= limit { return limit }
    holiday = periods.first_where(it => it.covers(:holiday, weekly)) else return weekly
    from = holiday.span.end
  }
}
