// When a class meets, worded from NOTES.md for the claims about plans and moves. This reads the
// calendar's rows itself, and not through its index.
import ./calendar { Calendar, Entry, Kind }
import ./timetable { is_in_class, Class }

pub spec fn is_for(entry: Entry, room: Str) -> Bool {
  if entry.rooms is some(rooms) {
    any listed in rooms { listed == room }
  } else {
    true
  }
}

pub spec fn is_covered(calendar: Calendar, kind: Kind, room: Str, moment: Moment) -> Bool {
  any name: Text {
    calendar.row(name) is some(entry)
      and entry.kind == kind
      and is_for(entry, room)
      and entry.starts.moment() <= moment < entry.ends.moment()
  }
}

pub spec fn is_class_time(classes: [Class], calendar: Calendar, room: Str, moment: Moment) -> Bool {
  is_covered(calendar, :class, room, moment)
    or (is_in_class(classes, moment) and not is_covered(calendar, :holiday, room, moment))
}
