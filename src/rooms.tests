import server/scenarios { anonymous, power_loss, start }
import ./campus { admin, class, set_room, timetable, with_server }

with scenarios

test "a timetable replaces the last one, and survives a power cut" {
  with_server(() => {
    set_room("lab", [class("monday", "08:00", "10:00")])
    set_room("lab", [class("friday", "22:30", "24:00")])
    power_loss()
    start([])
    expect admin().get("/rooms/lab").body == timetable([class("friday", "22:30", "24:00")])
  })
}

test "a class that makes no sense is refused" {
  with_server(() => {
    for bad in [
      class("monday", "10:00", "10:00"),
      class("monday", "22:00", "02:00"),
      class("monday", "8am", "10:00"),
      class("someday", "08:00", "10:00"),
    ] {
      expect admin().put("/rooms/lab", timetable([bad])).status() == 400
    }

    expect admin().get("/rooms/lab").status() == 404
  })
}

test "a timetable has up to 200 classes" {
  with_server(() => {
    for (count, status) in [(200, 200), (201, 400)] {
      classes = List.filled(count, class("monday", "08:00", "10:00"))
      expect admin().put("/rooms/lab", timetable(classes)).status() == status
    }
  })
}

test "a stranger can't set a timetable" {
  with_server(() => {
    expect anonymous().put("/rooms/lab", timetable([])).status() == 401
  })
}
