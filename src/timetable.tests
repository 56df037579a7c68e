import ./examples { at, lecture }

test "a clock time reads back from its text" (time: ClockTime) {
  expect ClockTime.read("{time}") == time
}

test "only real times of day are read" {
  expect ClockTime.read("08:30") == ClockTime { minutes: 510 }
  expect ClockTime.read(each("", "8:30", "08:3", "0830", "08:60", "24:01", "25:00", "-1:00"))
    is none
}

expect "{at(:monday, 12h)}" == "2027-03-01T09:00:00.000Z"

test "a room is free until its next class, in whatever order they're listed" {
  classes = [lecture(:friday, 14h, 16h), lecture(:monday, 9h, 11h), lecture(:monday, 8h, 10h)]
  expect free_until(classes, at(:monday, 8h - 1us)) == at(:monday, 8h)
  expect free_until(classes, at(:monday, 8h)) == at(:monday, 8h)
  expect free_until(classes, at(:monday, 10h)) == at(:monday, 10h)
  expect free_until(classes, at(:monday, 11h)) == at(:friday, 14h)
  expect free_until(classes, at(:friday, 16h)) == at(:monday, 8h) + one_week
  expect free_until([], at(:sunday, 1h)) == at(:sunday, 1h) + one_week
}
