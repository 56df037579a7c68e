test "a clock time reads back from its text" (time: ClockTime) {
  expect ClockTime.read("{time}") == time
}

test "only real times of day are read" {
  expect ClockTime.read("08:30") == ClockTime { minutes: 510 }
  expect ClockTime.read(each("", "8:30", "08:3", "0830", "08:60", "24:01", "25:00", "-1:00"))
    is none
}
