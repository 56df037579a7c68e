import ./examples { at }

test "a campus time reads back from its text" (time: CampusTime) {
  expect CampusTime.read("{time}") == time
}

test "a campus time is in East Africa Time" {
  expect CampusTime.read("2027-03-06T08:30")?.moment() == at(:saturday, 8h + 30m)
  expect CampusTime.read(each("2027-03-01T24:00", "2027-03-02T00:00"))?.moment() == at(:tuesday, 0s)
}
