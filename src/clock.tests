import ./samples { at, hours }

test "a time reads back from its text" (minute: Minute) { expect Minute.read("{minute}") == minute }

test "times are counted from 1970" {
  expect Minute.read("1970-01-02 01:05") == Minute(1505)
  expect Minute.read("1969-12-31T23:59") == Minute(-1)
}

test "24:00 is the start of the next day" {
  expect Minute.read("2028-02-28 24:00") == Minute.read("2028-02-29 00:00")
  expect Minute.read("9999-12-31 24:00") is none
}

test "anything but a date, hours and minutes is refused" {
  text = each(
    "",
    "2027-08-10",
    "2027-02-29 09:00",
    "2027-08-10 24:01",
    "2027-08-10 09:60",
    "2027-08-10 9:00",
    "2027-08-10_09:00",
    "2027-08-10 09:00:30",
    "2027-08-10T09:00Z",
    "2027-08-1日9:00",
  )
  expect Minute.read(text) is none
}

test "a period includes its start and not its end" {
  morning = hours("09:00-12:00")
  expect morning.minutes() == 180
  expect morning.has(at("09:00")) and morning.has(at("11:59"))
  expect not morning.has(at("08:59")) and not morning.has(at("12:00"))
  expect morning.overlaps(hours("11:59-13:00"))
  expect not morning.overlaps(hours("12:00-13:00")) and not morning.overlaps(hours("08:00-09:00"))
}
