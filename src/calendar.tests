test "a date means its midnight, and may have a time" {
  expect read_time("1970-01-02") == 86_400
  expect read_time(each("1970-01-02 01:05", "1970-01-02T01:05")) == 1505 * 60
  expect read_time("1969-12-31 23:59") == -60
}

test "the hour may have one digit" {
  expect read_time(each("1970-01-02 1:05", "1970-01-02T1:05")) == 1505 * 60
  expect read_time("1970-01-02 0:00") == 86_400
}

test "seconds count" {
  (clock, seconds) = each(("1:05:00", 0), ("01:05:30", 30), ("1:05:59", 59))
  expect read_time("1970-01-02" + each(" ", "T") + clock) == 1505 * 60 + seconds
  expect read_time("1969-12-31 23:59:59") == -1
}

test "the latest time is the midnight that starts the last day" {
  expect read_time("9999-12-31 00:00:00") == day_start(last_day)
  expect read_time("9999-12-31 00:00:" + each("01", "59")) is none
}

test "a wrong date is refused, and so is a time past the calendar" {
  text = each("", "2026-02-29", "1/3/2026", "2026-03-01T", "2026-03-01:00", "9999-12-31 00:01")
  expect read_time(text) is none
}

test "a wrong hour is refused" {
  clock = each("24:00", "24:00:00", "+1:30", ":30", " 1:30", "001:30")
  expect read_time("2026-03-01 {clock}") is none
}

test "wrong minutes are refused" {
  clock = each("12", "12:60", "12:3", "1:3", "12:030", "12:3:00", "12::00")
  expect read_time("2026-03-01 {clock}") is none
}

test "wrong seconds are refused" {
  expect read_time("2026-03-01 23:59:" + each("", "60", "5", "000", "+5", "00:00", "00.0")) is none
}

test "a time zone, AM or PM is refused" {
  written = "2026-03-01" + each(" 12:00", " 1:30", "T12:30:00")
  expect read_time(written + each("Z", "+01:00", "-05", " GMT", " AM", " PM")) is none
}

test "the calendar has every four-digit year" {
  expect day_text(first_day) == "0000-01-01" and day_text(last_day) == "9999-12-31"
}

test "a time reads back as it was written" (time: TimeUpToLastDay) {
  expect read_time(time_text(time)) == time
}

test "a time shows its seconds unless they're zero" {
  expect [0, 5, 60, -1].map(time_text)
    == ["1970-01-01", "1970-01-01 00:00:05", "1970-01-01 00:01", "1969-12-31 23:59:59"]
}

test "dropping the seconds never rounds up, even before 1970" {
  expect [119, 60, -1, -60].map(without_seconds) == [60, 60, -60, -60]
}
