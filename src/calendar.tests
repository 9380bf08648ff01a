test "a date means its midnight, and may have a time" {
  expect read_minute("1970-01-02") == 1440
  expect read_minute(each("1970-01-02 01:05", "1970-01-02T01:05")) == 1505
  expect read_minute("1969-12-31 23:59") == -1
}

test "the hour may have one digit" {
  expect read_minute(each("1970-01-02 1:05", "1970-01-02T1:05")) == 1505
  expect read_minute("1970-01-02 0:00") == 1440
}

test "seconds are dropped, without rounding" {
  expect read_minute("1970-01-02" + each(" ", "T") + each("1:05:00", "01:05:30", "1:05:59")) == 1505
  expect read_minute("1969-12-31 23:59:59") == -1
  expect read_minute("9999-12-31 00:00:59") == start_of(last_day)
}

test "anything else is refused" {
  expect read_minute(each("", "2026-02-29", "1/3/2026", "2026-03-01T", "9999-12-31 00:01")) is none
  expect read_minute("2026-03-01 " + each("24:00", "12:60", "+1:30", "12:00Z")) is none
  expect read_minute("2026-03-01 " + each(":30", " 1:30", "001:30", "1:3", "1:30 PM")) is none
  expect read_minute("2026-03-01 " + each("12:3", "12:030", "12")) is none
  expect read_minute("2026-03-01 " + each("24:00:00", "23:59:60", "12:3:00", "12::00")) is none
  expect read_minute("2026-03-01 12:30:" + each("", "5", "000", "+5", "00:00", "00.0")) is none
  expect read_minute("2026-03-01T12:30:00" + each("Z", "+01:00", "-05", " GMT", " AM")) is none
  expect read_minute("2026-03-01:00") is none
}

test "the calendar has every four-digit year" {
  expect day_text(first_day) == "0000-01-01" and day_text(last_day) == "9999-12-31"
}

test "a time reads back as it was written" (minute: Minute) {
  expect read_minute(minute_text(minute)) == minute
}
