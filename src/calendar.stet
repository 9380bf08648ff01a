// Days and seconds, counted from the start of 1970. Stays need a time of day, since a flight of a
// few hours can do as much harm as a month in a workshop.
part rules/calendar

import time { Date }

// These are for code. Claims and spec functions write out 3600 and 86_400 on purpose, so that a
// slip here can't change them along with the code that they check.
pub const seconds_per_hour = 3600
pub const seconds_per_day = 86_400

// These are 0000-01-01 and 9999-12-31, the ends of the calendar.
const first_day = -719_528
pub const last_day = 2_932_896

pub type Day = Int where first_day <= it <= last_day

// Any time on the calendar, through the midnight that ends its last day.
pub type Time = Int where first_day * seconds_per_day <= it <= (last_day + 1) * seconds_per_day

// A time at which a part can move. These stop as the last day starts, so a whole day always
// follows.
pub type TimeUpToLastDay = Int where first_day * seconds_per_day <= it <= last_day * seconds_per_day

pub fn day_start(day: Day) -> TimeUpToLastDay { day * seconds_per_day }
pub fn day_end(day: Day) -> Time { (day + 1) * seconds_per_day }

pub fn first_whole_day(from: TimeUpToLastDay) -> Day {
  claim (result - 1) * 86_400 < from <= result * 86_400

  from.ceil_div(seconds_per_day)
}

// Only the report's times and the old rule go by whole minutes.
pub fn without_seconds(time: TimeUpToLastDay) -> TimeUpToLastDay { time - time.floor_mod(60) }

pub fn read_day(text: Str) -> Day? { (try Date.parse(text)).day_number() }

// The spec functions list the forms of a time, byte by byte. The code cuts the text up instead.
spec fn number_under(limit: Int, tens: u8, ones: u8) -> Int? {
  number = (tens - '0') * 10 + (ones - '0')
  if tens.is_digit() and ones.is_digit() and number < limit { number } else { none }
}

spec fn seconds_at(h1: u8, h2: u8, m1: u8, m2: u8, s1: u8, s2: u8) -> Int? {
  (try number_under(24, h1, h2)) * 3600
    + (try number_under(60, m1, m2)) * 60
    + (try number_under(60, s1, s2))
}

spec fn time_of_day_in(text: [u8]) -> Int? {
  match text {
    [h, ':', m1, m2] => seconds_at('0', h, m1, m2, '0', '0')
    [h1, h2, ':', m1, m2] => seconds_at(h1, h2, m1, m2, '0', '0')
    [h, ':', m1, m2, ':', s1, s2] => seconds_at('0', h, m1, m2, s1, s2)
    [h1, h2, ':', m1, m2, ':', s1, s2] => seconds_at(h1, h2, m1, m2, s1, s2)
    else => none
  }
}

spec fn time_in(text: [u8]) -> Int? {
  if text.size < 10 { return none }
  midnight = (try Date.parse(text[..10])).day_number() * 86_400
  if text.size == 10 { return midnight }
  if text[10] is not ' ' | 'T' { return none }
  time = midnight + try time_of_day_in(text[11..])
  if time <= last_day * 86_400 { time } else { none }
}

// Reads 2026-03-01, which means the start of that day, or a time such as 2026-03-01 9:30 or
// 2026-03-01 14:30:59, with a space or a T.
pub fn read_time(text: Str) -> TimeUpToLastDay? {
  claim result == time_in(text.bytes)

  (date, clock) = text.cut(if text.has('T') { 'T' } else { ' ' })
  midnight = day_start(try read_day(date))
  some(time_of_day) = clock else return midnight
  TimeUpToLastDay.of(midnight + try read_time_of_day(time_of_day))
}

// Returns the seconds since midnight.
fn read_time_of_day(text: Str) -> Int? {
  claim result == time_of_day_in(text.bytes)

  (hour_digits, some(rest)) = text.cut(':') else return none
  (minute_digits, second_digits) = rest.cut(':')
  hour = try hour_digits.parse_digits(10)
  minute = try read_under_sixty(minute_digits)
  seconds = if second_digits is some(digits) { try read_under_sixty(digits) } else { 0 }
  if hour_digits.size <= 2 and hour < 24 {
    hour * seconds_per_hour + minute * 60 + seconds
  } else {
    none
  }
}

// Reads two digits, from 00 to 59.
fn read_under_sixty(digits: Str) -> Int? {
  claim result == if digits.size == 2 { number_under(60, digits[0], digits[1]) } else { none }

  number = try digits.parse_digits(10)
  if digits.size == 2 and number < 60 { number } else { none }
}

pub fn day_text(day: Day) -> Text { "{Date.from_day_number(day)}" }

// Leaves out the seconds if they're zero, and the time of day if it's midnight.
pub fn time_text(time: TimeUpToLastDay) -> Text {
  date = day_text(time.floor_div(seconds_per_day))
  since_midnight = time.floor_mod(seconds_per_day)
  if since_midnight == 0 { return date }
  (minutes, seconds) = (since_midnight / 60, since_midnight % 60)
  to_the_minute = "{date} {(minutes / 60).zero_pad(2)}:{(minutes % 60).zero_pad(2)}"
  if seconds == 0 { to_the_minute } else { "{to_the_minute}:{seconds.zero_pad(2)}" }
}
