// How one way of writing a time relates to another.
part of calendar

// Adding seconds to a time that ends with its minutes makes it that much later, so :00 changes
// nothing. It's still read, unless that takes it past the calendar.
pub proof fn every_second_counts(short: Str, long: Str, tens: u8, ones: u8) {
  require short.size == 15 or short.size == 16, short[short.size - 3] == ':'
  require '0' <= tens <= '5', '0' <= ones <= '9', long.bytes == short.bytes + [':', tens, ones]
  claim read_time(long)
    == if read_time(short) is some(short_time) {
      TimeUpToLastDay.of(short_time + (tens - '0') * 10 + (ones - '0'))
    } else {
      none
    }
}

// The hour starts at byte 11, after the date and the space or T.
pub proof fn leading_zero_changes_nothing(short: Str, long: Str) {
  require short.size > 12, short[12] == ':'
  require long.bytes == short.bytes[..11] + ['0'] + short.bytes[11..]
  claim read_time(long) == read_time(short)
}
