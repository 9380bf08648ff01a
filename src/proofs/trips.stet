// Why joining stays into trips keeps their places and their times.
part of history

proof fn trips_keep_places(stays: [Stay], at: Int, time: Int) {
  require 0 <= at < stays.size, is_in_time_order(stays), stays[at].from <= time
  require at + 1 == stays.size or time < stays[at + 1].from
  claim place_at(trips_of(stays), time) == stays[at].place

  earlier = stays[..stays.size - 1]
  if earlier.size > 0 { trips_keep_places(earlier, min(at, earlier.size - 1), time) }
}

proof fn trips_keep_the_start(stays: [Stay]) {
  require stays.size > 0
  claim trips_of(stays).first()?.from == stays[0].from

  if stays.size > 1 { trips_keep_the_start(stays[..stays.size - 1]) }
}

proof fn trips_keep_the_last_place(stays: [Stay]) {
  require stays.size > 0
  claim trips_of(stays).last()?.place == stays[stays.size - 1].place

  if stays.size > 1 { trips_keep_the_last_place(stays[..stays.size - 1]) }
}

proof fn last_trip_begins_with_a_stay(stays: [Stay]) {
  require stays.size > 0
  claim trips_of(stays).last() is some(trip) and any stay in stays { stay.from == trip.from }

  if stays.size > 1 { last_trip_begins_with_a_stay(stays[..stays.size - 1]) }
}
