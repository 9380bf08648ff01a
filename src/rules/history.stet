// What holds of every history, and the terms that only these rules use.
part of history

// Once a complete history has begun, the part is never nowhere, and never in two places.
pub proof fn every_second_is_in_one_stay(stays: [Stay], time: Int) {
  require stays.size > 0, is_complete(stays)
  claim stays.count(stay => covers(stay, time)) == if time < stays[0].from { 0 } else { 1 }

  if stays.size > 1 { every_second_is_in_one_stay(stays[1..], time) }
}

// Each stay is in the history, for all of its time and in its own place.
pub proof fn no_stay_is_lost(history: History, stays: [Stay], at: Int, time: TimeUpToLastDay) {
  require history.is_made_from(stays), 0 <= at < stays.size, covers(stays[at], time)
  claim place_at(history.trips, time) == stays[at].place

  sorted = in_time_order(stays)
  sorting_decides(stays, sorted)
  some(moved_to) = sorted.find_where(stay => identical(stay, stays[at])) else return
  trips_keep_places(sorted, moved_to, time)
}

// The place of the latest trip that has begun.
spec fn place_at(trips: [Trip], time: Int) -> Place? {
  last = try trips.last()
  if last.from <= time { last.place } else { place_at(trips[..trips.size - 1], time) }
}

// The earliest of the stays begins at this time.
pub spec fn begin_at(stays: [Stay], time: Int) -> Bool {
  (any stay in stays { stay.from == time }) and every stay in stays { time <= stay.from }
}

pub proof fn begins_with_the_earliest_stay(history: History, stays: [Stay]) {
  require history.is_made_from(stays)
  claim begin_at(stays, history.trips[0].from)

  trips_keep_the_start(in_time_order(stays))
}

pub proof fn reordering_keeps_the_history(history: History, stays: [Stay], reordered: [Stay]) {
  require is_permutation(reordered, stays), history.is_made_from(stays)
  claim history.is_made_from(reordered)

  sorting_decides(stays, in_time_order(stays))
}

// `split` is `stays`, but with the one at `at` divided in two at the time `cut`.
pub spec fn is_split(stays: [Stay], at: Int, cut: TimeUpToLastDay, split: [Stay]) -> Bool {
  0 <= at < stays.size
    and stays[at].from < cut
    and covers(stays[at], cut)
    and identical(
      split,
      stays[..at]
        + [Stay { ..stays[at], to: cut }, Stay { ..stays[at], from: cut }]
        + stays[at + 1..],
    )
}

// The stays may be in any order, both before and after one of them is split.
pub proof fn splitting_keeps_the_history(
  stays: [Stay],
  at: Int,
  cut: TimeUpToLastDay,
  split: [Stay],
  reordered: [Stay],
) {
  require is_split(stays, at, cut, split), is_permutation(reordered, split)
  claim accounts_for_all_time(reordered) == accounts_for_all_time(stays)
  claim if accounts_for_all_time(stays) {
    identical(trips_of(in_time_order(reordered)), trips_of(in_time_order(stays)))
  }

  sorted = in_time_order(stays)
  sorting_decides(stays, sorted)
  some(moved_to) = sorted.find_where(stay => identical(stay, stays[at])) else return
  sorted_split = split_at(sorted, moved_to, cut)
  splitting_keeps_the_rule(stays, at, cut, split)
  reordering_keeps_the_rule(split, reordered)
  if is_complete(sorted) {
    splitting_keeps_trips(sorted, moved_to, cut, sorted_split)
    splitting_keeps_permutations(sorted, moved_to, stays, at, cut)
    sorting_decides(reordered, sorted_split)
  }
}

// `entered` begins each of `stays` as before, and then each leg at its time after `departure`.
pub spec fn is_entered(stays: [Stay], legs: [Stay], departure: Int, entered: [Stay]) -> Bool {
  entered.size == stays.size + legs.size
    and (every i, stay in stays {
      identical(entered[i].place, stay.place) and entered[i].from == stay.from
    })
    and every i, leg in legs {
      identical(entered[stays.size + i].place, leg.place)
        and entered[stays.size + i].from == departure + leg.from
    }
}

// A planned journey has just the history that the tables would give if it were typed in as stays.
pub proof fn entering_a_journey_gives_its_history(
  before: History,
  route: History,
  after: History,
  stays: [Stay],
  legs: [Stay],
  entered: [Stay],
  departure: TimeUpToLastDay,
) {
  require before.is_made_from(stays), route.is_made_from(legs), after.is_made_from(entered)
  require before.current_trip().from < departure, route.trips[0].from == 0
  require is_entered(in_time_order(stays), in_time_order(legs), departure, in_time_order(entered))
  claim if before.followed_by(route, departure) returns planned { identical(planned, after) }

  entering_keeps_trips(in_time_order(stays), in_time_order(legs), departure, in_time_order(entered))
  last_trip_begins_with_a_stay(in_time_order(legs))
}
