// The first whole day on which a part meets its limit.
part rules/readiness

import ./activity { Activity, Isotope }
import ./calendar { Day, Time, day_end, last_day, day_start }
import ./history { History, Stay }

// The most activity that a part may have, in µBq/kg. Decay never reaches zero, so it's above that.
// parts.csv refuses the very smallest, but the search for a date is right for them too.
pub type Limit = F64 where 0.0 < it and it.is_finite()

pub type Verdict =
  | ready(Day)
  | stays_over    // It doesn't meet the limit on any day of the calendar.
  | above_ground  // It can't begin to wait until it's underground.

// A ready part that goes back over its limit, as it can at a shallow site.
pub data Relapse {
  day: Day,                // the first on which it's over
  stays_under_from: Day?,  // none if it's over on the calendar's last day
}

// How often a search looks ahead, to see whether it can stop. This only affects speed.
const days_between_looks = 256

pub spec fn meets_all_day(activity: Activity, limit: Limit, day: Int) -> Bool {
  every time: Time {
    if activity.history.is_moment_of(day, time) { activity.plain_total(time) <= limit }
  }
}

fn meets_at_moves(activity: Activity, limit: Limit, day: Day) -> Bool {
  activity.history.moves_during(day).all(time => activity.total(time) <= limit)
}

fn meets(activity: Activity, limit: Limit, day: Day) -> Bool {
  claim result == meets_all_day(activity, limit, day)

  activity.total(day_start(day)) <= limit
    and activity.total(day_end(day)) <= limit
    and meets_at_moves(activity, limit, day)
}

// True only if the part stays on the same side of its limit from this day on.
fn is_settled(activity: Activity, limit: Limit, day: Day) -> Bool {
  claim if result and activity.is_steady() {
    every later in day..=last_day {
      meets_all_day(activity, limit, later) == meets_all_day(activity, limit, day)
    }
  }

  if day_start(day) < activity.history.current_trip().from { return false }
  bounds = activity.bounds_between(day_start(day), day_end(last_day))
  prove every later in day..=last_day {
    if activity.is_steady() and bounds.low > limit { not meets_all_day(activity, limit, later) }
  } by {
    prove activity.history.is_moment_of(later, later * 86_400)
  }

  bounds.low > limit or bounds.high <= limit
}

// Tries each day in turn. Bisection would miss days, since a tunnel can build up one isotope while
// another decays, and then the total doesn't only fall.
fn find_day(activity: Activity, limit: Limit, from: Day, should_meet: Bool) -> Day? {
  claim if result is some(found) {
    from <= found
      and meets_all_day(activity, limit, found) == should_meet
      and every day in from..found { meets_all_day(activity, limit, day) != should_meet }
  }

  claim if result is none {
    every day in from..=last_day {
      if meets_all_day(activity, limit, day) == should_meet {
        any earlier in from..day { is_settled(activity, limit, earlier) }
      }
    }
  }

  claim if result is none and activity.is_steady() {
    every day in from..=last_day { meets_all_day(activity, limit, day) != should_meet }
  }

  // Calling `meets` would calculate each midnight twice, and double the time of a long search.
  var meets_at_start = activity.total(day_start(from)) <= limit
  for day in from..last_day + 1 {
    invariant meets_at_start == (activity.plain_total(day * 86_400) <= limit)

    meets_at_end = activity.total(day_end(day)) <= limit
    is_met = meets_at_start and meets_at_end and meets_at_moves(activity, limit, day)
    prove is_met == meets_all_day(activity, limit, day)
    if is_met == should_meet { return day }
    if day % days_between_looks == 0 and is_settled(activity, limit, day) { return none }
    meets_at_start = meets_at_end
  }

  none
}

// True only if the part meets its limit on both these days, and on all between them.
fn is_safely_under(activity: Activity, limit: Limit, first: Day, last: Day) -> Bool {
  require first <= last
  claim if result and activity.is_steady() {
    every day in first..=last { meets_all_day(activity, limit, day) }
  }

  activity.is_bounded_by(limit, day_start(first), day_end(last))
}

// Searches the later half of the days and then the earlier, and skips any that are safely under.
fn find_last_day_over(activity: Activity, limit: Limit, first: Day, last: Day) -> Day? {
  require first <= last
  claim if result is some(found) {
    first <= found <= last and not meets_all_day(activity, limit, found)
  }

  claim if activity.is_steady() {
    every day in first..=last {
      meets_all_day(activity, limit, day) or (result is some(found) and day <= found)
    }
  }

  if first == last {
    return if meets(activity, limit, first) { none } else { first }
  }

  if is_safely_under(activity, limit, first, last) { return none }
  middle = first + (last - first) / 2
  find_last_day_over(activity, limit, middle + 1, last)
    else find_last_day_over(activity, limit, first, middle)
}

pub fn judge(activity: Activity, limit: Limit) -> Verdict {
  spec trips = activity.history.trips
  claim (result is :above_ground) == not trips[trips.size - 1].place.is_underground

  // A ready part meets its limit, and has no time above ground ahead of it.
  claim if result is :ready(day) { meets_all_day(activity, limit, day) }
  claim if result is :ready(day) {
    every i, trip in trips {
      trip.place.is_underground or trips[i + 1].from <= day * 86_400
    }
  }

  // Nobody who takes it as that day starts or ends, or moves it that day, finds it over the limit.
  claim if result is :ready(day) {
    activity.total(day * 86_400) <= limit
      and activity.total(day * 86_400 + 86_400) <= limit
      and every trip in trips {
        if trip.from.floor_div(86_400) == day { activity.total(trip.from) <= limit }
      }
  }

  // It was over the limit on each earlier day since it came down.
  claim if result is :ready(day) and activity.history.last_descent() is some(descent) {
    every earlier: Day {
      if descent <= earlier * 86_400 and earlier < day {
        not meets_all_day(activity, limit, earlier)
      }
    }
  }

  // A part that meets its limit on its first whole day underground doesn't wait at all.
  claim if activity.history.last_descent() is some(descent) {
    first = calendar.first_whole_day(descent)
    (result == :ready(first)) == meets_all_day(activity, limit, first)
  }

  // No part is written off if there's a day on which it could be used.
  claim if result is :stays_over and activity.history.last_descent() is some(descent) {
    every day: Day {
      if activity.is_steady() and descent <= day * 86_400 {
        not meets_all_day(activity, limit, day)
      }
    }
  }

  descent = activity.history.last_descent() else return :above_ground
  day = find_day(activity, limit, calendar.first_whole_day(descent), should_meet: true)
    else return :stays_over
  :ready(day)
}

pub fn relapse(activity: Activity, limit: Limit, verdict: Verdict) -> Relapse? {
  // There's no false alarm, and the day is the first.
  claim if result is some(over) {
    verdict is :ready(ready)
      and ready <= over.day
      and not meets_all_day(activity, limit, over.day)
      and every day in ready..over.day { meets_all_day(activity, limit, day) }
  }

  // A ready part that has no warning can be used on any later day.
  claim if result is none and verdict is :ready(ready) and activity.is_steady() {
    every day: Day {
      if ready <= day { meets_all_day(activity, limit, day) }
    }
  }

  // It couldn't be said to stay under from any earlier day.
  claim if result is some(over) {
    if over.stays_under_from is some(under) {
      over.day < under and not meets_all_day(activity, limit, under - 1)
    } else {
      not meets_all_day(activity, limit, last_day)
    }
  }

  // Once it's said to stay under, it can be used on any day.
  claim if result?.stays_under_from is some(under) and activity.is_steady() {
    every day: Day {
      if under <= day { meets_all_day(activity, limit, day) }
    }
  }

  :ready(ready) = verdict else return none
  day = try find_day(activity, limit, ready, should_meet: false)
  last_over = find_last_day_over(activity, limit, day, last_day) else panic("the first day is over")
  Relapse { day, stays_under_from: Day.of(last_over + 1) }
}

// On this day and on every later one, the part is underground and meets its limit.
pub spec fn is_usable_from(activity: Activity, limit: Limit, day: Int) -> Bool {
  activity.history.last_descent() is some(descent)
    and descent <= day * 86_400
    and every later in day..=last_day { meets_all_day(activity, limit, later) }
}

// The first day from which the part can be used for good. It doesn't need the first ready date, so
// it doesn't try every day of the wait as `judge` does.
pub fn usable_from(activity: Activity, limit: Limit) -> Day? {
  claim if activity.is_steady() {
    every day: Day {
      is_usable_from(activity, limit, day) == (result is some(first) and first <= day)
    }
  }

  first = calendar.first_whole_day(try activity.history.last_descent())
  last_over = find_last_day_over(activity, limit, first, last_day) else return first
  Day.of(last_over + 1)
}

// This is quicker than finding the first such day.
pub fn is_usable_by(activity: Activity, limit: Limit, day: Day) -> Bool {
  claim if not result { not is_usable_from(activity, limit, day) }
  claim if result and activity.is_steady() { is_usable_from(activity, limit, day) }

  activity.history.last_descent() is some(descent)
    and descent <= day_start(day)
    and find_last_day_over(activity, limit, day, last_day) is none
}
