// Whether each part will be usable by the day that it's needed, and when it has to leave.
part rules/plan

import ./activity { Activity }
import ./calendar { Day, TimeUpToLastDay, seconds_per_day }
import ./history { History, Stay }
import ./readiness { is_usable_from }
import ./route { Route }
import ./tables { Part }

// One way for a part to become usable.
pub data Row {
  route: Text?,        // none if it's already underground
  usable_from: Day?,   // none if it never is
  leave_before: Day?,  // the last departure before one that's late
}

pub data PartPlan {
  name: Text,
  needed_on: Day?,
  rows: List<Row>,  // empty if it's above ground, and no route starts there
}

// This is none if it's past the calendar.
fn first_departure(history: History, shipping_starts: Day) -> Day? {
  claim every day: Day {
    (result is some(first) and first <= day)
      == (shipping_starts <= day and history.current_trip().from < day * 86_400)
  }

  Day.of(max(shipping_starts, history.current_trip().from.floor_div(seconds_per_day) + 1))
}

// The part's activity if it leaves as this day starts, or none if the journey is past the calendar.
fn shipped(part: Part, route: Route, departure: Day) -> Activity? {
  spec journey = part.history.followed_by(route.legs, departure * 86_400)
  claim identical(result?.history, journey)
  claim if result is some(activity) { identical(activity.isotopes, part.isotopes) }

  Activity.of(
    try part.history.followed_by(route.legs, calendar.day_start(departure)),
    part.isotopes,
  )
}

fn usable_by_route(part: Part, route: Route, departure: Day) -> Day? {
  claim if shipped(part, route, departure) is some(activity) {
    result == readiness.usable_from(activity, part.limit)
  } else {
    result is none
  }

  readiness.usable_from(try shipped(part, route, departure), part.limit)
}

// Leaving on this day, the part is underground and meets its limit on every day from `needed` on.
spec fn is_in_time(part: Part, route: Route, departure: Day, needed: Day) -> Bool {
  shipped(part, route, departure) is some(activity) and is_usable_from(activity, part.limit, needed)
}

// Each departure from `first` through `last` is in time, on the condition that's only tested.
spec fn are_in_time(part: Part, route: Route, first: Day, last: Int, needed: Day) -> Bool {
  every departure: Day {
    if first <= departure <= last {
      shipped(part, route, departure) is some(activity)
        and (not activity.is_steady() or is_usable_from(activity, part.limit, needed))
    }
  }
}

spec fn is_last_departure(last: Day?, part: Part, route: Route, first: Day, needed: Day) -> Bool {
  some(day) = last else return not is_in_time(part, route, first, needed)
  first <= day
    and are_in_time(part, route, first, day, needed)
    and (day == calendar.last_day or not is_in_time(part, route, day + 1, needed))
}

// Tries each departure in turn. Bisection could pass over one that's late, since a part can lose
// one isotope while it gains another, and then leaving later isn't always worse.
fn last_departure(part: Part, route: Route, first: Day, needed: Day) -> Day? {
  claim is_last_departure(result, part, route, first, needed)

  var last: Day? = none
  for departure in first..calendar.last_day + 1 {
    invariant if last is some(day) {
      first <= day and day == departure - 1
    } else {
      departure == first
    }

    invariant are_in_time(part, route, first, departure - 1, needed)

    activity = shipped(part, route, departure) else break
    if not readiness.is_usable_by(activity, part.limit, needed) { break }
    last = departure
  }

  last
}

spec fn Row.is_by(self, route: Route, part: Part, needed_on: Day?, shipping_starts: Day) -> Bool {
  some(first) = first_departure(part.history, shipping_starts)
    else return @route == route.name and @usable_from is none and @leave_before is none
  @route == route.name
    and @usable_from == usable_by_route(part, route, first)
    and if needed_on is some(needed) {
      is_last_departure(@leave_before, part, route, first, needed)
    } else {
      @leave_before is none
    }
}

fn row_by_route(part: Part, needed_on: Day?, route: Route, shipping_starts: Day) -> Row {
  claim result.is_by(route, part, needed_on, shipping_starts)

  first = first_departure(part.history, shipping_starts)
    else return Row { route: route.name, usable_from: none, leave_before: none }
  Row {
    route: route.name,
    usable_from: usable_by_route(part, route, first),
    leave_before: if needed_on is some(needed) {
      last_departure(part, route, first, needed)
    } else {
      none
    },
  }
}

pub fn PartPlan.of(part: Part, needed_on: Day?, routes: [Route], shipping_starts: Day) -> PartPlan {
  spec now = part.history.current_trip().place
  spec onward = routes.filter(route => route.origin == now.name)
  claim result.name == part.name and result.needed_on == needed_on
  claim if now.is_underground {
    result.rows is [Row { route: none, usable_from, leave_before: none }]
      and usable_from == readiness.usable_from(Activity.of(part.history, part.isotopes), part.limit)
  } else {
    result.rows.size == onward.size
      and every i, row in result.rows { row.is_by(onward[i], part, needed_on, shipping_starts) }
  }

  place = part.history.current_trip().place
  rows: List<Row> = if place.is_underground {
    usable_from = readiness.usable_from(Activity.of(part.history, part.isotopes), part.limit)
    [Row { route: none, usable_from, leave_before: none }]
  } else {
    routes
      .filter(route => route.origin == place.name)
      .map(route => row_by_route(part, needed_on, route, shipping_starts))
  }

  PartPlan { name: part.name, needed_on, rows }
}

pub fn PartPlan.is_in_time(self) -> Bool {
  @needed_on is some(needed) and @rows.any(row => row.usable_from is some(day) and day <= needed)
}
