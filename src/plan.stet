// Whether each part will be usable by the day that it's needed, and when it has to leave.
import ./activity { Activity }
import ./calendar { Day, minutes_per_day }
import ./history { History }
import ./readiness
import ./route { Route }
import ./tables { Part }

// One way for a part to become usable.
pub data Row {
  route: Text?,        // none if it's already underground
  usable_from: Day?,   // none if it never is
  leave_before: Day?,  // the last departure before one that's late
}

pub data PartPlan {
  name: Text,
  needed_on: Day?,
  rows: List<Row>,  // empty if it's above ground, and no route starts there
}

// This is none if it's past the calendar.
fn first_departure(history: History, shipping_starts: Day) -> Day? {
  Day.of(max(shipping_starts, history.current_trip().from.floor_div(minutes_per_day) + 1))
}

// The part's activity if it leaves as this day starts, or none if the journey is past the calendar.
fn shipped(part: Part, route: Route, departure: Day) -> Activity? {
  Activity.of(try part.history.followed_by(route.legs, calendar.start_of(departure)), part.isotopes)
}

fn usable_by_route(part: Part, route: Route, departure: Day) -> Day? {
  readiness.usable_from(try shipped(part, route, departure), part.limit)
}

// Tries each departure in turn. Bisection could pass over one that's late, since a part can lose
// one isotope while it gains another, and then leaving later isn't always worse.
fn last_departure(part: Part, route: Route, first: Day, needed: Day) -> Day? {
  var last: Day? = none
  for departure in first..needed + 1 {
    activity = shipped(part, route, departure) else break
    if not readiness.is_usable_by(activity, part.limit, needed) { break }
    last = departure
  }

  last
}

fn row_by_route(part: Part, needed_on: Day?, route: Route, shipping_starts: Day) -> Row {
  first = first_departure(part.history, shipping_starts)
    else return Row { route: route.name, usable_from: none, leave_before: none }
  Row {
    route: route.name,
    usable_from: usable_by_route(part, route, first),
    leave_before: if needed_on is some(needed) {
      last_departure(part, route, first, needed)
    } else {
      none
    },
  }
}

pub fn PartPlan.of(part: Part, needed_on: Day?, routes: [Route], shipping_starts: Day) -> PartPlan {
  place = part.history.current_trip().place
  rows: List<Row> = if place.is_underground {
    usable_from = readiness.usable_from(Activity.of(part.history, part.isotopes), part.limit)
    [Row { route: none, usable_from, leave_before: none }]
  } else {
    routes
      .filter(route => route.origin == place.name)
      .map(route => row_by_route(part, needed_on, route, shipping_starts))
  }

  PartPlan { name: part.name, needed_on, rows }
}

pub fn PartPlan.is_in_time(self) -> Bool {
  @needed_on is some(needed) and @rows.any(row => row.usable_from is some(day) and day <= needed)
}
