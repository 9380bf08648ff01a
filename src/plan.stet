// Whether each part will be usable by the day that it's needed, and when it has to leave.
import ./activity { Activity }
import ./calendar { Day, minutes_per_day }
import ./history { History }
import ./readiness
import ./route { Route }
import ./tables { Part }

// One way for a part to become usable.
pub data Row {
  route: Text?,       // none if it's already underground
  usable_from: Day?,  // none if it never is
}

pub data PartPlan {
  name: Text,
  needed_on: Day?,
  rows: List<Row>,  // empty if it's above ground, and no route starts there
}

// This is none if it's past the calendar.
fn first_departure(history: History, shipping_starts: Day) -> Day? {
  Day.of(max(shipping_starts, history.current_trip().from.floor_div(minutes_per_day) + 1))
}

// The part's activity if it leaves as this day starts, or none if the journey is past the calendar.
fn shipped(part: Part, route: Route, departure: Day) -> Activity? {
  Activity.of(try part.history.followed_by(route.legs, calendar.start_of(departure)), part.isotopes)
}

fn usable_by_route(part: Part, route: Route, departure: Day) -> Day? {
  readiness.usable_from(try shipped(part, route, departure), part.limit)
}

fn row_by_route(part: Part, route: Route, shipping_starts: Day) -> Row {
  first = first_departure(part.history, shipping_starts)
    else return Row { route: route.name, usable_from: none }
  Row { route: route.name, usable_from: usable_by_route(part, route, first) }
}

pub fn PartPlan.of(part: Part, needed_on: Day?, routes: [Route], shipping_starts: Day) -> PartPlan {
  place = part.history.current_trip().place
  rows: List<Row> = if place.is_underground {
    usable_from = readiness.usable_from(Activity.of(part.history, part.isotopes), part.limit)
    [Row { route: none, usable_from }]
  } else {
    routes
      .filter(route => route.origin == place.name)
      .map(route => row_by_route(part, route, shipping_starts))
  }

  PartPlan { name: part.name, needed_on, rows }
}

pub fn PartPlan.is_in_time(self) -> Bool {
  @needed_on is some(needed) and @rows.any(row => row.usable_from is some(day) and day <= needed)
}
