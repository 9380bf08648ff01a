// Reads the inputs that only a plan uses, so that a mistake in them can't stop the usual report.
part of tables

data NeedRow { needed_on: Text? }

NeedRow is csv.Csv

fn read_needed_day(location: Location, row: NeedRow) -> Day? {
  cell = try row.needed_on
  calendar.read_day(cell)
    else fail location.problem("needed_on: expected a date such as 2026-03-01, with no time")
}

// The day on which each part is needed, if it has one, in the order that the parts are listed.
pub fn Tables.read_needed_days(self) -> List<Day?> {
  var days = List<Day?>()
  for (location, row) in read_rows<NeedRow>(:parts, @parts) {
    days.push(read_needed_day(location, row))
  }

  days
}

type Hour = Int where 0 <= it <= 100_000, "must be a whole number from 0 to 100,000"

data LegRow { origin: Name, route: Name, place: Name, from_hour: Hour, to_hour: Hour? }

LegRow is csv.Csv

// A leg is a stay that's timed from the departure.
fn read_leg(location: Location, row: LegRow, places: Map<Text, Place>) -> Stay {
  origin = places.get(row.origin) else fail location.problem("{row.origin} isn't in places.csv")
  if origin.is_underground {
    fail location.problem("{row.origin} is underground, so a route can't start there")
  }

  place = places.get(row.place) else fail location.problem("{row.place} isn't in places.csv")
  Stay { place, from: row.from_hour * 60, to: row.to_hour.map(hour => hour * 60) }
}

// The legs of each origin and route, in the order that the routes are first listed.
type LegLogs = Map<(Text, Text), List<LoggedStay>>

fn group_legs(rows: [(Location, LegRow)], places: Map<Text, Place>) -> LegLogs {
  var legs = LegLogs()
  for (location, row) in rows {
    stay = read_leg(location, row, places)
    legs.get_or_insert((row.origin, row.route), []).push(LoggedStay { location, stay })
  }

  legs
}

fn route_of(origin: Str, name: Str, logged: [LoggedStay]) -> Route {
  require logged.size > 0

  label = "{name} from {origin}"
  in_order = logged.sorted_by(entry => entry.stay.from)
  legs = History.of(in_order.map(entry => entry.stay)) catch refusal {
    fail in_order[refusal.at].location.problem(match refusal.flaw {
      :ends_too_soon => "{label}: the leg has to end after it starts"
      :overlap =>
        "{label}: the leg overlaps the one on line {in_order[refusal.at - 1].location.line}"
      :gap(from, to) => "{label}: no leg covers hours {from / 60} to {to / 60}"
      :nothing_after(_) => "{label}: the last leg has to have a blank to_hour"
    })
  }

  if legs.trips[0].from != 0 {
    fail in_order[0].location.problem("{label}: the first leg has to start at hour 0")
  }

  if not legs.current_trip().place.is_underground {
    fail in_order[in_order.size - 1].location.problem("{label}: the last leg has to be underground")
  }

  Route { origin, name, legs }
}

// Returns the routes in the order that they're first listed, or fails with the first problem.
pub fn Tables.read_routes(self) -> List<Route> {
  text = @routes else return []
  places = index_places(read_rows<PlaceRow>(:places, @places))
  var routes = List<Route>()
  for (origin, name), logged in group_legs(read_rows<LegRow>(:routes, text), places) {
    routes.push(route_of(origin, name, logged))
  }

  routes
}
