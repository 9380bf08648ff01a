// Reads the inputs that only a plan uses, so that a mistake in them can't stop the usual report.
part of tables

data NeedRow { needed_on: Text? }

NeedRow is csv.Csv

fn read_needed_day(location: Location, row: NeedRow) -> Day? {
  claim succeeds == (row.needed_on is not some(cell) or calendar.read_day(cell) is not none)
  claim if succeeds { result == needed_day_of(row) }

  cell = try row.needed_on
  calendar.read_day(cell)
    else fail location.problem("needed_on: expected a date such as 2026-03-01, with no time")
}

// The day on which each part is needed, if it has one, in the order that the parts are listed.
pub fn read_needed_days(texts: TableTexts) -> List<Day?> {
  claim if succeeds {
    read_rows<NeedRow>(:parts, texts.parts, ["needed_on"]) returns rows
      and result == rows.map(((_, row)) => needed_day_of(row))
  }

  var days = List<Day?>()
  for (location, row) in read_rows<NeedRow>(:parts, texts.parts, ["needed_on"]) {
    days.push(read_needed_day(location, row))
  }

  days
}

type Hour = Int where 0 <= it <= 100_000, "must be a whole number from 0 to 100,000"

data LegRow { origin: Name, route: Name, place: Name, from_hour: Hour, to_hour: Hour? }

LegRow is csv.Csv

LegRow is TimedRow {
  Key = (Text, Text)
  fn key(self) -> (Text, Text) { (@origin, @route) }
  spec fn meaning(self, places: Map<Text, Place>) -> Stay? { leg_of(self, places) }

  fn read(self, location: Location, places: Map<Text, Place>) -> Stay {
    origin = places.get(@origin) else fail location.problem("{@origin} isn't in places.csv")
    if origin.is_underground {
      fail location.problem("{@origin} is underground, so a route can't start there")
    }

    place = places.get(@place) else fail location.problem("{@place} isn't in places.csv")
    Stay {
      place,
      from: @from_hour * seconds_per_hour,
      to: @to_hour.map(hour => hour * seconds_per_hour),
    }
  }

  noun = "leg"

  fn gap_text(from: TimeUpToLastDay, to: TimeUpToLastDay) -> Text {
    "no leg covers hours {from / seconds_per_hour} to {to / seconds_per_hour}"
  }

  fn nothing_after_text(_end: TimeUpToLastDay) -> Text {
    "the last leg has to have a blank to_hour"
  }
}

fn route_of(origin: Str, name: Str, logged: [LoggedStay]) -> Route {
  require logged.size > 0
  spec stays = logged.map(entry => entry.stay)
  claim if succeeds {
    result.origin == origin and result.name == name and result.legs.is_made_from(stays)
  }

  label = "{name} from {origin}"
  legs = history_of<LegRow>(label, logged)
  if legs.trips[0].from != 0 {
    fail by_start(logged)[0].location.problem("{label}: the first leg has to start at hour 0")
  }

  if not legs.current_trip().place.is_underground {
    fail by_start(logged)[logged.size - 1].location
      .problem("{label}: the last leg has to be underground")
  }

  Route { origin, name, legs }
}

// Returns the routes in the order that they're first listed, or fails with the first problem.
pub fn read_routes(texts: TableTexts) -> List<Route> {
  // Each route has all its own legs and no others, and every leg is in some route.
  claim if succeeds and texts.routes is some(text) {
    read_rows<PlaceRow>(:places, texts.places) returns place_rows
      and index_places(place_rows) returns places
      and read_rows<LegRow>(:routes, text) returns rows
      and (every route in result {
        route.legs.is_made_from(legs_of(rows, places, (route.origin, route.name)))
      })
      and every (_, row) in rows {
        leg_of(row, places) is not none
          and any route in result { route.origin == row.origin and route.name == row.route }
      }
  }

  text = texts.routes else return []
  places = index_places(read_rows<PlaceRow>(:places, texts.places))
  rows = read_rows<LegRow>(:routes, text)
  legs = group_stays(rows, places)
  prove every (_, row) in rows { legs.has((row.origin, row.route)) }
  var routes = List<Route>()
  for (origin, name), logged in legs {
    invariant every key, _ in legs {
      _rest.has(key) or any route in routes { route.origin == key.0 and route.name == key.1 }
    }

    routes.push(route_of(origin, name, logged))
  }

  routes
}
