import ./calendar { last_day }
import ./history { Stay }
import ./samples {
  Doublings, Journey, Site, activity_of, day, hours, isotope, mixture, reported_usable_day, stay,
}

fn part_with(stays: [Stay], limit: readiness.Limit) -> Part {
  Part { name: "can", limit, isotopes: mixture(), history: History.of(stays) }
}

fn route_from(origin: Site, name: Str, legs: [Stay]) -> Route {
  Route { origin: origin.name, name, legs: History.of(legs) }
}

fn lift() -> Route { route_from(:workshop, "lift", [stay(:tunnel, 0, none)]) }

fn flight(length: Int) -> Route {
  route_from(:workshop, "air", [
    stay(:aircraft, 0, hours(length)),
    stay(:tunnel, hours(length), none),
  ])
}

// With this limit, a part is usable on its first whole day underground.
const lax = 1e9

test "a part has a row for each route from where it is, unless it's underground" {
  routes = [lift(), route_from(:aircraft, "drop", [stay(:cellar, 0, none)]), flight(25)]
  rows = PartPlan.of(part_with([stay(:workshop, 0, none)], lax), none, routes, 10).rows
  expect rows.map(row => (row.route else "", row.usable_from else 0)) == [("lift", 10), ("air", 12)]
  expect PartPlan.of(part_with([stay(:cellar, 0, none)], lax), none, routes, 10).rows
    is [Row { route: none, usable_from: some(0), .. }]
}

test "a part can't leave until the midnight after it arrives, even if it arrives at midnight" {
  arrival = each(day(-5), day(-5) + 1, day(-4) - 1)
  travels = History.of([stay(:aircraft, day(-9), arrival), stay(:workshop, arrival, none)])
  expect first_departure(travels, each(-100, -5, -4)) == -4
  expect first_departure(travels, -3) == -3
}

fn only_row(part: Part, needed_on: Day?, route: Route, shipping_starts: Day) -> Row {
  PartPlan.of(part, needed_on, [route], shipping_starts).rows[0]
}

test "the last leg may start at the calendar's last midnight, but no later" {
  part = part_with([stay(:workshop, 0, none)], lax)
  expect only_row(part, none, flight(24), last_day - 1).usable_from == last_day
  expect only_row(part, none, flight(25), last_day - 1).usable_from is none
  expect only_row(part, none, lift(), last_day).usable_from == last_day

  arriving = part_with([stay(:workshop, day(last_day), none)], lax)
  expect only_row(arriving, last_day, lift(), 0).usable_from is none

  // That goes for a move underground too, but not for a leg that only prolongs the one before.
  moved =
    route_from(:workshop, "moved", [stay(:cellar, 0, hours(1)), stay(:tunnel, hours(1), none)])
  split =
    route_from(:workshop, "split", [stay(:tunnel, 0, hours(1)), stay(:tunnel, hours(1), none)])
  expect only_row(part, none, moved, last_day).usable_from is none
  expect only_row(part, none, split, last_day).usable_from == last_day
}

// What the report gives once the journey is typed in as stays.
fn reported(stays: [Stay], legs: [Stay], departure: Day, limit: readiness.Limit) -> Day? {
  var entered = copy stays
  entered[entered.size - 1].to = day(departure)
  for leg in legs {
    to = leg.to.map(time => day(departure) + time)
    entered.push(Stay { place: leg.place, from: day(departure) + leg.from, to })
  }

  reported_usable_day(activity_of(entered, mixture()), limit)
}

// The limit is 2 to the power of `doublings`.
test "a route's date is the report's, once the journey is entered as stays" (
  so_far: Journey,
  onward: Journey,
  doublings: Doublings,
  wait: u8,
) {
  stays = Journey { ..so_far, now: :workshop }.stays()
  legs = Journey { ..onward, now: each(Site.cellar, Site.tunnel) }.stays()
  limit = 1.0.ldexp(doublings)
  departure = stays[stays.size - 1].from / 86_400 + 1 + wait
  row = only_row(part_with(stays, limit), none, route_from(:workshop, "way", legs), departure)
  expect row.usable_from == reported(stays, legs, departure, limit)
}

test "a part has to leave in time to be underground, however clean it is" {
  part = part_with([stay(:workshop, 0, none)], lax)
  expect only_row(part, 20, lift(), 10).leave_before == 20
  expect only_row(part, 20, flight(24), 10).leave_before == 19
  expect only_row(part, 20, flight(25), 10).leave_before == 18
  expect only_row(part, 12, flight(25), 10).leave_before == 10
  expect only_row(part, each(some(11), some(-50), none), flight(25), 10).leave_before is none
  expect only_row(part, last_day, flight(25), last_day - 9).leave_before == last_day - 2
}

// A flight has left this part with 50,000 µBq/kg, which halves each day in the workshop.
test "there's no day to leave before if the first departure is late, though a later one isn't" {
  part = Part {
    ..part_with([stay(:aircraft, 0, day(1)), stay(:workshop, day(1), none)], 2000.0),
    isotopes: [isotope("x", 1.0)],
  }

  // It levels off higher in this mine than in the workshop, and only just under its limit.
  mine = history.Place { name: "mine", is_underground: true, flux: 1.999 }
  route = route_from(:workshop, "down", [Stay { place: mine, from: 0, to: none }])
  expect only_row(part, 10, route, 2).leave_before is none
  expect only_row(part, 10, route, 9).leave_before == 10
}

test "every departure through the last is in time, and the next isn't" (
  so_far: Journey,
  onward: Journey,
  days_to_spare: u8,
  pick: u8,
) {
  set_time_limit(120s)
  stays = Journey { ..so_far, now: :workshop }.stays()
  legs = Journey { ..onward, now: each(Site.cellar, Site.tunnel) }.stays()
  route = route_from(:workshop, "way", legs)
  first = stays[stays.size - 1].from / 86_400 + 1
  needed = first + legs[legs.size - 1].from / 86_400 + days_to_spare

  // The limit is exactly what some departure gives on the day, so the last bit can decide.
  edge = shipped(part_with(stays, lax), route, first + Int(pick) % (Int(days_to_spare) + 1))
    else panic("it's in the calendar")
  limit = readiness.Limit.of(edge.total(edge.peak_of(needed))) else return
  last = only_row(part_with(stays, limit), needed, route, first).leave_before else first - 1
  for departure in first..=last + 1 {
    is_in_time = reported(stays, legs, departure, limit) is some(usable) and usable <= needed
    expect is_in_time == (departure <= last)
  }
}
