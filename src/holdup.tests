import ./activity { Isotope }
import ./history { Stay }
import ./samples { Site, activity_of, day, hours, isotope, mixture, stay }

fn holdup(stays: [Stay], isotopes: [Isotope], limit: readiness.Limit) -> Holdup? {
  activity = activity_of(stays, isotopes)
  find(activity, readiness.judge(activity, limit))
}

// A flight of 12 hours is worth 50 days in the workshop, but it was long ago.
fn early_flight() -> List<Stay> {
  [
    stay(:aircraft, 0, hours(12)),
    stay(:tunnel, hours(12), day(300)),
    stay(:workshop, day(300), day(320)),
    stay(:tunnel, day(320), none),
  ]
}

test "a short wait is down to a quick isotope from the latest trip" {
  expect holdup(early_flight(), mixture(), 500.0) is some(Holdup { isotope: 0, trip: 2, .. })
}

test "a long wait is down to a slow isotope from the strongest trip" {
  expect holdup(early_flight(), mixture(), 1.0) is some(found)
    and found.isotope == 2
    and found.isotope_share > 0.999
    and found.trip == 0
    and found.trip_share.is_near(0.691, 0.001)
}

test "a split stay is blamed as one trip" {
  stays = [
    stay(:aircraft, 0, hours(12)),
    stay(:workshop, hours(12), day(40)),
    stay(:workshop, day(40), day(80)),
    stay(:tunnel, day(80), none),
  ]
  expect holdup(stays, [isotope("slow", 1900.0)], 1.0) is some(Holdup { trip: 1, .. })
}

test "a site that's too shallow is blamed itself" {
  stays = [stay(:workshop, 0, day(10)), stay(:cellar, day(10), none)]
  expect holdup(stays, mixture(), 50.0) is some(Holdup { trip: 1, .. })
}

test "a part that's never ready is blamed at the highest moment of the calendar's last day" {
  last = day(calendar.last_day)
  stays = [stay(:tunnel, last - 1, last), stay(:cellar, last, none)]
  expect holdup(stays, mixture().reversed(), 1.0) is some(Holdup { isotope: 2, trip: 1, .. })
}

test "the first of two equal isotopes is named" {
  twins = [isotope("a", 10.0), isotope("b", 10.0)]
  expect holdup(early_flight(), twins, 1.0) is some(Holdup { isotope: 0, .. })
}

// Takes the site of each trip, and what it made.
fn greater_source(made: [(Site, F64)]) -> Source? {
  trips = List.filled_by(made.size, at => Trip { place: made[at].0.place(), from: day(at) })
  origins = made.map(((_, amount)) => amount)
  find_greater_source(find_largest(origins), trips, origins)
}

test "another place is named only if it made more than all the trips in the named one's place" {
  expect greater_source([(:aircraft, 2.0), (:workshop, 3.0), (:aircraft, 2.0), (:cellar, 1.0)])
    == Source { place: "aircraft", share: 0.5, trip_count: 2 }
  expect greater_source([(:aircraft, 2.0), (:workshop, 4.0), (:aircraft, 2.0)]) is none
  expect greater_source([(:aircraft, 2.0), (:workshop, 3.0), (:aircraft, 2.0), (:workshop, 1.5)])
    is none
}

test "of two places that both made more, the greater is named, or else the one visited first" {
  (last, place) = each((2.0, "cellar"), (1.0, "aircraft"))
  made: List<(Site, F64)> = [
    (:cellar, 2.0),
    (:aircraft, 2.0),
    (:workshop, 2.5),
    (:aircraft, 2.0),
    (:cellar, last),
  ]
  expect greater_source(made)?.place == place
}

test "a place's trips are counted if they've begun, even at that very moment" {
  stays = [
    stay(:aircraft, 0, hours(2)),
    stay(:workshop, hours(2), day(10)),
    stay(:aircraft, day(10), day(10) + hours(2)),
    stay(:tunnel, day(10) + hours(2), day(20)),
    stay(:aircraft, day(20), none),
  ]
  activity = activity_of(stays, [isotope("slow", 1900.0)])
  expect cause_at(activity, day(20) - 1).greater_source?.trip_count == 2
  expect cause_at(activity, day(20)).greater_source?.trip_count == 3
}

test "nothing is blamed for a part that's clean on arrival, or still above ground" {
  expect holdup(early_flight(), mixture(), 1e6) is none
  expect holdup([stay(:workshop, 0, none)], mixture(), 1.0) is none
}
