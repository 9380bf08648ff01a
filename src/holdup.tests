import ./activity { Isotope }
import ./history { History, Stay }
import ./samples { day, hours, isotope, mixture, stay }

fn holdup(stays: [Stay], isotopes: [Isotope], limit: readiness.Limit) -> Holdup? {
  activity = Activity.of(History.of(stays), isotopes)
  find(activity, readiness.judge(activity, limit))
}

// A flight of 12 hours is worth 50 days in the workshop, but it was long ago.
fn early_flight() -> List<Stay> {
  [
    stay(:aircraft, 0, hours(12)),
    stay(:tunnel, hours(12), day(300)),
    stay(:workshop, day(300), day(320)),
    stay(:tunnel, day(320), none),
  ]
}

test "a short wait is down to a quick isotope from the latest trip" {
  expect holdup(early_flight(), mixture(), 500.0) is some(Holdup { isotope: 0, trip: 2, .. })
}

test "a long wait is down to a slow isotope from the strongest trip" {
  expect holdup(early_flight(), mixture(), 1.0) is some(found)
    and found.isotope == 2
    and found.isotope_share > 0.999
    and found.trip == 0
    and found.trip_share.is_near(0.691, 0.001)
}

test "a split stay is blamed as one trip" {
  stays = [
    stay(:aircraft, 0, hours(12)),
    stay(:workshop, hours(12), day(40)),
    stay(:workshop, day(40), day(80)),
    stay(:tunnel, day(80), none),
  ]
  expect holdup(stays, [isotope("slow", 1900.0)], 1.0) is some(Holdup { trip: 1, .. })
}

test "a site that's too shallow is blamed itself" {
  stays = [stay(:workshop, 0, day(10)), stay(:cellar, day(10), none)]
  expect holdup(stays, mixture(), 50.0) is some(Holdup { trip: 1, .. })
}

test "a part that's never ready is blamed at the highest moment of the calendar's last day" {
  last = day(calendar.last_day)
  stays = [stay(:tunnel, last - 1, last), stay(:cellar, last, none)]
  expect holdup(stays, mixture().reversed(), 1.0) is some(Holdup { isotope: 2, trip: 1, .. })
}

test "the first of two equal isotopes is named" {
  twins = [isotope("a", 10.0), isotope("b", 10.0)]
  expect holdup(early_flight(), twins, 1.0) is some(Holdup { isotope: 0, .. })
}

test "nothing is blamed for a part that's clean on arrival, or still above ground" {
  expect holdup(early_flight(), mixture(), 1e6) is none
  expect holdup([stay(:workshop, 0, none)], mixture(), 1.0) is none
}
