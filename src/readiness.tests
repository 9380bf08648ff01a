import ./activity { Isotope }
import ./history { Stay }
import ./samples {
  Journey, Span, activity_of, day, isotope, mixture, reported_usable_day, stay, ten_days_up,
}

fn verdict(stays: [Stay], isotopes: [Isotope], limit: Limit) -> Verdict {
  judge(activity_of(stays, isotopes), limit)
}

test "a part is ready on the first whole day that meets its limit" {
  expect verdict(ten_days_up(:tunnel), [isotope("x", 10.0)], 125.001) == :ready(30)
  expect verdict(ten_days_up(:tunnel), [isotope("x", 10.0)], 124.999) == :ready(31)
}

test "an activity that equals the limit meets it" {
  activity = activity_of(ten_days_up(:tunnel), mixture())
  expect judge(activity, activity.total(day(50))) == :ready(50)
}

test "a clean part is ready on its first whole day underground" {
  stays = [
    stay(:tunnel, 0, day(5)),
    stay(:workshop, day(5), day(6) + 1),
    stay(:tunnel, day(6) + 1, none),
  ]
  expect verdict(stays, mixture(), 1e6) == :ready(7)
}

test "a part above ground isn't ready, however clean" {
  expect verdict([stay(:workshop, 0, none)], mixture(), 1e6) == :above_ground
}

test "a part can become ready before a later move underground" {
  stays = [
    stay(:workshop, 0, day(10)),
    stay(:tunnel, day(10), day(99)),
    stay(:cellar, day(99), none),
  ]
  expect verdict(stays, [isotope("x", 10.0)], 70.0) == :ready(39)
}

test "a shallow site can keep a part over its limit, until it's moved" {
  expect verdict(ten_days_up(:cellar), [isotope("x", 10.0)], 99.0) == :stays_over
  moved = [
    stay(:workshop, 0, day(10)),
    stay(:cellar, day(10), day(900)),
    stay(:tunnel, day(900), none),
  ]
  expect verdict(moved, [isotope("x", 10.0)], 99.0) == :ready(901)
}

test "a dip under the limit is found, though the total ends above it" {
  isotopes = [isotope("quick", 10.0), isotope("slow", 10_000.0)]

  // The total is 110.5 on day 64 and 109.9 on day 65, and tends to 200.
  expect verdict(ten_days_up(:cellar), isotopes, 110.0) == :ready(65)
}

test "the calendar's last day is tried, and none after it" {
  stays = [
    stay(:workshop, day(last_day - 20), day(last_day - 10)),
    stay(:tunnel, day(last_day - 10), none),
  ]
  expect verdict(stays, [isotope("x", 10.0)], 251.0) == :ready(last_day)
  expect verdict(stays, [isotope("x", 10.0)], 249.0) == :stays_over
}

test "the calendar's last day is judged at the midnight that ends it" {
  // In the cellar, this is at 50 after one day and at 75 after two.
  rising = activity_of([stay(:cellar, day(last_day - 1), none)], [isotope("x", 1.0)])
  expect relapse(rising, 74.0, judge(rising, 74.0))
    == Relapse { day: last_day, stays_under_from: none }
  expect relapse(rising, 76.0, judge(rising, 76.0)) is none
  expect verdict([stay(:cellar, day(last_day), none)], [isotope("x", 1.0)], 49.0) == :stays_over
}

// The limit is taken from some day's own activity, so a day that meets it always exists.
test "looking ahead never gives up on a day that meets the limit" (journey: Journey, wait: u16) {
  activity = activity_of(journey.stays(), mixture())
  descent = activity.history.last_descent() else return
  target = calendar.first_whole_day(descent) + wait / 8
  limit = Limit.of(activity.total(activity.peak_of(target))) else return
  expect judge(activity, limit) is :ready(found) and found <= target
}

// Near zero, floats are a fixed distance apart, so a margin that's a fraction rounds to nothing.
test "looking ahead allows for rounding in the tiniest activities" {
  mine = history.Place { name: "mine", is_underground: true, flux: 1.0 }
  stays = [stay(:workshop, day(-9000), day(-2)), Stay { place: mine, from: day(-2), to: none }]
  faint = Isotope { name: "x", half_life: 10.0, rate: 5e-324 }
  activity = activity_of(stays, [faint])

  // Both searches look ahead on day 0, when the total is what it will be at the calendar's end.
  expect judge(activity, activity.total(day(27))) == :ready(27)
  expect relapse(activity, activity.total(0), :ready(0))?.day == 6
}

// The limit is exactly one day's total, so a change in the last bit could move the date.
test "splitting a stay doesn't move a date that's on the edge" (
  journey: Journey,
  pick: u8,
  after: Span,
) {
  stays = journey.stays()
  at = Int(pick) % stays.size
  whole = stays[at]
  cut = whole.from + after.in_seconds() % ((whole.to else whole.from + day(46)) - whole.from)
  if cut == whole.from { return }
  split = stays[..at] + [Stay { ..whole, to: cut }, Stay { ..whole, from: cut }] + stays[at + 1..]

  edge_day = calendar.first_whole_day(stays[stays.size - 1].from) + 50
  limit = Limit.of(activity_of(stays, mixture()).total(day(edge_day))) else return
  expect verdict(split, mixture(), limit) == verdict(stays, mixture(), limit)
}

test "a part that builds up again has a relapse, and one that only decays has none" {
  // In the cellar, this is at 75 after 20 days and at 76.7 after 21.
  shallow = activity_of([stay(:cellar, 0, none)], [isotope("x", 10.0)])
  expect relapse(shallow, 76.0, judge(shallow, 76.0)) == Relapse { day: 20, stays_under_from: none }
  expect relapse(shallow, 101.0, judge(shallow, 101.0)) is none

  deep = activity_of(ten_days_up(:tunnel), mixture())
  expect relapse(deep, 1.0, judge(deep, 1.0)) is none
}

test "looking ahead never misses a relapse" (journey: Journey, wait: u16) {
  activity = activity_of(journey.stays(), mixture())
  descent = activity.history.last_descent() else return
  target = calendar.first_whole_day(descent) + wait / 8
  limit = Limit.of(activity.total(day(target)) * 0.999) else return
  judged = judge(activity, limit)
  if judged is :ready(ready) and ready < target {
    expect relapse(activity, limit, judged) is some(found) and ready < found.day <= target
  }
}

test "a part may stay under from the calendar's last day, but from none after it" {
  stays = [
    stay(:cellar, day(last_day - 30), day(last_day - 10)),
    stay(:tunnel, day(last_day - 10), none),
  ]

  // This leaves the cellar at 75, and starts the last day at 37.5.
  activity = activity_of(stays, [isotope("x", 10.0)])
  expect relapse(activity, 38.0, judge(activity, 38.0))?.stays_under_from == last_day
  expect relapse(activity, 37.0, judge(activity, 37.0))
    is some(Relapse { stays_under_from: none, .. })
}

test "centuries under the limit don't count, if a slow isotope then takes it over again" {
  mine = history.Place { name: "mine", is_underground: true, flux: 0.01 }
  stays = [stay(:cellar, 0, day(10)), Stay { place: mine, from: day(10), to: none }]
  activity = activity_of(stays, [isotope("quick", 10.0), isotope("slow", 500_000.0)])
  expect meets(activity, 15.0, each(100, 400_000))
  expect relapse(activity, 15.0, judge(activity, 15.0))
    == Relapse { day: 2, stays_under_from: none }
}

test "skipping days never misses one that's over by the last bit" (journey: Journey, wait: u16) {
  activity = activity_of(journey.stays(), mixture())
  target = Int(wait) / each(8, 512)
  limit = Limit.of(activity.total(activity.peak_of(target)).nextafter(0.0)) else return
  expect find_last_day_over(activity, limit, 0, last_day) is some(found) and target <= found
}

test "a part is usable from its ready date, or from when it stays under, or never" {
  isotopes = [isotope("x", 10.0)]
  expect usable_from(activity_of(ten_days_up(:tunnel), isotopes), 125.001) == 30
  expect usable_from(activity_of(ten_days_up(:tunnel), isotopes), 501.0) == 10
  expect usable_from(activity_of(ten_days_up(:cellar), isotopes), 99.0) is none
  expect usable_from(activity_of(ten_days_up(:aircraft), isotopes), 1e9) is none

  // This is ready at once, leaves the cellar at 75, and is at 37.5 ten days later.
  moved = [stay(:cellar, 0, day(20)), stay(:tunnel, day(20), none)]
  expect usable_from(activity_of(moved, isotopes), 38.0) == 30
}

test "the usable date is the report's, even on the edge" (journey: Journey, wait: u16) {
  activity = activity_of(journey.stays(), mixture())
  limit = Limit.of(activity.total(day(Int(wait) / each(8, 512)))) else return
  expect usable_from(activity, limit) == reported_usable_day(activity, limit)
}
