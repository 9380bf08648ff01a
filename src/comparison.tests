import ./history { Stay }
import ./samples { day, hours, isotope, stay, ten_days_up }

fn compare(stays: [Stay], factor: Factor) -> Comparison {
  part = Part {
    name: "can",
    limit: 130.0,
    isotopes: [isotope("x", 10.0)],
    history: History.of(stays),
  }

  Comparison.of(part, factor)
}

test "a small factor releases a part over its limit" {
  compared = compare(ten_days_up(:tunnel), 1)
  expect compared.verdict == :ready(30) and compared.is_released_over_limit()
  expect compared.old_release is some(release)
    and release.day == 20
    and release.of_limit.is_near(250.0 / 130.0, 1e-9)
}

test "a large factor keeps it waiting" {
  compared = compare(ten_days_up(:tunnel), 5)
  expect compared.verdict == :ready(30) and not compared.is_released_over_limit()
  expect compared.old_release?.day == 60
}

test "the old rule counts flights like any other time above ground, and no time below" {
  stays = [
    stay(:workshop, 0, day(3)),
    stay(:cellar, day(3), day(50)),
    stay(:aircraft, day(50), day(50) + hours(12)),
    stay(:tunnel, day(50) + hours(12), none),
  ]
  expect compare(stays, 2).old_release?.day == 51 + 7
}

test "the old rule drops each time's seconds, but waits from the same midnight" {
  // At this factor, one minute means a day's wait.
  (from, to, minutes) = each((10, 50, 0), (59, 61, 1), (1, 119, 1), (-1, 1, 1), (-50, -10, 0))
  compared = compare([stay(:workshop, from, to), stay(:tunnel, to, none)], 1000)
  first = if to > 0 { 1 } else { 0 }
  expect compared.verdict == :ready(first) and compared.old_release?.day == first + minutes
}

test "the old rule has no date above ground, or past the calendar" {
  expect compare([stay(:workshop, 0, none)], 2).old_release is none
  expect compare([stay(:workshop, 0, day(3000)), stay(:tunnel, day(3000), none)], 1000).old_release
    is none
}

test "a part is released over its limit by the last bit, but not at its limit" (factor: Factor) {
  compared = compare(ten_days_up(:tunnel), factor)
  activity = Activity.of(compared.part.history, compared.part.isotopes)
  old_day = compared.old_release?.day else panic("the part is underground")
  total = activity.total(day(old_day))
  at_limit = readiness.Limit.of(total) else return
  just_under = readiness.Limit.of(total.nextafter(0.0)) else return
  expect not Comparison.of(Part { ..compared.part, limit: at_limit }, factor)
    .is_released_over_limit()
  expect Comparison.of(Part { ..compared.part, limit: just_under }, factor).is_released_over_limit()
}
