import ./calendar { TimeUpToLastDay }
import ./history { Stay }
import ./samples { Doublings, Journey, Span, activity_of, day, hours, isotope, mixture, stay }

fn is_close(actual: F64, expected: F64) -> Bool { (actual - expected).abs() <= expected * 1e-9 }

test "activity halves its distance to saturation in each half-life, and then decays" {
  stays = [stay(:workshop, 0, day(20)), stay(:tunnel, day(20), none)]
  activity = activity_of(stays, [isotope("x", 10.0)])
  expect activity.total(0) == 0.0
  expect is_close(activity.total(day(10)), 500.0)
  expect is_close(activity.total(day(20)), 750.0)
  expect is_close(activity.total(day(30)), 375.0)
}

test "a place's flux scales the rate" {
  activity = activity_of([stay(:aircraft, 0, none)], [isotope("x", 0.25)])
  expect is_close(activity.total(hours(6)), 50_000.0)
}

test "a day peaks at its end, at a move or at its start, and a tie goes to the earliest" {
  stays = [stay(:cellar, 0, day(1) + hours(12)), stay(:tunnel, day(1) + hours(12), none)]
  slow = activity_of(stays, [isotope("x", 10.0)])
  expect [0, 1, 2].map(number => slow.peak_of(number)) == [day(1), day(1) + hours(12), day(2)]

  saturated = activity_of(stays, [isotope("x", 1e-6)])
  expect saturated.total(day(1)) == saturated.total(day(1) + hours(12))
  expect saturated.peak_of(1) == day(1)
}

test "a very long half-life doesn't round the buildup to nothing" {
  activity = activity_of([stay(:workshop, 0, none)], [isotope("x", 1e20)])
  expect is_close(activity.total(day(1)), 6.931471805599453e-18)
}

test "an activity isn't lost when the fraction that's left is too small for a float" {
  furnace = Place { name: "furnace", is_underground: false, flux: 1e100 }
  stays = [Stay { place: furnace, from: 0, to: day(1) }, stay(:tunnel, day(1), none)]
  kind = Isotope { name: "x", half_life: 1.0, rate: 86.4e97 }
  activity = activity_of(stays, [kind])

  // It saturates at 1e200, gets halfway there, and then halves 1,200 times.
  expected = 1e200.ldexp(-1201)
  expect is_close(activity.total(day(1201)), expected)
  expect is_close(activity.origins(0, day(1201))[0], expected)
}

test "the total is finite for any isotope" (journey: Journey, any_isotope: Isotope, later: u32) {
  stays = journey.stays()
  total = activity_of(stays, [any_isotope]).total(Int(later) * 30)
  expect total.is_finite() and total >= 0.0
}

// Counts atoms instead: each stay's atoms are integrated by themselves, and decay until `time`.
fn counted_activity(stays: [Stay], kind: Isotope, time: Int) -> F64 {
  decay_per_second = 0.6931471805599453 / (kind.half_life * 86_400.0)
  var atoms = 0.0
  for each_stay in stays.filter(one => one.from < time) {
    end = min(each_stay.to else time, time)
    made_per_second = kind.rate * each_stay.place.flux / 86_400.0
    left_of_last = 0.5.pow(F64(time - end) / 86_400.0 / kind.half_life)
    lost_of_first = -(-decay_per_second * F64(end - each_stay.from)).expm1()  // by the stay's end
    atoms += made_per_second * left_of_last * lost_of_first / decay_per_second
  }

  atoms * decay_per_second * 1e6
}

test "matches a count of the atoms" (journey: Journey, wait: Span) {
  stays = journey.stays()
  time = wait.in_seconds() * 7
  levels = activity_of(stays, mixture()).levels(time)
  for i, kind in mixture() {
    expect is_close(levels[i], counted_activity(stays, kind, time))
  }
}

test "the trips' contributions add up to each isotope's activity" (journey: Journey, wait: Span) {
  activity = activity_of(journey.stays(), mixture())
  time = wait.in_seconds() * 7
  for i in 0..mixture().size {
    expect is_close(activity.origins(i, time).sum(), activity.levels(time)[i])
  }
}

fn check_steady(
  activity: Activity,
  from: TimeUpToLastDay,
  time: TimeUpToLastDay,
  to: TimeUpToLastDay,
) {
  tested claim activity.is_steady_at(from, time, to)
}

// Any number of seconds up to about 2,000 years, with short times as likely as long ones.
data Wait { length: Span, doublings: Doublings }

fn Wait.after(self, time: TimeUpToLastDay) -> TimeUpToLastDay {
  time + (@length.in_seconds() << @doublings)
}

// Rounding matters most to a part that arrives close to where its activity will level off.
type Ratio = F64 where 0.0 <= it <= 2.0
type RateExponent = Int where -324 <= it <= 99
type HalfLifeExponent = Int where -8 <= it <= 20

test "in one place, an isotope only rises or only falls" (
  rate: RateExponent,
  half_life: HalfLifeExponent,
  ratio: Ratio,
  waits: [Wait; 3],
) {
  kind = Isotope { name: "x", half_life: 10.0.powi(half_life), rate: 10.0.pow(F64(rate)) }
  place = Place { name: "mine", is_underground: true, flux: each(ratio, 1.0, 0.0) }
  stays = [stay(:workshop, day(-700_000), 0), Stay { place, from: 0, to: none }]
  from = waits[0].after(0)
  time = waits[1].after(from)
  check_steady(activity_of(stays, [kind]), from, time, waits[2].after(time))
}

test "an isotope only rises or only falls in the last place of any journey" (
  journey: Journey,
  kind: Isotope,
  waits: [Wait; 3],
) {
  activity = activity_of(journey.stays(), mixture() + [kind])
  from = waits[0].after(activity.history.current_trip().from)
  time = waits[1].after(from)
  check_steady(activity, from, time, waits[2].after(time))
}

test "an isotope only rises or only falls on an earlier trip, right up to the move that ends it" (
  journey: Journey,
  kind: Isotope,
  pick: u8,
  offsets: [Span; 3],
) {
  activity = activity_of(journey.stays(), mixture() + [kind])
  at = Int(pick) % activity.history.trips.size
  start = activity.history.trips[at].from
  end = activity.history.trip_end(at) else return
  times = offsets.map(offset => start + offset.in_seconds() % (end - start)).sorted()
  check_steady(activity, each(start, times[0]), times[1], each(times[2], end))
}

test "a bound across several trips allows for a peak at a move" {
  stays = [stay(:tunnel, 0, day(10)), stay(:cellar, day(10), day(20)), stay(:tunnel, day(20), none)]
  activity = activity_of(stays, [isotope("x", 10.0)])
  expect activity.is_bounded_by(50.001, 0, day(1000))
  expect not activity.is_bounded_by(49.999, 0, day(1000))
  expect activity.is_bounded_by(49.999, 0, day(19))
    and activity.is_bounded_by(49.999, day(21), day(1000))
}

// This is for the tested claim on `origins`.
test "the trips account for any isotope at any time" (journey: Journey, kind: Isotope, wait: Wait) {
  amounts = activity_of(journey.stays(), [kind]).origins(0, wait.after(0))
  expect amounts.all(amount => amount.is_finite() and amount >= 0.0)
}
