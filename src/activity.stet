// The buildup and decay of isotopes through a history. Every activity is in µBq/kg.
part proofs/sums

import ./calendar { Day, Time, seconds_per_day }
import ./history { History, Place, Trip }

// These bounds only keep products and quotients finite.
pub type HalfLife = F64 where 1e-100 <= it <= 1e100  // in days
pub type Rate = F64 where 0.0 <= it <= 1e100  // in atoms made per kilogram per day, at sea level

pub data Isotope { name: Text, half_life: HalfLife, rate: Rate }

const microbecquerels_per_daily_decay = 1e6 / F64(seconds_per_day)

// Far more than rounding can move an activity by, as a fraction of it and as an amount. The amount
// is for activities near zero, where floats have fewer digits.
const relative_margin = 1e-12
const absolute_margin = 1e-300

fn with_margin_below(level: F64) -> F64 {
  max(level * (1.0 - relative_margin) - absolute_margin, 0.0)
}

fn with_margin_above(level: F64) -> F64 { level * (1.0 + relative_margin) + absolute_margin }

// Left long enough in one place, an isotope decays as fast as it's made.
fn Isotope.saturation(self, place: Place) -> F64 {
  @rate * place.flux * microbecquerels_per_daily_decay
}

fn Isotope.mean_lives(self, seconds: Int) -> F64 {
  F64(seconds) / F64(seconds_per_day) / @half_life * 2.0.ln()
}

// What's left of an activity after this time. It takes two steps, since the whole fraction can
// round to zero while what's left is still over a limit.
fn Isotope.decayed(self, level: F64, seconds: Int) -> F64 {
  left_halfway = (-@mean_lives(seconds) / 2.0).exp()
  level * left_halfway * left_halfway
}

// What a stay makes in clean metal. expm1 keeps the digits that 1 - exp would lose when the stay is
// much shorter than the half-life.
fn Isotope.buildup(self, place: Place, seconds: Int) -> F64 {
  @saturation(place) * -(-@mean_lives(seconds)).expm1()
}

fn Isotope.after_stay(self, on_arrival: F64, place: Place, seconds: Int) -> F64 {
  @decayed(on_arrival, seconds) + @buildup(place, seconds)
}

// An isotope's activity at a time, starting from clean metal and going through each trip that has
// begun. This is the plain version of what an Activity works out ahead and looks up.
pub spec fn level_after(trips: [Trip], isotope: Isotope, time: Time) -> F64 {
  last = trips.last() else return 0.0
  earlier = trips[..trips.size - 1]
  if time < last.from { return level_after(earlier, isotope, time) }
  isotope.after_stay(level_after(earlier, isotope, last.from), last.place, time - last.from)
}

// One part's activity at any time since its history began, when the metal was clean.
pub type Activity {
  pub readonly history: History,
  pub readonly isotopes: List<Isotope>,
  on_arrival: List<List<F64>>,  // for each trip, and then each isotope
}
  claim @on_arrival.size == @history.trips.size
  claim every levels in @on_arrival { levels.size == @isotopes.size }
  claim every at, trip in @history.trips {
    every i, isotope in @isotopes {
      identical(@on_arrival[at][i], level_after(@history.trips[..at], isotope, trip.from))
    }
  }

pub fn Activity.of(history: History, isotopes: [Isotope]) -> Activity {
  claim identical(result.history, history) and identical(result.isotopes, isotopes)

  var on_arrival = List<List<F64>>(), levels = List.filled(isotopes.size, 0.0)
  for at, trip in history.trips {
    on_arrival.push(levels)
    end = history.trip_end(at) else break
    for i, isotope in isotopes {
      levels[i] = isotope.after_stay(levels[i], trip.place, end - trip.from)
    }
  }

  Activity { history, isotopes, on_arrival }
}

// The activity of each isotope, in their order.
pub fn Activity.levels(self, time: Time) -> List<F64> {
  require time >= @history.trips[0].from
  claim result.size == @isotopes.size
  claim every i, isotope in @isotopes {
    identical(result[i], level_after(@history.trips, isotope, time))
  }

  at = @history.trip_at(time)
  trip = @history.trips[at]
  List.filled_by(@isotopes.size, i => {
    @isotopes[i].after_stay(@on_arrival[at][i], trip.place, time - trip.from)
  })
}

pub spec fn Activity.plain_total(self, time: Time) -> F64 {
  @isotopes.map(isotope => level_after(@history.trips, isotope, time)).sum()
}

pub fn Activity.total(self, time: Time) -> F64 {
  claim identical(result, @plain_total(time))

  @levels(time).sum()
}

// No moment of the day has a higher total than `peak`, and no earlier one has as high a total.
pub spec fn Activity.is_peak_of(self, day: Int, peak: Time) -> Bool {
  highest = @plain_total(peak)
  @history.is_moment_of(day, peak) and every time: Time {
    total = @plain_total(time)
    if @history.is_moment_of(day, time) and not total.is_nan() {
      if time < peak { total < highest } else { total <= highest }
    }
  }
}

// The moment that gives a day its activity.
pub fn Activity.peak_of(self, day: Day) -> Time {
  claim @is_peak_of(day, result)

  moments = [Time(calendar.day_start(day))] + @history.moves_during(day) + [calendar.day_end(day)]
  moments.max_by(time => @total(time)) else panic("a day has two midnights")
}

// What's left of the activity that one trip by itself would make in clean metal.
spec fn left_from(trips: [Trip], at: Int, isotope: Isotope, time: Time) -> F64 {
  trip = trips.get(at) else return 0.0
  end = if trips.get(at + 1) is some(next) and next.from < time { next.from } else { time }
  isotope.decayed(level_after([trip], isotope, end), time - end)
}

pub spec fn origins_after(trips: [Trip], isotope: Isotope, time: Time) -> [F64] {
  begun = trips.count(trip => trip.from <= time)
  range_list(0, begun).map(at => left_from(trips, at, isotope, time))
}

// How much of the activity of the isotope at position `i` was made on each trip that has begun.
pub fn Activity.origins(self, i: Size, time: Time) -> List<F64> {
  require i < @isotopes.size, time >= @history.trips[0].from
  claim identical(result, origins_after(@history.trips, @isotopes[i], time))

  // The trips account for all of it. Proving this would take exp(a + b) = exp(a) * exp(b).
  spec level = level_after(@history.trips, @isotopes[i], time)
  tested claim (result.sum() - level).abs() <= level * 1e-9 + 1e-300

  isotope = @isotopes[i]
  List.filled_by(@history.trip_at(time) + 1, at => {
    trip = @history.trips[at]
    end = min(@history.trip_end(at) else time, time)
    isotope.decayed(isotope.after_stay(0.0, trip.place, end - trip.from), time - end)
  })
}

// True if `level` is between the other two, give or take rounding, and isn't negative.
spec fn is_between(level: F64, at_start: F64, at_end: F64) -> Bool {
  low = max(min(at_start, at_end) * (1.0 - 1e-12) - 1e-300, 0.0)
  low <= level <= max(at_start, at_end) * (1.0 + 1e-12) + 1e-300
}

// In one place, each isotope only rises or only falls, so its extremes are at the ends.
spec fn Activity.is_steady_at(self, from: Time, time: Time, to: Time) -> Bool {
  trips = @history.trips
  if not (from <= time <= to and @history.is_in_one_place(from, to)) { return true }
  every isotope in @isotopes {
    is_between(
      level_after(trips, isotope, time),
      level_after(trips, isotope, from),
      level_after(trips, isotope, to),
    )
  }
}

// This is true of every Activity, but the prover can't follow exp. So it's tested, and the claims
// that rely on it name it as their condition.
pub spec fn Activity.is_steady(self) -> Bool {
  every from: Time {
    every time: Time {
      every to: Time { @is_steady_at(from, time, to) }
    }
  }
}

pub data Bounds { low: F64, high: F64 }

// Bounds the total between two times in one trip.
pub fn Activity.bounds_between(self, from: Time, to: Time) -> Bounds {
  require from <= to
  claim if @is_steady() and @history.is_in_one_place(from, to) {
    every time: Time {
      if from <= time <= to { result.low <= @total(time) <= result.high }
    }
  }

  at_start = @levels(from)
  at_end = @levels(to)
  lows = List.filled_by(at_start.size, i => with_margin_below(min(at_start[i], at_end[i])))
  highs = List.filled_by(at_start.size, i => with_margin_above(max(at_start[i], at_end[i])))
  prove every time: Time {
    if @is_steady() and @history.is_in_one_place(from, to) and from <= time <= to {
      lows.sum() <= @total(time) <= highs.sum()
    }
  } by {
    levels = @isotopes.map(isotope => level_after(@history.trips, isotope, time))
    prove @is_steady_at(from, time, to)
    sums_keep_order(lows, levels)
    sums_keep_order(levels, highs)
  }

  Bounds { low: lows.sum(), high: highs.sum() }
}

// True only if the total is no more than `ceiling` at any time between these two.
pub fn Activity.is_bounded_by(self, ceiling: F64, from: Time, to: Time) -> Bool {
  require @history.trips[0].from <= from <= to
  claim if result and @is_steady() {
    every time: Time {
      if from <= time <= to { @plain_total(time) <= ceiling }
    }
  }

  var start = from
  loop {
    invariant every time: Time {
      if @is_steady() and from <= time < start { @plain_total(time) <= ceiling }
    }

    end = min(@history.trip_end(@history.trip_at(start)) else to, to)
    if not (@bounds_between(start, end).high <= ceiling) { return false }
    if end == to { return true }
    start = end
  }
}
