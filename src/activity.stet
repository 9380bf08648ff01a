// The buildup and decay of isotopes through a history. Every activity is in µBq/kg.
import ./calendar { Minute, minutes_per_day }
import ./history { History, Place, Trip }

// These bounds only keep products and quotients finite.
pub type HalfLife = F64 where 1e-100 <= it <= 1e100  // in days
pub type Rate = F64 where 0.0 <= it <= 1e100  // in atoms made per kilogram per day, at sea level

pub data Isotope { name: Text, half_life: HalfLife, rate: Rate }

const microbecquerels_per_daily_decay = 1e6 / 86_400.0

// Far more than rounding can move a total by, as a fraction of it.
const rounding_margin = 1e-12

// Left long enough in one place, an isotope decays as fast as it's made.
fn Isotope.saturation(self, place: Place) -> F64 {
  @rate * place.flux * microbecquerels_per_daily_decay
}

fn Isotope.mean_lives(self, minutes: Int) -> F64 {
  F64(minutes) / F64(minutes_per_day) / @half_life * 2.0.ln()
}

// What's left of an activity after this time. It takes two steps, since the whole fraction can
// round to zero while what's left is still over a limit.
fn Isotope.decayed(self, level: F64, minutes: Int) -> F64 {
  left_halfway = (-@mean_lives(minutes) / 2.0).exp()
  level * left_halfway * left_halfway
}

// What a stay makes in clean metal. expm1 keeps the digits that 1 - exp would lose when the stay is
// much shorter than the half-life.
fn Isotope.buildup(self, place: Place, minutes: Int) -> F64 {
  @saturation(place) * -(-@mean_lives(minutes)).expm1()
}

fn Isotope.after_stay(self, on_arrival: F64, place: Place, minutes: Int) -> F64 {
  @decayed(on_arrival, minutes) + @buildup(place, minutes)
}

// An isotope's activity at a minute, starting from clean metal and going through each trip that has
// begun. This is the plain version of what an Activity works out ahead and looks up.
pub spec fn level_after(trips: [Trip], isotope: Isotope, minute: Minute) -> F64 {
  last = trips.last() else return 0.0
  earlier = trips[..trips.size - 1]
  if minute < last.from { return level_after(earlier, isotope, minute) }
  isotope.after_stay(level_after(earlier, isotope, last.from), last.place, minute - last.from)
}

// One part's activity at any time since its history began, when the metal was clean.
pub type Activity {
  pub readonly history: History,
  pub readonly isotopes: List<Isotope>,
  on_arrival: List<List<F64>>,  // for each trip, and then each isotope
}
  claim @on_arrival.size == @history.trips.size
  claim every levels in @on_arrival { levels.size == @isotopes.size }
  claim every at, trip in @history.trips {
    every i, isotope in @isotopes {
      identical(@on_arrival[at][i], level_after(@history.trips[..at], isotope, trip.from))
    }
  }

pub fn Activity.of(history: History, isotopes: [Isotope]) -> Activity {
  claim identical(result.history, history) and identical(result.isotopes, isotopes)

  var on_arrival = List<List<F64>>(), levels = List.filled(isotopes.size, 0.0)
  for at, trip in history.trips {
    on_arrival.push(levels)
    end = history.end_of(at) else break
    for i, isotope in isotopes {
      levels[i] = isotope.after_stay(levels[i], trip.place, end - trip.from)
    }
  }

  Activity { history, isotopes, on_arrival }
}

// The activity of each isotope, in their order.
pub fn Activity.levels(self, minute: Minute) -> List<F64> {
  require minute >= @history.trips[0].from
  claim result.size == @isotopes.size
  claim every i, isotope in @isotopes {
    identical(result[i], level_after(@history.trips, isotope, minute))
  }

  at = @history.trips.partition_point(trip => trip.from <= minute) - 1
  trip = @history.trips[at]
  List.filled_by(@isotopes.size, i => {
    @isotopes[i].after_stay(@on_arrival[at][i], trip.place, minute - trip.from)
  })
}

pub fn Activity.total(self, minute: Minute) -> F64 {
  claim identical(
    result,
    @isotopes.map(isotope => level_after(@history.trips, isotope, minute)).sum(),
  )

  @levels(minute).sum()
}

// How much of one isotope's activity was made on each trip, in their order.
pub fn Activity.origins(self, isotope: Isotope, minute: Minute) -> List<F64> {
  List.filled_by(@history.trips.size, at => {
    trip = @history.trips[at]
    if trip.from >= minute { return 0.0 }
    end = min(@history.end_of(at) else minute, minute)
    isotope.decayed(isotope.buildup(trip.place, end - trip.from), minute - end)
  })
}

pub data Bounds { low: F64, high: F64 }

// Bounds the total between two times in the last trip. In one place, each isotope only rises or
// only falls, so its extremes are at the ends.
pub fn Activity.bounds_between(self, from: Minute, to: Minute) -> Bounds {
  require @history.current_trip().from <= from <= to

  first = @levels(from)
  last = @levels(to)
  Bounds {
    low: List.filled_by(first.size, i => min(first[i], last[i])).sum() * (1.0 - rounding_margin),
    high: List.filled_by(first.size, i => max(first[i], last[i])).sum() * (1.0 + rounding_margin),
  }
}
