// Which isotope, and which trip, holds a part back.
import ./activity { Activity, level_after, origins_after }
import ./calendar { Day, Time }
import ./history { Trip }
import ./readiness { Verdict }

// `isotope` and `trip` are positions in the part's Activity.
pub data Holdup {
  isotope: Size,
  isotope_share: F64,  // of the part's total
  trip: Size,
  trip_share: F64,          // of that isotope's activity
  greater_source: Source?,  // the place that made most, if that's more than the trip's place did
}

// A place, and the share of an isotope's activity that the trips there made between them.
pub data Source { place: Text, share: F64, trip_count: Size }

// Nothing is larger than the amount at `at`, and nothing before it is as large.
spec fn is_first_largest(amounts: [F64], at: Int) -> Bool {
  0 <= at < amounts.size and every i, amount in amounts {
    amount.is_nan() or if i < at { amount < amounts[at] } else { amount <= amounts[at] }
  }
}

// What each trip in this place made. `origins` has an amount for each trip that has begun.
spec fn made_in(place: Text, trips: [Trip], origins: [F64]) -> [F64] {
  last = origins.last() else return []
  earlier = made_in(place, trips, origins[..origins.size - 1])
  if trips.get(origins.size - 1)?.place.name == place { earlier + [last] } else { earlier }
}

// There's a source exactly when some place made more than the named trip's did. It's the place that
// made most, and the first to be visited of any that tie.
spec fn is_greater_source(source: Source?, named: Int, trips: [Trip], origins: [F64]) -> Bool {
  if not (0 <= named < origins.size <= trips.size) { return false }
  totals = trips[..origins.size].map(trip => made_in(trip.place.name, trips, origins).sum())
  some(found) = source else return every total in totals { not (total > totals[named]) }
  any at in 0..totals.size {
    is_first_largest(totals, at)
      and totals[at] > totals[named]
      and found.place == trips[at].place.name
      and identical(found.share, totals[at] / origins.sum())
      and found.trip_count == made_in(found.place, trips, origins).size
  }
}

// The holdup names the most active isotope at this time, and the trip that made most of it.
spec fn Holdup.is_cause_at(self, activity: Activity, time: Time) -> Bool {
  trips = activity.history.trips
  levels = activity.isotopes.map(isotope => level_after(trips, isotope, time))
  if not is_first_largest(levels, @isotope) { return false }
  origins = origins_after(trips, activity.isotopes[@isotope], time)
  is_first_largest(origins, @trip)
    and @trip < trips.size
    and trips[@trip].from <= time
    and identical(@isotope_share, levels[@isotope] / levels.sum())
    and identical(@trip_share, origins[@trip] / origins.sum())
    and is_greater_source(@greater_source, @trip, trips, origins)
}

pub spec fn Holdup.is_cause_on(self, activity: Activity, day: Int) -> Bool {
  any peak: Time {
    activity.is_peak_of(day, peak) and @is_cause_at(activity, peak)
  }
}

// The last day on which the part was underground and kept waiting by its activity, if there's one.
fn last_day_waiting(activity: Activity, verdict: Verdict) -> Day? {
  descent = try activity.history.last_descent()
  match verdict {
    :ready(day) if day > calendar.first_whole_day(descent) => day - 1
    :stays_over => calendar.last_day
    :ready(_) | :above_ground => none
  }
}

// A tie goes to the first.
fn find_largest(amounts: [F64]) -> Size {
  require amounts.size > 0
  claim is_first_largest(amounts, result)

  amounts.find_max_by(amount => amount) else panic("the list isn't empty")
}

data Tally { amount: F64 = 0.0, trip_count: Size = 0 }

fn tally_by_place(trips: [Trip], origins: [F64]) -> Map<Text, Tally> {
  require origins.size <= trips.size
  claim every trip in trips[..origins.size] { result.has(trip.place.name) }
  claim every place: Text {
    (tally, made) = (result.get(place) else Tally {}, made_in(place, trips, origins))
    identical(tally.amount, made.sum()) and tally.trip_count == made.size
  }

  var tallies = Map<Text, Tally>()
  for at, amount in origins {
    edit tally = tallies.get_or_insert(trips[at].place.name, Tally {})
    tally.amount += amount
    tally.trip_count += 1
  }

  tallies
}

// Connecting flights can each make less than a workshop does, but more between them.
fn find_greater_source(named: Size, trips: [Trip], origins: [F64]) -> Source? {
  require named < origins.size <= trips.size
  claim is_greater_source(result, named, trips, origins)

  // Each trip stands for its place, so a tie goes to the place that was visited first.
  tallies = tally_by_place(trips, origins)
  totals = trips[..origins.size].map(trip => tallies[trip.place.name].amount)
  most = find_largest(totals)
  if not (totals[most] > totals[named]) { return none }
  place = trips[most].place.name
  Source { place, share: totals[most] / origins.sum(), trip_count: tallies[place].trip_count }
}

fn cause_at(activity: Activity, time: Time) -> Holdup {
  claim result.is_cause_at(activity, time)

  levels = activity.levels(time)
  prove identical(
    levels,
    activity.isotopes.map(kind => level_after(activity.history.trips, kind, time)),
  )
  isotope = find_largest(levels)
  origins = activity.origins(isotope, time)
  trip = find_largest(origins)
  prove origins.size == activity.history.trip_at(time) + 1
  prove trip < activity.history.trips.size and activity.history.trips[trip].from <= time
  Holdup {
    isotope,
    isotope_share: levels[isotope] / levels.sum(),
    trip,
    trip_share: origins[trip] / origins.sum(),
    greater_source: find_greater_source(trip, activity.history.trips, origins),
  }
}

// Looks at the end of the wait, since what's largest on arrival has often decayed by then. Returns
// none if the part's activity hasn't kept it waiting.
pub fn find(activity: Activity, verdict: Verdict) -> Holdup? {
  // A part is given a cause exactly when it has to wait past its first whole day underground.
  claim (result is not none)
    == (activity.history.last_descent() is some(descent)
      and (verdict is :stays_over or (verdict is :ready(day) and descent <= (day - 1) * 86_400)))

  claim if result is some(holdup) and verdict is :ready(day) {
    holdup.is_cause_on(activity, day - 1)
  }

  claim if result is some(holdup) and verdict is :stays_over {
    holdup.is_cause_on(activity, calendar.last_day)
  }

  cause_at(activity, activity.peak_of(try last_day_waiting(activity, verdict)))
}
