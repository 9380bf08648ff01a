// Which isotope, and which trip, holds a part back.
import ./activity { Activity }
import ./calendar { Day }
import ./readiness { Verdict }

// `isotope` and `trip` are positions in the part's Activity.
pub data Holdup {
  isotope: Size,
  isotope_share: F64,  // of the part's total
  trip: Size,
  trip_share: F64,  // of that isotope's activity
}

// The last day on which the part was underground and kept waiting by its activity, if there's one.
fn last_day_waiting(activity: Activity, verdict: Verdict) -> Day? {
  descent = try activity.history.last_descent()
  match verdict {
    :ready(day) if day > calendar.first_whole_day(descent) => day - 1
    :stays_over => calendar.last_day
    :ready(_) | :above_ground => none
  }
}

// A tie goes to the first.
fn find_largest(amounts: [F64]) -> Size {
  require amounts.size > 0
  claim result < amounts.size and every amount in amounts { not (amount > amounts[result]) }

  amounts.find_max_by(amount => amount) else panic("the list isn't empty")
}

fn on_day(activity: Activity, day: Day) -> Holdup {
  spec all_levels = activity.levels(day * 1440)
  claim every level in all_levels { not (level > all_levels[result.isotope]) }
  claim if activity.origins(activity.isotopes[result.isotope], day * 1440) returns amounts {
    every amount in amounts { not (amount > amounts[result.trip]) }
  }

  minute = calendar.start_of(day)
  levels = activity.levels(minute)
  isotope = find_largest(levels)
  origins = activity.origins(activity.isotopes[isotope], minute)
  trip = find_largest(origins)
  Holdup {
    isotope,
    isotope_share: levels[isotope] / levels.sum(),
    trip,
    trip_share: origins[trip] / origins.sum(),
  }
}

// Looks at the end of the wait, since what's largest on arrival has often decayed by then. Returns
// none if the part's activity hasn't kept it waiting.
pub fn find(activity: Activity, verdict: Verdict) -> Holdup? {
  on_day(activity, try last_day_waiting(activity, verdict))
}
