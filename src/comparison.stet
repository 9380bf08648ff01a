// Sets a part's calculated date beside the one that the old rule gives.
import ./activity { Activity }
import ./calendar { Day, Time, without_seconds }
import ./history { History }
import ./holdup { Holdup }
import ./old_rule { Factor, OldRule, Spell }
import ./readiness { Relapse, Verdict }
import ./tables { Part }

// The old rule's date, and the part's activity that day, as a multiple of its limit.
pub data OldRelease { day: Day, of_limit: F64 }

pub data Comparison {
  part: Part,
  verdict: Verdict,
  relapse: Relapse?,
  holdup: Holdup?,
  old_release: OldRelease?,  // none if the part is above ground, or the date is past the calendar
}

// The old rule goes by whole minutes, so each time loses its seconds before it's subtracted.
fn finished_spells(history: History) -> List<Spell> {
  trips = history.trips
  List.filled_by(trips.size - 1, at => Spell {
    minutes: (without_seconds(trips[at + 1].from) - without_seconds(trips[at].from)) / 60,
    is_above_ground: not trips[at].place.is_underground,
  })
}

// The wait starts on the first whole day underground, as the calculation's does.
fn old_rule_day(history: History, factor: Factor) -> Day? {
  first = calendar.first_whole_day(try history.last_descent())
  Day.of(first + OldRule.wait_days(finished_spells(history), factor))
}

pub fn Comparison.of(part: Part, factor: Factor) -> Comparison {
  spec judged = Activity.of(part.history, part.isotopes)
  claim identical(result.part, part)

  // Nothing that the C routine returns can change the calculated date, its warning or its cause.
  claim result.verdict == readiness.judge(judged, part.limit)
  claim result.relapse == readiness.relapse(judged, part.limit, result.verdict)
  claim identical(result.holdup, holdup.find(judged, result.verdict))

  // Only a part that's over its limit on its first whole day underground is blamed, and it always
  // is.
  claim if part.history.last_descent() is some(descent) {
    (result.holdup is none)
      == readiness.meets_all_day(judged, part.limit, calendar.first_whole_day(descent))
  }

  claim if result.old_release is some(release) {
    any peak: Time {
      judged.is_peak_of(release.day, peak)
        and identical(release.of_limit, judged.plain_total(peak) / part.limit)
    }
  }

  activity = Activity.of(part.history, part.isotopes)
  verdict = readiness.judge(activity, part.limit)
  old_release = old_rule_day(part.history, factor).map(day => {
    OldRelease { day, of_limit: activity.total(activity.peak_of(day)) / part.limit }
  })

  relapse = readiness.relapse(activity, part.limit, verdict)
  Comparison { part, verdict, relapse, holdup: holdup.find(activity, verdict), old_release }
}

pub fn Comparison.is_released_over_limit(self) -> Bool {
  @old_release is some(release) and release.of_limit > 1.0
}
