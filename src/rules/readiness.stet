// What holds of a part's dates, across more than one call.
part of readiness

// The report's ready date, or its "stays under" date if it has a warning.
pub spec fn reported_day(verdict: Verdict, warning: Relapse?) -> Day? {
  :ready(ready) = verdict else return none
  if warning is some(over) { over.stays_under_from } else { ready }
}

pub proof fn usable_from_is_the_reported_day(activity: Activity, limit: Limit) {
  require activity.is_steady()

  spec verdict = judge(activity, limit)
  claim if relapse(activity, limit, verdict) returns warning
      and usable_from(activity, limit) returns found {
    found == reported_day(verdict, warning)
  }
}

// The stays are as a table lists them, so the two halves may go anywhere.
pub proof fn splitting_a_row_keeps_the_verdict(
  before: History,
  after: History,
  stays: [Stay],
  at: Int,
  cut: calendar.TimeUpToLastDay,
  split: [Stay],
  reordered: [Stay],
  isotopes: [Isotope],
  limit: Limit,
) {
  require history.is_split(stays, at, cut, split), is_permutation(reordered, split)
  require before.is_made_from(stays), after.is_made_from(reordered)
  claim judge(Activity.of(after, isotopes), limit) == judge(Activity.of(before, isotopes), limit)

  history.splitting_keeps_the_history(stays, at, cut, split, reordered)
}
