// The text that the command prints.
import printf
import unicode
import ./calendar { Day, day_text, time_text, without_seconds }
import ./comparison { Comparison }
import ./history { History }
import ./plan { PartPlan, Row }
import ./readiness { Verdict }

// Parts are listed in the order that they become usable.
fn sort_key(verdict: Verdict) -> (Int, Int) {
  match verdict {
    :ready(day) => (0, day)
    :stays_over => (1, 0)
    :above_ground => (2, 0)
  }
}

fn verdict_text(verdict: Verdict) -> Text {
  match verdict {
    :ready(day) => day_text(day)
    :stays_over => "never"
    :above_ground => "above ground"
  }
}

fn difference_text(verdict: Verdict, old_day: Int) -> Text {
  :ready(day) = verdict else return "too early"
  days = (day - old_day).abs().with_noun("day", "days")
  if old_day < day { "{days} early" } else if old_day > day { "{days} late" } else { "the same" }
}

fn date_row(compared: Comparison) -> List<Text> {
  row: List<Text> = [compared.part.name, verdict_text(compared.verdict)]
  if compared.verdict is :above_ground { return row }
  release = compared.old_release else return row + ["after 9999"]
  row + [
    day_text(release.day),
    difference_text(compared.verdict, release.day),
    // This rounds up, so that a part that's just over its limit doesn't show as 100%.
    "{(release.of_limit * 100.0).ceil().to_fixed(0)}% of limit",
  ]
}

fn share_text(share: F64) -> Text { "{(share * 100.0).to_fixed(0)}%" }

fn trip_text(history: History, at: Size) -> Text {
  trip = history.trips[at]
  from = time_text(without_seconds(trip.from))
  end = history.trip_end(at) else return "{trip.place.name}, since {from}"
  "{trip.place.name}, {from} to {time_text(without_seconds(end))}"
}

fn holdup_row(compared: Comparison) -> List<Text>? {
  holdup = try compared.holdup
  [
    compared.part.name,
    compared.part.isotopes[holdup.isotope].name,
    share_text(holdup.isotope_share),
    trip_text(compared.part.history, holdup.trip),
    share_text(holdup.trip_share),
  ]
}

fn source_note(compared: Comparison) -> Text? {
  holdup = try compared.holdup
  source = try holdup.greater_source
  share = share_text(source.share)
  isotope = compared.part.isotopes[holdup.isotope].name
  trips = source.trip_count.with_noun("trip", "trips")
  note = "Note: {compared.part.name} got {share} of its {isotope} in {source.place}, over {trips}."
  "{printf.replace_control_chars(note)}\n"
}

fn relapse_warning(compared: Comparison) -> Text? {
  relapse = try compared.relapse
  date = day_text(relapse.day)
  name = printf.replace_control_chars(compared.part.name)
  outlook = match relapse.stays_under_from {
    some(day) => "It stays under from {day_text(day)}."
    none => "It never stays under."
  }

  "Warning: {name} goes back over its limit on {date}, from activation underground. {outlook}\n"
}

pub fn text(comparisons: [Comparison]) -> Text {
  in_order = comparisons.sorted_by(compared => sort_key(compared.verdict))

  date_heading: List<Text> = ["Part", "Ready", "Old rule", "Old rule is", "Activity on old date"]
  var report = unicode.format_table([date_heading] + in_order.map(date_row), [
    :left,
    :left,
    :left,
    :right,
    :right,
  ])

  holdups = in_order.filter_map(holdup_row)
  if not holdups.is_empty() {
    heading: List<Text> = ["Part", "Held back by", "Share", "Most of it made on", "Share"]
    report += "\n"
      + unicode.format_table([heading] + holdups, [:left, :left, :right, :left, :right])
  }

  notes = in_order.filter_map(source_note)
  if not notes.is_empty() { report += "\n" + notes.join("") }

  warnings = in_order.filter_map(relapse_warning)
  if not warnings.is_empty() { report += "\n" + warnings.join("") }

  too_active = comparisons.count(compared => compared.is_released_over_limit())
  parts = comparisons.size.with_noun("part", "parts")
  report + "\nThe old rule would release {too_active.with_commas()} of {parts} over the limit.\n"
}

fn margin_text(usable_from: Day?, needed_on: Day?) -> Text {
  needed = needed_on else return "-"
  usable = usable_from else return "too late"
  days = (needed - usable).abs().with_noun("day", "days")
  if usable <= needed { "{days} spare" } else { "{days} late" }
}

fn route_cells(row: Row, needed_on: Day?) -> List<Text> {
  [
    row.route else "-",
    row.usable_from.map(day_text) else "never",
    margin_text(row.usable_from, needed_on),
    row.leave_before.map(day_text) else "-",
  ]
}

fn plan_rows(planned: PartPlan) -> List<List<Text>> {
  start: List<Text> = [planned.name, planned.needed_on.map(day_text) else "-"]
  if planned.rows.is_empty() { return [start + ["no route", "-", "-", "-"]] }
  planned.rows.map(row => start + route_cells(row, planned.needed_on))
}

pub fn plan_text(plans: [PartPlan]) -> Text {
  heading: List<Text> = ["Part", "Needed on", "Route", "Usable from", "Margin", "Leave before"]
  rows = [heading] + plans.flat_map(plan_rows)
  in_time = plans.count(planned => planned.is_in_time()).with_commas()
  needed =
    plans.count(planned => planned.needed_on is not none).with_noun("needed part", "needed parts")
  unicode.format_table(rows, [:left, :left, :left, :left, :right, :left])
    + "\nThe plan has {in_time} of {needed} in time.\n"
}
