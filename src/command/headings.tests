// An optional column may be left out, but its heading can't be mistyped.
import server/scenarios
import /src/table_files { TableTexts }
import ./lab {
  copper_rates, example, example_parts, example_report, lab_with, refusal, run, run_plan, success,
}

test "a mistyped clean_at heading doesn't turn its check off" with scenarios {
  stays = ["can,truck,2026-03-21 11:00,2026-03-23", "can,tunnel,2026-03-23,"]
  expect run(lab_with(copper_rates, ["can,copper,20,2026-03-01"], stays, extra_column: "Clean_at"))
    == refusal("parts.csv, line 1: Clean_at: this heading has to be spelled clean_at")
}

test "a mistyped needed_on heading is refused, but only by a plan" with scenarios {
  lab = TableTexts { ..example(), parts: example_parts.replace("needed_on", "Needed on") }
  expect run(lab) == success(example_report)
  expect run_plan(lab)
    == refusal("parts.csv, line 1: Needed on: this heading has to be spelled needed_on")
}

test "a plan doesn't need the needed_on column" with scenarios {
  lab = lab_with(copper_rates, ["can,copper,20"], ["can,tunnel,2026-03-01,"])
  expect run_plan(lab).stdout.ends_with("\nThe plan has 0 of 0 needed parts in time.\n")
}
