// What --plan adds, and the mistakes that only it refuses.
import server/scenarios { CommandResult }
import /src/table_files { TableTexts }
import ./lab {
  copper_rates, cut_short_warning, example, example_plan, example_report, example_routes, lab_with,
  refusal, routes_of, run, run_plan, success, titanium_rates,
}

// Copper parts, whose rows end with their needed_on.
fn needed(parts: [Str], stays: [Str]) -> TableTexts {
  lab_with(copper_rates, parts, stays, extra_column: "needed_on")
}

// The usual report, and then this plan.
fn report_and(plan: Str, lab: TableTexts) -> CommandResult {
  success(run(lab).stdout + "\n" + plan)
}

test "the example's plan" with scenarios {
  expect run_plan(TableTexts { ..example(), routes: example_routes })
    == success(example_report + "\n" + example_plan)
}

test "a warned part is usable once it stays under, and one with no route isn't" with scenarios {
  lab = needed(
    ["lid,copper,20,2029-10-06", "ring,copper,20,2030-01-01"],
    ["lid,cellar,2026-03-01,2028-03-01", "lid,tunnel,2028-03-01,", "ring,workshop,2026-03-01,"],
  )
  printed = """
    Part  Needed on   Route     Usable from      Margin  Leave before
    lid   2029-10-06  -         2029-10-07   1 day late  -
    ring  2030-01-01  no route  -                     -  -

    The plan has 0 of 2 needed parts in time.

    """
  expect run_plan(lab, "2026-04-01") == report_and(printed, lab)
}

test "each part leaves after it has arrived, by the routes from where it is" with scenarios {
  parts = [
    "rod,copper,20,2029-01-01",
    "pin,copper,2000,2027-03-01",
    "nut,copper,20,",
    "cap,copper,20,2029-01-01",
  ]
  stays = [
    "rod,workshop,2027-01-02,2027-02-15",
    "rod,workshop,2027-02-15,",
    "pin,truck,2027-01-30,2027-02-01 09:30",
    "pin,workshop,2027-02-01 09:30,",
    "nut,shed,2027-01-20,",
    "cap,truck,2027-01-05,",
  ]
  var lab = needed(parts, stays)
  lab.places += "shed,no,1\n"
  lab.routes = routes_of([
    "workshop,road,tunnel,60,",
    "shed,road,tunnel,0,",
    "workshop,lift,tunnel,0,",
    "workshop,road,truck,24,60",
    "workshop,road,truck,0,24",
  ])
  printed = """
    Part  Needed on   Route     Usable from          Margin  Leave before
    rod   2029-01-01  road      2027-08-24   496 days spare  2027-02-19
    rod   2029-01-01  lift      2027-07-08   543 days spare  2027-02-21
    pin   2027-03-01  road      2027-02-05    24 days spare  2027-02-26
    pin   2027-03-01  lift      2027-02-02    27 days spare  2027-03-01
    nut   -           road      2027-01-21                -  -
    cap   2029-01-01  no route  -                         -  -

    The plan has 2 of 3 needed parts in time.

    """
  expect run_plan(lab, "2027-01-10") == report_and(printed, lab)
}

test "a route may end at a shallow site, or pass through one" with scenarios {
  var lab = needed(["plate,copper,20,2029-06-01"], ["plate,workshop,2027-01-04,"])
  lab.places += "gallery,yes,0.005\n"
  lab.routes = routes_of([
    "workshop,to cellar,truck,0,5",
    "workshop,to cellar,cellar,5,",
    "workshop,to gallery,truck,0,30",
    "workshop,to gallery,gallery,30,",
    "workshop,by cellar,truck,0,5",
    "workshop,by cellar,cellar,5,2000",
    "workshop,by cellar,truck,2000,2048",
    "workshop,by cellar,tunnel,2048,",
  ])
  printed = """
    Part   Needed on   Route       Usable from          Margin  Leave before
    plate  2029-06-01  to cellar   never              too late  -
    plate  2029-06-01  to gallery  2027-08-11   660 days spare  2027-02-14
    plate  2029-06-01  by cellar   2027-12-31   518 days spare  2027-02-28

    The plan has 1 of 1 needed part in time.

    """
  expect run_plan(lab, "2027-01-10") == report_and(printed, lab)
}

test "a route's last leg has to start by the calendar's last midnight" with scenarios {
  parts = ["rod,titanium,5000,9999-12-31"]
  var lab = lab_with(titanium_rates, parts, ["rod,workshop,9999-12-01,"], extra_column: "needed_on")
  lab.routes = """
    origin,route,place,from_hour,to_hour
    workshop,quick,truck,0,24
    workshop,quick,tunnel,24,
    workshop,slow,truck,0,25
    workshop,slow,tunnel,25,
    """
  printed = """
    Part  Ready         Old rule  Old rule is  Activity on old date
    rod   above ground

    The old rule would release 0 of 1 part over the limit.

    Part  Needed on   Route  Usable from        Margin  Leave before
    rod   9999-12-31  quick  9999-12-31   0 days spare  9999-12-30
    rod   9999-12-31  slow   never            too late  -

    The plan has 1 of 1 needed part in time.

    """
  expect run_plan(lab, "9999-12-30")
    == CommandResult { stdout: printed, stderr: cut_short_warning("routes.csv") }
}

test "only a needed part has a margin, and only needed parts are counted" with scenarios {
  lab = needed(
    [
      "a,copper,20,2026-03-01", "b,copper,20,2030-03-01", "c,copper,20,",
      "d,copper,20,2030-03-01", "e,copper,20, ",
    ],
    [
      "e,cellar,2026-03-01,", "d,cellar,2026-03-01,", "c,tunnel,2026-03-01,",
      "b,tunnel,2026-03-01,", "a,tunnel,2026-03-01,",
    ],
  )
  printed = """
    Part  Needed on   Route  Usable from            Margin  Leave before
    a     2026-03-01  -      2026-03-01       0 days spare  -
    b     2030-03-01  -      2026-03-01   1,461 days spare  -
    c     -           -      2026-03-01                  -  -
    d     2030-03-01  -      never                too late  -
    e     -           -      never                       -  -

    The plan has 2 of 3 needed parts in time.

    """
  expect run_plan(lab, each("2020-01-01", "2040-01-01")) == report_and(printed, lab)
}

test "a needed_on that isn't just a date is refused, but only by a plan" with scenarios {
  cell = each("2029-01-01 12:00", "2029-01-01 00:00", "2029-01-01 0:00:00", "2029-02-29", "soon")
  stays = ["can,workshop,2026-11-02,"]
  usual = run(lab_with(copper_rates, ["can,copper,20"], stays))
  lab = needed(["can,copper,20,{cell}"], stays)
  expect usual.exit_code == 0 and run(lab) == usual
  expect run_plan(lab)
    == refusal("parts.csv, line 2: needed_on: expected a date such as 2026-03-01, with no time")
}

test "a flawed route is refused, but only by a plan" with scenarios {
  lab = TableTexts { ..example(), routes: example_routes.replace("truck,11,48", "truck,12,48") }
  expect run(lab) == success(example_report)
  expect run_plan(lab)
    == refusal("routes.csv, line 5: air from workshop: no leg covers hours 11 to 12")
}

test "a route that ends above ground is refused, though no part could take it" with scenarios {
  routes = example_routes + "truck,home,truck,0,6\ntruck,home,workshop,6,\n"
  expect run_plan(TableTexts { ..example(), routes })
    == refusal("routes.csv, line 8: home from truck: the last leg has to be underground")
}
