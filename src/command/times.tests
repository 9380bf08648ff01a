// The forms that a time may take, and where its seconds count.
import server/scenarios
import /src/table_files { TableTexts }
import ./lab {
  copper_rates, example, example_report, example_stays, lab_with, refusal, routes_of, run, run_plan,
  success, titanium_rates,
}

test "one part's times may be written in several forms" with scenarios {
  stays = [
    "can,workshop,2026-03-01 0:00:00,2026-03-21",
    "can,aircraft,2026-03-21T00:00:00,2026-03-21 9:05",
    "can,truck,2026-03-21 09:05:00,2026-03-23 0:00",
    "can,tunnel,2026-03-23,",
  ]
  printed = """
    Part  Ready       Old rule       Old rule is  Activity on old date
    can   2028-05-10  2026-09-15  603 days early         752% of limit

    Part  Held back by  Share  Most of it made on                        Share
    can   Co-57           53%  aircraft, 2026-03-21 to 2026-03-21 09:05    64%

    The old rule would release 1 of 1 part over the limit.

    """
  expect run(lab_with(copper_rates, ["can,copper,20"], stays)) == success(printed)
}

test "a time in any other form is refused, with its file, line and column" with scenarios {
  time = "2026-03-21" + each(" 11:00:60", "T11:00:00Z", " 9:05:00 PM", " 24:00")
  lab = lab_with(
    titanium_rates,
    ["ring,titanium,100,"],
    ["ring,workshop,2026-03-01,{time}", "ring,tunnel,{time},"],
    extra_column: "clean_at",
  )
  expect run(lab)
    == refusal("stays.csv, line 2: to: expected a time such as 2026-03-01 or 2026-03-01 14:30")
}

test "the report prints times without their seconds" with scenarios {
  stays = [
    "ring,workshop,2026-03-18T07:12:45,2026-03-20T23:59:45",
    "ring,aircraft,2026-03-20T23:59:45,2026-03-21T11:00:45",
    "ring,truck,2026-03-21T11:00:45,2026-03-22T8:30:45",
    "ring,tunnel,2026-03-22 08:30:45,",
  ]
  printed = """
    Part  Ready       Old rule       Old rule is  Activity on old date
    ring  2027-01-24  2026-04-25  274 days early         960% of limit

    Part  Held back by  Share  Most of it made on                              Share
    ring  Sc-46          100%  aircraft, 2026-03-20 23:59 to 2026-03-21 11:00    93%

    The old rule would release 1 of 1 part over the limit.

    """
  expect run(lab_with(titanium_rates, ["ring,titanium,100"], stays)) == success(printed)
}

test "splitting a stay within a minute leaves the report as it was" with scenarios {
  stays = example_stays.replace("truck,2026-03-21 11:00,", "truck,2026-03-21 11:00:30,")
    + "flown can,truck,2026-03-21 11:00,2026-03-21 11:00:30\n"
  expect run(TableTexts { ..example(), stays }) == success(example_report)
}

test "a gap or an overlap within a minute is refused" with scenarios {
  (to, from, message) = each(
    ("11:00:10", "11:00:50", "no stay covers 2026-03-21 11:00:10 to 2026-03-21 11:00:50"),
    ("11:00:50", "11:00:10", "the stay overlaps the one on line 2"),
  )
  lab = lab_with(
    copper_rates,
    ["plate,copper,2000"],
    ["plate,workshop,2026-03-01,2026-03-21 {to}", "plate,tunnel,2026-03-21 {from},"],
  )
  expect run(lab) == refusal("stays.csv, line 3: plate: {message}")
}

test "an overlap of one second is refused" with scenarios {
  stays = ["rod,workshop,2026-03-01,2026-03-21 11:00:01", "rod,tunnel,2026-03-21 11:00,"]
  expect run(lab_with(titanium_rates, ["rod,titanium,300"], stays))
    == refusal("stays.csv, line 3: rod: the stay overlaps the one on line 2")
}

test "a part isn't ready before it's down, even by seconds" with scenarios {
  stays = ["plate,workshop,2026-03-01,2026-03-21 00:00:30", "plate,tunnel,2026-03-21 00:00:30,"]
  printed = """
    Part   Ready       Old rule      Old rule is  Activity on old date
    plate  2026-03-22  2026-08-29  160 days late           3% of limit

    The old rule would release 0 of 1 part over the limit.

    """
  expect run(lab_with(copper_rates, ["plate,copper,2000"], stays)) == success(printed)
}

test "a stay of under a minute counts, though not in the old rule's minutes" with scenarios {
  stays = [
    "bolts,tunnel,2026-01-01,2026-05-04 11:00:10",
    "bolts,workshop,2026-05-04 11:00:10,2026-05-04 11:00:50",
    "bolts,tunnel,2026-05-04 11:00:50,",
  ]
  printed = """
    Part   Ready       Old rule    Old rule is  Activity on old date
    bolts  2026-05-05  2026-05-05     the same           1% of limit

    The old rule would release 0 of 1 part over the limit.

    """
  expect run(lab_with(copper_rates, ["bolts,copper,2000"], stays)) == success(printed)
}

test "a last second before midnight doesn't delay the first departure" with scenarios {
  parts = ["ring,titanium,100,2027-08-01"]
  stays = [
    "ring,truck,2026-11-17 9:00:59,2026-11-19 23:59:59",
    "ring,workshop,2026-11-19 23:59:59,",
  ]
  var lab = lab_with(titanium_rates, parts, stays, extra_column: "needed_on")
  lab.routes = routes_of(["workshop,road,truck,0,48", "workshop,road,tunnel,48,"])
  printed = """
    Part  Ready         Old rule  Old rule is  Activity on old date
    ring  above ground

    The old rule would release 0 of 1 part over the limit.

    Part  Needed on   Route  Usable from          Margin  Leave before
    ring  2027-08-01  road   2026-12-12   232 days spare  2026-12-14

    The plan has 1 of 1 needed part in time.

    """
  expect run_plan(lab, "2026-11-01") == success(printed)
}
