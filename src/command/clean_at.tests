// Where clean_at is given, a part's history has to begin then.
import server/scenarios
import /src/table_files { TableTexts }
import ./lab {
  copper_rates, example, example_report, lab_with, refusal, run, success, titanium_rates,
}

// The example's flown can, less its first few stays.
fn flown_can(clean_at: Str, stays_lost: Int) -> TableTexts {
  stays = [
    "can,workshop,2026-03-01,2026-03-21",
    "can,aircraft,2026-03-21,2026-03-21 11:00",
    "can,truck,2026-03-21 11:00,2026-03-23",
    "can,tunnel,2026-03-23,",
  ]
  lab_with(
    copper_rates,
    ["can,copper,20,{clean_at}"],
    stays[stays_lost..],
    extra_column: "clean_at",
  )
}

test "histories that begin at their clean_at, or have none, get the same report" with scenarios {
  parts = """
    part,material,limit_uBq_per_kg,clean_at
    flown can,copper,20,2026-03-01
    trucked can,copper,20,2026-03-01 00:00
    cryostat,titanium,300,
    bolts,copper,50,2025-01-01
    spare lid,copper,20,
    flange,copper,20,2026-11-02

    """
  expect run(TableTexts { ..example(), parts }) == success(example_report)
}

test "clean_at takes the same forms as a stay" with scenarios {
  parts = ["ring,titanium,100,2026-03-01 8:30:00", "rod,titanium,200,2026-02-10T06:15:20"]
  stays = [
    "ring,workshop,2026-03-01T08:30,2026-03-21 14:00:00",
    "ring,tunnel,2026-03-21 14:00,",
    "rod,workshop,2026-02-10 6:15:20,2026-03-21 14:00:20",
    "rod,tunnel,2026-03-21 14:00:20,",
  ]
  printed = """
    Part  Ready       Old rule      Old rule is  Activity on old date
    rod   2026-09-15  2027-01-31  138 days late          32% of limit
    ring  2026-09-28  2026-08-31  28 days early         126% of limit

    Part  Held back by  Share  Most of it made on                              Share
    rod   Sc-46          100%  workshop, 2026-02-10 06:15 to 2026-03-21 14:00   100%
    ring  Sc-46          100%  workshop, 2026-03-01 08:30 to 2026-03-21 14:00   100%

    The old rule would release 1 of 2 parts over the limit.

    """
  expect run(lab_with(titanium_rates, parts, stays, extra_column: "clean_at")) == success(printed)
}

test "a history that begins after its clean_at, or before it, is refused" with scenarios {
  expect run(flown_can("2026-03-01", stays_lost: 2)) == refusal(
    "parts.csv, line 2: can: clean_at is 2026-03-01, but its earliest stay begins at 2026-03-21 11:00"
  )
  expect run(flown_can("2026-03-01 00:01", stays_lost: 0)) == refusal(
    "parts.csv, line 2: can: clean_at is 2026-03-01 00:01, but its earliest stay begins at 2026-03-01"
  )
}

test "a clean_at that's only seconds out is refused" with scenarios {
  parts = ["plate,titanium,2000,2026-03-01 8:00:10"]
  stays = ["plate,workshop,2026-03-01 8:00:50,2026-03-21", "plate,tunnel,2026-03-21,"]
  expect run(lab_with(titanium_rates, parts, stays, extra_column: "clean_at")) == refusal(
    "parts.csv, line 2: plate: clean_at is 2026-03-01 08:00:10, but its earliest stay begins at 2026-03-01 08:00:50"
  )
}

test "an unreadable clean_at is refused, with its file and line" with scenarios {
  expect run(flown_can("2026-02-30", stays_lost: 0)) == refusal(
    "parts.csv, line 2: clean_at: expected a time such as 2026-03-01 or 2026-03-01 14:30"
  )
}

test "a clean_at with a fraction of a second is refused" with scenarios {
  parts = ["ring,titanium,100,2026-03-01 08:30:00.000"]
  stays = ["ring,workshop,2026-03-01 08:30,2026-03-21", "ring,tunnel,2026-03-21,"]
  expect run(lab_with(titanium_rates, parts, stays, extra_column: "clean_at")) == refusal(
    "parts.csv, line 2: clean_at: expected a time such as 2026-03-01 or 2026-03-01 14:30"
  )
}
