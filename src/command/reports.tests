// What the report says: its dates, causes, notes and warnings, and the old rule beside them.
import server/scenarios
import /src/table_files { TableTexts }
import ./lab {
  copper_rates, example, example_rates, example_report, example_stays, lab_with, rates_of, run,
  success, titanium_rates,
}

test "the example's report" with scenarios { expect run(example()) == success(example_report) }

test "splitting a finished stay and the current one leaves the report as it was" with scenarios {
  stays = example_stays
      .replace("2026-03-21,2026-03-21 11:00", "2026-03-21 04:07,2026-03-21 11:00")
      .replace("flown can,tunnel,2026-03-23,", "flown can,tunnel,2026-03-23,2030-01-01")
    + "flown can,aircraft,2026-03-21,2026-03-21 04:07\nflown can,tunnel,2030-01-01,\n"
  expect run(TableTexts { ..example(), stays }) == success(example_report)
}

test "a part isn't ready on a day that it ends over its limit" with scenarios {
  stays = ["foil,cellar,2026-03-01,2026-03-11", "foil,tunnel,2026-03-11,"]
  printed = """
    Part  Ready       Old rule       Old rule is  Activity on old date
    foil  2027-10-28  2026-03-01  606 days early         194% of limit

    Part  Held back by  Share  Most of it made on                Share
    foil  Co-57           58%  cellar, 2026-03-01 to 2026-03-11   100%

    The old rule would release 1 of 1 part over the limit.

    """
  expect run(lab_with(copper_rates, ["foil,copper,0.5"], stays)) == success(printed)
}

test "a part that's over its limit at a move between midnights fails that day" with scenarios {
  rates = copper_rates + "copper,Cu-64,0.529,100\n"
  stays = [
    "clamp,tunnel,2026-03-01,2026-04-01 06:00",
    "clamp,cellar,2026-04-01 06:00,2026-04-01 12:00",
    "clamp,tunnel,2026-04-01 12:00,",
    "pin,tunnel,2026-04-01,2026-04-01 06:00",
    "pin,cellar,2026-04-01 06:00,2026-04-01 09:00",
    "pin,cellar,2026-04-01 09:00,2026-04-01 12:00",
    "pin,tunnel,2026-04-01 12:00,",
  ]
  printed = """
    Part   Ready       Old rule    Old rule is  Activity on old date
    clamp  2026-03-01  2026-03-01     the same           1% of limit
    pin    2026-04-02  2026-04-01  1 day early         163% of limit

    Part  Held back by  Share  Most of it made on                            Share
    pin   Cu-64           99%  cellar, 2026-04-01 06:00 to 2026-04-01 12:00   100%

    Warning: clamp goes back over its limit on 2026-04-01, from activation underground. It stays under from 2026-04-02.

    The old rule would release 1 of 2 parts over the limit.

    """
  expect run(lab_with(rates, ["clamp,copper,20", "pin,copper,20"], stays)) == success(printed)
}

test "the old rule may agree, be a day out, or run off the calendar" with scenarios {
  expect run(example(), "lab --factor 0").stdout
    .contains("2026-05-06    2026-05-06        the same")
  expect run(example(), "lab --factor 0.5").stdout.contains(" 1 day late ")
  stays = example_stays.replace("2025-06-01", "2015-06-01")
  expect run(TableTexts { ..example(), stays }, "lab --factor 1000").stdout
    .contains(" after 9999\n")
}

test "the old rule's product is exact, and of two equal isotopes the first is named"
    with scenarios {
  rates = rates_of(["alloy,Z,50,40", "alloy,A,50,40"])
  stays = ["rod,workshop,2026-01-01,2026-02-20", "rod,tunnel,2026-02-20,"]
  printed = """
    Part  Ready       Old rule      Old rule is  Activity on old date
    rod   2026-06-11  2026-04-16  56 days early         216% of limit

    Part  Held back by  Share  Most of it made on                  Share
    rod   Z               50%  workshop, 2026-01-01 to 2026-02-20   100%

    The old rule would release 1 of 1 part over the limit.

    """
  expect run(lab_with(rates, ["rod,alloy,100"], stays), "lab --factor 1.1") == success(printed)
}

test "a part whose old date is past the calendar isn't counted as released" with scenarios {
  stays = [
    "stock,workshop,2015-06-01,2026-02-01",
    "stock,tunnel,2026-02-01,",
    "rod,workshop,2026-01-31,2026-02-01",
    "rod,tunnel,2026-02-01,",
  ]
  lab = lab_with(titanium_rates, ["stock,titanium,300", "rod,titanium,300"], stays)
  printed = """
    Part   Ready       Old rule        Old rule is  Activity on old date
    rod    2026-02-01  2028-10-28  1,000 days late           1% of limit
    stock  2026-11-12  after 9999

    Part   Held back by  Share  Most of it made on                  Share
    stock  Sc-46          100%  workshop, 2015-06-01 to 2026-02-01   100%

    The old rule would release 0 of 2 parts over the limit.

    """
  expect run(lab, "lab --factor 1000") == success(printed)
}

test "a part that meets its limit and then builds up again gets a warning" with scenarios {
  stays = example_stays.replace("bolts,tunnel,2026-05-06", "bolts,cellar,2026-05-06")
  expect run(TableTexts { ..example(), stays }).stdout.contains(
    "\nWarning: bolts goes back over its limit on 2026-06-20, from activation underground. It never stays under.\n"
  )
}

test "a warning says when the part stays under, however often it goes over" with scenarios {
  parts = ["lid,copper,20", "ring,copper,20", "plate,copper,20"]
  stays = [
    "lid,cellar,2026-03-01,2028-03-01",
    "lid,tunnel,2028-03-01,",
    "ring,cellar,2026-03-01,2026-04-01",
    "ring,tunnel,2026-04-01,2027-03-01",
    "ring,cellar,2027-03-01,2027-04-01",
    "ring,tunnel,2027-04-01,",
    "plate,cellar,2026-03-01,",
  ]
  printed = """
    Part   Ready       Old rule    Old rule is  Activity on old date
    lid    2026-03-01  2026-03-01     the same           5% of limit
    ring   2026-03-01  2026-03-01     the same           5% of limit
    plate  2026-03-01  2026-03-01     the same           5% of limit

    Warning: lid goes back over its limit on 2026-03-23, from activation underground. It stays under from 2029-10-07.
    Warning: ring goes back over its limit on 2026-03-23, from activation underground. It stays under from 2027-05-23.
    Warning: plate goes back over its limit on 2026-03-23, from activation underground. It never stays under.

    The old rule would release 0 of 3 parts over the limit.

    """
  expect run(lab_with(copper_rates, parts, stays)) == success(printed)
}

test "connecting flights are added up in a note, between the causes and the warnings"
    with scenarios {
  parts = ["flown can,copper,20", "trucked can,copper,20", "lid,titanium,100"]
  stays = [
    "flown can,workshop,2026-03-01,2026-03-21",
    "flown can,aircraft,2026-03-21,2026-03-21 04:00",
    "flown can,truck,2026-03-21 04:00,2026-03-21 06:00",
    "flown can,aircraft,2026-03-21 06:00,2026-03-21 10:00",
    "flown can,truck,2026-03-21 10:00,2026-03-21 12:00",
    "flown can,aircraft,2026-03-21 12:00,2026-03-21 15:00",
    "flown can,truck,2026-03-21 15:00,2026-03-23",
    "flown can,tunnel,2026-03-23,",
    "trucked can,workshop,2026-03-01,2026-03-21",
    "trucked can,truck,2026-03-21,2026-03-25",
    "trucked can,workshop,2026-03-25,2026-04-02",
    "trucked can,tunnel,2026-04-02,",
    "lid,cellar,2026-03-01,",
  ]
  printed = """
    Part         Ready       Old rule       Old rule is  Activity on old date
    lid          2026-03-01  2026-03-01        the same           3% of limit
    trucked can  2027-08-11  2026-12-14  240 days early         243% of limit
    flown can    2028-07-15  2026-09-15  669 days early         854% of limit

    Part         Held back by  Share  Most of it made on                  Share
    trucked can  Co-57           58%  workshop, 2026-03-01 to 2026-03-21    62%
    flown can    Co-57           51%  workshop, 2026-03-01 to 2026-03-21    29%

    Note: flown can got 69% of its Co-57 in aircraft, over 3 trips.

    Warning: lid goes back over its limit on 2026-04-16, from activation underground. It never stays under.

    The old rule would release 2 of 3 parts over the limit.

    """
  expect run(lab_with(example_rates, parts, stays)) == success(printed)
}

test "there's no note if the named trip's place made most, over all its trips" with scenarios {
  stays = [
    "can,workshop,2026-03-01,2026-03-16",
    "can,aircraft,2026-03-16,2026-03-16 03:00",
    "can,workshop,2026-03-16 03:00,2026-04-05",
    "can,aircraft,2026-04-05,2026-04-05 03:00",
    "can,tunnel,2026-04-05 03:00,",
  ]
  printed = """
    Part  Ready       Old rule       Old rule is  Activity on old date
    can   2028-05-18  2027-01-12  492 days early         404% of limit

    Part  Held back by  Share  Most of it made on                        Share
    can   Co-57           53%  workshop, 2026-03-16 03:00 to 2026-04-05    34%

    The old rule would release 1 of 1 part over the limit.

    """
  expect run(lab_with(copper_rates, ["can,copper,20"], stays)) == success(printed)
}

test "a lone part gets its cause and its warning, and its name can't add a line" with scenarios {
  name = "a\u{b}b"  // A terminal moves down a line at a vertical tab.
  lab = lab_with(
    rates_of(["copper,quick,1,8.64", "copper,slow,1000,86.4"]),
    ["{name},copper,50"],
    ["{name},workshop,2026-01-01,2026-01-08", "{name},cellar,2026-01-08,"],
  )
  printed = """
    Part  Ready       Old rule    Old rule is  Activity on old date
    a\u{fffd}b   2026-01-10  2026-01-15  5 days late          32% of limit

    Part  Held back by  Share  Most of it made on                  Share
    a\u{fffd}b   quick           92%  workshop, 2026-01-01 to 2026-01-08    91%

    Warning: a\u{fffd}b goes back over its limit on 2027-11-04, from activation underground. It never stays under.

    The old rule would release 0 of 1 part over the limit.

    """
  expect run(lab, "lab --factor 1") == success(printed)
}

test "the names in a note can't add a line" with scenarios {
  stays = [
    "c\u{b}an,j\u{b}et,2026-03-01,2026-03-01 02:00",
    "c\u{b}an,workshop,2026-03-01 02:00,2026-03-11",
    "c\u{b}an,j\u{b}et,2026-03-11,2026-03-11 02:00",
    "c\u{b}an,tunnel,2026-03-11 02:00,",
  ]
  var lab = lab_with(titanium_rates.replace("Sc-", "Sc\u{b}"), ["c\u{b}an,titanium,100"], stays)
  lab.places += "j\u{b}et,no,100\n"
  note = "Note: c\u{fffd}an got 63% of its Sc\u{fffd}46 in j\u{fffd}et, over 2 trips."
  expect run(lab).stdout.contains("\n\n{note}\n\n")
}
