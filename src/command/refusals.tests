// Tables whose rows don't fit together are refused, with the file and the line.
import server/scenarios
import /src/table_files { TableTexts }
import ./lab {
  copper_rates, example, example_parts, example_rates, example_stays, lab_with, refusal, run,
}

test "a missing day is refused, and no dates are printed" with scenarios {
  stays = example_stays.replace("bolts,tunnel,2026-05-06", "bolts,tunnel,2026-05-07")
  expect run(TableTexts { ..example(), stays })
    == refusal("stays.csv, line 14: bolts: no stay covers 2026-05-06 to 2026-05-07")
}

test "a history that just ends is refused, with advice" with scenarios {
  stays = example_stays.replace("2026-11-02,", "2026-11-02,2026-12-01")
  expect run(TableTexts { ..example(), stays }) == refusal(
    "stays.csv, line 17: flange: no stay covers the time after 2026-12-01 (leave `to` blank where the part is now)"
  )
}

test "a misspelled material is refused, and its isotope isn't left out" with scenarios {
  rates = example_rates.replace("copper,Co-60", "Copper,Co-60")
  expect run(TableTexts { ..example(), rates }) == refusal(
    "rates.csv, line 2: Copper isn't in parts.csv (correct it, or remove its rows if no part is made of it)"
  )
}

test "a material that's misspelled on a later row is refused with that row's line" with scenarios {
  rates = copper_rates.replace("copper,Co-57", "Copper,Co-57")
  stays = ["can,workshop,2026-03-01,2026-03-21", "can,tunnel,2026-03-21,"]
  expect run(lab_with(rates, ["can,copper,20"], stays)) == refusal(
    "rates.csv, line 4: Copper isn't in parts.csv (correct it, or remove its rows if no part is made of it)"
  )
}

test "an isotope that's listed again in another case isn't counted twice" with scenarios {
  rates = example_rates + "copper,co-60,1925.3,30\n"
  expect run(TableTexts { ..example(), rates })
    == refusal("rates.csv, line 7: co-60 is listed twice for copper")
}

test "a limit that's too small to calculate with is refused" with scenarios {
  parts = example_parts.replace("bolts,copper,50", "bolts,copper,5e-324")
  expect run(TableTexts { ..example(), parts })
    == refusal("parts.csv, line 5: limit_uBq_per_kg: must be a number that's at least 1e-100")
}
