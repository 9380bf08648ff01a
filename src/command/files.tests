// Files as they really get saved: with stray quotes, cut short, or unreadable.
import server/scenarios { CommandResult, run_command, write_file }
import /src/table_files { TableFile, TableTexts }
import ./lab {
  cut_short_warning, example, example_parts, example_places, example_rates, example_report,
  example_routes, example_stays, lab_of, lab_with, refusal, run, success, titanium_rates, with_lab,
}

test "a spreadsheet's byte-order mark, quotes, spaces and blank rows are read" with scenarios {
  parts = "\u{feff}limit_uBq_per_kg, part ,material,remark\r\n"
    + `100,"ring, 5"" wide", titanium ,"turned, then etched"`
    + "\r\n,,,\r\n"
  stays = """
    part,place,from,to\r
    "ring, 5"" wide",tunnel,2026-03-21,\r
    ,,,\r
    "ring, 5"" wide", workshop ,2026-03-01,2026-03-21\r

    """
  printed = """
    Part           Ready       Old rule      Old rule is  Activity on old date
    ring, 5" wide  2026-09-26  2026-08-28  29 days early         127% of limit

    Part           Held back by  Share  Most of it made on                  Share
    ring, 5" wide  Sc-46          100%  workshop, 2026-03-01 to 2026-03-21   100%

    The old rule would release 1 of 1 part over the limit.

    """
  expect run(TableTexts { ..example(), rates: titanium_rates, parts, stays }) == success(printed)
}

test "ditto marks don't hide a row" with scenarios {
  rates = """
    material,isotope,half_life_days,atoms_per_kg_day,source
    copper,Co-60,1925.3,30,handbook
    copper,Co-58,70.86,70,"
    copper,Co-57,271.7,45,"
    copper,Mn-54,312.2,13,assay
    titanium,Sc-46,83.79,270,assay

    """
  expect run(TableTexts { ..example(), rates }) == refusal(
    "rates.csv, line 3: a quote isn't closed on this line, and a cell can't run over several lines"
  )
}

test "a table that's cut short brings a warning, and the same report" with scenarios {
  stays = [
    "cryostat,workshop,2025-06-01,2026-02-01",
    "cryostat,truck,2026-02-01,2026-02-05",
    "cryostat,tunnel,2026-02-05,",
  ]
  printed = """
    Part      Ready       Old rule        Old rule is  Activity on old date
    cryostat  2026-02-05  2031-07-21  1,992 days late           1% of limit

    The old rule would release 0 of 1 part over the limit.

    """
  expect run(lab_with(titanium_rates.trim_suffix("0\n"), ["cryostat,titanium,300"], stays))
    == CommandResult { stdout: printed, stderr: cut_short_warning("rates.csv") }
}

// This reaches the line ending, and the last cell or two.
type BytesLost = Int where 0 <= it <= 3

test "each table that's read and ends mid-line is named, unless the run is refused" (
  lost: [BytesLost; 5],
  is_planning: Bool,
) with scenarios {
  var cut = List<Text>(), warnings = ""
  for i, whole in [example_places, example_rates, example_parts, example_stays, example_routes] {
    cut.push(whole[..whole.size - lost[i]])
    if lost[i] > 0 and (is_planning or TableFile.all[i] is not :routes) {
      warnings += cut_short_warning(TableFile.all[i].file)
    }
  }

  command = "lab --factor 8" + if is_planning { " --plan 2026-11-20" } else { "" }
  ended = run(lab_of(cut.map(text => text + "\n")), command)
  expect run(lab_of(cut), command)
    == if ended.exit_code == 0 { CommandResult { ..ended, stderr: warnings } } else { ended }
}

test "a table that ends with CR LF brings no warning" with scenarios {
  rates = example_rates.replace("\n", "\r\n")
  expect run(TableTexts { ..example(), rates }) == success(example_report)
}

test "routes that can't be read don't pass for no routes, or stop a report" with scenarios {
  with_lab(example(), () => {
    write_file("lab/routes.csv", [u8(0xff)])
    expect run_command("lab --factor 8") == success(example_report)
    expect run_command("lab --factor 8 --plan 2026-11-20")
      is CommandResult { exit_code: 2, stdout: "", .. }
  })
}
