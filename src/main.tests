// These tests run the real main on a simulated machine, with the tables in example/.
import server/scenarios { CommandResult, run_command, start_command, write_file }

const places: Str = embed "../example/places.csv"
const rates: Str = embed "../example/rates.csv"
const parts: Str = embed "../example/parts.csv"
const stays: Str = embed "../example/stays.csv"
const routes: Str = embed "../example/routes.csv"
const example_report: Str = embed "../example/report.txt"

// Only this file can name main, so the tests in command/ start it from here.
pub fn with_main(files: [(Str, [u8])], scene: fn()) {
  scenarios.run(main, autostart: false, files: files, scene)
}

fn with_example(scene: fn()) {
  with_main(
    [
      ("lab/places.csv", places),
      ("lab/rates.csv", rates),
      ("lab/parts.csv", parts),
      ("lab/stays.csv", stays),
    ],
    scene,
  )
}

test "ditto marks don't hide a row" with scenarios {
  with_example(() => {
    sourced = """
      material,isotope,half_life_days,atoms_per_kg_day,source
      copper,Co-60,1925.3,30,handbook
      copper,Co-58,70.86,70,"
      copper,Co-57,271.7,45,"
      copper,Mn-54,312.2,13,assay
      titanium,Sc-46,83.79,270,assay

      """
    write_file("lab/rates.csv", sourced)
    expect run_command("lab --factor 8") == CommandResult {
      exit_code: 1,
      stderr: "cooling: rates.csv, line 3: a quote isn't closed on this line, and a cell can't run over several lines\n",
    }
  })
}

const copper_rates = """
  material,isotope,half_life_days,atoms_per_kg_day
  copper,Co-60,1925.3,30
  copper,Co-58,70.86,70
  copper,Co-57,271.7,45
  copper,Mn-54,312.2,13

  """

fn write_table(source: Table, heading: Str, rows: [Str]) {
  write_file("lab/{source.file}", "{heading}\n{rows.join("\n")}\n")
}

// Runs the command on the example's places, with these tables for the rest.
fn run_with(rate_table: Str, part_rows: [Str], stay_rows: [Str]) -> CommandResult {
  write_file("lab/rates.csv", rate_table)
  write_table(:parts, "part,material,limit_uBq_per_kg", part_rows)
  write_table(:stays, "part,place,from,to", stay_rows)
  run_command("lab --factor 8")
}

test "a mistyped clean_at heading doesn't turn its check off" with scenarios {
  with_example(() => {
    write_file("lab/rates.csv", copper_rates)
    write_file(
      "lab/parts.csv",
      "part,material,limit_uBq_per_kg,Clean_at\ncan,copper,20,2026-03-01\n",
    )
    write_file(
      "lab/stays.csv",
      "part,place,from,to\ncan,truck,2026-03-21 11:00,2026-03-23\ncan,tunnel,2026-03-23,\n",
    )
    expect run_command("lab --factor 8") == CommandResult {
      exit_code: 1,
      stderr: "cooling: parts.csv, line 1: Clean_at: this heading has to be spelled clean_at\n",
    }
  })
}

const titanium_rates =
  "material,isotope,half_life_days,atoms_per_kg_day\ntitanium,Sc-46,83.79,270\n"

test "a table that's cut short brings a warning, and the same report" with scenarios {
  with_example(() => {
    printed = """
      Part      Ready       Old rule        Old rule is  Activity on old date
      cryostat  2026-02-05  2031-07-21  1,992 days late           1% of limit

      The old rule would release 0 of 1 part over the limit.

      """
    write_file("lab/rates.csv", titanium_rates.trim_suffix("0\n"))
    write_file("lab/parts.csv", "part,material,limit_uBq_per_kg\ncryostat,titanium,300\n")
    write_file(
      "lab/stays.csv",
      """
        part,place,from,to
        cryostat,workshop,2025-06-01,2026-02-01
        cryostat,truck,2026-02-01,2026-02-05
        cryostat,tunnel,2026-02-05,

        """,
    )
    expect run_command("lab --factor 8") == CommandResult {
      stdout: printed,
      stderr: "cooling: warning: rates.csv has no final line ending, so it may have been cut short\n",
    }
  })
}

// This reaches the line ending, and the last cell or two.
type BytesLost = Int where 0 <= it <= 3

test "each table that's read and ends mid-line is named, unless the run is refused" (
  lost: [BytesLost; 5],
  is_planning: Bool,
) with scenarios {
  with_example(() => {
    command = "lab --factor 8" + if is_planning { " --plan 2026-11-20" } else { "" }
    var warnings = "", cut = List<Text>()
    for i, whole in [places, rates, parts, stays, routes] {
      cut.push(whole[..whole.size - lost[i]])
      if lost[i] > 0 and (is_planning or Table.all[i] is not :routes) {
        warnings += "cooling: warning: {Table.all[i].file} has no final line ending, so it may have been cut short\n"
      }
    }

    for i, source in Table.all { write_file("lab/{source.file}", cut[i]) }
    actual = run_command(command)
    for i, source in Table.all { write_file("lab/{source.file}", cut[i] + "\n") }
    ended = run_command(command)
    expect actual
      == if ended.exit_code == 0 { CommandResult { ..ended, stderr: warnings } } else { ended }
  })
}

test "a table that ends with CR LF brings no warning" with scenarios {
  with_example(() => {
    write_file("lab/rates.csv", rates.replace("\n", "\r\n"))
    expect run_command("lab --factor 8") == CommandResult { stdout: example_report }
  })
}

test "a wrong option or a missing file exits with 2" with scenarios {
  with_example(() => {
    expect run_command(each("lab", "lab --factor -1", "lab --factor 0.0001")).exit_code == 2
    expect run_command("x --factor 8") == CommandResult {
      exit_code: 2,
      stderr: "cooling: \"x/places.csv\": no such file or folder\n",
    }
  })
}

test "a reader that goes away ends the tool with 141" with scenarios {
  with_example(() => {
    process = start_command("lab --factor 8")
    process.close_output()
    expect process.wait_for_exit(1m) == 141
  })
}

test "a plan doesn't need the needed_on column" with scenarios {
  with_example(() => {
    _ = run_with(copper_rates, ["can,copper,20"], ["can,tunnel,2026-03-01,"])
    expect run_command("lab --factor 8 --plan 2026-11-20").stdout
      .ends_with("\nThe plan has 0 of 0 needed parts in time.\n")
  })
}

test "a mistyped needed_on heading is refused, but only by a plan" with scenarios {
  with_example(() => {
    write_file("lab/parts.csv", parts.replace("needed_on", "Needed on"))
    expect run_command("lab --factor 8") == CommandResult { stdout: example_report }
    expect run_command("lab --factor 8 --plan 2026-11-20") == CommandResult {
      exit_code: 1,
      stderr: "cooling: parts.csv, line 1: Needed on: this heading has to be spelled needed_on\n",
    }
  })
}

test "routes that can't be read don't pass for no routes, or stop a report" with scenarios {
  with_example(() => {
    write_file("lab/routes.csv", [u8(0xff)])
    expect run_command("lab --factor 8") == CommandResult { stdout: example_report }
    expect run_command("lab --factor 8 --plan 2026-11-20")
      is CommandResult { exit_code: 2, stdout: "", .. }
  })
}

test "a wrong date for the plan exits with 2" with scenarios {
  with_example(() => {
    date = each(
      "",
      "soon",
      "2026-02-29",
      "2026-11-20T00:00",
      "2026-11-20T0:00:00",
      "2026-1-2",
      "10000-01-01",
    )
    expect run_command("lab --factor 8 --plan {date}")
      is CommandResult { exit_code: 2, stdout: "", .. }
  })
}

// Nearly any other byte gets the tables refused, so it's the digits that reach the calculation.
type Damage = truncate | byte(u8) | digit(u8)

test "damaged tables are refused or reported on" (source: Table, position: u16, damage: Damage) {
  set_time_limit(120s)
  var texts = Tables { places, rates, parts, stays }, legs = copy routes
  edit text = match source {
    :places => texts.places
    :rates => texts.rates
    :parts => texts.parts
    :stays => texts.stays
    :routes => legs
  }

  var bytes = copy text.bytes
  index = Int(position) % bytes.size
  match damage {
    :truncate => bytes.truncate(index)
    :byte(byte) => bytes[index] = byte
    :digit(n) => bytes[bytes[..index].find_last_where(b => b.is_digit()) else index] = '0' + n % 10
  }

  text = bytes.utf8_lossy()
  texts.routes = legs

  accepted = texts.read_parts() catch _ { return }
  expect report.text(accepted.map(part => Comparison.of(part, 8))).ends_with("over the limit.\n")
  ways = texts.read_routes() catch _ { return }
  needed = texts.read_needed_days() catch _ { return }
  shipping_starts = 20_777  // 2026-11-20
  plans =
    List.filled_by(accepted.size, i => PartPlan.of(accepted[i], needed[i], ways, shipping_starts))
  expect report.plan_text(plans).ends_with(" in time.\n")
}

// Multiplies the numbers in one column by 2 to this power.
fn scaled(table_text: Str, column: Int, power: Int) -> Text {
  rows = table_text.lines().map(line => {
    var cells: List<Text> = line.split(',').map(cell => "{cell}")
    number = cells[column].to_float() else return "{line}\n"  // It's the heading.
    cells[column] = "{number.ldexp(power)}"
    cells.join(",") + "\n"
  })

  rows.join("")
}

// These reach from the smallest float to beyond the largest rate.
type Power = Int where -1074 <= it <= 340

test "scaling the rates and the limits together doesn't change the report" (power: Power) {
  texts = Tables { places, rates: scaled(rates, 3, power), parts: scaled(parts, 2, power), stays }
  accepted = texts.read_parts() catch _ {
    expect power.abs() > 300
    return
  }

  expect report.text(accepted.map(part => Comparison.of(part, 8))) == example_report
}

test "each percentage is a number, however far the activity is over the limit" (power: Power) {
  texts = Tables {
    places: "place,underground,flux\nshop,no,{each("1", "1e100")}\ntunnel,yes,0\n",
    rates: "material,isotope,half_life_days,atoms_per_kg_day\ntin,x,1,{each("1", "1e100")}\n",
    parts: "part,material,limit_uBq_per_kg\ncan,tin,{1.0.ldexp(power)}\n",
    stays: "part,place,from,to\ncan,shop,2026-01-01,2026-02-01\ncan,tunnel,2026-02-01,\n",
  }

  accepted = texts.read_parts() catch _ {
    expect power < -300
    return
  }

  for word in report.text(accepted.map(part => Comparison.of(part, 0))).words() {
    if word.strip_suffix("%") is some(digits) { expect digits.bytes.all(byte => byte.is_digit()) }
  }
}
