// What the tests in this folder share. They run the real main on a simulated machine, whose folder
// lab/ holds the tables.
import server/scenarios { CommandResult, run_command }
import /src/main { with_main }
import /src/table_files { TableTexts }

pub const example_places: Str = embed "../../example/places.csv"
pub const example_rates: Str = embed "../../example/rates.csv"
pub const example_parts: Str = embed "../../example/parts.csv"
pub const example_stays: Str = embed "../../example/stays.csv"
pub const example_routes: Str = embed "../../example/routes.csv"
pub const example_report: Str = embed "../../example/report.txt"
pub const example_plan: Str = embed "../../example/plan.txt"

pub const copper_rates = """
  material,isotope,half_life_days,atoms_per_kg_day
  copper,Co-60,1925.3,30
  copper,Co-58,70.86,70
  copper,Co-57,271.7,45
  copper,Mn-54,312.2,13

  """

pub const titanium_rates =
  "material,isotope,half_life_days,atoms_per_kg_day\ntitanium,Sc-46,83.79,270\n"

// The tables in example/, without its routes.
pub fn example() -> TableTexts {
  TableTexts {
    places: example_places,
    rates: example_rates,
    parts: example_parts,
    stays: example_stays,
  }
}

// Takes the text of each table, in the order of TableFile.all.
pub fn lab_of(texts: [Text]) -> TableTexts {
  TableTexts {
    places: texts[0],
    rates: texts[1],
    parts: texts[2],
    stays: texts[3],
    routes: texts[4],
  }
}

fn table_of(heading: Str, rows: [Str]) -> Text { "{heading}\n{rows.join("\n")}\n" }

pub fn rates_of(rows: [Str]) -> Text {
  table_of("material,isotope,half_life_days,atoms_per_kg_day", rows)
}

pub fn routes_of(legs: [Str]) -> Text { table_of("origin,route,place,from_hour,to_hour", legs) }

// The example's places, with these for the rest. `extra_column` heads a fourth cell in `parts`.
pub fn lab_with(rates: Str, parts: [Str], stays: [Str], extra_column: Str = "") -> TableTexts {
  extra_heading = if extra_column.is_empty() { "" } else { ",{extra_column}" }
  TableTexts {
    places: example_places,
    rates,
    parts: table_of("part,material,limit_uBq_per_kg{extra_heading}", parts),
    stays: table_of("part,place,from,to", stays),
  }
}

pub fn with_lab(lab: TableTexts, scene: fn()) {
  var files: List<(Str, [u8])> = [
    ("lab/places.csv", lab.places),
    ("lab/rates.csv", lab.rates),
    ("lab/parts.csv", lab.parts),
    ("lab/stays.csv", lab.stays),
  ]
  if lab.routes is some(text) { files.push(("lab/routes.csv", text)) }
  with_main(files, scene)
}

pub fn run(lab: TableTexts, arguments: Str = "lab --factor 8") -> CommandResult {
  var ended = CommandResult {}
  with_lab(lab, () => { ended = run_command(arguments) })
  ended
}

pub fn run_plan(lab: TableTexts, date: Str = "2026-11-20") -> CommandResult {
  run(lab, "lab --factor 8 --plan {date}")
}

pub fn success(stdout: Str) -> CommandResult { CommandResult { stdout } }

// A refused run prints no dates at all.
pub fn refusal(message: Str) -> CommandResult {
  CommandResult { exit_code: 1, stderr: "cooling: {message}\n" }
}

pub fn cut_short_warning(file: Str) -> Text {
  "cooling: warning: {file} has no final line ending, so it may have been cut short\n"
}
