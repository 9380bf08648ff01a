// Reads the laboratory's four CSV tables, and checks them against each other.
import csv
import ./activity { HalfLife, Isotope, Rate }
import ./calendar { Minute, minute_text }
import ./history { Flux, History, Place, Stay }
import ./readiness { Limit }

// The text of each file.
pub data Tables { places: Text, rates: Text, parts: Text, stays: Text }

pub data Part { name: Text, limit: Limit, isotopes: List<Isotope>, history: History }

pub table Table | file: Str {
  places        | "places.csv"
  rates         | "rates.csv"
  parts         | "parts.csv"
  stays         | "stays.csv"
}

pub data Location { source: Table, line: Int }
pub data Problem { location: Location, message: Text }

fn Location.problem(self, message: Str) -> Problem { Problem { location: self, message } }

type Name = Text where not it.is_empty(), "can't be blank"

data PlaceRow { place: Name, underground: Bool, flux: Flux }
data RateRow { material: Name, isotope: Name, half_life_days: HalfLife, atoms_per_kg_day: Rate }
data PartRow { part: Name, material: Name, limit: Limit }
data StayRow { part: Name, place: Name, from: Text, to: Text? }

PlaceRow is csv.Csv
RateRow is csv.Csv
PartRow is csv.Csv { limit as "limit_uBq_per_kg" }
StayRow is csv.Csv

fn read_rows<T: csv.Csv + Owned>(source: Table, text: Str) -> List<(Location, T)> {
  var rows = List<(Location, T)>()
  {
    var reader = csv.named_reader(text, ',')
    reader.rename_columns(name => name.trim())
    while reader.next() {
      // A spreadsheet saves a blank row as a line of commas.
      if reader.row.all(cell => cell.is_blank()) { continue }
      row = reader.decode<T>(csv.RecordOptions { trim_cells: true })
      rows.push((Location { source, line: reader.line }, row))
    }
  } catch e {
    fail match e {
      csv.ParseError(error) =>
        Location { source, line: error.line }.problem("{error.kind.message()}")
      csv.RecordError(error) =>
        Location { source, line: error.line }.problem("{error.column}: {error.message}")
    }
  }

  if rows.is_empty() {
    fail Location { source, line: 1 }.problem("the table has no rows")
  }

  rows
}

fn read_places(text: Str) -> Map<Text, Place> {
  var places = Map<Text, Place>()
  for (location, row) in read_rows<PlaceRow>(:places, text) {
    if places.has(row.place) { fail location.problem("{row.place} is listed twice") }
    places[row.place] = Place { name: row.place, is_underground: row.underground, flux: row.flux }
  }

  places
}

// Returns the isotopes of each material.
fn read_rates(text: Str) -> Map<Text, List<Isotope>> {
  var materials = Map<Text, List<Isotope>>()
  for (location, row) in read_rows<RateRow>(:rates, text) {
    edit isotopes = materials.get_or_insert(row.material, [])
    if isotopes.any(isotope => isotope.name == row.isotope) {
      fail location.problem("{row.isotope} is listed twice for {row.material}")
    }

    isotopes.push(Isotope {
      name: row.isotope,
      half_life: row.half_life_days,
      rate: row.atoms_per_kg_day,
    })
  }

  materials
}

fn read_time(location: Location, column: Str, cell: Str) -> Minute {
  calendar.read_minute(cell)
    else fail location.problem("{column}: expected a time such as 2026-03-01 or 2026-03-01 14:30")
}

data LoggedStay { location: Location, stay: Stay }

// Returns the stays of each part.
fn read_stays(text: Str, places: Map<Text, Place>) -> Map<Text, List<LoggedStay>> {
  var stays = Map<Text, List<LoggedStay>>()
  for (location, row) in read_rows<StayRow>(:stays, text) {
    place = places.get(row.place) else fail location.problem("{row.place} isn't in places.csv")
    from = read_time(location, "from", row.from)
    to = if row.to is some(cell) { some(read_time(location, "to", cell)) } else { none }
    stays.get_or_insert(row.part, []).push(LoggedStay { location, stay: Stay { place, from, to } })
  }

  stays
}

fn history_of(part: Str, logged: [LoggedStay]) -> History {
  require logged.size > 0
  spec stays = logged.map(entry => entry.stay)
  claim succeeds == history.accounts_for_all_time(stays)
  claim if succeeds { result.is_made_from(stays) }

  in_order = logged.sorted_by(entry => entry.stay.from)
  proof permutation_map(in_order, logged, entry => entry.stay)
  proof history.sorting_decides(stays, in_order.map(entry => entry.stay))
  History.of(in_order.map(entry => entry.stay)) catch refusal {
    fail in_order[refusal.at].location.problem(match refusal.flaw {
      :ends_too_soon => "{part}: the stay has to end after it starts"
      :overlap =>
        "{part}: the stay overlaps the one on line {in_order[refusal.at - 1].location.line}"
      :gap(from, to) => "{part}: no stay covers {minute_text(from)} to {minute_text(to)}"
      :nothing_after(end) => "{part}: no stay covers the time after {minute_text(end)} (leave `to` blank where the part is now)"
    })
  }
}

// Returns the parts in the order that they're listed, or fails with the first problem.
pub fn Tables.read_parts(self) -> List<Part> {
  places = read_places(@places)
  materials = read_rates(@rates)
  stays = read_stays(@stays, places)

  var parts = Map<Text, Part>()
  for (location, row) in read_rows<PartRow>(:parts, @parts) {
    if parts.has(row.part) { fail location.problem("{row.part} is listed twice") }
    isotopes =
      materials.get(row.material) else fail location.problem("{row.material} isn't in rates.csv")
    logged = stays.get(row.part) else fail location.problem("{row.part} isn't in stays.csv")
    parts[row.part] = Part {
      name: row.part,
      limit: row.limit,
      isotopes,
      history: history_of(row.part, logged),
    }
  }

  // If a part's name is misspelled on its first stay, the rest would pass as a whole history.
  for name, logged in stays {
    if not parts.has(name) { fail logged[0].location.problem("{name} isn't in parts.csv") }
  }

  parts.values()
}
