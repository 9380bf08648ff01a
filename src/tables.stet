// Reads the laboratory's four CSV tables, and checks them against each other.
import csv
import ./activity { HalfLife, Isotope, Rate }
import ./calendar { Minute, minute_text }
import ./history { Flux, History, Place, Stay }
import ./readiness { Limit }

// The text of each file.
pub data Tables { places: Text, rates: Text, parts: Text, stays: Text }

pub data Part { name: Text, limit: Limit, isotopes: List<Isotope>, history: History }

pub table Table | file: Str {
  places        | "places.csv"
  rates         | "rates.csv"
  parts         | "parts.csv"
  stays         | "stays.csv"
}

pub data Location { source: Table, line: Int }
pub data Problem { location: Location, message: Text }

fn Location.problem(self, message: Str) -> Problem { Problem { location: self, message } }

type Name = Text where not it.is_empty(), "can't be blank"

data PlaceRow { place: Name, underground: Bool, flux: Flux }
data RateRow { material: Name, isotope: Name, half_life_days: HalfLife, atoms_per_kg_day: Rate }
data PartRow { part: Name, material: Name, limit: Limit }
data StayRow { part: Name, place: Name, from: Text, to: Text? }

PlaceRow is csv.Csv
RateRow is csv.Csv
PartRow is csv.Csv { limit as "limit_uBq_per_kg" }
StayRow is csv.Csv

fn read_rows<T: csv.Csv + Owned>(source: Table, text: Str) -> List<(Location, T)> {
  var rows = List<(Location, T)>()
  {
    var reader = csv.named_reader(text, ',')
    reader.rename_columns(name => name.trim())
    while reader.next() {
      // A spreadsheet saves a blank row as a line of commas.
      if reader.row.all(cell => cell.is_blank()) { continue }
      row = reader.decode<T>(csv.RecordOptions { trim_cells: true })
      rows.push((Location { source, line: reader.line }, row))
    }
  } catch e {
    fail match e {
      csv.ParseError(error) =>
        Location { source, line: error.line }.problem("{error.kind.message()}")
      csv.RecordError(error) =>
        Location { source, line: error.line }.problem("{error.column}: {error.message}")
    }
  }

  if rows.is_empty() {
    fail Location { source, line: 1 }.problem("the table has no rows")
  }

  rows
}

// The spec functions say what the rows mean, by plain searches. The code builds Maps instead.
spec fn place_named(rows: [(Location, PlaceRow)], name: Text) -> Place? {
  (_, row) = try rows.first_where(((_, each_row)) => each_row.place == name)
  Place { name: row.place, is_underground: row.underground, flux: row.flux }
}

fn index_places(rows: [(Location, PlaceRow)]) -> Map<Text, Place> {
  claim succeeds == rows.all_distinct(((_, row)) => row.place)
  claim if succeeds {
    every name: Text { identical(result.get(name), place_named(rows, name)) }
  }

  var places = Map<Text, Place>()
  for (location, row) in rows {
    if places.has(row.place) { fail location.problem("{row.place} is listed twice") }
    places[row.place] = Place { name: row.place, is_underground: row.underground, flux: row.flux }
  }

  places
}

spec fn isotopes_of(rows: [(Location, RateRow)], material: Text) -> [Isotope] {
  rows.filter(((_, row)) => row.material == material).map(((_, row)) => Isotope {
    name: row.isotope,
    half_life: row.half_life_days,
    rate: row.atoms_per_kg_day,
  })
}

// Returns the isotopes of each material.
fn group_rates(rows: [(Location, RateRow)]) -> Map<Text, List<Isotope>> {
  claim succeeds == rows.all_distinct(((_, row)) => (row.material, row.isotope))
  claim if succeeds {
    every material: Text {
      if result.get(material) is some(isotopes) {
        isotopes.size > 0 and identical(isotopes, isotopes_of(rows, material))
      } else {
        isotopes_of(rows, material).size == 0
      }
    }
  }

  var materials = Map<Text, List<Isotope>>()
  for (location, row) in rows {
    edit isotopes = materials.get_or_insert(row.material, [])
    if isotopes.any(isotope => isotope.name == row.isotope) {
      fail location.problem("{row.isotope} is listed twice for {row.material}")
    }

    isotopes.push(Isotope {
      name: row.isotope,
      half_life: row.half_life_days,
      rate: row.atoms_per_kg_day,
    })
  }

  materials
}

fn read_time(location: Location, column: Str, cell: Str) -> Minute {
  calendar.read_minute(cell)
    else fail location.problem("{column}: expected a time such as 2026-03-01 or 2026-03-01 14:30")
}

data LoggedStay { location: Location, stay: Stay }

// This is none if the row's place or one of its times can't be read.
spec fn stay_of(row: StayRow, places: Map<Text, Place>) -> Stay? {
  place = try places.get(row.place)
  from = try calendar.read_minute(row.from)
  some(to) = row.to else return Stay { place, from, to: none }
  Stay { place, from, to: try calendar.read_minute(to) }
}

spec fn stays_of(rows: [(Location, StayRow)], places: Map<Text, Place>, part: Text) -> [Stay] {
  rows.filter_map(((_, row)) => if row.part == part { stay_of(row, places) } else { none })
}

fn read_stay(location: Location, row: StayRow, places: Map<Text, Place>) -> Stay {
  claim succeeds == (stay_of(row, places) is not none)
  claim if succeeds { identical(stay_of(row, places), result) }

  place = places.get(row.place) else fail location.problem("{row.place} isn't in places.csv")
  from = read_time(location, "from", row.from)
  to = if row.to is some(cell) { some(read_time(location, "to", cell)) } else { none }
  Stay { place, from, to }
}

// Returns the stays of each part.
fn group_stays(
  rows: [(Location, StayRow)],
  places: Map<Text, Place>,
) -> Map<Text, List<LoggedStay>> {
  claim succeeds == every (_, row) in rows { stay_of(row, places) is not none }
  claim if succeeds {
    every part: Text {
      if result.get(part) is some(logged) {
        logged.size > 0 and identical(logged.map(entry => entry.stay), stays_of(rows, places, part))
      } else {
        stays_of(rows, places, part).size == 0
      }
    }
  }

  var stays = Map<Text, List<LoggedStay>>()
  for (location, row) in rows {
    stay = read_stay(location, row, places)
    stays.get_or_insert(row.part, []).push(LoggedStay { location, stay })
  }

  stays
}

fn history_of(part: Str, logged: [LoggedStay]) -> History {
  require logged.size > 0
  spec stays = logged.map(entry => entry.stay)
  claim succeeds == history.accounts_for_all_time(stays)
  claim if succeeds { result.is_made_from(stays) }

  in_order = logged.sorted_by(entry => entry.stay.from)
  proof permutation_map(in_order, logged, entry => entry.stay)
  proof history.sorting_decides(stays, in_order.map(entry => entry.stay))
  History.of(in_order.map(entry => entry.stay)) catch refusal {
    fail in_order[refusal.at].location.problem(match refusal.flaw {
      :ends_too_soon => "{part}: the stay has to end after it starts"
      :overlap =>
        "{part}: the stay overlaps the one on line {in_order[refusal.at - 1].location.line}"
      :gap(from, to) => "{part}: no stay covers {minute_text(from)} to {minute_text(to)}"
      :nothing_after(end) => "{part}: no stay covers the time after {minute_text(end)} (leave `to` blank where the part is now)"
    })
  }
}

// Returns the parts in the order that they're listed, or fails with the first problem.
pub fn Tables.read_parts(self) -> List<Part> {
  places = index_places(read_rows<PlaceRow>(:places, @places))
  materials = group_rates(read_rows<RateRow>(:rates, @rates))
  stays = group_stays(read_rows<StayRow>(:stays, @stays), places)

  var parts = Map<Text, Part>()
  for (location, row) in read_rows<PartRow>(:parts, @parts) {
    if parts.has(row.part) { fail location.problem("{row.part} is listed twice") }
    isotopes =
      materials.get(row.material) else fail location.problem("{row.material} isn't in rates.csv")
    logged = stays.get(row.part) else fail location.problem("{row.part} isn't in stays.csv")
    parts[row.part] = Part {
      name: row.part,
      limit: row.limit,
      isotopes,
      history: history_of(row.part, logged),
    }
  }

  // If a part's name is misspelled on its first stay, the rest would pass as a whole history.
  for name, logged in stays {
    if not parts.has(name) { fail logged[0].location.problem("{name} isn't in parts.csv") }
  }

  parts.values()
}
