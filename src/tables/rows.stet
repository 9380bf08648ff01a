// The rows of places.csv, rates.csv, parts.csv and stays.csv, each table by itself.
part of tables

type Name = Text where not it.is_empty(), "can't be blank"

data PlaceRow { place: Name, underground: Bool, flux: Flux }
data RateRow { material: Name, isotope: Name, half_life_days: HalfLife, atoms_per_kg_day: Rate }
data StayRow { part: Name, place: Name, from: Text, to: Text? }

data PartRow {
  part: Name,
  material: Name,

  // Under this, an activity divided by the limit could overflow, and the amounts that decide the
  // cause could run out of digits.
  limit: F64 where 1e-100 <= it and it.is_finite(), "must be a number that's at least 1e-100",
  clean_at: Text?,
}

PlaceRow is csv.Csv
RateRow is csv.Csv
PartRow is csv.Csv { limit as "limit_uBq_per_kg" }
StayRow is csv.Csv

fn index_places(rows: [(Location, PlaceRow)]) -> Map<Text, Place> {
  claim succeeds == rows.all_distinct(((_, row)) => row.place)
  claim if succeeds {
    every name: Text { identical(result.get(name), place_named(rows, name)) }
  }

  var places = Map<Text, Place>()
  for (location, row) in rows {
    if places.has(row.place) { fail location.problem("{row.place} is listed twice") }
    places[row.place] = Place { name: row.place, is_underground: row.underground, flux: row.flux }
  }

  places
}

// The isotopes of each material.
type Materials = Map<Text, List<Isotope>>

spec fn has_every_rate(materials: Materials, rows: [(Location, RateRow)]) -> Bool {
  every material: Text {
    if materials.get(material) is some(isotopes) {
      isotopes.size > 0 and identical(isotopes, isotopes_of(rows, material))
    } else {
      isotopes_of(rows, material).size == 0
    }
  }
}

fn group_rates(rows: [(Location, RateRow)]) -> Materials {
  claim succeeds == rows.all_distinct(((_, row)) => (row.material, row.isotope.lower_ascii()))
  claim if succeeds { has_every_rate(result, rows) }
  claim if succeeds {
    every _, isotopes in result { isotopes.all_distinct(isotope => isotope.name.lower_ascii()) }
  }

  var materials = Materials()
  for (location, row) in rows {
    edit isotopes = materials.get_or_insert(row.material, [])
    if isotopes.any(isotope => isotope.name.lower_ascii() == row.isotope.lower_ascii()) {
      fail location.problem("{row.isotope} is listed twice for {row.material}")
    }

    isotopes.push(Isotope {
      name: row.isotope,
      half_life: row.half_life_days,
      rate: row.atoms_per_kg_day,
    })
  }

  materials
}

fn read_time_cell(location: Location, column: Str, cell: Str) -> TimeUpToLastDay {
  calendar.read_time(cell)
    else fail location.problem("{column}: expected a time such as 2026-03-01 or 2026-03-01 14:30")
}

StayRow is TimedRow {
  Key = Text
  fn key(self) -> Text { @part }
  spec fn meaning(self, places: Map<Text, Place>) -> Stay? { stay_of(self, places) }

  fn read(self, location: Location, places: Map<Text, Place>) -> Stay {
    place = places.get(@place) else fail location.problem("{@place} isn't in places.csv")
    from = read_time_cell(location, "from", @from)
    to = if @to is some(cell) { some(read_time_cell(location, "to", cell)) } else { none }
    Stay { place, from, to }
  }

  noun = "stay"

  fn gap_text(from: TimeUpToLastDay, to: TimeUpToLastDay) -> Text {
    "no stay covers {time_text(from)} to {time_text(to)}"
  }

  fn nothing_after_text(end: TimeUpToLastDay) -> Text {
    "no stay covers the time after {time_text(end)} (leave `to` blank where the part is now)"
  }
}
