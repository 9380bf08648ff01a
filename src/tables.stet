// Reads the laboratory's CSV tables, and checks them against each other.
part tables/logs, tables/planning, proofs/joining

import csv
import ./activity { HalfLife, Isotope, Rate }
import ./calendar { Day, Second, seconds_per_hour, time_text }
import ./csv_rows { read_rows }
import ./history { Flux, History, Place, Stay }
import ./readiness { Limit }
import ./route { Route }
import ./table_files { Location, Problem, TableTexts }

pub data Part { name: Text, limit: Limit, isotopes: List<Isotope>, history: History }

type Name = Text where not it.is_empty(), "can't be blank"

// Under this, an activity divided by the limit could overflow, and the amounts that decide the
// cause could run out of digits.
type ListedLimit = F64
  where 1e-100 <= it and it.is_finite(), "must be a number that's at least 1e-100"

data PlaceRow { place: Name, underground: Bool, flux: Flux }
data RateRow { material: Name, isotope: Name, half_life_days: HalfLife, atoms_per_kg_day: Rate }
data PartRow { part: Name, material: Name, limit: ListedLimit, clean_at: Text? }
data StayRow { part: Name, place: Name, from: Text, to: Text? }

PlaceRow is csv.Csv
RateRow is csv.Csv
PartRow is csv.Csv { limit as "limit_uBq_per_kg" }
StayRow is csv.Csv

// The spec functions say what the rows mean, by plain searches. The code builds Maps instead.
spec fn place_named(rows: [(Location, PlaceRow)], name: Text) -> Place? {
  (_, row) = try rows.first_where(((_, each_row)) => each_row.place == name)
  Place { name: row.place, is_underground: row.underground, flux: row.flux }
}

fn index_places(rows: [(Location, PlaceRow)]) -> Map<Text, Place> {
  claim succeeds == rows.all_distinct(((_, row)) => row.place)
  claim if succeeds {
    every name: Text { identical(result.get(name), place_named(rows, name)) }
  }

  var places = Map<Text, Place>()
  for (location, row) in rows {
    if places.has(row.place) { fail location.problem("{row.place} is listed twice") }
    places[row.place] = Place { name: row.place, is_underground: row.underground, flux: row.flux }
  }

  places
}

spec fn isotopes_of(rows: [(Location, RateRow)], material: Text) -> [Isotope] {
  rows.filter(((_, row)) => row.material == material).map(((_, row)) => Isotope {
    name: row.isotope,
    half_life: row.half_life_days,
    rate: row.atoms_per_kg_day,
  })
}

// The isotopes of each material.
type Materials = Map<Text, List<Isotope>>

spec fn has_every_rate(materials: Materials, rows: [(Location, RateRow)]) -> Bool {
  every material: Text {
    if materials.get(material) is some(isotopes) {
      isotopes.size > 0 and identical(isotopes, isotopes_of(rows, material))
    } else {
      isotopes_of(rows, material).size == 0
    }
  }
}

fn group_rates(rows: [(Location, RateRow)]) -> Materials {
  claim succeeds == rows.all_distinct(((_, row)) => (row.material, row.isotope.lower_ascii()))
  claim if succeeds { has_every_rate(result, rows) }
  claim if succeeds {
    every _, isotopes in result { isotopes.all_distinct(isotope => isotope.name.lower_ascii()) }
  }

  var materials = Materials()
  for (location, row) in rows {
    edit isotopes = materials.get_or_insert(row.material, [])
    if isotopes.any(isotope => isotope.name.lower_ascii() == row.isotope.lower_ascii()) {
      fail location.problem("{row.isotope} is listed twice for {row.material}")
    }

    isotopes.push(Isotope {
      name: row.isotope,
      half_life: row.half_life_days,
      rate: row.atoms_per_kg_day,
    })
  }

  materials
}

fn read_time(location: Location, column: Str, cell: Str) -> Second {
  calendar.read_second(cell)
    else fail location.problem("{column}: expected a time such as 2026-03-01 or 2026-03-01 14:30")
}

// This is none if the row's place or one of its times can't be read.
spec fn stay_of(row: StayRow, places: Map<Text, Place>) -> Stay? {
  place = try places.get(row.place)
  from = try calendar.read_second(row.from)
  some(to) = row.to else return Stay { place, from, to: none }
  Stay { place, from, to: try calendar.read_second(to) }
}

spec fn stays_of(rows: [(Location, StayRow)], places: Map<Text, Place>, part: Text) -> [Stay] {
  rows.filter_map(((_, row)) => if row.part == part { stay_of(row, places) } else { none })
}

StayRow is TimedRow {
  Key = Text
  fn key(self) -> Text { @part }
  spec fn meaning(self, places: Map<Text, Place>) -> Stay? { stay_of(self, places) }

  fn read(self, location: Location, places: Map<Text, Place>) -> Stay {
    place = places.get(@place) else fail location.problem("{@place} isn't in places.csv")
    from = read_time(location, "from", @from)
    to = if @to is some(cell) { some(read_time(location, "to", cell)) } else { none }
    Stay { place, from, to }
  }

  noun = "stay"

  fn gap_text(from: Second, to: Second) -> Text {
    "no stay covers {time_text(from)} to {time_text(to)}"
  }

  fn nothing_after_text(end: Second) -> Text {
    "no stay covers the time after {time_text(end)} (leave `to` blank where the part is now)"
  }
}

spec fn starts_clean(row: PartRow, stays: [Stay]) -> Bool {
  cell = row.clean_at else return true
  calendar.read_second(cell) is some(clean_at) and history.begin_at(stays, clean_at)
}

// If a history's first stays are lost, the rest would pass as all of it.
fn check_clean_start(location: Location, row: PartRow, start: Second) {
  cell = row.clean_at else return
  clean_at = read_time(location, "clean_at", cell)
  if start != clean_at {
    fail location.problem(
      "{row.part}: clean_at is {time_text(clean_at)}, but its earliest stay begins at {time_text(start)}"
    )
  }
}

spec fn can_join(row: PartRow, materials: Materials, stays: Logs<Text>) -> Bool {
  materials.has(row.material)
    and stays.get(row.part) is some(logged)
    and history.accounts_for_all_time(logged.map(entry => entry.stay))
    and starts_clean(row, logged.map(entry => entry.stay))
}

spec fn Part.is_joined_from(self, row: PartRow, materials: Materials, stays: Logs<Text>) -> Bool {
  @name == row.part
    and identical(@limit, row.limit)
    and identical(materials.get(row.material), @isotopes)
    and stays.get(row.part) is some(logged)
    and @history.is_made_from(logged.map(entry => entry.stay))
    and (row.clean_at is not some(cell) or calendar.read_second(cell) == @history.trips[0].from)
}

fn join_part(location: Location, row: PartRow, materials: Materials, stays: Logs<Text>) -> Part {
  claim succeeds == can_join(row, materials, stays)
  claim if succeeds { result.is_joined_from(row, materials, stays) }

  isotopes =
    materials.get(row.material) else fail location.problem("{row.material} isn't in rates.csv")
  logged = stays.get(row.part) else fail location.problem("{row.part} isn't in stays.csv")
  travels = history_of<StayRow>(row.part, logged)
  proof history.begins_with_the_earliest_stay(travels, logged.map(entry => entry.stay))
  check_clean_start(location, row, travels.trips[0].from)
  Part { name: row.part, limit: row.limit, isotopes, history: travels }
}

spec fn lists(rows: [(Location, PartRow)], part: Text) -> Bool {
  any (_, row) in rows { row.part == part }
}

spec fn can_join_all(rows: [(Location, PartRow)], materials: Materials, stays: Logs<Text>) -> Bool {
  rows.all_distinct(((_, row)) => row.part)
    and (every (_, row) in rows { can_join(row, materials, stays) })
    and every name, _ in stays { lists(rows, name) }
}

fn join_parts(rows: [(Location, PartRow)], materials: Materials, stays: Logs<Text>) -> List<Part> {
  claim succeeds == can_join_all(rows, materials, stays)
  claim if succeeds {
    result.size == rows.size
      and every i, part in result { part.is_joined_from(rows[i].1, materials, stays) }
  }

  var parts = List<Part>(), names = Set<Text>()
  for at, (location, row) in rows {
    invariant every name: Text { names.has(name) == lists(rows[..at], name) }
    invariant rows[..at].all_distinct(((_, done)) => done.part)
    invariant parts.size == at

    if names.has(row.part) { fail location.problem("{row.part} is listed twice") }
    names.add(row.part)
    parts.push(join_part(location, row, materials, stays))
  }

  // If a part's name is misspelled on its first stay, the rest would pass as a whole history.
  for name, logged in stays {
    if not names.has(name) { fail logged[0].location.problem("{name} isn't in parts.csv") }
  }

  parts
}

spec fn uses_every_rate(parts: [(Location, PartRow)], rates: [(Location, RateRow)]) -> Bool {
  every (_, rate) in rates {
    any (_, row) in parts { row.material == rate.material }
  }
}

// If a material is misspelled on one row, the rest would pass as all of its isotopes.
fn check_rates_are_used(parts: [(Location, PartRow)], rates: [(Location, RateRow)]) {
  claim succeeds == uses_every_rate(parts, rates)

  used = Set.of(parts.map(((_, row)) => row.material))
  for (location, rate) in rates {
    if not used.has(rate.material) {
      fail location.problem(
        "{rate.material} isn't in parts.csv (correct it, or remove its rows if no part is made of it)"
      )
    }
  }
}

// Returns the parts in the order that they're listed, or fails with the first problem.
pub fn read_parts(texts: TableTexts) -> List<Part> {
  // Each part has its own limit, all the isotopes of its material, and all its stays and no others.
  claim if succeeds {
    read_rows<PlaceRow>(:places, texts.places) returns place_rows
      and index_places(place_rows) returns places
      and read_rows<RateRow>(:rates, texts.rates) returns rate_rows
      and read_rows<StayRow>(:stays, texts.stays) returns stay_rows
      and read_rows<PartRow>(:parts, texts.parts, ["clean_at"]) returns part_rows
      and result.size == part_rows.size
      and every i, part in result {
        row = part_rows[i].1
        part.name == row.part
          and identical(part.limit, row.limit)
          and identical(part.isotopes, isotopes_of(rate_rows, row.material))
          and part.history.is_made_from(stays_of(stay_rows, places, row.part))
      }
  }

  // No rate or stay goes uncounted, as one would if its name were misspelled.
  claim if succeeds {
    read_rows<RateRow>(:rates, texts.rates) returns rate_rows
      and read_rows<StayRow>(:stays, texts.stays) returns stay_rows
      and read_rows<PartRow>(:parts, texts.parts, ["clean_at"]) returns part_rows
      and (every (_, rate) in rate_rows {
        any (_, row) in part_rows { row.material == rate.material }
      })
      and every (_, stay) in stay_rows {
        any (_, row) in part_rows { row.part == stay.part }
      }
  }

  // No part counts an isotope twice, in whatever case its name is written.
  claim if succeeds {
    every part in result {
      part.isotopes.all_distinct(isotope => isotope.name.lower_ascii())
    }
  }

  // An accepted history begins at its part's clean_at, where one is given.
  claim if succeeds {
    read_rows<PartRow>(:parts, texts.parts, ["clean_at"]) returns part_rows
      and every i, part in result {
        if part_rows[i].1.clean_at is some(cell) {
          calendar.read_second(cell) == part.history.trips[0].from
        }
      }
  }

  // Rows that can be decoded are accepted exactly when they fit together, and none is left over.
  claim if read_rows<PlaceRow>(:places, texts.places) returns place_rows
      and index_places(place_rows) returns places
      and read_rows<RateRow>(:rates, texts.rates) returns rate_rows
      and read_rows<StayRow>(:stays, texts.stays) returns stay_rows
      and read_rows<PartRow>(:parts, texts.parts, ["clean_at"]) returns part_rows {
    succeeds
      == (fit_together(places, rate_rows, stay_rows, part_rows)
        and uses_every_rate(part_rows, rate_rows))
  }

  places = index_places(read_rows<PlaceRow>(:places, texts.places))
  rate_rows = read_rows<RateRow>(:rates, texts.rates)
  materials = group_rates(rate_rows)
  stays = group_stays(read_rows<StayRow>(:stays, texts.stays), places)
  part_rows = read_rows<PartRow>(:parts, texts.parts, ["clean_at"])
  spec stay_rows = read_rows<StayRow>(:stays, texts.stays) catch _ { [] }
  proof joining_decides(places, rate_rows, stay_rows, part_rows, materials, stays)
  parts = join_parts(part_rows, materials, stays)
  check_rates_are_used(part_rows, rate_rows)
  parts
}

spec fn fit_together(
  places: Map<Text, Place>,
  rates: [(Location, RateRow)],
  stays: [(Location, StayRow)],
  parts: [(Location, PartRow)],
) -> Bool {
  rates.all_distinct(((_, row)) => (row.material, row.isotope.lower_ascii()))
    and parts.all_distinct(((_, row)) => row.part)
    and (every (_, row) in stays { stay_of(row, places) is not none and lists(parts, row.part) })
    and every (_, row) in parts {
      isotopes_of(rates, row.material).size > 0
        and history.accounts_for_all_time(stays_of(stays, places, row.part))
        and starts_clean(row, stays_of(stays, places, row.part))
    }
}
