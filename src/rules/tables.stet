// The rules that read_parts claims, and what each table's rows mean. These go by plain searches,
// where the code builds Maps.
part of tables

spec data Rows {
  places: Map<Text, Place>,
  rates: List<(Location, RateRow)>,
  stays: List<(Location, StayRow)>,
  parts: List<(Location, PartRow)>,
}

// The proofs begin here. This is none if a row can't be decoded, or a place is listed twice.
spec fn decoded_rows(texts: TableTexts) -> Rows? {
  some(Rows {
    places: index_places(read_rows<PlaceRow>(:places, texts.places)),
    rates: read_rows<RateRow>(:rates, texts.rates),
    stays: read_rows<StayRow>(:stays, texts.stays),
    parts: read_rows<PartRow>(:parts, texts.parts, ["clean_at"]),
  }) catch _ {
    none
  }
}

// Each part has its own limit, all the isotopes of its material, and all its stays and no others.
spec fn Rows.give_each_part_its_own(self, parts: [Part]) -> Bool {
  parts.size == @parts.size and every i, part in parts {
    row = @parts[i].1
    part.name == row.part
      and identical(part.limit, row.limit)
      and identical(part.isotopes, isotopes_of(@rates, row.material))
      and part.history.is_made_from(stays_of(@stays, @places, row.part))
  }
}

// No rate or stay goes uncounted, as one would if its name were misspelled.
spec fn Rows.are_all_counted(self) -> Bool {
  (every (_, rate) in @rates {
    any (_, row) in @parts { row.material == rate.material }
  })
    and every (_, stay) in @stays {
      any (_, row) in @parts { row.part == stay.part }
    }
}

// An accepted history begins at its part's clean_at, where one is given.
spec fn Rows.start_each_part_clean(self, parts: [Part]) -> Bool {
  parts.size == @parts.size and every i, part in parts {
    if @parts[i].1.clean_at is some(cell) { calendar.read_time(cell) == part.history.trips[0].from }
  }
}

// No part counts an isotope twice, in whatever case its name is written.
spec fn count_no_isotope_twice(parts: [Part]) -> Bool {
  every part in parts {
    part.isotopes.all_distinct(isotope => isotope.name.lower_ascii())
  }
}

spec fn place_named(rows: [(Location, PlaceRow)], name: Text) -> Place? {
  (_, row) = try rows.first_where(((_, each_row)) => each_row.place == name)
  Place { name: row.place, is_underground: row.underground, flux: row.flux }
}

spec fn isotopes_of(rows: [(Location, RateRow)], material: Text) -> [Isotope] {
  rows.filter(((_, row)) => row.material == material).map(((_, row)) => Isotope {
    name: row.isotope,
    half_life: row.half_life_days,
    rate: row.atoms_per_kg_day,
  })
}

// This is none if the row's place or one of its times can't be read.
spec fn stay_of(row: StayRow, places: Map<Text, Place>) -> Stay? {
  place = try places.get(row.place)
  from = try calendar.read_time(row.from)
  some(to) = row.to else return Stay { place, from, to: none }
  Stay { place, from, to: try calendar.read_time(to) }
}

spec fn stays_of(rows: [(Location, StayRow)], places: Map<Text, Place>, part: Text) -> [Stay] {
  rows.filter_map(((_, row)) => if row.part == part { stay_of(row, places) } else { none })
}

spec fn starts_clean(row: PartRow, stays: [Stay]) -> Bool {
  cell = row.clean_at else return true
  calendar.read_time(cell) is some(clean_at) and history.begin_at(stays, clean_at)
}

spec fn lists(rows: [(Location, PartRow)], part: Text) -> Bool {
  any (_, row) in rows { row.part == part }
}

spec fn fit_together(
  places: Map<Text, Place>,
  rates: [(Location, RateRow)],
  stays: [(Location, StayRow)],
  parts: [(Location, PartRow)],
) -> Bool {
  rates.all_distinct(((_, row)) => (row.material, row.isotope.lower_ascii()))
    and parts.all_distinct(((_, row)) => row.part)
    and (every (_, row) in stays { stay_of(row, places) is not none and lists(parts, row.part) })
    and every (_, row) in parts {
      isotopes_of(rates, row.material).size > 0
        and history.accounts_for_all_time(stays_of(stays, places, row.part))
        and starts_clean(row, stays_of(stays, places, row.part))
    }
}

spec fn uses_every_rate(parts: [(Location, PartRow)], rates: [(Location, RateRow)]) -> Bool {
  every (_, rate) in rates {
    any (_, row) in parts { row.material == rate.material }
  }
}

spec fn needed_day_of(row: NeedRow) -> Day? { calendar.read_day(try row.needed_on) }

// A leg is a stay that's timed from the departure. This is none if the row has a wrong place.
spec fn leg_of(row: LegRow, places: Map<Text, Place>) -> Stay? {
  if (try places.get(row.origin)).is_underground { return none }
  place = try places.get(row.place)
  some(to_hour) = row.to_hour else return Stay { place, from: row.from_hour * 3600, to: none }
  Stay { place, from: row.from_hour * 3600, to: to_hour * 3600 }
}

spec fn legs_of(rows: [(Location, LegRow)], places: Map<Text, Place>, key: (Text, Text)) -> [Stay] {
  rows.filter_map(((_, row)) => if (row.origin, row.route) == key {
    leg_of(row, places)
  } else {
    none
  })
}
