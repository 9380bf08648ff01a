// Joins each row of parts.csv to its isotopes and its stays, and checks that no row is left over.
part of tables

// If a history's first stays are lost, the rest would pass as all of it.
fn check_clean_start(location: Location, row: PartRow, start: TimeUpToLastDay) {
  cell = row.clean_at else return
  clean_at = read_time_cell(location, "clean_at", cell)
  if start != clean_at {
    fail location.problem(
      "{row.part}: clean_at is {time_text(clean_at)}, but its earliest stay begins at {time_text(start)}"
    )
  }
}

spec fn can_join(row: PartRow, materials: Materials, stays: Logs<Text>) -> Bool {
  materials.has(row.material)
    and stays.get(row.part) is some(logged)
    and history.accounts_for_all_time(logged.map(entry => entry.stay))
    and starts_clean(row, logged.map(entry => entry.stay))
}

spec fn Part.is_joined_from(self, row: PartRow, materials: Materials, stays: Logs<Text>) -> Bool {
  @name == row.part
    and identical(@limit, row.limit)
    and identical(materials.get(row.material), @isotopes)
    and stays.get(row.part) is some(logged)
    and @history.is_made_from(logged.map(entry => entry.stay))
    and (row.clean_at is not some(cell) or calendar.read_time(cell) == @history.trips[0].from)
}

fn join_part(location: Location, row: PartRow, materials: Materials, stays: Logs<Text>) -> Part {
  claim succeeds == can_join(row, materials, stays)
  claim if succeeds { result.is_joined_from(row, materials, stays) }

  isotopes =
    materials.get(row.material) else fail location.problem("{row.material} isn't in rates.csv")
  logged = stays.get(row.part) else fail location.problem("{row.part} isn't in stays.csv")
  travels = history_of<StayRow>(row.part, logged)
  proof history.begins_with_the_earliest_stay(travels, logged.map(entry => entry.stay))
  check_clean_start(location, row, travels.trips[0].from)
  Part { name: row.part, limit: row.limit, isotopes, history: travels }
}

spec fn can_join_all(rows: [(Location, PartRow)], materials: Materials, stays: Logs<Text>) -> Bool {
  rows.all_distinct(((_, row)) => row.part)
    and (every (_, row) in rows { can_join(row, materials, stays) })
    and every name, _ in stays { lists(rows, name) }
}

fn join_parts(rows: [(Location, PartRow)], materials: Materials, stays: Logs<Text>) -> List<Part> {
  claim succeeds == can_join_all(rows, materials, stays)
  claim if succeeds {
    result.size == rows.size
      and every i, part in result { part.is_joined_from(rows[i].1, materials, stays) }
  }

  var parts = List<Part>(), names = Set<Text>()
  for at, (location, row) in rows {
    invariant every name: Text { names.has(name) == lists(rows[..at], name) }
    invariant rows[..at].all_distinct(((_, done)) => done.part)
    invariant parts.size == at

    if names.has(row.part) { fail location.problem("{row.part} is listed twice") }
    names.add(row.part)
    parts.push(join_part(location, row, materials, stays))
  }

  // If a part's name is misspelled on its first stay, the rest would pass as a whole history.
  for name, logged in stays {
    if not names.has(name) { fail logged[0].location.problem("{name} isn't in parts.csv") }
  }

  parts
}

// If a material is misspelled on one row, the rest would pass as all of its isotopes.
fn check_rates_are_used(parts: [(Location, PartRow)], rates: [(Location, RateRow)]) {
  claim succeeds == uses_every_rate(parts, rates)

  used = Set.of(parts.map(((_, row)) => row.material))
  for (location, rate) in rates {
    if not used.has(rate.material) {
      fail location.problem(
        "{rate.material} isn't in parts.csv (correct it, or remove its rows if no part is made of it)"
      )
    }
  }
}
