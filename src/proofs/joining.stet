// Why joining the grouped rows succeeds just if the rows themselves fit together.
part of tables

proof fn joining_decides(
  places: Map<Text, Place>,
  rate_rows: [(Location, RateRow)],
  stay_rows: [(Location, StayRow)],
  part_rows: [(Location, PartRow)],
  materials: Materials,
  stays: Logs<Text>,
) {
  require rate_rows.all_distinct(((_, row)) => (row.material, row.isotope.lower_ascii()))
  require every (_, row) in stay_rows { stay_of(row, places) is not none }
  require has_every_rate(materials, rate_rows), has_every_stay(stays, stay_rows, places)
  claim can_join_all(part_rows, materials, stays)
    == fit_together(places, rate_rows, stay_rows, part_rows)

  prove every (_, row) in stay_rows { stays.has(row.part) }
}
