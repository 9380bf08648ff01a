// Reads the laboratory's CSV tables, and checks them against each other.
part tables/rows, tables/logs, tables/joining, tables/planning, rules/tables, proofs/joining

import csv
import ./activity { HalfLife, Isotope, Rate }
import ./calendar { Day, TimeUpToLastDay, seconds_per_hour, time_text }
import ./csv_rows { read_rows }
import ./history { Flux, History, Place, Stay }
import ./readiness { Limit }
import ./route { Route }
import ./table_files { Location, Problem, TableTexts }

pub data Part { name: Text, limit: Limit, isotopes: List<Isotope>, history: History }

// Returns the parts in the order that they're listed, or fails with the first problem.
pub fn read_parts(texts: TableTexts) -> List<Part> {
  spec decoded = decoded_rows(texts)
  claim if succeeds {
    decoded is some(rows) and rows.give_each_part_its_own(result)
  }

  claim if succeeds { decoded is some(rows) and rows.are_all_counted() }
  claim if succeeds { decoded is some(rows) and rows.start_each_part_clean(result) }
  claim if succeeds { count_no_isotope_twice(result) }

  // Rows that can be decoded are accepted exactly when they fit together, and none is left over.
  claim if decoded is some(rows) {
    succeeds
      == (fit_together(rows.places, rows.rates, rows.stays, rows.parts)
        and uses_every_rate(rows.parts, rows.rates))
  }

  places = index_places(read_rows<PlaceRow>(:places, texts.places))
  rate_rows = read_rows<RateRow>(:rates, texts.rates)
  materials = group_rates(rate_rows)
  stays = group_stays(read_rows<StayRow>(:stays, texts.stays), places)
  part_rows = read_rows<PartRow>(:parts, texts.parts, ["clean_at"])
  spec stay_rows = read_rows<StayRow>(:stays, texts.stays) catch _ { [] }
  proof joining_decides(places, rate_rows, stay_rows, part_rows, materials, stays)
  parts = join_parts(part_rows, materials, stays)
  check_rates_are_used(part_rows, rate_rows)
  parts
}
