// Reads the laboratory's CSV tables, and checks them against each other.
part tables/rows, tables/logs, tables/joining, tables/planning, rules/tables, proofs/joining

import csv
import ./activity { HalfLife, Isotope, Rate }
import ./calendar { Day, Second, seconds_per_hour, time_text }
import ./csv_rows { read_rows }
import ./history { Flux, History, Place, Stay }
import ./readiness { Limit }
import ./route { Route }
import ./table_files { Location, Problem, TableTexts }

pub data Part { name: Text, limit: Limit, isotopes: List<Isotope>, history: History }

// Returns the parts in the order that they're listed, or fails with the first problem.
pub fn read_parts(texts: TableTexts) -> List<Part> {
  // Each part has its own limit, all the isotopes of its material, and all its stays and no others.
  claim if succeeds {
    read_rows<PlaceRow>(:places, texts.places) returns place_rows
      and index_places(place_rows) returns places
      and read_rows<RateRow>(:rates, texts.rates) returns rate_rows
      and read_rows<StayRow>(:stays, texts.stays) returns stay_rows
      and read_rows<PartRow>(:parts, texts.parts, ["clean_at"]) returns part_rows
      and result.size == part_rows.size
      and every i, part in result {
        row = part_rows[i].1
        part.name == row.part
          and identical(part.limit, row.limit)
          and identical(part.isotopes, isotopes_of(rate_rows, row.material))
          and part.history.is_made_from(stays_of(stay_rows, places, row.part))
      }
  }

  // No rate or stay goes uncounted, as one would if its name were misspelled.
  claim if succeeds {
    read_rows<RateRow>(:rates, texts.rates) returns rate_rows
      and read_rows<StayRow>(:stays, texts.stays) returns stay_rows
      and read_rows<PartRow>(:parts, texts.parts, ["clean_at"]) returns part_rows
      and (every (_, rate) in rate_rows {
        any (_, row) in part_rows { row.material == rate.material }
      })
      and every (_, stay) in stay_rows {
        any (_, row) in part_rows { row.part == stay.part }
      }
  }

  // No part counts an isotope twice, in whatever case its name is written.
  claim if succeeds {
    every part in result {
      part.isotopes.all_distinct(isotope => isotope.name.lower_ascii())
    }
  }

  // An accepted history begins at its part's clean_at, where one is given.
  claim if succeeds {
    read_rows<PartRow>(:parts, texts.parts, ["clean_at"]) returns part_rows
      and every i, part in result {
        if part_rows[i].1.clean_at is some(cell) {
          calendar.read_second(cell) == part.history.trips[0].from
        }
      }
  }

  // Rows that can be decoded are accepted exactly when they fit together, and none is left over.
  claim if read_rows<PlaceRow>(:places, texts.places) returns place_rows
      and index_places(place_rows) returns places
      and read_rows<RateRow>(:rates, texts.rates) returns rate_rows
      and read_rows<StayRow>(:stays, texts.stays) returns stay_rows
      and read_rows<PartRow>(:parts, texts.parts, ["clean_at"]) returns part_rows {
    succeeds
      == (fit_together(places, rate_rows, stay_rows, part_rows)
        and uses_every_rate(part_rows, rate_rows))
  }

  places = index_places(read_rows<PlaceRow>(:places, texts.places))
  rate_rows = read_rows<RateRow>(:rates, texts.rates)
  materials = group_rates(rate_rows)
  stays = group_stays(read_rows<StayRow>(:stays, texts.stays), places)
  part_rows = read_rows<PartRow>(:parts, texts.parts, ["clean_at"])
  spec stay_rows = read_rows<StayRow>(:stays, texts.stays) catch _ { [] }
  proof joining_decides(places, rate_rows, stay_rows, part_rows, materials, stays)
  parts = join_parts(part_rows, materials, stays)
  check_rates_are_used(part_rows, rate_rows)
  parts
}
