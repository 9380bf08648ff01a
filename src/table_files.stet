// The files that hold the laboratory's tables, and where in them a problem is.

pub table TableFile | file: Str {
  places            | "places.csv"
  rates             | "rates.csv"
  parts             | "parts.csv"
  stays             | "stays.csv"
  routes            | "routes.csv"
}

// The text of each file. A folder needn't have routes.
pub data TableTexts { places: Text, rates: Text, parts: Text, stays: Text, routes: Text? = none }

// A last line with no ending may have lost the rest of its last cell, or the rows after it.
pub fn TableTexts.lacking_final_line_ending(self) -> List<TableFile> {
  TableFile.all.filter(source => match source {
    :places => not @places.ends_with("\n")
    :rates => not @rates.ends_with("\n")
    :parts => not @parts.ends_with("\n")
    :stays => not @stays.ends_with("\n")
    :routes => @routes is some(text) and not text.ends_with("\n")
  })
}

pub data Location { source: TableFile, line: Int }
pub data Problem { location: Location, message: Text }

pub fn Location.problem(self, message: Str) -> Problem { Problem { location: self, message } }
