import random
import ./samples { Journey, Site }
import ./table_files { TableFile }

fn sample() -> TableTexts {
  TableTexts {
    places: "place,underground,flux\nshop,no,1\ntunnel,yes,1e-6\n",
    rates: "material,isotope,half_life_days,atoms_per_kg_day\ncopper,Co-60,1925,30\n",
    parts: "part,material,limit_uBq_per_kg\ncan,copper,2.5\n",
    stays: "part,place,from,to\ncan,shop,1970-01-01,1970-01-11\ncan,tunnel,1970-01-11,\n",
  }
}

fn with_row(source: TableFile, row: Str) -> TableTexts {
  var tables = sample()
  match source {
    :places => tables.places += row
    :rates => tables.rates += row
    :parts => tables.parts += row
    :stays => tables.stays += row
    :routes => tables.routes = "origin,route,place,from_hour,to_hour\n{row}"
  }

  tables
}

fn with_stays(rows: Str) -> TableTexts {
  TableTexts { ..sample(), stays: "part,place,from,to\n{rows}" }
}

fn complaint(tables: TableTexts) -> Text {
  _ = (read_parts(tables), read_needed_days(tables), read_routes(tables)) catch e {
    return "{e.location.source.file}:{e.location.line}: {e.message}"
  }

  "accepted"
}

test "the tables are joined into parts" {
  expect read_parts(sample()) is [can]
    and can.name == "can"
    and can.limit == 2.5
    and can.isotopes == [Isotope { name: "Co-60", half_life: 1925.0, rate: 30.0 }]
    and can.history.trips.map(trip => (trip.place.flux, trip.from)) == [(1.0, 0), (1e-6, 864_000)]
}

test "stays may be in any order, with spaces, blank rows and other columns" {
  stays = "note, part, place, from, to\r\n, can, tunnel, 1970-01-11, \r\n,,,,\r\nlathe,can,shop,1970-01-01,1970-01-11"
  expect read_parts(TableTexts { ..sample(), stays }) == read_parts(sample())
}

test "a flawed history is refused, with its line" {
  expect complaint(with_row(:stays, "can,shop,1970-01-05,1970-01-06"))
    == "stays.csv:4: can: the stay overlaps the one on line 2"
  expect complaint(with_row(:stays, "can,shop,1969-12-01,1969-12-31 12:00"))
    == "stays.csv:2: can: no stay covers 1969-12-31 12:00 to 1970-01-01"
  expect complaint(with_stays("can,shop,1970-01-02,1970-01-01"))
    == "stays.csv:2: can: the stay has to end after it starts"
  expect complaint(with_stays("can,shop,1970-01-01,1970-01-02"))
    == "stays.csv:2: can: no stay covers the time after 1970-01-02 (leave `to` blank where the part is now)"
}

test "two stays that start together are refused, whichever is listed first" {
  rows = each(
    "can,shop,1970-01-01,1970-01-02\ncan,tunnel,1970-01-01,",
    "can,tunnel,1970-01-01,\ncan,shop,1970-01-01,1970-01-02",
    "can,tunnel,1970-01-01,\ncan,tunnel,1970-01-01,",
  )
  expect complaint(with_stays(rows)) == "stays.csv:3: can: the stay overlaps the one on line 2"
}

fn with_clean_at(cell: Str) -> TableTexts {
  TableTexts {
    ..with_stays("can,tunnel,1970-01-11,\ncan,shop,1970-01-01 08:30,1970-01-11"),
    parts: "clean_at,part,material,limit_uBq_per_kg\n{cell},can,copper,2.5",
  }
}

test "clean_at is compared with the earliest stay, wherever that's listed" {
  expect complaint(with_clean_at(each("1970-01-01 08:30", " 1970-01-01T08:30 ", " "))) == "accepted"
  wrong = each("1970-01-01", "1970-01-01 08:29", "1970-01-01 08:31", "1970-01-11")
  expect complaint(with_clean_at(wrong))
    == "parts.csv:2: can: clean_at is {wrong}, but its earliest stay begins at 1970-01-01 08:30"
}

test "stays and clean_at have to meet to the second" {
  expect complaint(with_clean_at("1970-01-01 8:30:00")) == "accepted"
  wrong = "1970-01-01 08:30:" + each("01", "20", "59")
  expect complaint(with_clean_at(wrong))
    == "parts.csv:2: can: clean_at is {wrong}, but its earliest stay begins at 1970-01-01 08:30"

  rows = "can,shop,1970-01-01,1970-01-11 0:00:20\ncan,tunnel,1970-01-11T00:00:"
  expect complaint(with_stays(rows + "20,")) == "accepted"
  expect complaint(with_stays(rows + "00,"))
    == "stays.csv:3: can: the stay overlaps the one on line 2"
  expect complaint(with_stays(rows + "59,"))
    == "stays.csv:3: can: no stay covers 1970-01-11 00:00:20 to 1970-01-11 00:00:59"
}

test "a gap or an overlap of one second is refused" {
  expect complaint(
    with_stays("can,shop,1970-01-01,1970-01-02 9:05:59\ncan,tunnel,1970-01-02 9:06,")
  ) == "stays.csv:3: can: no stay covers 1970-01-02 09:05:59 to 1970-01-02 09:06"
  expect complaint(
    with_stays("can,shop,1970-01-01,1970-01-02 9:06\ncan,tunnel,1970-01-02 9:05:59,")
  ) == "stays.csv:3: can: the stay overlaps the one on line 2"
}

test "a stay within one minute is like any other" {
  rows = "can,shop,1970-01-01 0:01:10,1970-01-01 0:01:50\ncan,tunnel,1970-01-01 0:01:50,"
  expect read_parts(with_stays(rows))[0].history.trips.map(trip => trip.from) == [70, 110]
}

test "a name that another table lacks is refused" {
  expect complaint(with_row(:stays, "can,moon,1971-01-01,"))
    == "stays.csv:4: moon isn't in places.csv"
  expect complaint(with_row(:stays, "Can,shop,1969-01-01,1970-01-01"))
    == "stays.csv:4: Can isn't in parts.csv"
  expect complaint(with_row(:rates, "coper,Co-58,71,70"))
    .starts_with("rates.csv:3: coper isn't in parts.csv")
  expect complaint(with_row(:parts, "lid,tin,1")) == "parts.csv:3: tin isn't in rates.csv"
  expect complaint(with_row(:parts, "lid,copper,1")) == "parts.csv:3: lid isn't in stays.csv"
}

test "a place that no part has been to is allowed" {
  expect complaint(with_row(:places, "aircraft,no,100")) == "accepted"
}

test "a blank name is refused, and its row isn't skipped" {
  expect complaint(with_row(:places, " ,no,1")) == "places.csv:4: place: can't be blank"
  expect complaint(with_row(:rates, "copper,,1,1")) == "rates.csv:3: isotope: can't be blank"
  expect complaint(with_row(:parts, ",copper,1")) == "parts.csv:3: part: can't be blank"
  expect complaint(with_row(:stays, ",shop,1969-01-01,1970-01-01"))
    == "stays.csv:4: part: can't be blank"
}

test "a name that's listed twice is refused" {
  expect complaint(with_row(:places, "shop,yes,0")) == "places.csv:4: shop is listed twice"
  expect complaint(with_row(:parts, "can,copper,9")) == "parts.csv:3: can is listed twice"
  expect complaint(with_row(:rates, "copper,Co-60,1,1"))
    == "rates.csv:3: Co-60 is listed twice for copper"
}

test "an isotope's case is ignored only within one material, and only for A to Z" {
  again = each("co-60", "CO-60", "cO-60")
  expect complaint(with_row(:rates, "copper,Co-58,1,1\ncopper,{again},1,1"))
    == "rates.csv:4: {again} is listed twice for copper"

  var tables = with_row(:rates, "tin,CO-60,1,1\ntin,é,1,1\ntin,É,1,1")
  tables.parts += "lid,tin,1"
  tables.stays += "lid,tunnel,1970-01-01,"
  expect read_parts(tables)[1].isotopes.map(isotope => isotope.name) == ["CO-60", "é", "É"]
}

test "a cell that's out of range is refused, with its column" {
  bad = each("-1", "nan", "inf", "1e999", "", "lots")
  expect complaint(with_row(:places, "air,no,{bad}")).starts_with("places.csv:4: flux: ")
  expect complaint(with_row(:rates, "tin,x,1,{bad}")).starts_with("rates.csv:3: atoms_per_kg_day: ")
  expect complaint(with_row(:rates, "tin,x,{each(bad, "0")},1"))
    .starts_with("rates.csv:3: half_life_days: ")
  expect complaint(with_row(:parts, "lid,copper,{each(bad, "0")}"))
    .starts_with("parts.csv:3: limit_uBq_per_kg: ")
  expect complaint(with_row(:stays, "can,shop,{bad},")).starts_with("stays.csv:4: from: ")
}

// How one letter of a heading is typed, and what's typed before it.
data Keystroke { filler: Filler, is_capital: Bool }

table Filler     | text: Str {
  nothing        | ""
  space          | " "
  underscore     | "_"
  hyphen         | "-"
  no_break_space | "\u{a0}"
  en_dash        | "–"
}

test "an optional column is never ignored for its case or punctuation" (keys: [Keystroke; 8]) {
  column = each("clean_at", "needed_on")
  var heading = ""
  for i, letter in column.replace("_", "").bytes {
    typed = "{Char(letter)}"
    heading += keys[i].filler.text + if keys[i].is_capital { typed.upper_ascii() } else { typed }
  }

  heading += each("", "?")
  parts = "part,material,limit_uBq_per_kg,{heading}\ncan,copper,1,soon\n"
  expect complaint(TableTexts { ..sample(), parts }).starts_with(
    if heading.trim() == column {
      "parts.csv:2: {column}: expected a "
    } else {
      "parts.csv:1: {heading.trim()}: this heading has to be spelled {column}"
    }
  )
}

test "a mistyped heading is refused beside the right one too, with its own line" {
  parts = "\npart,material,limit_uBq_per_kg,clean_at,CleanAt\ncan,copper,1,,1969-01-01\n"
  expect complaint(TableTexts { ..sample(), parts })
    == "parts.csv:2: CleanAt: this heading has to be spelled clean_at"
}

test "a heading with other letters or digits is ignored, and so is one in another table" {
  heading = each("cleaned_at", "clean_at_2", "clean_até", "needed", "Part")
  parts = "part,material,limit_uBq_per_kg,{heading}\ncan,copper,1,soon\n"
  stays = "part,place,from,to,Clean_at,Needed on\ncan,tunnel,1970-01-01,,soon,soon\n"
  expect complaint(TableTexts { ..sample(), parts, stays }) == "accepted"
}

test "two columns with one name are refused" {
  stays = "part,place,from,to, to\ncan,tunnel,1970-01-01,,1971-01-01"
  expect complaint(TableTexts { ..sample(), stays })
    == "stays.csv:1: two columns have the same name"
}

test "a table that's empty, or lacks a column or a cell, is refused" {
  expect complaint(with_stays("")) == "stays.csv:1: the table has no rows"
  expect complaint(TableTexts { ..sample(), stays: "part,place,from\ncan,shop,1970-01-01" })
    == "stays.csv:2: to: there's no column with this name"
  expect complaint(with_stays("can,shop,1970-01-01"))
    == "stays.csv:2: a row has a different number of cells than the header"
}

test "a cell of several lines is refused in a blank row too, and after any earlier problem" {
  expect complaint(with_row(:places, "\n,\"\n\",\n"))
    .starts_with("places.csv:5: a quote isn't closed")
  expect complaint(with_row(:places, "air,no,lots\n\"a\nb\",no,1\n"))
    .starts_with("places.csv:4: flux: ")
}

// What people type in a column of their own.
table Remark | cell: Str    | ends_on_its_line: Bool {
  blank      | ""           | true
  plain      | "assay"      | true
  quoted     | `"a, b"`     | true
  inches     | `"5"" bolt"` | true
  ditto      | `"`          | false
  unclosed   | `"see below` | false
  with_lf    | "\"a\nb\""   | false
  with_cr_lf | "\"a\r\nb\"" | false
  with_cr    | "\"a\rb\""   | false
}

// A column with a remark for the heading, and for each of the rows.
data RemarkColumn { remarks: [Remark; 3], is_first: Bool, has_cr_lf: Bool }

fn RemarkColumn.added_to(self, text: Str) -> Text {
  var added = ""
  for i, line in text.lines() {
    cell = @remarks[i].cell
    added += if @is_first { "{cell},{line}" } else { "{line},{cell}" }
    added += if @has_cr_lf { "\r\n" } else { "\n" }
  }

  added
}

test "each line is a row, or its table is refused where a cell runs on" (column: RemarkColumn) {
  legs = "origin,route,place,from_hour,to_hour\nshop,road,shop,0,5\nshop,road,tunnel,5,\n"
  var plain = TableTexts { ..with_row(:rates, "copper,Co-57,272,45\n"), routes: legs }
  plain.parts += "lid,copper,1\n"
  plain.stays = "part,place,from,to\ncan,shop,1970-01-01,\nlid,tunnel,1970-01-01,\n"

  source = each(TableFile.all)
  remarked = match source {
    :places => TableTexts { ..plain, places: column.added_to(plain.places) }
    :rates => TableTexts { ..plain, rates: column.added_to(plain.rates) }
    :parts => TableTexts { ..plain, parts: column.added_to(plain.parts) }
    :stays => TableTexts { ..plain, stays: column.added_to(plain.stays) }
    :routes => TableTexts { ..plain, routes: column.added_to(legs) }
  }

  if column.remarks.find_where(remark => not remark.ends_on_its_line) is some(at) {
    expect complaint(remarked).starts_with("{source.file}:{at + 1}: a quote isn't closed")
  } else {
    expect read_parts(remarked) == read_parts(plain)
    expect read_routes(remarked) == read_routes(plain)
  }
}

// The proofs begin at decoded rows, so this checks that each line of the text becomes one.
test "each part gets its own stays from a shuffled table" (journeys: [Journey; 3], seed: u64) {
  var rows = List<Text>()
  for i, journey in journeys {
    for stay in journey.stays() {
      to = stay.to.map(time_text) else ""
      rows.push("p{i},{stay.place.name},{time_text(stay.from)},{to}\n")
    }
  }

  var rng = random.new(seed)
  rng.shuffle(edit rows)
  sites = Site.all.map(site => "{site.name},{site.is_underground},{site.flux}\n")
  parts = read_parts(TableTexts {
    ..with_stays(rows.join("")),
    places: "place,underground,flux\n" + sites.join(""),
    parts: "part,material,limit_uBq_per_kg\np0,copper,1\np1,copper,1\np2,copper,1\n",
  })

  expect parts.map(part => part.history) == journeys.map(journey => History.of(journey.stays()))
}

fn route_complaint(rows: Str) -> Text { complaint(with_row(:routes, rows)) }

test "legs may be in any order, and routes keep the order in which they're first listed" {
  var tables = with_row(:routes, """
    shop,road,tunnel,60,
    shed,road,tunnel,0,
    shop,lift,tunnel,0,100000
    shop,road,shed,24,60
    shop,lift,tunnel,100000,
    shop,road,shed,0,24
    """)
  tables.places += "shed,no,1"
  read = read_routes(tables).map(route => {
    legs = route.legs.trips.map(leg => "{leg.place.name} at {leg.from / 60}")
    "{route.name} from {route.origin}: {legs.join(", ")}"
  })

  expect read == [
    "road from shop: shed at 0, tunnel at 3600",
    "road from shed: tunnel at 0",
    "lift from shop: tunnel at 0",
  ]
  expect read_routes(sample()).is_empty()
}

test "a flawed route is refused, with its line" {
  expect route_complaint("shop,a,tunnel,12,\nshop,a,shop,0,11")
    == "routes.csv:2: a from shop: no leg covers hours 11 to 12"
  expect route_complaint("shop,a,shop,0,{each("12", "")}\nshop,a,tunnel,11,")
    == "routes.csv:3: a from shop: the leg overlaps the one on line 2"
  expect route_complaint("shop,a,shop,0,0\nshop,a,tunnel,0,")
    == "routes.csv:2: a from shop: the leg has to end after it starts"
  expect route_complaint("shop,a,tunnel,5,\nshop,a,shop,1,5")
    == "routes.csv:3: a from shop: the first leg has to start at hour 0"
  expect route_complaint("shop,a,tunnel,0,5")
    == "routes.csv:2: a from shop: the last leg has to have a blank to_hour"
  expect route_complaint("shop,a,shop,5,\nshop,a,tunnel,0,5")
    == "routes.csv:2: a from shop: the last leg has to be underground"
}

test "a route starts above ground, and has a name and listed places" {
  expect route_complaint("tunnel,a,tunnel,0,")
    == "routes.csv:2: tunnel is underground, so a route can't start there"
  expect route_complaint(each("moon,a,tunnel,0,", "shop,a,moon,0,"))
    == "routes.csv:2: moon isn't in places.csv"
  expect route_complaint("shop, ,tunnel,0,") == "routes.csv:2: route: can't be blank"
  expect route_complaint("") == "routes.csv:1: the table has no rows"
}

test "a leg's hours are whole, and from 0 to 100,000" {
  bad = each("-1", "100001", "1.5", "1e3", "\"1,000\"", "soon", "99999999999999999999")
  expect route_complaint("shop,a,tunnel,{each(bad, "")},").starts_with("routes.csv:2: from_hour: ")
  expect route_complaint("shop,a,tunnel,0,{bad}").starts_with("routes.csv:2: to_hour: ")
}
