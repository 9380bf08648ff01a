// Reads the inputs that only a plan uses, so that a mistake in them can't stop the usual report.
part of tables

data NeedRow { needed_on: Text? }

NeedRow is csv.Csv

fn read_needed_day(location: Location, row: NeedRow) -> Day? {
  cell = try row.needed_on
  calendar.read_day(cell)
    else fail location.problem("needed_on: expected a date such as 2026-03-01, with no time")
}

// The day on which each part is needed, if it has one, in the order that the parts are listed.
pub fn Tables.read_needed_days(self) -> List<Day?> {
  var days = List<Day?>()
  for (location, row) in read_rows<NeedRow>(:parts, @parts) {
    days.push(read_needed_day(location, row))
  }

  days
}
