// Turns a CSV file's text into typed rows, each with its line. It knows nothing of what they mean.
import csv
import unicode
import ./table_files { Location, Problem, TableFile }

// CSV lets a quoted cell run on, so a ditto mark would swallow the rows down to the next one. This
// ends the text at the first line break inside quotes. The reader then refuses that quote as
// unclosed, on the line where it opens, whatever the later lines hold.
fn up_to_quoted_line_break(text: Str) -> Str {
  var is_quoted = false
  for at, byte in text.bytes {
    if byte == '"' { is_quoted = not is_quoted }
    if is_quoted and byte is '\n' | '\r' { return text[..at] }
  }

  text
}

fn letters_and_digits(heading: Str) -> Text {
  unicode.split_where(heading, c => not (unicode.is_letter(c) or unicode.is_digit(c))).join("")
}

// If an optional column's heading is mistyped, the table would pass as one that leaves it out.
fn check_headings(location: Location, headings: [Text], optional_columns: [Str]) {
  for heading in headings {
    for column in optional_columns {
      if heading != column
          and unicode.equals_no_case(letters_and_digits(heading), letters_and_digits(column)) {
        fail location.problem("{heading}: this heading has to be spelled {column}")
      }
    }
  }
}

// Fails with the first problem. Each of T's columns has to be there, apart from the optional ones.
pub fn read_rows<T: csv.Csv + Owned>(
  source: TableFile,
  text: Str,
  optional_columns: [Str] = [],
) -> List<(Location, T)> {
  var rows = List<(Location, T)>()
  {
    var reader = csv.named_reader(up_to_quoted_line_break(text), ',')
    reader.rename_columns(name => name.trim())
    check_headings(Location { source, line: reader.line }, reader.names, optional_columns)
    while reader.next() {
      // A spreadsheet saves a blank row as a line of commas.
      if reader.row.all(cell => cell.is_blank()) { continue }
      row = reader.decode<T>(csv.RecordOptions {
        allow_missing: optional_columns,
        trim_cells: true,
      })

      rows.push((Location { source, line: reader.line }, row))
    }
  } catch e {
    fail match e {
      Problem(problem) => problem
      csv.ParseError { line, kind: :unclosed_quote } => Location { source, line }.problem(
        "a quote isn't closed on this line, and a cell can't run over several lines"
      )
      csv.ParseError(error) =>
        Location { source, line: error.line }.problem("{error.kind.message()}")
      csv.RecordError(error) =>
        Location { source, line: error.line }.problem("{error.column}: {error.message}")
    }
  }

  if rows.is_empty() {
    fail Location { source, line: 1 }.problem("the table has no rows")
  }

  rows
}
