// cooling FOLDER --factor N [--plan DATE]
//
// Exits with 1 if the tables are refused, with 2 for a wrong option or a file that can't be read,
// and with 3 if output was lost.
import cli
import io
import system
import time
import ./comparison { Comparison }
import ./old_rule
import ./plan { PartPlan }
import ./report
import ./table_files { TableFile, TableTexts }
import ./tables { Part }

// Calculates when each detector part is ready, and compares that with the days-above-ground rule.
data Options {
  folder: cli.File,         // holds places.csv, rates.csv, parts.csv, stays.csv and any routes.csv
  factor: old_rule.Factor,  // the old rule's days of waiting for each day above ground
  plan: time.Date?,         // also plan shipments, which can leave from this day on
}

Options is cli.Cli {
  folder as "FOLDER", factor as "--factor N", plan as "--plan DATE"
}

fn read_table(folder: Path, source: TableFile) -> Text { io.read_text("{folder}/{source.file}") }

fn read_any_routes(folder: Path) -> Text? {
  some(read_table(folder, :routes)) catch io.Error { reason: :missing, .. } { none }
}

fn read_tables(folder: Path, is_planning: Bool) -> TableTexts {
  TableTexts {
    places: read_table(folder, :places),
    rates: read_table(folder, :rates),
    parts: read_table(folder, :parts),
    stays: read_table(folder, :stays),
    routes: if is_planning { read_any_routes(folder) } else { none },
  }
}

// Prints the message on standard error, with any control characters escaped, and returns the code.
fn report_error(exit_code: u8, message: Str) -> u8 {
  io.report(exit_code, "cooling: {system.unquoted_line(message)}")
}

// The report, and then the plan if one is asked for.
fn output_for(texts: TableTexts, factor: old_rule.Factor, plan_from: time.Date?) -> Text {
  parts = tables.read_parts(texts)
  date = plan_from else return report_on(parts, factor)
  needed = tables.read_needed_days(texts)
  routes = tables.read_routes(texts)
  plans =
    List.filled_by(parts.size, i => PartPlan.of(parts[i], needed[i], routes, date.day_number()))
  report_on(parts, factor) + "\n" + report.plan_text(plans)
}

fn report_on(parts: [Part], factor: old_rule.Factor) -> Text {
  report.text(parts.map(part => Comparison.of(part, factor)))
}

fn main() -> u8 {
  options = cli.read<Options>("cooling") catch e { return cli.report(e) }
  texts = read_tables(options.folder.path(), is_planning: options.plan is not none) catch e {
    return report_error(2, "{e}")
  }

  output = output_for(texts, options.factor, options.plan) catch e {
    return report_error(1, "{e.location.source.file}, line {e.location.line}: {e.message}")
  }

  for source in texts.lacking_final_line_ending() {
    io.print_error(
      "cooling: warning: {source.file} has no final line ending, so it may have been cut short"
    )
  }

  io.with_stdout(print => print(output)) catch e {
    return report_error(3, "the output is incomplete: {e}")
  }

  0
}
