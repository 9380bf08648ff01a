// The tests here call output_for directly, which is quick enough for many generated tables. Those
// that run the real main are in command/, with a file for each topic.
import server/scenarios
import ./command/lab {
  example, example_parts, example_places, example_rates, example_report, example_routes,
  example_stays, lab_of, lab_with, rates_of,
}

// Only this file can name main, so the tests in command/ start it from here.
pub fn with_main(files: [(Str, [u8])], scene: fn()) {
  scenarios.run(main, autostart: false, files: files, scene)
}

// Nearly any other byte gets the tables refused, so it's the digits that reach the calculation.
type Damage = truncate | byte(u8) | digit(u8)

fn damaged(text: Str, position: u16, damage: Damage) -> Text {
  var bytes = copy text.bytes
  index = Int(position) % bytes.size
  match damage {
    :truncate => bytes.truncate(index)
    :byte(byte) => bytes[index] = byte
    :digit(n) => bytes[bytes[..index].find_last_where(b => b.is_digit()) else index] = '0' + n % 10
  }

  bytes.utf8_lossy()
}

test "damaged tables are refused or reported on" (
  source: TableFile,
  position: u16,
  damage: Damage,
) {
  set_time_limit(120s)
  var texts: List<Text> = [
    example_places,
    example_rates,
    example_parts,
    example_stays,
    example_routes,
  ]
  texts[Int(source)] = damaged(texts[Int(source)], position, damage)

  // A plan refuses more than a report does, so each is tried.
  printed = output_for(lab_of(texts), 8, plan_from: none) catch _ { return }
  expect printed.ends_with("over the limit.\n")
  planned = output_for(lab_of(texts), 8, plan_from: time.Date.parse("2026-11-20")) catch _ {
    return
  }

  expect planned.ends_with(" in time.\n")
}

// Multiplies the numbers in one column by 2 to this power.
fn scaled(table_text: Str, column: Int, power: Int) -> Text {
  rows = table_text.lines().map(line => {
    var cells: List<Text> = line.split(',').map(cell => "{cell}")
    number = cells[column].to_float() else return "{line}\n"  // It's the heading.
    cells[column] = "{number.ldexp(power)}"
    cells.join(",") + "\n"
  })

  rows.join("")
}

// These reach from the smallest float to beyond the largest rate.
type Power = Int where -1074 <= it <= 340

test "scaling the rates and the limits together doesn't change the report" (power: Power) {
  (rates, parts) = (scaled(example_rates, 3, power), scaled(example_parts, 2, power))
  printed = output_for(TableTexts { ..example(), rates, parts }, 8, plan_from: none) catch _ {
    expect power.abs() > 300
    return
  }

  expect printed == example_report
}

test "each percentage is a number, however far the activity is over the limit" (power: Power) {
  var texts = lab_with(
    rates_of(["tin,x,1,{each("1", "1e100")}"]),
    ["can,tin,{1.0.ldexp(power)}"],
    ["can,shop,2026-01-01,2026-02-01", "can,tunnel,2026-02-01,"],
  )
  texts.places = "place,underground,flux\nshop,no,{each("1", "1e100")}\ntunnel,yes,0\n"
  printed = output_for(texts, 0, plan_from: none) catch _ {
    expect power < -300
    return
  }

  for word in printed.words() {
    if word.strip_suffix("%") is some(digits) { expect digits.bytes.all(byte => byte.is_digit()) }
  }
}
