// These tests run the real main on a simulated machine, with the tables in example/.
import server/scenarios

const places: Str = embed "../example/places.csv"
const rates: Str = embed "../example/rates.csv"
const parts: Str = embed "../example/parts.csv"
const stays: Str = embed "../example/stays.csv"
const routes: Str = embed "../example/routes.csv"
const example_report: Str = embed "../example/report.txt"

// Only this file can name main, so the tests in command/ start it from here.
pub fn with_main(files: [(Str, [u8])], scene: fn()) {
  scenarios.run(main, autostart: false, files: files, scene)
}

// Nearly any other byte gets the tables refused, so it's the digits that reach the calculation.
type Damage = truncate | byte(u8) | digit(u8)

test "damaged tables are refused or reported on" (source: Table, position: u16, damage: Damage) {
  set_time_limit(120s)
  var texts = Tables { places, rates, parts, stays }, legs = copy routes
  edit text = match source {
    :places => texts.places
    :rates => texts.rates
    :parts => texts.parts
    :stays => texts.stays
    :routes => legs
  }

  var bytes = copy text.bytes
  index = Int(position) % bytes.size
  match damage {
    :truncate => bytes.truncate(index)
    :byte(byte) => bytes[index] = byte
    :digit(n) => bytes[bytes[..index].find_last_where(b => b.is_digit()) else index] = '0' + n % 10
  }

  text = bytes.utf8_lossy()
  texts.routes = legs

  accepted = texts.read_parts() catch _ { return }
  expect report.text(accepted.map(part => Comparison.of(part, 8))).ends_with("over the limit.\n")
  ways = texts.read_routes() catch _ { return }
  needed = texts.read_needed_days() catch _ { return }
  shipping_starts = 20_777  // 2026-11-20
  plans =
    List.filled_by(accepted.size, i => PartPlan.of(accepted[i], needed[i], ways, shipping_starts))
  expect report.plan_text(plans).ends_with(" in time.\n")
}

// Multiplies the numbers in one column by 2 to this power.
fn scaled(table_text: Str, column: Int, power: Int) -> Text {
  rows = table_text.lines().map(line => {
    var cells: List<Text> = line.split(',').map(cell => "{cell}")
    number = cells[column].to_float() else return "{line}\n"  // It's the heading.
    cells[column] = "{number.ldexp(power)}"
    cells.join(",") + "\n"
  })

  rows.join("")
}

// These reach from the smallest float to beyond the largest rate.
type Power = Int where -1074 <= it <= 340

test "scaling the rates and the limits together doesn't change the report" (power: Power) {
  texts = Tables { places, rates: scaled(rates, 3, power), parts: scaled(parts, 2, power), stays }
  accepted = texts.read_parts() catch _ {
    expect power.abs() > 300
    return
  }

  expect report.text(accepted.map(part => Comparison.of(part, 8))) == example_report
}

test "each percentage is a number, however far the activity is over the limit" (power: Power) {
  texts = Tables {
    places: "place,underground,flux\nshop,no,{each("1", "1e100")}\ntunnel,yes,0\n",
    rates: "material,isotope,half_life_days,atoms_per_kg_day\ntin,x,1,{each("1", "1e100")}\n",
    parts: "part,material,limit_uBq_per_kg\ncan,tin,{1.0.ldexp(power)}\n",
    stays: "part,place,from,to\ncan,shop,2026-01-01,2026-02-01\ncan,tunnel,2026-02-01,\n",
  }

  accepted = texts.read_parts() catch _ {
    expect power < -300
    return
  }

  for word in report.text(accepted.map(part => Comparison.of(part, 0))).words() {
    if word.strip_suffix("%") is some(digits) { expect digits.bytes.all(byte => byte.is_digit()) }
  }
}
