// Reads one level as whole centimetres, and tells it from a code for a missing reading.
import ./problem { Problem }

pub table Unit | label: Str    | in_centimetres: F64 {
  centimetres  | "Centimetres" | 1.0
  metres       | "Metres"      | 100.0
  millimetres  | "Millimetres" | 0.1
}

// No sea is this many centimetres from its datum, so such a level is in some other unit.
pub const farthest_level = 3000

// Returns none for a reading that's missing.
pub fn read_level(field: Str, unit: Unit, line: Int) -> Int? {
  claim if succeeds and result is some(level) { -3000 <= level <= 3000 }

  written = field.replace("−", "-")
  if ["", "-", "na", "n/a", "nan", "null"].has(written.lower_ascii()) { return none }

  number = written.replace(",", ".").to_float() else fail Problem.unreadable_level(line)
  if is_missing_code(number, unit) { return none }

  level = (number * unit.in_centimetres).round()
  level.to_int(-farthest_level, farthest_level) else fail Problem.too_far(line)
}

// Gauges write a row of nines, such as -999 or 9.99 m, where they have no reading. But 99 cm and
// 999 mm are ordinary levels. So is -999 mm, but it's too common a code to let into the fit.
fn is_missing_code(number: F64, unit: Unit) -> Bool {
  whole = number.abs().to_int() else return false
  if number < 0.0 and whole == 999 { return true }
  if (number.abs() * unit.in_centimetres).round() < 999.0 { return false }
  match whole {
    32_767 | 32_768 => true

    // Only a level in metres gets here with one digit, so the rest of its row is after the point.
    // 9.99 is a code, but 9.995 is a real level of 1,000 cm.
    9 => is_all_nines("{number.abs()}")
    else => is_all_nines("{whole}")
  }
}

fn is_all_nines(number: Str) -> Bool { number.bytes.all(byte => byte is '9' | '.') }
