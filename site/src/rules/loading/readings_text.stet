// Reads pasted sea levels: a date, a time and a level on each line. This file walks the lines, and
// the others in its folder each have one rule of loading.
import ../record { Reading, Record }
import ./columns { Column, only_field }
import ./levels { Unit, read_level }
import ./problem { Problem }
import ./screening { Dropped, Screened, screen, sound_readings }
import ./thousands { Notation }
import ./timestamp
import ./whole_record { checked, in_order }

// Any longer, and it's more likely to be readings whose lines begin with something else.
pub const longest_heading = 100

pub data Parsed { record: Record, heading_count: Int, missing_count: Int, dropped: Dropped }

// The lines may be in any order, and may follow a heading.
pub fn parse(text: Str, unit: Unit) -> Parsed {
  // A new study relies on this, to have enough readings for its first fit.
  claim if succeeds { result.record.readings.size >= 48 }

  // Nothing that's over 30 metres from zero, as many codes for a missing reading are, is a level.
  claim if succeeds { result.record.readings.all(it => -3000 <= it.level <= 3000) }

  // The record has every sound reading in the text, and no other.
  claim if succeeds {
    result.record.readings == sound_readings(in_order(read_lines(text, unit).readings))
  }

  // No line goes without a word. Each is a reading, a repeat of one, or in one of the counts.
  claim if succeeds {
    found = read_lines(text, unit).readings
    repeat_count = found.size - in_order(found).size
    skipped_count =
      result.heading_count + result.missing_count + result.dropped.stuck + result.dropped.spikes
    result.record.readings.size + repeat_count + skipped_count == content_count(text.lines())
  }

  claim if succeeds { result.heading_count <= 100 }

  lines = read_lines(text, unit)
  Screened { readings, dropped } = screen(in_order(lines.readings))
  Parsed {
    record: checked(readings, dropped),
    heading_count: lines.heading_count,
    missing_count: lines.missing_count,
    dropped,
  }
}

// A spreadsheet may put quotes around any field, and a byte order mark before the first.
fn cleaned(line: Str) -> Text { line.replace("\"", "").replace("\u{FEFF}", "").trim() }

// How many of the lines are neither blank nor comments.
spec fn content_count(lines: [Str]) -> Int {
  lines.count(line => not cleaned(line).is_empty() and not cleaned(line).starts_with("#"))
}

data Lines { readings: List<Reading>, heading_count: Int, missing_count: Int }

fn read_lines(text: Str, unit: Unit) -> Lines {
  claim if succeeds { result.readings.all(it => -3000 <= it.level <= 3000) }
  claim if succeeds {
    result.readings.size + result.heading_count + result.missing_count
      == content_count(text.lines())
  }

  claim if succeeds { result.heading_count <= 100 }

  var readings = List<Reading>(), missing_count = 0, heading_lines = List<Int>()
  var column: Column? = none, notation = Notation()
  for index, raw in text.lines() {
    invariant readings.size + heading_lines.size + missing_count
      == content_count(text.lines()[..index])

    line = cleaned(raw)
    if line.is_empty() or line.starts_with("#") { continue }
    if readings.is_empty() and missing_count == 0 and not line[0].is_digit() {
      heading_lines.push(index + 1)
      if heading_lines.size > longest_heading { fail Problem.long_heading(heading_lines[0]) }
      continue
    }

    (minute, rest) = timestamp.read(line) else fail Problem.unreadable_time(index + 1)
    field = only_field(rest, line.size - rest.size) else fail Problem.unreadable_level(index + 1)

    // A missing reading has no say in the column or the notation.
    level = read_level(field.text, unit, index + 1) else {
      missing_count += 1
      continue
    }

    column = (column else field.column).shared_with(field.column)
    if column is none { fail Problem.other_column(index + 1) }
    notation.note(field.text, index + 1)
    readings.push(Reading { minute, level })
  }

  if notation.line_with_thousands(unit) is some(line) { fail Problem.thousands(line) }

  Lines { readings, heading_count: heading_lines.size, missing_count }
}
