// Reads pasted sea levels: a date, a time and a level on each line. This file walks the lines, and
// the others in its folder each have one rule of loading.
import ../record { Reading, Record }
import ./levels { Unit, read_level }
import ./problem { Problem }
import ./screening { Dropped, Screened, screen, sound_readings }
import ./timestamp
import ./whole_record { checked, in_order }

// Any longer, and it's more likely to be readings whose lines begin with something else.
pub const longest_heading = 100

const number_marks = ascii_set(".,")

pub data Parsed { record: Record, heading_count: Int, missing_count: Int, dropped: Dropped }

// The lines may be in any order, and may follow a heading.
pub fn parse(text: Str, unit: Unit) -> Parsed {
  // A new study relies on this, to have enough readings for its first fit.
  claim if succeeds { result.record.readings.size >= 48 }

  // Nothing that's over 30 metres from zero, as many codes for a missing reading are, is a level.
  claim if succeeds { result.record.readings.all(it => -3000 <= it.level <= 3000) }

  // The record has every sound reading in the text, and no other.
  claim if succeeds {
    result.record.readings == sound_readings(in_order(read_lines(text, unit).readings))
  }

  // No line goes without a word. Each is a reading, a repeat of one, or in one of the counts.
  claim if succeeds {
    found = read_lines(text, unit).readings
    repeat_count = found.size - in_order(found).size
    skipped_count =
      result.heading_count + result.missing_count + result.dropped.stuck + result.dropped.spikes
    result.record.readings.size + repeat_count + skipped_count == content_count(text.lines())
  }

  claim if succeeds { result.heading_count <= 100 }

  lines = read_lines(text, unit)
  Screened { readings, dropped } = screen(in_order(lines.readings))
  Parsed {
    record: checked(readings, dropped),
    heading_count: lines.heading_count,
    missing_count: lines.missing_count,
    dropped,
  }
}

// A spreadsheet may put quotes around any field, and a byte order mark before the first.
fn cleaned(line: Str) -> Text { line.replace("\"", "").replace("\u{FEFF}", "").trim() }

// How many of the lines are neither blank nor comments.
spec fn content_count(lines: [Str]) -> Int {
  lines.count(line => not cleaned(line).is_empty() and not cleaned(line).starts_with("#"))
}

data Lines { readings: List<Reading>, heading_count: Int, missing_count: Int }

fn read_lines(text: Str, unit: Unit) -> Lines {
  claim if succeeds { result.readings.all(it => -3000 <= it.level <= 3000) }
  claim if succeeds {
    result.readings.size + result.heading_count + result.missing_count
      == content_count(text.lines())
  }

  claim if succeeds { result.heading_count <= 100 }

  var readings = List<Reading>(), missing_count = 0, layout = Layout {}
  var heading_lines = List<Int>()
  for index, raw in text.lines() {
    invariant readings.size + heading_lines.size + missing_count
      == content_count(text.lines()[..index])

    line = cleaned(raw)
    if line.is_empty() or line.starts_with("#") { continue }
    if readings.is_empty() and missing_count == 0 and not line[0].is_digit() {
      heading_lines.push(index + 1)
      if heading_lines.size > longest_heading { fail Problem.long_heading(heading_lines[0]) }
      continue
    }

    (minute, rest) = timestamp.read(line) else fail Problem.unreadable_time(index + 1)
    field = only_field(rest) else fail Problem.unreadable_level(index + 1)
    if read_level(field.text, unit, index + 1) is some(level) {
      layout.note(field, index + 1)
      if field.indent is some(indent) {
        layout.line_up(edges(field.text, indent, line.size - rest.size), index + 1)
      }

      readings.push(Reading { minute, level })
    } else {
      missing_count += 1
    }
  }

  if unit != :metres and layout.line_with_thousands() is some(line) { fail Problem.thousands(line) }

  Lines { readings, heading_count: heading_lines.size, missing_count }
}

// The first column after the time is number 1. If only spaces come between the time and the field,
// `indent` is how many.
data Field { text: Text, column: Int, indent: Int? = none }

// Where commas separate the fields, "1,5" is two of them, and is refused rather than guessed at.
fn only_field(rest: Str) -> Field? {
  separator: u8 = if rest.trim().starts_with(",") {
    ','
  } else if rest.has(';') {
    ';'
  } else {
    '\t'
  }

  var found: Field? = none, column = 0
  for cell in rest.split(separator) {
    for word in cell.words() {
      if found is not none { return none }
      indent = if column == 0 { cell.bytes.find_bytes(word) } else { none }
      found = Field { text: word, column: max(column, 1), indent }
    }

    column += 1
  }

  found else Field { text: "", column: 1 }
}

// Where a level begins and ends. Not all times are as wide, so each is counted from the end of the
// time and from the start of the line.
fn edges(level: Str, indent: Int, time_width: Int) -> [Int; 4] {
  end = indent + level.char_count()
  [indent, end, time_width + indent, time_width + end]
}

// How the levels so far were written. A line can look right alone, and wrong beside the others.
type Layout {
  column: Int? = none,

  // The edges of the levels that follow spaces, with none for each that they don't all share.
  shared_edges: List<Int?> = [],

  // Until they're mixed, they all have three decimals after this mark.
  mark: u8? = none,
  is_mixed: Bool = false,

  // The first line with a level such as 2.950, whose mark may stand for thousands or for decimals.
  first_in_doubt: Int? = none,
}

fn Layout.note(edit self, field: Field, line: Int) {
  // Where a level is blank, the one number on its line may be a flag or another gauge's level.
  if @column is some(usual) and usual != field.column { fail Problem.other_column(line) }
  @column = field.column

  mark = mark_before_three_digits(field.text)
  if mark is none or (@mark is not none and @mark != mark) { @is_mixed = true }
  @mark = mark
  if mark is not none and field.text.bytes[..field.text.size - 4].any(it => it is '1'..='9') {
    @first_in_doubt = @first_in_doubt else line
  }
}

// Spaces don't number the columns. Levels are in the same one if they all begin or all end
// together.
fn Layout.line_up(edit self, own_edges: [Int], line: Int) {
  if @shared_edges.is_empty() { @shared_edges = own_edges.map(edge => some(edge)) }
  for i, edge in own_edges {
    if @shared_edges[i] != edge { @shared_edges[i] = none }
  }

  if @shared_edges.all(it => it is none) { fail Problem.other_column(line) }
}

// The point or the comma of a number such as 2.950 or 0,500.
fn mark_before_three_digits(number: Str) -> u8? {
  at = try number.bytes.find_in(number_marks)
  decimals = number.bytes[at + 1..]
  if decimals.size == 3 and decimals.all(it => it.is_digit()) { number[at] } else { none }
}

// 2.950 may mean 2950, unless every level has three decimals after the same mark.
fn Layout.line_with_thousands(self) -> Int? {
  if @is_mixed { @first_in_doubt } else { none }
}
