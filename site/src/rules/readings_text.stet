// Reads pasted sea levels: a date, a time and a level on each line.
import ./clock { length_text, moment_text }
import ./record { Reading, Record, is_in_order, longest_step }
import ./screening { Dropped, Screened, screen, sound_readings }
import ./separation { least_calm_readings }
import ./timestamp

pub table Unit | label: Str    | in_centimetres: F64 {
  centimetres  | "Centimetres" | 1.0
  metres       | "Metres"      | 100.0
  millimetres  | "Millimetres" | 0.1
}

// No sea is this many centimetres from its datum, so such a level is in some other unit.
const farthest_level = 3000

// A record that moves less than this is nearly always in metres.
const least_range = 15

// Any longer, and it's more likely to be readings whose lines begin with something else.
const longest_heading = 100

const number_marks = ascii_set(".,")

pub type Problem =
  | long_heading(first_line: Int)
  | unreadable_time(line: Int)
  | unreadable_level(line: Int)
  | other_column(line: Int)
  | thousands(line: Int)
  | too_far(line: Int)
  | conflict(minute: Int)
  | too_few(count: Int, dropped: Dropped)
  | too_sparse(step: Int, dropped: Dropped)
  | too_flat(dropped: Dropped)

pub fn Problem.explanation(self) -> Text {
  match self {
    :long_heading(line) => "Line {line} begins a heading of over {longest_heading} lines, which may be readings. Each reading should begin with a date and a time, such as 2024-01-31 18:00."
    :unreadable_time(line) =>
      "Line {line} should begin with a date and a time, such as 2024-01-31 18:00."
    :unreadable_level(line) => "Line {line} should have just one level after its time."
    :other_column(line) => "The number on line {line} isn’t in the same column as the earlier ones. Keep just the column of levels."
    :thousands(line) => "The level on line {line} seems to have a thousands separator. Write 2950, and not 2.950 or 2,950. If those are decimals, give every level three."
    :too_far(line) =>
      "The level on line {line} is more than 30 metres from zero. Is the unit right?"
    :conflict(minute) => "There are two different levels for {moment_text(minute)}. Use a clock that has no summer time."
    :too_few(0, dropped) if dropped == Dropped {} =>
      "No readings were found. Each line should be like 2024-01-31 18:00, 112."
    :too_few(count, dropped) => {
      // A small tide in metres looks stuck if it's read as centimetres.
      hint = if dropped.stuck > count { " Is the unit right?" } else { "" }
      dropped.after(
        "The fit needs at least {least_calm_readings} readings, and this has {count}.{hint}"
      )
    }
    :too_sparse(step, dropped) => dropped.after(
      "Most readings are {length_text(step)} apart, so a high water could pass unseen. They have to be hourly or closer."
    )
    :too_flat(dropped) =>
      dropped.after("These levels vary by less than {least_range} cm. Is the unit right?")
  }
}

pub data Parsed { record: Record, heading_count: Int, missing_count: Int, dropped: Dropped }

// The message after loading.
pub fn Parsed.summary(self) -> Text {
  missing = if @missing_count > 0 {
    ", and skipped {@missing_count.with_commas()} missing"
  } else {
    ""
  }

  heading = if @heading_count > 0 {
    " Skipped {@heading_count.with_noun("line")} of heading."
  } else {
    ""
  }

  @dropped.after("Loaded {@record.readings.size.with_commas()} readings{missing}.{heading}")
}

// The lines may be in any order, and may follow a heading.
pub fn parse(text: Str, unit: Unit) -> Parsed {
  // A new study relies on this, to have enough readings for its first fit.
  claim if succeeds { result.record.readings.size >= 48 }

  // Nothing that's over 30 metres from zero, as many codes for a missing reading are, is a level.
  claim if succeeds { result.record.readings.all(it => -3000 <= it.level <= 3000) }

  // The record has every sound reading in the text, and no other.
  claim if succeeds {
    result.record.readings == sound_readings(in_order(read_lines(text, unit).readings))
  }

  // No line goes without a word. Each is a reading, a repeat of one, or in one of the counts.
  claim if succeeds {
    found = read_lines(text, unit).readings
    repeat_count = found.size - in_order(found).size
    skipped_count =
      result.heading_count + result.missing_count + result.dropped.stuck + result.dropped.spikes
    result.record.readings.size + repeat_count + skipped_count == content_count(text.lines())
  }

  claim if succeeds { result.heading_count <= 100 }

  lines = read_lines(text, unit)
  Screened { readings, dropped } = screen(in_order(lines.readings))
  Parsed {
    record: checked(readings, dropped),
    heading_count: lines.heading_count,
    missing_count: lines.missing_count,
    dropped,
  }
}

// A spreadsheet may put quotes around any field, and a byte order mark before the first.
fn cleaned(line: Str) -> Text { line.replace("\"", "").replace("\u{FEFF}", "").trim() }

// How many of the lines are neither blank nor comments.
spec fn content_count(lines: [Str]) -> Int {
  lines.count(line => not cleaned(line).is_empty() and not cleaned(line).starts_with("#"))
}

data Lines { readings: List<Reading>, heading_count: Int, missing_count: Int }

fn read_lines(text: Str, unit: Unit) -> Lines {
  claim if succeeds { result.readings.all(it => -3000 <= it.level <= 3000) }
  claim if succeeds {
    result.readings.size + result.heading_count + result.missing_count
      == content_count(text.lines())
  }

  claim if succeeds { result.heading_count <= 100 }

  var readings = List<Reading>(), missing_count = 0, layout = Layout {}
  var heading_lines = List<Int>()
  for index, raw in text.lines() {
    invariant readings.size + heading_lines.size + missing_count
      == content_count(text.lines()[..index])

    line = cleaned(raw)
    if line.is_empty() or line.starts_with("#") { continue }
    if readings.is_empty() and missing_count == 0 and not line[0].is_digit() {
      heading_lines.push(index + 1)
      if heading_lines.size > longest_heading { fail Problem.long_heading(heading_lines[0]) }
      continue
    }

    (minute, rest) = timestamp.read(line) else fail Problem.unreadable_time(index + 1)
    field = only_field(rest) else fail Problem.unreadable_level(index + 1)
    if read_level(field.text, unit, index + 1) is some(level) {
      layout.note(field, index + 1)
      if field.indent is some(indent) {
        layout.line_up(edges(field.text, indent, line.size - rest.size), index + 1)
      }

      readings.push(Reading { minute, level })
    } else {
      missing_count += 1
    }
  }

  if unit != :metres and layout.line_with_thousands() is some(line) { fail Problem.thousands(line) }

  Lines { readings, heading_count: heading_lines.size, missing_count }
}

// Returns none for a reading that's missing.
fn read_level(field: Str, unit: Unit, line: Int) -> Int? {
  claim if succeeds and result is some(level) { -3000 <= level <= 3000 }

  written = field.replace("−", "-")
  if ["", "-", "na", "n/a", "nan", "null"].has(written.lower_ascii()) { return none }

  number = written.replace(",", ".").to_float() else fail Problem.unreadable_level(line)
  if is_missing_code(number, unit) { return none }

  level = (number * unit.in_centimetres).round()
  level.to_int(-farthest_level, farthest_level) else fail Problem.too_far(line)
}

// The first column after the time is number 1. If only spaces come between the time and the field,
// `indent` is how many.
data Field { text: Text, column: Int, indent: Int? = none }

// Where commas separate the fields, "1,5" is two of them, and is refused rather than guessed at.
fn only_field(rest: Str) -> Field? {
  separator: u8 = if rest.trim().starts_with(",") {
    ','
  } else if rest.has(';') {
    ';'
  } else {
    '\t'
  }

  var found: Field? = none, column = 0
  for cell in rest.split(separator) {
    for word in cell.words() {
      if found is not none { return none }
      indent = if column == 0 { cell.bytes.find_bytes(word) } else { none }
      found = Field { text: word, column: max(column, 1), indent }
    }

    column += 1
  }

  found else Field { text: "", column: 1 }
}

// Where a level begins and ends. Not all times are as wide, so each is counted from the end of the
// time and from the start of the line.
fn edges(level: Str, indent: Int, time_width: Int) -> [Int; 4] {
  end = indent + level.char_count()
  [indent, end, time_width + indent, time_width + end]
}

// How the levels so far were written. A line can look right alone, and wrong beside the others.
type Layout {
  column: Int? = none,

  // The edges of the levels that follow spaces, with none for each that they don't all share.
  shared_edges: List<Int?> = [],

  // Until they're mixed, they all have three decimals after this mark.
  mark: u8? = none,
  is_mixed: Bool = false,

  // The first line with a level such as 2.950, whose mark may stand for thousands or for decimals.
  first_in_doubt: Int? = none,
}

fn Layout.note(edit self, field: Field, line: Int) {
  // Where a level is blank, the one number on its line may be a flag or another gauge's level.
  if @column is some(usual) and usual != field.column { fail Problem.other_column(line) }
  @column = field.column

  mark = mark_before_three_digits(field.text)
  if mark is none or (@mark is not none and @mark != mark) { @is_mixed = true }
  @mark = mark
  if mark is not none and field.text.bytes[..field.text.size - 4].any(it => it is '1'..='9') {
    @first_in_doubt = @first_in_doubt else line
  }
}

// Spaces don't number the columns. Levels are in the same one if they all begin or all end
// together.
fn Layout.line_up(edit self, own_edges: [Int], line: Int) {
  if @shared_edges.is_empty() { @shared_edges = own_edges.map(edge => some(edge)) }
  for i, edge in own_edges {
    if @shared_edges[i] != edge { @shared_edges[i] = none }
  }

  if @shared_edges.all(it => it is none) { fail Problem.other_column(line) }
}

// The point or the comma of a number such as 2.950 or 0,500.
fn mark_before_three_digits(number: Str) -> u8? {
  at = try number.bytes.find_in(number_marks)
  decimals = number.bytes[at + 1..]
  if decimals.size == 3 and decimals.all(it => it.is_digit()) { number[at] } else { none }
}

// 2.950 may mean 2950, unless every level has three decimals after the same mark.
fn Layout.line_with_thousands(self) -> Int? {
  if @is_mixed { @first_in_doubt } else { none }
}

// Gauges write a row of nines, such as -999 or 9.99 m, where they have no reading. But 99 cm and
// 999 mm are ordinary levels. So is -999 mm, but it's too common a code to let into the fit.
fn is_missing_code(number: F64, unit: Unit) -> Bool {
  whole = number.to_int() else return false
  if whole == -999 { return true }
  if (number.abs() * unit.in_centimetres).round() < 999.0 { return false }
  match whole.abs() {
    32_767 | 32_768 => true
    9 => is_all_nines("{number.abs()}")
    else => is_all_nines("{whole.abs()}")
  }
}

fn is_all_nines(number: Str) -> Bool { number.bytes.all(byte => byte is '9' | '.') }

fn in_order(take readings: List<Reading>) -> List<Reading> {
  // No reading is lost, and none is made up to fill a gap.
  claim if succeeds { is_in_order(result) }
  claim if succeeds { (old readings).all(it => result.has(it)) }
  claim if succeeds { result.all(it => (old readings).has(it)) }
  claim fails == any one in old readings {
    (old readings).any(other => other.minute == one.minute and other.level != one.level)
  }

  readings.sort_by(reading => reading.minute)
  var distinct = List<Reading>()
  for reading in readings {
    if distinct.last() is some(last) and last.minute == reading.minute {
      if last != reading { fail Problem.conflict(reading.minute) }
    } else {
      distinct.push(reading)
    }
  }

  distinct
}

fn checked(take readings: List<Reading>, dropped: Dropped) -> Record {
  proved require is_in_order(readings)
  claim if succeeds { result.readings == old readings }

  if readings.size < least_calm_readings { fail Problem.too_few(readings.size, dropped) }

  steps =
    List.filled_by(readings.size - 1, i => readings[i + 1].minute - readings[i].minute).sorted()
  usual_step = steps[steps.size / 2]
  if usual_step > longest_step { fail Problem.too_sparse(usual_step, dropped) }

  levels = readings.map(reading => reading.level).sorted()
  if levels[levels.size - 1] - levels[0] < least_range { fail Problem.too_flat(dropped) }

  Record.of(readings) else panic("the readings were sorted, and repeats removed")
}
