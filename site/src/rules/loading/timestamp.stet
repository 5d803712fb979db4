// Reads the date and time at the start of a line, in the ISO order or the Dutch one.
import time
import ../clock { Minute, day, hour, midnight }

const digits = ascii_set("0123456789")
const date_marks = ascii_set("-/.")
const between_date_and_time = ascii_set("T \t,;")

// Returns the minute, and the rest of the line. A time that has an offset is turned into UTC, and
// any other is taken as it's written. Seconds are rounded to the nearest minute.
pub fn read(line: Str) -> (Minute, Str)? {
  var cursor = Cursor { line, at: 0 }
  date = try cursor.date()
  cursor.at = line.bytes.skip(cursor.at, between_date_and_time)
  minute = midnight(date) + (try cursor.time_of_day()) - (try cursor.offset())
  (minute, line[cursor.at..])
}

type Cursor { line: Str, at: Int }

fn Cursor.skip(edit self, mark: u8) -> Bool {
  if @line.bytes.get(@at) != mark { return false }
  @at += 1
  true
}

fn Cursor.number(edit self) -> Int? {
  from = @at
  @at = @line.bytes.skip(from, digits)
  if @at - from > 4 { return none }
  @line[from..@at].parse_digits(10)
}

// A date such as 01/02/2024 is refused, since it's a different day in different countries.
fn Cursor.date(edit self) -> time.Date? {
  first = try @number()
  mark = try @line.bytes.get(@at)
  if not date_marks.has(mark) or (mark == '/' and first <= 31) { return none }
  @at += 1
  month = try @number()
  if not @skip(mark) { return none }
  last = try @number()

  (year, day_of_month) = if first > 31 { (first, last) } else { (last, first) }
  if 1500 <= year <= 2999 { time.Date.of(year, month, day_of_month) } else { none }
}

// Older tables end each day at 24:00.
fn Cursor.time_of_day(edit self) -> Int? {
  hours = try @number()
  if not @skip(':') { return none }
  minutes = try @number()
  var seconds = 0
  if @skip(':') {
    seconds = try @number()
    if @skip('.') { @at = @line.bytes.skip(@at, digits) }
  }

  total = hours * hour + minutes + seconds / 30
  if minutes < 60 and seconds < 60 and total <= day { total } else { none }
}

fn Cursor.offset(edit self) -> Int? {
  if @skip('Z') { return 0 }
  sign = if @skip('+') { 1 } else if @skip('-') { -1 } else { return 0 }
  from = @at
  first = try @number()
  (hours, minutes) = if @at - from == 4 {
    (first / 100, first % 100)
  } else if @skip(':') {
    (first, try @number())
  } else {
    (first, 0)
  }

  if hours <= 14 and minutes < 60 { sign * (hours * hour + minutes) } else { none }
}
