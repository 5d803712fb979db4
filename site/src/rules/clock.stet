// Times are whole minutes since the start of 1970, on a clock that has no summer time.
import time

pub const hour = 60
pub const day = 24 * hour

// This is some 1,900 years each way, which is far more than any gauge has seen.
pub type Minute = Int where -1_000_000_000 <= it <= 1_000_000_000

// The minutes from `from` up to, but not including, `to`.
pub data Span { from: Int, to: Int } where from < to

pub fn Span.has(self, minute: Int) -> Bool {
  claim result == any own in @from..@to { own == minute }

  @from <= minute < @to
}

pub fn Span.length(self) -> Int { @to - @from }

pub fn Span.middle(self) -> Int {
  // The page finds a storm again by this minute.
  claim @has(result)

  @from + @length() / 2
}

pub fn Span.overlaps(self, other: Span) -> Bool {
  claim result == (max(@from, other.from) < min(@to, other.to))

  @from < other.to and other.from < @to
}

pub fn Span.shared_with(self, other: Span) -> Span? {
  claim every minute: Int {
    (result is some(part) and part.has(minute)) == (@has(minute) and other.has(minute))
  }

  if not @overlaps(other) { return none }
  Span { from: max(@from, other.from), to: min(@to, other.to) }
}

pub fn Span.moved(self, minutes: Int) -> Span { Span { from: @from + minutes, to: @to + minutes } }

pub fn Span.widened(self, margin: Int) -> Span {
  require margin >= 0

  Span { from: @from - margin, to: @to + margin }
}

pub fn midnight(date: time.Date) -> Int { date.day_number() * day }

pub fn date(minute: Int) -> time.Date { time.Date.from_day_number(minute.floor_div(day)) }

pub fn month_text(date: time.Date) -> Text { time.month_names[date.month - 1].first_bytes(3) }

// As in "1 Feb".
pub fn day_text(minute: Int) -> Text { "{date(minute).day} {month_text(date(minute))}" }

// As in "1 Feb 1953".
pub fn date_text(minute: Int) -> Text { "{day_text(minute)} {date(minute).year}" }

// As in "03:24".
pub fn time_text(minute: Int) -> Text {
  "{(minute.floor_mod(day) / hour).zero_pad(2)}:{minute.floor_mod(hour).zero_pad(2)}"
}

// As in "1 Feb 1953, 03:24".
pub fn moment_text(minute: Int) -> Text { "{date_text(minute)}, {time_text(minute)}" }

// As in "1953-02-01 03:24".
pub fn iso_text(minute: Int) -> Text { "{date(minute)} {time_text(minute)}" }

// As in "2 d 3 h 10 min", without the parts that are zero.
pub fn length_text(minutes: Int) -> Text {
  parts = [(minutes / day, "d"), (minutes % day / hour, "h"), (minutes % hour, "min")]
  written = parts.filter(part => part.0 > 0).map(part => "{part.0} {part.1}")
  if written.is_empty() { "0 min" } else { written.join(" ") }
}
