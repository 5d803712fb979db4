// The years that the tide can be fitted by. Each runs from 1 July, so that no winter is split, and
// is known by the calendar year that it begins in.
import time { Year }
import ./clock { Span, day }
import ./record { Reading, during, during_is_a_filter, is_in_order, readings_in }

// A year is full if this many of its days each have this many readings.
pub const least_days = 300
pub const least_in_a_day = 8

// From 1 July of the year 0 to the start of 1970.
const days_before_1970 = 719_346
const days_in_400_years = 146_097

// The number of the year's 1 July, counted from the start of 1970.
fn first_day(year: Int) -> Int {
  365 * year + year.floor_div(4) - year.floor_div(100) + year.floor_div(400) - days_before_1970
}

// Every predicted level needs this, so it doesn't work out the whole date.
pub fn year_of(minute: Int) -> Int {
  claim never panics
  claim first_day(result) <= minute.floor_div(day) < first_day(result + 1)

  today = minute.floor_div(day)

  // Leap days never put 1 July as much as two days from where years of equal length would.
  latest = ((today + days_before_1970 + 2) * 400).floor_div(days_in_400_years)
  if today < first_day(latest) { latest - 1 } else { latest }
}

pub fn span_of(year: Year) -> Span {
  claim every minute: Int { result.has(minute) == (year_of(minute) == year) }

  Span { from: first_day(year) * day, to: first_day(year + 1) * day }
}

// As in "1952/53".
pub fn year_text(year: Int) -> Text { "{year}/{((year + 1) % 100).zero_pad(2)}" }

// The specs spell out `least_days`, `least_in_a_day` and the 1440 minutes of a day, so that a slip
// in a constant breaks a proof.
pub spec fn is_full(year: Year, readings: [Reading]) -> Bool {
  own = readings_in(span_of(year), readings)
  range_list(first_day(year), first_day(year + 1)).count(it => has_eight(it, own)) >= 300
}

spec fn has_eight(day_number: Int, readings: [Reading]) -> Bool {
  readings.count(it => day_number * 1440 <= it.minute < (day_number + 1) * 1440) >= 8
}

// The years that these readings fill, from the earliest.
pub fn full_years(readings: [Reading]) -> List<Year> {
  proved require readings.size > 0 and is_in_order(readings)
  claim every year: Year { result.has(year) == is_full(year, readings) }
  claim every later in 0..result.size {
    every earlier in 0..later { result[earlier] < result[later] }
  }

  var full = List<Year>()
  for year in year_of(readings[0].minute)..=year_of(readings[readings.size - 1].minute) {
    invariant every other: Year {
      full.has(other) == (other < year and is_full(other, readings))
    }

    proof during_is_a_filter(readings, span_of(year))
    if days_that_count(year, during(readings, span_of(year))) >= least_days { full.push(year) }
  }

  full
}

fn days_that_count(year: Year, readings: [Reading]) -> Int {
  proved require is_in_order(readings)
  claim result
    == range_list(first_day(year), first_day(year + 1)).count(it => has_eight(it, readings))

  var count = 0
  for today in first_day(year)..first_day(year + 1) {
    invariant count == range_list(first_day(year), today).count(it => has_eight(it, readings))

    span = Span { from: today * day, to: (today + 1) * day }
    proof during_is_a_filter(readings, span)
    if during(readings, span).size >= least_in_a_day { count += 1 }
  }

  count
}
