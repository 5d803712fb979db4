// The years that the tide can be fitted by. Each runs from 1 July, so that no winter is split, and
// is known by the calendar year that it begins in.
import time
import ./clock { Span, date, day, midnight }
import ./record { Reading, during, is_in_order }

// A year is full if this many of its days each have this many readings.
pub const least_days = 300
pub const least_in_a_day = 8

pub fn year_of(minute: Int) -> Int {
  claim span_of(result).has(minute)

  today = date(minute)
  if today.month < 7 { today.year - 1 } else { today.year }
}

pub fn span_of(year: Int) -> Span {
  Span { from: first_minute(year), to: first_minute(year + 1) }
}

fn first_minute(year: Int) -> Int { midnight(time.Date { year, month: 7, day: 1 }) }

// As in "1952/53".
pub fn year_text(year: Int) -> Text { "{year}/{((year + 1) % 100).zero_pad(2)}" }

pub spec fn readings_in(span: Span, readings: [Reading]) -> [Reading] {
  readings.filter(it => span.has(it.minute))
}

pub spec fn is_full(year: Int, readings: [Reading]) -> Bool {
  days = range_list(span_of(year).from / 1440, span_of(year).to / 1440)
  own = readings_in(span_of(year), readings)
  days.count(it => own.count(reading => reading.minute.floor_div(1440) == it) >= 8) >= 300
}

// The years that these readings fill, from the earliest.
pub fn full_years(readings: [Reading]) -> List<Int> {
  proved require readings.size > 0 and is_in_order(readings)
  claim every year: Int { result.has(year) == is_full(year, readings) }
  claim every later in 0..result.size {
    every earlier in 0..later { result[earlier] < result[later] }
  }

  var full = List<Int>()
  for year in year_of(readings[0].minute)..=year_of(readings[readings.size - 1].minute) {
    if days_that_count(during(readings, span_of(year)), span_of(year)) >= least_days {
      full.push(year)
    }
  }

  full
}

fn days_that_count(readings: [Reading], span: Span) -> Int {
  proved require is_in_order(readings)

  var count = 0
  for today in span.from / day..span.to / day {
    own = during(readings, Span { from: today * day, to: (today + 1) * day })
    if own.size >= least_in_a_day { count += 1 }
  }

  count
}
