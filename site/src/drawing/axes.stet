// The scales along the edges of a chart.
import time
import ../rules/clock { Span, date, day, day_text, hour, midnight, month_text, time_text }

// The heights that a chart covers, in centimetres.
pub data Scale { low: Int, high: Int } where low < high

// Covers zero and all the levels, with room for a label above the highest.
pub fn Scale.covering(levels: [Int]) -> Scale {
  (lowest, highest) = (min(levels.min() else 0, 0), max(levels.max() else 0, 0))
  headroom = (highest - lowest) / 8 + 1
  Scale { low: lowest.floor_div(25) * 25, high: (highest + headroom).ceil_div(25) * 25 }
}

// Covers just the levels, for a chart in which zero doesn't matter.
pub fn Scale.fitting(levels: [Int]) -> Scale {
  Scale {
    low: ((levels.min() else 0) - 1).floor_div(25) * 25,
    high: ((levels.max() else 0) + 1).ceil_div(25) * 25,
  }
}

// Shows up differences of a few centimetres, with room for a label above the highest.
pub fn Scale.close_around(levels: [Int]) -> Scale {
  (lowest, highest) = (levels.min() else 0, levels.max() else 0)
  margin = (highest - lowest) / 10 + 1
  Scale { low: lowest - margin, high: highest + 2 * margin }
}

// A percentage of the chart's height, from its top.
pub fn Scale.y(self, level: Int) -> F64 { F64(@high - level) / F64(@high - @low) * 100.0 }

// Round levels, which divide the scale into no more than `most` parts.
pub fn Scale.ticks(self, most: Int) -> List<Int> {
  step = round_step((@high - @low).ceil_div(most))
  multiples(step, Span { from: @low, to: @high })
}

pub data Tick { key minute: Int, label: Text }

const most_time_ticks = 7

const time_steps = [
  2 * hour,
  3 * hour,
  6 * hour,
  12 * hour,
  day,
  2 * day,
  4 * day,
  7 * day,
  14 * day,
]

pub fn time_ticks(span: Span) -> List<Tick> {
  least_step = span.length().ceil_div(most_time_ticks)
  step = time_steps.first_where(it => it >= least_step) else return month_ticks(span, least_step)
  multiples(step, span).map(minute => Tick {
    minute,
    label: if minute % day == 0 { day_text(minute) } else { time_text(minute) },
  })
}

fn month_ticks(span: Span, least_step: Int) -> List<Tick> {
  least_months = least_step.ceil_div(31 * day)
  step = [1, 2, 3, 6].first_where(it => it >= least_months)
    else (12 * round_step(least_months.ceil_div(12)))
  months = Span { from: date(span.from).year * 12, to: date(span.to).year * 12 + 12 }
  ticks = multiples(step, months).map(month => {
    first = time.Date { year: month / 12, month: month % 12 + 1, day: 1 }
    Tick {
      minute: midnight(first),
      label: if first.month == 1 { "{first.year}" } else { month_text(first) },
    }
  })

  ticks.filter(tick => span.has(tick.minute))
}

// Round years from the first to the last, and few enough that their names fit a phone.
pub fn year_ticks(first: Int, last: Int) -> List<Int> {
  multiples(round_step((last - first + 1).ceil_div(6)), Span { from: first, to: last + 1 })
}

// The first of 1, 2, 5, 10, 20 and so on that's at least `least`.
fn round_step(least: Int) -> Int {
  var power = 1
  while 5 * power < least { power *= 10 }
  if power >= least { power } else if 2 * power >= least { 2 * power } else { 5 * power }
}

fn multiples(step: Int, span: Span) -> List<Int> {
  first = span.from.ceil_div(step)
  List.filled_by(span.to.ceil_div(step) - first, i => (first + i) * step)
}
