// Ways to build readings and to write them as text, for tests of the rules and of the page.
import math { tau }
import ./clock { Span, date, hour, time_text }
import ./loading/levels { Unit }
import ./loading/readings_text { parse }
import ./loading/timestamp
import ./marks { Marks }
import ./periods { Period }
import ./record { Reading, Record }
import ./separation { Separation }

pub fn at(hours: Int, level: Int) -> Reading { Reading { minute: hours * hour, level } }

pub fn hours(from: Int, to: Int) -> Span { Span { from: from * hour, to: to * hour } }

// One reading an hour from minute 0, where none is a missing one.
pub fn hourly(levels: [Int?]) -> List<Reading> {
  var readings = List<Reading>()
  for i, level in levels {
    if level is some(known) { readings.push(at(i, known)) }
  }

  readings
}

pub fn record_of(readings: [Reading]) -> Record {
  Record.of(readings) else panic("the readings are out of order")
}

pub fn marked(spans: [Span]) -> Marks {
  var marks = Marks()
  for span in spans { marks.add(span) }
  marks
}

pub const sun = Period { name: "S2", hours: 12.0 }

// A tide of 100 cm that repeats every 12 hours, with high water at hours 0, 12, 24 and so on.
const plain_tide = [100, 87, 50, 0, -50, -87, -100, -87, -50, 0, 50, 87]

// Extra water for each hour from `from` on, where none is a missing reading.
pub data Weather { from: Int, extra: List<Int?> }

// Twenty days of the plain tide, with some weather on top.
pub fn plain_readings(weather: [Weather]) -> List<Reading> {
  var levels: List<Int?> = List.filled_by(480, i => some(plain_tide[i % 12]))
  for spell in weather {
    for i, extra in spell.extra {
      levels[spell.from + i] = extra.map(it => plain_tide[(spell.from + i) % 12] + it)
    }
  }

  hourly(levels)
}

pub fn plain_sea(weather: [Weather], marks: [Span]) -> Separation {
  Separation(record_of(plain_readings(weather)), [sun], :one_tide, marked(marks))
}

// A time such as "2013-01-20 03:00".
pub fn minute_at(text: Str) -> Int { (timestamp.read(text) else panic("that isn't a time")).0 }

// Changes the levels at both of these times, and all between.
pub fn raised(readings: [Reading], centimetres: Int, from: Str, to: Str) -> List<Reading> {
  span = Span { from: minute_at(from), to: minute_at(to) + 1 }
  readings.map(it => if span.has(it.minute) {
    Reading { ..it, level: it.level + centimetres }
  } else {
    it
  })
}

// Leaves out the readings at both of these times, and all between.
pub fn without(readings: [Reading], from: Str, to: Str) -> List<Reading> {
  span = Span { from: minute_at(from), to: minute_at(to) + 1 }
  readings.filter(it => not span.has(it.minute))
}

// The level at an hour of waves that are all high at hour 0. Each is an amplitude and a period.
pub fn wave_level(h: Int, waves: [(F64, F64)]) -> Int {
  math.sum_of(waves, wave => wave.0 * (tau * F64(h) / wave.1).cos()).round().to_int_clamped()
}

// Each hour from July 2010 to June 2016. The tide starts at 100 cm on a mean of 0, and each year
// they grow by 2 and 4 cm.
pub fn rising_calm(period: F64 = 12.0) -> List<Reading> {
  start = minute_at("2010-07-01 00:00")
  julys = List.filled_by(5, k => minute_at("{2011 + k}-07-01 00:00"))
  List.filled_by(52_608, h => {
    minute = start + h * hour
    k = julys.count(july => july <= minute)
    Reading { minute, level: wave_level(h, [(F64(100 + 2 * k), period)]) + 4 * k }
  })
}

// The same, with three storms of 120 cm.
pub fn rising_readings(period: F64 = 12.0) -> List<Reading> {
  var readings = rising_calm(period: period)
  for year in [2011, 2013, 2016] {
    readings = raised(readings, 120, "{year}-01-20 03:00", "{year}-01-21 03:00")
  }

  readings
}

pub fn yearly_sea(readings: [Reading], marks: [Span] = []) -> Separation {
  Separation(record_of(readings), [sun], :by_year, marked(marks))
}

// From one time up to another.
pub fn between(from: Str, to: Str) -> Span { Span { from: minute_at(from), to: minute_at(to) } }

// Each line is a reading's time, and then what `rest` gives for it.
pub fn lines_with(readings: [Reading], rest: fn(Reading) -> Text) -> List<Text> {
  readings.map(it => "{date(it.minute)} {time_text(it.minute)}{rest(it)}")
}

// Each line is like "2013-01-20 03:00,120".
pub fn lines_of(readings: [Reading]) -> List<Text> { lines_with(readings, it => ",{it.level}") }

// Each line ends with a newline, so that texts can be joined.
pub fn as_text(readings: [Reading]) -> Text { lines_of(readings).map(line => "{line}\n").join("") }

// What's read for 1 January 1971, after enough other lines to make a record.
pub fn level_in(field: Str, unit: Unit) -> Int? {
  others = List.filled_by(48, i => at(i, if unit == :metres { i % 2 } else { i * 10 }))
  parsed = parse(as_text(others) + "1971-01-01 00:00{field}", unit)
  expect parsed.record.readings.size + parsed.missing_count == 49
  parsed.record.readings.get(48)?.level
}
