import ./clock { Span, hour }
import ./marks { Marks }
import ./periods { Period }
import ./record { Reading, Record }
import ./separation { Separation }

pub fn at(hours: Int, level: Int) -> Reading { Reading { minute: hours * hour, level } }

pub fn hours(from: Int, to: Int) -> Span { Span { from: from * hour, to: to * hour } }

// One reading an hour from minute 0, where none is a missing one.
pub fn hourly(levels: [Int?]) -> List<Reading> {
  var readings = List<Reading>()
  for i, level in levels {
    if level is some(known) { readings.push(at(i, known)) }
  }

  readings
}

pub fn record_of(readings: [Reading]) -> Record {
  Record.of(readings) else panic("the readings are out of order")
}

pub fn marked(spans: [Span]) -> Marks {
  var marks = Marks()
  for span in spans { marks.add(span) }
  marks
}

// A tide of 100 cm that repeats every 12 hours, with high water at hours 0, 12, 24 and so on.
const plain_tide = [100, 87, 50, 0, -50, -87, -100, -87, -50, 0, 50, 87]

// Extra water for each hour from `from` on, where none is a missing reading.
pub data Weather { from: Int, extra: List<Int?> }

// Twenty days of the plain tide, with some weather on top.
pub fn plain_readings(weather: [Weather]) -> List<Reading> {
  var levels: List<Int?> = List.filled_by(480, i => some(plain_tide[i % 12]))
  for spell in weather {
    for i, extra in spell.extra {
      levels[spell.from + i] = extra.map(it => plain_tide[(spell.from + i) % 12] + it)
    }
  }

  hourly(levels)
}

pub fn plain_sea(weather: [Weather], marks: [Span]) -> Separation {
  Separation(
    record_of(plain_readings(weather)),
    [Period { name: "S2", hours: 12.0 }],
    marked(marks),
  )
}
