import ./clock { Span, hour }
import ./record { Reading, Record }

pub fn at(hours: Int, level: Int) -> Reading { Reading { minute: hours * hour, level } }

pub fn hours(from: Int, to: Int) -> Span { Span { from: from * hour, to: to * hour } }

// One reading an hour from minute 0, where none is a missing one.
pub fn hourly(levels: [Int?]) -> List<Reading> {
  var readings = List<Reading>()
  for i, level in levels {
    if level is some(known) { readings.push(at(i, known)) }
  }

  readings
}

pub fn record_of(readings: [Reading]) -> Record {
  Record.of(readings) else panic("the readings are out of order")
}
