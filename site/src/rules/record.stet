// A tide gauge's readings. A gap has no readings at all, so nothing can mistake one for a level.
import ./clock { Minute, Span }

// Hourly readings may come a little late, but one that's missing leaves a gap.
pub const longest_step = 90

// A level is in whole centimetres, so the figures that the page shows add up exactly.
pub type Level = Int where -1_000_000 <= it <= 1_000_000

pub data Reading { minute: Minute, level: Level }

pub spec fn is_in_order(readings: [Reading]) -> Bool {
  every later in 0..readings.size {
    every earlier in 0..later { readings[earlier].minute < readings[later].minute }
  }
}

// The readings reach from one minute to another, and never pause for over 90 minutes on the way.
// The specs spell out `longest_step`, so that a slip in that constant breaks a proof.
pub spec fn is_unbroken(readings: [Reading], from: Int, to: Int) -> Bool {
  readings.size > 0
    and readings[0].minute <= from
    and to <= readings[readings.size - 1].minute
    and every i in 1..readings.size {
      if from < readings[i].minute and readings[i - 1].minute < to {
        readings[i].minute - readings[i - 1].minute <= 90
      }
    }
}

pub type Record { pub readonly readings: List<Reading> }
  claim @readings.size > 0 and is_in_order(@readings)

// Returns none unless there are readings, and each is later than the one before.
pub fn Record.of(take readings: List<Reading>) -> Record? {
  claim (result is not none) == (readings.size > 0 and is_in_order(readings))
  claim if result is some(record) { record.readings == readings }

  if readings.is_empty() { return none }
  for i in 1..readings.size {
    if readings[i - 1].minute >= readings[i].minute { return none }
  }

  Record { readings }
}

pub fn Record.span(self) -> Span {
  claim result.from == @readings[0].minute and result.to == @readings[@readings.size - 1].minute + 1

  Span { from: @readings[0].minute, to: @readings[@readings.size - 1].minute + 1 }
}

pub fn is_gap(before: Reading, after: Reading) -> Bool {
  after.minute - before.minute > longest_step
}

// A gap lies strictly between two readings that are over 90 minutes apart.
pub spec fn is_gap_between(gap: Span, before: Reading, after: Reading) -> Bool {
  after.minute - before.minute > 90 and gap.from == before.minute + 1 and gap.to == after.minute
}

pub fn Record.gaps(self) -> List<Span> {
  claim every gap in result {
    any i in 1..@readings.size { is_gap_between(gap, @readings[i - 1], @readings[i]) }
  }

  claim every i in 1..@readings.size {
    if @readings[i].minute - @readings[i - 1].minute > 90 {
      any gap in result { is_gap_between(gap, @readings[i - 1], @readings[i]) }
    }
  }

  // No gap is counted twice, and none hides a reading.
  claim every i in 1..result.size { result[i - 1].to < result[i].from }
  claim every gap in result { not @readings.any(reading => gap.has(reading.minute)) }

  var gaps = List<Span>()
  for i in 1..@readings.size {
    (before, after) = (@readings[i - 1], @readings[i])
    if is_gap(before, after) {
      gaps.push(Span { from: before.minute + 1, to: after.minute })
    }
  }

  gaps
}

// The position of the first reading that's at `minute` or later.
pub fn position_from(readings: [Reading], minute: Int) -> Int {
  proved require is_in_order(readings)
  claim 0 <= result <= readings.size
  claim every i in 0..readings.size { (i < result) == (readings[i].minute < minute) }

  readings.partition_point(reading => reading.minute < minute)
}

// The position of the reading that's nearest to `minute`, unless that's well inside a gap.
pub fn nearest(readings: [Reading], minute: Int) -> Int? {
  proved require is_in_order(readings)

  next = position_from(readings, minute)
  neighbors = [next - 1, next].filter(i => 0 <= i < readings.size)
  position = try neighbors.min_by(i => (readings[i].minute - minute).abs())
  if (readings[position].minute - minute).abs() <= longest_step / 2 { position } else { none }
}

// The readings that were taken during a span.
pub fn during(readings: [Reading], span: Span) -> [Reading] {
  proved require is_in_order(readings)
  claim every reading in result { span.has(reading.minute) and readings.has(reading) }
  claim every reading in readings {
    if span.has(reading.minute) { result.has(reading) }
  }

  claim is_in_order(result)

  readings[position_from(readings, span.from)..position_from(readings, span.to)]
}

pub spec fn readings_in(span: Span, readings: [Reading]) -> [Reading] {
  readings.filter(it => span.has(it.minute))
}

pub proof fn during_is_a_filter(readings: [Reading], span: Span) {
  require is_in_order(readings)
  claim identical(during(readings, span), readings_in(span, readings))

  // The filter keeps none of the readings before the span, all of those in it and none after it.
  (first, end) = (position_from(readings, span.from), position_from(readings, span.to))
  prove readings == readings[..first] + readings[first..end] + readings[end..]
  proof filter_none(readings[..first], it => span.has(it.minute))
  proof filter_all(readings[first..end], it => span.has(it.minute))
  proof filter_none(readings[end..], it => span.has(it.minute))
}

// The highest of the readings, or the first of those that tie.
pub fn highest(readings: [Reading]) -> Reading? {
  claim (result is none) == readings.is_empty()
  claim if result is some(top) {
    readings.has(top) and readings.all(it => it.level <= top.level)
  }

  readings.min_by(reading => -reading.level)
}
