import ../helpers { as_text, at, hourly, plain_readings }
import ./readings_text { parse }

test "a gap or a centimetre's change parts a held level into two runs" {
  half: List<Int?> = List.filled(12, some(7))
  readings = hourly(half + [each(none, some(8))] + half)
  expect screen(readings).readings == readings
}

test "a step or a steep slope is no spike, and nor are two wild readings in a row" {
  readings =
    hourly(each([0, 0, 500, 500], [0, 200, 400, 600], [0, 500, 500, 0]).map(it => some(it)))
  expect screen(readings).readings == readings
}

test "readings are judged once, before any is dropped" {
  // Without the 900, the 300 would be a spike.
  ramp = [0, 300, 900, 0]
  close = List.filled_by(4, i => Reading { minute: 10 * i, level: ramp[i] })
  expect screen(close).readings.map(it => it.level) == [0, 300, 0]

  // Without its spike, this would be one run of 20 hours.
  parted =
    List.filled_by(121, i => Reading { minute: 10 * i, level: if i == 60 { 500 } else { 7 } })
  expect screen(parted).dropped == Dropped { spikes: 1 }

  // A stuck reading still counts as a neighbour, and so does a spike.
  expect screen(hourly(List.filled(13, some(7)) + [500, 0])).dropped
    == Dropped { stuck: 13, spikes: 1 }
  expect screen(hourly([0, 500, 0, 500, 0])).dropped == Dropped { spikes: 3 }
}

test "a level that's held for 12 hours is dropped whole, wherever it is and however often it's read" {
  (step, level, length) = (each(10, 60, 90), each(-888, -99, 1, 500), each(630, 710, 720, 1440))
  count = length / step + 1
  first = each(0, 1, 100, 300 - count)
  sea = List.filled_by(300, i => Reading { minute: i * step, level: 2 + i % 50 })
  (before, after) = (sea[..first], sea[first + count..])
  readings = before + sea[first..first + count].map(it => Reading { ..it, level }) + after
  loaded = parse(as_text(readings.sorted_by(it => it.minute % 7)), :centimetres).record.readings
  expect loaded == if length < 720 { readings } else { before + after }
}

test "a wild reading is just like a missing one, unless it's at an end or beside a gap" {
  (step, level) = (each(10, 90), each(-3000, -150, 150, 3000))
  sea = List.filled_by(60, i => Reading { minute: i * step + i / 30 * (91 - step), level: i % 20 })
  position = each(0..60)
  (before, after) = (sea[..position], sea[position + 1..])
  readings = before + [Reading { ..sea[position], level }] + after
  loaded = parse(as_text(readings.sorted_by(it => it.minute % 7)), :centimetres).record.readings
  expect loaded == if position is 0 | 29 | 30 | 59 { readings } else { before + after }
}

test "a stuck gauge is judged in whole centimetres, and a repeated line counts once" {
  jitter = List.filled_by(13, i => at(i - 13, 496 + i % 9))
  parsed = parse(as_text(jitter + plain_readings([]) + jitter), :millimetres)
  expect parsed.dropped == Dropped { stuck: 13 } and parsed.record.readings.size == 480
}
