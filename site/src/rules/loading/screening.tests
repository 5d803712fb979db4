import ../helpers { hourly }

test "a gap or a centimetre's change parts a held level into two runs" {
  half: List<Int?> = List.filled(12, some(7))
  readings = hourly(half + [each(none, some(8))] + half)
  expect screen(readings).readings == readings
}

test "a step or a steep slope is no spike, and nor are two wild readings in a row" {
  readings =
    hourly(each([0, 0, 500, 500], [0, 200, 400, 600], [0, 500, 500, 0]).map(it => some(it)))
  expect screen(readings).readings == readings
}

test "readings are judged once, before any is dropped" {
  // Without the 900, the 300 would be a spike.
  ramp = [0, 300, 900, 0]
  close = List.filled_by(4, i => Reading { minute: 10 * i, level: ramp[i] })
  expect screen(close).readings.map(it => it.level) == [0, 300, 0]

  // Without its spike, this would be one run of 20 hours.
  parted =
    List.filled_by(121, i => Reading { minute: 10 * i, level: if i == 60 { 500 } else { 7 } })
  expect screen(parted).dropped == Dropped { spikes: 1 }

  // A stuck reading still counts as a neighbour, and so does a spike.
  expect screen(hourly(List.filled(13, some(7)) + [500, 0])).dropped
    == Dropped { stuck: 13, spikes: 1 }
  expect screen(hourly([0, 500, 0, 500, 0])).dropped == Dropped { spikes: 3 }
}
