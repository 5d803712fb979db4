import ./helpers { hourly }

test "a gap or a centimetre's change parts a held level into two runs" {
  half: List<Int?> = List.filled(12, some(7))
  readings = hourly(half + [each(none, some(8))] + half)
  expect screen(readings).readings == readings
}
