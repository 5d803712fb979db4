import ./helpers { at }

test "a gap is filled every half hour, but only for 16 hours from each side" {
  still = Tides([at(0, 7)], [], :one_tide)
  minutes = bridged(still, [0, 1, 3, 1000].map(hours => at(hours, 7))).map(it => Int(it.minute))
  half_hours = List.filled_by(33, i => 30 * i - 960)
    + [60, 90, 120, 150]
    + List.filled_by(33, i => 180 + 30 * i)
    + List.filled_by(65, i => 60_000 - 960 + 30 * i)
  expect minutes == half_hours
}
