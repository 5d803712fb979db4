import ../rules/helpers { at, hourly, hours }

const frame = Frame {
  viewport: Viewport { from: 0.0, length: 600.0 },
  scale: Scale { low: -50, high: 50 },
}

test "a line and an area both stop at a gap" {
  readings = hourly([10, 20, none, -30, 0])
  expect frame.line(readings) == "M0,40 10,30M30,80 40,50"
  expect frame.area(readings) == "M0,50 0,40 10,30 10,50ZM30,50 30,80 40,50 40,50Z"
  expect frame.line([]) == ""
}

test "thinning a long record keeps a single high reading and a single low one" {
  var readings = List.filled_by(20_000, i => at(i, i % 7))
  readings[12_345].level = 300
  readings[777].level = -90
  kept = thinned(readings, Viewport.of(hours(0, 20_000)))
  expect kept.size <= 2000 and kept.has(at(12_345, 300)) and kept.has(at(777, -90))
}
