import ./helpers { at, hourly, hours, marked }

test "marks on two high waters in a row are one storm" {
  expect marked([hours(0, 1), hours(13, 14)]).spans == [hours(0, 14)]
}

test "marks stay apart when the lull between them is 18 hours" {
  expect marked([hours(19, 20), hours(0, 1)]).spans == [hours(0, 1), hours(19, 20)]
  expect marked([hours(18, 20), hours(0, 1)]).spans == [hours(0, 20)]
}

test "a mark between two storms can join them, and leaves a third alone" {
  marks = marked([hours(0, 5), hours(30, 35), hours(90, 95), hours(15, 16)])
  expect marks.spans == [hours(0, 35), hours(90, 95)]
}

test "the order of marking doesn't matter" (starts: List<u8>) {
  spans = starts.map(start => hours(start, Int(start) + 3))
  expect marked(spans) == marked(spans.reversed())
}

test "calm readings are those outside the marks" {
  var marks = marked([hours(1, 3)])
  readings = hourly([10, 11, 12, 13])
  expect marks.calm_readings(readings) == [at(0, 10), at(3, 13)]
  marks.remove(hours(1, 3))
  expect marks.calm_readings(readings) == readings
}
