import ./helpers { at, hourly, hours, record_of }

expect Record.of([]) is none
expect Record.of([at(1, 5), at(1, 6)]) is none
expect Record.of([at(2, 5), at(1, 6)]) is none

test "one missing hour is a gap, and a late reading isn't" {
  expect record_of(hourly([1, 2, none, 4])).gaps() == [Span { from: 61, to: 180 }]
  expect record_of([at(0, 1), Reading { minute: 90, level: 2 }]).gaps().is_empty()
}

test "a span has its start but not its end" {
  record = record_of(hourly([10, 11, 12, 13]))
  expect during(record.readings, hours(1, 3)) == [at(1, 11), at(2, 12)]
  expect during(record.readings, hours(7, 9)).is_empty()
}

expect highest(hourly([3, 9, 9, 1])) == at(1, 9)

test "the nearest reading is found, but not from inside a gap" {
  record = record_of(hourly([1, 2, none, 4]))
  expect [-99, 29, 31, 120, 200].map(minute => nearest(record.readings, minute))
    == [none, some(0), some(1), none, some(2)]
}
