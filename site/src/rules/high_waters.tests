import ./helpers { at, hourly }

test "each tide has one high water, even with a flat or a double top" {
  levels = hourly([0, 50, 90, 90, 50, 0, -50, -90, -50, 0, 80, 70, 85, 40, 0])
  expect find(levels) == [at(2, 90), at(12, 85)]
}

test "the bump in a double low water isn't a high water" {
  expect find(hourly([60, 0, -50, -60, -45, -62, -40, 10, 70])).is_empty()
}

test "the water at the edge of a gap, or of the record, isn't a high water" {
  expect find(hourly([0, 50, 90, none, 80, 40, 0, -40, 0, 40, 80])).is_empty()
  expect find(hourly([0, 50, 90, 80, none, 0])) == [at(2, 90)]
}

test "a ripple just before a gauge fails isn't a high water" {
  rising = List.filled_by(12, i => Reading { minute: i * 10, level: i * 5 })
  expect find(rising + [Reading { minute: 120, level: 54 }, at(9, 0)]).is_empty()
}

test "a crest hides a lower one that's three hours away, but no further" {
  first = hourly([0, 90, 50, 50])
  expect find(first + [at(4, 80), at(5, 0)]) == [at(1, 90)]

  later = Reading { minute: 241, level: 80 }
  expect find(first + [later, Reading { minute: 301, level: 0 }]) == [at(1, 90), later]
}

expect find([]).is_empty() and find(hourly(List.filled(12, some(7)))).is_empty()

test "the surge compares the two high waters, though they come at different times" {
  pairs = pair_up([at(10, 250)], [at(0, 90), at(12, 110), at(25, 100)])
  expect pairs == [Pair { observed: at(10, 250), predicted: at(12, 110) }]
  expect pairs[0].surge() == 140
}

test "a crest midway between two tides pairs with just one" {
  expect pair_up([at(6, 200)], [at(0, 90), at(12, 110)]).map(it => it.predicted) == [at(0, 90)]
}

test "of two crests on one tide, the higher is paired" {
  expect pair_up([at(8, 200), at(12, 150)], [at(12, 110)]).map(it => it.observed) == [at(8, 200)]
  expect pair_up([at(8, 150), at(12, 200)], [at(12, 110)]).map(it => it.observed) == [at(12, 200)]
}

test "a crest pairs with a tide that's 13 hours away, but no further" {
  tides = [at(0, 90), at(27, 110)]
  expect pair_up([at(13, 200)], tides).map(it => it.predicted) == [at(0, 90)]
  expect pair_up([at(14, 200)], tides).map(it => it.predicted) == [at(27, 110)]
  expect pair_up([Reading { minute: each(781, 839), level: 200 }], tides).is_empty()
}

expect pair_up([at(7, 200)], []).is_empty()
