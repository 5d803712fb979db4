import ./helpers { Weather, at, between, hours, plain_sea, raised, rising_calm, yearly_sea }

// This one peaks at low water, at hour 102, and adds 120 cm to the next high water.
const lucky = Weather { from: 100, extra: [100, 160, 190, 165, 140, 130, 125, 120, 120, 60] }

// This one adds 90, 110 and 70 cm to three high waters in a row.
const long = Weather {
  from: 204,
  extra: List.filled_by(25, i => match i {
    0 => 90
    12 => 110
    24 => 70
    else => 50
  }),
}

fn places(ranking: [Ranked]) -> List<(Span, Int?, Int?)> {
  ranking.map(it => (it.storm.span, it.storm.surge(), it.by_surge))
}

test "a storm over three tides is ranked once, by the worst of them" {
  [only] = rank(plain_sea([long], [hours(204, 205), hours(216, 217), hours(228, 229)])) else {
    panic("expected one storm")
  }

  expect only.storm.worst == Pair { observed: at(216, 210), predicted: at(216, 100) }
  expect only.storm.pair_count == 3 and only.by_surge == 1 and not only.storm.has_gap
}

test "the surge is that of a high water, and not the largest remainder" {
  ranking = rank(plain_sea([lucky, long], [hours(96, 112), hours(200, 230)]))
  expect places(ranking) == [(hours(96, 112), 120, 1), (hours(200, 230), 110, 2)]
  expect ranking[0].storm.peak_remainder == at(102, 190)
  expect ranking[0].storm.highest == at(108, 220)
}

test "storms that tie share a place, and one that lost its high water has none" {
  weather = [
    Weather { from: 48, extra: [150, none] },
    Weather { from: 120, extra: [80] },
    Weather { from: 240, extra: [95] },
    Weather { from: 360, extra: [95] },
  ]

  ranking =
    rank(plain_sea(weather, [hours(45, 52), hours(118, 122), hours(238, 242), hours(358, 362)]))
  expect ranking.map(it => it.storm.span.from / 60) == [238, 358, 118, 45]
  expect ranking.map(it => it.by_surge) == [some(1), some(1), some(3), none]
  expect ranking.map(it => it.by_height) == [some(2), some(2), some(4), some(1)]
  expect ranking.map(it => it.storm.has_gap) == [false, false, false, true]
}

// The gauge missed hour 119. The tide was high at hour 120, and the sea two hours after that.
test "a high water that the gauge saw has its surge, though there's a gap by the predicted one" {
  late = Weather { from: 119, extra: [none, 40, 80, 150, 100] }
  ranking = rank(plain_sea([late], [hours(114, 128)]))
  expect ranking[0].storm.worst == Pair { observed: at(122, 200), predicted: at(120, 100) }
  expect ranking[0].by_surge == 1 and ranking[0].storm.has_gap
}

test "a mark with no readings has no figures" {
  ranking = rank(plain_sea([Weather { from: 50, extra: [none, none] }], [hours(50, 52)]))
  expect ranking.map(it => (it.by_surge, it.by_height)) == [(none, none)]
}

test "a storm that the record begins or ends in is flagged, like one with a gap" {
  weather = [Weather { from: 0, extra: [200, 150] }, Weather { from: 478, extra: [150, 200] }]
  flags = rank(plain_sea(weather, [hours(-6, 8), hours(472, 486)])).map(it => it.storm.has_gap)
  expect flags == [true, true]

  // The last reading is at hour 479.
  touching = [hours(0, 8), Span { from: 472 * 60, to: 479 * 60 + 1 }]
  expect rank(plain_sea(weather, touching)).map(it => it.storm.has_gap) == [true, true]

  inside = [Span { from: 1, to: 8 * 60 }, hours(472, 479)]
  expect rank(plain_sea(weather, inside)).map(it => it.storm.has_gap) == [false, false]
}

expect rank(plain_sea([long], [])).is_empty()

// Most of the mark is in June, and only its last high water is in July.
test "a storm's year is that of its worst high water, wherever the rest of its mark is" {
  readings = raised(rising_calm(), 120, "2014-06-30 22:00", "2014-07-01 02:00")
  ranking = rank(yearly_sea(readings, marks: [between("2014-06-27 00:00", "2014-07-01 03:00")]))
  expect ranking[0].storm.basis == Basis { year: 2014, mean: 16, is_borrowed: false }
}
