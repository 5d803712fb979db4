import ./helpers {
  Weather, at, between, hours, marked, minute_at, plain_sea, raised, record_of, rising_calm,
  wave_level, without, yearly_sea,
}

test "a sea with no weather has no remainder and no surge" {
  sea = plain_sea([], [])
  expect sea.predicted == sea.record.readings and sea.tally(sea.record.span()).spread == 0.0

  // The high water at hour 0 is at the edge of the record.
  expect sea.pairs.map(pair => pair.observed) == List.filled_by(39, i => at(12 * (i + 1), 100))
  expect sea.pairs.all(pair => pair.predicted == pair.observed)
}

test "a storm lifts the tide until it's marked" {
  storm = Weather { from: 96, extra: List.filled(24, some(200)) }
  expect plain_sea([storm], []).tides.at(0).mean.is_near(10.0, 0.01)

  sea = plain_sea([storm], [hours(96, 120)])
  expect sea.tides.at(0).mean.is_near(0.0, 0.01) and sea.calm_count == 456
  expect [95, 96, 119, 120].map(i => sea.remainder(i)) == [0, 200, 200, 0]
}

test "nothing that happens inside a mark reaches the fit" (extra: [i16?; 20]) {
  storm = Weather { from: 100, extra: extra.map(it => it.map(level => Int(level))) }
  expect plain_sea([storm], [hours(100, 120)]).tides == plain_sea([], [hours(100, 120)]).tides
}

// The plain tide is high every 12 hours, whether the gauge was running or not.
test "no gap, and no end of the record, keeps a high water from its tide" (extra: [i8?; 24]) {
  set_time_limit(120s)
  from = each(0, 100, 456)
  weather = Weather { from, extra: extra.map(it => it.map(cm => 2 * Int(cm))) }
  sea = plain_sea([weather], [hours(from, from + 24)])
  for crest in sea.observed_highs {
    nearest = at((crest.minute / 60 + 5) / 12 * 12, 100)
    expect sea.pairs.any(pair => pair.predicted == nearest and pair.observed.level >= crest.level)
  }
}

// The tide is high at hours 0, `period`, twice that and so on. The gauge misses nothing, or two
// days on one side of the crest, or all that's on one side.
test "a storm's crest has the nearest tide, whenever it comes and whatever the gauge missed" {
  set_time_limit(120s)
  period = each(12, 14, 24, 26)
  for crest in 240..240 + period {
    readings = List.filled_by(480, h => {
      tide = wave_level(h, [(100.0, F64(period))])
      at(h, tide + max(0, 400 - 100 * (h - crest).abs()))
    })

    nearest = at((crest + period / 2 - 1) / period * period, 100)
    for (from, to) in [(0, 0), (2, 50), (-50, -1), (2, 480), (-480, -1)] {
      seen = readings.filter(it => not (crest + from <= it.minute / 60 < crest + to))
      periods = [Period { name: "Tide", hours: F64(period) }]
      sea = Separation(record_of(seen), periods, :one_tide, marked([hours(crest - 4, crest + 4)]))
      expect sea.pair_of(readings[crest])?.predicted == nearest
    }
  }
}

test "marks have to leave two days to fit the tide to" {
  expect plain_sea([], [hours(48, 480)]).calm_count == 48
  expect plain_sea([], [hours(47, 480)]) fails TooLittleCalm {}
}

test "year by year, a rising sea has no remainder and no surge, even in a gap across 1 July" {
  sea = yearly_sea(without(rising_calm(), "2014-06-30 20:00", "2014-07-01 08:00"))
  expect sea.predicted == sea.record.readings and sea.pairs.size == sea.observed_highs.size
  expect sea.pairs.all(pair => pair.predicted == pair.observed)
}

// Without March, April and three days of May, the year has 301 days.
test "a day counts towards a full year while its marks leave it 8 readings" {
  readings = without(rising_calm(), "2013-03-01 00:00", "2013-05-03 23:00")
  (end, mean) = each(("2013-01-21 16:00", 8.0), ("2013-01-21 16:01", 4.0))
  sea = yearly_sea(readings, marks: [between("2013-01-20 00:00", end)])
  expect sea.tides.at(minute_at(end)).mean.is_near(mean, 0.01)
}

test "a marked storm across 1 July bends the tide of neither year" {
  stormy = raised(rising_calm(), 300, "2014-06-30 03:00", "2014-07-01 15:00")
  marks = [between("2014-06-30 03:00", "2014-07-01 15:01")]
  expect yearly_sea(stormy, marks: marks).tides == yearly_sea(rising_calm(), marks: marks).tides
}
