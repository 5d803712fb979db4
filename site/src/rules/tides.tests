import ./helpers { minute_at, raised, rising_calm, sun, without }

fn mean_in(tides: Tides, year: Int) -> Int {
  tides.at(minute_at("{year + 1}-01-01 00:00")).mean.round().to_int_clamped()
}

test "each full year has its own mean and its own wave, from the first minute of July" {
  calm = rising_calm()
  tides = Tides(calm, [sun], :by_year)
  expect tides.yearly.map(it => Int(it.year)) == [2010, 2011, 2012, 2013, 2014, 2015]
  expect calm.all(it => tides.level(it.minute) == it.level)

  july = minute_at("2014-07-01 00:00")
  expect [july - 1, july].map(minute => Int(tides.level(minute))) == [118, 124]
}

test "one tide is the fit of the whole record, and stands in when no year is full" {
  (calm, method) = each(
    (rising_calm(), Method.one_tide),
    (rising_calm()[..299 * 24].map(it => it), Method.by_year),
  )
  tides = Tides(calm, [sun], method)
  expect tides.yearly.is_empty() and tides.at(each(0, calm[0].minute)) == tide.fit(calm, [sun])
}

test "a year that isn't full borrows from the nearest that is, or the earlier of two" {
  set_time_limit(120s)
  (last_gone, expected) = each(
    (2011, [0, 0, 0, 8, 12, 16, 20, 20]),
    (2012, [0, 0, 0, 12, 12, 16, 20, 20]),
    (2013, [0, 0, 0, 0, 16, 16, 20, 20]),
    (2015, [0, 0, 0, 0, 0, 0, 0, 0]),
  )

  calm = without(rising_calm(), "2011-08-01 00:00", "{last_gone + 1}-05-31 23:00")
  tides = Tides(calm, [sun], :by_year)
  expect [1900, 2010, 2011, 2012, 2013, 2014, 2015, 2100].map(it => mean_in(tides, it)) == expected
}

test "the levels of one year, to its first hour and its last, change no other year's tide" {
  before = Tides(rising_calm(), [sun], :by_year)
  after = Tides(raised(rising_calm(), 100, "2014-07-01 00:00", "2015-06-30 23:00"), [sun], :by_year)
  expect mean_in(after, 2014) == 116
  expect after.yearly.filter(it => it.year != 2014) == before.yearly.filter(it => it.year != 2014)
}
