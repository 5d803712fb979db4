import ./helpers { Weather, between, hours, plain_sea, raised, rising_calm, yearly_sea }

// From the first to the last of these hours, and six and a half more each way.
fn around(first: Int, last: Int) -> Span { Span { from: first * 60 - 390, to: last * 60 + 391 } }

test "a storm is marked from where it passes half the threshold, and a breeze isn't" {
  storm = Weather { from: 100, extra: [20, 60, 150, 60, 20] }
  breeze = Weather { from: 200, extra: [60, 80, 60] }
  expect mark_storms(plain_sea([storm, breeze], []), 90).marks.spans == [around(101, 103)]
}

test "a storm that only stands out once a larger one has left the fit is found too" {
  large = Weather { from: 96, extra: List.filled(24, some(300)) }
  small = Weather { from: 300, extra: [95] }
  found = mark_storms(plain_sea([large, small], []), 90)
  expect found.marks.spans == [around(96, 119), around(300, 300)]
  expect mark_storms(found, 90).marks == found.marks
}

test "a search keeps the marks that were made by hand" {
  sea = plain_sea([Weather { from: 300, extra: [120] }], [hours(10, 20)])
  expect mark_storms(sea, 90).marks.spans == [hours(10, 20), around(300, 300)]
}

// The peak lifts the first fit by enough to put the tail under half the threshold.
test "a storm's long tail is marked too, though the first fit hid it" {
  storm = Weather { from: 100, extra: [600] + List.filled(40, some(50)) }
  expect mark_storms(plain_sea([storm], []), 90).marks.spans == [around(100, 140)]
}

// The second peak is at low water, within the first one's margin. Its high water is at hour 108.
test "a storm's second peak gets its own margin, so that its high water is in the mark" {
  storm = Weather { from: 97, extra: [120, 20, 20, 20, 20, 20, 150, 40, 40, 40, 40, 40] }
  expect mark_storms(plain_sea([storm], []), 90).marks.spans == [around(97, 103)]
}

test "a spell that's wholly inside a mark is left alone, and one that sticks out isn't" {
  storm = Weather { from: 100, extra: [60, 150, 60] }
  expect mark_storms(plain_sea([storm], [hours(100, 103)]), 90).marks.spans == [hours(100, 103)]
  for part in [hours(100, 102), hours(101, 103)] {
    expect mark_storms(plain_sea([storm], [part]), 90).marks.spans == [around(100, 102)]
  }
}

test "the breeze beyond a gap is part of the storm, unless it's over 72 hours on or too low" {
  (apart, breeze, last) = each((2, 55, 131), (72, 55, 201), (73, 55, 100), (2, 44, 100))
  outage: List<Int?> = List.filled(apart - 1, none)
  weather = Weather { from: 100, extra: [some(150)] + outage + List.filled(30, some(breeze)) }
  expect mark_storms(plain_sea([weather], []), 90).marks.spans == [around(100, last)]
}

test "two marks are joined if one storm's spell runs through both" {
  storm = Weather { from: 100, extra: [some(150)] + List.filled(40, none) + [some(60)] }
  sea = plain_sea([storm], [hours(100, 101), hours(141, 142)])
  expect mark_storms(sea, 90).marks.spans == [around(100, 141)]

  // The second reading is just half of 120.
  expect mark_storms(sea, 120).marks.spans == [around(100, 141)]
  expect mark_storms(sea, each(122, 151)).marks == sea.marks
}

test "an outage of any length up to 72 hours leaves one storm, wherever its peak was" {
  (before, after) = each((150, 150), (150, 46), (46, 150))
  apart = each(2..=72)
  storm = Weather {
    from: 100,
    extra: [some(before)] + List.filled(apart - 1, none) + [some(after)],
  }

  halves = [hours(100, 101), hours(100 + apart, 101 + apart)]
  sea = plain_sea([storm], halves[..each(0..=2)])
  expect mark_storms(sea, 90).marks.spans is [mark] and mark.has(6000) and mark.has(halves[1].from)
}

// The claims are about searches that succeed, and would also hold if one gave up too soon.
test "a search goes through, whatever a day's weather was" (extra: [i8?; 24]) {
  set_time_limit(120s)
  weather = Weather { from: 100, extra: extra.map(it => it.map(cm => 2 * Int(cm))) }
  found = mark_storms(plain_sea([weather], []), 90)
  expect found.marks.spans.all(mark => mark.shared_with(around(100, 123)) == mark)
}

test "a search that would leave too little to fit the tide to is refused" {
  gusts = List.filled_by(48, i => Weather { from: i * 10, extra: [300] })
  expect mark_storms(plain_sea(gusts, []), 90) fails separation.TooLittleCalm {}
}

test "year by year, a high year isn't a storm, and a storm across 1 July is just one" {
  set_time_limit(120s)
  high_year = raised(rising_calm(), 100, "2011-07-01 00:00", "2012-06-30 23:00")
  sea = yearly_sea(raised(high_year, 120, "2014-06-30 03:00", "2014-07-01 15:00"))
  expect mark_storms(sea, 90).marks.spans == [between("2014-06-29 20:30", "2014-07-01 21:31")]
}
