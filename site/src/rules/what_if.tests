import ./helpers { Weather, at, between, hours, plain_sea, raised, rising_calm, yearly_sea }
import ./record { during }

// It peaks at hour 102, when the tide is at -100 cm.
const at_low_water = Weather { from: 101, extra: [90, 180, 90] }
const storm = Span { from: 95 * hour, to: 110 * hour }

test "a storm that isn't shifted is what the gauge saw" {
  sea = plain_sea([at_low_water], [storm])
  expect slide(sea, storm, 0)?.levels == during(sea.record.readings, storm).map(it => it)
}

test "any shift or lift makes a storm hypothetical, even a lift of nothing" {
  sea = plain_sea([at_low_water], [storm])
  expect suppose(sea, storm, 0, none) is none
  expect suppose(sea, storm, -10, none)?.note() == "Hypothetical: 10 min earlier"
  expect suppose(sea, storm, 0, Lift { year: 2015, centimetres: 0 })?.note()
    == "Hypothetical: at 2015/16 sea level"
}

test "a storm at low water would have been two metres higher at high water" {
  sea = plain_sea([at_low_water], [storm])
  expect slide(sea, storm, 6 * hour)?.peak == at(108, 280)
  expect slide(sea, storm, -4 * hour)?.label() == "Hypothetical: 230 cm"

  // The tide rounds to 100 cm for ten minutes each side of high water.
  tried = timings(sea, storm, :half_day)
  expect worst(tried) == Timing { shift: -350, peak: 280 }

  // Half an hour either way, the hourly readings straddle high water, and see 100 cos 15°.
  expect mildest(tried) == Timing { shift: -30, peak: 97 }
}

test "the timings agree with sliding the storm to each one" (extra: [i8?; 6]) {
  sea = plain_sea([Weather { from: 100, extra: extra.map(it => it.map(cm => Int(cm))) }], [storm])
  tried = timings(sea, storm, :half_day)
  expect tried.map(it => it.shift) == List.filled_by(77, i => i * 10 - 380)
  for timing in tried {
    expect slide(sea, storm, timing.shift)?.peak.level == timing.peak
  }
}

test "the wide range has every ten minutes of seven and a half days each way" {
  tried = timings(plain_sea([at_low_water], [storm]), storm, :fortnight)
  expect tried.map(it => it.shift) == List.filled_by(2161, i => i * 10 - 10_800)
  expect worst(tried) == Timing { shift: -350, peak: 280 }
}

test "a mark with no readings can't be slid" {
  sea = plain_sea([Weather { from: 50, extra: [none, none] }], [hours(50, 52)])
  expect slide(sea, hours(50, 52), 60) is none and timings(sea, hours(50, 52), :half_day).is_empty()
}

expect [-999, -16, 4, 5, 999].map(it => Range.half_day.nearest(it)) == [-380, -20, 0, 10, 380]
expect [-70, 0, 1500].map(shift_text) == ["1 h 10 min earlier", "as it happened", "1 d 1 h later"]

test "a lift moves every level and every timing by just that much" (centimetres: i8) {
  (sea, lift) = (plain_sea([at_low_water], [storm]), Lift { year: 2015, centimetres })
  for shift in [0, -70, 360] {
    lifted =
      slide(sea, storm, shift)?.levels.map(it => Reading { ..it, level: it.level + centimetres })
    expect slide(sea, storm, shift, lift: lift)?.levels == lifted
  }

  expect timings(sea, storm, :half_day, lift: lift)
    == timings(sea, storm, :half_day).map(it => Timing { ..it, peak: it.peak + centimetres })
}

// These means are 0.6 and 19.4 cm, which differ by 19 when that's rounded last.
test "the lift is the difference of two means that are already whole" {
  var readings = rising_calm()
  for edit it in readings[..8760] { it.level += Int(it.minute / hour / 12 % 5 < 3) }
  for edit it in readings[43_824..] { it.level -= Int(it.minute / hour / 12 % 5 < 3) }
  tides = yearly_sea(readings).tides
  expect lift_to_latest(tides, tides.basis(readings[0].minute))
    == Lift { year: 2015, centimetres: 18 }
}

// High water is 118 cm until the end of June, and then 124.
test "a storm that's slid across 1 July meets the next year's tide" {
  mark = between("2014-06-28 10:00", "2014-06-28 15:00")
  sea = yearly_sea(raised(rising_calm(), 120, "2014-06-28 10:00", "2014-06-28 14:00"), marks: [
    mark,
  ])
  expect [2, 3].map(days => slide(sea, mark, days * day)?.peak.level) == [some(238), some(244)]
}
