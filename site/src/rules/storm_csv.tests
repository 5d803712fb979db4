import ./helpers { Weather, hours, plain_sea }
import ./ranking { rank }

// From 04:00 on 5 January the tide is -50, -87, -100, -87 and -50 cm.
const weather = Weather { from: 100, extra: [90, none, 180, -20] }

fn file_of(sea: Separation, shift: Int, lift: Lift?) -> CsvFile {
  storm = rank(sea)[0].storm
  write(sea, storm, suppose(sea, storm.span, shift, lift))
}

fn written(shift: Int, lift: Lift?) -> CsvFile {
  file_of(plain_sea([weather], [hours(100, 105)]), shift, lift)
}

test "each reading in the mark has a line, and a missing one has none" {
  expect written(0, none).text.split('\n').list() == [
    "time,level_cm,tide_cm,remainder_cm",
    "1970-01-05 04:00,40,-50,90",
    "1970-01-05 06:00,80,-100,180",
    "1970-01-05 07:00,-107,-87,-20",
    "1970-01-05 08:00,-50,-50,0",
    "",
  ]
}

// The mark begins on 5 January, and its middle is on the 6th.
test "the file is named for the day of the storm's worst high water, wherever it's slid" {
  sea = plain_sea([Weather { from: 144, extra: [100] }], [hours(100, 150)])
  expect file_of(sea, 0, none).name == "storm-1970-01-07.csv"
  expect file_of(sea, -60, none).name == "storm-1970-01-07-hypothetical.csv"
}

test "a slid and lifted storm has the tide of its new times, with the lift in it" {
  expect written(-360, Lift { year: 2015, centimetres: -7 }).text.lines() == [
    "time,level_cm,tide_cm,remainder_cm,note",
    "1970-01-04 22:00,133,43,90,Hypothetical: 6 h earlier at 2015/16 sea level",
    "1970-01-05 00:00,273,93,180,Hypothetical: 6 h earlier at 2015/16 sea level",
    "1970-01-05 01:00,60,80,-20,Hypothetical: 6 h earlier at 2015/16 sea level",
    "1970-01-05 02:00,43,43,0,Hypothetical: 6 h earlier at 2015/16 sea level",
  ]
}

test "a storm can be slid to before the record began" {
  expect written(-7200, none).text.lines()[1]
    == "1969-12-31 04:00,40,-50,90,Hypothetical: 5 d earlier"
}
