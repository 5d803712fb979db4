import ./helpers { Weather, hours, plain_sea }
import ./ranking { rank }

// From 04:00 on 5 January the tide is -50, -87, -100, -87 and -50 cm.
const weather = Weather { from: 100, extra: [90, none, 180, -20] }
const storm = hours(100, 105)

test "each reading in the mark has a line, and a missing one has none" {
  expect write(plain_sea([weather], [storm]), storm).split('\n').list() == [
    "time,level_cm,tide_cm,remainder_cm",
    "1970-01-05 04:00,40,-50,90",
    "1970-01-05 06:00,80,-100,180",
    "1970-01-05 07:00,-107,-87,-20",
    "1970-01-05 08:00,-50,-50,0",
    "",
  ]
}

// The mark begins on 5 January, and its middle is on the 6th.
test "the file is named for the day of the storm's worst high water" {
  sea = plain_sea([Weather { from: 144, extra: [100] }], [hours(100, 150)])
  expect file_name(rank(sea)[0].storm) == "storm-1970-01-07.csv"
}
