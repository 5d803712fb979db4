import ../clock { date, time_text }
import ../helpers { level_in, lines_with, plain_readings }
import ./problem { Problem }
import ./readings_text { parse }

test "a remark in the next column isn't read in place of a blank level" {
  expect level_in(each(",,9", ";;9", "\t\t9"), :centimetres) fails Problem.other_column(49)
}

test "levels are read from any one column, and never from two" {
  separator = each(",", ";", "\t", " ; ")
  (usual, odd, odd_hour) = (each(1..=3), each(1..=3), each(0, 30, 59))
  readings = plain_readings([])[..60]
  lines = readings.map(it => {
    column = if it.minute == odd_hour * 60 { odd } else { usual }
    cells = "{separator.repeat(column)}{it.level}{separator.repeat(3 - column)}"
    "{date(it.minute)}{separator}{time_text(it.minute)}{cells}"
  })

  if odd == usual {
    expect parse(lines.join("\n"), :centimetres).record.readings == readings
  } else {
    expect parse(lines.join("\n"), :centimetres) fails Problem.other_column(_)
  }
}

test "a level after spaces is in the first column, and those after spaces still have to line up" {
  readings = plain_readings([])[..60]
  (separators, refused_line) = each(
    ([" ", ",", " "], none),
    ([";", " ", "\t"], none),
    ([" ", ",,", " "], some(2)),
    ([";;", " ", ";;"], some(2)),
    ([" ", ",", "    "], some(3)),
  )

  text = lines_with(readings, it => "{separators[it.minute / 60 % 3]}{it.level}").join("\n")
  if refused_line is some(line) {
    expect parse(text, :centimetres) fails Problem.other_column(line)
  } else {
    expect parse(text, :centimetres).record.readings == readings
  }
}

test "spaces only have to line up where no separator comes before the level" {
  (separator, readings) = (each("", ",", ";", "\t"), plain_readings([])[..60])
  lines = lines_with(readings, it => "{separator}{" ".repeat(1 + it.minute / 60 % 3)}{it.level}")
  if separator == "" {
    expect parse(lines.join("\n"), :centimetres) fails Problem.other_column(3)
  } else {
    expect parse(lines.join("\n"), :centimetres).record.readings == readings
  }
}

// The levels have a column of 4 to 9 places, and the flags have one of 2 before it or after it.
// Times without leading zeros vary in width, unless they're padded.
test "where spaces line up the columns, levels are read from any one, and never from two" {
  (width, is_on_right, time_width) = (each(4, 9), each(false, true), each(0, 15))
  (are_flags_first, flag_hour, minus) = (each(false, true), each(-1, 0, 30, 59), each("-", "−"))
  readings = plain_readings([])[..60]
  lines = readings.map(it => {
    (level, flag) = if it.minute == flag_hour * 60 { ("", "9") } else { ("{it.level}", "") }
    cells: List<Text> = [
      if is_on_right { level.pad_start(width) } else { level.pad_end(width) },
      flag.pad_start(2),
    ]
    rest = (if are_flags_first { cells.reversed() } else { cells }).join(" ").replace("-", minus)
    time = "{date(it.minute).day}-1-1970 {it.minute / 60 % 24}:00"
    "{time.pad_end(time_width)} {rest}"
  })

  if flag_hour < 0 {
    expect parse(lines.join("\n"), :centimetres).record.readings == readings
  } else {
    expect parse(lines.join("\n"), :centimetres) fails Problem.other_column(max(flag_hour, 1) + 1)
  }
}
