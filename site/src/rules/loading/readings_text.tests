import ../clock { date, time_text }
import ../helpers { at, lines_of, lines_with, plain_readings }
import ./messages

fn as_text(readings: [Reading]) -> Text { lines_of(readings).map(line => "{line}\n").join("") }

// What's read for 1 January 1971, after enough other lines to make a record.
fn level_in(field: Str, unit: Unit) -> Int? {
  others = List.filled_by(48, i => at(i, if unit == :metres { i % 2 } else { i * 10 }))
  parsed = parse(as_text(others) + "1971-01-01 00:00{field}", unit)
  expect parsed.record.readings.size + parsed.missing_count == 49
  parsed.record.readings.get(48)?.level
}

test "lines are read after a heading, in any order, and a repeat counts once" {
  readings = plain_readings([])
  text = "\u{FEFF}Datum;Tijd;Waterstand\r\n\n"
    + as_text(readings.reversed())
    + "# again\n"
    + as_text(readings[..5])
  expect parse(text, :centimetres).record.readings == readings
}

test "a heading that's too long is named by its own first line, even if no reading follows" {
  text = "# HvH\n\n" + "Station\n\n# HvH\n".repeat(101) + each("", as_text(plain_readings([])))
  expect parse(text, :centimetres) fails Problem.long_heading(3)
}

type Extra = blank | comment | words | stationed | missing | spike | repeat

// The claims stop at the counts, and this reads them back from the message.
test "the message counts every line that's not blank, a comment or a repeat" (
  top: List<Extra>,
  bottom: List<Extra>,
) {
  (readings, extras) = (plain_readings([])[..60], top + bottom)
  lines = extras.map(extra => match extra {
    :blank => " \n"
    :comment => "# 2024-01-01 00:00,1\n"
    :words => "time,level\n"
    :stationed => "HvH,1969-12-31 23:00,87\n"
    :missing => "1969-12-31 22:00,-999\n"
    :spike => "1970-01-01 10:30,900\n"
    :repeat => as_text(readings[..1])
  })

  text = lines[..top.size].join("") + as_text(readings) + lines[top.size..].join("")
  parsed = parse(text, :centimetres) catch problem {
    wordy_count = extras.count(it => it is :words | :stationed)
    expect (problem is :unreadable_time(_) and wordy_count > 0)
      or (problem is :long_heading(_) and wordy_count > 100)
    return
  }

  counted =
    messages.summary(parsed).words().filter_map(word => word.replace(",", "").to_int()).sum()
  spike_count = if extras.has(:spike) { 1 } else { 0 }
  expect counted == 60 + spike_count + extras.count(it => it is :words | :stationed | :missing)
}

test "any missing readings leave gaps, and the rest are read as they were" (lost: List<u8>) {
  codes = ["", "NaN", "-999", "9999", "-32768"]
  var text = "", kept = List<Reading>()
  for i, reading in plain_readings([])[..120] {
    is_lost = i % 3 == 0 and lost.any(it => it % 25 == i / 3)
    level = if is_lost { "{codes[i % codes.size]}" } else { "{reading.level}" }
    text.add("{date(reading.minute)} {time_text(reading.minute)};{level}\n")
    if not is_lost { kept.push(reading) }
  }

  parsed = parse(text, :centimetres)
  expect parsed.record.readings == kept and parsed.missing_count == 120 - kept.size
}

test "levels are turned into whole centimetres" {
  expect level_in(";3,85;", :metres) == 385
  expect level_in("\t-0.126", :metres) == -13
  expect level_in(", \"−998\"", :millimetres) == -100
  expect level_in(" 99", :centimetres) == 99
}

test "a blank or a code is a missing reading, and not a level" {
  expect level_in(
    each("", ",", ";NaN", ",NA", " -999", ",9999", ";999999999", ",-32767"),
    :centimetres,
  ) is none
  expect level_in(",-99.99", :metres) is none
  expect level_in(",-9999", :millimetres) is none
}

test "-999 is missing in millimetres too, and so is 999 cm when it's written in metres" {
  expect level_in(",-999", :millimetres) is none
  expect level_in(each(",-9.99", ";-9,999", " 9.999"), :metres) is none
}

test "every row of nines is missing, unless it's an everyday level other than -999" {
  (unit, sign) = (each(Unit.centimetres, :metres, :millimetres), each("", "-"))
  (whole, fraction) = ("9".repeat(each(1..=5)), "9".repeat(each(0..=3)))
  written = "{sign}{whole}.{fraction}{each("0", "000")}"
  centimetres = ((written.to_float() else panic("it's a number")) * unit.in_centimetres).round()
  if centimetres.abs() >= 999.0 or "{sign}{whole}" == "-999" {
    expect read_level(written, unit, 1) is none
  } else {
    expect read_level(written, unit, 1) == centimetres.to_int()
  }
}

test "no other level is taken for a code" {
  for level in -3000..=3000 {
    if level.abs() == 999 { continue }
    expect read_level("{level}", :centimetres, 1) == level
    expect read_level("{level * 10}", :millimetres, 1) == level
    expect read_level((F64(level) / 100.0).to_fixed(2), :metres, 1) == level
  }
}

test "a mistake is refused, with its line" {
  expect level_in(each(",1,5", ";12;good", ",high"), :centimetres) fails Problem.unreadable_level(
    49
  )
  expect level_in(",385", :metres) fails Problem.too_far(49)
  expect parse("2024-01-01 00:00,1\noops", :metres) fails Problem.unreadable_time(2)
}

test "a remark in the next column isn't read in place of a blank level" {
  expect level_in(each(",,9", ";;9", "\t\t9"), :centimetres) fails Problem.other_column(49)
}

test "levels are read from any one column, and never from two" {
  separator = each(",", ";", "\t", " ; ")
  (usual, odd, odd_hour) = (each(1..=3), each(1..=3), each(0, 30, 59))
  readings = plain_readings([])[..60]
  lines = readings.map(it => {
    column = if it.minute == odd_hour * 60 { odd } else { usual }
    cells = "{separator.repeat(column)}{it.level}{separator.repeat(3 - column)}"
    "{date(it.minute)}{separator}{time_text(it.minute)}{cells}"
  })

  if odd == usual {
    expect parse(lines.join("\n"), :centimetres).record.readings == readings
  } else {
    expect parse(lines.join("\n"), :centimetres) fails Problem.other_column(_)
  }
}

test "a level after spaces is in the first column, and those after spaces still have to line up" {
  readings = plain_readings([])[..60]
  (separators, refused_line) = each(
    ([" ", ",", " "], none),
    ([";", " ", "\t"], none),
    ([" ", ",,", " "], some(2)),
    ([";;", " ", ";;"], some(2)),
    ([" ", ",", "    "], some(3)),
  )

  text = lines_with(readings, it => "{separators[it.minute / 60 % 3]}{it.level}").join("\n")
  if refused_line is some(line) {
    expect parse(text, :centimetres) fails Problem.other_column(line)
  } else {
    expect parse(text, :centimetres).record.readings == readings
  }
}

test "spaces only have to line up where no separator comes before the level" {
  (separator, readings) = (each("", ",", ";", "\t"), plain_readings([])[..60])
  lines = readings.map(
    it => "{date(it.minute)} {time_text(it.minute)}{separator}{" ".repeat(1 + it.minute / 60 % 3)}{it.level}"
  )
  if separator == "" {
    expect parse(lines.join("\n"), :centimetres) fails Problem.other_column(3)
  } else {
    expect parse(lines.join("\n"), :centimetres).record.readings == readings
  }
}

// The levels have a column of 4 to 9 places, and the flags have one of 2 before it or after it.
// Times without leading zeros vary in width, unless they're padded.
test "where spaces line up the columns, levels are read from any one, and never from two" {
  (width, is_on_right, time_width) = (each(4, 9), each(false, true), each(0, 15))
  (are_flags_first, flag_hour, minus) = (each(false, true), each(-1, 0, 30, 59), each("-", "−"))
  readings = plain_readings([])[..60]
  lines = readings.map(it => {
    (level, flag) = if it.minute == flag_hour * 60 { ("", "9") } else { ("{it.level}", "") }
    cells: List<Text> = [
      if is_on_right { level.pad_start(width) } else { level.pad_end(width) },
      flag.pad_start(2),
    ]
    rest = (if are_flags_first { cells.reversed() } else { cells }).join(" ").replace("-", minus)
    time = "{date(it.minute).day}-1-1970 {it.minute / 60 % 24}:00"
    "{time.pad_end(time_width)} {rest}"
  })

  if flag_hour < 0 {
    expect parse(lines.join("\n"), :centimetres).record.readings == readings
  } else {
    expect parse(lines.join("\n"), :centimetres) fails Problem.other_column(max(flag_hour, 1) + 1)
  }
}

test "a level that's written with a thousands separator isn't read as a thousandth of itself" {
  expect level_in(each("\t2.950", ";2,950"), :millimetres) fails Problem.thousands(49)
}

test "three decimals are refused among levels that have fewer, except in metres or under 1" {
  expect level_in(",86.603", :centimetres) fails Problem.thousands(49)
  expect level_in(",0.866", :centimetres) == 1 and level_in(",86.6025", :centimetres) == 87
  expect level_in(",1.250", :metres) == 125
}

type Style = grouped | three_decimals | no_trailing_zeros

fn styled(number: F64, style: Style, mark: Str) -> Text {
  match style {
    :grouped => number.round().to_int_clamped().with_commas().replace(",", mark)
    :three_decimals => number.to_fixed(3).replace(".", mark)
    :no_trailing_zeros => "{number.round_to(3)}".replace(".", mark)
  }
}

test "however a spreadsheet shows the levels, they're read rightly or refused" {
  (unit, mark) = (each(Unit.centimetres, :metres, :millimetres), each(".", ","))
  style = each(Style.grouped, :three_decimals, :no_trailing_zeros)
  if unit == :metres and style == :grouped { return }

  // The last two datums put some of the levels over 1,000 cm, and all of them.
  datum = each(0, 300, 951, 1500)
  readings = plain_readings([])[..60].map(it => Reading { ..it, level: it.level + datum })
  lines = readings.map(it => {
    level = styled(F64(it.level) / unit.in_centimetres, style, mark)
    "{date(it.minute)} {time_text(it.minute)}\t{level}"
  })

  parsed = parse(lines.join("\n"), unit) catch _ {
    expect style == :grouped and lines.any(line => line.contains(mark))
    return
  }

  expect parsed.record.readings == readings
}

test "whatever one other level looks like, no thousands separator is read as a decimal mark" {
  (unit, mark) = (each(Unit.centimetres, :millimetres), each(".", ","))
  odd = "{each(0, 870, 998)}{each(".", ",")}{each("1", "12", "125", "1250")}"
  lowest = each(-1200, 500, 1000)
  lines = List.filled_by(60, i => {
    level = styled(F64(lowest + i * 20), :grouped, mark)
    "1970-01-{1 + i / 24} {time_text(i * 60)};{level}\n"
  })

  odd_line = "1970-02-01 00:00;{odd}\n"
  text = each(odd_line + lines.join(""), lines.join("") + odd_line)
  if lowest == 1000 and odd.ends_with("{mark}125") {
    // Every level now seems to have three decimals, and a sea that moves so little looks stuck.
    expect parse(text, unit) fails Problem.too_few(_, _)
  } else {
    expect parse(text, unit) fails Problem.thousands(_)
  }
}

test "a level that's held for 12 hours is dropped whole, wherever it is and however often it's read" {
  (step, level, length) = (each(10, 60, 90), each(-888, -99, 1, 500), each(630, 710, 720, 1440))
  count = length / step + 1
  first = each(0, 1, 100, 300 - count)
  sea = List.filled_by(300, i => Reading { minute: i * step, level: 2 + i % 50 })
  (before, after) = (sea[..first], sea[first + count..])
  readings = before + sea[first..first + count].map(it => Reading { ..it, level }) + after
  loaded = parse(as_text(readings.sorted_by(it => it.minute % 7)), :centimetres).record.readings
  expect loaded == if length < 720 { readings } else { before + after }
}

test "a wild reading is just like a missing one, unless it's at an end or beside a gap" {
  (step, level) = (each(10, 90), each(-3000, -150, 150, 3000))
  sea = List.filled_by(60, i => Reading { minute: i * step + i / 30 * (91 - step), level: i % 20 })
  position = each(0..60)
  (before, after) = (sea[..position], sea[position + 1..])
  readings = before + [Reading { ..sea[position], level }] + after
  loaded = parse(as_text(readings.sorted_by(it => it.minute % 7)), :centimetres).record.readings
  expect loaded == if position is 0 | 29 | 30 | 59 { readings } else { before + after }
}

test "a record that can't be separated is refused" {
  readings = plain_readings([])
  expect parse("", :metres) fails Problem.too_few(0, Dropped { stuck: 0, spikes: 0 })
  expect parse(as_text(readings[..47]), :centimetres) fails Problem.too_few(47, Dropped {
    stuck: 0,
    spikes: 0,
  })

  expect parse(as_text(readings + [at(3, 7)]), :centimetres) fails Problem.conflict(180)
  expect parse(
    as_text(readings.filter(it => it.minute % 180 == 0)),
    :centimetres,
  ) fails Problem.too_sparse(180, Dropped { stuck: 0, spikes: 0 })
  expect parse(
    as_text(readings.map(it => Reading { ..it, level: it.level / 50 })),
    :centimetres,
  ) fails Problem.too_flat(Dropped { stuck: 0, spikes: 0 })
}

fn refusal_of(readings: [Reading]) -> Text? {
  _ = parse(as_text(readings), :centimetres) catch problem { return messages.refusal(problem) }
  none
}

test "a record is refused for what's left of it, with a count of what was dropped" {
  (stuck, sea) = (List.filled_by(13, i => at(i - 13, -888)), plain_readings([]))
  expect refusal_of(stuck + sea[..48]) is none
  expect refusal_of(stuck + sea[..47])
    == "The fit needs at least 48 readings, and this has 47. Dropped 13 stuck readings."
  expect refusal_of(sea[..20] + [at(20, 500)] + sea[21..48])
    == "The fit needs at least 48 readings, and this has 47. Dropped 1 spike."
  expect refusal_of(stuck)
    == "The fit needs at least 48 readings, and this has 0. Is the unit right? Dropped 13 stuck readings."
  expect refusal_of([]) == "No readings were found. Each line should be like 2024-01-31 18:00, 112."
  expect refusal_of(stuck + sea.map(it => Reading { ..it, level: it.level / 50 }))
    == "These levels vary by less than 15 cm. Is the unit right? Dropped 13 stuck readings."
  expect refusal_of(
    List.filled_by(1000, i => at(i - 1000, 7)) + sea.filter(it => it.minute % 180 == 0)
  )
    == "Most readings are 3 h apart, so a high water could pass unseen. They have to be hourly or closer. Dropped 1,000 stuck readings."
}

test "a stuck gauge is judged in whole centimetres, and a repeated line counts once" {
  jitter = List.filled_by(13, i => at(i - 13, 496 + i % 9))
  parsed = parse(as_text(jitter + plain_readings([]) + jitter), :millimetres)
  expect parsed.dropped == Dropped { stuck: 13 } and parsed.record.readings.size == 480
}

test "whatever follows a date is read or refused, without a panic" (rest: Text, unit: Unit) {
  expect parse(each("", "2024-01-", "2024-01-01 ", "2024-01-01 10:00") + rest, unit) fails _
}
