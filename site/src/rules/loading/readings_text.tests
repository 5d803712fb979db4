import ../clock { date, time_text }
import ../helpers { as_text, level_in, plain_readings }
import ./messages

test "lines are read after a heading, in any order, and a repeat counts once" {
  readings = plain_readings([])
  text = "\u{FEFF}Datum;Tijd;Waterstand\r\n\n"
    + as_text(readings.reversed())
    + "# again\n"
    + as_text(readings[..5])
  expect parse(text, :centimetres).record.readings == readings
}

test "a heading that's too long is named by its own first line, even if no reading follows" {
  text = "# HvH\n\n" + "Station\n\n# HvH\n".repeat(101) + each("", as_text(plain_readings([])))
  expect parse(text, :centimetres) fails Problem.long_heading(3)
}

type Extra = blank | comment | words | stationed | missing | spike | repeat

// The claims stop at the counts, and this reads them back from the message.
test "the message counts every line that's not blank, a comment or a repeat" (
  top: List<Extra>,
  bottom: List<Extra>,
) {
  (readings, extras) = (plain_readings([])[..60], top + bottom)
  lines = extras.map(extra => match extra {
    :blank => " \n"
    :comment => "# 2024-01-01 00:00,1\n"
    :words => "time,level\n"
    :stationed => "HvH,1969-12-31 23:00,87\n"
    :missing => "1969-12-31 22:00,-999\n"
    :spike => "1970-01-01 10:30,900\n"
    :repeat => as_text(readings[..1])
  })

  text = lines[..top.size].join("") + as_text(readings) + lines[top.size..].join("")
  parsed = parse(text, :centimetres) catch problem {
    wordy_count = extras.count(it => it is :words | :stationed)
    expect (problem is :unreadable_time(_) and wordy_count > 0)
      or (problem is :long_heading(_) and wordy_count > 100)
    return
  }

  counted =
    messages.summary(parsed).words().filter_map(word => word.replace(",", "").to_int()).sum()
  spike_count = if extras.has(:spike) { 1 } else { 0 }
  expect counted == 60 + spike_count + extras.count(it => it is :words | :stationed | :missing)
}

test "any missing readings leave gaps, and the rest are read as they were" (lost: List<u8>) {
  codes = ["", "NaN", "-999", "9999", "-32768"]
  var text = "", kept = List<Reading>()
  for i, reading in plain_readings([])[..120] {
    is_lost = i % 3 == 0 and lost.any(it => it % 25 == i / 3)
    level = if is_lost { "{codes[i % codes.size]}" } else { "{reading.level}" }
    text.add("{date(reading.minute)} {time_text(reading.minute)};{level}\n")
    if not is_lost { kept.push(reading) }
  }

  parsed = parse(text, :centimetres)
  expect parsed.record.readings == kept and parsed.missing_count == 120 - kept.size
}

test "a mistake is refused, with its line" {
  expect level_in(each(",1,5", ";12;good", ",high"), :centimetres) fails Problem.unreadable_level(
    49
  )
  expect level_in(",385", :metres) fails Problem.too_far(49)
  expect parse("2024-01-01 00:00,1\noops", :metres) fails Problem.unreadable_time(2)
}

test "whatever follows a date is read or refused, without a panic" (rest: Text, unit: Unit) {
  expect parse(each("", "2024-01-", "2024-01-01 ", "2024-01-01 10:00") + rest, unit) fails _
}
