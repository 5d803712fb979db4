import ../clock { time_text }
import ../helpers { level_in, lines_with, plain_readings }
import ../record { Reading }
import ./problem { Problem }
import ./readings_text { parse }

test "a level that's written with a thousands separator isn't read as a thousandth of itself" {
  expect level_in(each("\t2.950", ";2,950"), :millimetres) fails Problem.thousands(49)
}

test "three decimals are refused among levels that have fewer, except in metres or under 1" {
  expect level_in(",86.603", :centimetres) fails Problem.thousands(49)
  expect level_in(",0.866", :centimetres) == 1 and level_in(",86.6025", :centimetres) == 87
  expect level_in(",1.250", :metres) == 125
}

type Style = grouped | three_decimals | no_trailing_zeros

fn styled(number: F64, style: Style, mark: Str) -> Text {
  match style {
    :grouped => number.round().to_int_clamped().with_commas().replace(",", mark)
    :three_decimals => number.to_fixed(3).replace(".", mark)
    :no_trailing_zeros => "{number.round_to(3)}".replace(".", mark)
  }
}

test "however a spreadsheet shows the levels, they're read rightly or refused" {
  (unit, mark) = (each(Unit.centimetres, :metres, :millimetres), each(".", ","))
  style = each(Style.grouped, :three_decimals, :no_trailing_zeros)
  if unit == :metres and style == :grouped { return }

  // The last two datums put some of the levels over 1,000 cm, and all of them.
  datum = each(0, 300, 951, 1500)
  readings = plain_readings([])[..60].map(it => Reading { ..it, level: it.level + datum })
  lines = lines_with(readings, it => "\t{styled(F64(it.level) / unit.in_centimetres, style, mark)}")

  parsed = parse(lines.join("\n"), unit) catch _ {
    expect style == :grouped and lines.any(line => line.contains(mark))
    return
  }

  expect parsed.record.readings == readings
}

test "whatever one other level looks like, no thousands separator is read as a decimal mark" {
  (unit, mark) = (each(Unit.centimetres, :millimetres), each(".", ","))
  odd = "{each(0, 870, 998)}{each(".", ",")}{each("1", "12", "125", "1250")}"
  lowest = each(-1200, 500, 1000)
  lines = List.filled_by(60, i => {
    level = styled(F64(lowest + i * 20), :grouped, mark)
    "1970-01-{1 + i / 24} {time_text(i * 60)};{level}\n"
  })

  odd_line = "1970-02-01 00:00;{odd}\n"
  text = each(odd_line + lines.join(""), lines.join("") + odd_line)
  if lowest == 1000 and odd.ends_with("{mark}125") {
    // Every level now seems to have three decimals, and a sea that moves so little looks stuck.
    expect parse(text, unit) fails Problem.too_few(_, _)
  } else {
    expect parse(text, unit) fails Problem.thousands(_)
  }
}
