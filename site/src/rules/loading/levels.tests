import ../helpers { level_in }

test "levels are turned into whole centimetres" {
  expect level_in(";3,85;", :metres) == 385
  expect level_in("\t-0.126", :metres) == -13
  expect level_in(", \"−998\"", :millimetres) == -100
  expect level_in(" 99", :centimetres) == 99
}

test "a blank or a code is a missing reading, and not a level" {
  expect level_in(
    each("", ",", ";NaN", ",NA", " -999", ",9999", ";999999999", ",-32767"),
    :centimetres,
  ) is none
  expect level_in(",-99.99", :metres) is none
  expect level_in(",-9999", :millimetres) is none
}

test "-999 is missing in millimetres too, and so is 999 cm when it's written in metres" {
  expect level_in(",-999", :millimetres) is none
  expect level_in(each(",-9.99", ";-9,999", " 9.999"), :metres) is none
}

test "every row of nines is missing, unless it's an everyday level other than -999" {
  (unit, sign) = (each(Unit.centimetres, :metres, :millimetres), each("", "-"))
  (whole, fraction) = ("9".repeat(each(1..=5)), "9".repeat(each(0..=3)))
  written = "{sign}{whole}.{fraction}{each("0", "000")}"
  centimetres = ((written.to_float() else panic("it's a number")) * unit.in_centimetres).round()
  if centimetres.abs() >= 999.0 or "{sign}{whole}" == "-999" {
    expect read_level(written, unit, 1) is none
  } else {
    expect read_level(written, unit, 1) == centimetres.to_int()
  }
}

test "no other level is taken for a code" {
  for level in -3000..=3000 {
    if level.abs() == 999 { continue }
    expect read_level("{level}", :centimetres, 1) == level
    expect read_level("{level * 10}", :millimetres, 1) == level
    expect read_level((F64(level) / 100.0).to_fixed(2), :metres, 1) == level
  }
}

test "the lowest whole number is refused as too far from zero, like any other that far" {
  field = each(",-9223372036854775808", ",9223372036854775808", ",-1e300")
  expect level_in(field, each(Unit.centimetres, :metres, :millimetres)) fails Problem.too_far(49)
}
