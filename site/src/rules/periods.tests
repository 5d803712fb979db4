expect parse(write(standard)) == standard
expect parse("\n M2\t12,5 \r\n") == [Period { name: "M2", hours: 12.5 }]

test "a mistake in the list is refused, with its line" {
  expect parse(" \n") fails Problem.empty
  expect parse("M2 12.42\n\nS2") fails Problem.unreadable(3)
  expect parse("M2 twelve") fails Problem.unreadable(1)
  expect parse("M2 12.42\nX 0") fails Problem.out_of_range(2)
  expect parse("M2 12.42\nM2 12") fails Problem.repeated("M2")
  expect parse(List.filled_by(121, i => "P{i} 12").join("\n")) fails Problem.too_many
}

// The tables give each tide's speed in degrees an hour, so they check the periods independently.
test "the standard periods agree with the published speeds" {
  speeds = [
    28.9841042, 30.0, 28.4397295, 57.9682084, 13.9430356, 15.0410686, 58.9841042, 27.9682084,
    29.5284789, 30.0821373, 28.5125831, 86.9523127, 87.9682084, 57.4238337, 14.9589314, 0.0410686,
  ]

  for i, period in standard {
    expect (360.0 / period.hours).is_near(speeds[i], 0.000_000_2)
  }
}
