import ../helpers { as_text, at, plain_readings }
import ./messages
import ./readings_text { parse }

test "a record that can't be separated is refused" {
  readings = plain_readings([])
  expect parse("", :metres) fails Problem.too_few(0, Dropped { stuck: 0, spikes: 0 })
  expect parse(as_text(readings[..47]), :centimetres) fails Problem.too_few(47, Dropped {
    stuck: 0,
    spikes: 0,
  })

  expect parse(as_text(readings + [at(3, 7)]), :centimetres) fails Problem.conflict(180)
  expect parse(
    as_text(readings.filter(it => it.minute % 180 == 0)),
    :centimetres,
  ) fails Problem.too_sparse(180, Dropped { stuck: 0, spikes: 0 })
  expect parse(
    as_text(readings.map(it => Reading { ..it, level: it.level / 50 })),
    :centimetres,
  ) fails Problem.too_flat(Dropped { stuck: 0, spikes: 0 })
}

fn refusal_of(readings: [Reading]) -> Text? {
  _ = parse(as_text(readings), :centimetres) catch problem { return messages.refusal(problem) }
  none
}

test "a record is refused for what's left of it, with a count of what was dropped" {
  (stuck, sea) = (List.filled_by(13, i => at(i - 13, -888)), plain_readings([]))
  expect refusal_of(stuck + sea[..48]) is none
  expect refusal_of(stuck + sea[..47])
    == "The fit needs at least 48 readings, and this has 47. Dropped 13 stuck readings."
  expect refusal_of(sea[..20] + [at(20, 500)] + sea[21..48])
    == "The fit needs at least 48 readings, and this has 47. Dropped 1 spike."
  expect refusal_of(stuck)
    == "The fit needs at least 48 readings, and this has 0. Is the unit right? Dropped 13 stuck readings."
  expect refusal_of([]) == "No readings were found. Each line should be like 2024-01-31 18:00, 112."
  expect refusal_of(stuck + sea.map(it => Reading { ..it, level: it.level / 50 }))
    == "These levels vary by less than 15 cm. Is the unit right? Dropped 13 stuck readings."
  expect refusal_of(
    List.filled_by(1000, i => at(i - 1000, 7)) + sea.filter(it => it.minute % 180 == 0)
  )
    == "Most readings are 3 h apart, so a high water could pass unseen. They have to be hourly or closer. Dropped 1,000 stuck readings."
}
