import ./helpers { Weather, at, plain_readings, record_of }

const sun = Period { name: "S2", hours: 12.0 }

test "any record is the same after it's packed into runs" (points: List<(u8, i16)>) {
  var readings = [at(0, 0)] + List<Reading>()
  for (wait, level) in points {
    readings.push(Reading { minute: readings[readings.size - 1].minute + wait % 3 + 1, level })
  }

  expect Source.of("", record_of(readings)).record() == record_of(readings)
}

test "a study is the same after it's saved and restored" {
  readings = plain_readings([Weather { from: 100, extra: [150, none, 120] }])
  study = Study.begin(Source.of("Pier", record_of(readings)), [sun])
  expect study.sea.marks.spans.size == 1
  expect Study.restore(json.decode<Setup>(json.encode(study.setup()))) == study
}

test "a record that's all storm opens with no marks" {
  gusts = List.filled_by(48, i => Weather { from: i * 10, extra: [300] })
  study = Study.begin(Source.of("Pier", record_of(plain_readings(gusts))), [sun])
  expect study.sea.marks.spans.is_empty()
}

test "a damaged setup isn't restored" {
  run = Run { from: 0, step: each(0, -60, 1_000_000_000), levels: List.filled(50, 1) }
  source = Source.pasted(Frozen.of(Pasted { name: "", runs: [run] }))
  expect Study.restore(Setup { source, periods: [sun], marks: [] }) is none
}

// The proofs stop at the Setup, and the browser keeps it as JSON.
test "any setup is the same after it's written as JSON" (setup: Setup) {
  expect json.decode<Setup>(json.encode(setup)) == setup
}

test "a setup whose marks leave too little to fit the tide to isn't restored" {
  source = Source.of("Pier", record_of(plain_readings([])))
  setups = [47, 48].map(hours => Setup {
    source,
    periods: [sun],
    marks: [Mark { from: hours * 60, to: 480 * 60 }],
  })

  expect setups.map(setup => Study.restore(setup)?.sea.calm_count) == [none, some(48)]
}
