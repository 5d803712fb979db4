import ./helpers { Weather, at, plain_readings, raised, record_of, rising_calm, sun, without }

test "any record is the same after it's packed into runs" (points: List<(u8, i16)>) {
  var readings = [at(0, 0)] + List<Reading>()
  for (wait, level) in points {
    readings.push(Reading { minute: readings[readings.size - 1].minute + wait % 3 + 1, level })
  }

  expect Source.of("", record_of(readings)).record() == record_of(readings)
}

test "a study is the same after it's saved and restored" {
  readings = plain_readings([Weather { from: 100, extra: [150, none, 120] }])
  study = Study.begin(Source.of("Pier", record_of(readings)), [sun]).study
  expect study.sea.marks.spans.size == 1
  expect Study.restore(json.decode<Setup>(json.encode(study.setup()))) == study
}

test "a record that's all storm opens with no marks, and with the search's refusal" {
  gusts = List.filled_by(48, i => Weather { from: i * 10, extra: [300] })
  begun = Study.begin(Source.of("Pier", record_of(plain_readings(gusts))), [sun])
  expect begun.study.sea.marks.spans.is_empty() and begun.refusal == TooLittleCalm {}
}

test "a damaged setup isn't restored" {
  run = Run { from: 0, step: each(0, -60, 1_000_000_000), levels: List.filled(50, 1) }
  source = Source.pasted(Frozen.of(Pasted { name: "", runs: [run] }))
  expect Study.restore(Setup { source, periods: [sun], marks: [] }) is none
}

// The proofs stop at the Setup, and the browser keeps it as JSON.
test "any setup is the same after it's written as JSON" (setup: Setup) {
  expect json.decode<Setup>(json.encode(setup)) == setup
}

test "a setup whose marks leave too little to fit the tide to isn't restored" {
  source = Source.of("Pier", record_of(plain_readings([])))
  setups = [47, 48].map(hours => Setup {
    source,
    periods: [sun],
    marks: [Mark { from: hours * 60, to: 480 * 60 }],
  })

  expect setups.map(setup => Study.restore(setup)?.sea.calm_count) == [none, some(48)]
}

test "an invented record starts with one tide, though it has five full years" {
  set_time_limit(120s)
  study = Study.begin(:invented(1), [sun]).study
  expect study.sea.method == :one_tide and study.with_method(:by_year).sea.tides.yearly.size == 5
}

// The fifth year has just 300 days, and its storm takes up one of them.
test "the full years that a loaded record needs are counted before anything is marked" {
  set_time_limit(120s)
  stormy = raised(rising_calm(), 120, "2015-01-20 03:00", "2015-01-21 03:00")
  (end, method) = each(("2015-04-27 00:00", Method.by_year), ("2015-04-26 00:00", Method.one_tide))
  source = Source.of("", record_of(without(stormy, end, "2016-06-30 23:00")))
  study = Study.begin(source, [sun]).study
  expect study.sea.method == method and study.with_method(:by_year).sea.tides.yearly.size == 4
}

test "the choice of fit outlasts every other change" {
  readings = plain_readings([Weather { from: 100, extra: [150, 120] }])
  study = Study.begin(Source.of("Pier", record_of(readings)), [sun]).study.with_method(:by_year)
  changed = study.with_marks(Marks()).with_periods(periods.standard).with_storms_marked(90)
  expect changed.sea.method == :by_year and Study.restore(changed.setup()) == changed
}
