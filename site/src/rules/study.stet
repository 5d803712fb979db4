// A piece of work: where its readings came from, and how they're separated.
import json { Json }
import ./clock { Minute, Span }
import ./invented
import ./marks { Marks, are_apart }
import ./periods { Period }
import ./record { Level, Reading, Record }
import ./separation { Separation, TooLittleCalm }
import ./storm_search { Threshold, has_every_storm, mark_storms, usual_threshold }
import ./tides { Method }
import ./years { full_years }

// Loaded readings start year by year if they fill this many years.
const least_years = 5

// Evenly spaced readings. Kept this way, a million of them fit in the browser's storage.
pub data Run is Json { from: Minute, step: Minute, levels: List<Level> }

pub data Pasted is Json { name: Text, runs: List<Run> }

pub type Source = invented(seed: Int) | pasted(Frozen<Pasted>)
pub Source is Json

// The minute and the level of each reading that a run stands for.
spec fn Run.points(self) -> [(Int, Int)] {
  range_list(0, @levels.size).map(i => (@from + i * @step, Int(@levels[i])))
}

spec fn are_packed(readings: [Reading], runs: [Run]) -> Bool {
  runs.flat_map(run => run.points()) == readings.map(it => (Int(it.minute), Int(it.level)))
}

pub fn Source.of(name: Str, record: Record) -> Source {
  claim result is :pasted(pasted) and pasted.name == name and unpack(pasted.runs) == record
  claim if result.record() returns unpacked { unpacked == record }

  var runs = List<Run>()
  for at, reading in record.readings {
    invariant are_packed(record.readings[..at], runs)

    if runs.is_empty() or not runs[runs.size - 1].extend(reading) {
      runs.push(Run { from: reading.minute, step: 0, levels: [reading.level] })
    }
  }

  :pasted(Frozen.of(Pasted { name, runs }))
}

// Returns false if the reading doesn't come at the run's next step.
fn Run.extend(edit self, reading: Reading) -> Bool {
  claim if result {
    @points() == (old self).points() + [(Int(reading.minute), Int(reading.level))]
  } else {
    identical(self, old self)
  }

  if @levels.size == 1 { @step = reading.minute - @from }
  if reading.minute != @from + @levels.size * @step { return false }
  @levels.push(reading.level)
  true
}

pub fn Source.title(self) -> Text {
  match self {
    :invented(seed) => "Invented coast no. {seed}"
    :pasted(pasted) => pasted.name
  }
}

// Returns none if what was saved has been damaged.
pub fn Source.record(self) -> Record? {
  match self {
    :invented(seed) => invented.record(seed)
    :pasted(pasted) => unpack(pasted.runs)
  }
}

fn unpack(runs: [Run]) -> Record? {
  claim if result is some(record) { are_packed(record.readings, runs) }
  claim every record: Record {
    if are_packed(record.readings, runs) { result == record }
  }

  var readings = List<Reading>()
  for at, run in runs {
    // The readings so far are those of the earlier runs.
    invariant are_packed(readings, runs[..at])

    for i, level in run.levels {
      invariant readings.map(it => (Int(it.minute), Int(it.level)))
        == runs[..at].flat_map(it => it.points()) + run.points()[..i]

      readings.push(Reading { minute: try Minute.of(run.from + i * run.step), level })
    }
  }

  Record.of(readings)
}

// All that's needed to make a study again. This is what's saved, and what Undo goes back to.
pub data Setup is Json {
  source: Source,
  periods: List<Period>,
  method: Method = :one_tide,
  marks: List<Mark>,
}

pub data Mark is Json { from: Minute, to: Minute } where from < to

// Only the source is saved, so other files can't write these fields and put the two out of step.
pub type Study { pub readonly source: Source, pub readonly sea: Separation }
  claim @source.record() == @sea.record

spec fn Setup.spans(self) -> [Span] { @marks.map(mark => Span { from: mark.from, to: mark.to }) }

pub fn Study.setup(self) -> Setup {
  claim result.source == @source and identical(result.periods, @sea.periods)
  claim result.method == @sea.method and result.spans() == @sea.marks.spans

  marks = @sea.marks.spans.map(span => Mark { from: span.from, to: span.to })
  Setup { source: @source, periods: @sea.periods, method: @sea.method, marks }
}

pub fn Study.restore(setup: Setup) -> Study? {
  claim if result is some(study) {
    study.source == setup.source
      and identical(study.sea.periods, setup.periods)
      and study.sea.method == setup.method
  }

  claim if result is some(study) and are_apart(setup.spans()) {
    study.sea.marks.spans == setup.spans()
  }

  // It's only refused if the readings are damaged, or if its marks leave too few of them.
  claim if are_apart(setup.spans()) and setup.source.record() returns some(record) {
    calm = record.readings.filter(reading => not setup.spans().any(it => it.has(reading.minute)))
    (result is none) == (calm.size < 48)
  }

  var marks = Marks()
  for at, mark in setup.marks {
    invariant if are_apart(setup.spans()) { marks.spans == setup.spans()[..at] }

    marks.add(Span { from: mark.from, to: mark.to })
  }

  sea = Separation(try setup.source.record(), setup.periods, setup.method, marks) catch _ {
    return none
  }

  Study { source: setup.source, sea }
}

// Undo and a reload give back the very study that was left, down to its tide and its pairs.
pub proof fn a_study_is_restored_exactly(study: Study) {
  claim if Study.restore(study.setup()) returns restored {
    restored is some(again) and identical(again, study)
  }

  prove if Study.restore(study.setup()) returns restored { restored is not none }

  if Study.restore(study.setup()) returns some(again) {
    prove identical(again.source, study.source)
    prove identical(again.sea.record, study.sea.record)
    prove identical(again.sea.marks, study.sea.marks)
    prove identical(again.sea.periods, study.sea.periods)
    prove identical(again.sea.tides, study.sea.tides)
    prove identical(again.sea, study.sea)
  }
}

// If the search for a new study's storms was refused, none is marked, and `refusal` says why.
pub data Begun { study: Study, refusal: TooLittleCalm? }

// Starts on a new record, and marks its storms.
pub fn Study.begin(source: Source, periods: [Period]) -> Begun {
  spec begun = result.study.sea
  claim result.study.source == source and identical(begun.periods[..], periods)
  claim (begun.method == :by_year)
    == (source is :pasted(_) and full_years(begun.record.readings).size >= 5)
  claim if Separation(begun.record, periods, begun.method, Marks()) returns fresh {
    if mark_storms(fresh, 90) returns searched { identical(begun, searched) }
  }

  // There's a refusal to report exactly when a storm is left unmarked.
  claim (result.refusal is none) == has_every_storm(begun.marks, begun, 90)

  record = source.record() else panic("a new source is never damaged")
  is_long = source is :pasted(_) and full_years(record.readings).size >= least_years
  method: Method = if is_long { :by_year } else { :one_tide }
  unmarked = Separation(record, periods, method, Marks()) catch _ {
    panic("a new source is long enough")
  }

  sea = mark_storms(unmarked, usual_threshold) catch refusal {
    return Begun { study: Study { source, sea: unmarked }, refusal }
  }

  Begun { study: Study { source, sea }, refusal: none }
}

pub fn Study.with_periods(self, periods: [Period]) -> Study {
  claim result.source == @source and result.sea.marks == @sea.marks
  claim identical(result.sea.periods[..], periods) and result.sea.method == @sea.method

  @refitted(periods, @sea.method)
}

pub fn Study.with_method(self, method: Method) -> Study {
  claim result.source == @source and result.sea.marks == @sea.marks
  claim identical(result.sea.periods, @sea.periods) and result.sea.method == method

  @refitted(@sea.periods, method)
}

fn Study.refitted(self, periods: [Period], method: Method) -> Study {
  sea = Separation(@sea.record, periods, method, @sea.marks) catch _ {
    panic("these marks were accepted before")
  }

  Study { source: @source, sea }
}

pub fn Study.with_marks(self, marks: Marks) -> Study {
  claim fails == (marks.calm_readings(@sea.record.readings).size < 48)
  claim if succeeds { result.source == @source and result.sea.marks == marks }
  claim if succeeds {
    identical(result.sea.periods, @sea.periods) and result.sea.method == @sea.method
  }

  Study { source: @source, sea: Separation(@sea.record, @sea.periods, @sea.method, marks) }
}

pub fn Study.with_storms_marked(self, threshold: Threshold) -> Study {
  claim if succeeds {
    result.source == @source and identical(result.sea, mark_storms(@sea, threshold))
  }

  Study { source: @source, sea: mark_storms(@sea, threshold) }
}
