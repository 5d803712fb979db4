// A record split into its regular tide and what remains.
import time { Year }
import ./bridging { bridged }
import ./clock { Span }
import ./high_waters { Pair, is_one_to_one }
import ./marks { Marks }
import ./periods { Period }
import ./record { Reading, Record, during, is_in_order, position_from, readings_in }
import ./tide
import ./tides { Method, Tides, are_fitted_by_year, is_nearest }
import ./years { is_full, span_of, year_of }

// Two days of hourly readings is the least from which even the main tide can be fitted.
pub const least_calm_readings = 48

pub data TooLittleCalm {}

// `attempt` is what was refused, as the sentence's subject.
pub fn TooLittleCalm.explanation(self, attempt: Str) -> Text {
  "{attempt} would leave fewer than {least_calm_readings} readings to fit the tide to."
}

// Other files can't write these fields, so the fit can never fall out of step with the marks.
pub type Separation {
  pub readonly record: Record,
  pub readonly periods: List<Period>,
  pub readonly method: Method,
  pub readonly marks: Marks,
  pub readonly calm_count: Int,
  pub readonly tides: Tides,
  pub readonly predicted: List<Reading>,
  pub readonly observed_highs: List<Reading>,
  pub readonly pairs: List<Pair>,
}
  // The tide is fitted to the readings outside the marks, and to nothing else.
  claim @calm_count == @marks.calm_readings(@record.readings).size >= least_calm_readings
  claim identical(@tides, Tides(@marks.calm_readings(@record.readings), @periods, @method))
  claim if @method == :by_year {
    are_fitted_by_year(@tides.yearly, @marks.calm_readings(@record.readings), @periods)
  }

  // There's one prediction for each reading.
  claim @predicted == predict(@tides, @record)
  claim @predicted.size == @record.readings.size

  // The pairs are made from all of the high waters, so none is left out on the way.
  claim @observed_highs == high_waters.find(@record.readings)
  claim @pairs
    == high_waters.pair_up(@observed_highs, high_waters.find(bridged(@tides, @predicted)))

  // A high water is in at most one pair. Its observed half is a real reading, and its predicted
  // half is on the tide.
  claim is_one_to_one(@pairs)
  claim every pair in @pairs {
    @record.readings.has(pair.observed)
      and pair.predicted.level == @tides.level(pair.predicted.minute)
  }

pub fn Separation.new(
  take record: Record,
  take periods: List<Period>,
  method: Method,
  take marks: Marks,
) -> Separation {
  claim fails == (marks.calm_readings(record.readings).size < least_calm_readings)
  claim if succeeds { result.record == record and result.marks == marks }
  claim if succeeds {
    identical(result.periods, periods) and result.method == method
  }

  calm = marks.calm_readings(record.readings)
  if calm.size < least_calm_readings { fail TooLittleCalm {} }

  fitted = Tides(calm, periods, method)
  predicted = predict(fitted, record)
  observed_highs = high_waters.find(record.readings)
  pairs = high_waters.pair_up(observed_highs, high_waters.find(bridged(fitted, predicted)))
  Separation {
    record,
    periods,
    method,
    marks,
    calm_count: calm.size,
    tides: fitted,
    predicted,
    observed_highs,
    pairs,
  }
}

// The tide is read at the gauge's own times, so that a sea with no weather has no surge.
fn predict(fitted: Tides, record: Record) -> List<Reading> {
  claim result.size == record.readings.size and is_in_order(result)
  claim every i, reading in record.readings {
    result[i] == Reading { minute: reading.minute, level: fitted.level(reading.minute) }
  }

  record.readings.map(it => Reading { minute: it.minute, level: fitted.level(it.minute) })
}

pub fn Separation.pair_of(self, crest: Reading) -> Pair? {
  claim if result is some(pair) { pair.observed == crest and @pairs.has(pair) }
  claim if result is none { @pairs.all(pair => pair.observed != crest) }

  pair = try @pairs.get(@pairs.partition_point(it => it.observed.minute < crest.minute))
  if pair.observed == crest { pair } else { none }
}

// Which fit left a period out: the one tide's, or those of some full years.
pub type Lost = by_one_tide(Period) | by_years(LostByYears)

pub data LostByYears { period: Period, years: List<Year> } where years.size > 0

// The first period in the list, if any fit left it out.
pub fn Separation.lost_main_period(self) -> Lost? {
  claim if @periods.first() is some(main) {
    every own in @tides.yearly {
      (result is some(:by_years(lost)) and lost.years.has(own.year))
        == own.tide.waves.all(it => it.period != main)
    }
  }

  period = try @periods.first()
  if @tides.one is some(whole) {
    return if whole.wave(period) is none { Lost.by_one_tide(period) } else { none }
  }

  years = @tides.yearly.filter(it => it.tide.wave(period) is none).map(it => it.year)
  if years.is_empty() { none } else { Lost.by_years(LostByYears { period, years }) }
}

// How many readings are in marks, if that's over a quarter of them. The fit has then lost so much
// of the high water that its tide may be too low.
pub fn Separation.overmarked_count(self) -> Int? {
  spec marked = @record.readings.count(reading => @marks.spans.any(it => it.has(reading.minute)))
  claim if 4 * marked > @record.readings.size { result == marked } else { result is none }

  count = @record.readings.size - @calm_count
  if 4 * count > @record.readings.size { count } else { none }
}

// How far the reading at this position is above the tide.
pub fn Separation.remainder(self, position: Int) -> Int {
  claim if 0 <= position < @record.readings.size {
    result == @record.readings[position].level - @tides.level(@record.readings[position].minute)
  }

  @record.readings[position].level - @predicted[position].level
}

// What remains of each reading in a span, once the tide is taken away.
pub fn Separation.remainders(self, span: Span) -> List<Reading> {
  claim result.size == during(@record.readings, span).size
  claim every i, real in during(@record.readings, span) {
    result[i].minute == real.minute and result[i].level == real.level - @tides.level(real.minute)
  }

  first = position_from(@record.readings, span.from)
  count = position_from(@record.readings, span.to) - first
  List.filled_by(count, i => Reading {
    minute: @predicted[first + i].minute,
    level: @remainder(first + i),
  })
}

// The spread is the root mean square of what remains outside the marks, which says how good the
// fit is.
pub data Tally { calm_count: Int, stormy_count: Int, spread: F64 }

// Sums up the readings in a span that a tide was fitted to.
pub fn Separation.tally(self, span: Span) -> Tally {
  (first, end) =
    (position_from(@record.readings, span.from), position_from(@record.readings, span.to))
  var calm_count = 0, squares = 0.0
  for i in first..end {
    if @marks.covers(@record.readings[i].minute) { continue }
    calm_count += 1
    squares += F64(@remainder(i)).powi(2)
  }

  Tally {
    calm_count,
    stormy_count: end - first - calm_count,
    spread: (squares / F64(calm_count)).sqrt(),
  }
}

// Whatever the sea did during the marked storms, the fitted tide is exactly the same.
pub proof fn storms_cannot_bend_the_tide(one: Separation, other: Separation) {
  require one.marks == other.marks and identical(one.periods, other.periods)
  require one.method == other.method
  require one.record.readings.size == other.record.readings.size
  require every i, reading in one.record.readings {
    twin = other.record.readings[i]
    twin.minute == reading.minute and (twin == reading or one.marks.covers(reading.minute))
  }

  claim identical(one.tides, other.tides)

  // The fit is given the same readings, so this proof needn't look inside it.
  same_calm_readings(one.marks, one.record.readings, other.record.readings)
}

proof fn same_calm_readings(marks: Marks, one: [Reading], other: [Reading]) {
  require one.size == other.size
  require every i, reading in one {
    other[i].minute == reading.minute and (other[i] == reading or marks.covers(reading.minute))
  }

  claim one.filter(it => not marks.spans.any(mark => mark.has(it.minute)))
    == other.filter(it => not marks.spans.any(mark => mark.has(it.minute)))

  if one.size > 0 {
    same_calm_readings(marks, one[..one.size - 1], other[..other.size - 1])
  }
}

// A year's own readings that are outside the marks.
pub spec fn calm_in(year: Year, sea: Separation) -> [Reading] {
  readings_in(span_of(year), sea.marks.calm_readings(sea.record.readings))
}

pub spec fn has_its_own_tide(year: Year, sea: Separation) -> Bool {
  sea.method == :by_year and is_full(year, sea.marks.calm_readings(sea.record.readings))
}

// Each minute of a full year has the fit of that year's calm readings.
pub proof fn a_full_year_has_its_own_fit(sea: Separation, year: Year, minute: Int) {
  require has_its_own_tide(year, sea) and span_of(year).has(minute)
  claim identical(sea.tides.at(minute), tide.fit(calm_in(year, sea), sea.periods))

  // No year is nearer to it than itself.
  prove year_of(minute) == year and is_nearest(year, year, sea.tides.yearly)
}

// However two records differ in their other years, or inside this one's marks, it's full in both
// and has exactly the same tide.
pub proof fn other_years_cannot_bend_a_full_year(
  one: Separation,
  other: Separation,
  year: Year,
  minute: Int,
) {
  require has_its_own_tide(year, one) and span_of(year).has(minute)
  require other.method == :by_year and identical(one.periods, other.periods)
  require calm_in(year, one) == calm_in(year, other)

  claim has_its_own_tide(year, other)
  claim identical(one.tides.at(minute), other.tides.at(minute))

  // Each is the fit of the same readings.
  a_full_year_has_its_own_fit(one, year, minute)
  a_full_year_has_its_own_fit(other, year, minute)
}
