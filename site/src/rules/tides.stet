// The tide that each moment has: one for the whole record, or else that of its own year.
import json { Json }
import time { Year }
import ./periods { Period }
import ./record { Level, Reading, during, during_is_a_filter, is_in_order, readings_in }
import ./tide { Tide }
import ./years { full_years, is_full, span_of, year_of }

pub table Method | label: Str {
  one_tide       | "One tide"
  by_year        | "Year by year"
}

pub Method is Json

pub data YearTide { year: Year, tide: Tide }

pub spec fn are_in_order(full: [YearTide]) -> Bool {
  every later in 0..full.size {
    every earlier in 0..later { full[earlier].year < full[later].year }
  }
}

// It has either the one tide, or a tide for each full year, from the earliest.
pub type Tides { pub readonly one: Tide?, pub readonly yearly: List<YearTide> }
  claim (@one is none) == (@yearly.size > 0) and are_in_order(@yearly)

// Each full year has the fit of just its own readings, and no other year has a fit.
pub spec fn are_fitted_by_year(yearly: [YearTide], calm: [Reading], periods: [Period]) -> Bool {
  (every year: Year { yearly.any(it => it.year == year) == is_full(year, calm) })
    and every own in yearly {
      readings = readings_in(span_of(own.year), calm)
      readings.size > 0 and identical(own.tide, tide.fit(readings, periods))
    }
}

// `calm` has the readings outside the marks.
pub fn Tides.new(calm: [Reading], periods: [Period], method: Method) -> Tides {
  proved require calm.size > 0 and is_in_order(calm)
  claim if method == :by_year {
    are_fitted_by_year(result.yearly, calm, periods)
  } else {
    result.yearly.is_empty()
  }

  claim if result.one is some(whole) { identical(whole, tide.fit(calm, periods)) }

  full: List<Year> = if method == :by_year { full_years(calm) } else { [] }
  prove every year in full {
    identical(during(calm, span_of(year)), readings_in(span_of(year), calm))
  } by {
    during_is_a_filter(calm, span_of(year))
  }

  yearly = full.map(year => YearTide { year, tide: tide.fit(during(calm, span_of(year)), periods) })
  Tides { one: if yearly.is_empty() { tide.fit(calm, periods) } else { none }, yearly }
}

// No full year is nearer to `year` than `lender` is, and none that's as near is earlier.
pub spec fn is_nearest(lender: Year, year: Int, yearly: [YearTide]) -> Bool {
  yearly.all(other => ((lender - year).abs(), lender) <= ((other.year - year).abs(), other.year))
}

// The position of the year's own tide, or else of the one that it borrows.
fn nearest(yearly: [YearTide], year: Int) -> Int {
  proved require yearly.size > 0 and are_in_order(yearly)
  claim 0 <= result < yearly.size and is_nearest(yearly[result].year, year, yearly)

  next = yearly.partition_point(it => it.year < year)
  if next == 0 { return next }
  if next == yearly.size { return next - 1 }
  if year - yearly[next - 1].year <= yearly[next].year - year { next - 1 } else { next }
}

// The tide of the year that this minute falls in.
pub fn Tides.at(self, minute: Int) -> read Tide {
  claim if @one is some(whole) { identical(result, whole) }
  claim every own in @yearly {
    if is_nearest(own.year, year_of(minute), @yearly) { identical(result, own.tide) }
  }

  if @one is some(whole) { return whole }
  @yearly[nearest(@yearly, year_of(minute))].tide
}

// The predicted level, to the nearest centimetre.
pub fn Tides.level(self, minute: Int) -> Level { @at(minute).level(minute) }

// Whose tide a moment has, and that tide's mean. The year is none with one tide.
pub data Basis { year: Year?, mean: Level, is_borrowed: Bool }

pub fn Tides.basis(self, minute: Int) -> Basis {
  claim (result.year is none) == @yearly.is_empty()
  claim if result.year is some(lender) {
    @yearly.any(it => it.year == lender) and is_nearest(lender, year_of(minute), @yearly)
  }

  claim result.mean == @at(minute).whole_mean()
  claim result.is_borrowed == (@yearly.size > 0 and @yearly.all(it => it.year != year_of(minute)))

  mean = @at(minute).whole_mean()
  if @yearly.is_empty() { return Basis { year: none, mean, is_borrowed: false } }
  lender = @yearly[nearest(@yearly, year_of(minute))].year
  Basis { year: lender, mean, is_borrowed: lender != year_of(minute) }
}
