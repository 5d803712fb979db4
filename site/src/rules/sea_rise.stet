// How fast the sea rose, from one full year's mean to the next.
import math
import time { Year }
import ./separation { LostByYears, Separation }
import ./tides { YearTide }

// With fewer years than this, the slope would be mostly weather.
pub const least_years_for_a_slope = 5

// The full years whose fits have the first period.
spec fn sound_years(sea: Separation) -> [YearTide] {
  sea.tides.yearly.filter(own => if sea.periods.first() is some(main) {
    own.tide.waves.any(it => it.period == main)
  } else {
    true
  })
}

pub data Rise {
  // In millimetres a year. It's none if there are too few years.
  slope: F64?,

  // The full years that the slope rests on.
  years: List<Year>,

  // The other full years, if there are any. A fit that lost the main tide can have any mean.
  untrusted: LostByYears?,
}

pub fn rise(sea: Separation) -> Rise {
  // It rests on every sound year, and on no other.
  claim result.years == sound_years(sea).map(it => it.year)
  claim (result.slope is none) == (sound_years(sea).size < 5)
  claim identical(result.slope, least_squares_slope(sound_years(sea)))

  // No full year drops out of the slope without being named.
  claim every own in sea.tides.yearly {
    result.years.has(own.year) != (result.untrusted is some(lost) and lost.years.has(own.year))
  }

  untrusted = if sea.lost_main_period() is some(:by_years(lost)) { some(lost) } else { none }
  trusted = sea.tides.yearly.filter(own => not (untrusted is some(it) and it.years.has(own.year)))
  Rise { slope: least_squares_slope(trusted), years: trusted.map(it => it.year), untrusted }
}

fn least_squares_slope(yearly: [YearTide]) -> F64? {
  claim (result is none) == (yearly.size < 5)

  if yearly.size < least_years_for_a_slope { return none }

  middle = math.sum_of(yearly, it => F64(it.year)) / F64(yearly.size)
  offsets = yearly.map(it => F64(it.year) - middle)
  millimetres = yearly.map(it => 10.0 * it.tide.mean)
  math.dot(offsets, millimetres) / math.dot(offsets, offsets)
}
