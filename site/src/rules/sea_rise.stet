// How fast the sea rose, from one full year's mean to the next.
import math
import ./separation { Separation }
import ./tides { YearTide }

// With fewer years than this, the slope would be mostly weather.
pub const least_years_for_a_slope = 5

// The full years whose fits have the first period.
spec fn sound_years(sea: Separation) -> [YearTide] {
  sea.tides.yearly.filter(own => if sea.periods.first() is some(main) {
    own.tide.waves.any(it => it.period == main)
  } else {
    true
  })
}

// How fast the sea rose, in millimetres a year. A fit that lost the main tide can have any mean.
pub fn slope(sea: Separation) -> F64? {
  // It rests on every sound year, and on no other.
  claim (result is none) == (sound_years(sea).size < 5)
  claim identical(result, least_squares_slope(sound_years(sea)))

  lost = sea.lost_main_period()?.years else []
  least_squares_slope(sea.tides.yearly.filter(it => not lost.has(it.year)))
}

fn least_squares_slope(yearly: [YearTide]) -> F64? {
  claim (result is none) == (yearly.size < 5)

  if yearly.size < least_years_for_a_slope { return none }

  middle = math.sum_of(yearly, it => F64(it.year)) / F64(yearly.size)
  offsets = yearly.map(it => F64(it.year) - middle)
  millimetres = yearly.map(it => 10.0 * it.tide.mean)
  math.dot(offsets, millimetres) / math.dot(offsets, offsets)
}
