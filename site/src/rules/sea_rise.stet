// How fast the sea rose, from one full year's mean to the next.
import math
import ./tides { YearTide }

// With fewer years than this, the slope would be mostly weather.
pub const least_years_for_a_slope = 5

// The least squares slope of the means, in millimetres a year.
pub fn slope(yearly: [YearTide]) -> F64? {
  claim (result is none) == (yearly.size < 5)

  if yearly.size < least_years_for_a_slope { return none }

  middle = math.sum_of(yearly, it => F64(it.year)) / F64(yearly.size)
  offsets = yearly.map(it => F64(it.year) - middle)
  millimetres = yearly.map(it => 10.0 * it.tide.mean)
  math.dot(offsets, millimetres) / math.dot(offsets, offsets)
}
