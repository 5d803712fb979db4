import ./tide { Tide }

fn slope_of(means: [(Int, F64)]) -> Text? {
  yearly = means.map(it => YearTide { year: it.0, tide: Tide { mean: it.1, waves: [] } })
  least_squares_slope(yearly).map(it => it.to_fixed(1))
}

// In the first, the line through the two ends would give 25.0. The second has years missing, and
// the third has means that would all round to 0.
test slope_of {
  [(1950, 0.0), (1951, 0.0), (1952, 0.0), (1953, 0.0), (1954, 10.0)]     => "20.0"
  [(1950, 90.0), (1951, 89.0), (1960, 80.0), (1961, 79.0), (2020, 20.0)] => "-10.0"
  [(1950, 0.0), (1951, 0.1), (1952, 0.2), (1953, 0.3), (1954, 0.4)]      => "1.0"
  [(1950, 0.0), (1951, 1.0), (1952, 2.0), (1953, 3.0)]                   => none
}
