// Cosines and sines of an angle in whole turns. A fit needs millions of them, and reading between
// the entries of a table is much quicker than the exact functions, with an error under a millionth.
import math { tau }

const slices = 4096
const cosines: List<F64> = List.filled_by(slices + 1, i => (tau * F64(i) / F64(slices)).cos())

pub fn cos(turns: F64) -> F64 {
  position = (turns - turns.floor()) * F64(slices)
  slice = position.to_int_clamped(0, slices - 1)
  cosines[slice] + (cosines[slice + 1] - cosines[slice]) * (position - F64(slice))
}

pub fn sin(turns: F64) -> F64 { cos(turns - 0.25) }

test "the table agrees with the exact functions" (thousandths: i32) {
  turns = F64(thousandths) / 1000.0
  expect cos(turns).is_near((tau * turns).cos(), 0.000_001)
  expect sin(turns).is_near((tau * turns).sin(), 0.000_001)
}
