// The regular tide: a mean level, and one wave for each period that the readings can support.
import math { tau }
import ./least_squares { Solver, Sums }
import ./periods { Period }
import ./record { Level, Reading }

// A period is left out unless this much of it differs from the mean and the earlier periods. Two
// near twins would otherwise grow huge and cancel, and go wild wherever there were no readings.
const least_distinct_share = 0.5

pub data Wave { period: Period, cosine: F64, sine: F64 }

pub fn Wave.amplitude(self) -> F64 { @cosine.hypot(@sine) }

pub data Tide { mean: F64, waves: List<Wave> }

// The predicted level, to the nearest centimetre.
pub fn Tide.level(self, minute: Int) -> Level {
  var level = @mean
  for wave in @waves {
    angle = phase(wave.period, minute)
    level += wave.cosine * angle.cos() + wave.sine * angle.sin()
  }

  level.round().to_int_clamped(-1_000_000, 1_000_000)
}

fn phase(period: Period, minute: Int) -> F64 {
  turns = F64(minute) / (period.hours * 60.0)
  tau * (turns - turns.floor())
}

// The tide that comes closest to the readings, by least squares.
pub fn fit(readings: [Reading], periods: [Period]) -> Tide {
  proved require readings.size > 0

  sums = sums_over(readings, periods)

  // A cosine or a sine that's like no other term has squares that average a half.
  least_own = least_distinct_share * F64(readings.size) / 2.0
  var solver = Solver(), kept = List<Period>()
  _ = solver.accept(sums, [0], least_own)
  for i, period in periods {
    if solver.accept(sums, [2 * i + 1, 2 * i + 2], least_own) { kept.push(period) }
  }

  weights = solver.weights(sums)
  waves = List.filled_by(kept.size, i => Wave {
    period: kept[i],
    cosine: weights[2 * i + 1],
    sine: weights[2 * i + 2],
  })

  Tide { mean: weights[0], waves }
}

// Term 0 is the mean, and each period then has a cosine and a sine.
fn sums_over(readings: [Reading], periods: [Period]) -> Sums {
  var terms = List.filled(2 * periods.size + 1, 1.0)
  var sums = Sums(terms.size)
  for reading in readings {
    for i, period in periods {
      angle = phase(period, reading.minute)
      terms[2 * i + 1] = angle.cos()
      terms[2 * i + 2] = angle.sin()
    }

    sums.add(terms, F64(reading.level))
  }

  sums
}
