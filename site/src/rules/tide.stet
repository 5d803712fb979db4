// The regular tide: a mean level, and one wave for each period that the readings can support.
import math { tau }
import ./least_squares { Solver, Sums }
import ./periods { Period }
import ./record { Level, Reading }
import ./turns

// A period is left out unless this much of it differs from the mean and the earlier periods. Two
// near twins would otherwise grow huge and cancel, and go wild wherever there were no readings.
const least_distinct_share = 0.5

// A crowd of periods can cancel in the same way, though each passes that test. So a period is also
// left out if an earlier one would then differ from all the rest by less than this.
const least_remaining_share = 0.1

// The sums are quickest when a batch's columns fit in the processor's cache.
const batch_size = 512

// The amplitude is in centimetres, and the lag is in turns.
pub data Wave { period: Period, amplitude: F64, lag: F64 }

fn Wave.new(period: Period, cosine: F64, sine: F64) -> Wave {
  Wave { period, amplitude: cosine.hypot(sine), lag: sine.atan2(cosine) / tau }
}

pub data Tide { mean: F64, waves: List<Wave> }

// Returns none if the fit left this period out.
pub fn Tide.wave(self, period: Period) -> read Wave? {
  @waves.first_where(it => it.period == period)
}

// The mean in whole centimetres, as the page gives it.
pub fn Tide.whole_mean(self) -> Level { @mean.round().to_int_clamped(-1_000_000, 1_000_000) }

// The predicted level, to the nearest centimetre.
pub fn Tide.level(self, minute: Int) -> Level {
  time = F64(minute)
  var level = @mean
  for wave in @waves {
    level += wave.amplitude * turns.cos(wave.period.turns_at(time) - wave.lag)
  }

  level.round().to_int_clamped(-1_000_000, 1_000_000)
}

// The tide that comes closest to the readings, by least squares. The page runs this as Wasm.
export fn fit(readings: [Reading], periods: [Period]) -> Tide {
  require readings.size > 0

  sums = sums_over(readings, periods)

  // A cosine or a sine that's like no other term has squares that average a half.
  least_own = least_distinct_share * F64(readings.size) / 2.0
  least_left = least_remaining_share * F64(readings.size) / 2.0
  var solver = Solver(), kept = List<Period>()
  _ = solver.accept(sums, [0], least_own, least_left)
  for i, period in periods {
    if solver.accept(sums, [2 * i + 1, 2 * i + 2], least_own, least_left) { kept.push(period) }
  }

  weights = solver.weights(sums)
  waves = List.filled_by(kept.size, i => Wave(kept[i], weights[2 * i + 1], weights[2 * i + 2]))
  Tide { mean: weights[0], waves }
}

// Term 0 is the mean, and each period then has a cosine and a sine.
fn sums_over(readings: [Reading], periods: [Period]) -> Sums {
  var sums = Sums(2 * periods.size + 1)
  for batch in readings.chunks(batch_size) {
    minutes = batch.map(reading => F64(reading.minute))
    var columns: List<List<F64>> = [List.filled(batch.size, 1.0)]
    for period in periods {
      columns.push(minutes.map(minute => turns.cos(period.turns_at(minute))))
      columns.push(minutes.map(minute => turns.sin(period.turns_at(minute))))
    }

    sums.add(columns, batch.map(reading => F64(reading.level)))
  }

  sums
}
