import ./clock { day, hour }
import ./helpers { at, sun }
import ./periods { standard }

const moon = Period { name: "M2", hours: 12.4206012 }

// A mean of 20 cm, with waves of 100 and 30 cm, written without the code under test.
fn known_level(minute: Int) -> Int {
  hours = F64(minute) / 60.0
  level = 20.0 + 100.0 * (tau * hours / 12.4206012 - 1.0).cos() + 30.0 * (tau * hours / 12.0).sin()
  level.round().to_int_clamped(-999, 999)
}

fn known_readings(days: Int) -> List<Reading> {
  List.filled_by(days * 24, i => at(i, known_level(i * hour)))
}

test "the fit finds a known tide, and predicts it years later" {
  tide = fit(known_readings(30), [moon, sun])
  expect tide.mean.is_near(20.0, 0.1)
  expect tide.waves.map(wave => wave.amplitude.round()) == [100.0, 30.0]
  for minute in 900 * day..901 * day by 37 {
    expect (tide.level(minute) - known_level(minute)).abs() <= 1
  }
}

test "a long gap doesn't pull the tide toward zero" {
  readings = known_readings(60).filter(reading => not (10 * day <= reading.minute < 45 * day))
  tide = fit(readings, [moon, sun])
  expect tide.mean.is_near(20.0, 0.1)
  expect tide.waves.map(wave => wave.amplitude.round()) == [100.0, 30.0]
}

test "periods that a record is too short to tell apart are left out" {
  names = fit(known_readings(30), standard).waves.map(wave => wave.period.name)
  expect standard.map(it => it.name).filter(it => not names.has(it)) == ["K2", "NU2", "P1", "SA"]
  expect fit(known_readings(3), [moon, sun]).waves.map(wave => wave.period) == [moon]
}

test "a repeated period, and one that the readings can't see, are left out" {
  twin = Period { name: "twin", hours: moon.hours }
  quick = Period { name: "quick", hours: 2.0 }
  tide = fit(known_readings(30), [moon, twin, quick, sun])
  expect tide.waves.map(wave => (wave.period, wave.amplitude.round()))
    == [(moon, 100.0), (sun, 30.0)]
}

// Each of these is distinct enough from those before it, and yet together they can cancel.
test "a crowded list of periods doesn't send the tide wild where there were no readings" {
  crowd = List.filled_by(120, i => Period { name: "P{i}", hours: 2.0 + 0.02 * F64(i) })
  days = each(2, 4, 10)
  tide = fit(known_readings(days), crowd)

  // The sea itself stays within 150 cm of zero.
  for hours in days * 24..(days + 2) * 24 { expect tide.level(hours * hour).abs() <= 300 }
}

expect fit([at(5, 42)], standard) == Tide { mean: 42.0, waves: [] }

// This is what makes a fit the least squares one, however it was worked out.
test "what the fit leaves has nothing in common with any of its waves" (points: List<(u16, i8)>) {
  readings = [at(0, 0)] + points.map(point => at(point.0, point.1))
  tide = fit(readings, standard)
  for wave in tide.waves {
    var with_cosine = 0.0, with_sine = 0.0
    for reading in readings {
      left = F64(reading.level - tide.level(reading.minute))
      angle = tau * F64(reading.minute) / 60.0 / wave.period.hours
      with_cosine += left * angle.cos()
      with_sine += left * angle.sin()
    }

    // Rounding moves each predicted level by up to half a centimetre.
    expect max(with_cosine.abs(), with_sine.abs()) <= 0.5 * F64(readings.size)
  }
}
