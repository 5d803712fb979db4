// Invents years of readings for a North Sea gauge, with weather, winter storms and outages.
import math
import random { Rng }
import time
import ./clock { Span, day, hour, midnight }
import ./periods
import ./record { Reading, Record }
import ./turns

const first_year = 2015
const years = 6
const step = 30

// These are in centimetres, in the order of `periods.standard`, and are much like Vlissingen's.
pub const amplitudes = [
  152.0, 42.0, 25.0, 12.0, 11.0, 7.0, 8.0, 11.0, 11.0, 12.0, 8.0, 7.0, 7.0, 4.0, 3.0, 7.0,
]

// The wind piles the water up over `rise` hours, and it drains away over `fall`.
data Gale { peak: Int, height: F64, rise: F64, fall: F64 }

fn Gale.level(self, minute: Int) -> F64 {
  hours = F64(minute - @peak) / 60.0
  if hours.abs() > 72.0 { return 0.0 }
  spread = hours / if hours < 0.0 { @rise } else { @fall }

  // A sharp peak stands on a swell that's three times as long.
  @height * (0.65 * (-spread * spread).exp() + 0.35 * (-spread * spread / 9.0).exp())
}

pub fn record(seed: Int) -> Record {
  var rng = random.new(seed)
  phases = List.filled_by(amplitudes.size, _ => rng.float())
  gales = invent_gales(edit rng)
  outages = invent_outages(edit rng, gales)

  var readings = List<Reading>(), weather = 0.0, drift = 0.0
  for minute in new_year(first_year)..new_year(first_year + years) by step {
    drift = 0.93 * drift + 0.22 * rng.normal()
    weather = 0.985 * weather + drift * roughness(minute)
    if outages.any(outage => outage.has(minute)) { continue }

    level = tide_level(phases, minute) + weather + math.sum_of(gales, gale => gale.level(minute))
    readings.push(Reading { minute, level: level.round().to_int_clamped(-2000, 2000) })
  }

  Record.of(readings) else panic("the readings were made in order")
}

fn new_year(year: Int) -> Int { midnight(time.Date { year, month: 1, day: 1 }) }

fn tide_level(phases: [F64], minute: Int) -> F64 {
  var level = 4.0
  for i, period in periods.standard {
    level += amplitudes[i] * turns.cos(period.turns_at(F64(minute)) + phases[i])
  }

  level
}

// The weather is twice as rough in January as in July.
fn roughness(minute: Int) -> F64 { 0.75 + 0.25 * turns.cos(F64(minute) / F64(day) / 365.25) }

// Each winter has one in November or early December, and may have two more after New Year.
fn invent_gales(edit rng: Rng) -> List<Gale> {
  var gales = List<Gale>()
  for year in first_year..first_year + years {
    for first_day in [4, 45, 305] {
      if first_day < 305 and rng.chance(0.3) { continue }
      gales.push(Gale {
        peak: new_year(year) + first_day * day + rng.below(35 * day),
        height: 115.0 + 150.0 * rng.float().powi(2),
        rise: 3.0 + 3.0 * rng.float(),
        fall: 4.0 + 7.0 * rng.float(),
      })
    }
  }

  gales
}

// The gauge is down for repairs now and then, and one storm knocks it out.
fn invent_outages(edit rng: Rng, gales: [Gale]) -> List<Span> {
  var outages = List<Span>()
  for year in first_year..first_year + years by 2 {
    from = new_year(year) + rng.between(100, 260) * day
    outages.push(Span { from, to: from + rng.between(2, 24) * day })
  }

  knocked_out = gales[rng.below(gales.size)].peak + 9 * hour
  outages + [Span { from: knocked_out, to: knocked_out + 14 * hour }]
}
