// Hourly records from 1 January 2024, for page tests that load their readings as a person would.
import ../rules/clock { hour }
import ../rules/helpers { minute_at, raised, wave_level }
import ../rules/record { Reading }

pub fn jan(day: Int, hours: Int) -> Int {
  minute_at("2024-01-01 00:00") + ((day - 1) * 24 + hours) * hour
}

pub fn feb(day: Int, hours: Int) -> Int { jan(31 + day, hours) }

// Each wave is an amplitude and a period, and `weather` gives what's added at each hour.
pub fn sea_of(count: Int, waves: [(F64, F64)], weather: fn(Int) -> Int) -> List<Reading> {
  start = jan(1, 0)
  List.filled_by(count, h => Reading {
    minute: start + h * hour,
    level: wave_level(h, waves) + weather(h),
  })
}

// Weather that holds one height from one hour to another, both included.
pub fn plateau(h: Int, height: Int, from: Int, to: Int) -> Int {
  if from <= h <= to { height } else { 0 }
}

// Weather that lasts eight hours on each side of its crest.
pub fn peak(h: Int, height: Int, crest: Int) -> Int {
  max(0, height - height / 8 * (h - crest).abs())
}

// All of January and February, with a tide of 100 cm.
pub fn calm_record(period: F64 = 12.0) -> List<Reading> { sea_of(1440, [(100.0, period)], _ => 0) }

pub fn storm_record(period: F64 = 12.0) -> List<Reading> {
  raised(calm_record(period: period), 120, "2024-01-20 03:00", "2024-01-21 03:00")
}

// The storm record, with one level at these times and all between.
pub fn held_at(level: Int, from: Int, to: Int) -> List<Reading> {
  storm_record().map(it => if from <= it.minute <= to { Reading { ..it, level } } else { it })
}
