// Tells the readings of a failing gauge from those of the sea.
import ./record { Reading }

// The readings from `first` to `last` have one level, and no gap.
spec fn is_held(readings: [Reading], first: Int, last: Int) -> Bool {
  0 <= first <= last < readings.size
    and every i in first..=last { readings[i].level == readings[first].level }
    and every i in first..last { readings[i + 1].minute - readings[i].minute <= 90 }
}

pub spec fn is_stuck(readings: [Reading], at: Int) -> Bool {
  any first in 0..=at {
    any last in at..readings.size {
      is_held(readings, first, last) and readings[last].minute - readings[first].minute >= 12 * 60
    }
  }
}

pub spec fn sound_readings(readings: [Reading]) -> [Reading] {
  range_list(0, readings.size).filter(i => not is_stuck(readings, i)).map(i => readings[i])
}
