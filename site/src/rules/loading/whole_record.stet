// Judges a text's readings as a whole, once its lines have been read.
import ../record { Reading, Record, is_in_order, longest_step }
import ../separation { least_calm_readings }
import ./problem { Problem }
import ./screening { Dropped }

// A record that moves less than this is nearly always in metres.
pub const least_range = 15

// A reading that's repeated counts once, and two levels for one time are refused.
pub fn in_order(take readings: List<Reading>) -> List<Reading> {
  // No reading is lost, and none is made up to fill a gap.
  claim if succeeds { is_in_order(result) }
  claim if succeeds { (old readings).all(it => result.has(it)) }
  claim if succeeds { result.all(it => (old readings).has(it)) }
  claim fails == any one in old readings {
    (old readings).any(other => other.minute == one.minute and other.level != one.level)
  }

  readings.sort_by(reading => reading.minute)
  var distinct = List<Reading>()
  for reading in readings {
    if distinct.last() is some(last) and last.minute == reading.minute {
      if last != reading { fail Problem.conflict(reading.minute) }
    } else {
      distinct.push(reading)
    }
  }

  distinct
}

// Refuses what's left after screening if it's too short, too sparse or too flat.
pub fn checked(take readings: List<Reading>, dropped: Dropped) -> Record {
  proved require is_in_order(readings)
  claim if succeeds { result.readings == old readings }

  if readings.size < least_calm_readings { fail Problem.too_few(readings.size, dropped) }

  steps =
    List.filled_by(readings.size - 1, i => readings[i + 1].minute - readings[i].minute).sorted()
  usual_step = steps[steps.size / 2]
  if usual_step > longest_step { fail Problem.too_sparse(usual_step, dropped) }

  levels = readings.map(reading => reading.level).sorted()
  if levels[levels.size - 1] - levels[0] < least_range { fail Problem.too_flat(dropped) }

  Record.of(readings) else panic("the readings were sorted, and repeats removed")
}
