// Tells the readings of a failing gauge from those of the sea.
import ../clock { hour }
import ../record { Reading, is_gap, is_in_order }

// This is about one tide, in which a working gauge would have seen the sea rise and fall.
const least_stuck_time = 12 * hour

// The sea doesn't jump by more centimetres than this, and come straight back.
const largest_jump = 100

pub data Dropped { stuck: Int = 0, spikes: Int = 0 }

// Adds to a message what was dropped, if anything was.
pub fn Dropped.after(self, message: Str) -> Text {
  var counts = List<Text>()
  if @stuck > 0 { counts.push(@stuck.with_noun("stuck reading")) }
  if @spikes > 0 { counts.push(@spikes.with_noun("spike")) }
  if counts.is_empty() { return message }
  "{message} Dropped {counts.join(" and ")}."
}

// The specs below spell their figures out, so that a slip in a constant breaks a proof. 12 * 60 is
// the `least_stuck_time`, 100 is the `largest_jump`, and 90 is the longest pause that isn't a gap.

// The readings from `first` to `last` have one level, and no gap.
spec fn is_held(readings: [Reading], first: Int, last: Int) -> Bool {
  0 <= first <= last < readings.size
    and every i in first..=last { readings[i].level == readings[first].level }
    and every i in first..last { readings[i + 1].minute - readings[i].minute <= 90 }
}

pub spec fn is_stuck(readings: [Reading], at: Int) -> Bool {
  any first in 0..=at {
    any last in at..readings.size {
      is_held(readings, first, last) and readings[last].minute - readings[first].minute >= 12 * 60
    }
  }
}

pub spec fn is_spike(readings: [Reading], at: Int) -> Bool {
  if not (0 < at < readings.size - 1) { return false }
  (own, neighbours) = (readings[at], [readings[at - 1], readings[at + 1]])
  neighbours.all(it => (it.minute - own.minute).abs() <= 90)
    and (neighbours.all(it => own.level > it.level + 100)
      or neighbours.all(it => own.level < it.level - 100))
}

pub spec fn is_sound(readings: [Reading], at: Int) -> Bool {
  not is_stuck(readings, at) and not is_spike(readings, at)
}

pub spec fn sound_readings(readings: [Reading]) -> [Reading] {
  range_list(0, readings.size).filter(i => is_sound(readings, i)).map(i => readings[i])
}

pub data Screened { readings: List<Reading>, dropped: Dropped }

// Each reading is judged once, among all of the others, so dropping one never condemns another.
pub fn screen(readings: [Reading]) -> Screened {
  proved require is_in_order(readings)
  claim result.readings == sound_readings(readings)
  claim is_in_order(result.readings) and result.readings.all(it => readings.has(it))
  claim result.dropped.stuck == range_list(0, readings.size).count(i => is_stuck(readings, i))
  claim result.dropped.spikes == range_list(0, readings.size).count(i => is_spike(readings, i))

  // Each reading that goes is counted just once.
  claim result.readings.size + result.dropped.stuck + result.dropped.spikes == readings.size

  // No storm loses its crest, however high, if the sea was seen to rise to it by a metre or less.
  claim every i in 1..readings.size - 1 {
    crest = readings[i]
    if 0 < crest.level - readings[i - 1].level <= 100 and readings[i + 1].level < crest.level {
      result.readings.has(crest)
    }
  }

  stuck = stuck_flags(readings)
  var kept = List<Reading>(), dropped = Dropped {}
  for at, reading in readings {
    invariant kept == range_list(0, at).filter(i => is_sound(readings, i)).map(i => readings[i])
    invariant dropped.stuck == range_list(0, at).count(i => is_stuck(readings, i))
    invariant dropped.spikes == range_list(0, at).count(i => is_spike(readings, i))
    invariant kept.size + dropped.stuck + dropped.spikes == at

    if stuck[at] {
      dropped.stuck += 1
    } else if jumps_and_returns(readings, at) {
      dropped.spikes += 1
    } else {
      kept.push(reading)
    }
  }

  Screened { readings: kept, dropped }
}

fn stuck_flags(readings: [Reading]) -> List<Bool> {
  proved require is_in_order(readings)
  claim result.size == readings.size and every i, flag in result { flag == is_stuck(readings, i) }

  var flags = List<Bool>()
  for last in 0..readings.size {
    // The flags reach to where the level that's now held began.
    invariant flags.size <= last and not repeats(readings, flags.size)
    invariant flags.size == last or is_held(readings, flags.size, last)

    // A run is only judged once it has ended, so the flags so far are final.
    invariant every i, flag in flags { flag == is_stuck(readings, i) }

    if repeats(readings, last + 1) { continue }

    first = flags.size
    is_long = readings[last].minute - readings[first].minute >= least_stuck_time
    flags.grow_by(last + 1 - first, is_long)
  }

  flags
}

// Whether the reading at this position has the level of the one before, with no gap between them.
fn repeats(readings: [Reading], at: Int) -> Bool {
  0 < at < readings.size
    and readings[at].level == readings[at - 1].level
    and not is_gap(readings[at - 1], readings[at])
}

fn jumps_and_returns(readings: [Reading], at: Int) -> Bool {
  proved require is_in_order(readings)
  claim result == is_spike(readings, at)

  if at <= 0 or at >= readings.size - 1 { return false }
  (before, own, after) = (readings[at - 1], readings[at], readings[at + 1])
  if is_gap(before, own) or is_gap(own, after) { return false }
  own.level - max(before.level, after.level) > largest_jump
    or min(before.level, after.level) - own.level > largest_jump
}
