// Slides a storm's remainder along the tide. That's rough, since a real surge changes with the
// depth of the water under it.
import time { Year }
import ./clock { Span, day, hour, length_text }
import ./record { Reading, during, highest }
import ./separation { Separation }
import ./tides { Basis, Tides }
import ./years { year_text }

pub const step = 10

// Anything longer isn't one storm, and would take too long to try at every timing.
pub const longest_storm = 10 * day

// How far a storm may slide each way. The second is half the time from one spring tide to the next.
pub table Range | label: Str            | minutes: Int {
  half_day      | "Within one tide"     | 6 * hour + 20
  fortnight     | "Neap to spring tide" | 7 * day + 12 * hour
}

// The nearest shift to `minutes` that's a whole number of steps and is in range.
pub fn Range.nearest(self, minutes: Int) -> Int {
  claim -@minutes <= result <= @minutes and result % step == 0
  claim (result - minutes.clamp(-@minutes, @minutes)).abs() <= 5

  (minutes.clamp(-@minutes, @minutes) + step / 2).floor_div(step) * step
}

// What's added to a storm's levels to bring it to the sea level of a year. It may be negative.
pub data Lift { year: Year, centimetres: Int }

// From the mean on a storm's card to the latest full year's. Returns none with one tide.
pub fn lift_to_latest(tides: Tides, basis: Basis) -> Lift? {
  claim (result is none) == tides.yearly.is_empty()
  claim if result is some(lift) {
    tides.yearly.all(it => it.year <= lift.year)
      and tides.yearly.any(
        it => it.year == lift.year and basis.mean + lift.centimetres == it.tide.whole_mean()
      )
  }

  latest = try tides.yearly.last()
  Lift { year: latest.year, centimetres: latest.tide.whole_mean() - basis.mean }
}

pub fn added_by(lift: Lift?) -> Int {
  claim if lift is some(it) { result == it.centimetres } else { result == 0 }

  lift?.centimetres else 0
}

// A storm that never happened. Other files only get one from `suppose`, and label whatever they
// get. The ranking has no way to take one.
pub type Hypothetical {
  pub readonly shift: Int,
  pub readonly lift: Lift?,
  pub readonly remainders: List<Reading>,
  pub readonly levels: List<Reading>,
  pub readonly peak: Reading,
}
  claim @levels.has(@peak) and @levels.all(it => it.level <= @peak.level)

// The one place that decides whether a storm is hypothetical. Any shift or lift makes it so, even a
// lift of 0 cm. Returns none for a storm as it happened, and for one with no readings to move.
pub fn suppose(sea: Separation, storm: Span, shift: Int, lift: Lift?) -> Hypothetical? {
  claim (result is none) == ((shift == 0 and lift is none) or sea.remainders(storm).is_empty())
  claim if result is not none { identical(result, slide(sea, storm, shift, lift: lift)) }

  if shift == 0 and lift is none { return none }
  slide(sea, storm, shift, lift: lift)
}

// Moves the storm `shift` minutes later, and lifts it. Returns none if it has no readings.
fn slide(sea: Separation, storm: Span, shift: Int, lift: Lift? = none) -> Hypothetical? {
  claim (result is none) == sea.remainders(storm).is_empty()
  claim if result is some(moved) {
    moved.shift == shift and moved.lift == lift and moved.levels.size == sea.remainders(storm).size
  }

  claim if result is some(moved) {
    every i, real in sea.remainders(storm) {
      moved.levels[i].minute == real.minute + shift
        and moved.levels[i].level
          == real.level + sea.tides.level(real.minute + shift) + added_by(lift)
    }
  }

  claim if result is some(moved) {
    has_its_peak(Timing { shift, peak: moved.peak.level }, sea.remainders(storm), sea.tides, lift)
  }

  // The remainder is drawn at its new time, and is otherwise just as it was.
  claim if result is some(moved) {
    moved.remainders.size == moved.levels.size and every i, real in sea.remainders(storm) {
      moved.remainders[i].minute == real.minute + shift and moved.remainders[i].level == real.level
    }
  }

  remainders = sea.remainders(storm).map(it => Reading { ..it, minute: it.minute + shift })
  levels = remainders.map(it => Reading {
    ..it,
    level: it.level + sea.tides.level(it.minute) + added_by(lift),
  })

  peak = try highest(levels)
  Hypothetical { shift, lift, remainders, levels, peak }
}

// With no shift and no lift, the sums give back exactly what the gauge saw.
pub proof fn no_shift_is_what_happened(sea: Separation, storm: Span) {
  claim if slide(sea, storm, 0) is some(moved) {
    moved.levels == during(sea.record.readings, storm)
  }
}

// The words for a shifted or lifted storm's height, wherever the page gives it.
pub fn Hypothetical.label(self) -> Text {
  claim result.starts_with("Hypothetical")
  claim result.ends_with(" {@peak.level} cm")
  claim if @lift is some(it) { result.contains(year_text(it.year)) }

  lift = @lift else return "Hypothetical: {@peak.level} cm"
  "Hypothetical at {year_text(lift.year)} sea level: {@peak.level} cm"
}

// What was supposed, for each line of the storm's file.
pub fn Hypothetical.note(self) -> Text {
  claim result.starts_with("Hypothetical")
  claim if @lift is some(it) { result.contains(year_text(it.year)) }

  timing = if @shift == 0 { "" } else { " {shift_text(@shift)}" }
  sea_level = @lift.map(it => " at {year_text(it.year)} sea level") else ""
  "Hypothetical:{timing}{sea_level}"
}

pub fn shift_text(shift: Int) -> Text {
  if shift == 0 { return "as it happened" }
  "{length_text(shift.abs())} {if shift < 0 { "earlier" } else { "later" }}"
}

pub data Timing { shift: Int, peak: Int }

// It's the highest that these remainders reach on the tide, when they're moved by its shift
// and lifted.
pub spec fn has_its_peak(timing: Timing, remainders: [Reading], tides: Tides, lift: Lift?) -> Bool {
  unlifted = timing.peak - added_by(lift)
  remainders.any(it => it.level + tides.level(it.minute + timing.shift) == unlifted)
    and remainders.all(it => it.level + tides.level(it.minute + timing.shift) <= unlifted)
}

// The height that the storm would reach at each step of the range, from earliest to latest.
pub fn timings(sea: Separation, storm: Span, range: Range, lift: Lift? = none) -> List<Timing> {
  claim result.size == if sea.remainders(storm).is_empty() { 0 } else { 2 * range.minutes / 10 + 1 }
  claim every i, timing in result { timing.shift == 10 * i - range.minutes }
  claim every timing in result { has_its_peak(timing, sea.remainders(storm), sea.tides, lift) }

  (remainders, added) = (sea.remainders(storm), added_by(lift))

  // Most shifts land on the same minutes, and the tide is slow to work out.
  var tide_at = Map<Int, Int>(), found = List<Timing>()
  for shift in -range.minutes..=range.minutes by step {
    invariant every minute, level in tide_at { level == sea.tides.level(minute) }
    invariant 10 * found.size == shift + range.minutes and (found.is_empty() or remainders.size > 0)

    // The tides that were stored are true ones, so each peak so far is right.
    invariant every timing in found { has_its_peak(timing, remainders, sea.tides, lift) }

    var peak: Int? = none
    for at, real in remainders {
      invariant if peak is some(so_far) {
        has_its_peak(Timing { shift, peak: so_far }, remainders[..at], sea.tides, lift)
      } else {
        at == 0
      }

      minute = real.minute + shift
      if not tide_at.has(minute) { tide_at[minute] = sea.tides.level(minute) }
      level = real.level + added + (tide_at.get(minute) else panic("the tide was just stored"))
      peak = max(level, peak else level)
    }

    found.push(Timing { shift, peak: peak else break })
  }

  found
}

pub spec fn is_nearest_of_its_height(timing: Timing, tried: [Timing]) -> Bool {
  tried.all(other => other.peak != timing.peak or timing.shift.abs() <= other.shift.abs())
}

// The timing that gives the highest water. Of those that tie, it's the nearest to what happened.
pub fn worst(tried: [Timing]) -> Timing? {
  claim (result is none) == tried.is_empty()
  claim if result is some(it) { tried.has(it) and tried.all(other => other.peak <= it.peak) }
  claim if result is some(it) { is_nearest_of_its_height(it, tried) }

  tried.min_by(it => (-it.peak, it.shift.abs()))
}

pub fn mildest(tried: [Timing]) -> Timing? {
  claim (result is none) == tried.is_empty()
  claim if result is some(it) { tried.has(it) and tried.all(other => other.peak >= it.peak) }
  claim if result is some(it) { is_nearest_of_its_height(it, tried) }

  tried.min_by(it => (it.peak, it.shift.abs()))
}

// Wherever the slider is put, the curve has that timing, with the height that sliding there gives.
// So no slide in the range is higher than the worst timing, or lower than the mildest.
pub proof fn the_curve_agrees_with_the_slider(
  sea: Separation,
  storm: Span,
  range: Range,
  minutes: Int,
  lift: Lift?,
) {
  shift = range.nearest(minutes)
  claim if timings(sea, storm, range, lift: lift) returns tried
      and slide(sea, storm, shift, lift: lift) returns some(moved) {
    tried.any(it => it.shift == shift and it.peak == moved.peak.level)
  }

  if timings(sea, storm, range, lift: lift) returns tried
      and slide(sea, storm, shift, lift: lift) returns some(_) {
    at = (shift + range.minutes) / 10
    prove 0 <= at < tried.size and tried[at].shift == shift
  }
}

// The buttons lead to the very height that they found.
pub proof fn each_timing_can_be_slid_to(
  sea: Separation,
  storm: Span,
  range: Range,
  timing: Timing,
  lift: Lift?,
) {
  require timings(sea, storm, range, lift: lift).has(timing)
  claim range.nearest(timing.shift) == timing.shift
  claim if slide(sea, storm, timing.shift, lift: lift) returns slid {
    slid is some(moved) and moved.peak.level == timing.peak
  }
}
