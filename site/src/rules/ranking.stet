// Ranks the marked storms by their surge. This file knows nothing of shifted storms.
import ./clock { Span }
import ./high_waters { Pair }
import ./marks
import ./record { Reading, during, highest, is_unbroken }
import ./separation { Separation }
import ./tides { Basis }

pub data Storm {
  span: Span,

  // Of the storm's high waters, the one with the largest surge. It's none if none was paired.
  worst: Pair?,
  pair_count: Int,

  // These are none if the mark has no readings at all.
  highest: Reading?,
  peak_remainder: Reading?,

  // The sea may have gone higher than the gauge saw, in a gap or beyond an end of the record.
  has_gap: Bool,

  // A storm's year is that of the time that it's known by.
  basis: Basis,
}

// Storms that tie share a place. One that can't be measured has none.
pub data Ranked { storm: Storm, by_surge: Int?, by_height: Int? }

pub fn Storm.surge(self) -> Int? {
  claim if @worst is some(pair) { result == pair.surge() } else { result is none }

  @worst.map(pair => pair.surge())
}

pub fn Storm.height(self) -> Int? {
  claim if @highest is some(top) { result == top.level } else { result is none }

  @highest.map(reading => reading.level)
}

// The time that a storm is known by.
pub fn Storm.minute(self) -> Int { known_by(@span, @worst) }

fn known_by(span: Span, worst: Pair?) -> Int {
  if worst is some(pair) { pair.observed.minute } else { span.middle() }
}

// Lists each storm once, with the largest surge first, and those that have none last.
pub fn rank(sea: Separation) -> List<Ranked> {
  claim is_permutation(result.map(it => it.storm.span), sea.marks.spans)
  claim every it in result { is_measured(it.storm, sea) }
  claim every it in result { has_its_peak_remainder(it.storm, sea) }
  claim every it in result { has_its_gap_flag(it.storm, sea.record.readings) }
  claim every it in result { it.storm.basis == sea.tides.basis(it.storm.minute()) }

  // The table finds a storm's mark by its time, so no row can lead to another storm.
  claim every it in result { it.storm.span.has(it.storm.minute()) }
  claim every i in 1..result.size {
    not exceeds(result[i].storm.surge(), result[i - 1].storm.surge())
  }

  claim every it in result {
    larger = result.count(other => exceeds(other.storm.surge(), it.storm.surge()))
    if it.storm.worst is none { it.by_surge is none } else { it.by_surge == larger + 1 }
  }

  claim every it in result {
    higher = result.count(other => exceeds(other.storm.height(), it.storm.height()))
    if it.storm.highest is none { it.by_height is none } else { it.by_height == higher + 1 }
  }

  gaps = sea.record.gaps()
  var storms = sea.marks.spans.map(span => measure(sea, span, gaps))
  spec unsorted = storms
  prove unsorted.map(storm => storm.span) == sea.marks.spans

  storms.sort_by(storm => (storm.worst is none, -(storm.surge() else 0)))
  proof permutation_map(storms, unsorted, storm => storm.span)

  ranking = storms.map(storm => placed(storm, storms))
  prove ranking.map(it => it.storm.span) == storms.map(storm => storm.span)

  ranking
}

fn placed(storm: Storm, storms: [Storm]) -> Ranked {
  larger = storms.count(other => exceeds(other.surge(), storm.surge()))
  higher = storms.count(other => exceeds(other.height(), storm.height()))
  Ranked {
    storm,
    by_surge: if storm.worst is none { none } else { larger + 1 },
    by_height: if storm.highest is none { none } else { higher + 1 },
  }
}

// Any figure exceeds a missing one.
fn exceeds(one: Int?, other: Int?) -> Bool {
  claim result == match (one, other) {
    (some(a), some(b)) => a > b
    (some(_), none) => true
    (none, _) => false
  }

  figure = one else return false
  figure > (other else return true)
}

// The storm's surge is the largest of its own pairs', and its height is its own highest reading.
pub spec fn is_measured(storm: Storm, sea: Separation) -> Bool {
  pairs = sea.pairs.filter(pair => storm.span.has(pair.observed.minute))
  readings = sea.record.readings.filter(reading => storm.span.has(reading.minute))
  has_its_surge = match storm.worst {
    some(worst) => pairs.has(worst) and pairs.all(pair => pair.surge() <= worst.surge())
    none => pairs.is_empty()
  }

  has_its_height = match storm.highest {
    some(top) => readings.has(top) and readings.all(reading => reading.level <= top.level)
    none => readings.is_empty()
  }

  has_its_surge and has_its_height and storm.pair_count == pairs.size
}

// It's the furthest that any of the storm's own readings stood above the tide.
pub spec fn has_its_peak_remainder(storm: Storm, sea: Separation) -> Bool {
  readings = during(sea.record.readings, storm.span)
  peak = storm.peak_remainder else return readings.is_empty()
  readings.any(
    it => it.minute == peak.minute and it.level - sea.tides.level(it.minute) == peak.level
  ) and readings.all(it => it.level - sea.tides.level(it.minute) <= peak.level)
}

// A storm is flagged unless the gauge ran from before its first minute until after its last.
pub spec fn has_its_gap_flag(storm: Storm, readings: [Reading]) -> Bool {
  storm.has_gap == not is_unbroken(readings, storm.span.from - 1, storm.span.to)
}

fn measure(sea: Separation, span: Span, gaps: [Span]) -> Storm {
  proved require gaps == sea.record.gaps()
  claim result.span == span and is_measured(result, sea)
  claim has_its_peak_remainder(result, sea) and has_its_gap_flag(result, sea.record.readings)
  claim result.basis == sea.tides.basis(result.minute())

  pairs = sea.pairs.filter(pair => span.has(pair.observed.minute))
  worst = pairs.min_by(pair => -pair.surge())

  // A mark that stops just where the readings do is cut off too.
  around = span.widened(1)
  is_cut_off = around.from < sea.record.span().from or sea.record.span().to < around.to
  Storm {
    span,
    worst,
    pair_count: pairs.size,
    highest: highest(during(sea.record.readings, span)),
    peak_remainder: highest(sea.remainders(span)),
    has_gap: is_cut_off or gaps.any(gap => gap.overlaps(around)),
    basis: sea.tides.basis(known_by(span, worst)),
  }
}

// However many tides a storm spans, it can't come back lower down the list: any two storms there
// are at least a lull apart, so they share no high water.
pub proof fn no_storm_is_ranked_twice(sea: Separation, one: Int, other: Int) {
  ranking = rank(sea)

  require 0 <= one < other < ranking.size

  claim marks.is_well_before(ranking[one].storm.span, ranking[other].storm.span)
    or marks.is_well_before(ranking[other].storm.span, ranking[one].storm.span)
}

// However its mark was drawn, a storm only goes without a warning if the gauge was running before
// it and after it. Otherwise its worst may have come unseen.
pub proof fn an_unflagged_storm_was_seen_to_begin_and_end(sea: Separation, storm: Storm) {
  require rank(sea).any(it => it.storm == storm) and not storm.has_gap
  claim sea.record.readings.any(it => storm.span.from - 90 <= it.minute < storm.span.from)
  claim sea.record.readings.any(it => storm.span.to <= it.minute < storm.span.to + 90)

  prove has_its_gap_flag(storm, sea.record.readings)

  // These are the readings on either side of the mark.
  before = record.position_from(sea.record.readings, storm.span.from) - 1
  after = record.position_from(sea.record.readings, storm.span.to)
  prove 0 <= before and storm.span.from - 90 <= sea.record.readings[before].minute
  prove after < sea.record.readings.size and sea.record.readings[after].minute < storm.span.to + 90
}
