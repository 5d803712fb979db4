// The lemmas that the storm search's claims rest on. Their figures are spelled out as its specs'
// are: 390 minutes is a margin, and 1470 is a margin and a lull.
part of storm_search

proof fn all_of_a_high_spell_is_stormy(spell: Spell, sea: Separation, threshold: Threshold) {
  require is_summed_up(spell, sea, threshold / 2) and spell.peak >= threshold
  claim every i in spell.first..=spell.last { is_stormy(sea, i, threshold) }
}

spec fn is_dealt_with(spell: Spell, marks: Marks, sea: Separation, threshold: Int) -> Bool {
  readings = sea.record.readings
  0 <= spell.first <= spell.last < readings.size
    and if spell.peak >= threshold
        and not share_a_mark(readings[spell.first], readings[spell.last], sea.marks.spans) {
          marks.spans.any(
            mark => mark.from <= readings[spell.first].minute - 390
              and readings[spell.last].minute + 390 < mark.to
          )
        }
}

proof fn high_spells_hold_every_storm(
  spells: [Spell],
  marks: Marks,
  sea: Separation,
  threshold: Threshold,
) {
  require are_all_the_spells(spells, sea, threshold / 2) and keeps(marks, sea.marks)
  require every spell in spells { is_dealt_with(spell, marks, sea, threshold) }
  claim has_every_margin(marks, sea, threshold) and has_every_storm(marks, sea, threshold)

  prove every i, reading in sea.record.readings {
    if is_stormy(sea, i, threshold) and not sea.marks.covers(reading.minute) {
      marks.spans.any(mark => mark.from <= reading.minute - 390 and reading.minute + 390 < mark.to)
    }
  }
}

proof fn calm_water_is_under_the_threshold(sea: Separation, threshold: Threshold) {
  require has_every_storm(sea.marks, sea, threshold)
  claim every calm in sea.marks.calm_readings(sea.record.readings) {
    calm.level - sea.tides.level(calm.minute) < threshold
  }
}

proof fn marking_a_storm_leaves_less_to_do(marks: Marks, sea: Separation, threshold: Threshold) {
  readings = sea.record.readings

  require keeps(marks, sea.marks)
  require has_every_storm(marks, sea, threshold) and not has_every_storm(sea.marks, sea, threshold)

  claim marks.calm_readings(readings).size <= sea.calm_count
  claim marks.calm_readings(readings).size < sea.calm_count
    or parting_count(readings, marks.spans) < parting_count(readings, sea.marks.spans)

  less_calm(readings, marks.spans, sea.marks.spans)
  fewer_partings(range_list(0, readings.size), readings, marks.spans, sea.marks.spans)
  a_join_is_between_neighbours(sea, marks, readings.size)

  // Two readings have come to share a mark, so either one was calm or two marks were joined.
  prove any last in 0..readings.size {
    any first in 0..=last {
      share_a_mark(readings[first], readings[last], marks.spans)
        and not share_a_mark(readings[first], readings[last], sea.marks.spans)
    }
  }

  prove joins_neighbours(readings, marks.spans, sea.marks.spans)
    or readings.any(it => is_calm(it, sea.marks.spans) and not is_calm(it, marks.spans))

  prove if joins_neighbours(readings, marks.spans, sea.marks.spans) {
    parting_count(readings, marks.spans) < parting_count(readings, sea.marks.spans)
  }
}

spec fn joins_neighbours(readings: [Reading], later: [Span], earlier: [Span]) -> Bool {
  any i in 1..readings.size {
    is_parted(readings, i, earlier) and not is_parted(readings, i, later)
  }
}

// If two marked readings before `end` have come to share a mark, so have two that are side by side.
proof fn a_join_is_between_neighbours(sea: Separation, marks: Marks, end: Int) {
  readings = sea.record.readings

  require 0 <= end <= readings.size

  claim joins_neighbours(readings, marks.spans, sea.marks.spans) or every last in 0..end {
    every first in 0..=last {
      if share_a_mark(readings[first], readings[last], marks.spans) {
        share_a_mark(readings[first], readings[last], sea.marks.spans)
          or is_calm(readings[first], sea.marks.spans)
      }
    }
  }

  if end > 0 { a_join_is_between_neighbours(sea, marks, end - 1) }
}

// The reading shares no mark with the one before it.
spec fn is_parted(readings: [Reading], at: Int, spans: [Span]) -> Bool {
  0 < at < readings.size and not share_a_mark(readings[at - 1], readings[at], spans)
}

spec fn parting_count(readings: [Reading], spans: [Span]) -> Int {
  range_list(0, readings.size).count(i => is_parted(readings, i, spans))
}

proof fn fewer_partings(positions: [Int], readings: [Reading], later: [Span], earlier: [Span]) {
  now = positions.count(i => is_parted(readings, i, later))
  before = positions.count(i => is_parted(readings, i, earlier))

  require every i in positions {
    if is_parted(readings, i, later) { is_parted(readings, i, earlier) }
  }

  claim now <= before
  claim if positions.any(
    i => is_parted(readings, i, earlier) and not is_parted(readings, i, later)
  ) {
    now < before
  }
}

spec fn is_calm(reading: Reading, spans: [Span]) -> Bool {
  not spans.any(it => it.has(reading.minute))
}

proof fn less_calm(readings: [Reading], later: [Span], earlier: [Span]) {
  require every reading in readings {
    if is_calm(reading, later) { is_calm(reading, earlier) }
  }

  claim readings.count(it => is_calm(it, later)) <= readings.count(it => is_calm(it, earlier))
  claim if readings.any(it => is_calm(it, earlier) and not is_calm(it, later)) {
    readings.count(it => is_calm(it, later)) < readings.count(it => is_calm(it, earlier))
  }
}

proof fn a_spell_has_a_reading_near_each_minute(
  spell: Spell,
  sea: Separation,
  threshold: Threshold,
) {
  readings = sea.record.readings

  require is_spell(sea, spell.first, spell.last, threshold / 2)

  claim every minute: Int {
    if readings[spell.first].minute - 1470 <= minute <= readings[spell.last].minute + 1470 {
      any i in spell.first..=spell.last { is_beside(minute, sea, i, threshold / 2) }
    }
  }

  decreases spell.last - spell.first

  if spell.first < spell.last {
    a_spell_has_a_reading_near_each_minute(Spell { ..spell, last: spell.last - 1 }, sea, threshold)
  }
}
