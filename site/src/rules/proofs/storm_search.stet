// The lemmas that the storm search's claims rest on.
part of storm_search

proof fn all_of_a_high_spell_is_stormy(spell: Spell, sea: Separation, threshold: Threshold) {
  require is_summed_up(spell, sea, threshold / 2) and spell.peak >= threshold
  claim every i in spell.first..=spell.last { is_stormy(sea, i, threshold) }
}

spec fn is_dealt_with(spell: Spell, marks: Marks, sea: Separation, threshold: Int) -> Bool {
  readings = sea.record.readings
  0 <= spell.first <= spell.last < readings.size
    and if spell.peak >= threshold and not spell.is_marked {
      marks.spans.any(
        mark => mark.from <= readings[spell.first].minute - 390
          and readings[spell.last].minute + 390 < mark.to
      )
    }
}

proof fn high_spells_hold_every_storm(
  spells: [Spell],
  marks: Marks,
  sea: Separation,
  threshold: Threshold,
) {
  require are_all_the_spells(spells, sea, threshold / 2) and keeps(marks, sea.marks)
  require every spell in spells { is_dealt_with(spell, marks, sea, threshold) }
  claim has_every_margin(marks, sea, threshold) and has_every_storm(marks, sea, threshold)

  prove every i, reading in sea.record.readings {
    if is_stormy(sea, i, threshold) and not sea.marks.covers(reading.minute) {
      marks.spans.any(mark => mark.from <= reading.minute - 390 and reading.minute + 390 < mark.to)
    }
  }
}

proof fn calm_water_is_under_the_threshold(sea: Separation, threshold: Threshold) {
  require has_every_storm(sea.marks, sea, threshold)
  claim every calm in sea.marks.calm_readings(sea.record.readings) {
    calm.level - sea.tide.level(calm.minute) < threshold
  }
}

proof fn marking_a_storm_leaves_less_calm(marks: Marks, sea: Separation, threshold: Threshold) {
  require keeps(marks, sea.marks)
  require has_every_storm(marks, sea, threshold) and not has_every_storm(sea.marks, sea, threshold)
  claim marks.calm_readings(sea.record.readings).size < sea.calm_count

  less_calm(sea.record.readings, marks.spans, sea.marks.spans)
}

spec fn is_calm(reading: Reading, spans: [Span]) -> Bool {
  not spans.any(it => it.has(reading.minute))
}

proof fn less_calm(readings: [Reading], later: [Span], earlier: [Span]) {
  require every reading in readings {
    if is_calm(reading, later) { is_calm(reading, earlier) }
  }

  claim readings.count(it => is_calm(it, later)) <= readings.count(it => is_calm(it, earlier))
  claim if readings.any(it => is_calm(it, earlier) and not is_calm(it, later)) {
    readings.count(it => is_calm(it, later)) < readings.count(it => is_calm(it, earlier))
  }
}

proof fn a_spell_has_a_reading_near_each_minute(
  spell: Spell,
  sea: Separation,
  threshold: Threshold,
) {
  readings = sea.record.readings

  require is_spell(sea, spell.first, spell.last, threshold / 2)

  claim every minute: Int {
    if readings[spell.first].minute - 1470 <= minute <= readings[spell.last].minute + 1470 {
      any i in spell.first..=spell.last { (minute - readings[i].minute).abs() <= 1470 }
    }
  }

  decreases spell.last - spell.first

  if spell.first < spell.last {
    a_spell_has_a_reading_near_each_minute(Spell { ..spell, last: spell.last - 1 }, sea, threshold)
  }
}
