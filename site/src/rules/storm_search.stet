// Finds the storms in a record, so that they don't all have to be marked by hand.
import ./clock { Span, hour }
import ./marks { Marks, is_within }
import ./ranking { rank }
import ./record { Reading }
import ./separation { Separation }

part proofs/storm_search

// How far above the tide the sea has to rise, in centimetres, for that to be a storm.
pub type Threshold = Int where 20 <= it <= 500, "Give a height from 20 to 500 cm."

pub const usual_threshold: Threshold = 90

// A gauge often fails in a storm, so high water on both sides of an outage this short is one spell.
const longest_outage = 72 * hour

// Half a tide is added at each end, so that a short storm at low water takes in a high water.
const margin = 6 * hour + 30

// The specs below spell their figures out, so that a slip in a constant breaks a proof. In minutes,
// 72 * 60 is the `longest_outage`, 390 is the `margin`, and 18 * 60 is the least lull between
// marks.

// The readings from `first` to `last` each stand at least `floor` above the tide, and the gauge was
// never out between them for over 72 hours.
pub spec fn is_spell(sea: Separation, first: Int, last: Int, floor: Int) -> Bool {
  readings = sea.record.readings
  0 <= first <= last < readings.size
    and every i in first..=last { sea.remainder(i) >= floor }
    and every i in first..last { readings[i + 1].minute - readings[i].minute <= 72 * 60 }
}

// The reading is in a spell over half the threshold, which somewhere reaches all of it.
pub spec fn is_stormy(sea: Separation, at: Int, threshold: Int) -> Bool {
  any peak in 0..sea.record.readings.size {
    sea.remainder(peak) >= threshold and is_spell(sea, min(at, peak), max(at, peak), threshold / 2)
  }
}

pub spec fn share_a_mark(one: Reading, other: Reading, spans: [Span]) -> Bool {
  spans.any(mark => mark.has(one.minute) and mark.has(other.minute))
}

// Each storm's spell is marked, and all of it lies in one mark.
pub spec fn has_every_storm(marks: Marks, sea: Separation, threshold: Int) -> Bool {
  every first, one in sea.record.readings {
    every last, other in sea.record.readings {
      if is_stormy(sea, first, threshold) and is_spell(sea, first, last, threshold / 2) {
        share_a_mark(one, other, marks.spans)
      }
    }
  }
}

pub spec fn keeps(later: Marks, earlier: Marks) -> Bool {
  every kept in earlier.spans {
    any mark in later.spans { is_within(kept, mark) }
  }
}

// Leaving storms out of the fit lowers the tide a little, which can lift another one over the
// threshold, or show that one lasted longer. So this fits again until nothing more turns up.
pub fn mark_storms(start: Separation, threshold: Threshold) -> Separation {
  claim terminates
  claim if succeeds {
    result.record == start.record and identical(result.periods, start.periods)
  }

  claim if succeeds {
    result.method == start.method and keeps(result.marks, start.marks)
  }

  // No storm is left unmarked or in pieces, by the tide that it began with or the one that it ends
  // with.
  claim if succeeds { has_every_storm(result.marks, start, threshold) }
  claim if succeeds { has_every_storm(result.marks, result, threshold) }

  // With nothing to find it changes nothing, so a second search never does.
  claim if has_every_storm(start.marks, start, threshold) { succeeds and identical(result, start) }

  // No water as high as the threshold is left to feed the fit.
  claim if succeeds {
    every calm in result.marks.calm_readings(result.record.readings) {
      calm.level - result.tides.level(calm.minute) < threshold
    }
  }

  var current = start
  loop {
    // Each round but the last marks a calm reading or joins two marks, and that's never undone.
    decreases (current.calm_count, parting_count(current.record.readings, current.marks.spans))
    invariant current.record == start.record and identical(current.periods, start.periods)
    invariant current.method == start.method and keeps(current.marks, start.marks)
    invariant identical(current, start) or has_every_storm(current.marks, start, threshold)

    marks = with_storms(current, threshold)
    if marks == current.marks {
      proof calm_water_is_under_the_threshold(current, threshold)
      return current
    }

    proof marking_a_storm_leaves_less_to_do(marks, current, threshold)
    current = Separation(current.record, current.periods, current.method, marks)
  }
}

// After a search, two storm peaks only get two rows of the ranking if the sea was seen to fall
// between them, or the gauge was out for over three days.
pub proof fn only_a_lull_or_a_long_outage_parts_two_peaks(
  sea: Separation,
  threshold: Threshold,
  first: Int,
  last: Int,
) {
  readings = sea.record.readings

  require has_every_storm(sea.marks, sea, threshold)
  require 0 <= first < last < readings.size
  require sea.remainder(first) >= threshold and sea.remainder(last) >= threshold
  require any row in rank(sea) {
    row.storm.span.has(readings[first].minute) != row.storm.span.has(readings[last].minute)
  }

  claim any i in first..last {
    2 * sea.remainder(i) < threshold or readings[i + 1].minute - readings[i].minute > 3 * 24 * 60
  }

  prove any mark in sea.marks.spans {
    mark.has(readings[first].minute) != mark.has(readings[last].minute)
  }

  prove not share_a_mark(readings[first], readings[last], sea.marks.spans)
  prove is_stormy(sea, first, threshold)
  prove not is_spell(sea, first, last, threshold / 2)
}

fn with_storms(sea: Separation, threshold: Threshold) -> Marks {
  claim keeps(result, sea.marks) and has_every_storm(result, sea, threshold)
  claim if has_every_storm(sea.marks, sea, threshold) { identical(result, sea.marks) }
  claim has_every_margin(result, sea, threshold)
  claim every mark in result.spans { has_fair_edges(mark, sea, threshold) }
  claim spares_calm_weather(result, sea, threshold)

  var marks = sea.marks
  spells = high_spells(sea, threshold / 2)
  for at, spell in spells {
    invariant every mark in marks.spans { has_fair_edges(mark, sea, threshold) }
    invariant every done in spells[..at] { is_dealt_with(done, marks, sea, threshold) }

    if spell.peak >= threshold and not sea.marks.has_whole(spell.span(sea)) {
      proof all_of_a_high_spell_is_stormy(spell, sea, threshold)
      proof a_spell_has_a_reading_near_each_minute(spell, sea, threshold)
      marks.add(spell.span(sea).widened(margin))
    }
  }

  proof high_spells_hold_every_storm(spells, marks, sea, threshold)

  marks
}

// Each of a storm's readings that was unmarked now has 6½ hours of mark on both sides.
spec fn has_every_margin(marks: Marks, sea: Separation, threshold: Int) -> Bool {
  every i, reading in sea.record.readings {
    if is_stormy(sea, i, threshold) and not sea.marks.covers(reading.minute) {
      marks.spans.any(mark => mark.from <= reading.minute - 390 and reading.minute + 390 < mark.to)
    }
  }
}

// Each edge of the mark was there before, or is just 6½ hours from one of a storm's readings.
spec fn has_fair_edges(mark: Span, sea: Separation, threshold: Int) -> Bool {
  begins_fairly = sea.marks.spans.any(it => it.from == mark.from)
    or any i, reading in sea.record.readings {
      is_stormy(sea, i, threshold) and mark.from == reading.minute - 390
    }

  ends_fairly = sea.marks.spans.any(it => it.to == mark.to)
    or any i, reading in sea.record.readings {
      is_stormy(sea, i, threshold) and mark.to - 1 == reading.minute + 390
    }

  begins_fairly and ends_fairly
}

// What's newly marked is within a margin and a lull of one of a storm's readings, or is in an
// outage that the storm lasted through.
spec fn spares_calm_weather(marks: Marks, sea: Separation, threshold: Int) -> Bool {
  every minute: Int {
    if marks.covers(minute) and not sea.marks.covers(minute) {
      any i in 0..sea.record.readings.size {
        is_stormy(sea, i, threshold) and is_beside(minute, sea, i, threshold / 2)
      }
    }
  }
}

spec fn is_beside(minute: Int, sea: Separation, at: Int, floor: Int) -> Bool {
  readings = sea.record.readings
  (minute - readings[at].minute).abs() <= 390 + 18 * 60
    or (is_spell(sea, at, at + 1, floor) and readings[at].minute < minute < readings[at + 1].minute)
}

// `first` and `last` are positions in the record.
data Spell { first: Int, last: Int, peak: Int }

fn Spell.span(self, sea: Separation) -> Span {
  Span { from: sea.record.readings[@first].minute, to: sea.record.readings[@last].minute + 1 }
}

// Whether the reading at this position carries on a spell that has the one before it.
fn carries_on(sea: Separation, at: Int, floor: Int) -> Bool {
  readings = sea.record.readings
  0 < at < readings.size
    and sea.remainder(at - 1) >= floor
    and sea.remainder(at) >= floor
    and readings[at].minute - readings[at - 1].minute <= longest_outage
}

spec fn is_summed_up(spell: Spell, sea: Separation, floor: Int) -> Bool {
  is_spell(sea, spell.first, spell.last, floor)
    and not carries_on(sea, spell.first, floor)
    and every i in spell.first..=spell.last { sea.remainder(i) <= spell.peak }
    and any i in spell.first..=spell.last { sea.remainder(i) == spell.peak }
}

spec fn are_all_the_spells(spells: [Spell], sea: Separation, floor: Int) -> Bool {
  spells.all(it => is_summed_up(it, sea, floor) and not carries_on(sea, it.last + 1, floor))
    and every i in 0..sea.record.readings.size {
      if sea.remainder(i) >= floor { spells.any(spell => spell.first <= i <= spell.last) }
    }
}

// Each run of readings whose remainder is at least `floor`, with no long outage in it.
fn high_spells(sea: Separation, floor: Int) -> List<Spell> {
  claim are_all_the_spells(result, sea, floor)

  var spells = List<Spell>()
  for i in 0..sea.record.readings.size {
    invariant every k, spell in spells {
      is_summed_up(spell, sea, floor)
        and spell.last < i
        and ((k == spells.size - 1 and spell.last == i - 1)
          or not carries_on(sea, spell.last + 1, floor))
    }

    invariant if i > 0 and sea.remainder(i - 1) >= floor {
      spells.size > 0 and spells[spells.size - 1].last == i - 1
    }

    remainder = sea.remainder(i)
    if remainder < floor { continue }

    if carries_on(sea, i, floor) {
      edit spell = spells[spells.size - 1]
      spell.last = i
      spell.peak = max(spell.peak, remainder)
    } else {
      spells.push(Spell { first: i, last: i, peak: remainder })
    }
  }

  spells
}
