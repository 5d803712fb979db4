// Finds the storms in a record, so that they don't all have to be marked by hand.
import ./clock { Span }
import ./high_waters { reach }
import ./marks { Marks }
import ./record { is_gap }
import ./separation { Separation }

// How far above the tide the sea has to rise, in centimetres, for that to be a storm.
pub type Threshold = Int where 20 <= it <= 500, "Give a height from 20 to 500 cm."

pub const usual_threshold: Threshold = 90

// Leaving storms out of the fit lowers the tide a little, which can lift another one over the
// threshold, or show that one lasted longer. So this fits again until nothing more turns up.
pub fn mark_storms(start: Separation, threshold: Threshold) -> Separation {
  claim if succeeds { result.record == start.record }

  var current = start
  loop {
    marks = with_storms(current, threshold)
    if marks == current.marks { return current }
    current = Separation(current.record, current.periods, marks)
  }
}

// Half a tide is added at each end, so that a short storm at low water takes in a high water.
fn with_storms(sea: Separation, threshold: Threshold) -> Marks {
  var marks = sea.marks
  for spell in high_spells(sea, threshold / 2) {
    is_marked = sea.marks.at(spell.span.from)?.has(spell.span.to - 1) else false
    if spell.peak >= threshold and not is_marked { marks.add(spell.span.widened(reach)) }
  }

  marks
}

data Spell { span: Span, peak: Int }

// Each unbroken run of readings whose remainder is at least `floor`.
fn high_spells(sea: Separation, floor: Int) -> List<Spell> {
  readings = sea.record.readings
  var spells = List<Spell>()
  for i, reading in readings {
    remainder = sea.remainder(i)
    if remainder < floor { continue }

    if i > 0 and sea.remainder(i - 1) >= floor and not is_gap(readings[i - 1], reading) {
      edit spell = spells[spells.size - 1]
      spell.span.to = reading.minute + 1
      spell.peak = max(spell.peak, remainder)
    } else {
      spells.push(Spell {
        span: Span { from: reading.minute, to: reading.minute + 1 },
        peak: remainder,
      })
    }
  }

  spells
}
