// Finds the storms in a record, so that they don't all have to be marked by hand.
import ./clock { Span }
import ./high_waters { reach }
import ./marks { Marks }
import ./record { is_gap }
import ./separation { Separation }

// How far above the tide the sea has to rise, in centimetres, for that to be a storm.
pub type Threshold = Int where 20 <= it <= 500, "Give a height from 20 to 500 cm."

pub const usual_threshold: Threshold = 90

// Leaving storms out of the fit lowers the tide a little, which can lift another one over the
// threshold. So this fits again until no more turn up.
pub fn mark_storms(start: Separation, threshold: Threshold) -> Separation {
  claim if succeeds { result.record == start.record }

  var current = start
  loop {
    invariant current.record == start.record

    marks = with_storms(current, threshold)
    if marks == current.marks { return current }
    current = Separation(current.record, current.periods, marks)
  }
}

fn with_storms(sea: Separation, threshold: Threshold) -> Marks {
  var marks = sea.marks
  for i, reading in sea.record.readings {
    if sea.remainder(i) >= threshold and not marks.covers(reading.minute) {
      marks.add(storm_around(sea, i, threshold / 2))
    }
  }

  marks
}

// A storm lasts while the remainder is at least `floor`. Half a tide is added at each end, so that
// a short storm at low water still takes in a high water.
fn storm_around(sea: Separation, position: Int, floor: Int) -> Span {
  readings = sea.record.readings
  var first = position, last = position
  while first > 0
      and not is_gap(readings[first - 1], readings[first])
      and sea.remainder(first - 1) >= floor {
    first -= 1
  }

  while last + 1 < readings.size
      and not is_gap(readings[last], readings[last + 1])
      and sea.remainder(last + 1) >= floor {
    last += 1
  }

  Span { from: readings[first].minute, to: readings[last].minute + 1 }.widened(reach)
}
