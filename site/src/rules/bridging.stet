// Carries the predicted tide on where the gauge has no readings. The tide is known there too, and
// one of its high waters may be the partner of a crest that the gauge did see.
import ./clock { hour }
import ./high_waters { crest_width, reach }
import ./record { Reading, is_in_order, is_unbroken, longest_step }
import ./tides { Tides }

// How far the tide runs on from a reading. This takes in any high water that's in reach of it, and
// all that this has to top.
const overrun = reach + crest_width

// Levels that are this close miss a crest by less than 1% of the tide's amplitude.
const step = hour / 2

// The specs below spell their figures out, so that a slip in a constant breaks a proof. In minutes,
// 16 * 60 is the `overrun`, 30 is the `step`, and 90 is the longest pause that isn't a gap.

pub spec fn are_on(tides: Tides, levels: [Reading]) -> Bool {
  levels.all(it => it.level == tides.level(it.minute))
}

spec fn has_no_hole_near(minute: Int, line: [Reading]) -> Bool {
  every i in 1..line.size {
    if minute - 16 * 60 < line[i].minute and line[i - 1].minute < minute + 16 * 60 {
      line[i].minute - line[i - 1].minute <= 90
    }
  }
}

// The predictions, with more of them in each gap and beyond each end.
pub fn bridged(tides: Tides, predicted: [Reading]) -> List<Reading> {
  proved require predicted.size > 0 and is_in_order(predicted) and are_on(tides, predicted)
  claim is_in_order(result) and are_on(tides, result)
  claim every known in predicted { result.has(known) }

  // Nothing within 16 hours of a reading is missing, so no gap can hide a crest's partner.
  claim every known in predicted {
    is_unbroken(result, known.minute - 16 * 60, known.minute + 16 * 60)
  }

  var line: List<Reading> = [tide_at(tides, predicted[0].minute - overrun)]
  for at, known in predicted {
    invariant line[line.size - 1].minute
      == if at == 0 { line[0].minute } else { predicted[at - 1].minute }
    invariant every done in predicted[..at] { line.has(done) }
    invariant every other in predicted { has_no_hole_near(other.minute, line) }

    run_on(edit line, tides, known)
  }

  run_on(edit line, tides, tide_at(tides, predicted[predicted.size - 1].minute + overrun))
  line
}

// Adds `next`, after the levels of any gap before it. The middle of a long gap is left out.
fn run_on(edit line: List<Reading>, tides: Tides, next: Reading) {
  proved require line.size > 0 and is_in_order(line) and are_on(tides, line)
  proved require line[line.size - 1].minute < next.minute and next.level == tides.level(next.minute)
  spec before = old line
  claim is_in_order(line) and are_on(tides, line)
  claim line.size > before.size and line[..before.size] == before and line[line.size - 1] == next

  // The middle that's left out is over 16 hours from any time outside the gap.
  claim every near: Int {
    is_outside = near <= before[before.size - 1].minute or next.minute <= near
    if is_outside and has_no_hole_near(near, before) { has_no_hole_near(near, line) }
  }

  last = line[line.size - 1].minute
  if next.minute - last > longest_step {
    var minute = last + step
    while minute < next.minute {
      invariant last <= line[line.size - 1].minute < min(minute, next.minute)

      // Each level is one step after the last, except where the middle is skipped.
      invariant (minute - last) % 30 == 0 or minute > last + 16 * 60
      invariant minute == line[line.size - 1].minute + 30
        or (last + 16 * 60 <= line[line.size - 1].minute and minute <= next.minute - 16 * 60)
      invariant every i in before.size..line.size {
        line[i].minute - line[i - 1].minute <= 90
          or (last + 16 * 60 <= line[i - 1].minute and line[i].minute <= next.minute - 16 * 60)
      }

      line.push(tide_at(tides, minute))
      minute += step
      if minute > last + overrun { minute = max(minute, next.minute - overrun) }
    }
  }

  line.push(next)
}

fn tide_at(tides: Tides, minute: Int) -> Reading { Reading { minute, level: tides.level(minute) } }
