// Turns readings into SVG paths, in a box that's 100 wide and 100 high. No path crosses a gap.
import ../rules/record { Reading, is_gap }
import ./axes { Scale }
import ./viewport { Viewport }

// A chart is about this many pixels wide, and can't show more than a high and a low in each.
const columns = 1000.0

pub data Frame { viewport: Viewport, scale: Scale }

pub fn Frame.line(self, readings: [Reading]) -> Text {
  unbroken_runs(readings).map(run => "M{@points(run)}").join("")
}

// The area between the readings and zero.
pub fn Frame.area(self, readings: [Reading]) -> Text {
  var path = ""
  for run in unbroken_runs(readings) {
    (first, last) = (run[0], run[run.size - 1])
    path.add("M{@point(Reading { ..first, level: 0 })} {@points(run)}")
    path.add(" {@point(Reading { ..last, level: 0 })}Z")
  }

  path
}

fn Frame.points(self, run: [Reading]) -> Text {
  thinned(run, @viewport).map(reading => @point(reading)).join(" ")
}

fn Frame.point(self, reading: Reading) -> Text {
  "{@viewport.x(reading.minute).round_to(2)},{@scale.y(reading.level).round_to(1)}"
}

fn unbroken_runs(readings: [Reading]) -> List<[Reading]> {
  var runs = List<[Reading]>(), start = 0
  for end in 1..=readings.size {
    if end == readings.size or is_gap(readings[end - 1], readings[end]) {
      runs.push(readings[start..end])
      start = end
    }
  }

  runs
}

// Keeps the lowest and the highest reading in each column, so that no storm's peak is lost.
fn thinned(run: [Reading], viewport: Viewport) -> List<Reading> {
  var kept = List<Reading>(), next = 0
  while next < run.size {
    column_end = F64(run[next].minute) + viewport.length / columns
    var low = next, high = next
    next += 1
    while next < run.size and F64(run[next].minute) < column_end {
      if run[next].level < run[low].level { low = next }
      if run[next].level > run[high].level { high = next }
      next += 1
    }

    kept.push(run[min(low, high)])
    if low != high { kept.push(run[max(low, high)]) }
  }

  kept
}
