// The stretch of time that a chart shows. Positions are percentages of the chart's width.
import ../rules/clock { Span, day, hour }

pub const shortest = F64(12 * hour)
pub const longest = F64(90 * day)

// These are in minutes, with fractions so that a slow drag doesn't drift.
pub data Viewport { from: F64, length: F64 }

pub fn Viewport.of(span: Span) -> Viewport {
  Viewport { from: F64(span.from), length: F64(span.length()) }
}

pub fn Viewport.around(middle: Int, length: F64) -> Viewport {
  Viewport { from: F64(middle) - length / 2.0, length }
}

pub fn Viewport.span(self) -> Span {
  from = @minute_at(0.0)
  Span { from, to: max(@minute_at(100.0), from + 1) }
}

pub fn Viewport.x(self, minute: Int) -> F64 { (F64(minute) - @from) / @length * 100.0 }

pub fn Viewport.minute_at(self, x: F64) -> Int {
  (@from + @length * x / 100.0).round().to_int_clamped()
}

// The left edge and the width of the part of a span that's in view.
pub fn Viewport.band(self, span: Span) -> (F64, F64) {
  left = @x(span.from).clamp(0.0, 100.0)
  (left, @x(span.to).clamp(0.0, 100.0) - left)
}

// Drags the chart to the right by `distance`.
pub fn Viewport.dragged(self, distance: F64) -> Viewport {
  Viewport { ..self, from: @from - @length * distance / 100.0 }
}

// Magnifies the chart by `scale`, and keeps what's at `x` in its place.
pub fn Viewport.zoomed(self, scale: F64, x: F64) -> Viewport {
  length = (@length / scale).clamp(shortest, longest)
  Viewport { from: @from + (@length - length) * x / 100.0, length }
}

// Keeps the middle of the chart on the record, so that the record can't be lost.
pub fn Viewport.kept_on(self, record: Span) -> Viewport {
  half = @length / 2.0
  Viewport { ..self, from: @from.clamp(F64(record.from) - half, F64(record.to) - half) }
}

test "zooming keeps the point under the pointer, and stops at its limits" {
  two_days = Viewport { from: 0.0, length: 2880.0 }
  expect two_days.zoomed(2.0, 25.0) == Viewport { from: 360.0, length: 1440.0 }
  expect two_days.zoomed(99.0, 0.0).length == shortest
  expect two_days.zoomed(0.0, 0.0).length == longest
  expect two_days.dragged(500.0).kept_on(Span { from: 0, to: 9999 }).minute_at(50.0) == 0
}
