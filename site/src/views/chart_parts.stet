// The pieces that the charts share. Each is placed by percentages, so nothing has to be measured.
import ../drawing/axes { Scale, time_ticks }
import ../drawing/viewport { Viewport }
import ../rules/clock { Span }

pub fn percent(position: F64) -> Text { "{position.round_to(2)}%" }

// Stretches paths from a box of 100 by 100 over the whole chart.
pub view Stretched(children: view()) {
  <svg class="stretched" viewBox="0 0 100 100" preserveAspectRatio="none">children()</svg>
}

pub view LevelGrid(scale: Scale, most: Int) {
  <g class="grid">
    for level in scale.ticks(most) {
      y = percent(scale.y(level))
      <line class.zero={level == 0} x1="0" x2="100%" y1={y} y2={y}/>
      <text class="level" x="-6" y={y}>"{level}"</text>
    }
  </g>
}

pub view TimeGrid(viewport: Viewport, is_labeled: Bool) {
  <g class="grid">
    for tick in time_ticks(viewport.span()) {
      x = percent(viewport.x(tick.minute))
      <line x1={x} x2={x} y1="0" y2="100%"/>
      if is_labeled {
        <text class="time" x={x} y="100%" dy="16">{tick.label}</text>
      }
    }
  </g>
}

// A stretch of time, from the top of a chart to its bottom.
pub view Band(viewport: Viewport, span: Span, ...rect) {
  (left, width) = viewport.band(span)
  <rect x={percent(left)} width={percent(width)} y="0" height="100%" .../>
}
