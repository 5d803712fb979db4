// A shifted or lifted storm on the main chart. This is the only view that draws one, and it always
// labels it.
import ../drawing/paths { Frame }
import ../rules/record { Reading, highest }
import ./chart_parts { Stretched, percent }

// The label goes above the pane, where neither its title nor a surge's figure reaches.
pub view HypotheticalLine(frame: Frame, readings: [Reading], label: Str) {
  peak = highest(readings) else return
  x = frame.viewport.x(peak.minute)
  y = percent(frame.scale.y(peak.level))

  <Stretched><path class="hypothetical" d={frame.line(readings)}/></Stretched>
  if 0.0 <= x <= 100.0 {
    <circle class="hypothetical" cx={percent(x)} cy={y} r="4"/>
  }

  // The label follows the peak, and stays on the chart even when the peak has left it.
  along = x.clamp(0.0, 100.0).round_to(2)

  // Moving it back by the same share of its own width keeps both of its ends on the chart.
  <text class="hypothetical" x={percent(along)} y="-9" style.translate="{-along}%">{label}</text>
}
