// A shifted storm on the main chart. This is the only view that draws one, and it always labels it.
import ../drawing/paths { Frame }
import ../rules/record { Reading, highest }
import ./chart_parts { Stretched, percent }

pub view HypotheticalLine(frame: Frame, readings: [Reading], label: Str) {
  peak = highest(readings) else return
  x = frame.viewport.x(peak.minute)
  y = percent(frame.scale.y(peak.level))

  <Stretched><path class="hypothetical" d={frame.line(readings)}/></Stretched>
  if 0.0 <= x <= 100.0 {
    <circle class="hypothetical" cx={percent(x)} cy={y} r="4"/>
  }

  // The label stands beside the peak, clear of the real surge's figure. It stays on the chart even
  // when the peak has left it.
  is_on_left = x > 50.0

  <text
    class="hypothetical"
    x={percent(x.clamp(0.0, 100.0))}
    y={y}
    dx={if is_on_left { -20 } else { 20 }}
    dy="-4"
    text-anchor={if is_on_left { "end" } else { "start" }}
  >
    {label}
  </text>
}
