// The remainder over the whole record, which shows where the storms are and moves the main chart.
import ../drawing/axes { Scale }
import ../drawing/paths { Frame }
import ../drawing/viewport { Viewport }
import ../rules/ranking { Ranked }
import ../state/desk
import ../state/focus
import ./chart_parts { Band, Stretched, TimeGrid, percent }

// Only the worst storms have room for their places.
const most_numbered = 5

// A press this near to a storm, as a percentage of the width, is meant for that storm.
const snap_distance = 0.8

live whole = Viewport.of(desk.open.sea.record.span())
live remainders = desk.open.sea.remainders(desk.open.sea.record.span())
live frame = Frame { viewport: @whole, scale: Scale.covering(@remainders.map(it => Int(it.level))) }
live outline = @frame.line(@remainders)

fn go_to(event: PointerEvent) {
  x = (event.x / max(event.width, 1.0) * 100.0).clamp(0.0, 100.0)
  nearest = desk.ranked.min_by(it => distance(it, x).ordered_bits())
  if nearest is some(ranked) and distance(ranked, x) <= snap_distance {
    focus.show_storm(ranked.storm.span)
  } else {
    focus.look_at(Viewport.around(@whole.minute_at(x), focus.shown.length))
  }
}

fn distance(ranked: Ranked, x: F64) -> F64 { (@whole.x(ranked.storm.minute()) - x).abs() }

pub view Overview() {
  var is_held = false

  <div
    id="overview"
    class="chart overview"
    on.pointerdown={
      @is_held = event.button == 0
      if @is_held { go_to(event) }
    }
    on.pointermove={if @is_held { go_to(event) }}
    on.pointerup={@is_held = false}
    on.pointercancel={@is_held = false}
  >
    <svg class="pane" role="img" aria-label="The remainder over the whole record">
      for gap in desk.gaps.filter(it => F64(it.length()) > @whole.length / 2000.0) key gap.from {
        <Band class="gap" viewport={@whole} span={gap}/>
      }
      <TimeGrid viewport={@whole} is_labeled={true}/>
      <Stretched><path class="outline" d={@outline}/></Stretched>
      <Band class="window" viewport={@whole} span={focus.shown.span()}/>
      for ranked in desk.ranked key ranked.storm.span.from { <StormDot ranked={ranked}/> }
    </svg>
  </div>
}

view StormDot(ranked: Ranked) {
  peak = ranked.storm.peak_remainder else return
  (x, y) = (percent(@whole.x(peak.minute)), percent(@frame.scale.y(peak.level)))

  <circle class="storm" class.chosen={focus.chosen == ranked} cx={x} cy={y} r="3"/>
  if ranked.by_surge is some(place) and place <= most_numbered {
    <text class="place" x={x} y={y} dx="6" dy="3">"{place}"</text>
  }
}
