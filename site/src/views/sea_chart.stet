// The main chart: the sea and its tide, with what remains drawn beneath them.
import ../drawing/axes { Scale }
import ../drawing/paths { Frame }
import ../rules/clock { day }
import ../rules/high_waters { Pair }
import ../rules/record { during, longest_step, nearest }
import ../rules/what_if { added_by, worst }
import ../state/desk
import ../state/focus
import ../state/pointer
import ../state/slide
import ./chart_parts { Band, LevelGrid, Stretched, TimeGrid, percent }
import ./hypothetical_line { HypotheticalLine }
import ./words { signed }

// Over a longer stretch than these, the high waters' dots and figures would run together.
const longest_with_dots = 20 * day
const longest_with_figures = 7 * day

live in_view = focus.shown.span()

// The lines run a step past each edge, so that they don't stop short of it.
live drawn = @in_view.widened(longest_step)
live observed = during(desk.open.sea.record.readings, @drawn).map(it => it)
live predicted = during(desk.open.sea.predicted, @drawn).map(it => it)
live remainders = desk.open.sea.remainders(@drawn)

// The scales always cover the whole tide and a fair surge, so they hold still in calm weather.
live tide_levels = desk.open.sea.predicted.map(it => Int(it.level))
live tide_limits = [@tide_levels.min() else 0, @tide_levels.max() else 0]

// They also have room for the chosen storm at its worst, so they hold still while it's slid, and
// for its low waters at another sea level.
live highest_reach = worst(slide.timings)?.peak else 0
live lowest_reach = @tide_limits[0] + added_by(slide.lift)
live chosen_remainder: Int = focus.chosen?.storm.peak_remainder?.level else 0

live level_frame = Frame {
  viewport: focus.shown,
  scale: Scale.covering(
    @observed.map(it => Int(it.level)) + @tide_limits + [@lowest_reach, @highest_reach]
  ),
}

live remainder_frame = Frame {
  viewport: focus.shown,
  scale: Scale.covering(@remainders.map(it => Int(it.level)) + [-50, 100, @chosen_remainder]),
}

// The position in the record of the reading that's under the pointer.
pub live hovered: Int? = if pointer.hover_x is some(x) {
  nearest(desk.open.sea.record.readings, focus.shown.minute_at(x))
} else {
  none
}

pub view SeaChart() {
  <div
    id="chart"
    class="chart"
    class.marking={pointer.is_marking}
    role="group"
    aria-label="Sea level chart. The left and right arrows move it, or with Shift step through its readings. Plus and minus zoom."
    tabindex="0"
    on.pointerdown={pointer.press(event)}
    on.pointermove={pointer.move(event)}
    on.pointerup={pointer.lift(event)}
    on.pointercancel={pointer.cancel(event)}
    on.pointerleave={pointer.leave(event)}
    on.wheel={pointer.turn_wheel(event)}
    on.keydown={pointer.press_key(event)}
    on.blur={pointer.lose_focus()}
  >
    <LevelPane/>
    <RemainderPane/>
  </div>
}

view LevelPane() {
  <svg
    id="levels"
    class="pane"
    role="img"
    aria-label="The observed sea level and the predicted tide"
  >
    <Bands/>
    <TimeGrid viewport={focus.shown} is_labeled={false}/>
    <LevelGrid scale={@level_frame.scale} most={8}/>
    <text class="title" x="8" y="16">"Sea level, cm"</text>
    <Stretched>
      <path class="tide" d={@level_frame.line(@predicted)}/>
      <path class="observed" d={@level_frame.line(@observed)}/>
    </Stretched>
    if slide.hypothetical is some(moved) {
      <HypotheticalLine frame={@level_frame} readings={moved.levels} label={moved.label()}/>
    }
    if @in_view.length() <= longest_with_dots {
      for pair in desk.open.sea.pairs.filter(is_in_view) key pair.observed.minute {
        <PairMark pair={pair}/>
      }
    }
    <Crosshair/>
  </svg>
}

fn is_in_view(pair: Pair) -> Bool {
  @in_view.has(pair.observed.minute) and @in_view.has(pair.predicted.minute)
}

// Joins an observed high water to its predicted one.
view PairMark(pair: Pair) {
  (x, y) = (
    percent(focus.shown.x(pair.observed.minute)),
    percent(@level_frame.scale.y(pair.observed.level)),
  )
  tide_x = percent(focus.shown.x(pair.predicted.minute))
  tide_y = percent(@level_frame.scale.y(pair.predicted.level))

  <g class="pair" class.stormy={desk.open.sea.marks.covers(pair.observed.minute)}>
    <line x1={x} y1={y} x2={tide_x} y2={tide_y}/>
    <circle class="tide-crest" cx={tide_x} cy={tide_y} r="3"/>
    <circle class="crest" cx={x} cy={y} r="3.5"/>
    if @in_view.length() <= longest_with_figures {
      <text x={x} y={if pair.surge() < 0 { tide_y } else { y }} dy="-9">
        {signed(pair.surge())}
      </text>
    }
  </g>
}

view RemainderPane() {
  <svg
    id="remainders"
    class="pane"
    role="img"
    aria-label="What remains when the tide is taken away"
  >
    <Bands/>
    <TimeGrid viewport={focus.shown} is_labeled={true}/>
    <LevelGrid scale={@remainder_frame.scale} most={4}/>
    <text class="title" x="8" y="16">"What remains, cm"</text>
    <Stretched>
      <path class="remainder-area" d={@remainder_frame.area(@remainders)}/>
      <path class="remainder" d={@remainder_frame.line(@remainders)}/>
    </Stretched>
    if slide.hypothetical is some(moved) {
      <HypotheticalLine frame={@remainder_frame} readings={moved.remainders} label="Hypothetical"/>
    }
    <Crosshair/>
    if slide.storm is some(span) and not pointer.is_marking {
      <Band
        class="handle"
        viewport={focus.shown}
        span={span.moved(slide.shift)}
        on.pointerdown={pointer.grab_storm(event)}
      />
    }
  </svg>
}

view Bands() {
  for span in desk.open.sea.marks.spans.filter(it => it.overlaps(@in_view)) key span.from {
    <Band
      class="mark"
      class.chosen={focus.chosen?.storm.span == span}
      viewport={focus.shown}
      span={span}
    />
  }
  if pointer.draft is some(span) { <Band class="draft" viewport={focus.shown} span={span}/> }
  for gap in desk.gaps.filter(it => it.overlaps(@in_view)) key gap.from {
    <Band class="gap" viewport={focus.shown} span={gap}/>
  }
}

view Crosshair() {
  position = @hovered else return
  x = percent(focus.shown.x(desk.open.sea.record.readings[position].minute).clamp(0.0, 100.0))

  <line class="crosshair" x1={x} x2={x} y1="0" y2="100%"/>
}
