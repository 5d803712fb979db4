// The controls that slide the chosen storm, over a curve of the height that each timing gives.
import ../drawing/axes { Scale }
import ../rules/what_if { Hypothetical, Range, mildest, shift_text, worst }
import ../rules/years { year_text }
import ../state/slide
import ./chart_parts { LevelGrid, Stretched, percent }
import ./words { signed }

// `actual` is the highest level that the gauge saw.
pub view WhatIfPanel(actual: Int) {
  <div class="what-if" role="group" aria-label="What if">
    <div class="answer">
      if slide.offered_lift is some(lift) {
        <label>
          <input
            type="checkbox"
            role="switch"
            checked={slide.lift is not none}
            on.change={slide.set_lifted(checked)}
          />
          "At the sea level of {year_text(lift.year)}"
        </label>
      }
      <Answer actual={actual}/>
      <div class="tools">
        <button class="small" on.click={slide.move_to(worst(slide.timings)?.shift else 0)}>
          "Worst timing"
        </button>
        <button class="small" on.click={slide.move_to(mildest(slide.timings)?.shift else 0)}>
          "Mildest"
        </button>
        <button class="ghost small" disabled={slide.hypothetical is none} on.click={slide.reset()}>
          "Reset"
        </button>
      </div>
    </div>
    <div class="timing">
      <Curve actual={actual}/>
      <input
        type="range"
        aria-label="Shift the storm"
        aria-valuetext={shift_text(slide.shift)}
        min={-slide.range.minutes}
        max={slide.range.minutes}
        step={what_if.step}
        value={slide.shift}
        on.input={slide.move_to(value)}
      />
      <RangeChoice/>
    </div>
  </div>
}

view Answer(actual: Int) {
  <div id="answer" role="status">
    if slide.hypothetical is some(moved) {
      <strong class="hypothetical">{moved.label()}</strong>
      <p>
        "{supposition(moved)}, the sea would have peaked {compared(moved.peak.level - actual)} the real {actual} cm. This is a rough view, and isn’t ranked."
      </p>
    } else {
      <strong>"Observed: {actual} cm"</strong>
      <p>
        if worst(slide.timings)?.shift == 0 { "No other timing in this range is worse. " }
        "What if it had come at another tide? Move the slider, or drag the storm’s remainder in the chart."
      </p>
    }
  </div>
}

fn supposition(moved: Hypothetical) -> Text {
  timing = "Had it come {shift_text(moved.shift)}"
  lift = moved.lift else return timing
  level = "the sea level of {year_text(lift.year)} ({signed(lift.centimetres)} cm)"
  if moved.shift == 0 { "At {level}" } else { "{timing}, at {level}" }
}

fn compared(difference: Int) -> Text {
  if difference == 0 { return "level with" }
  "{difference.abs()} cm {if difference > 0 { "above" } else { "below" }}"
}

fn x_of(shift: Int) -> F64 { 50.0 + 50.0 * F64(shift) / F64(slide.range.minutes) }

view Curve(actual: Int) {
  live scale = Scale.fitting(slide.timings.map(it => it.peak) + [actual])
  live points = slide.timings
    .map(it => "{x_of(it.shift).round_to(2)},{@scale.y(it.peak).round_to(1)}")
    .join(" ")
  live peak = slide.hypothetical?.peak.level else actual

  <svg id="curve" class="pane" role="img" aria-label="The hypothetical height at each timing">
    <LevelGrid scale={@scale} most={4}/>
    <Stretched>
      <path class="reach-area" d="M0,100 {@points} 100,100Z"/>
      <path class="reach" d="M{@points}"/>
    </Stretched>
    <line class="crosshair" x1="50%" x2="50%" y1={percent(@scale.y(actual))} y2="100%"/>
    if slide.hypothetical is not none {
      <circle
        class="hypothetical"
        cx={percent(x_of(slide.shift))}
        cy={percent(@scale.y(@peak))}
        r="5"
      />
    }
    <circle class="actual" cx="50%" cy={percent(@scale.y(actual))} r="4"/>
    <text class="title" x="0" y="-5">"Hypothetical highest water at each timing, cm"</text>
  </svg>
}

view RangeChoice() {
  <div class="range-choice">
    <small>{shift_text(-slide.range.minutes)}</small>
    <div class="segmented" role="group" aria-label="How far to slide">
      for range in Range.all {
        <button class="small" aria-pressed={range == slide.range} on.click={slide.set_range(range)}>
          {range.label}
        </button>
      }
    </div>
    <small>{shift_text(slide.range.minutes)}</small>
  </div>
}
