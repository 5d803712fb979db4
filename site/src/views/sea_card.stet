// The card that holds the charts, with their buttons and their key.
import icons { Icon }
import ../rules/clock { date_text, moment_text }
import ../state/desk
import ../state/focus
import ../state/pointer
import ./overview { Overview }
import ./sea_chart { SeaChart }
import ./words { signed }

pub view SeaCard() {
  live in_view = focus.shown.span()

  <section class="card sea" aria-labelledby="sea-title">
    <Overview/>
    <header>
      <h2 id="sea-title">"{date_text(@in_view.from)} to {date_text(@in_view.to)}"</h2>
      <button class="small" aria-pressed={pointer.is_marking} on.click={pointer.toggle_marking()}>
        <Icon name={icons.highlighter}/>"Mark a storm"
      </button>
      <MoveButtons/>
    </header>
    if pointer.is_marking {
      <p class="key hint" role="status">
        "Drag across the storm on the chart."
        <button class="link" on.click={pointer.mark(@in_view)}>"Mark all that’s in view"</button>
      </p>
    } else {
      <Key/>
    }
    <SeaChart/>
  </section>
}

view MoveButtons() {
  <div class="tools" role="group" aria-label="Move the chart">
    <button
      class="ghost icon small"
      aria-label="Earlier"
      data-tip="Earlier"
      on.click={focus.look_at(focus.shown.dragged(50.0))}
    >
      <Icon name={icons.chevron_left}/>
    </button>
    <button
      class="ghost icon small"
      aria-label="Later"
      data-tip="Later"
      on.click={focus.look_at(focus.shown.dragged(-50.0))}
    >
      <Icon name={icons.chevron_right}/>
    </button>
    <button
      class="ghost icon small"
      aria-label="Zoom out"
      data-tip="Zoom out"
      on.click={focus.look_at(focus.shown.zoomed(0.5, 50.0))}
    >
      <Icon name={icons.zoom_out}/>
    </button>
    <button
      class="ghost icon small"
      aria-label="Zoom in"
      data-tip="Zoom in"
      on.click={focus.look_at(focus.shown.zoomed(2.0, 50.0))}
    >
      <Icon name={icons.zoom_in}/>
    </button>
  </div>
}

// Names the lines, and gives their levels while the pointer is on a reading.
view Key() {
  live sea = desk.open.sea
  live at = sea_chart.hovered

  <ul id="key" class="key">
    <li class="observed">
      "Observed "
      <b>
        if @at is some(i) { "{@sea.record.readings[i].level}" }
      </b>
    </li>
    <li class="tide">
      "Tide "
      <b>
        if @at is some(i) { "{@sea.predicted[i].level}" }
      </b>
    </li>
    <li class="remainder">
      "Remainder "
      <b>
        if @at is some(i) { "{signed(@sea.remainder(i))}" }
      </b>
    </li>
    if @at is some(i) {
      <li class="when">{moment_text(@sea.record.readings[i].minute)}</li>
    } else {
      <li class="mark">"Marked storm"</li>
      <li class="gap">"Gap"</li>
    }
  </ul>
}
