// The top of the page: which record is open, and the buttons that apply to all of it.
import icons { Icon }
import ../rules/clock { date_text }
import ../state/desk
import ./load_dialog { LoadDialog }

pub view Masthead() {
  var is_loading = false
  live span = desk.open.sea.record.span()
  live facts = [
    "{date_text(@span.from)} to {date_text(@span.to - 1)}",
    "{desk.open.sea.record.readings.size.with_commas()} readings",
    desk.gaps.size.with_noun("gap", "gaps"),
  ]

  <header class="masthead">
    <Icon name={icons.waves}/>
    <hgroup>
      <h1>"Tide and Surge Separator"</h1>
      <p id="record"><strong>{desk.source.title()}</strong>" · {@facts.join(" · ")}"</p>
    </hgroup>
    <div class="tools">
      <button
        class="ghost icon"
        aria-label="Undo"
        data-tip="Undo"
        disabled={not desk.can_undo}
        on.click={desk.step_back()}
      >
        <Icon name={icons.undo_2}/>
      </button>
      <button
        class="ghost icon"
        aria-label="Redo"
        data-tip="Redo"
        disabled={not desk.can_redo}
        on.click={desk.step_forward()}
      >
        <Icon name={icons.redo_2}/>
      </button>
      <button class="primary" on.click={@is_loading = true}>
        <Icon name={icons.clipboard_paste}/>"Load readings"
      </button>
    </div>
  </header>
  if @is_loading { <LoadDialog on.close={@is_loading = false}/> }
}
