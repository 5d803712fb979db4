// What the fit found for each period, and the dialog in which the list of periods is changed.
import fields
import extra/data_table
import widgets/dialog
import ../rules/periods { Period }
import ../rules/tides { Method }
import ../rules/years { least_days, least_in_a_day, span_of, year_text }
import ../state/desk
import ../state/focus

data Row is fields.Fields { name: Text, hours: F64, amplitude: F64? }

// The card shows the chosen storm's tide. The end of the record has the latest full year's.
live shown_minute = focus.chosen?.storm.minute() else desk.open.sea.record.span().to
live shown = desk.open.sea.tides.at(@shown_minute)
live shown_year = desk.open.sea.tides.basis(@shown_minute).year

fn row_for(period: Period) -> Row {
  Row { name: period.name, hours: period.hours, amplitude: @shown.wave(period)?.amplitude }
}

pub view TideCard() {
  var is_editing = false
  live rows = desk.open.sea.periods.map(row_for)
  live largest = max(@rows.filter_map(row => row.amplitude).max() else 0.0, 1.0)
  live columns = [
    data_table.column("name", "Period"),
    data_table.column("hours", "Hours"),
    data_table.column("amplitude", "Amplitude"),
  ]
  live table = data_table.table(@rows, row => row.name, @columns)

  <section class="card fit" aria-labelledby="fit-title">
    <header>
      <h2 id="fit-title">
        "The fitted tide"
        if @shown_year is some(year) { " of {year_text(year)}" }
      </h2>
      <button class="small" on.click={@is_editing = true}>"Edit periods"</button>
    </header>
    <MethodChoice/>
    <Summary/>
    <data_table.Table table={@table} label="Periods" cards={false} class="short">
      view cell(row, field) {
        match field {
          "name" => <strong>{row.name}</strong>
          "hours" => "{row.hours.to_fixed(4)}"
          else => <Amplitude amplitude={row.amplitude} largest={@largest}/>
        }
      }
    </data_table.Table>
    if @table.page_count > 1 { <data_table.Footer table={@table}/> }
  </section>
  if @is_editing { <PeriodsDialog on.close={@is_editing = false}/> }
}

view MethodChoice() {
  live sea = desk.open.sea

  <div class="segmented" role="group" aria-label="How the tide is fitted">
    for method in Method.all {
      <button class="small" aria-pressed={method == @sea.method} on.click={desk.set_method(method)}>
        {method.label}
      </button>
    }
  </div>
  if @sea.method == :by_year and @sea.tides.yearly.is_empty() {
    <p class="alert" role="status">
      "No year is full, so the one tide is used. A year runs from 1 July, and needs {least_days} days that each have {least_in_a_day} or more readings outside the marks."
    </p>
  }
}

view Summary() {
  live sea = desk.open.sea
  live tally = @sea.tally(@shown_year.map(span_of) else @sea.record.span())
  live left_out_count = @sea.periods.size - @shown.waves.size

  <p id="fit-summary" class="muted">
    "Fitted to {@tally.calm_count.with_commas()} readings"
    if @tally.stormy_count > 0 {
      ", without the {@tally.stormy_count.with_commas()} in marked storms"
    }
    ". The mean is {@shown.whole_mean()} cm, and the calm remainder is typically {@tally.spread.to_fixed(0)} cm."
    if @left_out_count > 0 {
      " Left out: {@left_out_count.with_noun("period", "periods")} that these readings can’t tell from the mean or an earlier period."
    }
  </p>
}

view Amplitude(amplitude: F64?, largest: F64) {
  if amplitude is some(known) {
    <span class="bar" style.width="{(known / largest * 5.0).round_to(2)}rem"></span>
    <span class="amplitude">"{known.to_fixed(1)} cm"</span>
  } else {
    <span class="badge">"left out"</span>
  }
}

view PeriodsDialog(on.close) {
  var text = periods.write(desk.open.sea.periods)
  var problem: Text? = none

  fn submit() {
    wanted = periods.parse(@text) catch e {
      @problem = e.explanation()
      return
    }

    desk.set_periods(wanted)
    on.close()
  }

  <dialog.AlertDialog aria-labelledby="periods-title" on.close={on.close()}>
    <h2 id="periods-title">"The tide’s periods"</h2>
    <form on.submit={submit()}>
      <div>
        <textarea
          aria-label="List of periods"
          spellcheck="false"
          value={edit @text}
          on.input={@problem = none}
        ></textarea>
        <small>
          "Each line has a name and a period in hours. Put the largest tides first: of two that the record can’t tell apart, the fit keeps the earlier."
        </small>
      </div>
      if @problem is some(sentence) { <p class="alert danger" role="alert">{sentence}</p> }
      <footer>
        <button
          type="button"
          class="ghost"
          on.click={(@text, @problem) = (periods.write(periods.standard), none)}
        >
          "North Sea list"
        </button>
        <button type="button" on.click={on.close()}>"Cancel"</button>
        <button class="primary">"Fit the tide"</button>
      </footer>
    </form>
  </dialog.AlertDialog>
}
