// Each observed high water that's in the chart, beside its predicted one.
import fields
import extra/data_table
import ../rules/clock { day_text, hour, time_text }
import ../rules/high_waters { reach }
import ../rules/record { Reading, during }
import ../state/desk
import ../state/focus
import ./words { signed_or_dash }

data Row is fields.Fields {
  minute: Int,
  observed: Int,
  predicted_minute: Int?,
  predicted: Int?,
  surge: Int?,
}

fn row_for(crest: Reading) -> Row {
  pair = desk.open.sea.pair_of(crest)
  Row {
    minute: crest.minute,
    observed: crest.level,
    predicted_minute: pair?.predicted.minute,
    predicted: pair?.predicted.level,
    surge: pair?.surge(),
  }
}

pub view HighWatersCard() {
  live rows = during(desk.open.sea.observed_highs, focus.shown.span()).map(row_for)
  live columns = [
    data_table.column("minute", "High water"),
    data_table.column("observed", "Observed"),
    data_table.column("predicted", "Predicted"),
    data_table.column("surge", "Surge"),
  ]
  live table = data_table.table(@rows, row => "{row.minute}", @columns)

  <section class="card high-waters" aria-labelledby="high-waters-title">
    <h2 id="high-waters-title">"High waters in the chart"</h2>
    <p class="muted">
      "Each observed high water pairs with the nearest predicted one, within {reach / hour} hours. If two would share one, the higher gets it."
    </p>
    <data_table.Table
      table={@table}
      label="High waters"
      cards={false}
      class="short"
      empty="There are no high waters in this part of the record."
    >
      view cell(row, field) { <Cell row={row} field={field}/> }
    </data_table.Table>
    if @table.page_count > 1 { <data_table.Footer table={@table}/> }
  </section>
}

view Cell(row: Row, field: Str) {
  match field {
    "minute" => "{day_text(row.minute)}, {time_text(row.minute)}"
    "observed" => "{row.observed}"
    "predicted" => if row.predicted is some(level) and row.predicted_minute is some(minute) {
      "{level} " <small class="muted">"at {time_text(minute)}"</small>
    } else {
      <span class="badge">"no partner"</span>
    }
    else => <span class.stormy={desk.open.sea.marks.covers(row.minute)}>
      {signed_or_dash(row.surge)}
    </span>
  }
}
