// The ranking. It shows only what was observed, and never imports the what-if.
import fields
import icons { Icon }
import time
import extra/data_table
import ../rules/clock { date_text }
import ../rules/ranking { Ranked }
import ../rules/ranking_csv
import ../rules/storm_search { Threshold, usual_threshold }
import ../state/desk
import ../state/focus
import ./words { or_dash, ordinal, signed_or_dash, years_text }

data Row is fields.Fields {
  place: Int?,
  minute: Int,
  date: time.Date,
  surge: Int?,
  height: Int?,
  place_by_height: Int?,
  remainder: Int?,
  has_gap: Bool,
  is_borrowed: Bool,
}

fn row_for(ranked: Ranked) -> Row {
  storm = ranked.storm
  Row {
    place: ranked.by_surge,
    minute: storm.minute(),
    date: clock.date(storm.minute()),
    surge: storm.surge(),
    height: storm.height(),
    place_by_height: ranked.by_height,
    remainder: storm.peak_remainder?.level,
    has_gap: storm.has_gap,
    is_borrowed: storm.basis.is_borrowed,
  }
}

fn is_chosen(row: Row) -> Bool { focus.chosen?.storm.minute() == row.minute }

fn choose(row: Row) {
  focus.show_storm(desk.open.sea.marks.at(row.minute) else return)

  // On a narrow screen the chart is far above the ranking.
  Window.scroll_into_view("chart")
}

fn download() {
  Files.download(Files.from_bytes("storms.csv", "text/csv", ranking_csv.write(desk.ranked).bytes))
}

pub view RankingCard() {
  live columns = [
    data_table.column("place", "#"),
    data_table.column("date", "Storm"),
    data_table.column("surge", "Surge"),
    data_table.column("height", "Highest"),
    data_table.column("remainder", "Remainder"),
  ]
  live table = data_table.table(
    desk.ranked.map(row_for),
    row => "{row.minute}",
    @columns,
    default_sort: "place",
  )

  <section class="card ranking" aria-labelledby="ranking-title">
    <header>
      <h2 id="ranking-title">"Storms, ranked by surge"</h2>
      <button
        class="ghost small"
        aria-label="Download the ranking as CSV"
        disabled={desk.ranked.is_empty()}
        on.click={download()}
      >
        <Icon name={icons.download}/>"CSV"
      </button>
    </header>
    <Warnings/>
    <p class="muted">
      "Surge is the observed high water less the predicted one, on a storm’s worst tide. Beside it are the highest water, with its own place, and the peak remainder. All are in cm."
    </p>
    <data_table.Table table={@table} label="Storms" cards={false} empty="No storms are marked.">
      view cell(row, field) { <Cell row={row} field={field}/> }
    </data_table.Table>
    if @table.page_count > 1 { <data_table.Footer table={@table}/> }
    <SearchForm/>
  </section>
}

view Warnings() {
  live sea = desk.open.sea

  if @sea.lost_main_period() is some(lost) {
    (period, fit) = match lost {
      :by_one_tide(main) => (main, "the fit")
      :by_years(it) => (it.period, "the fit for {years_text(it.years)}")
    }

    <p class="alert warning" role="alert">
      "{period.name}, the first period in the list, is left out of {fit}, so the surges and what-ifs can’t be trusted."
    </p>
  }
  if @sea.overmarked_count() is some(count) {
    <p class="alert warning" role="alert">
      "{count.with_commas()} of {@sea.record.readings.size.with_commas()} readings are in marks. That’s over a quarter, so surges may be too high and storms joined."
    </p>
  }
}

view SearchForm() {
  var threshold: Threshold? = usual_threshold

  <form class="search" on.submit={if @threshold is some(height) { desk.find_storms(height) }}>
    <label>
      "Remainder of at least"
      <input aria-label="Threshold in cm" inputmode="numeric" required value={edit @threshold}/>
      "cm"
    </label>
    <button class="small">"Find storms"</button>
    <button
      type="button"
      class="ghost small"
      disabled={desk.ranked.is_empty()}
      on.click={desk.unmark_all()}
    >
      "Unmark all"
    </button>
  </form>
}

view Cell(row: Row, field: Str) {
  match field {
    "place" => "{or_dash(row.place)}"
    "date" => {
      <button
        class="plain row-link"
        aria-current={if is_chosen(row) { "true" } else { none }}
        on.click={choose(row)}
      >
        {date_text(row.minute)}
      </button>
      if row.has_gap { " " <span class="badge">"gap"</span> }
      if row.is_borrowed { " " <span class="badge borrowed">"borrowed"</span> }
    }
    "surge" => <strong>{signed_or_dash(row.surge)}</strong>
    "height" => {
      {or_dash(row.height)}
      if row.place_by_height is some(place) { " " <small class="place">{ordinal(place)}</small> }
    }
    else => "{signed_or_dash(row.remainder)}"
  }
}
