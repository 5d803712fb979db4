// Each full year's mean, and how fast they rose.
import fields
import extra/data_table
import ../drawing/axes { Scale, year_ticks }
import ../rules/sea_rise { least_years_for_a_slope }
import ../rules/separation { LostByYears }
import ../rules/years { year_text }
import ../state/desk
import ./chart_parts { LevelGrid, percent }
import ./words { to_one_decimal, years_text }

// Over more years than this, the dots' figures would run together.
const longest_with_figures = 12

data Row is fields.Fields { key year: Int, mean: Int }

live rows = desk.open.sea.tides.yearly.map(it => Row { year: it.year, mean: it.tide.whole_mean() })

pub view RiseCard() {
  if @rows.is_empty() { return }

  <section class="card rise" aria-labelledby="rise-title">
    <div>
      <h2 id="rise-title">"The sea’s rise"</h2>
      <Slope/>
      <MeansChart/>
    </div>
    <MeansTable/>
  </section>
}

view Slope() {
  live rise = sea_rise.rise(desk.open.sea)
  live count = @rise.years.size

  if @rise.untrusted is some(lost) { <Untrusted lost={lost}/> }
  <p id="slope" class="muted">
    match (@rise.slope, @rise.untrusted) {
      (some(rate), none) => {
        "The least squares slope of these {@count} means is " <Rate rate={rate}/> "."
      }
      (some(rate), some(_)) => {
        "The least squares slope of the other {@count} means is " <Rate rate={rate}/> "."
      }
      (none, none) => "A slope needs {least_years_for_a_slope} full years, and this has {@count}."
      (
        none,
        some(_),
      ) => "A slope needs {least_years_for_a_slope} other full years, and this has {@count}."
    }
  </p>
}

view Rate(rate: F64) { <strong>"{to_one_decimal(rate)} mm a year"</strong> }

view Untrusted(lost: LostByYears) {
  (years, period) = (years_text(lost.years), "{lost.period.name}, the first period in the list")

  <p class="alert warning">
    if lost.years.size == 1 {
      "The mean of {years} is untrustworthy, and isn’t in the slope. That year’s fit left out {period}."
    } else {
      "The means of {years} are untrustworthy, and aren’t in the slope. Those years’ fits left out {period}."
    }
  </p>
}

view MeansChart() {
  (first, last) = (@rows.first()?.year else return, @rows.last()?.year else return)
  scale = Scale.close_around(@rows.map(row => row.mean))

  <svg id="means" class="pane" role="img" aria-label="The mean sea level of each full year">
    <LevelGrid scale={scale} most={5}/>
    <text class="title" x="0" y="-8">"Mean of each full year, cm"</text>
    for year in year_ticks(first, last) {
      <text class="time" x={x_of(year, first, last)} y="100%" dy="16">{year_text(year)}</text>
    }
    for row in @rows {
      (x, y) = (x_of(row.year, first, last), percent(scale.y(row.mean)))
      <circle class="mean" cx={x} cy={y} r="3.5" data-tip="{year_text(row.year)}: {row.mean} cm"/>
      if last - first < longest_with_figures {
        <text class="figure" x={x} y={y} dy="-8">"{row.mean}"</text>
      }
    }
  </svg>
}

// Each year has an equal share of the width, whether it's full or not.
fn x_of(year: Int, first: Int, last: Int) -> Text {
  percent(100.0 * (F64(year - first) + 0.5) / F64(last - first + 1))
}

view MeansTable() {
  live columns = [
    data_table.column("year", "Year", width: 96),
    data_table.column("mean", "Mean", width: 96),
  ]
  live table = data_table.table(@rows, row => "{row.year}", @columns, is_paged: false)

  <data_table.Table table={@table} label="Yearly means" cards={false} class="means">
    view cell(row, field) {
      if field == "year" { {year_text(row.year)} } else { "{row.mean} cm" }
    }
  </data_table.Table>
}
