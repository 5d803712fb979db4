import icons { Icon }
import site
import widgets/tooltips
import ./rules/clock { date_text }
import ./state/desk
import ./views/ranking_table { RankingCard }
import ./views/sea_card { SeaCard }

const config = site.Config { base: "./", wasm: ["site/src/rules/tide"] }

view Page() {
  <div class="page">
    <Masthead/>
    <main>
      <SeaCard/>
      <RankingCard/>
    </main>
    <tooltips.Tooltips/>
  </div>
}

view Masthead() {
  live span = desk.open.sea.record.span()
  live facts = [
    "{date_text(@span.from)} to {date_text(@span.to - 1)}",
    "{desk.open.sea.record.readings.size.with_commas()} readings",
    desk.gaps.size.with_noun("gap", "gaps"),
  ]

  <header class="masthead">
    <Icon name={icons.waves}/>
    <hgroup>
      <h1>"Tide and Surge Separator"</h1>
      <p id="record"><strong>{desk.open.source.title()}</strong>" · {@facts.join(" · ")}"</p>
    </hgroup>
  </header>
}
