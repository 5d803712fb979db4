// What happened in the chosen storm.
import icons { Icon }
import ../rules/clock { date_text, day, time_text }
import ../rules/ranking { Ranked, Storm }
import ../rules/storm_csv
import ../rules/what_if { longest_storm }
import ../rules/years { year_of, year_text }
import ../state/desk
import ../state/focus
import ../state/slide
import ./what_if_panel { WhatIfPanel }
import ./words { ordinal }

pub view StormCard() {
  <section class="card storm-card" aria-labelledby="storm-title" tabindex="-1">
    if focus.chosen is some(ranked) {
      <Heading ranked={ranked}/>
      <p id="account">{account(ranked.storm)}</p>
      <TideYear storm={ranked.storm}/>
      if ranked.storm.height() is some(height) {
        if slide.storm is none {
          <p class="muted">
            "Only a storm of up to {longest_storm / day} days can be slid along the tide."
          </p>
        } else {
          <WhatIfPanel actual={height}/>
        }
      }
    } else {
      <h2 id="storm-title">"No storm is chosen"</h2>
      <p class="muted">
        "Choose one in the ranking, or mark one on the chart, to see what it would have reached at another tide."
      </p>
    }
  </section>
}

view Heading(ranked: Ranked) {
  <header>
    <h2 id="storm-title">
      "Storm of {date_text(ranked.storm.minute())}"
      if ranked.by_surge is some(place) {
        " " <span class="badge">"{ordinal(place)} by surge"</span>
      }
    </h2>
    <div class="tools">
      if ranked.storm.highest is not none {
        <button class="ghost small" on.click={download_levels()}>
          <Icon name={icons.download}/>"Download levels"
        </button>
      }
      <button class="ghost small" on.click={desk.unmark(ranked.storm.span)}>"Unmark"</button>
    </div>
  </header>
}

// The file is of the very storm whose height the card gives.
fn download_levels() {
  claim never uses desk.change_to

  storm = focus.chosen?.storm else return
  file = storm_csv.write(desk.open.sea, storm, slide.hypothetical)
  Files.download(Files.from_bytes(file.name, "text/csv", file.text.bytes))
}

view TideYear(storm: Storm) {
  year = storm.basis.year else return
  whose = "{year_text(year)}, whose mean is {storm.basis.mean} cm"

  <p id="tide-year">
    if storm.basis.is_borrowed {
      "{year_text(year_of(storm.minute()))} isn’t a full year, so its tide is borrowed from {whose}."
    } else {
      "It has the tide of {whose}."
    }
  </p>
}

fn account(storm: Storm) -> Text {
  warning = if storm.has_gap {
    " The gauge missed part of it, so it may have been worse."
  } else {
    ""
  }

  worst = storm.worst
    else return "No high water in this mark could be paired with a predicted one, so it isn’t ranked.{warning}"

  which = if storm.pair_count == 1 {
    "Its one high water"
  } else {
    "The worst of its {storm.pair_count} high waters"
  }

  what = "reached {worst.observed.level} cm at {time_text(worst.observed.minute)}"
  "{which} {what}, where {worst.predicted.level} cm was predicted: a surge of {worst.surge()} cm.{warning}"
}
