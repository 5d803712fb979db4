// The ranking as a table for a spreadsheet.
import ./clock { iso_text }
import ./ranking { Ranked }

const headings = [
  "place", "surge_cm", "high_water_time", "observed_cm", "predicted_cm", "highest_cm",
  "place_by_height", "peak_remainder_cm", "marked_from", "marked_to", "has_gap", "tide_year",
  "mean_cm",
]

pub fn write(ranking: [Ranked]) -> Text {
  headings.join(",") + "\n" + ranking.map(ranked => line(ranked) + "\n").join("")
}

fn line(ranked: Ranked) -> Text {
  storm = ranked.storm
  cells: List<Text> = [
    figure(ranked.by_surge),
    figure(storm.surge()),
    storm.worst.map(pair => iso_text(pair.observed.minute)) else "",
    figure(storm.worst?.observed.level),
    figure(storm.worst?.predicted.level),
    figure(storm.height()),
    figure(ranked.by_height),
    figure(storm.peak_remainder?.level),
    iso_text(storm.span.from),
    iso_text(storm.span.to),
    if storm.has_gap { "yes" } else { "no" },
    figure(storm.basis.year),
    figure(storm.basis.mean),
  ]

  cells.join(",")
}

fn figure(number: Int?) -> Text { "{number else return ""}" }
