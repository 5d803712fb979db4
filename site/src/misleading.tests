// Records and texts that invite a wrong answer. Each has to get the right one, a warning or a
// refusal.
import test_tabs { BrowserTab, css }
import ./rules/helpers { lines_of, lines_with }
import ./rules/record { Reading }
import ./testing/page {
  downloaded_marks, paste_lines, paste_readings, ranking_warnings, rows_in, search_at,
  short_ranking, surges,
}
import ./testing/pier { open_record }
import ./testing/winter { calm_record, jan, peak, plateau, sea_of, storm_record }

with test_tabs

// The first storm's crest is 7 hours from predicted high waters of 45 and 46 cm.
fn low_water_storm(swell: Int) -> List<Reading> {
  sea_of(
    1440,
    [(80.0, 12.4206012), (20.0, 12.0), (-15.0, 6.2103006)],
    h => plateau(h, swell, 150, 210) + peak(h, 280, 180) + plateau(h, 120, 900, 924),
  )
}

test "a storm that crests at low water is ranked by that crest, and its mark is no wider" {
  tab = paste_readings(low_water_storm(50))
  expect short_ranking(tab) == ["1 | 8 Jan 2024 | +210", "2 | 7 Feb 2024 | +120"]
  expect rows_in(tab, ".high-waters", 4).has("8 Jan, 12:00 | 255 | 45 at 05:00 | +210")
  expect downloaded_marks(tab)[0] == "2024-01-06 23:30 to 2024-01-10 00:31"
  expect tab.has_text(css(".high-waters"), "within 13 hours")
}

test "a storm whose only crest is at low water has a place" {
  expect surges(paste_readings(low_water_storm(0))) == ["+160", "+120"]
}

test "with one tide a day, a storm at low water has its surge" {
  tab = paste_readings(sea_of(1440, [(60.0, 23.93446961)], h => peak(h, 280, 179)))
  expect surges(tab) == ["+161"] and tab.has_text(css("#account"), "reached 221 cm at 11:00")
}

fn too_many_marked(counts: Str) -> Text {
  "{counts} readings are in marks. That’s over a quarter, so surges may be too high and storms joined."
}

// A year of rough weather, with storms on 20 January and 20 February.
fn rough_year() -> List<Reading> {
  sea_of(
    8784,
    [(100.0, 12.0), (30.0, 100.0), (25.0, 170.0), (20.0, 410.0)],
    h => plateau(h, 150, 459, 483) + plateau(h, 120, 1203, 1227),
  )
}

test "a search that takes nearly the whole record is warned of, until it's undone" {
  set_time_limit(120s)
  tab = paste_readings(rough_year())
  expect surges(tab) == ["+181", "+179"] and ranking_warnings(tab).is_empty()
  search_at(tab, 20)
  expect ranking_warnings(tab) == [too_many_marked("8,442 of 8,784")]
  tab.click("Undo")
  expect surges(tab) == ["+181", "+179"] and ranking_warnings(tab).is_empty()
}

test "a search is only warned of once it takes over a quarter, and then after a reload too" {
  set_time_limit(120s)
  tab = paste_readings(rough_year())
  search_at(tab, 60)
  expect tab.has_text(css("#fit-summary"), "the 1,081 in marked")
    and ranking_warnings(tab).is_empty()
  tab.click("Undo")
  search_at(tab, 50)
  expect ranking_warnings(tab) == [too_many_marked("2,359 of 8,784")]
  tab.reload()
  expect ranking_warnings(tab) == [too_many_marked("2,359 of 8,784")]
}

// The gauge is out for the 40 hours from hour 100, which count neither way.
test "marks that hold over a quarter of the readings are warned of, however they lie" {
  set_time_limit(120s)
  (has_gap, mark_count, excess) = (each(false, true), each(1, 5), each(-1, 0, 1, 500))
  readings = calm_record().filter(it => not (has_gap and jan(1, 100) <= it.minute < jan(1, 140)))
  held = readings.size / 4 + excess
  marks = List.filled_by(mark_count, i => {
    (first, count) = (i * 250, (held + i) / mark_count)
    (readings[first].minute / 60, readings[first + count - 1].minute / 60 + 1)
  })

  counts = "{held} of {readings.size.with_commas()}"
  expected: List<Text> = if excess > 0 { [too_many_marked(counts)] } else { [] }
  expect ranking_warnings(open_record(readings, marks)) == expected
}

// What the dialog says of a text that it refused. The study that was open has to be there still.
fn dialog_refusal(tab: BrowserTab) -> Text {
  expect tab.has_text(css("#record"), "Pier · 1 Jan 1970")
  tab.texts(css("dialog .alert")).join("")
}

const long_heading = "Line 1 begins a heading of over 100 lines, which may be readings. Each reading should begin with a date and a time, such as 2024-01-31 18:00."

test "a month of readings that begin with their station isn't skipped as a heading" {
  lines = lines_of(storm_record())
  expect dialog_refusal(paste_lines(lines[..744].map(it => "HvH,{it}") + lines[744..]))
    == long_heading
}

test "a heading of 100 lines is counted, and one of 101 is refused" {
  heading: List<Text> = List.filled(101, "Station HvH")
  tab = paste_lines(heading[..100] + lines_of(storm_record()))
  expect tab.is_visible("Loaded 1,440 readings. Skipped 100 lines of heading.")
  expect dialog_refusal(paste_lines(heading + lines_of(storm_record()))) == long_heading
}

test "comments and blank lines are no part of a heading" {
  comments: List<Text> = List.filled(200, "# HvH")
  tab = paste_lines(comments + ["", "time,level"] + lines_of(storm_record()))
  expect tab.is_visible("Loaded 1,440 readings. Skipped 1 line of heading.")
}

// The storm record in millimetres, in which just the fourth level has a decimal.
fn millimetre_lines(thousands_mark: Str, decimal_mark: Str) -> List<Text> {
  lines_with(storm_record(), it => if it.minute == jan(1, 3) {
    ";0{decimal_mark}5"
  } else {
    ";" + (10 * Int(it.level)).with_commas().replace(",", thousands_mark)
  })
}

test "thousands separators are refused, though one level has a decimal" {
  lines = each(millimetre_lines(".", ","), millimetre_lines(",", "."))
  expect dialog_refusal(paste_lines(lines, unit: "Millimetres"))
    .starts_with("The level on line 1 seems to have a thousands separator.")
}

test "one level with a decimal still loads, and so do three decimals on every level" {
  expect surges(paste_lines(millimetre_lines("", ","), unit: "Millimetres")) == ["+120"]
  expect surges(paste_lines(lines_with(storm_record(), it => ";{it.level}.000"))) == ["+120"]
}

// Spaces line the levels up. For five hours of a storm there's none, and `blank` follows the time.
fn lined_up(blank: Str) -> List<Text> {
  readings = sea_of(1440, [(100.0, 12.0)], h => plateau(h, 120, 459, 477))
  lines_with(readings, it => if jan(20, 10) <= it.minute <= jan(20, 14) {
    blank
  } else {
    " " + "{it.level}".pad_start(5)
  })
}

test "where spaces line up the columns, a flag beside a blank level is refused" {
  expect dialog_refusal(paste_lines(lined_up("          9")))
    == "The number on line 467 isn’t in the same column as the earlier ones. Keep just the column of levels."
}

test "levels after spaces still load, and a blank among them is a gap" {
  tab = paste_lines(lined_up(""))
  expect tab.is_visible("Loaded 1,435 readings, and skipped 5 missing.")
  expect surges(tab) is [only] and only.ends_with(" gap")
  expect surges(paste_lines(lines_with(storm_record(), it => " {it.level}"))) == ["+120"]
}

const unmarked_storms = "Storms were found, but none is marked. Marking them would leave fewer than 48 readings to fit the tide to."

test "a short record says why its storms aren't marked, and a calm one says nothing" {
  tab = paste_readings(sea_of(60, [(100.0, 12.0)], h => plateau(h, 200, 27, 33)))
  expect tab.is_visible("No storms are marked.") and tab.is_visible("Loaded 60 readings.")
  expect tab.is_visible(unmarked_storms)
  expect paste_readings(calm_record()).texts(css(".toast")).all(it => not it.contains("Storms"))
  expect not paste_readings(storm_record()).is_visible(unmarked_storms)
}

fn sharp_storm() -> List<Reading> { sea_of(1440, [(100.0, 12.0)], h => peak(h, 400, 462)) }

// Neither covers the other, or any other words of the chart, and neither runs off it.
fn check_lower_label_and_title(tab: BrowserTab) {
  chart = tab.bounding_box(css("#chart"))
  for name in ["#remainders text.hypothetical", "#remainders .title"] {
    box = tab.bounding_box(css(name))
    expect tab.bounding_boxes(css("#chart text")).count(other => other.overlaps(box)) == 1
    expect chart.x - 2.0 <= box.x and box.x + box.width <= chart.x + chart.width + 2.0
    expect chart.y <= box.y and box.y + box.height <= chart.y + chart.height
  }
}

test "on a phone, the lower chart's label doesn't cover its title" {
  set_time_limit(120s)
  tab = paste_readings(sharp_storm())
  tab.resize(390, 900)
  tab.type("Shift the storm", "60")
  expect tab.texts(css("#remainders :is(.title, text.hypothetical)"))
    == ["What remains, cm", "Hypothetical"]
  check_lower_label_and_title(tab)
}

// Moving the chart takes the peak to each edge, and off it.
test "the lower chart's label and title are clear at any shift, in any window" {
  set_time_limit(5m)
  tab = paste_readings(each(sharp_storm(), storm_record()))
  for (width, height) in [(320, 568), (390, 900), (1366, 650)] {
    tab.resize(width, height)
    for shift in ["-380", "-10", "130", "380"] {
      tab.click(css(".ranking .row-link"))
      tab.type("Shift the storm", shift)
      for _ in 0..3 {
        check_lower_label_and_title(tab)
        tab.click(if shift.starts_with("-") { "Later" } else { "Earlier" })
      }
    }
  }
}
