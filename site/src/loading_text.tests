// How a text's heading, its numbers and its columns are read, or why it's refused.
import test_tabs { BrowserTab, css }
import ./rules/helpers { lines_of, lines_with }
import ./testing/page {
  download_by, downloaded_ranking, drop_and_separate, paste_lines, paste_readings, surges,
}
import ./testing/winter { feb, held_at, jan, plateau, sea_of, storm_record }
import ./rules/record { Reading }

with test_tabs

// What the dialog says of a text that it refused. The study that was open has to be there still.
fn dialog_refusal(tab: BrowserTab) -> Text {
  expect tab.has_text(css("#record"), "Pier · 1 Jan 1970")
  tab.texts(css("dialog .alert")).join("")
}

const long_heading = "Line 1 begins a heading of over 100 lines, which may be readings. Each reading should begin with a date and a time, such as 2024-01-31 18:00."

test "a month of readings that begin with their station isn't skipped as a heading" {
  lines = lines_of(storm_record())
  expect dialog_refusal(paste_lines(lines[..744].map(it => "HvH,{it}") + lines[744..]))
    == long_heading
}

test "a heading of 100 lines is counted, and one of 101 is refused" {
  heading: List<Text> = List.filled(101, "Station HvH")
  tab = paste_lines(heading[..100] + lines_of(storm_record()))
  expect tab.is_visible("Loaded 1,440 readings. Skipped 100 lines of heading.")
  expect dialog_refusal(paste_lines(heading + lines_of(storm_record()))) == long_heading
}

test "comments and blank lines are no part of a heading" {
  comments: List<Text> = List.filled(200, "# HvH")
  tab = paste_lines(comments + ["", "time,level"] + lines_of(storm_record()))
  expect tab.is_visible("Loaded 1,440 readings. Skipped 1 line of heading.")
}

test "the message counts a heading, a missing reading, stuck ones and a spike, all at once" {
  var readings = held_at(-99, feb(1, 0), feb(1, 12))
  readings[100].level = 500
  readings[300].level = -999
  heading: List<Text> = ["Station HvH", "time,level"]
  tab = paste_lines(heading + lines_of(readings))
  expect tab.is_visible(
    "Loaded 1,425 readings, and skipped 1 missing. Skipped 2 lines of heading. Dropped 13 stuck readings and 1 spike."
  )
  expect tab.has_text(css("#record"), "· 3 gaps") and surges(tab) == ["+120"]
}

test "times with an offset are turned into UTC" {
  tab = paste_lines(lines_with(storm_record(), it => "+01:00,{it.level}"))
  expect tab.has_text(css("#record"), "· 31 Dec 2023 to ")
  expect downloaded_ranking(tab)
    == ["1,120,2024-01-20 11:00,220,100,220,1,120,2024-01-19 19:30,2024-01-21 08:31,no,,0"]
}

test "a storm's own file is refused, and the open study stays" {
  tab = paste_readings(storm_record())
  saved = tab.stored(:local, "study")
  file = download_by(tab, "Download levels")
  tab.click("Load readings")
  drop_and_separate(tab, file.name, file.text())
  expect tab.texts(css("dialog .alert")) == ["Line 2 should have just one level after its time."]
  expect surges(tab) == ["+120"] and tab.stored(:local, "study") == saved
}

fn in_millimetres(reading: Reading, thousands_mark: Str) -> Text {
  (10 * Int(reading.level)).with_commas().replace(",", thousands_mark)
}

// The storm record in millimetres, in which just the fourth level has a decimal.
fn millimetre_lines(thousands_mark: Str, decimal_mark: Str) -> List<Text> {
  lines_with(storm_record(), it => if it.minute == jan(1, 3) {
    ";0{decimal_mark}5"
  } else {
    ";{in_millimetres(it, thousands_mark)}"
  })
}

test "thousands separators are refused, though one level has a decimal" {
  lines = each(millimetre_lines(".", ","), millimetre_lines(",", "."))
  expect dialog_refusal(paste_lines(lines, unit: "Millimetres"))
    .starts_with("The level on line 1 seems to have a thousands separator.")
}

test "one level with a decimal still loads, and so do three decimals on every level" {
  expect surges(paste_lines(millimetre_lines("", ","), unit: "Millimetres")) == ["+120"]
  expect surges(paste_lines(lines_with(storm_record(), it => ";{it.level}.000"))) == ["+120"]
}

test "a bad line is refused before a thousands separator, and that before two levels at one time" {
  grouped = lines_with(storm_record(), it => ";{in_millimetres(it, ".")}")
  plain = lines_with(storm_record(), it => ";{in_millimetres(it, "")}")
  var worded = copy grouped
  worded[899] = "2024-02-07 11:00;high"
  second_level: List<Text> = ["2024-01-01 01:00;500"]
  refusals = [worded, grouped + second_level, plain + second_level].map(
    lines => dialog_refusal(paste_lines(lines, unit: "Millimetres"))
  )

  expect refusals == [
    "Line 900 should have just one level after its time.",
    "The level on line 1 seems to have a thousands separator. Write 2950, and not 2.950 or 2,950. If those are decimals, give every level three.",
    "There are two different levels for 1 Jan 2024, 01:00. Use a clock that has no summer time.",
  ]
}

// Spaces line the levels up. For five hours of a storm there's none, and `blank` follows the time.
fn lined_up(blank: Str) -> List<Text> {
  readings = sea_of(1440, [(100.0, 12.0)], h => plateau(h, 120, 459, 477))
  lines_with(readings, it => if jan(20, 10) <= it.minute <= jan(20, 14) {
    blank
  } else {
    " " + "{it.level}".pad_start(5)
  })
}

test "where spaces line up the columns, a flag beside a blank level is refused" {
  expect dialog_refusal(paste_lines(lined_up("          9")))
    == "The number on line 467 isn’t in the same column as the earlier ones. Keep just the column of levels."
}

test "levels after spaces still load, and a blank among them is a gap" {
  tab = paste_lines(lined_up(""))
  expect tab.is_visible("Loaded 1,435 readings, and skipped 5 missing.")
  expect surges(tab) is [only] and only.ends_with(" gap")
  expect surges(paste_lines(lines_with(storm_record(), it => " {it.level}"))) == ["+120"]
}

test "a code for a missing reading has no say in the decimals or the column" {
  (readings, missing) = (storm_record(), jan(1, 300))
  tab = paste_lines(
    each(
      lines_with(readings, it => if it.minute == missing { ",-999" } else { ",{it.level}.000" }),
      lines_with(readings, it => if it.minute == missing {
        " ".repeat(10) + "-999"
      } else {
        " " + "{it.level}".pad_start(5)
      }),
    )
  )

  expect tab.is_visible("Loaded 1,439 readings, and skipped 1 missing.") and surges(tab) == ["+120"]
}
