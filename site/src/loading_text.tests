// How a text's heading, its numbers and its columns are read, or why it's refused.
import test_tabs { BrowserTab, css }
import ./rules/helpers { lines_of, lines_with }
import ./testing/page { paste_lines, surges }
import ./testing/winter { jan, plateau, sea_of, storm_record }

with test_tabs

// What the dialog says of a text that it refused. The study that was open has to be there still.
fn dialog_refusal(tab: BrowserTab) -> Text {
  expect tab.has_text(css("#record"), "Pier · 1 Jan 1970")
  tab.texts(css("dialog .alert")).join("")
}

const long_heading = "Line 1 begins a heading of over 100 lines, which may be readings. Each reading should begin with a date and a time, such as 2024-01-31 18:00."

test "a month of readings that begin with their station isn't skipped as a heading" {
  lines = lines_of(storm_record())
  expect dialog_refusal(paste_lines(lines[..744].map(it => "HvH,{it}") + lines[744..]))
    == long_heading
}

test "a heading of 100 lines is counted, and one of 101 is refused" {
  heading: List<Text> = List.filled(101, "Station HvH")
  tab = paste_lines(heading[..100] + lines_of(storm_record()))
  expect tab.is_visible("Loaded 1,440 readings. Skipped 100 lines of heading.")
  expect dialog_refusal(paste_lines(heading + lines_of(storm_record()))) == long_heading
}

test "comments and blank lines are no part of a heading" {
  comments: List<Text> = List.filled(200, "# HvH")
  tab = paste_lines(comments + ["", "time,level"] + lines_of(storm_record()))
  expect tab.is_visible("Loaded 1,440 readings. Skipped 1 line of heading.")
}

// The storm record in millimetres, in which just the fourth level has a decimal.
fn millimetre_lines(thousands_mark: Str, decimal_mark: Str) -> List<Text> {
  lines_with(storm_record(), it => if it.minute == jan(1, 3) {
    ";0{decimal_mark}5"
  } else {
    ";" + (10 * Int(it.level)).with_commas().replace(",", thousands_mark)
  })
}

test "thousands separators are refused, though one level has a decimal" {
  lines = each(millimetre_lines(".", ","), millimetre_lines(",", "."))
  expect dialog_refusal(paste_lines(lines, unit: "Millimetres"))
    .starts_with("The level on line 1 seems to have a thousands separator.")
}

test "one level with a decimal still loads, and so do three decimals on every level" {
  expect surges(paste_lines(millimetre_lines("", ","), unit: "Millimetres")) == ["+120"]
  expect surges(paste_lines(lines_with(storm_record(), it => ";{it.level}.000"))) == ["+120"]
}

// Spaces line the levels up. For five hours of a storm there's none, and `blank` follows the time.
fn lined_up(blank: Str) -> List<Text> {
  readings = sea_of(1440, [(100.0, 12.0)], h => plateau(h, 120, 459, 477))
  lines_with(readings, it => if jan(20, 10) <= it.minute <= jan(20, 14) {
    blank
  } else {
    " " + "{it.level}".pad_start(5)
  })
}

test "where spaces line up the columns, a flag beside a blank level is refused" {
  expect dialog_refusal(paste_lines(lined_up("          9")))
    == "The number on line 467 isn’t in the same column as the earlier ones. Keep just the column of levels."
}

test "levels after spaces still load, and a blank among them is a gap" {
  tab = paste_lines(lined_up(""))
  expect tab.is_visible("Loaded 1,435 readings, and skipped 5 missing.")
  expect surges(tab) is [only] and only.ends_with(" gap")
  expect surges(paste_lines(lines_with(storm_record(), it => " {it.level}"))) == ["+120"]
}
