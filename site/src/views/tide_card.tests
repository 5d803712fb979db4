import test_tabs { BrowserTab, css }
import ../testing/page { fit_to, ranking_rows, ranking_warnings, rows_in }
import ../testing/pier { open_pier, open_record, pier_ranking, pier_readings }

with test_tabs

// The plain tide is rounded, which makes its amplitude 100.2 cm. Its marks hold 18, 36 and 10
// readings.
test "the card says what the tide was fitted to, and what was found" {
  tab = open_pier()
  expect rows_in(tab, ".fit", 3) == ["S2 | 12.0000 | 100.2 cm"]
  expect tab.texts(css("#fit-summary")) == [
    "Fitted to 414 readings, without the 64 in marked storms. The mean is 0 cm, and the calm remainder is typically 0 cm.",
  ]
}

test "a period that twenty days can't resolve is left out, and the page says so" {
  tab = open_pier()
  fit_to(tab, "S2 12\nK2 11.9672\nS4 6")
  expect rows_in(tab, ".fit", 3)
    == ["S2 | 12.0000 | 100.2 cm", "K2 | 11.9672 | left out", "S4 | 6.0000 | 0.0 cm"]
  expect tab.has_text(css("#fit-summary"), "Left out: 1 period that")
  expect ranking_rows(tab) == pier_ranking
}

// With no wave, all of the tide remains, and the root mean square of that is 100.2 / √2.
test "with no tide to pair with, no storm has a place" {
  tab = open_pier()
  fit_to(tab, "SA 8766")
  expect ranking_rows(tab) == [
    "– | 5 Jan 1970 | – | 140 3rd | +140",
    "– | 10 Jan 1970 | – | 210 1st | +210",
    "– | 14 Jan 1970 gap | – | 205 2nd | +205",
  ]

  expect tab.has_text(css("#fit-summary"), "typically 71 cm")
  tab.click("Undo")
  expect ranking_rows(tab) == pier_ranking
}

// Each of the ranking's warnings up to its first comma, which for a lost period is its name.
fn warned_of(tab: BrowserTab) -> List<Text> {
  ranking_warnings(tab).map(warning => "{warning.cut(',').0}")
}

// Twenty days can't tell SA from the mean, or the later of T2 and K2 from the earlier.
test "in any list, the ranking warns just if the first period is left out, and only for that long" {
  set_time_limit(120s)
  var rest: List<Text> = ["T2 12.0164", "K2 11.9672", "SA 8766"], list = List<Text>()
  for _ in 0..each(1..=3) { list.push(rest.remove(each(0..rest.size))) }
  expected: List<Text> = if list[0] == "SA 8766" { ["SA"] } else { [] }

  tab = open_pier()
  fit_to(tab, list.join("\n"))
  expect warned_of(tab) == expected
  tab.click("Undo")
  expect warned_of(tab).is_empty()
  tab.click("Redo")
  tab.click("Unmark all")
  expect warned_of(tab) == expected
}

test "the warning comes and goes with marks that leave too little to fit the first period to" {
  tab = open_record(pier_readings(), [(60, 480)])
  fit_to(tab, "MF 327.86\nS2 12")
  both: List<Text> = ["MF", "418 of 478 readings are in marks. That’s over a quarter"]
  expect warned_of(tab) == both
  tab.click("Unmark all")
  expect warned_of(tab).is_empty()
  tab.click("Undo")
  expect warned_of(tab) == both
}

test "a list with a mistake, or one that's canceled, changes nothing" {
  tab = open_pier()
  fit_to(tab, "S2 12\nM2 0")
  expect tab.is_visible("The period on line 2 has to be from 2 to 200,000 hours.")
  tab.click("North Sea list")
  expect tab.value("List of periods").starts_with("M2 12.4206012\nS2 12\n")
  tab.click("Cancel")
  expect tab.is_disabled("Undo")
  tab.click("Edit periods")
  expect tab.value("List of periods") == "S2 12"
}

test "the keys for Undo leave the study alone while a dialog is open" {
  tab = open_pier()
  tab.click("Unmark all")
  tab.click("Edit periods")
  tab.press_in("Cancel", "ctrl+z")
  tab.press("escape")
  expect ranking_rows(tab).is_empty() and tab.count(css("dialog")) == 0
}
