import test_tabs { css }
import ../testing/page { fit_to, ranking_rows, rows_in }
import ../testing/pier { open_pier, pier_ranking }

with test_tabs

// The plain tide is rounded, which makes its amplitude 100.2 cm. Its marks hold 18, 36 and 10
// readings.
test "the card says what the tide was fitted to, and what was found" {
  tab = open_pier()
  expect rows_in(tab, ".fit", 3) == ["S2 | 12.0000 | 100.2 cm"]
  expect tab.texts(css("#fit-summary")) == [
    "Fitted to 414 readings, without the 64 in marked storms. The mean is 0 cm, and the calm remainder is typically 0 cm.",
  ]
}

test "a period that twenty days can't resolve is left out, and the page says so" {
  tab = open_pier()
  fit_to(tab, "S2 12\nK2 11.9672\nS4 6")
  expect rows_in(tab, ".fit", 3)
    == ["S2 | 12.0000 | 100.2 cm", "K2 | 11.9672 | left out", "S4 | 6.0000 | 0.0 cm"]
  expect tab.has_text(css("#fit-summary"), "Left out: 1 period that")
  expect ranking_rows(tab) == pier_ranking
}

// With no wave, all of the tide remains, and the root mean square of that is 100.2 / √2.
test "with no tide to pair with, no storm has a place" {
  tab = open_pier()
  fit_to(tab, "SA 8766")
  expect ranking_rows(tab) == [
    "– | 5 Jan 1970 | – | 140 3rd | +140",
    "– | 10 Jan 1970 | – | 210 1st | +210",
    "– | 14 Jan 1970 gap | – | 205 2nd | +205",
  ]

  expect tab.has_text(css("#fit-summary"), "typically 71 cm")
  tab.click("Undo")
  expect ranking_rows(tab) == pier_ranking
}

test "a list with a mistake, or one that's canceled, changes nothing" {
  tab = open_pier()
  fit_to(tab, "S2 12\nM2 0")
  expect tab.is_visible("The period on line 2 has to be from 2 to 200,000 hours.")
  tab.click("North Sea list")
  expect tab.value("List of periods").starts_with("M2 12.4206012\nS2 12\n")
  tab.click("Cancel")
  expect tab.is_disabled("Undo")
  tab.click("Edit periods")
  expect tab.value("List of periods") == "S2 12"
}

test "the keys for Undo leave the study alone while a dialog is open" {
  tab = open_pier()
  tab.click("Unmark all")
  tab.click("Edit periods")
  tab.press_in("Cancel", "ctrl+z")
  tab.press("escape")
  expect ranking_rows(tab).is_empty() and tab.count(css("dialog")) == 0
}
