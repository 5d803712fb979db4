import test_tabs { css }
import ../testing/page { answer, drawn_label, ranking_rows }
import ../testing/pier { open_pier, pier_ranking }

with test_tabs

// On 5 January the remainder peaked at 190 cm, six hours before a high water of 100.
test "sliding the lucky storm onto high water is labeled, and changes no ranking" {
  tab = open_pier()
  saved = tab.stored(:local, "study")
  tab.click("5 Jan 1970")
  expect answer(tab) == "Observed: 140 cm" and drawn_label(tab).is_empty()

  tab.type("Shift the storm", "360")
  expect answer(tab) == "Hypothetical: 290 cm" and drawn_label(tab) == ["Hypothetical: 290 cm"]
  expect tab.has_text(
    css("#answer"),
    "6 h later, the sea would have peaked 150 cm above the real 140 cm.",
  )
  expect tab.texts(css("#remainders text.hypothetical")) == ["Hypothetical"]
  expect ranking_rows(tab) == pier_ranking and tab.stored(:local, "study") == saved
  expect tab.is_disabled("Undo")

  // The chart has hours 72 to 138, and levels from -100 to 350 cm. The new peak is at hour 108.
  expect (tab.attribute(css("#levels path.hypothetical"), "d") else "").contains(" 54.55,13.3 ")
  expect tab.attribute(css("#curve circle.hypothetical"), "cx") == "97.37%"
  expect tab.attribute(css("#curve circle.hypothetical"), "cy") == "5.71%"

  // The remainders run from -50 to 225 cm.
  expect (tab.attribute(css("#remainders path.hypothetical"), "d") else "").contains(" 54.55,12.7 ")

  tab.click("Reset")
  expect answer(tab) == "Observed: 140 cm" and tab.count(css("path.hypothetical")) == 0
}

test "the buttons find the worst timing and the mildest" {
  tab = open_pier()
  tab.click("5 Jan 1970")
  tab.click("Worst timing")
  expect answer(tab) == "Hypothetical: 290 cm" and tab.value("Shift the storm") == "-350"

  // The curve runs from 125 to 300 cm, and that timing is near its left end.
  expect (tab.attribute(css("path.reach"), "d") else "").contains(" 3.95,5.7 ")

  // An hour earlier, 130 cm of the rise meets a tide of 0, and 40 cm of the tail meets one of 87.
  tab.click("Mildest")
  expect answer(tab) == "Hypothetical: 130 cm" and tab.has_text(css("#answer"), "10 cm below")
}

test "another storm, or the same one marked again, starts as it happened" {
  tab = open_pier()
  tab.type("Shift the storm", "120")
  tab.click("14 Jan 1970")
  expect answer(tab) == "Observed: 205 cm" and tab.value("Shift the storm") == "0"
  tab.type("Shift the storm", "120")
  expect answer(tab) == "Hypothetical: 255 cm"
  tab.click("Unmark")
  expect drawn_label(tab).is_empty()
  tab.click("Undo")
  expect answer(tab) == "Observed: 205 cm"
}

test "the wide range keeps the storm in view, and the narrow one pulls it back" {
  tab = open_pier()
  tab.click("Neap to spring tide")
  tab.type("Shift the storm", "7200")
  expect drawn_label(tab) == ["Hypothetical: 210 cm"] and tab.has_text(css("#answer"), "5 d later")
  tab.click("Within one tide")
  expect tab.has_text(css("#answer"), "6 h 20 min later")
}

test "dragging the remainder slides the storm, and Escape puts it back" {
  tab = open_pier()
  hour_width = tab.bounding_box(css("#remainders")).width / 84.0
  tab.point_at(css("#remainders"), 42.0 * hour_width, 40.0)
  tab.pointer_down()
  tab.point_at(css("#remainders"), 45.0 * hour_width, 40.0)
  tab.pointer_up()
  expect tab.value("Shift the storm") == "180"

  tab.pointer_down()
  tab.point_at(css("#remainders"), 40.0 * hour_width, 40.0)
  expect tab.value("Shift the storm") == "-120"
  tab.press("escape")
  tab.pointer_up()
  expect tab.value("Shift the storm") == "180"
  expect tab.texts(css("#sea-title")) == ["8 Jan 1970 to 11 Jan 1970"]
}

test "a mark that's too long to be one storm can't be slid" {
  tab = open_pier()
  for _ in 0..2 { tab.click("Zoom out") }
  tab.click("Mark a storm")
  tab.click("Mark all that’s in view")
  expect tab.is_visible("Only a storm of up to 10 days can be slid along the tide.")
  expect tab.count(css("input[type=range]")) == 0
}

test "a storm that struck at high water is said to have come at its worst" {
  tab = open_pier()
  expect tab.has_text(css("#answer"), "No other timing in this range is worse.")
  tab.click("5 Jan 1970")
  expect not tab.has_text(css("#answer"), "No other timing in this range is worse.")
}
