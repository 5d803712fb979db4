import test_tabs { BrowserTab, css }
import ../rules/clock { moment_text }
import ../testing/pier { drag_hours, open_pier, pier_readings, point_at_hour }

with test_tabs

fn title(tab: BrowserTab) -> Text { tab.texts(css("#sea-title")).join("") }

test "the buttons and the keys move the chart" {
  tab = open_pier()
  tab.click("Later")
  expect title(tab) == "10 Jan 1970 to 13 Jan 1970"
  tab.click("Earlier")
  tab.click("Zoom out")
  expect title(tab) == "6 Jan 1970 to 13 Jan 1970"
  tab.click("Zoom in")
  tab.press_in(css("#chart"), "+")
  for _ in 0..10 { tab.press_in(css("#chart"), "left") }
  expect title(tab) == "7 Jan 1970 to 9 Jan 1970"
}

test "dragging moves the chart, and stops when the button is let go" {
  tab = open_pier()
  drag_hours(tab, 240, 192)
  point_at_hour(tab, 216)
  expect title(tab) == "10 Jan 1970 to 13 Jan 1970"
}

test "the key gives the reading under the pointer" {
  tab = open_pier()
  point_at_hour(tab, 210)
  expect tab.texts(css("#key li"))
    == ["Observed -50", "Tide -100", "Remainder +50", "9 Jan 1970, 18:00"]
  tab.hover(css("h1"))
  expect tab.texts(css("#key li")) == ["Observed", "Tide", "Remainder", "Marked storm", "Gap"]
}

// The chart opens with hour 216 in its middle.
test "the keyboard can read the levels too" {
  tab = open_pier()
  tab.press_in(css("#chart"), "shift+left")
  expect tab.texts(css("#key li"))
    == ["Observed 137", "Tide 87", "Remainder +50", "9 Jan 1970, 23:00"]
  tab.press("tab")
  expect tab.texts(css("#key li")) == ["Observed", "Tide", "Remainder", "Marked storm", "Gap"]
}

test "the keys reach every reading in turn, across a gap and up to each end" {
  set_time_limit(120s)
  tab = open_pier()
  (keys, readings) = each(
    ("shift+left", pier_readings()[..216].reversed()),
    ("shift+right", pier_readings()[217..].map(it => it)),
  )

  for reading in readings + [readings[readings.size - 1]] {
    tab.press_in(css("#chart"), keys)
    expect tab.texts(css("#key :is(.observed, .when)"))
      == ["Observed {reading.level}", moment_text(reading.minute)]
  }
}

test "a press on the overview goes there, or to a storm that's near" {
  tab = open_pier()
  box = tab.bounding_box(css("#overview"))
  tab.point_at(css("#overview"), box.width * 420.0 / 479.0, 20.0)
  tab.pointer_down()
  expect title(tab) == "16 Jan 1970 to 20 Jan 1970"

  tab.point_at(css("#overview"), box.width * 106.0 / 479.0, 20.0)
  tab.pointer_up()
  expect tab.texts(css(".ranking [aria-current]")) == ["5 Jan 1970"]
  expect tab.texts(css("#overview .place")) == ["1", "2", "3"]
}

test "a click on a marked storm chooses it, and leaves the chart where it is" {
  tab = open_pier()
  for _ in 0..2 { tab.click("Zoom out") }

  // The chart now has hours 48 to 384.
  tab.point_at(css("#chart"), tab.bounding_box(css("#chart")).width * (105.0 - 48.0) / 336.0, 60.0)
  tab.pointer_down()
  tab.pointer_up()
  expect tab.texts(css("#storm-title")) == ["Storm of 5 Jan 1970 3rd by surge"]
  expect title(tab) == "3 Jan 1970 to 17 Jan 1970"
}

// The overview has 479 hours, and runs from 0 to 225 cm. The largest remainder is 190, at hour 102.
test "the overview draws the remainder" {
  tab = open_pier()
  expect (tab.attribute(css("path.outline"), "d") else "").contains(" 21.29,15.6 ")
}
