// The search for storms: what it marks, what it makes of an outage, and when it's refused.
import test_tabs { css, wait }
import ./rules/clock { hour }
import ./rules/helpers { Weather, plain_readings, raised, without }
import ./rules/record { Reading }
import ./testing/page {
  downloaded_marks, paste_readings, ranking_rows, search_at, storm_count, surges,
}
import ./testing/pier { open_pier, open_record, pier_ranking }
import ./testing/winter { calm_record, jan, plateau, sea_of, storm_record }

with test_tabs

test "a search finds the storms over its threshold, and a second one changes nothing" {
  tab = open_pier()
  tab.click("Unmark all")
  expect tab.is_visible("No storms are marked.")
  search_at(tab, 170)
  expect storm_count(tab) == 1
  search_at(tab, 90)
  expect ranking_rows(tab) == pier_ranking
  tab.click("Find storms")
  expect tab.is_visible("Nothing outside the marks rises 90 cm above the tide.")
  tab.press("ctrl+z")
  expect storm_count(tab) == 1
}

// The readings on the two sides of the outage are 36 hours apart.
fn storm_with_an_outage() -> List<Reading> {
  readings = raised(calm_record(), 120, "2024-01-20 03:00", "2024-01-23 09:00")
  without(readings, "2024-01-21 04:00", "2024-01-22 14:00")
}

test "a storm with a 36-hour outage in it is ranked once" {
  tab = paste_readings(storm_with_an_outage())
  expect surges(tab) == ["+120 gap"]
  expect downloaded_marks(tab) == ["2024-01-19 20:30 to 2024-01-23 15:31"]
}

test "a search joins the halves of a storm that were marked by hand, until that's undone" {
  set_time_limit(120s)
  tab = paste_readings(storm_with_an_outage())
  tab.click("Unmark")

  // The chart opened on the storm's mark and a day on each side, which is 139 hours.
  (left, width) = (jan(18, 20) + 30, tab.bounding_box(css("#chart")).width)
  for half in [[jan(20, 2), jan(21, 4)], [jan(22, 14), jan(23, 10)]] {
    edges = half.map(minute => width * F64(minute - left) / F64(139 * hour))
    tab.click("Mark a storm")
    tab.point_at(css("#chart"), edges[0], 60.0)
    tab.pointer_down()
    tab.point_at(css("#chart"), edges[1], 60.0)
    tab.pointer_up()
  }

  tab.reload()
  expect surges(tab) == ["+120 gap", "+120 gap"]
  tab.click("Find storms")
  expect surges(tab) == ["+120 gap"] and tab.is_visible("The ranking now has 1 storm.")
  expect downloaded_marks(tab) == ["2024-01-19 20:30 to 2024-01-23 15:31"]
  tab.click("Undo")
  expect surges(tab) == ["+120 gap", "+120 gap"]
}

// The last reading before the outage is at 03:00, and the next is at 03:00 or 04:00.
test "an outage of 72 hours leaves one storm, and one of 73 makes two" {
  readings = raised(calm_record(), 120, "2024-01-20 03:00", "2024-01-25 09:00")
  expect surges(paste_readings(without(readings, "2024-01-21 04:00", "2024-01-24 02:00")))
    == ["+120 gap"]
  expect surges(paste_readings(without(readings, "2024-01-21 04:00", "2024-01-24 03:00")))
    == ["+120 gap", "+120 gap"]
}

test "a calm reading after an outage parts two storms" {
  readings = raised(storm_record(), 120, "2024-01-22 16:00", "2024-01-23 09:00")
  expect surges(paste_readings(without(readings, "2024-01-21 04:00", "2024-01-22 14:00")))
    == ["+120 gap", "+120 gap"]
}

test "a search that would mark the whole record is refused, and keeps the marks" {
  gusts = List.filled_by(48, i => Weather { from: i * 10, extra: [300] })
  tab = open_record(plain_readings(gusts), [(96, 114)])
  tab.click("Find storms")
  expect tab.is_visible("That would leave fewer than 48 readings to fit the tide to.")
  expect storm_count(tab) == 1 and tab.is_disabled("Undo")
}

fn short_record() -> List<Reading> { sea_of(60, [(100.0, 12.0)], h => plateau(h, 200, 27, 33)) }

const unmarked_storms = "Storms were found, but none is marked. Marking them would leave fewer than 48 readings to fit the tide to."

test "a short record says why its storms aren't marked, and a calm one says nothing" {
  tab = paste_readings(short_record())
  expect tab.is_visible("No storms are marked.") and tab.is_visible("Loaded 60 readings.")
  expect tab.is_visible(unmarked_storms)
  expect paste_readings(calm_record()).texts(css(".toast")).all(it => not it.contains("Storms"))
  expect not paste_readings(storm_record()).is_visible(unmarked_storms)
}

test "a short record's search is refused again, and Redo and a reload bring it back in silence" {
  tab = paste_readings(short_record())
  wait(11s)
  expect tab.count(css(".toast")) == 0
  tab.click("Find storms")
  expect tab.is_visible("That would leave fewer than 48 readings to fit the tide to.")
  wait(11s)
  tab.click("Undo")
  expect ranking_rows(tab) == pier_ranking
  for is_reloaded in [false, true] {
    if is_reloaded { tab.reload() } else { tab.click("Redo") }
    expect tab.has_text(css("#record"), "· 60 readings") and tab.is_visible("No storms are marked.")
    expect tab.count(css(".toast")) == 0
  }
}
