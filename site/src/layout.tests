// The page fits its window, and no part of it covers another.
import test_tabs { BrowserTab, css, wait }
import ./rules/helpers { hourly, plain_readings, without }
import ./testing/page { drop_readings, fit_to, short_ranking }
import ./testing/pier { open_pier, open_record }
import ./testing/six_years { without_spring }

with test_tabs

test "the page fits a phone, and choosing a storm there brings the chart into view" {
  tab = open_pier()
  tab.resize(390, 700)
  tab.click("5 Jan 1970")
  wait(1s)
  expect 0.0 <= tab.bounding_box(css("#levels")).y < 500.0
  tab.click("Worst timing")
  expect not tab.overflows_horizontally(css("html"))
  for table in tab.bounding_boxes(css(".card table")) { expect table.x + table.width <= 375.0 }
}

// A record with a marked storm on every other day.
fn open_stormy_years(storm_count: Int, hours: Int = 6) -> BrowserTab {
  two_days = plain_readings([])[..48]
  levels = List.filled_by(48 * storm_count, i => some(Int(two_days[i % 48].level)))
  open_record(hourly(levels), List.filled_by(storm_count, i => (48 * i + 9, 48 * i + 9 + hours)))
}

test "the pages of a long ranking can be turned on a laptop" {
  tab = open_stormy_years(200)
  tab.resize(1366, 650)
  tab.click("Unmark")
  expect not tab.bounding_box("Next page").overlaps(tab.bounding_box(css(".search")))
  tab.click("Next page")
  expect tab.has_text(css(".ranking"), "26–50 of 199")
}

test "no control covers another, at any size of window or of ranking" {
  set_time_limit(120s)
  warning_count = each(0..=2)
  tab = open_stormy_years(each(3, 30, 200), hours: if warning_count == 2 { 20 } else { 6 })
  if warning_count > 0 {
    fit_to(tab, "Nodal 163161\nS2 12")
    expect tab.count(css(".ranking .alert")) == warning_count
  }

  for is_chosen in [true, false] {
    if not is_chosen { tab.click("Unmark") }
    for (width, height) in [(390, 700), (800, 600), (1100, 500), (1366, 650), (1920, 1080)] {
      tab.resize(width, height)

      // A table's own rows scroll out of sight behind its neighbors.
      boxes = tab.bounding_boxes(css(":is(button, input, select):not(table *)"))
      for i, box in boxes { expect not boxes[..i].any(other => other.overlaps(box)) }
    }
  }
}

test "no table is cut off, even by a storm with two flags" {
  set_time_limit(5m)
  tab = drop_readings(
    without(without_spring("2013-05-04 23:00"), "2013-01-21 05:00", "2013-01-21 06:00")
  )
  expect short_ranking(tab)[0] == "1 | 20 Jan 2013 gap borrowed | +126"
  for width in [390, 1100, 1366] {
    tab.resize(width, 700)
    for name in [".ranking", ".rise"] {
      (card, table) = (tab.bounding_box(css(name)), tab.bounding_box(css("{name} table")))
      expect table.x + table.width <= card.x + card.width
    }
  }
}
