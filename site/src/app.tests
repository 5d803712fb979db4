import test_tabs { css, open_tab, wait }
import ./pier { open_pier, pier_ranking, ranking_rows }
import ./rules/clock { date, time_text }
import ./rules/invented

with test_tabs

test "the first visit shows an invented coast with its storms ranked" {
  set_time_limit(120s)
  tab = open_tab("/")
  expect tab.has_text(css("#record"), "Invented coast no. 29 · 1 Jan 2015 to 31 Dec 2020")
  expect ranking_rows(tab).size > 10
}

test "each storm is ranked once, by its surge" {
  tab = open_pier()
  expect tab.texts(css("#record")) == ["Pier · 1 Jan 1970 to 20 Jan 1970 · 478 readings · 1 gap"]
  expect ranking_rows(tab) == pier_ranking
}

test "sorting by another column doesn't change the places" {
  tab = open_pier()
  tab.click("Storm")
  expect ranking_rows(tab) == [2, 0, 1].map(i => pier_ranking[i])
}

test "the download has the ranking, and nothing of a storm that's been shifted" {
  tab = open_pier()
  tab.click("5 Jan 1970")
  tab.click("Worst timing")
  tab.click("Download the ranking as CSV")
  expect tab.downloads().map(file => file.text()).join("").lines() == [
    "place,surge_cm,high_water_time,observed_cm,predicted_cm,highest_cm,place_by_height,peak_remainder_cm,marked_from,marked_to,has_gap",
    "1,110,1970-01-10 00:00,210,100,210,1,110,1970-01-09 06:00,1970-01-10 18:00,no",
    "2,105,1970-01-14 10:00,205,100,205,2,155,1970-01-14 06:00,1970-01-14 18:00,yes",
    "3,40,1970-01-05 12:00,140,100,140,3,190,1970-01-05 00:00,1970-01-05 18:00,no",
  ]
}

test "the page fits a phone, and choosing a storm there brings the chart into view" {
  tab = open_pier()
  tab.resize(390, 700)
  tab.click("5 Jan 1970")
  wait(1s)
  expect 0.0 <= tab.bounding_box(css("#levels")).y < 500.0
  tab.click("Worst timing")
  expect not tab.overflows_horizontally(css("html"))
  for table in tab.bounding_boxes(css(".card table")) { expect table.x + table.width <= 375.0 }
}

test "six years of readings from a file give the same ranking as when they were invented" {
  set_time_limit(5m)
  tab = open_tab("/")
  expected = ranking_rows(tab)
  lines =
    invented.record(29).readings.map(it => "{date(it.minute)} {time_text(it.minute)},{it.level}")
  tab.add_file("years.csv", "text/csv", lines.join("\n").bytes)
  tab.click("Load readings")
  tab.drop_files("Readings", ["years.csv"])
  tab.click("Separate")
  wait(1s)
  tab.reload()
  expect tab.has_text(css("#record"), "years.csv") and ranking_rows(tab) == expected
}

test "random use never makes the page panic" {
  set_time_limit(5m)
  tab = open_pier()
  tab.run_random_steps(120)
  tab.visit("/")
  expect tab.is_visible("Storms, ranked by surge")
}
