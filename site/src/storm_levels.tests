// Downloading one storm's levels, mostly from the six years of a rising sea.
import json
import test_tabs { BrowserTab, TestFile, css }
import ./rules/helpers { at, minute_at, plain_readings, raised, rising_readings, without }
import ./rules/record { Reading }
import ./rules/study { Mark, Setup }
import ./testing/page {
  answer, below_heading, chosen_method, download_by, downloaded_ranking, drop_readings,
  ranking_rows,
}
import ./testing/pier { open_pier, open_record, pier_ranking }
import ./testing/six_years { by_year_lines, switch, without_spring }

with test_tabs

const button = "Download levels"

fn download_levels(tab: BrowserTab) -> TestFile { download_by(tab, button) }

fn column(lines: [Text], position: Int) -> List<Text> {
  lines.map(line => "{line.split(',').list()[position]}")
}

fn figures(lines: [Text], position: Int) -> List<Int> {
  column(lines, position).map(cell => cell.to_int() else panic("that isn't a figure"))
}

fn open_storm(readings: [Reading], date: Str) -> BrowserTab {
  tab = drop_readings(readings)
  tab.click(date)
  tab
}

test "a storm's file has each reading in its mark, wherever the chart is" {
  set_time_limit(5m)
  tab = open_storm(rising_readings(), "20 Jan 2013")
  saved = tab.stored(:local, "study")
  expect downloaded_ranking(tab) == by_year_lines

  file = download_levels(tab)
  lines = below_heading(file)
  expect file.name == "storm-2013-01-20.csv"
  expect file.text().lines()[0] == "time,level_cm,tide_cm,remainder_cm" and lines.size == 37
  expect lines[0] == "2013-01-19 21:00,8,8,0" and lines[36] == "2013-01-21 09:00,8,8,0"
  expect lines[9] == "2013-01-20 06:00,24,-96,120" and lines[15] == "2013-01-20 12:00,232,112,120"
  expect figures(lines, 1).max() == 232 and tab.is_visible("Observed: 232 cm")

  for _ in 0..3 { tab.click("Zoom out") }
  for _ in 0..3 { tab.click("Later") }
  expect tab.texts(css("#sea-title")) == ["17 Feb 2013 to 18 Mar 2013"]
  expect download_levels(tab) == file
  expect downloaded_ranking(tab) == by_year_lines and tab.stored(:local, "study") == saved
}

test "with one tide the file has that tide, and one Undo gives the year's own again" {
  set_time_limit(5m)
  tab = open_storm(rising_readings(), "20 Jan 2013")
  by_year = download_levels(tab)
  tab.click("One tide")
  lines = below_heading(download_levels(tab))
  for position in [0, 1] {
    expect column(lines, position) == column(below_heading(by_year), position)
  }

  expect lines[0] == "2013-01-19 21:00,8,10,-2" and lines[15] == "2013-01-20 12:00,232,115,117"
  tab.click("Undo")
  expect chosen_method(tab) == "Year by year" and download_levels(tab) == by_year
}

test "a missing reading has no line" {
  set_time_limit(5m)
  readings = without(rising_readings(), "2013-01-20 05:00", "2013-01-20 07:00")
  lines = below_heading(download_levels(open_storm(readings, "20 Jan 2013")))
  expect lines.size == 34
  expect lines[7..9] == ["2013-01-20 04:00,76,-44,120", "2013-01-20 08:00,76,-44,120"]
}

test "a spike that was dropped has no line" {
  set_time_limit(5m)
  readings = raised(rising_readings(), 400, "2013-01-20 06:00", "2013-01-20 06:00")
  times = column(below_heading(download_levels(open_storm(readings, "20 Jan 2013"))), 0)
  expect times.size == 36 and times[8..10] == ["2013-01-20 05:00", "2013-01-20 07:00"]
}

test "a year that borrows its tide has that tide in the file" {
  set_time_limit(5m)
  lines =
    below_heading(download_levels(open_storm(without_spring("2013-05-04 23:00"), "20 Jan 2013")))
  expect lines.size == 37
  expect lines[0] == "2013-01-19 21:00,8,4,4" and lines[15] == "2013-01-20 12:00,232,106,126"
}

test "each line of a storm across 1 July has the tide of its own year" {
  set_time_limit(5m)
  readings = raised(rising_readings(), 120, "2014-06-30 03:00", "2014-07-01 15:00")
  file = download_levels(open_storm(readings, "30 Jun 2014"))
  lines = below_heading(file)
  expect file.name == "storm-2014-06-30.csv" and lines.size == 49
  expect lines[26..28] == ["2014-06-30 23:00,224,104,120", "2014-07-01 00:00,244,124,120"]
}

test "a storm that's too long to slide can be downloaded" {
  set_time_limit(5m)
  readings = raised(rising_readings(), 120, "2015-01-10 03:00", "2015-01-21 03:00")
  tab = open_storm(readings, "10 Jan 2015")
  expect tab.is_visible("Only a storm of up to 10 days can be slid along the tide.")
  file = download_levels(tab)
  lines = below_heading(file)
  expect file.name == "storm-2015-01-10.csv" and lines.size == 277
  expect lines[0] == "2015-01-09 21:00,16,16,0" and lines[276] == "2015-01-21 09:00,16,16,0"
}

test "a mark with all but two days of seventy years' readings can be downloaded" {
  set_time_limit(5m)
  (twelve_hours, count) = (plain_readings([])[..12], 613_608)
  tab = open_record(List.filled_by(count, h => at(h, twelve_hours[h % 12].level)), [(48, count)])
  lines = below_heading(download_levels(tab))
  expect lines.size == count - 48 and lines.last() == "2039-12-31 23:00,87,87,0"
}

// A drag can't be sure of the minute, so this puts the mark in the saved study.
fn mark(tab: BrowserTab, from: Str, to: Str) {
  var setup = json.decode<Setup>(tab.stored(:local, "study") else panic("nothing was saved"))
  setup.marks.push(Mark { from: minute_at(from), to: minute_at(to) + 1 })
  tab.store(:local, "study", json.encode(setup))
  tab.reload()
}

test "a mark with no readings has no button, and one with no place has" {
  set_time_limit(5m)
  tab = drop_readings(without(rising_readings(), "2013-02-10 00:00", "2013-02-12 23:00"))
  mark(tab, "2013-02-11 06:00", "2013-02-11 18:00")
  tab.click("11 Feb 2013")
  expect tab.texts(css(".storm-card button")) == ["Unmark"]

  mark(tab, "2013-03-01 04:30", "2013-03-01 07:30")
  tab.click("1 Mar 2013")
  expect tab.texts(css("#storm-title")) == ["Storm of 1 Mar 2013"]
  file = download_levels(tab)
  expect file.name == "storm-2013-03-01.csv"
  expect below_heading(file)
    == ["2013-03-01 05:00,-82,-82,0", "2013-03-01 06:00,-96,-96,0", "2013-03-01 07:00,-82,-82,0"]
}

// Downloads a slid or lifted storm, and checks what has to hold of every such file.
fn hypothetical_lines(tab: BrowserTab, date: Str, note: Str) -> List<Text> {
  file = download_levels(tab)
  lines = below_heading(file)
  expect file.name == "storm-{date}-hypothetical.csv"
  expect file.text().lines()[0] == "time,level_cm,tide_cm,remainder_cm,note"
  expect column(lines, 4) == List.filled(lines.size, "{note}")

  (levels, tides, remainders) = (figures(lines, 1), figures(lines, 2), figures(lines, 3))
  for i, level in levels { expect level == tides[i] + remainders[i] }
  expect answer(tab).ends_with(": {levels.max() else panic("the file has no lines")} cm")
  lines.map(line => "{line.cut_last(',').0}")
}

test "a slid or lifted storm's file is as its card has it, and is labeled until it's reset" {
  set_time_limit(5m)
  tab = open_storm(rising_readings(), "20 Jan 2013")
  real = download_levels(tab)

  tab.type("Shift the storm", "360")
  slid = hypothetical_lines(tab, "2013-01-20", "Hypothetical: 6 h later")
  expect slid.size == 37 and slid[9] == "2013-01-20 12:00,232,112,120"

  // The sea rose 12 cm from 2012/13.
  tab.click(switch)
  both = hypothetical_lines(tab, "2013-01-20", "Hypothetical: 6 h later at 2015/16 sea level")
  expect both[9] == "2013-01-20 12:00,244,124,120"

  tab.type("Shift the storm", "0")
  lifted = hypothetical_lines(tab, "2013-01-20", "Hypothetical: at 2015/16 sea level")
  expect lifted[9] == "2013-01-20 06:00,36,-84,120"

  tab.click("Reset")
  expect download_levels(tab) == real

  // The switch adds nothing to a storm of the latest year, but its card still says "Hypothetical".
  tab.click("20 Jan 2016")
  tab.click(switch)
  latest = hypothetical_lines(tab, "2016-01-20", "Hypothetical: at 2015/16 sea level")
  expect latest[15] == "2016-01-20 12:00,250,130,120"
}

test "a storm that's slid into another year meets its tide, and the next storm isn't slid" {
  set_time_limit(5m)
  across_july = raised(rising_readings(), 120, "2014-06-30 03:00", "2014-07-01 15:00")
  tab = open_storm(raised(across_july, 120, "2015-01-10 03:00", "2015-01-21 03:00"), "30 Jun 2014")
  tab.click("Neap to spring tide")
  tab.type("Shift the storm", "1440")
  lines = hypothetical_lines(tab, "2014-06-30", "Hypothetical: 1 d later")
  expect lines[2..4] == ["2014-06-30 23:00,104,104,0", "2014-07-01 00:00,124,124,0"]
  expect lines[15] == "2014-07-01 12:00,244,124,120"

  tab.click(switch)
  tab.click("10 Jan 2015")
  file = download_levels(tab)
  expect file.name == "storm-2015-01-10.csv"
    and below_heading(file)[0] == "2015-01-09 21:00,16,16,0"
}

test "downloading leaves the chosen storm, the what-if, the study, Undo and Redo as they were" {
  tab = open_pier()

  // The pier has no full year, so this gives Undo and Redo a step each, and leaves the tide alone.
  for label in ["Year by year", "Unmark", "Undo", "5 Jan 1970", "Worst timing"] { tab.click(label) }

  (screen, saved) = (tab.screen(), tab.stored(:local, "study"))
  lines = hypothetical_lines(tab, "1970-01-05", "Hypothetical: 5 h 50 min earlier")
  expect lines[6] == "1970-01-05 00:10,290,100,190"
  expect tab.screen() == screen and tab.stored(:local, "study") == saved
  expect tab.value("Shift the storm") == "-350" and not tab.is_disabled("Redo")
  tab.click("Undo")
  expect chosen_method(tab) == "One tide"
    and ranking_rows(tab) == pier_ranking
    and tab.is_disabled("Undo")
}

test "the button works from the keyboard, and keeps the focus" {
  tab = open_pier()
  tab.focus(css("#chart"))
  tab.press("tab")
  for key in ["enter", "space"] {
    expect tab.is_focused(button)
    tab.press(key)
  }

  expect tab.downloads().map(file => file.name) == ["storm-1970-01-10.csv", "storm-1970-01-10.csv"]
}

test "the button fits on a phone, and leaves the storm's title on one line" {
  tab = open_pier()
  title_height = tab.bounding_box(css("#storm-title")).height
  for width in [320, 360, 390] {
    tab.resize(width, 700)
    (card, box) = (tab.bounding_box(css(".storm-card")), tab.bounding_box(button))
    expect card.x <= box.x and box.x + box.width <= card.x + card.width <= F64(width)
    expect not box.overlaps(tab.bounding_box("Unmark"))
    if width >= 360 {
      expect tab.bounding_box(css("#storm-title")).height == title_height
    }

    expect download_levels(tab).name == "storm-1970-01-10.csv"
  }
}
