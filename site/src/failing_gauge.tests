// Two months of readings from a gauge that fails in one way or another, loaded as a person would.
import math { tau }
import test_tabs { BrowserTab, css, wait }
import time
import ./pier { open_pier, open_record, ranking_rows }
import ./rules/clock { date, hour, midnight, time_text }
import ./rules/record { Reading }

with test_tabs

pub fn jan(day: Int, hours: Int) -> Int {
  midnight(time.Date { year: 2024, month: 1, day: 1 }) + ((day - 1) * 24 + hours) * hour
}

fn feb(day: Int, hours: Int) -> Int { jan(31 + day, hours) }

// Each hour of January and February 2024, with a tide of 100 cm.
pub fn calm_record(period: F64 = 12.0) -> List<Reading> {
  List.filled_by(1440, h => Reading {
    minute: jan(1, h),
    level: (100.0 * (tau * F64(h) / period).cos()).round().to_int_clamped(),
  })
}

// Adds 120 cm, at both of these times too.
fn raised(readings: [Reading], from: Int, to: Int) -> List<Reading> {
  readings.map(it => Reading {
    ..it,
    level: it.level + if from <= it.minute <= to { 120 } else { 0 },
  })
}

fn with_outage(readings: [Reading], after: Int, before: Int) -> List<Reading> {
  readings.filter(it => it.minute <= after or before <= it.minute)
}

// Pastes the lines, to be fitted with the North Sea list of periods.
pub fn load_lines(lines: [Text], unit: Str = "Centimetres") -> BrowserTab {
  tab = open_pier()
  for label in ["Edit periods", "North Sea list", "Fit the tide", "Load readings"] {
    tab.click(label)
  }

  tab.paste("Readings", lines.join("\n"))
  tab.type("Unit", unit)
  tab.click("Separate")
  wait(1s)
  tab
}

pub fn load(readings: [Reading]) -> BrowserTab {
  load_lines(readings.map(it => "{date(it.minute)} {time_text(it.minute)},{it.level}"))
}

// Each ranked storm's surge, and its flag if it has one.
pub fn surges(tab: BrowserTab) -> List<Text> {
  ranking_rows(tab).map(row => {
    surge = row.split_text(" | ").list()[2]
    if row.contains("gap") { "{surge} gap" } else { "{surge}" }
  })
}

pub fn downloaded_marks(tab: BrowserTab) -> List<Text> {
  tab.click("Download the ranking as CSV")
  text = tab.downloads().last()?.text() else panic("nothing was downloaded")
  text.lines()[1..].map(line => line.split(',').list()[8..10].join(" to "))
}

fn storm_with_an_outage() -> List<Reading> {
  with_outage(raised(calm_record(), jan(20, 3), jan(23, 9)), jan(21, 3), jan(22, 15))
}

test "a storm with a 36-hour outage in it is ranked once" {
  tab = load(storm_with_an_outage())
  expect surges(tab) == ["+120 gap"]
  expect downloaded_marks(tab) == ["2024-01-19 20:30 to 2024-01-23 15:31"]
}

test "a search joins the halves of a storm that were marked by hand, until that's undone" {
  set_time_limit(120s)
  tab = load(storm_with_an_outage())
  tab.click("Unmark")

  // The chart opened on the storm's mark and a day on each side, which is 139 hours.
  (left, width) = (jan(18, 20) + 30, tab.bounding_box(css("#chart")).width)
  for half in [[jan(20, 2), jan(21, 4)], [jan(22, 14), jan(23, 10)]] {
    edges = half.map(minute => width * F64(minute - left) / F64(139 * hour))
    tab.click("Mark a storm")
    tab.point_at(css("#chart"), edges[0], 60.0)
    tab.pointer_down()
    tab.point_at(css("#chart"), edges[1], 60.0)
    tab.pointer_up()
  }

  tab.reload()
  expect surges(tab) == ["+120 gap", "+120 gap"]
  tab.click("Find storms")
  expect surges(tab) == ["+120 gap"] and tab.is_visible("The ranking now has 1 storm.")
  expect downloaded_marks(tab) == ["2024-01-19 20:30 to 2024-01-23 15:31"]
  tab.click("Undo")
  expect surges(tab) == ["+120 gap", "+120 gap"]
}

test "an outage of 72 hours leaves one storm, and one of 73 makes two" {
  readings = raised(calm_record(), jan(20, 3), jan(25, 9))
  expect surges(load(with_outage(readings, jan(21, 3), jan(24, 3)))) == ["+120 gap"]
  expect surges(load(with_outage(readings, jan(21, 3), jan(24, 4)))) == ["+120 gap", "+120 gap"]
}

pub fn storm_record(period: F64 = 12.0) -> List<Reading> {
  raised(calm_record(period: period), jan(20, 3), jan(21, 3))
}

test "a calm reading after an outage parts two storms" {
  readings = raised(storm_record(), jan(22, 16), jan(23, 9))
  expect surges(load(with_outage(readings, jan(21, 3), jan(22, 15)))) == ["+120 gap", "+120 gap"]
}

// The storm record, with one level at these times and all between.
fn held_at(level: Int, from: Int, to: Int) -> List<Reading> {
  storm_record().map(it => if from <= it.minute <= to { Reading { ..it, level } } else { it })
}

test "twenty days of a stuck gauge are a gap, and change neither the tide nor the surge" {
  tab = load(held_at(each(-888, -99), feb(1, 0), feb(20, 23)))
  expect surges(tab) == ["+120"] and tab.has_text(css("#fit-summary"), "The mean is 0 cm")
  expect tab.has_text(css("#record"), "· 960 readings · 1 gap")
  expect tab.is_visible("Loaded 960 readings. Dropped 480 stuck readings.")
}

test "a level that's held for 12 hours is stuck, and one that's held for 11 isn't" {
  (last, message) =
    each((12, "Loaded 1,427 readings. Dropped 13 stuck readings."), (11, "Loaded 1,440 readings."))

  expect load(held_at(-99, feb(1, 0), feb(1, last))).is_visible(message)
}

// Both of this reading's neighbours are 87 cm.
test "one reading that's over a metre from both of its neighbours is a gap, and not a storm" {
  tab = load(held_at(each(500, 188, -14), feb(10, 12), feb(10, 12)))
  expect surges(tab) == ["+120"] and tab.has_text(css("#record"), "· 1,439 readings · 1 gap")
  expect tab.is_visible("Loaded 1,439 readings. Dropped 1 spike.")
}

test "a reading that's just a metre from its neighbours is kept" {
  expect load(held_at(each(187, -13), feb(10, 12), feb(10, 12)))
    .is_visible("Loaded 1,440 readings.")
}

// This has 13 stuck readings, two spikes and a missing one.
fn faulty_record() -> List<Reading> {
  var readings = held_at(-99, feb(1, 0), feb(1, 12))
  for (position, level) in [(100, 500), (200, -500), (300, -999)] {
    readings[position].level = level
  }

  readings
}

test "missing readings, stuck ones and spikes are each counted apart" {
  expect load(faulty_record()).is_visible(
    "Loaded 1,424 readings, and skipped 1 missing. Dropped 13 stuck readings and 2 spikes."
  )
}

test "a study that's already saved keeps all of its readings" {
  tab = open_record(faulty_record(), [])
  expect tab.has_text(css("#record"), "· 1,440 readings · 0 gaps")
  tab.click("Find storms")
  tab.click("Undo")
  tab.reload()
  expect tab.has_text(css("#record"), "· 1,440 readings · 0 gaps")
}

fn dry_under(lowest: Int) -> List<Reading> {
  storm_record(period: 12.4206012).filter(it => it.level >= lowest)
}

test "a gauge that runs dry loses M2, and the ranking says so, after a reload too" {
  warning = "M2, the first period in the list, is left out of the fit, so the surges and what-ifs can’t be trusted."
  tab = load(dry_under(-40))
  expect tab.is_visible("Loaded 921 readings.")
  expect tab.texts(css(".ranking .alert")) == [warning]
  tab.reload()
  expect tab.texts(css(".ranking .alert")) == [warning]
}

test "a gauge that's dry for less of each tide keeps M2, and gets no warning" {
  tab = load(dry_under(-60))
  expect tab.is_visible("Loaded 1,025 readings.")
  expect tab.count(css(".ranking .alert")) == 0 and surges(tab) == ["+120 gap"]
}
