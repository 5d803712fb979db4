// Two months of readings from a gauge that fails in one way or another, loaded as a person would.
import test_tabs { css }
import ./rules/clock { hour }
import ./rules/helpers { raised, without }
import ./rules/record { Reading }
import ./testing/page { downloaded_marks, paste_readings, ranking_warnings, surges }
import ./testing/pier { open_record }
import ./testing/winter { calm_record, feb, held_at, jan, storm_record }

with test_tabs

// The readings on the two sides of the outage are 36 hours apart.
fn storm_with_an_outage() -> List<Reading> {
  readings = raised(calm_record(), 120, "2024-01-20 03:00", "2024-01-23 09:00")
  without(readings, "2024-01-21 04:00", "2024-01-22 14:00")
}

test "a storm with a 36-hour outage in it is ranked once" {
  tab = paste_readings(storm_with_an_outage())
  expect surges(tab) == ["+120 gap"]
  expect downloaded_marks(tab) == ["2024-01-19 20:30 to 2024-01-23 15:31"]
}

test "a search joins the halves of a storm that were marked by hand, until that's undone" {
  set_time_limit(120s)
  tab = paste_readings(storm_with_an_outage())
  tab.click("Unmark")

  // The chart opened on the storm's mark and a day on each side, which is 139 hours.
  (left, width) = (jan(18, 20) + 30, tab.bounding_box(css("#chart")).width)
  for half in [[jan(20, 2), jan(21, 4)], [jan(22, 14), jan(23, 10)]] {
    edges = half.map(minute => width * F64(minute - left) / F64(139 * hour))
    tab.click("Mark a storm")
    tab.point_at(css("#chart"), edges[0], 60.0)
    tab.pointer_down()
    tab.point_at(css("#chart"), edges[1], 60.0)
    tab.pointer_up()
  }

  tab.reload()
  expect surges(tab) == ["+120 gap", "+120 gap"]
  tab.click("Find storms")
  expect surges(tab) == ["+120 gap"] and tab.is_visible("The ranking now has 1 storm.")
  expect downloaded_marks(tab) == ["2024-01-19 20:30 to 2024-01-23 15:31"]
  tab.click("Undo")
  expect surges(tab) == ["+120 gap", "+120 gap"]
}

// The last reading before the outage is at 03:00, and the next is at 03:00 or 04:00.
test "an outage of 72 hours leaves one storm, and one of 73 makes two" {
  readings = raised(calm_record(), 120, "2024-01-20 03:00", "2024-01-25 09:00")
  expect surges(paste_readings(without(readings, "2024-01-21 04:00", "2024-01-24 02:00")))
    == ["+120 gap"]
  expect surges(paste_readings(without(readings, "2024-01-21 04:00", "2024-01-24 03:00")))
    == ["+120 gap", "+120 gap"]
}

test "a calm reading after an outage parts two storms" {
  readings = raised(storm_record(), 120, "2024-01-22 16:00", "2024-01-23 09:00")
  expect surges(paste_readings(without(readings, "2024-01-21 04:00", "2024-01-22 14:00")))
    == ["+120 gap", "+120 gap"]
}

test "twenty days of a stuck gauge are a gap, and change neither the tide nor the surge" {
  tab = paste_readings(held_at(each(-888, -99), feb(1, 0), feb(20, 23)))
  expect surges(tab) == ["+120"] and tab.has_text(css("#fit-summary"), "The mean is 0 cm")
  expect tab.has_text(css("#record"), "· 960 readings · 1 gap")
  expect tab.is_visible("Loaded 960 readings. Dropped 480 stuck readings.")
}

test "a level that's held for 12 hours is stuck, and one that's held for 11 isn't" {
  (last, message) =
    each((12, "Loaded 1,427 readings. Dropped 13 stuck readings."), (11, "Loaded 1,440 readings."))

  expect paste_readings(held_at(-99, feb(1, 0), feb(1, last))).is_visible(message)
}

// Both of this reading's neighbours are 87 cm.
test "one reading that's over a metre from both of its neighbours is a gap, and not a storm" {
  tab = paste_readings(held_at(each(500, 188, -14), feb(10, 12), feb(10, 12)))
  expect surges(tab) == ["+120"] and tab.has_text(css("#record"), "· 1,439 readings · 1 gap")
  expect tab.is_visible("Loaded 1,439 readings. Dropped 1 spike.")
}

test "a reading that's just a metre from its neighbours is kept" {
  expect paste_readings(held_at(each(187, -13), feb(10, 12), feb(10, 12)))
    .is_visible("Loaded 1,440 readings.")
}

// This has 13 stuck readings, two spikes and a missing one.
fn faulty_record() -> List<Reading> {
  var readings = held_at(-99, feb(1, 0), feb(1, 12))
  for (position, level) in [(100, 500), (200, -500), (300, -999)] {
    readings[position].level = level
  }

  readings
}

test "missing readings, stuck ones and spikes are each counted apart" {
  expect paste_readings(faulty_record()).is_visible(
    "Loaded 1,424 readings, and skipped 1 missing. Dropped 13 stuck readings and 2 spikes."
  )
}

test "a study that's already saved keeps all of its readings" {
  tab = open_record(faulty_record(), [])
  expect tab.has_text(css("#record"), "· 1,440 readings · 0 gaps")
  tab.click("Find storms")
  tab.click("Undo")
  tab.reload()
  expect tab.has_text(css("#record"), "· 1,440 readings · 0 gaps")
}

fn dry_under(lowest: Int) -> List<Reading> {
  storm_record(period: 12.4206012).filter(it => it.level >= lowest)
}

test "a gauge that runs dry loses M2, and the ranking says so, after a reload too" {
  warning = "M2, the first period in the list, is left out of the fit, so the surges and what-ifs can’t be trusted."
  tab = paste_readings(dry_under(-40))
  expect tab.is_visible("Loaded 921 readings.")
  expect ranking_warnings(tab) == [warning]
  tab.reload()
  expect ranking_warnings(tab) == [warning]
}

test "a gauge that's dry for less of each tide keeps M2, and gets no warning" {
  tab = paste_readings(dry_under(-60))
  expect tab.is_visible("Loaded 1,025 readings.")
  expect tab.count(css(".ranking .alert")) == 0 and surges(tab) == ["+120 gap"]
}
