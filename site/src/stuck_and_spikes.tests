// Which readings of a failing gauge are dropped as they're loaded.
import test_tabs { css }
import ./rules/record { Reading }
import ./testing/page { paste_readings, surges }
import ./testing/pier { open_record }
import ./testing/winter { feb, held_at }

with test_tabs

test "twenty days of a stuck gauge are a gap, and change neither the tide nor the surge" {
  tab = paste_readings(held_at(each(-888, -99), feb(1, 0), feb(20, 23)))
  expect surges(tab) == ["+120"] and tab.has_text(css("#fit-summary"), "The mean is 0 cm")
  expect tab.has_text(css("#record"), "· 960 readings · 1 gap")
  expect tab.is_visible("Loaded 960 readings. Dropped 480 stuck readings.")
}

test "a level that's held for 12 hours is stuck, and one that's held for 11 isn't" {
  (last, message) =
    each((12, "Loaded 1,427 readings. Dropped 13 stuck readings."), (11, "Loaded 1,440 readings."))

  expect paste_readings(held_at(-99, feb(1, 0), feb(1, last))).is_visible(message)
}

// Both of this reading's neighbours are 87 cm.
test "one reading that's over a metre from both of its neighbours is a gap, and not a storm" {
  tab = paste_readings(held_at(each(500, 188, -14), feb(10, 12), feb(10, 12)))
  expect surges(tab) == ["+120"] and tab.has_text(css("#record"), "· 1,439 readings · 1 gap")
  expect tab.is_visible("Loaded 1,439 readings. Dropped 1 spike.")
}

test "a reading that's just a metre from its neighbours is kept" {
  expect paste_readings(held_at(each(187, -13), feb(10, 12), feb(10, 12)))
    .is_visible("Loaded 1,440 readings.")
}

// This has 13 stuck readings, two spikes and a missing one.
fn faulty_record() -> List<Reading> {
  var readings = held_at(-99, feb(1, 0), feb(1, 12))
  for (position, level) in [(100, 500), (200, -500), (300, -999)] {
    readings[position].level = level
  }

  readings
}

test "missing readings, stuck ones and spikes are each counted apart" {
  expect paste_readings(faulty_record()).is_visible(
    "Loaded 1,424 readings, and skipped 1 missing. Dropped 13 stuck readings and 2 spikes."
  )
}

test "a study that's already saved keeps all of its readings" {
  tab = open_record(faulty_record(), [])
  expect tab.has_text(css("#record"), "· 1,440 readings · 0 gaps")
  tab.click("Find storms")
  tab.click("Undo")
  tab.reload()
  expect tab.has_text(css("#record"), "· 1,440 readings · 0 gaps")
}
