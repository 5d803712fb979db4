// Which predicted high water each observed one is paired with, and the surge that this gives.
import test_tabs { css }
import ./rules/record { Reading }
import ./testing/page { downloaded_marks, paste_readings, rows_in, short_ranking, surges }
import ./testing/pier { open_pier }
import ./testing/winter { peak, plateau, sea_of }

with test_tabs

test "a high water that came early is paired with its predicted one" {
  tab = open_pier()
  tab.click("14 Jan 1970")
  expect rows_in(tab, ".high-waters", 4)[1..4] == [
    "14 Jan, 00:00 | 100 | 100 at 00:00 | 0",
    "14 Jan, 10:00 | 205 | 100 at 12:00 | +105",
    "15 Jan, 00:00 | 100 | 100 at 00:00 | 0",
  ]
}

test "a storm's extra crest at low water shares nobody's partner" {
  tab = open_pier()
  tab.click("5 Jan 1970")
  expect rows_in(tab, ".high-waters", 4)[2..5] == [
    "5 Jan, 00:00 | 100 | 100 at 00:00 | 0",
    "5 Jan, 06:00 | 90 | no partner | –",
    "5 Jan, 12:00 | 140 | 100 at 12:00 | +40",
  ]
}

// The first storm's crest is 7 hours from predicted high waters of 45 and 46 cm.
fn low_water_storm(swell: Int) -> List<Reading> {
  sea_of(
    1440,
    [(80.0, 12.4206012), (20.0, 12.0), (-15.0, 6.2103006)],
    h => plateau(h, swell, 150, 210) + peak(h, 280, 180) + plateau(h, 120, 900, 924),
  )
}

test "a storm that crests at low water is ranked by that crest, and its mark is no wider" {
  tab = paste_readings(low_water_storm(50))
  expect short_ranking(tab) == ["1 | 8 Jan 2024 | +210", "2 | 7 Feb 2024 | +120"]
  expect rows_in(tab, ".high-waters", 4).has("8 Jan, 12:00 | 255 | 45 at 05:00 | +210")
  expect downloaded_marks(tab)[0] == "2024-01-06 23:30 to 2024-01-10 00:31"
  expect tab.has_text(css(".high-waters"), "within 13 hours")
}

test "a storm whose only crest is at low water has a place" {
  expect surges(paste_readings(low_water_storm(0))) == ["+160", "+120"]
}

test "with one tide a day, a storm at low water has its surge" {
  tab = paste_readings(sea_of(1440, [(60.0, 23.93446961)], h => peak(h, 280, 179)))
  expect surges(tab) == ["+161"] and tab.has_text(css("#account"), "reached 221 cm at 11:00")
}
