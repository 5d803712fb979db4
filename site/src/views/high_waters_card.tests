import test_tabs
import ../testing/page { rows_in }
import ../testing/pier { open_pier }

with test_tabs

test "a high water that came early is paired with its predicted one" {
  tab = open_pier()
  tab.click("14 Jan 1970")
  expect rows_in(tab, ".high-waters", 4)[1..4] == [
    "14 Jan, 00:00 | 100 | 100 at 00:00 | 0",
    "14 Jan, 10:00 | 205 | 100 at 12:00 | +105",
    "15 Jan, 00:00 | 100 | 100 at 00:00 | 0",
  ]
}

test "a storm's extra crest at low water shares nobody's partner" {
  tab = open_pier()
  tab.click("5 Jan 1970")
  expect rows_in(tab, ".high-waters", 4)[2..5] == [
    "5 Jan, 00:00 | 100 | 100 at 00:00 | 0",
    "5 Jan, 06:00 | 90 | no partner | –",
    "5 Jan, 12:00 | 140 | 100 at 12:00 | +40",
  ]
}
