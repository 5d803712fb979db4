// What the ranking and the sea's rise say when a fit leaves out the first period in the list.
import test_tabs { BrowserTab, css }
import ./rules/helpers { between, minute_at, rising_readings, without }
import ./rules/record { Reading }
import ./testing/page {
  chosen_method, drop_readings, fit_to, means, paste_readings, ranking_warnings, rows_in,
  short_ranking, surges,
}
import ./testing/pier { open_pier, open_record, pier_readings }
import ./testing/winter { storm_record }

with test_tabs

// Each of the ranking's warnings up to its first comma, which for a lost period is its name.
fn warned_of(tab: BrowserTab) -> List<Text> {
  ranking_warnings(tab).map(warning => "{warning.cut(',').0}")
}

// Twenty days can't tell SA from the mean, or the later of T2 and K2 from the earlier.
test "in any list, the ranking warns just if the first period is left out, and only for that long" {
  set_time_limit(120s)
  var rest: List<Text> = ["T2 12.0164", "K2 11.9672", "SA 8766"], list = List<Text>()
  for _ in 0..each(1..=3) { list.push(rest.remove(each(0..rest.size))) }
  expected: List<Text> = if list[0] == "SA 8766" { ["SA"] } else { [] }

  tab = open_pier()
  fit_to(tab, list.join("\n"))
  expect warned_of(tab) == expected
  tab.click("Undo")
  expect warned_of(tab).is_empty()
  tab.click("Redo")
  tab.click("Unmark all")
  expect warned_of(tab) == expected
}

test "the warning comes and goes with marks that leave too little to fit the first period to" {
  tab = open_record(pier_readings(), [(60, 480)])
  fit_to(tab, "MF 327.86\nS2 12")
  both: List<Text> = ["MF", "418 of 478 readings are in marks. That’s over a quarter"]
  expect warned_of(tab) == both
  tab.click("Unmark all")
  expect warned_of(tab).is_empty()
  tab.click("Undo")
  expect warned_of(tab) == both
}

fn dry_under(lowest: Int) -> List<Reading> {
  storm_record(period: 12.4206012).filter(it => it.level >= lowest)
}

const lost_m2 = "M2, the first period in the list, is left out of the fit, so the surges and what-ifs can’t be trusted."

test "a gauge that runs dry loses M2, and the ranking says so, after a reload too" {
  tab = paste_readings(dry_under(-40))
  expect tab.is_visible("Loaded 921 readings.")
  expect ranking_warnings(tab) == [lost_m2]
  tab.reload()
  expect ranking_warnings(tab) == [lost_m2]
}

test "with no full year, the warning names no year, and the sea's rise isn't shown" {
  tab = paste_readings(dry_under(-40))
  tab.click("Year by year")
  expect tab.has_text(css(".fit .alert"), "No year is full") and tab.count(css(".rise")) == 0
  expect ranking_warnings(tab) == [lost_m2]
}

test "a gauge that's dry for less of each tide keeps M2, and gets no warning" {
  tab = paste_readings(dry_under(-60))
  expect tab.is_visible("Loaded 1,025 readings.")
  expect tab.count(css(".ranking .alert")) == 0 and surges(tab) == ["+120 gap"]
}

// In 2010/11 the gauge is dry under -40 cm.
fn dry_first_year() -> List<Reading> {
  july = minute_at("2011-07-01 00:00")
  rising_readings(period: 12.4206012).filter(it => it.minute >= july or it.level >= -40)
}

test "the ranking names the year whose fit lost M2, whichever storm is chosen" {
  set_time_limit(5m)
  tab = drop_readings(dry_first_year())
  expect tab.is_visible("Loaded 49,401 readings.") and chosen_method(tab) == "Year by year"
  for storm in ["20 Jan 2013", "20 Jan 2016"] {
    tab.click(storm)
    expect short_ranking(tab).any(row => row.ends_with("| {storm} | +120"))
    expect ranking_warnings(tab) == [
      "M2, the first period in the list, is left out of the fit for 2010/11, so the surges and what-ifs can’t be trusted.",
    ]
  }

  tab.click("One tide")
  expect tab.count(css(".ranking .alert")) == 0
}

const untrusted_mean = "The mean of 2010/11 is untrustworthy, and isn’t in the slope. That year’s fit left out M2, the first period in the list."

test "a year whose fit lost M2 has its mean shown, and named, but not in the slope" {
  set_time_limit(5m)
  tab = drop_readings(dry_first_year())
  expect tab.texts(css("#slope"))
    == ["The least squares slope of the other 5 means is 40.0 mm a year."]
  expect means(tab) == "57 4 8 12 16 20" and rows_in(tab, ".rise", 2)[0] == "2010/11 | 57 cm"
  expect tab.texts(css(".rise .alert")) == [untrusted_mean]
  expect short_ranking(tab)
    == ["1 | 20 Jan 2011 gap | +126", "2 | 20 Jan 2013 | +120", "2 | 20 Jan 2016 | +120"]
}

test "with just four years that kept M2 there's no slope, and the page says why" {
  set_time_limit(5m)
  tab = drop_readings(without(dry_first_year(), "2015-07-01 00:00", "2016-06-30 23:00"))
  expect tab.texts(css("#slope")) == ["A slope needs 5 other full years, and this has 4."]
  expect means(tab) == "57 4 8 12 16" and tab.texts(css(".rise .alert")) == [untrusted_mean]
}

test "two years that lost M2 are named in both places, and leave too few for a slope" {
  set_time_limit(5m)
  third_year = between("2012-07-01 00:00", "2013-07-01 00:00")
  tab = drop_readings(
    dry_first_year().filter(it => not third_year.has(it.minute) or it.level >= -40)
  )
  expect tab.is_visible("Loaded 46,381 readings.") and means(tab) == "57 4 66 12 16 20"
  expect ranking_warnings(tab) == [
    "M2, the first period in the list, is left out of the fit for 2010/11 and 2012/13, so the surges and what-ifs can’t be trusted.",
  ]

  expect tab.texts(css(".rise p")) == [
    "The means of 2010/11 and 2012/13 are untrustworthy, and aren’t in the slope. Those years’ fits left out M2, the first period in the list.",
    "A slope needs 5 other full years, and this has 4.",
  ]
}

test "the years that are named follow the first period, and may be all of them" {
  set_time_limit(5m)
  tab = drop_readings(dry_first_year())
  fit_to(tab, "S2 12\nM2 12.4206012")
  expect tab.count(css(".rise .alert")) == 0 and tab.has_text(css("#slope"), "these 6 means")
  fit_to(tab, "Nodal 163161\nM2 12.4206012")
  expect tab.texts(css(".rise p")) == [
    "The means of 2010/11 to 2015/16 are untrustworthy, and aren’t in the slope. Those years’ fits left out Nodal, the first period in the list.",
    "A slope needs 5 other full years, and this has 0.",
  ]
}
