// Fitting the tide year by year, on six years of a sea that rises and a tide that swells.
import json
import test_tabs { BrowserTab, css, open_blank_tab }
import ./rules/helpers { raised, record_of, rising_readings, without }
import ./rules/periods
import ./rules/record { Reading }
import ./rules/study { Source }
import ./testing/page {
  chosen_method, downloaded_marks, downloaded_ranking, drop_readings, means, ranking_rows, rows_in,
  short_ranking,
}
import ./testing/six_years { by_year_lines, by_year_rows, is_lifted_to, switch, without_spring }

with test_tabs

fn cut_off_from(time: Str) -> List<Reading> { without(rising_readings(), time, "2016-06-30 23:00") }

fn tide_year(tab: BrowserTab) -> Text { tab.texts(css("#tide-year")).join("") }

fn shown_slope(tab: BrowserTab) -> Text { tab.texts(css("#slope strong")).join("") }

const by_one_tide: List<Text> = [
  "1 | 20 Jan 2016 | +135",
  "2 | 20 Jan 2013 | +117",
  "3 | 20 Jan 2011 | +105",
]

test "a long record loads year by year, and its like storms share first place" {
  set_time_limit(5m)
  tab = drop_readings(rising_readings())
  expect tab.is_visible("Loaded 52,608 readings.")
  expect chosen_method(tab) == "Year by year" and ranking_rows(tab) == by_year_rows
  expect tab.count(css(".alert")) == 0 and downloaded_ranking(tab) == by_year_lines
  tab.click("20 Jan 2013")
  expect tide_year(tab) == "It has the tide of 2012/13, whose mean is 8 cm."
  tab.reload()
  expect chosen_method(tab) == "Year by year" and ranking_rows(tab) == by_year_rows
}

test "choosing one tide keeps the marks, can be undone and outlasts a reload" {
  set_time_limit(5m)
  tab = drop_readings(rising_readings())
  marks = downloaded_marks(tab).sorted()
  tab.click("One tide")
  expect chosen_method(tab) == "One tide" and short_ranking(tab) == by_one_tide
  expect downloaded_marks(tab).sorted() == marks
    and downloaded_ranking(tab).all(it => it.ends_with(",no,,10"))
  expect tide_year(tab) == "" and tab.count(css(".rise, [role=switch]")) == 0
  tab.click("Undo")
  expect chosen_method(tab) == "Year by year" and ranking_rows(tab) == by_year_rows
  tab.click("Redo")
  expect chosen_method(tab) == "One tide" and short_ranking(tab) == by_one_tide
  tab.reload()
  expect chosen_method(tab) == "One tide" and short_ranking(tab) == by_one_tide
}

test "a study that was saved before there was a choice opens with one tide" {
  set_time_limit(5m)
  source = json.encode(Source.of("Rising", record_of(rising_readings())))
  marks = `[{"from":21591150,"to":21593371},{"from":22643790,"to":22646011},{"from":24220590,"to":24222811}]`
  tab = open_blank_tab()
  tab.store(
    :local,
    "study",
    "\{\"source\":{source},\"periods\":{json.encode(periods.standard)},\"marks\":{marks}}",
  )
  tab.visit("/")
  expect chosen_method(tab) == "One tide" and short_ranking(tab) == by_one_tide
}

test "four full years load with one tide, and five year by year" {
  set_time_limit(5m)
  tab = drop_readings(cut_off_from("2014-07-01 00:00"))
  expect chosen_method(tab) == "One tide"
  expect short_ranking(tab) == ["1 | 20 Jan 2013 | +123", "2 | 20 Jan 2011 | +111"]
  tab.click("Year by year")
  expect short_ranking(tab) == ["1 | 20 Jan 2011 | +120", "1 | 20 Jan 2013 | +120"]
  expect means(tab) == "0 4 8 12" and shown_slope(tab) == ""
  expect tab.texts(css("#slope")) == ["A slope needs 5 full years, and this has 4."]
  expect not tab.is_checked("At the sea level of 2013/14")

  expect chosen_method(drop_readings(cut_off_from("2015-07-01 00:00"))) == "Year by year"
}

test "with no full year the one tide is used, and the page says why" {
  set_time_limit(5m)
  tab = drop_readings(
    without(cut_off_from("2011-03-01 00:00"), "2010-07-01 00:00", "2010-12-31 23:00")
  )
  expect short_ranking(tab) == ["1 | 20 Jan 2011 | +120"] and tab.count(css(".alert")) == 0
  tab.click("Year by year")
  expect chosen_method(tab) == "Year by year" and short_ranking(tab) == ["1 | 20 Jan 2011 | +120"]
  expect tab.has_text(css(".fit .alert"), "No year is full, so the one tide is used.")
  expect downloaded_ranking(tab)[0].ends_with(",no,,0") and tide_year(tab) == ""
  expect tab.count(css(".rise, [role=switch]")) == 0
}

test "a year with just 300 days that count keeps its own tide" {
  set_time_limit(5m)
  expect ranking_rows(drop_readings(without_spring("2013-05-03 23:00"))) == by_year_rows
}

test "a year with one day less borrows the earlier tide, until its storm is unmarked" {
  set_time_limit(5m)
  tab = drop_readings(without_spring("2013-05-04 23:00"))
  expect short_ranking(tab)
    == ["1 | 20 Jan 2013 borrowed | +126", "2 | 20 Jan 2011 | +120", "2 | 20 Jan 2016 | +120"]
  expect downloaded_ranking(tab)[0].ends_with(",no,2011,4")
  expect tide_year(tab)
    == "2012/13 isn’t a full year, so its tide is borrowed from 2011/12, whose mean is 4 cm."
  expect shown_tide(tab)[0] == "The fitted tide of 2011/12"
  expect means(tab) == "0 4 12 16 20" and shown_slope(tab) == "40.0 mm a year"
  tab.click(switch)
  expect is_lifted_to(tab, 248)
  tab.click("Unmark")
  expect tab.texts(css("#means .figure")).size == 6
}

test "a year in which the sea stood a metre higher has no storm, and changes no other's" {
  set_time_limit(5m)
  tab = drop_readings(raised(rising_readings(), 100, "2014-07-01 00:00", "2015-06-30 23:00"))
  expect downloaded_ranking(tab) == by_year_lines and means(tab) == "0 4 8 12 116 20"
}

test "a storm across 1 July is one storm, of the year that it's listed in" {
  set_time_limit(5m)
  tab = drop_readings(raised(rising_readings(), 120, "2014-06-30 03:00", "2014-07-01 15:00"))
  expect short_ranking(tab)
    == ["20 Jan 2011", "20 Jan 2013", "30 Jun 2014", "20 Jan 2016"].map(it => "1 | {it} | +120")
  expect downloaded_ranking(tab)[2]
    == "1,120,2014-06-30 12:00,238,118,244,2,120,2014-06-29 20:30,2014-07-01 21:31,no,2013,12"
  tab.click("30 Jun 2014")
  tab.click(switch)
  expect is_lifted_to(tab, 252)
}

// The title of the table of periods, and its row for S2.
fn shown_tide(tab: BrowserTab) -> List<Text> {
  tab.texts(css("#fit-title")) + [rows_in(tab, ".fit", 3)[1]]
}

// The storm's mark has 37 of the year's 8,760 readings.
test "the table of periods has the chosen storm's tide, or else the latest full year's" {
  set_time_limit(5m)
  tab = drop_readings(cut_off_from("2016-03-01 00:00"))
  tab.click("20 Jan 2013")
  expect shown_tide(tab) == ["The fitted tide of 2012/13", "S2 | 12.0000 | 104.0 cm"]
  expect tab.texts(css("#fit-summary")) == [
    "Fitted to 8,723 readings, without the 37 in marked storms. The mean is 8 cm, and the calm remainder is typically 0 cm.",
  ]

  tab.click("20 Jan 2016")
  expect shown_tide(tab)[0] == "The fitted tide of 2014/15"
  tab.click("20 Jan 2011")
  tab.click("Unmark")
  expect shown_tide(tab) == ["The fitted tide of 2014/15", "S2 | 12.0000 | 108.3 cm"]
  tab.click("One tide")
  expect shown_tide(tab)[0] == "The fitted tide"
}

// The chart runs from -3 to 26 cm.
test "each full year's mean is drawn and listed, with their slope" {
  set_time_limit(5m)
  tab = drop_readings(rising_readings())
  expect means(tab) == "0 4 8 12 16 20" and shown_slope(tab) == "40.0 mm a year"
  expect tab.texts(css("#slope")) == ["The least squares slope of these 6 means is 40.0 mm a year."]
  expect rows_in(tab, ".rise", 2) == List.filled_by(6, k => "{2010 + k}/{11 + k} | {4 * k} cm")

  dot = css("circle[data-tip='2012/13: 8 cm']")
  expect tab.attribute(dot, "cx") == "41.67%" and tab.attribute(dot, "cy") == "62.07%"
  expect tab.attribute(css("#means .time", text: "2012/13"), "x") == "41.67%"
}
