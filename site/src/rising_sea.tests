// Six years of a sea that rises and a tide that swells, loaded as a person would.
import json
import test_tabs { BrowserTab, css, open_blank_tab }
import ./rules/helpers { minute_at, raised, record_of, rising_readings, without }
import ./rules/periods
import ./rules/record { Reading }
import ./rules/study { Source }
import ./testing/page {
  answer, chosen_method, downloaded_marks, downloaded_ranking, drop_readings, fit_to, means,
  ranking_rows, ranking_warnings, rows_in, short_ranking,
}
import ./testing/six_years { by_year_lines, by_year_rows, is_lifted_to, switch, without_spring }

with test_tabs

fn cut_off_from(time: Str) -> List<Reading> { without(rising_readings(), time, "2016-06-30 23:00") }

fn tide_year(tab: BrowserTab) -> Text { tab.texts(css("#tide-year")).join("") }

fn shown_slope(tab: BrowserTab) -> Text { tab.texts(css("#slope strong")).join("") }

const by_one_tide: List<Text> = [
  "1 | 20 Jan 2016 | +135",
  "2 | 20 Jan 2013 | +117",
  "3 | 20 Jan 2011 | +105",
]

test "a long record loads year by year, and its like storms share first place" {
  set_time_limit(5m)
  tab = drop_readings(rising_readings())
  expect tab.is_visible("Loaded 52,608 readings.")
  expect chosen_method(tab) == "Year by year" and ranking_rows(tab) == by_year_rows
  expect tab.count(css(".alert")) == 0 and downloaded_ranking(tab) == by_year_lines
  tab.click("20 Jan 2013")
  expect tide_year(tab) == "It has the tide of 2012/13, whose mean is 8 cm."
  tab.reload()
  expect chosen_method(tab) == "Year by year" and ranking_rows(tab) == by_year_rows
}

test "choosing one tide keeps the marks, can be undone and outlasts a reload" {
  set_time_limit(5m)
  tab = drop_readings(rising_readings())
  marks = downloaded_marks(tab).sorted()
  tab.click("One tide")
  expect chosen_method(tab) == "One tide" and short_ranking(tab) == by_one_tide
  expect downloaded_marks(tab).sorted() == marks
    and downloaded_ranking(tab).all(it => it.ends_with(",no,,10"))
  expect tide_year(tab) == "" and tab.count(css(".rise, [role=switch]")) == 0
  tab.click("Undo")
  expect chosen_method(tab) == "Year by year" and ranking_rows(tab) == by_year_rows
  tab.click("Redo")
  expect chosen_method(tab) == "One tide" and short_ranking(tab) == by_one_tide
  tab.reload()
  expect chosen_method(tab) == "One tide" and short_ranking(tab) == by_one_tide
}

test "a study that was saved before there was a choice opens with one tide" {
  set_time_limit(5m)
  source = json.encode(Source.of("Rising", record_of(rising_readings())))
  marks = `[{"from":21591150,"to":21593371},{"from":22643790,"to":22646011},{"from":24220590,"to":24222811}]`
  tab = open_blank_tab()
  tab.store(
    :local,
    "study",
    "\{\"source\":{source},\"periods\":{json.encode(periods.standard)},\"marks\":{marks}}",
  )
  tab.visit("/")
  expect chosen_method(tab) == "One tide" and short_ranking(tab) == by_one_tide
}

test "four full years load with one tide, and five year by year" {
  set_time_limit(5m)
  tab = drop_readings(cut_off_from("2014-07-01 00:00"))
  expect chosen_method(tab) == "One tide"
  expect short_ranking(tab) == ["1 | 20 Jan 2013 | +123", "2 | 20 Jan 2011 | +111"]
  tab.click("Year by year")
  expect short_ranking(tab) == ["1 | 20 Jan 2011 | +120", "1 | 20 Jan 2013 | +120"]
  expect means(tab) == "0 4 8 12" and shown_slope(tab) == ""
  expect not tab.is_checked("At the sea level of 2013/14")

  expect chosen_method(drop_readings(cut_off_from("2015-07-01 00:00"))) == "Year by year"
}

test "with no full year the one tide is used, and the page says why" {
  set_time_limit(5m)
  tab = drop_readings(
    without(cut_off_from("2011-03-01 00:00"), "2010-07-01 00:00", "2010-12-31 23:00")
  )
  expect short_ranking(tab) == ["1 | 20 Jan 2011 | +120"] and tab.count(css(".alert")) == 0
  tab.click("Year by year")
  expect chosen_method(tab) == "Year by year" and short_ranking(tab) == ["1 | 20 Jan 2011 | +120"]
  expect tab.has_text(css(".fit .alert"), "No year is full, so the one tide is used.")
  expect downloaded_ranking(tab)[0].ends_with(",no,,0") and tide_year(tab) == ""
  expect tab.count(css(".rise, [role=switch]")) == 0
}

test "a year with just 300 days that count keeps its own tide" {
  set_time_limit(5m)
  expect ranking_rows(drop_readings(without_spring("2013-05-03 23:00"))) == by_year_rows
}

test "a year with one day less borrows the earlier tide, until its storm is unmarked" {
  set_time_limit(5m)
  tab = drop_readings(without_spring("2013-05-04 23:00"))
  expect short_ranking(tab)
    == ["1 | 20 Jan 2013 borrowed | +126", "2 | 20 Jan 2011 | +120", "2 | 20 Jan 2016 | +120"]
  expect downloaded_ranking(tab)[0].ends_with(",no,2011,4")
  expect tide_year(tab)
    == "2012/13 isn’t a full year, so its tide is borrowed from 2011/12, whose mean is 4 cm."
  expect shown_tide(tab)[0] == "The fitted tide of 2011/12"
  expect means(tab) == "0 4 12 16 20" and shown_slope(tab) == "40.0 mm a year"
  tab.click(switch)
  expect is_lifted_to(tab, 248)
  tab.click("Unmark")
  expect tab.texts(css("#means .figure")).size == 6
}

test "a year in which the sea stood a metre higher has no storm, and changes no other's" {
  set_time_limit(5m)
  tab = drop_readings(raised(rising_readings(), 100, "2014-07-01 00:00", "2015-06-30 23:00"))
  expect downloaded_ranking(tab) == by_year_lines and means(tab) == "0 4 8 12 116 20"
}

test "a storm across 1 July is one storm, of the year that it's listed in" {
  set_time_limit(5m)
  tab = drop_readings(raised(rising_readings(), 120, "2014-06-30 03:00", "2014-07-01 15:00"))
  expect short_ranking(tab)
    == ["20 Jan 2011", "20 Jan 2013", "30 Jun 2014", "20 Jan 2016"].map(it => "1 | {it} | +120")
  expect downloaded_ranking(tab)[2]
    == "1,120,2014-06-30 12:00,238,118,244,2,120,2014-06-29 20:30,2014-07-01 21:31,no,2013,12"
  tab.click("30 Jun 2014")
  tab.click(switch)
  expect is_lifted_to(tab, 252)
}

// The title of the table of periods, and its row for S2.
fn shown_tide(tab: BrowserTab) -> List<Text> {
  tab.texts(css("#fit-title")) + [rows_in(tab, ".fit", 3)[1]]
}

// The storm's mark has 37 of the year's 8,760 readings.
test "the table of periods has the chosen storm's tide, or else the latest full year's" {
  set_time_limit(5m)
  tab = drop_readings(cut_off_from("2016-03-01 00:00"))
  tab.click("20 Jan 2013")
  expect shown_tide(tab) == ["The fitted tide of 2012/13", "S2 | 12.0000 | 104.0 cm"]
  expect tab.texts(css("#fit-summary")) == [
    "Fitted to 8,723 readings, without the 37 in marked storms. The mean is 8 cm, and the calm remainder is typically 0 cm.",
  ]

  tab.click("20 Jan 2016")
  expect shown_tide(tab)[0] == "The fitted tide of 2014/15"
  tab.click("20 Jan 2011")
  tab.click("Unmark")
  expect shown_tide(tab) == ["The fitted tide of 2014/15", "S2 | 12.0000 | 108.3 cm"]
  tab.click("One tide")
  expect shown_tide(tab)[0] == "The fitted tide"
}

// In 2010/11 the gauge is dry under -40 cm.
fn dry_first_year() -> List<Reading> {
  july = minute_at("2011-07-01 00:00")
  rising_readings(period: 12.4206012).filter(it => it.minute >= july or it.level >= -40)
}

test "the ranking names the year whose fit lost M2, whichever storm is chosen" {
  set_time_limit(5m)
  tab = drop_readings(dry_first_year())
  expect tab.is_visible("Loaded 49,401 readings.") and chosen_method(tab) == "Year by year"
  for storm in ["20 Jan 2013", "20 Jan 2016"] {
    tab.click(storm)
    expect short_ranking(tab).any(row => row.ends_with("| {storm} | +120"))
    expect ranking_warnings(tab) == [
      "M2, the first period in the list, is left out of the fit for 2010/11, so the surges and what-ifs can’t be trusted.",
    ]
  }

  tab.click("One tide")
  expect tab.count(css(".ranking .alert")) == 0
}

const untrusted_mean = "The mean of 2010/11 is untrustworthy, and isn’t in the slope. That year’s fit left out M2, the first period in the list."

test "a year whose fit lost M2 has its mean shown, and named, but not in the slope" {
  set_time_limit(5m)
  tab = drop_readings(dry_first_year())
  expect tab.texts(css("#slope"))
    == ["The least squares slope of the other 5 means is 40.0 mm a year."]
  expect means(tab) == "57 4 8 12 16 20" and rows_in(tab, ".rise", 2)[0] == "2010/11 | 57 cm"
  expect tab.texts(css(".rise .alert")) == [untrusted_mean]
  expect short_ranking(tab)
    == ["1 | 20 Jan 2011 gap | +126", "2 | 20 Jan 2013 | +120", "2 | 20 Jan 2016 | +120"]
}

test "with just four years that kept M2 there's no slope, and the page says why" {
  set_time_limit(5m)
  tab = drop_readings(without(dry_first_year(), "2015-07-01 00:00", "2016-06-30 23:00"))
  expect tab.texts(css("#slope")) == ["A slope needs 5 other full years, and this has 4."]
  expect means(tab) == "57 4 8 12 16" and tab.texts(css(".rise .alert")) == [untrusted_mean]
}

test "the years that are named follow the first period, and may be all of them" {
  set_time_limit(5m)
  tab = drop_readings(dry_first_year())
  fit_to(tab, "S2 12\nM2 12.4206012")
  expect tab.count(css(".rise .alert")) == 0 and tab.has_text(css("#slope"), "these 6 means")
  fit_to(tab, "Nodal 163161\nM2 12.4206012")
  expect tab.texts(css(".rise p")) == [
    "The means of 2010/11 to 2015/16 are untrustworthy, and aren’t in the slope. Those years’ fits left out Nodal, the first period in the list.",
    "A slope needs 5 other full years, and this has 0.",
  ]
}

// The chart runs from -3 to 26 cm.
test "each full year's mean is drawn and listed, with their slope" {
  set_time_limit(5m)
  tab = drop_readings(rising_readings())
  expect means(tab) == "0 4 8 12 16 20" and shown_slope(tab) == "40.0 mm a year"
  expect rows_in(tab, ".rise", 2) == List.filled_by(6, k => "{2010 + k}/{11 + k} | {4 * k} cm")

  dot = css("circle[data-tip='2012/13: 8 cm']")
  expect tab.attribute(dot, "cx") == "41.67%" and tab.attribute(dot, "cy") == "62.07%"
  expect tab.attribute(css("#means .time", text: "2012/13"), "x") == "41.67%"
}

test "a storm at the latest sea level is always hypothetical, and changes nothing else" {
  set_time_limit(5m)
  tab = drop_readings(rising_readings())
  saved = tab.stored(:local, "study")
  tab.click("20 Jan 2011")
  tab.click(switch)
  expect is_lifted_to(tab, 240) and downloaded_ranking(tab) == by_year_lines
  expect tab.has_text(
    css("#answer"),
    "At the sea level of 2015/16 (+20 cm), the sea would have peaked 20 cm above the real 220 cm.",
  )

  // The curve runs from 200 to 250 cm, so that it has the real height too.
  expect (tab.attribute(css("path.reach"), "d") else "").contains(" 50,20 ")
  expect tab.attribute(css("#curve circle.hypothetical"), "cy") == "20%"
  expect tab.attribute(css("#curve circle.actual"), "cy") == "60%"

  tab.type("Shift the storm", "30")
  expect is_lifted_to(tab, 237) and tab.has_text(css("#answer"), "30 min later, at the sea level")
  tab.click("Worst timing")
  expect is_lifted_to(tab, 240) and tab.value("Shift the storm") == "0"
  tab.click("Mildest")
  expect is_lifted_to(tab, 237) and ranking_rows(tab) == by_year_rows

  tab.click("20 Jan 2016")
  expect not tab.is_checked(switch) and answer(tab) == "Observed: 250 cm"
  tab.click(switch)
  expect is_lifted_to(tab, 250) and ranking_rows(tab) == by_year_rows
  expect downloaded_ranking(tab) == by_year_lines and tab.stored(:local, "study") == saved
}

test "the switch is turned off by Reset, by a reload and by a spell with one tide" {
  set_time_limit(5m)
  tab = drop_readings(rising_readings())
  for way in ["itself", "Reset", "One tide", "reload"] {
    tab.click(switch)
    expect is_lifted_to(tab, 240)
    match way {
      "itself" => tab.click(switch)
      "reload" => tab.reload()
      else => tab.click(way)
    }

    expect answer(tab) == "Observed: 220 cm" and tab.count(css("path.hypothetical")) == 0
    if way == "One tide" { tab.click("Undo") }
    expect not tab.is_checked(switch) and tab.is_disabled("Reset")
  }
}

test "a sea that has fallen lowers the storm, and the chart makes room for it" {
  set_time_limit(5m)
  tab = drop_readings(raised(rising_readings(), 400, "2010-07-01 00:00", "2011-06-30 23:00"))
  tab.click(switch)
  expect is_lifted_to(tab, 240) and tab.has_text(css("#answer"), "(-380 cm)")
  expect tab.count(css("#levels text.level", text: "-400")) == 1
}

test "nothing covers the hypothetical height on the chart, and none of it is cut off" {
  set_time_limit(5m)
  tab = drop_readings(rising_readings())
  tab.click("20 Jan 2016")
  tab.click(switch)
  for (width, height) in [(360, 640), (1366, 650)] {
    tab.resize(width, height)
    for shift in ["0", "-380", "-60", "30", "380"] {
      tab.type("Shift the storm", shift)
      for _ in 0..2 {
        (label, pane) =
          (tab.bounding_box(css("#levels text.hypothetical")), tab.bounding_box(css("#chart")))
        others = tab.bounding_boxes(css("#levels text:not(.hypothetical), #key"))
        expect not others.any(other => other.overlaps(label))
        expect pane.x - 2.0 <= label.x and label.x + label.width <= pane.x + pane.width + 2.0
        tab.click(if shift.starts_with("-") { "Later" } else { "Earlier" })
      }

      tab.click("20 Jan 2016")
    }

    expect not tab.overflows_horizontally(css("html"))
  }
}

test "no table is cut off, even by a storm with two flags" {
  set_time_limit(5m)
  tab = drop_readings(
    without(without_spring("2013-05-04 23:00"), "2013-01-21 05:00", "2013-01-21 06:00")
  )
  expect short_ranking(tab)[0] == "1 | 20 Jan 2013 gap borrowed | +126"
  for width in [390, 1100, 1366] {
    tab.resize(width, 700)
    for name in [".ranking", ".rise"] {
      (card, table) = (tab.bounding_box(css(name)), tab.bounding_box(css("{name} table")))
      expect table.x + table.width <= card.x + card.width
    }
  }
}
