import test_tabs { css, open_tab }
import ./rules/helpers { Weather, lines_of, plain_readings }
import ./rules/invented
import ./testing/page { answer, downloaded_ranking, drop_and_separate, ranking_rows, storm_count }
import ./testing/pier { open_pier, open_record, pier_ranking }

with test_tabs

test "the first visit shows an invented coast with its storms ranked" {
  set_time_limit(120s)
  tab = open_tab("/")
  expect tab.has_text(css("#record"), "Invented coast no. 29 · 1 Jan 2015 to 31 Dec 2020")
  expect storm_count(tab) == 14
  expect ranking_rows(tab)[0].starts_with("1 | 5 Jan 2020 | +170 | 295 6th |")
  tab.click("Worst timing")
  expect answer(tab) == "Hypothetical: 394 cm"
  expect tab.has_text(css("#answer"), "Had it come 4 h 50 min earlier,")
}

test "each storm is ranked once, by its surge" {
  tab = open_pier()
  expect tab.texts(css("#record")) == ["Pier · 1 Jan 1970 to 20 Jan 1970 · 478 readings · 1 gap"]
  expect ranking_rows(tab) == pier_ranking
}

test "sorting by another column doesn't change the places" {
  tab = open_pier()
  tab.click("Storm")
  expect ranking_rows(tab) == [2, 0, 1].map(i => pier_ranking[i])
}

test "the download has the ranking, and nothing of a storm that's been shifted" {
  tab = open_pier()
  tab.click("5 Jan 1970")
  tab.click("Worst timing")
  tab.click("Download the ranking as CSV")
  expect tab.downloads().map(file => file.text()).join("").lines() == [
    "place,surge_cm,high_water_time,observed_cm,predicted_cm,highest_cm,place_by_height,peak_remainder_cm,marked_from,marked_to,has_gap,tide_year,mean_cm",
    "1,110,1970-01-10 00:00,210,100,210,1,110,1970-01-09 06:00,1970-01-10 18:00,no,,0",
    "2,105,1970-01-14 10:00,205,100,205,2,155,1970-01-14 06:00,1970-01-14 18:00,yes,,0",
    "3,40,1970-01-05 12:00,140,100,140,3,190,1970-01-05 00:00,1970-01-05 18:00,no,,0",
  ]
}

// On the pier, each storm has the same place by height as by surge, and its highest water is its
// worst high water. Here they differ, so a figure in the wrong column would show.
test "the table, the card and the download keep a storm's figures apart, and may lack some" {
  readings = plain_readings([
    // The gauge fails just after 260 cm, so only the next high water is paired.
    Weather { from: 48, extra: [some(160), none] + List.filled(10, some(0)) + [some(45)] },
    Weather { from: 120, extra: [80] },
    Weather { from: 240, extra: [30, none] },
    Weather { from: 300, extra: [none, none] },
  ])

  tab = open_record(readings, [(45, 64), (118, 122), (238, 243), (300, 302)])
  expect ranking_rows(tab) == [
    "1 | 6 Jan 1970 | +80 | 180 2nd | +80",
    "2 | 3 Jan 1970 gap | +45 | 260 1st | +160",
    "– | 11 Jan 1970 gap | – | 130 3rd | +30",
    "– | 13 Jan 1970 gap | – | – | –",
  ]

  tab.click("3 Jan 1970")
  expect tab.has_text(css("#storm-title"), "2nd by surge")
  expect tab.has_text(css("#account"), "reached 145 cm at 12:00, where 100 cm was predicted")
  expect tab.texts(css("#answer strong")) == ["Observed: 260 cm"]

  expect downloaded_ranking(tab) == [
    "1,80,1970-01-06 00:00,180,100,180,2,80,1970-01-05 22:00,1970-01-06 02:00,no,,0",
    "2,45,1970-01-03 12:00,145,100,260,1,160,1970-01-02 21:00,1970-01-03 16:00,yes,,0",
    ",,,,,130,3,30,1970-01-10 22:00,1970-01-11 03:00,yes,,0",
    ",,,,,,,,1970-01-13 12:00,1970-01-13 14:00,yes,,0",
  ]
}

test "six years of readings from a file give the same ranking, with one tide, as when invented" {
  set_time_limit(5m)
  tab = open_tab("/")
  expected = ranking_rows(tab)
  tab.click("Load readings")
  drop_and_separate(tab, "years.csv", lines_of(invented.record(29).readings).join("\n"))

  // Loaded, they start year by year, and their storms were found with those tides.
  for label in ["One tide", "Unmark all", "Find storms"] { tab.click(label) }
  tab.reload()
  expect tab.has_text(css("#record"), "years.csv") and ranking_rows(tab) == expected
}

test "random use never makes the page panic" {
  set_time_limit(5m)
  tab = open_pier()
  tab.run_random_steps(120)
  tab.visit("/")
  expect tab.is_visible("Storms, ranked by surge")
}
