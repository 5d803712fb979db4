import test_tabs { css, open_tab }
import ./pier { open_pier, pier_ranking, ranking_rows }

with test_tabs

test "the first visit shows an invented coast with its storms ranked" {
  set_time_limit(120s)
  tab = open_tab("/")
  expect tab.has_text(css("#record"), "Invented coast no. 29 · 1 Jan 2015 to 31 Dec 2020")
  expect ranking_rows(tab).size > 10
}

test "each storm is ranked once, by its surge" {
  tab = open_pier()
  expect tab.texts(css("#record")) == ["Pier · 1 Jan 1970 to 20 Jan 1970 · 478 readings · 1 gap"]
  expect ranking_rows(tab) == pier_ranking
}

test "sorting by another column doesn't change the places" {
  tab = open_pier()
  tab.click("Storm")
  expect ranking_rows(tab) == [2, 0, 1].map(i => pier_ranking[i])
}
