// The switch that brings a storm to the sea level of the latest full year.
import test_tabs { css }
import ./rules/helpers { raised, rising_readings }
import ./testing/page { answer, downloaded_ranking, drop_readings, ranking_rows }
import ./testing/six_years { by_year_lines, by_year_rows, is_lifted_to, switch }

with test_tabs

test "a storm at the latest sea level is always hypothetical, and changes nothing else" {
  set_time_limit(5m)
  tab = drop_readings(rising_readings())
  saved = tab.stored(:local, "study")
  tab.click("20 Jan 2011")
  tab.click(switch)
  expect is_lifted_to(tab, 240) and downloaded_ranking(tab) == by_year_lines
  expect tab.has_text(
    css("#answer"),
    "At the sea level of 2015/16 (+20 cm), the sea would have peaked 20 cm above the real 220 cm.",
  )

  // The curve runs from 200 to 250 cm, so that it has the real height too.
  expect (tab.attribute(css("path.reach"), "d") else "").contains(" 50,20 ")
  expect tab.attribute(css("#curve circle.hypothetical"), "cy") == "20%"
  expect tab.attribute(css("#curve circle.actual"), "cy") == "60%"

  tab.type("Shift the storm", "30")
  expect is_lifted_to(tab, 237) and tab.has_text(css("#answer"), "30 min later, at the sea level")
  tab.click("Worst timing")
  expect is_lifted_to(tab, 240) and tab.value("Shift the storm") == "0"
  tab.click("Mildest")
  expect is_lifted_to(tab, 237) and ranking_rows(tab) == by_year_rows

  tab.click("20 Jan 2016")
  expect not tab.is_checked(switch) and answer(tab) == "Observed: 250 cm"
  tab.click(switch)
  expect is_lifted_to(tab, 250) and ranking_rows(tab) == by_year_rows
  expect downloaded_ranking(tab) == by_year_lines and tab.stored(:local, "study") == saved
}

test "the switch is turned off by Reset, by a reload and by a spell with one tide" {
  set_time_limit(5m)
  tab = drop_readings(rising_readings())
  for way in ["itself", "Reset", "One tide", "reload"] {
    tab.click(switch)
    expect is_lifted_to(tab, 240)
    match way {
      "itself" => tab.click(switch)
      "reload" => tab.reload()
      else => tab.click(way)
    }

    expect answer(tab) == "Observed: 220 cm" and tab.count(css("path.hypothetical")) == 0
    if way == "One tide" { tab.click("Undo") }
    expect not tab.is_checked(switch) and tab.is_disabled("Reset")
  }
}

test "a sea that has fallen lowers the storm, and the chart makes room for it" {
  set_time_limit(5m)
  tab = drop_readings(raised(rising_readings(), 400, "2010-07-01 00:00", "2011-06-30 23:00"))
  tab.click(switch)
  expect is_lifted_to(tab, 240) and tab.has_text(css("#answer"), "(-380 cm)")
  expect tab.count(css("#levels text.level", text: "-400")) == 1
}
