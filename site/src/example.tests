// README.md's example, step by step.
import test_tabs { css, open_tab }
import ./testing/page { answer, ranking_rows, separate }

with test_tabs

const january: [u8] = embed "../../example/january.csv"

test "the README's example gives the figures that it says" {
  set_time_limit(120s)
  tab = open_tab("/")
  tab.add_file("january.csv", "text/csv", january)
  tab.click("Load readings")
  tab.type(css("input[type=file]"), "january.csv")
  separate(tab)
  expect tab.is_visible("Loaded 744 readings.")

  ranking: List<Text> = [
    "1 | 8 Jan 2024 | +150 | 219 2nd | +200",
    "2 | 16 Jan 2024 | +121 | 250 1st | +121",
  ]
  expect ranking_rows(tab) == ranking
  expect tab.has_text(css("#account"), "reached 219 cm at 18:00, where 69 cm was predicted")

  tab.click("Worst timing")
  expect answer(tab) == "Hypothetical: 271 cm"
  expect tab.has_text(css("#answer"), "5 h 30 min later") and ranking_rows(tab) == ranking
}
