import test_tabs { css }
import ../testing/pier { open_pier }

with test_tabs

test "the card tells what happened in the chosen storm" {
  tab = open_pier()
  expect tab.texts(css("#storm-title")) == ["Storm of 10 Jan 1970 1st by surge"]
  expect tab.texts(css("#account")) == [
    "The worst of its 3 high waters reached 210 cm at 00:00, where 100 cm was predicted: a surge of 110 cm.",
  ]

  tab.click("14 Jan 1970")
  expect tab.texts(css("#account")) == [
    "Its one high water reached 205 cm at 10:00, where 100 cm was predicted: a surge of 105 cm. The gauge missed part of it, so it may have been worse.",
  ]
}
