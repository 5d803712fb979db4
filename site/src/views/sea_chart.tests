import test_tabs { BrowserTab, css }
import ../pier { open_pier }

with test_tabs

fn points(tab: BrowserTab, path: Str) -> List<Text> {
  (tab.attribute(css(path), "d") else "").replace("M", " ").words().map(word => "{word}")
}

// The chart opens on hours 174 to 258. Its levels run from -100 to 250 cm, and its remainders from
// -50 to 150, so the worst high water, at hour 216, is halfway across.
test "the chart opens on the worst storm, and draws the sea, the tide and the remainder" {
  tab = open_pier()
  expect tab.texts(css("#sea-title")) == ["8 Jan 1970 to 11 Jan 1970"]
  expect points(tab, "path.observed").has("50,11.4")
  expect points(tab, "path.tide").has("50,42.9")
  expect points(tab, "path.remainder").has("50,20")
  expect tab.attribute(css("#levels .mark"), "x") == "28.57%"
  expect tab.attribute(css("#levels .mark"), "width") == "42.86%"
  expect tab.texts(css(".pair text")) == ["0", "0", "+90", "+110", "+70", "0", "0"]
}

test "choosing a storm in the ranking shows it, with its gap" {
  tab = open_pier()
  tab.click("14 Jan 1970")
  expect tab.texts(css("#sea-title")) == ["13 Jan 1970 to 15 Jan 1970"]
  expect tab.texts(css(".pair.stormy text")) == ["+105"]
  expect tab.count(css("#levels .gap")) == 1
  expect (tab.attribute(css("path.observed"), "d") else "").bytes.count(it => it == 'M') == 2
}
