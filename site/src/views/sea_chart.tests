import test_tabs { BrowserTab, css }
import ../testing/pier { open_pier }

with test_tabs

fn points(tab: BrowserTab, path: Str) -> List<Text> {
  (tab.attribute(css(path), "d") else "").replace("M", " ").words().map(word => "{word}")
}

// The chart opens on hours 174 to 258. Its levels run from -100 to 250 cm, and its remainders from
// -50 to 150, so the worst high water, at hour 216, is halfway across.
test "the chart opens on the worst storm, and draws the sea, the tide and the remainder" {
  tab = open_pier()
  expect tab.texts(css("#sea-title")) == ["8 Jan 1970 to 11 Jan 1970"]
  expect points(tab, "path.observed").has("50,11.4")
  expect points(tab, "path.tide").has("50,42.9")
  expect points(tab, "path.remainder").has("50,20")
    and points(tab, "path.remainder-area").has("50,20")
  expect tab.attribute(css("#levels text.level", text: "100"), "y") == "42.86%"
  expect tab.attribute(css("#levels .mark"), "x") == "28.57%"
  expect tab.attribute(css("#levels .mark"), "width") == "42.86%"
  expect tab.texts(css(".pair text")) == ["0", "0", "+90", "+110", "+70", "0", "0"]
}

test "choosing a storm in the ranking shows it, with its gap" {
  tab = open_pier()
  tab.click("14 Jan 1970")
  expect tab.texts(css("#sea-title")) == ["13 Jan 1970 to 15 Jan 1970"]
  expect tab.texts(css(".pair.stormy text")) == ["+105"]
  expect tab.count(css("#levels .gap")) == 1
  expect (tab.attribute(css("path.observed"), "d") else "").bytes.count(it => it == 'M') == 2
}

// This chart has hours 294 to 354, and levels from -100 to 300 cm.
test "a high water that came two hours early is joined to its predicted one" {
  tab = open_pier()
  tab.click("14 Jan 1970")
  ends = ["x1", "y1", "x2", "y2"].map(name => tab.attribute(css(".pair.stormy line"), name) else "")
  expect ends == ["46.67%", "23.75%", "50%", "50%"]
}
