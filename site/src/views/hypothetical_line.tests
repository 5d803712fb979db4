// The labels that the two charts give a hypothetical storm.
import test_tabs { BrowserTab, css }
import ../rules/helpers { rising_readings }
import ../rules/record { Reading }
import ../testing/page { drawn_label, drop_readings, paste_readings }
import ../testing/pier { open_pier }
import ../testing/six_years { switch }
import ../testing/winter { peak, sea_of, storm_record }

with test_tabs

test "a shifted storm is still labeled when its peak is out of view" {
  tab = open_pier()
  tab.type("Shift the storm", "60")
  tab.click("Later")
  tab.press_in(css("#chart"), "right")
  expect tab.count(css("#levels path.hypothetical")) == 1 and drawn_label(tab).size == 1
}

test "nothing covers the hypothetical height on the chart, and none of it is cut off" {
  set_time_limit(5m)
  tab = drop_readings(rising_readings())
  tab.click("20 Jan 2016")
  tab.click(switch)
  for (width, height) in [(360, 640), (1366, 650)] {
    tab.resize(width, height)
    for shift in ["0", "-380", "-60", "30", "380"] {
      tab.type("Shift the storm", shift)
      for _ in 0..2 {
        (label, pane) =
          (tab.bounding_box(css("#levels text.hypothetical")), tab.bounding_box(css("#chart")))
        others = tab.bounding_boxes(css("#levels text:not(.hypothetical), #key"))
        expect not others.any(other => other.overlaps(label))
        expect pane.x - 2.0 <= label.x and label.x + label.width <= pane.x + pane.width + 2.0
        tab.click(if shift.starts_with("-") { "Later" } else { "Earlier" })
      }

      tab.click("20 Jan 2016")
    }

    expect not tab.overflows_horizontally(css("html"))
  }
}

fn sharp_storm() -> List<Reading> { sea_of(1440, [(100.0, 12.0)], h => peak(h, 400, 462)) }

// Neither covers the other, or any other words of the chart, and neither runs off it.
fn check_lower_label_and_title(tab: BrowserTab) {
  chart = tab.bounding_box(css("#chart"))
  for name in ["#remainders text.hypothetical", "#remainders .title"] {
    box = tab.bounding_box(css(name))
    expect tab.bounding_boxes(css("#chart text")).count(other => other.overlaps(box)) == 1
    expect chart.x - 2.0 <= box.x and box.x + box.width <= chart.x + chart.width + 2.0
    expect chart.y <= box.y and box.y + box.height <= chart.y + chart.height
  }
}

test "on a phone, the lower chart's label doesn't cover its title" {
  set_time_limit(120s)
  tab = paste_readings(sharp_storm())
  tab.resize(390, 900)
  tab.type("Shift the storm", "60")
  expect tab.texts(css("#remainders :is(.title, text.hypothetical)"))
    == ["What remains, cm", "Hypothetical"]
  check_lower_label_and_title(tab)
}

// Moving the chart takes the peak to each edge, and off it.
test "the lower chart's label and title are clear at any shift, in any window" {
  set_time_limit(5m)
  tab = paste_readings(each(sharp_storm(), storm_record()))
  for (width, height) in [(320, 568), (390, 900), (1366, 650)] {
    tab.resize(width, height)
    for shift in ["-380", "-10", "130", "380"] {
      tab.click(css(".ranking .row-link"))
      tab.type("Shift the storm", shift)
      for _ in 0..3 {
        check_lower_label_and_title(tab)
        tab.click(if shift.starts_with("-") { "Later" } else { "Earlier" })
      }
    }
  }
}
