// A small record for the page tests, whose every figure can be worked out by hand.
import json
import test_tabs { BrowserTab, css, open_blank_tab }
import ../rules/helpers { Weather, plain_readings, record_of, sun }
import ../rules/record { Reading }
import ../rules/study { Mark, Setup, Source }

// The tide is 100 cm, and is high at midnight and noon, from 1 to 20 January 1970.
pub fn pier_readings() -> List<Reading> {
  plain_readings([
    // On 5 January this peaks at low water, at 06:00, and adds just 40 cm to noon's high water.
    Weather { from: 99, extra: [60, 130, 175, 190, 170, 125, 70, 40, 40, 40, 10] },

    // This adds 90, 110 and 70 cm to three high waters, from noon on 9 January.
    Weather {
      from: 204,
      extra: List.filled_by(25, i => match i {
        0 => 90
        12 => 110
        24 => 70
        else => 50
      }),
    },

    // On 14 January this brings noon's high water two hours early, and then the gauge fails.
    Weather { from: 321, extra: [100, 155, 100, 60, 50, 40, none, none] },
  ])
}

// Opens the page on saved readings, with marks from one hour to another.
pub fn open_record(
  readings: [Reading],
  marked: [(Int, Int)],
  has_touch: Bool = false,
) -> BrowserTab {
  setup = Setup {
    source: Source.of("Pier", record_of(readings)),
    periods: [sun],
    marks: marked.map(it => Mark { from: it.0 * 60, to: it.1 * 60 }),
  }

  tab = open_blank_tab()
  if has_touch { tab.add_touch_screen() }
  tab.store(:local, "study", json.encode(setup))
  tab.visit("/")
  tab
}

pub fn open_pier(has_touch: Bool = false) -> BrowserTab {
  open_record(pier_readings(), [(96, 114), (198, 234), (318, 330)], has_touch: has_touch)
}

pub const pier_ranking: List<Text> = [
  "1 | 10 Jan 1970 | +110 | 210 1st | +110",
  "2 | 14 Jan 1970 gap | +105 | 205 2nd | +155",
  "3 | 5 Jan 1970 | +40 | 140 3rd | +190",
]

// Moves the pointer to an hour of the record, where that is on the chart as it opens.
pub fn point_at_hour(tab: BrowserTab, hour: Int) {
  width = tab.bounding_box(css("#chart")).width
  tab.point_at(css("#chart"), width * F64(hour - 174) / 84.0, 60.0)
}

pub fn drag_hours(tab: BrowserTab, from: Int, to: Int) {
  point_at_hour(tab, from)
  tab.pointer_down()
  point_at_hour(tab, to)
  tab.pointer_up()
}
