// What page tests share about `rising_readings`: six years of a sea that rises and a tide that
// swells.
import test_tabs { BrowserTab }
import ../rules/helpers { rising_readings, without }
import ../rules/record { Reading }
import ./page { answer, drawn_label }

// These leave 2012/13 with 300 days that count if `last` is the end of 3 May.
pub fn without_spring(last: Str) -> List<Reading> {
  without(rising_readings(), "2013-03-01 00:00", last)
}

// The ranking, year by year.
pub const by_year_rows: List<Text> = [
  "1 | 20 Jan 2011 | +120 | 220 3rd | +120",
  "1 | 20 Jan 2013 | +120 | 232 2nd | +120",
  "1 | 20 Jan 2016 | +120 | 250 1st | +120",
]

// Its download.
pub const by_year_lines: List<Text> = [
  "1,120,2011-01-20 12:00,220,100,220,3,120,2011-01-19 20:30,2011-01-21 09:31,no,2010,0",
  "1,120,2013-01-20 12:00,232,112,232,2,120,2013-01-19 20:30,2013-01-21 09:31,no,2012,8",
  "1,120,2016-01-20 12:00,250,130,250,1,120,2016-01-19 20:30,2016-01-21 09:31,no,2015,20",
]

pub const switch = "At the sea level of 2015/16"

// The answer and the chart both give this height, at the sea level of 2015/16.
pub fn is_lifted_to(tab: BrowserTab, height: Int) -> Bool {
  label = "Hypothetical at 2015/16 sea level: {height} cm"
  answer(tab) == label and drawn_label(tab) == [label]
}
