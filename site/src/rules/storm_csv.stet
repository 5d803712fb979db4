// One storm's levels, as a table for a report or a dike model.
import ./clock { Span, date }
import ./ranking { Storm }
import ./ranking_csv { moment }
import ./separation { Separation }
import ./what_if { slide }

data Row { minute: Int, level: Int, tide: Int, remainder: Int }

fn rows(sea: Separation, storm: Span) -> List<Row> {
  moved = slide(sea, storm, 0) else return []
  List.filled_by(moved.levels.size, i => {
    (water, remainder) = (moved.levels[i], moved.remainders[i].level)
    Row { minute: water.minute, level: water.level, tide: Int(water.level) - remainder, remainder }
  })
}

pub fn file_name(storm: Storm) -> Text { "storm-{date(storm.minute())}.csv" }

pub fn write(sea: Separation, storm: Span) -> Text {
  "time,level_cm,tide_cm,remainder_cm\n" + rows(sea, storm).map(row => line(row) + "\n").join("")
}

fn line(row: Row) -> Text {
  "{moment(row.minute)},{row.level},{row.tide},{row.remainder}"
}
