// One storm's levels, as a table for a report or a dike model.
import ./clock { Span, date }
import ./ranking { Storm }
import ./ranking_csv { moment }
import ./separation { Separation }
import ./what_if { Lift, shift_text, slide }
import ./years { year_text }

pub data CsvFile { name: Text, text: Text }

// A shifted or lifted storm is labeled in the file's name, and on each line too, since a file may
// be renamed or a part of it pasted elsewhere.
pub fn write(sea: Separation, storm: Storm, shift: Int, lift: Lift?) -> CsvFile {
  (name_end, heading_end, line_end) = match note(shift, lift) {
    some(words) => ("-hypothetical", ",note", ",{words}")
    none => ("", "", "")
  }

  lines = rows(sea, storm.span, shift, lift).map(row => "{cells(row)}{line_end}\n")
  CsvFile {
    name: "storm-{date(storm.minute())}{name_end}.csv",
    text: "time,level_cm,tide_cm,remainder_cm{heading_end}\n" + lines.join(""),
  }
}

// What was supposed. Returns none for a storm as it happened.
fn note(shift: Int, lift: Lift?) -> Text? {
  if shift == 0 and lift is none { return none }
  timing = if shift == 0 { "" } else { " {shift_text(shift)}" }
  sea_level = lift.map(it => " at {year_text(it.year)} sea level") else ""
  "Hypothetical:{timing}{sea_level}"
}

data Row { minute: Int, level: Int, tide: Int, remainder: Int }

fn rows(sea: Separation, storm: Span, shift: Int, lift: Lift?) -> List<Row> {
  moved = slide(sea, storm, shift, lift: lift) else return []
  List.filled_by(moved.levels.size, i => {
    (water, remainder) = (moved.levels[i], moved.remainders[i].level)
    Row { minute: water.minute, level: water.level, tide: Int(water.level) - remainder, remainder }
  })
}

fn cells(row: Row) -> Text {
  "{moment(row.minute)},{row.level},{row.tide},{row.remainder}"
}
