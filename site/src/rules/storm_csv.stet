// One storm's levels, as a table for a report or a dike model.
import ./clock { Span, date }
import ./ranking { Storm, is_measured, rank }
import ./ranking_csv { moment }
import ./record { during }
import ./separation { Separation }
import ./what_if { Lift, added_by, shift_text, slide }
import ./years { year_text }

pub data CsvFile { name: Text, text: Text }

// A shifted or lifted storm is labeled in the file's name, and on each line too, since a file may
// be renamed or a part of it pasted elsewhere.
pub fn write(sea: Separation, storm: Storm, shift: Int, lift: Lift?) -> CsvFile {
  spec listed = rows(sea, storm.span, shift, lift)
  claim if shift == 0 and lift is none {
    result.name == "storm-{date(storm.minute())}.csv" and result.text.bytes == sheet("", listed, "")
  } else {
    result.name == "storm-{date(storm.minute())}-hypothetical.csv"
      and note(shift, lift) is some(words)
      and result.text.bytes == sheet(",note", listed, ",{words}")
  }

  name = "storm-{date(storm.minute())}"
  found = rows(sea, storm.span, shift, lift)
  match note(shift, lift) {
    some(words) => CsvFile {
      name: "{name}-hypothetical.csv",
      text: text_of(",note", found, ",{words}"),
    }
    none => CsvFile { name: "{name}.csv", text: text_of("", found, "") }
  }
}

// The heading, and then a line for each row with its figures under their own headings.
spec fn sheet(heading_end: Str, listed: [Row], line_end: Str) -> [u8] {
  "time,level_cm,tide_cm,remainder_cm{heading_end}\n".bytes + listed.flat_map(
    it => "{moment(it.minute)},{it.level},{it.tide},{it.remainder}{line_end}\n".bytes
  )
}

fn text_of(heading_end: Str, listed: [Row], line_end: Str) -> Text {
  claim result.bytes == sheet(heading_end, listed, line_end)

  var text = "time,level_cm,tide_cm,remainder_cm{heading_end}\n"
  for row in listed {
    text.add("{moment(row.minute)},{row.level},{row.tide},{row.remainder}{line_end}\n")
  }

  text
}

// What was supposed. Returns none for a storm as it happened.
fn note(shift: Int, lift: Lift?) -> Text? {
  claim (result is none) == (shift == 0 and lift is none)
  claim if result is some(words) { words.starts_with("Hypothetical") }
  claim if result is some(words) and lift is some(it) { words.contains(year_text(it.year)) }

  if shift == 0 and lift is none { return none }
  timing = if shift == 0 { "" } else { " {shift_text(shift)}" }
  sea_level = lift.map(it => " at {year_text(it.year)} sea level") else ""
  "Hypothetical:{timing}{sea_level}"
}

type Row { minute: Int, level: Int, tide: Int, remainder: Int }
  claim @level == @tide + @remainder

fn rows(sea: Separation, storm: Span, shift: Int, lift: Lift?) -> List<Row> {
  claim result.size == during(sea.record.readings, storm).size
  claim every i, real in during(sea.record.readings, storm) {
    result[i].minute == real.minute + shift
      and result[i].tide == sea.tides.level(real.minute + shift) + added_by(lift)
      and result[i].remainder == real.level - sea.tides.level(real.minute)
  }

  claim every i in 1..result.size { result[i - 1].minute < result[i].minute }

  moved = slide(sea, storm, shift, lift: lift) else return []
  List.filled_by(moved.levels.size, i => {
    (water, remainder) = (moved.levels[i], moved.remainders[i].level)
    Row { minute: water.minute, level: water.level, tide: Int(water.level) - remainder, remainder }
  })
}

spec fn tops_out_at(height: Int, listed: [Row]) -> Bool {
  listed.any(it => it.level == height) and listed.all(it => it.level <= height)
}

// The card gives this height while the storm is as it happened.
pub proof fn the_file_has_the_observed_height(sea: Separation, storm: Storm) {
  require rank(sea).any(it => it.storm == storm)
  claim if storm.height() is some(height) and rows(sea, storm.span, 0, none) returns listed {
    tops_out_at(height, listed)
  }

  // The storm's highest reading is one of those in its mark, and so has a row.
  if storm.highest is some(top) and rows(sea, storm.span, 0, none) returns listed {
    readings = during(sea.record.readings, storm.span)
    prove is_measured(storm, sea) and readings.has(top)
    prove every i, real in readings { listed[i].level == real.level }
  }
}

// It gives this one while the storm is slid or lifted.
pub proof fn the_file_has_the_hypothetical_height(
  sea: Separation,
  storm: Span,
  shift: Int,
  lift: Lift?,
) {
  claim if slide(sea, storm, shift, lift: lift) returns some(moved)
      and rows(sea, storm, moved.shift, moved.lift) returns listed {
    tops_out_at(moved.peak.level, listed)
  }
}

// Someone who's handed a file with no label can take each of its lines for a real reading.
pub proof fn only_real_readings_go_unlabeled(
  sea: Separation,
  storm: Span,
  shift: Int,
  lift: Lift?,
) {
  claim if note(shift, lift) returns none and rows(sea, storm, shift, lift) returns listed {
    every row in listed {
      sea.record.readings.any(it => it.minute == row.minute and it.level == row.level)
    }
  }
}
