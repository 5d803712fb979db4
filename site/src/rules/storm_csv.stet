// One storm's levels, as a table for a report or a dike model.
import ./clock { Span, date, iso_text }
import ./ranking { Storm, is_measured, rank }
import ./record { Reading, during }
import ./separation { Separation }
import ./what_if { Hypothetical, Lift, added_by, suppose }

pub data CsvFile { name: Text, text: Text }

// Writes the storm as it happened, or else as it was `supposed`. That's labeled in the file's name,
// and on each line too, since a file may be renamed or a part of it pasted elsewhere.
pub fn write(sea: Separation, storm: Storm, supposed: Hypothetical?) -> CsvFile {
  spec listed = rows(sea, storm.span, supposed)
  claim if supposed is some(moved) {
    result.name == "storm-{date(storm.minute())}-hypothetical.csv"
      and result.text.bytes == noted_sheet(listed, moved.note())
  } else {
    result.name == "storm-{date(storm.minute())}.csv" and result.text.bytes == plain_sheet(listed)
  }

  name = "storm-{date(storm.minute())}"
  found = rows(sea, storm.span, supposed)
  match supposed {
    some(moved) => CsvFile { name: "{name}-hypothetical.csv", text: text_of(found, moved.note()) }
    none => CsvFile { name: "{name}.csv", text: text_of(found, none) }
  }
}

// The heading, and then a line for each row with its figures under their own headings.
spec fn plain_sheet(listed: [Row]) -> [u8] {
  "time,level_cm,tide_cm,remainder_cm\n".bytes
    + listed.flat_map(it => "{iso_text(it.minute)},{it.level},{it.tide},{it.remainder}\n".bytes)
}

spec fn noted_sheet(listed: [Row], note: Str) -> [u8] {
  "time,level_cm,tide_cm,remainder_cm,note\n".bytes + listed.flat_map(
    it => "{iso_text(it.minute)},{it.level},{it.tide},{it.remainder},{note}\n".bytes
  )
}

// A note gets a column of its own, and is on every line.
fn text_of(listed: [Row], note: Text?) -> Text {
  claim result.bytes
    == if note is some(words) { noted_sheet(listed, words) } else { plain_sheet(listed) }

  var text = csv_line("time,level_cm,tide_cm,remainder_cm", note.map(_ => "note"))
  for row in listed {
    text.add(csv_line("{iso_text(row.minute)},{row.level},{row.tide},{row.remainder}", note))
  }

  text
}

fn csv_line(cells: Str, last_cell: Text?) -> Text {
  if last_cell is some(cell) { "{cells},{cell}\n" } else { "{cells}\n" }
}

type Row { minute: Int, level: Int, tide: Int, remainder: Int }
  claim @level == @tide + @remainder

fn rows(sea: Separation, storm: Span, supposed: Hypothetical?) -> List<Row> {
  match supposed {
    some(moved) => rows_of(moved.levels, moved.remainders)
    none => rows_of(during(sea.record.readings, storm), sea.remainders(storm))
  }
}

// The tide is all of a level that isn't its remainder, so it takes in any lift.
fn rows_of(levels: [Reading], remainders: [Reading]) -> List<Row> {
  List.filled_by(levels.size, i => {
    (water, remainder) = (levels[i], remainders[i].level)
    Row { minute: water.minute, level: water.level, tide: Int(water.level) - remainder, remainder }
  })
}

// Whatever is supposed, each reading in the mark has one row, and they're in order.
pub proof fn each_reading_has_its_row(sea: Separation, storm: Span, shift: Int, lift: Lift?) {
  readings = during(sea.record.readings, storm)
  claim if suppose(sea, storm, shift, lift) returns supposed
      and rows(sea, storm, supposed) returns listed {
    listed.size == readings.size
      and every i, real in readings {
        listed[i].minute == real.minute + shift
          and listed[i].tide == sea.tides.level(real.minute + shift) + added_by(lift)
          and listed[i].remainder == real.level - sea.tides.level(real.minute)
      }
      and every i in 1..listed.size { listed[i - 1].minute < listed[i].minute }
  }
}

spec fn tops_out_at(height: Int, listed: [Row]) -> Bool {
  listed.any(it => it.level == height) and listed.all(it => it.level <= height)
}

// The card gives this height while the storm is as it happened.
pub proof fn the_file_has_the_observed_height(sea: Separation, storm: Storm) {
  require rank(sea).any(it => it.storm == storm)
  claim if storm.height() is some(height) and rows(sea, storm.span, none) returns listed {
    tops_out_at(height, listed)
  }

  // The storm's highest reading is one of those in its mark, and so has a row.
  if storm.highest is some(top) and rows(sea, storm.span, none) returns listed {
    readings = during(sea.record.readings, storm.span)
    prove is_measured(storm, sea) and readings.has(top)
    prove every i, real in readings { listed[i].level == real.level }
  }
}

// It gives this one while the storm is slid or lifted.
pub proof fn the_file_has_the_hypothetical_height(
  sea: Separation,
  storm: Span,
  moved: Hypothetical,
) {
  claim if rows(sea, storm, moved) returns listed { tops_out_at(moved.peak.level, listed) }
}

// Someone who's handed a file with no label can take each of its lines for a real reading.
pub proof fn only_real_readings_go_unlabeled(sea: Separation, storm: Span) {
  claim if rows(sea, storm, none) returns listed {
    every row in listed {
      sea.record.readings.any(it => it.minute == row.minute and it.level == row.level)
    }
  }
}
