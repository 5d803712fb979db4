// The warning that over a quarter of the readings are in marks.
import test_tabs { css }
import ./rules/record { Reading }
import ./testing/page { paste_readings, ranking_warnings, search_at, surges }
import ./testing/pier { open_record }
import ./testing/winter { calm_record, jan, plateau, sea_of }

with test_tabs

fn too_many_marked(counts: Str) -> Text {
  "{counts} readings are in marks. That’s over a quarter, so surges may be too high and storms joined."
}

// A year of rough weather, with storms on 20 January and 20 February.
fn rough_year() -> List<Reading> {
  sea_of(
    8784,
    [(100.0, 12.0), (30.0, 100.0), (25.0, 170.0), (20.0, 410.0)],
    h => plateau(h, 150, 459, 483) + plateau(h, 120, 1203, 1227),
  )
}

test "a search that takes nearly the whole record is warned of, until it's undone" {
  set_time_limit(120s)
  tab = paste_readings(rough_year())
  expect surges(tab) == ["+181", "+179"] and ranking_warnings(tab).is_empty()
  search_at(tab, 20)
  expect ranking_warnings(tab) == [too_many_marked("8,442 of 8,784")]
  tab.click("Undo")
  expect surges(tab) == ["+181", "+179"] and ranking_warnings(tab).is_empty()
}

test "a search is only warned of once it takes over a quarter, and then after a reload too" {
  set_time_limit(120s)
  tab = paste_readings(rough_year())
  search_at(tab, 60)
  expect tab.has_text(css("#fit-summary"), "the 1,081 in marked")
    and ranking_warnings(tab).is_empty()
  tab.click("Undo")
  search_at(tab, 50)
  expect ranking_warnings(tab) == [too_many_marked("2,359 of 8,784")]
  tab.reload()
  expect ranking_warnings(tab) == [too_many_marked("2,359 of 8,784")]
}

// The gauge is out for the 40 hours from hour 100, which count neither way.
test "marks that hold over a quarter of the readings are warned of, however they lie" {
  set_time_limit(120s)
  (has_gap, mark_count, excess) = (each(false, true), each(1, 5), each(-1, 0, 1, 500))
  readings = calm_record().filter(it => not (has_gap and jan(1, 100) <= it.minute < jan(1, 140)))
  held = readings.size / 4 + excess
  marks = List.filled_by(mark_count, i => {
    (first, count) = (i * 250, (held + i) / mark_count)
    (readings[first].minute / 60, readings[first + count - 1].minute / 60 + 1)
  })

  counts = "{held} of {readings.size.with_commas()}"
  expected: List<Text> = if excess > 0 { [too_many_marked(counts)] } else { [] }
  expect ranking_warnings(open_record(readings, marks)) == expected
}
