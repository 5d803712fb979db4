import random { Rng }
import test_tabs { BrowserTab, css, open_blank_tab, open_tab }
import ../rules/helpers { Weather, plain_readings }
import ../testing/page { fit_to, ranking_rows, search_at, storm_count }
import ../testing/pier { drag_hours, open_pier, open_record, pier_ranking, point_at_hour }

with test_tabs

// Unmarked, this storm lifts the mean by 1,370 / 450 cm and the wave by 0.8, so other surges
// lose 4.
test "an unmarked storm leaves the ranking and feeds the fit, until that's undone" {
  tab = open_pier()
  expect tab.is_disabled("Undo")
  tab.click("Unmark")
  expect ranking_rows(tab).map(row => row.first_bytes(26))
    == ["1 | 14 Jan 1970 gap | +101", "2 | 5 Jan 1970 | +36 | 140"]
  expect tab.is_visible("No storm is chosen")
  tab.click("Undo")
  expect ranking_rows(tab) == pier_ranking
  tab.click("Redo")
  expect storm_count(tab) == 2 and tab.is_disabled("Redo")
}

test "dragging marks a storm, in either direction, and then goes back to moving the chart" {
  tab = open_pier()
  tab.click("Unmark")
  tab.click("Mark a storm")
  drag_hours(tab, 234, 198)
  expect ranking_rows(tab) == pier_ranking and tab.is_visible("Unmark")
  drag_hours(tab, 250, 240)
  expect ranking_rows(tab) == pier_ranking
}

test "marking a storm's tides one by one still ranks it once" {
  tab = open_pier()
  tab.click("Unmark")
  for high_water in [204, 228, 216] {
    tab.click("Mark a storm")
    drag_hours(tab, high_water - 1, high_water + 1)
  }

  expect ranking_rows(tab) == pier_ranking
}

test "Escape abandons a mark that's being dragged" {
  tab = open_pier()
  tab.click("Mark a storm")
  point_at_hour(tab, 176)
  tab.pointer_down()
  point_at_hour(tab, 179)
  expect tab.count(css("#levels .draft")) == 1
  tab.press("escape")
  point_at_hour(tab, 190)
  tab.pointer_up()
  expect tab.count(css("#levels .draft")) == 0 and tab.is_disabled("Undo")
}

test "a touch that the browser takes over marks nothing" {
  tab = open_pier(has_touch: true)
  tab.click("Mark a storm")
  tab.finger_down(css("#chart"), 20.0, 50.0)
  tab.finger_move(css("#chart"), 70.0, 50.0)
  expect tab.count(css("#levels .draft")) == 1
  tab.cancel_touch()
  expect tab.count(css("#levels .draft")) == 0 and tab.is_disabled("Undo")
}

test "a mark at low water is listed, but has no place" {
  tab = open_pier()
  tab.click("Earlier")
  tab.click("Mark a storm")
  drag_hours(tab, 202, 206)
  expect ranking_rows(tab).last()?.starts_with("– | 7 Jan 1970 | – |") == true
  expect tab.has_text(css("#account"), "it isn’t ranked")
}

test "a storm that the record ends in is flagged when it's marked by hand, too" {
  rising = Weather { from: 466, extra: List.filled_by(14, i => 60 + 15 * i) }
  tab = open_record(plain_readings([rising]), [])
  for _ in 0..12 { tab.click("Later") }
  for _ in 0..2 { tab.click("Zoom in") }
  tab.click("Mark a storm")
  tab.click("Mark all that’s in view")
  expect ranking_rows(tab) == ["1 | 20 Jan 1970 gap | +92 | 342 1st | +255"]
}

test "marking the whole record is refused" {
  tab = open_pier()
  for _ in 0..3 { tab.click("Zoom out") }
  tab.click("Mark a storm")
  tab.click("Mark all that’s in view")
  expect tab.is_visible("That would leave fewer than 48 readings to fit the tide to.")
  expect ranking_rows(tab) == pier_ranking
}

test "changes outlast a reload, and reach another tab, whose Undo can't erase them" {
  first = open_pier()
  second = open_tab("/")
  first.click("Unmark")
  expect storm_count(second) == 2
  second.click("Unmark all")
  expect storm_count(first) == 0 and first.is_disabled("Undo")
  second.click("Undo")
  first.reload()
  expect storm_count(first) == 2
}

test "saved work that can't be read gives way to the invented coast, and the page says so" {
  set_time_limit(120s)
  tab = open_blank_tab()
  too_short = `{"source":{"pasted":{"name":"","runs":[]}},"periods":[],"marks":[]}`
  tab.store(:local, "study", each("\{oops", too_short))
  tab.visit("/")
  expect tab.has_text(css("#record"), "Invented coast no. 29")
  expect tab.has_text(css("[role=alert].alert"), "couldn’t be read")
}

test "work goes on when it can't be saved, and the page says so" {
  tab = open_pier()
  expect not tab.screen().contains("save")
  tab.set_storage_full(true)
  tab.click("Unmark")
  expect storm_count(tab) == 2 and tab.screen().contains("save")
  expect not tab.screen().contains("couldn’t be read")
  tab.click("Undo")
  expect ranking_rows(tab) == pier_ranking
}

test "a second finger turns a mark into a pinch" {
  tab = open_pier(has_touch: true)
  tab.click("Mark a storm")
  tab.finger_down(css("#chart"), 20.0, 50.0)
  tab.finger_move(css("#chart"), 100.0, 50.0)
  tab.finger_down(css("#chart"), 200.0, 50.0, finger: 2)
  tab.finger_move(css("#chart"), 300.0, 50.0, finger: 2)
  tab.finger_up(finger: 2)
  tab.finger_up()
  expect tab.is_disabled("Undo")
  expect tab.texts(css("#sea-title")) == ["8 Jan 1970 to 10 Jan 1970"]
}

type Step =
  | unmark
  | unmark_all
  | search_low
  | search_high
  | mark_view
  | add_period
  | choose_fit
  | slide
  | undo
  | redo
  | reload

// Undo comes up most, so that a walk goes back several steps at a time.
fn any_step(edit rng: Rng) -> Step {
  steps = Step.all.map(it => it) + [Step.undo, :undo, :redo]
  steps[rng.below(steps.size)]
}

// What's saved, and the figures that follow from it.
data Work { saved: Text?, ranking: List<Text>, fit: List<Text> }

fn work_in(tab: BrowserTab) -> Work {
  Work {
    saved: tab.stored(:local, "study"),
    ranking: ranking_rows(tab),
    fit: tab.texts(css("#fit-summary, .fit [aria-pressed=true]")),
  }
}

fn take_step(tab: BrowserTab, step: Step) {
  match step {
    :unmark => if not tab.is_visible("No storm is chosen") { tab.click("Unmark") }
    :unmark_all => if storm_count(tab) > 0 { tab.click("Unmark all") }
    :search_low => search_at(tab, 30)
    :search_high => search_at(tab, 170)
    :mark_view => {
      tab.click("Earlier")
      tab.click("Mark a storm")
      tab.click("Mark all that’s in view")
    }
    :add_period => fit_to(tab, "S2 12\nK1 23.93446961")
    :choose_fit => tab.click(css(".fit [aria-pressed=false]"))
    :slide => if tab.count(css("input[type=range]")) == 1 { tab.type("Shift the storm", "200") }
    :undo => tab.press("ctrl+z")
    :redo => tab.press("ctrl+shift+z")
    :reload => tab.reload()
  }
}

test "Undo, Redo and a reload show just what was there, and sliding changes nothing" {
  set_time_limit(5m)
  tab = open_pier()
  var past = List<Work>(), now = work_in(tab), future = List<Work>()
  var rng = random.new(each(0..4))
  for _ in 0..60 {
    step = any_step(edit rng)
    take_step(tab, step)
    match step {
      :slide => {}
      :reload => (past, future) = ([], [])
      :undo => if past.pop() is some(earlier) { future.push(replace(edit now, earlier)) }
      :redo => if future.pop() is some(later) { past.push(replace(edit now, later)) }
      else => if work_in(tab).saved != now.saved {
        past.push(replace(edit now, work_in(tab)))
        future.clear()
      }
    }

    expect work_in(tab) == now
    expect tab.is_disabled("Undo") == past.is_empty()
      and tab.is_disabled("Redo") == future.is_empty()
  }
}
