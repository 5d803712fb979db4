// What the pointer and the keys are doing to the main chart.
import extra/gestures { Motion, Pointers }
import ../drawing/viewport { Viewport }
import ../rules/clock { Span }
import ../rules/record { position_from }
import ./desk
import ./focus
import ./slide

type Drag = idle | moving | marking(start: Int, end: Int) | sliding(start: Int, shift_before: Int)

var pointers = Pointers.new()
var drag = Drag.idle
var is_on_storm = false

// Whether the next drag marks a storm, rather than moving the chart.
pub var is_marking = false

// The span that would be marked if the pointer were lifted now.
pub live draft: Span? = match @drag {
  :marking(start, end) if start != end => Span { from: min(start, end), to: max(start, end) }
  else => none
}

// Where the pointer is resting or the keys have stepped to, as a percentage of the chart's width.
pub var hover_x: F64? = none

fn x_of(event: PointerEvent) -> F64 { (event.x / max(event.width, 1.0) * 100.0).clamp(0.0, 100.0) }

fn minute_of(event: PointerEvent) -> Int { focus.shown.minute_at(x_of(event)) }

// The storm's handle hears a press first, and then `press` does.
pub fn grab_storm(event: PointerEvent) { @is_on_storm = event.button == 0 }

pub fn press(event: PointerEvent) {
  if event.button != 0 { return }
  @pointers.press(event)
  @hover_x = x_of(event)

  // A second finger turns any drag into a pinch.
  @drag = if @pointers.count() > 1 {
    :moving
  } else if @is_marking {
    :marking(minute_of(event), minute_of(event))
  } else if @is_on_storm {
    :sliding(minute_of(event), slide.shift)
  } else {
    :moving
  }

  @is_on_storm = false
}

pub fn move(event: PointerEvent) {
  @hover_x = x_of(event)
  motion = @pointers.move(event) else return
  match @drag {
    :idle => {}
    :moving => follow(motion, event.width)
    :marking(start, _) => @drag = :marking(start, minute_of(event))
    :sliding(start, before) => slide.drag_to(before + minute_of(event) - start)
  }
}

// A tap on a storm chooses it, and leaves the chart where it is.
pub fn lift(event: PointerEvent) {
  is_tap = @pointers.lift(event)
  if @draft is some(span) {
    mark(span)
  } else if is_tap and desk.open.sea.marks.at(minute_of(event)) is some(storm) {
    focus.choose(storm)
  }

  if @pointers.count() == 0 { @drag = :idle }
}

pub fn cancel(event: PointerEvent) {
  @pointers.cancel(event)
  @hover_x = none
  take_back_drag()
}

pub fn toggle_marking() { @is_marking = not @is_marking }

pub fn abandon() {
  @is_marking = false
  take_back_drag()
}

fn take_back_drag() {
  if @drag is :sliding(_, before) { slide.drag_to(before) }
  @drag = :idle
}

pub fn mark(span: Span) {
  abandon()
  if desk.mark(span) is some(marked) { focus.choose(marked) }
}

// A finger leaves as soon as it's lifted, but its reading should stay to be read.
pub fn leave(event: PointerEvent) {
  if not event.touch { @hover_x = none }
}

// A plain turn of the wheel is left to scroll the page.
pub fn turn_wheel(event: PointerEvent) {
  motion = gestures.wheel(event)
  if motion.scale == 1.0 and motion.dx.abs() <= motion.dy.abs() { return }
  event.prevent_default()
  follow(motion, event.width)
}

pub fn press_key(event: KeyEvent) {
  if event.shift and event.key is "ArrowLeft" | "ArrowRight" {
    event.prevent_default()
    return step_to_reading(event.key == "ArrowRight")
  }

  motion = gestures.key(event, 100.0, 100.0) else return
  if motion.dy != 0.0 { return }
  event.prevent_default()
  follow(motion, 100.0)
}

// Starts from the middle of the chart, and moves the chart when it steps off an edge.
fn step_to_reading(is_later: Bool) {
  readings = desk.open.sea.record.readings
  minute = focus.shown.minute_at(@hover_x else 50.0)
  position = if is_later {
    position_from(readings, minute + 1)
  } else {
    position_from(readings, minute) - 1
  }

  reading = readings.get(position) else return
  if not focus.shown.span().has(reading.minute) {
    focus.look_at(Viewport.around(reading.minute, focus.shown.length))
  }

  @hover_x = focus.shown.x(reading.minute)
}

pub fn lose_focus() { @hover_x = none }

fn follow(motion: Motion, width: F64) {
  per_pixel = 100.0 / max(width, 1.0)
  focus.look_at(
    focus.shown.dragged(motion.dx * per_pixel).zoomed(motion.scale, motion.x * per_pixel)
  )
}
