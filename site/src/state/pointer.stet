// What the pointer and the keys are doing to the main chart.
import extra/gestures { Motion, Pointers }
import ./desk
import ./focus

var pointers = Pointers.new()

// Where the pointer is resting, as a percentage of the chart's width.
pub var hover_x: F64? = none

fn x_of(event: PointerEvent) -> F64 { (event.x / max(event.width, 1.0) * 100.0).clamp(0.0, 100.0) }

pub fn press(event: PointerEvent) {
  if event.button != 0 { return }
  @pointers.press(event)
  @hover_x = x_of(event)
}

pub fn move(event: PointerEvent) {
  @hover_x = x_of(event)
  if @pointers.move(event) is some(motion) { follow(motion, event.width) }
}

// A tap on a storm chooses it, and leaves the chart where it is.
pub fn lift(event: PointerEvent) {
  if @pointers.lift(event)
      and desk.open.sea.marks.at(focus.shown.minute_at(x_of(event))) is some(storm) {
    focus.choose(storm)
  }
}

pub fn cancel(event: PointerEvent) {
  @pointers.cancel(event)
  @hover_x = none
}

// A finger leaves as soon as it's lifted, but its reading should stay to be read.
pub fn leave(event: PointerEvent) {
  if not event.touch { @hover_x = none }
}

// A plain turn of the wheel is left to scroll the page.
pub fn turn_wheel(event: PointerEvent) {
  motion = gestures.wheel(event)
  if motion.scale == 1.0 and motion.dx.abs() <= motion.dy.abs() { return }
  event.prevent_default()
  follow(motion, event.width)
}

pub fn press_key(event: KeyEvent) {
  motion = gestures.key(event, 100.0, 100.0) else return
  if motion.dy != 0.0 { return }
  event.prevent_default()
  follow(motion, 100.0)
}

fn follow(motion: Motion, width: F64) {
  per_pixel = 100.0 / max(width, 1.0)
  focus.look_at(
    focus.shown.dragged(motion.dx * per_pixel).zoomed(motion.scale, motion.x * per_pixel)
  )
}
