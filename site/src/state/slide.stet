// The what-if: how far the chosen storm has been slid along the tide, and whether it's lifted to
// the latest sea level. None of this is saved, and nothing here changes the study.
import ../rules/clock { Span }
import ../rules/what_if { Hypothetical, Lift, Range, Timing, longest_storm }
import ./desk
import ./focus

pub var range = Range.half_day
pub var shift = 0
var is_lifted = false

// The chosen storm, if it can be slid.
pub live storm: Span? = match focus.chosen?.storm {
  some(it) if it.highest is not none and it.span.length() <= longest_storm => it.span
  else => none
}

// What the switch would add to the chosen storm. It's none unless years have their own tides.
pub live offered_lift: Lift? = match focus.chosen {
  some(it) => what_if.lift_to_latest(desk.open.sea.tides, it.storm.basis)
  none => none
}

pub live lift: Lift? = if @is_lifted { @offered_lift } else { none }

pub live timings: List<Timing> = if @storm is some(span) {
  what_if.timings(desk.open.sea, span, @range, lift: @lift)
} else {
  []
}

// It's none until the storm has been moved or lifted.
pub live hypothetical: Hypothetical? = match @storm {
  some(span) => what_if.suppose(desk.open.sea, span, @shift, @lift)
  none => none
}

task start_each_storm_as_it_happened {
  restart on @storm, desk.source

  reset()
}

// Otherwise the switch would already be on when it came back.
task turn_off_a_switch_that_has_gone {
  run while @offered_lift is none

  @is_lifted = false
}

pub fn reset() {
  claim never uses desk.change_to

  (@shift, @is_lifted) = (0, false)
}

pub fn set_lifted(is_on: Bool) {
  claim never uses desk.change_to

  @is_lifted = is_on
}

pub fn drag_to(minutes: Int) {
  claim never uses desk.change_to

  @shift = @range.nearest(minutes)
}

// Also brings the storm back into the chart, if it would land outside it.
pub fn move_to(minutes: Int) {
  claim never uses desk.change_to

  drag_to(minutes)
  peak = @hypothetical?.peak else return
  if not focus.shown.span().has(peak.minute) { show_range() }
}

pub fn set_range(wanted: Range) {
  claim never uses desk.change_to

  @range = wanted
  drag_to(@shift)
  show_range()
}

fn show_range() {
  span = @storm else return
  focus.look_at(focus.framing(span.widened(@range.minutes - Range.half_day.minutes)))
}
