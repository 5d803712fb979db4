// The what-if: how far the chosen storm has been slid along the tide. None of this is saved, and
// nothing here changes the study.
import ../rules/clock { Span }
import ../rules/what_if { Hypothetical, Range, Timing, longest_storm }
import ./desk
import ./focus

pub var range = Range.one_tide
pub var shift = 0

// The chosen storm, if it can be slid.
pub live storm: Span? = match focus.chosen?.storm {
  some(it) if it.highest is not none and it.span.length() <= longest_storm => it.span
  else => none
}

pub live timings: List<Timing> = if @storm is some(span) {
  what_if.timings(desk.open.sea, span, @range)
} else {
  []
}

// It's none until the storm has been moved.
pub live hypothetical: Hypothetical? = match @storm {
  some(span) if @shift != 0 => what_if.slide(desk.open.sea, span, @shift)
  else => none
}

task start_each_storm_as_it_happened {
  restart on @storm, desk.source

  @shift = 0
}

pub fn drag_to(minutes: Int) {
  claim never uses desk.change_to

  @shift = @range.nearest(minutes)
}

// Also brings the storm back into the chart, if it would land outside it.
pub fn move_to(minutes: Int) {
  claim never uses desk.change_to

  drag_to(minutes)
  peak = @hypothetical?.peak else return
  if not focus.shown.span().has(peak.minute) { show_range() }
}

pub fn set_range(wanted: Range) {
  claim never uses desk.change_to

  @range = wanted
  drag_to(@shift)
  show_range()
}

fn show_range() {
  span = @storm else return
  focus.look_at(focus.framing(span.widened(@range.minutes - Range.one_tide.minutes)))
}
