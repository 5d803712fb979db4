// What the person is looking at: the chosen storm, and the stretch of time that's in the chart.
import ../drawing/viewport { Viewport }
import ../rules/clock { Span, day }
import ../rules/ranking { Ranked }
import ./desk

// A storm is chosen by a time inside it, so it stays chosen when its mark grows or joins another.
var chosen_minute: Int? = none

pub var shown: Viewport = opening_view()

pub live chosen: Ranked? =
  desk.ranked.first_where(it => it.storm.span.has(@chosen_minute else return false))

task open_each_record_on_its_worst_storm {
  restart on desk.source

  @chosen_minute = desk.ranked.first()?.storm.span.middle()
  @shown = opening_view()
}

fn opening_view() -> Viewport {
  start = desk.open.sea.record.span().from
  framing(desk.ranked.first()?.storm.span else Span { from: start, to: start + 3 * day })
}

// Leaves a tide or two in view on each side.
pub fn framing(span: Span) -> Viewport {
  Viewport.around(span.middle(), min(F64(span.length() + 2 * day), viewport.longest))
}

pub fn look_at(wanted: Viewport) { @shown = wanted.kept_on(desk.open.sea.record.span()) }

pub fn choose(storm: Span) { @chosen_minute = storm.middle() }

pub fn show_storm(storm: Span) {
  choose(storm)
  look_at(framing(storm))
}
