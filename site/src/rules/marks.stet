// The stretches of a record that are marked as storms. One mark is one storm.
import ./clock { Span, hour }
import ./record { Reading }

// This is about a tide and a half, so marks on two high waters in a row always become one storm.
pub const least_lull = 18 * hour

pub fn is_well_before(first: Span, second: Span) -> Bool {
  claim result == (second.from - first.to >= 18 * 60)

  first.to + least_lull <= second.from
}

pub spec fn are_apart(spans: [Span]) -> Bool {
  every later in 0..spans.size {
    every earlier in 0..later { is_well_before(spans[earlier], spans[later]) }
  }
}

pub spec fn is_within(inner: Span, outer: Span) -> Bool {
  outer.from <= inner.from and inner.to <= outer.to
}

pub type Marks { pub readonly spans: List<Span> }
  claim are_apart(@spans)

pub fn Marks.new() -> Marks {
  claim result.spans.is_empty()

  Marks { spans: [] }
}

pub fn Marks.at(self, minute: Int) -> Span? {
  claim every mark in @spans { (result == mark) == mark.has(minute) }
  claim if result is some(mark) { @spans.has(mark) }

  @spans.first_where(span => span.has(minute))
}

// Marks a span, and joins it to any marks that are less than `least_lull` away.
pub fn Marks.add(edit self, span: Span) {
  claim any mark in @spans { is_within(span, mark) }
  claim every earlier in old @spans {
    any mark in @spans { is_within(earlier, mark) }
  }

  claim every earlier in old @spans {
    if is_well_before(earlier, span) or is_well_before(span, earlier) { @spans.has(earlier) }
  }

  // Joining adds no margin: each mark begins and ends where someone put a mark's edge.
  claim every mark in @spans {
    (mark.from == span.from or (old @spans).any(it => it.from == mark.from))
      and (mark.to == span.to or (old @spans).any(it => it.to == mark.to))
  }

  // All that it adds besides the span is a short lull, so storms that are far apart never join.
  claim every minute: Int {
    if @covers(minute) and not (old self).covers(minute) {
      span.from - least_lull < minute < span.to + least_lull
    }
  }

  first = @spans.partition_point(mark => is_well_before(mark, span))
  end = @spans.partition_point(mark => not is_well_before(span, mark))
  joined = if first == end {
    span
  } else {
    Span { from: min(span.from, @spans[first].from), to: max(span.to, @spans[end - 1].to) }
  }

  @spans = @spans[..first] + [joined] + @spans[end..]
}

pub fn Marks.remove(edit self, span: Span) {
  claim @spans == (old @spans).filter(mark => mark != span)

  @spans.retain(mark => mark != span)
}

// The readings that lie outside every mark. These are all that the tide fit is given.
pub fn Marks.calm_readings(self, readings: [Reading]) -> List<Reading> {
  claim result == readings.filter(reading => not @spans.any(mark => mark.has(reading.minute)))

  readings.filter(reading => not @covers(reading.minute))
}

pub fn Marks.covers(self, minute: Int) -> Bool {
  claim result == @spans.any(mark => mark.has(minute))

  next = @spans.partition_point(mark => mark.to <= minute)
  next < @spans.size and @spans[next].from <= minute
}

// Whether one mark has all of the span.
pub fn Marks.has_whole(self, span: Span) -> Bool {
  claim result == @spans.any(mark => is_within(span, mark))

  next = @spans.partition_point(mark => mark.to < span.to)
  next < @spans.size and @spans[next].from <= span.from
}
