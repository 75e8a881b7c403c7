// Runs of byte offsets, and the one operation that hole maps and requests are both made from.

// The bytes from `start` up to, but not including, `end`.
pub data Span { start: Size, end: Size } where start < end

pub fn Span.size(self) -> Size { @end - @start }

pub spec fn Span.has(self, at: Int) -> Bool { @start <= at < @end }

pub spec fn covers(spans: [Span], at: Int) -> Bool {
  any span in spans { span.has(at) }
}

// The spans are in order, and no two of them overlap or touch.
pub spec fn are_apart(spans: [Span]) -> Bool {
  every j in 0..spans.size {
    every i in 0..j { spans[i].end < spans[j].start }
  }
}

// The spans are in any order, and none touches another, or an end of `whole`.
pub spec fn are_islands(spans: [Span], whole: Span) -> Bool {
  (every span in spans { whole.start < span.start and span.end < whole.end })
    and every j in 0..spans.size {
      every i in 0..j {
        spans[i].end < spans[j].start or spans[j].end < spans[i].start
      }
    }
}

// Returns the parts of `whole` that none of `spans` covers. They may overlap, and be in any order.
pub fn uncovered(whole: Span, spans: [Span]) -> List<Span> {
  claim every at: Int {
    covers(result, at) == (whole.has(at) and not covers(spans, at))
  }

  claim are_apart(result)
  claim result.size <= spans.size + 1
  claim if are_islands(spans, whole) { result.size == spans.size + 1 }

  in_order = spans.sorted_by(span => span.start)
  var gaps = List<Span>(), reached = whole.start
  for index, span in in_order {
    invariant reached >= whole.start
    invariant if are_islands(in_order, whole) {
      gaps.size == index
        and reached == if index == 0 { whole.start } else { in_order[index - 1].end }
    }

    invariant every i in 0..index { in_order[i].end <= reached }
    invariant every at in whole.start..reached {
      if at < whole.end and not covers(in_order, at) { covers(gaps, at) }
    }

    gap_end = min(span.start, whole.end)
    if reached < gap_end { gaps.push(Span { start: reached, end: gap_end }) }
    reached = max(reached, span.end)
  }

  if reached < whole.end { gaps.push(Span { start: reached, end: whole.end }) }
  gaps
}

// Returns the parts of `whole` that `spans` cover, in order, with any that touch made one.
pub fn joined(whole: Span, spans: [Span]) -> List<Span> {
  claim every at: Int { covers(result, at) == (whole.has(at) and covers(spans, at)) }

  claim are_apart(result)

  // What the gaps leave uncovered is what was covered, and `uncovered` puts that in order.
  gaps = uncovered(whole, spans)
  uncovered(whole, gaps)
}

// Writes each span's first and last offsets, as in "0-99,200-255".
pub fn format(spans: [Span]) -> Text { spans.map(span => "{span.start}-{span.end - 1}").join(",") }

// Reads what `format` writes.
pub fn parse(text: Str) -> List<Span>? {
  var parsed = List<Span>()
  for range in text.split(',') {
    (first_digits, some(last_digits)) = range.cut('-') else return none
    first = try first_digits.parse_digits(10)
    last = try last_digits.parse_digits(10)
    if first > last { return none }
    parsed.push(Span { start: try Size.of(first), end: try Size.of(try last.checked_add(1)) })
  }

  parsed
}
