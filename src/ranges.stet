// Fits the bytes that a request wants into the number of ranges that it's allowed.
import ./spans { Span, are_apart, covers, uncovered }

pub type MaxRanges = Int where it >= 1

// Each range begins and ends at a wanted byte.
pub spec fn ends_are_wanted(request: [Span], is_wanted: fn(Int) -> Bool) -> Bool {
  every range in request { is_wanted(range.start) and is_wanted(range.end - 1) }
}

// Only wanted bytes are asked for, unless every range that's allowed is in use.
pub spec fn bridges_only_when_full(
  request: [Span],
  max_ranges: Int,
  is_wanted: fn(Int) -> Bool,
) -> Bool {
  request.size == max_ranges or every at: Int {
    if covers(request, at) { is_wanted(at) }
  }
}

// No run of bytes that are asked for but not wanted is longer than a gap between two ranges.
pub spec fn bridges_the_smallest(request: [Span], is_wanted: fn(Int) -> Bool) -> Bool {
  every run: Span {
    if every at in run.start..run.end { covers(request, at) and not is_wanted(at) } {
      every i in 1..request.size { run.size() <= request[i].start - request[i - 1].end }
    }
  }
}

// The span from the first wanted byte to the last.
fn extent(wanted: [Span]) -> Span {
  require wanted.size > 0
  claim every span in wanted { result.start <= span.start and span.end <= result.end }
  claim covers(wanted, result.start) and covers(wanted, result.end - 1)

  var whole = wanted[0]
  for span in wanted {
    whole = Span { start: min(whole.start, span.start), end: max(whole.end, span.end) }
  }

  whole
}

// Returns ranges that cover the wanted spans, which may overlap and be in any order.
//
// Each stretch between wanted bytes that's skipped costs one more range, so this skips the largest
// that it can afford, and bridges the rest. Of stretches of one size, the earlier is skipped.
pub fn fit(wanted: [Span], max_ranges: MaxRanges) -> List<Span> {
  claim result.size <= max_ranges and are_apart(result)
  claim every at: Int {
    if covers(wanted, at) { covers(result, at) }
  }

  claim ends_are_wanted(result, at => covers(wanted, at))
  claim bridges_only_when_full(result, max_ranges, at => covers(wanted, at))
  claim bridges_the_smallest(result, at => covers(wanted, at))

  if wanted.is_empty() { return [] }

  whole = extent(wanted)
  stretches = uncovered(whole, wanted)
  proof are_stretches(stretches, whole, wanted)

  largest_first = stretches.sorted_by(stretch => -stretch.size())
  skipped = largest_first.first_items(max_ranges - 1)
  request = uncovered(whole, skipped)

  proof ranges_end_at_wanted_bytes(request, whole, skipped, wanted)
  proof gaps_are_the_largest(request, whole, largest_first, skipped.size, wanted)
  request
}

// The stretch has no wanted byte, and there's one on each side of it.
spec fn is_stretch(stretch: Span, wanted: [Span]) -> Bool {
  covers(wanted, stretch.start - 1)
    and covers(wanted, stretch.end)
    and every at in stretch.start..stretch.end { not covers(wanted, at) }
}

// The spans are the parts of `whole` that none of `others` covers.
spec fn is_the_rest(spans: [Span], whole: Span, others: [Span]) -> Bool {
  are_apart(spans) and every at: Int {
    covers(spans, at) == (whole.has(at) and not covers(others, at))
  }
}

proof fn is_clear_beside(spans: [Span], i: Int) {
  require are_apart(spans), 0 <= i < spans.size
  claim covers(spans, spans[i].start) and covers(spans, spans[i].end - 1)
  claim not covers(spans, spans[i].start - 1) and not covers(spans, spans[i].end)
}

proof fn are_stretches(stretches: [Span], whole: Span, wanted: [Span]) {
  require is_the_rest(stretches, whole, wanted)
  require covers(wanted, whole.start) and covers(wanted, whole.end - 1)
  claim every i in 0..stretches.size { is_stretch(stretches[i], wanted) } by {
    is_clear_beside(stretches, i)
  }
}

proof fn ranges_end_at_wanted_bytes(request: [Span], whole: Span, skipped: [Span], wanted: [Span]) {
  require is_the_rest(request, whole, skipped)
  require covers(wanted, whole.start) and covers(wanted, whole.end - 1)
  require every stretch in skipped { is_stretch(stretch, wanted) }
  claim every i in 0..request.size {
    covers(wanted, request[i].start) and covers(wanted, request[i].end - 1)
  } by {
    is_clear_beside(request, i)
  }
}

// A bridged run lies in a stretch that isn't skipped, and each gap holds one that is.
proof fn gaps_are_the_largest(
  request: [Span],
  whole: Span,
  stretches: [Span],
  count: Int,
  wanted: [Span],
) {
  require 0 <= count <= stretches.size
  require is_the_rest(request, whole, stretches[..count])
  require every at: Int {
    if whole.has(at) and not covers(wanted, at) { covers(stretches, at) }
  }

  require every stretch in stretches { covers(wanted, stretch.end) }
  require every i in 0..count {
    every j in count..stretches.size { stretches[i].size() >= stretches[j].size() }
  }

  claim bridges_the_smallest(request, at => covers(wanted, at))

  prove every run: Span {
    if every at in run.start..run.end { covers(request, at) and not covers(wanted, at) } {
      any j in count..stretches.size { run.size() <= stretches[j].size() }
    }
  }

  prove every i in 1..request.size {
    any j in 0..count { stretches[j].size() <= request[i].start - request[i - 1].end }
  } by {
    is_clear_beside(request, i - 1)
    is_clear_beside(request, i)
  }
}
