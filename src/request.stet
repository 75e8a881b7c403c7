// Plans a repeat request: which ranges to ask for, when only so many are allowed.
import ./spans { Span, are_apart, covers, uncovered }

pub type MaxRanges = Int where it >= 1

// The request asks for none of the stretch.
spec fn skips(request: [Span], stretch: Span) -> Bool {
  every at in stretch.start..stretch.end { not covers(request, at) }
}

// The span from the first wanted byte to the last.
fn extent(wanted: [Span]) -> Span {
  require wanted.size > 0
  claim every span in wanted { result.start <= span.start and span.end <= result.end }
  claim covers(wanted, result.start) and covers(wanted, result.end - 1)

  var whole = wanted[0]
  for span in wanted {
    whole = Span { start: min(whole.start, span.start), end: max(whole.end, span.end) }
  }

  whole
}

// The stretches that lie between wanted bytes, which a request either skips or bridges.
fn received_stretches(wanted: [Span]) -> List<Span> {
  if wanted.is_empty() { [] } else { uncovered(extent(wanted), wanted) }
}

// Returns ranges that cover the wanted spans, which may overlap and be in any order.
//
// Each stretch that's skipped costs one more range, so this skips the largest that it can afford,
// and bridges the rest. Of stretches of one size, the earlier is skipped.
pub fn plan(wanted: [Span], max_ranges: MaxRanges) -> List<Span> {
  claim result.size <= max_ranges and are_apart(result)
  claim every at: Int {
    if covers(wanted, at) { covers(result, at) }
  }

  // Nothing is asked for before the first wanted byte, or after the last.
  claim every at: Int {
    if covers(result, at) { covers(wanted, at) or covers(received_stretches(wanted), at) }
  }

  // As many stretches are skipped as the ranges allow.
  claim received_stretches(wanted).count(stretch => skips(result, stretch))
    == min(received_stretches(wanted).size, max_ranges - 1)

  // No stretch is bridged while a smaller one is skipped.
  claim every small in received_stretches(wanted) {
    every large in received_stretches(wanted) {
      if small.size() < large.size() and skips(result, small) { skips(result, large) }
    }
  }

  if wanted.is_empty() { return [] }

  whole = extent(wanted)
  largest_first = received_stretches(wanted).sorted_by(stretch => -stretch.size())
  skipped = largest_first.first_items(max_ranges - 1)
  request = uncovered(whole, skipped)

  proof skips_only_the_first(request, whole, largest_first, skipped.size)
  request
}

spec fn are_disjoint(stretches: [Span]) -> Bool {
  every j in 0..stretches.size {
    every i in 0..j {
      stretches[i].end <= stretches[j].start or stretches[j].end <= stretches[i].start
    }
  }
}

// A request for everything but the first few stretches skips those, and none of the others.
proof fn skips_only_the_first(request: [Span], whole: Span, stretches: [Span], count: Int) {
  require 0 <= count <= stretches.size, are_disjoint(stretches)
  require every stretch in stretches { whole.has(stretch.start) }
  require every at: Int {
    covers(request, at) == (whole.has(at) and not covers(stretches[..count], at))
  }

  claim every i in 0..stretches.size { skips(request, stretches[i]) == (i < count) }
  claim stretches.count(stretch => skips(request, stretch)) == count
}
