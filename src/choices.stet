// Tries each choice among the values that were heard for one block's disputed bytes.
import crc
import ./bulletins { was_heard }
import ./coverings { are_latest, is_covering }
import ./pieces { Piece }
import ./spans { Span }

// A block with more combinations than this has none of them tried.
const max_choices = 256

spec fn was_given(heard: [Piece], at: Int, value: u8) -> Bool {
  any piece in heard { piece.gives(at, value) }
}

// How many different values were heard for the byte.
spec fn value_count(heard: [Piece], at: Int) -> Int {
  range_list(0, 256).count(value => was_given(heard, at, u8.wrap(value)))
}

// In how many ways a value that was heard can be chosen for each of these bytes.
pub spec fn choice_count(heard: [Piece], start: Int, end: Int) -> Int {
  claim result >= 0
  decreases max(end - start, 0)

  if end <= start {
    1
  } else {
    choice_count(heard, start, end - 1) * value_count(heard, end - 1)
  }
}

// The bytes, which begin at `start`, each have a value that was heard.
pub spec fn were_given(heard: [Piece], start: Int, bytes: [u8]) -> Bool {
  every at in start..start + bytes.size { was_given(heard, at, bytes[at - start]) }
}

pub proof fn same_values_count_alike(heard: [Piece], kept: [Piece], start: Int, end: Int) {
  require every at: Int {
    every value: u8 { was_given(heard, at, value) == was_given(kept, at, value) }
  }

  claim choice_count(heard, start, end) == choice_count(kept, start, end)
  decreases max(end - start, 0)

  if start < end {
    same_values_count_alike(heard, kept, start, end - 1)
    count_same(
      range_list(0, 256),
      value => was_given(heard, end - 1, u8.wrap(value)),
      value => was_given(kept, end - 1, u8.wrap(value)),
    )
  }
}

// The lowest choice of the values heard that has the sum, unless there are too many to try.
pub fn matching_choice(
  heard: [Piece],
  covering: [Size],
  span: Span,
  latest: [u8],
  sum: u32,
) -> List<u8>? {
  proved require is_covering(covering, heard, span.start, span.end)
  proved require latest.size == span.size() and are_latest(heard, span.start, latest)
  claim if result is some(found) {
    choice_count(heard, span.start, span.end) <= 256
      and found.size == span.size()
      and were_given(heard, span.start, found)
      and crc.crc32_of(0, found) == sum
  } else {
    choice_count(heard, span.start, span.end) > 256 or every bytes: List<u8> {
      if bytes.size == span.size() and were_given(heard, span.start, bytes) {
        crc.crc32_of(0, bytes) != sum
      }
    }
  }

  disputes = try few_disputes(heard, covering, span, latest)
  var content = copy latest
  if choose(edit content, disputes, sum) { content } else { none }
}

// A byte's position in its block, and each value that was heard for it, the lowest first.
data Dispute { position: Size, values: List<u8> }

// The bytes have one of its values for each dispute, and are like `base` elsewhere.
spec fn is_choice(bytes: [u8], base: [u8], disputes: [Dispute]) -> Bool {
  bytes.size == base.size
    and (every dispute in disputes {
      dispute.position < bytes.size and dispute.values.has(bytes[dispute.position])
    })
    and agree_elsewhere(bytes, base, disputes)
}

spec fn agree_elsewhere(a: [u8], b: [u8], disputes: [Dispute]) -> Bool {
  a.size == b.size and every position in 0..a.size {
    a[position] == b[position] or any dispute in disputes { dispute.position == position }
  }
}

spec fn are_in_order(disputes: [Dispute]) -> Bool {
  every j in 0..disputes.size {
    every i in 0..j { disputes[i].position < disputes[j].position }
  }
}

// The block's disputes, unless they have too many combinations.
fn few_disputes(heard: [Piece], covering: [Size], span: Span, latest: [u8]) -> List<Dispute>? {
  proved require is_covering(covering, heard, span.start, span.end)
  proved require latest.size == span.size() and are_latest(heard, span.start, latest)
  claim (result is not none) == (choice_count(heard, span.start, span.end) <= 256)
  claim if result is some(disputes) {
    are_in_order(disputes) and every bytes: List<u8> {
      is_choice(bytes, latest, disputes)
        == (bytes.size == span.size() and were_given(heard, span.start, bytes))
    }
  }

  differs = differences(heard, covering, span, latest)
  var disputes = List<Dispute>(), combinations = 1
  for position in 0..span.size() {
    invariant combinations == choice_count(heard, span.start, span.start + position)
      and combinations <= 256
    invariant every dispute in disputes {
      dispute.position < position and every value: u8 {
        dispute.values.has(value) == was_given(heard, span.start + dispute.position, value)
      }
    }

    invariant every done in 0..position {
      if differs[done] {
        any dispute in disputes { dispute.position == done }
      }
    }

    if not differs[position] {
      proof counts_values(heard, span.start + position, [latest[position]])
      continue
    }

    values = values_of(heard, covering, span, span.start + position)
    proof counts_values(heard, span.start + position, values)
    combinations *= values.size
    if combinations > max_choices {
      proof choices_only_grow(heard, span.start, span.start + position + 1, span.end)
      return none
    }

    disputes.push(Dispute { position, values })
  }

  disputes
}

proof fn counts_values(heard: [Piece], at: Int, values: [u8]) {
  require values.all_distinct(value => value)
  require every value: u8 { values.has(value) == was_given(heard, at, value) }
  claim value_count(heard, at) == values.size

  counts_members(values)
}

proof fn counts_members(values: [u8]) {
  require values.all_distinct(value => value)
  claim range_list(0, 256).count(value => values.has(u8.wrap(value))) == values.size

  if values.last() is some(last) {
    others = values[..values.size - 1]
    counts_members(others)
    count_differs_at(
      range_list(0, 256),
      last,
      value => values.has(u8.wrap(value)),
      value => others.has(u8.wrap(value)),
    )
  }
}

proof fn choices_only_grow(heard: [Piece], start: Int, middle: Int, end: Int) {
  require start <= middle <= end, every at in middle..end { was_heard(heard, at) }
  claim choice_count(heard, start, middle) <= choice_count(heard, start, end)

  if middle < end {
    choices_only_grow(heard, start, middle, end - 1)
    prove every value: u8 {
      if was_given(heard, end - 1, value) { value_count(heard, end - 1) >= 1 }
    } by {
      prove range_list(0, 256)[Int(value)] == value
    }

    prove every piece in heard {
      if piece.has(end - 1) {
        was_given(heard, end - 1, piece.bytes[end - 1 - piece.offset])
      }
    }
  }
}

// For each of the span's bytes, whether any value but the latest was heard.
fn differences(heard: [Piece], covering: [Size], span: Span, latest: [u8]) -> List<Bool> {
  proved require is_covering(covering, heard, span.start, span.end)
  require latest.size == span.size()
  claim result.size == span.size()
  claim every at in span.start..span.end {
    result[at - span.start] or every value: u8 {
      if was_given(heard, at, value) { value == latest[at - span.start] }
    }
  }

  var differs = List.filled(span.size(), false)
  for done, index in covering {
    invariant every i in 0..done { is_marked(differs, heard[covering[i]], span, latest) }

    piece = heard[index]
    for at in max(span.start, piece.offset)..min(span.end, piece.span().end) {
      if piece.bytes[at - piece.offset] != latest[at - span.start] {
        differs[at - span.start] = true
      }
    }
  }

  differs
}

// Each byte of the span where the piece isn't like the latest is marked.
spec fn is_marked(differs: [Bool], piece: Piece, span: Span, latest: [u8]) -> Bool {
  differs.size == span.size() and latest.size == span.size() and every at in span.start..span.end {
    if piece.has(at) {
      differs[at - span.start] or piece.gives(at, latest[at - span.start])
    }
  }
}

fn values_of(heard: [Piece], covering: [Size], span: Span, at: Size) -> List<u8> {
  proved require is_covering(covering, heard, span.start, span.end), span.has(at)
  claim result.all_distinct(value => value)
  claim every value: u8 { result.has(value) == was_given(heard, at, value) }

  var values = List<u8>()
  for done, index in covering {
    invariant every value in values { was_given(heard, at, value) }
    invariant every i in 0..done {
      every value: u8 {
        if heard[covering[i]].gives(at, value) { values.has(value) }
      }
    }

    piece = heard[index]
    if piece.bytes.get(at - piece.offset) is some(value) { values.push_unique(value) }
  }

  values.sort()
  values
}

// Tries each choice of the disputes' values in `content`, and stops at the first with this sum.
fn choose(edit content: [u8], disputes: [Dispute], sum: u32) -> Bool {
  proved require are_in_order(disputes)
  claim agree_elsewhere(content, old content, disputes)
  claim if result {
    is_choice(content, old content, disputes) and crc.crc32_of(0, content) == sum
  } else {
    every bytes: List<u8> {
      if is_choice(bytes, old content, disputes) { crc.crc32_of(0, bytes) != sum }
    }
  }

  first = disputes.first() else return crc.crc32(0, content) == sum
  for done, value in first.values {
    invariant agree_elsewhere(content, old content, disputes)
    invariant every bytes: List<u8> {
      if is_choice(bytes, old content, disputes)
          and first.values[..done].has(bytes[first.position]) {
        crc.crc32_of(0, bytes) != sum
      }
    }

    content[first.position] = value
    if choose(edit content, disputes[1..], sum) { return true }
  }

  false
}
