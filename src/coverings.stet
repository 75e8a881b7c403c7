// Reads a span out of the pieces that cover it, by laying them over one another. The span is a
// block or a whole bulletin, and its covering is a list of positions, so that no piece is
// copied. The functions that lay pieces are inline, since they run for each block or each piece.
import crc
import ./bulletins { hearings, is_latest, is_latest_from, was_heard }
import ./pieces { Piece }
import ./spans { Span, covers }
import ./sums { block_size }

// The bytes, which begin at `start`, are the latest from anyone.
pub spec fn are_latest(heard: [Piece], start: Int, bytes: [u8]) -> Bool {
  every at in start..start + bytes.size { is_latest(heard, at, bytes[at - start]) }
}

// The bytes, which begin at `start`, are part of the relay's copy.
pub spec fn are_in_copy(heard: [Piece], relay: Str, start: Int, bytes: [u8]) -> Bool {
  every at in start..start + bytes.size {
    if any piece in heard { piece.relay == relay and piece.has(at) } {
      is_latest_from(heard, relay, at, bytes[at - start])
    } else {
      is_latest(heard, at, bytes[at - start])
    }
  }
}

pub spec fn is_whole(heard: [Piece], span: Span) -> Bool {
  every at in span.start..span.end { was_heard(heard, at) }
}

// These are the positions in `heard`, in order, of the pieces that have any of these bytes.
pub spec fn is_covering(covering: [Size], heard: [Piece], start: Int, end: Int) -> Bool {
  (every index in covering { index < heard.size })
    and (every j in 0..covering.size {
      every i in 0..j { covering[i] < covering[j] }
    })
    and (every index in 0..heard.size {
      every at in start..end {
        if heard[index].has(at) { covering.has(index) }
      }
    })
    and every at in start..end { hearings_among(heard, covering, at) == hearings(heard, at) }
}

spec fn hearings_among(heard: [Piece], indexes: [Size], at: Int) -> Int {
  indexes.sum(index => if index < heard.size and heard[index].has(at) {
    heard[index].times
  } else {
    0
  })
}

// The covering of a whole bulletin.
pub fn all_of(heard: [Piece]) -> List<Size> {
  claim every end: Int { is_covering(result, heard, 0, end) }

  List.filled_by(heard.size, index => index)
}

// For each block, the positions in `heard` of the pieces that have any of it, in order.
pub fn pieces_by_block(heard: [Piece]) -> Map<Size, List<Size>> {
  claim every block: Size {
    is_covering(result.get(block) else [], heard, block * block_size, (block + 1) * block_size)
  }

  var by_block = Map<Size, List<Size>>()
  for index, piece in heard {
    invariant every block: Size {
      is_covering(
        by_block.get(block) else [],
        heard[..index],
        block * block_size,
        (block + 1) * block_size,
      )
    }

    spec before = by_block
    first = piece.offset / block_size
    for block in first..piece.span().end.ceil_div(block_size) {
      invariant every other: Size {
        (by_block.get(other) else [])
          == if first <= other < block {
            (before.get(other) else []) + [index]
          } else {
            before.get(other) else []
          }
      }

      by_block.get_or_insert(block, []).push(index)
    }
  }

  by_block
}

pub fn has_hole(heard: [Piece], covering: [Size], span: Span) -> Bool {
  proved require is_covering(covering, heard, span.start, span.end)
  claim result == not is_whole(heard, span)

  received = covering.map(index => heard[index].span())
  prove every at in span.start..span.end { covers(received, at) == was_heard(heard, at) }

  holes = spans.uncovered(span, received)
  prove if holes.size > 0 { covers(holes, holes[0].start) }
  not holes.is_empty()
}

pub inline fn latest_bytes(heard: [Piece], covering: [Size], span: Span) -> List<u8> {
  proved require is_covering(covering, heard, span.start, span.end), is_whole(heard, span)
  claim result.size == span.size() and are_latest(heard, span.start, result)

  var content = List.filled(span.size(), u8(0))
  for done, index in covering {
    invariant every at in span.start..span.end {
      (every i in 0..done { not heard[covering[i]].has(at) }) or any i in 0..done {
        heard[covering[i]].gives(at, content[at - span.start])
          and every j in i + 1..done { not heard[covering[j]].has(at) }
      }
    }

    lay_over(edit content, span, heard[index])
  }

  content
}

// Copies whatever the piece has of the span into `content`, which holds the span's bytes.
inline fn lay_over(edit content: [u8], span: Span, piece: Piece) {
  require content.size == span.size()
  claim every at in span.start..span.end {
    content[at - span.start]
      == if piece.has(at) { piece.bytes[at - piece.offset] } else { (old content)[at - span.start] }
  }

  (start, end) = (max(span.start, piece.offset), min(span.end, piece.span().end))
  content[start - span.start..end - span.start].copy_from(
    piece.bytes[start - piece.offset..end - piece.offset]
  )
}

// The first of the relays' copies that has the sum.
pub fn matching_copy(
  heard: [Piece],
  covering: [Size],
  span: Span,
  latest: [u8],
  relays: [Text],
  sum: u32,
) -> List<u8>? {
  proved require is_covering(covering, heard, span.start, span.end)
  proved require latest.size == span.size() and are_latest(heard, span.start, latest)
  claim if result is some(found) {
    found.size == span.size()
      and crc.crc32_of(0, found) == sum
      and any relay in relays { are_in_copy(heard, relay, span.start, found) }
  } else {
    every relay in relays { has_no_match(heard, relay, span, sum) }
  }

  for relay in relays {
    content = relay_copy(heard, covering, span, latest, relay)
    if crc.crc32(0, content) == sum { return content }
    proof has_one_copy(heard, relay, span.start, content)
  }

  none
}

spec fn has_no_match(heard: [Piece], relay: Str, span: Span, sum: u32) -> Bool {
  every bytes: List<u8> {
    if bytes.size == span.size() and are_in_copy(heard, relay, span.start, bytes) {
      crc.crc32_of(0, bytes) != sum
    }
  }
}

proof fn has_one_copy(heard: [Piece], relay: Str, start: Int, bytes: [u8]) {
  require are_in_copy(heard, relay, start, bytes)
  claim every other: List<u8> {
    if other.size == bytes.size and are_in_copy(heard, relay, start, other) { other == bytes }
  }
}

// Lays the relay's own pieces over the latest bytes from anyone.
pub inline fn relay_copy(
  heard: [Piece],
  covering: [Size],
  span: Span,
  latest: [u8],
  relay: Str,
) -> List<u8> {
  proved require is_covering(covering, heard, span.start, span.end)
  proved require latest.size == span.size() and are_latest(heard, span.start, latest)
  claim result.size == span.size() and are_in_copy(heard, relay, span.start, result)

  var content = copy latest
  for done, index in covering {
    invariant every at in span.start..span.end {
      (content[at - span.start] == latest[at - span.start] and every i in 0..done {
        not (heard[covering[i]].relay == relay and heard[covering[i]].has(at))
      })
        or any i in 0..done {
          heard[covering[i]].relay == relay
            and heard[covering[i]].gives(at, content[at - span.start])
            and every j in i + 1..done {
              not (heard[covering[j]].relay == relay and heard[covering[j]].has(at))
            }
        }
    }

    if heard[index].relay == relay { lay_over(edit content, span, heard[index]) }
  }

  content
}

pub fn is_heard_thrice(heard: [Piece], covering: [Size], span: Span) -> Bool {
  proved require is_covering(covering, heard, span.start, span.end)
  claim result == every at in span.start..span.end { hearings(heard, at) >= 3 }

  var counts = List.filled(span.size(), 0)
  for done, index in covering {
    invariant every at in span.start..span.end {
      counts[at - span.start] == hearings_among(heard, covering[..done], at)
    }

    piece = heard[index]
    for at in max(span.start, piece.offset)..min(span.end, piece.span().end) {
      counts[at - span.start] += piece.times
    }
  }

  counts.all(count => count >= 3)
}
