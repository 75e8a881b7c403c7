// Judges each block that has a sum and no missing byte, by what was heard of it.
import crc
import ./bulletins { Bulletin, max_relays }
import ./pieces { Piece }
import ./spans { Span }
import ./sums { block_size }

// A block with more combinations than this has none of them tried.
const max_choices = 256

// A bad block says whether every one of its bytes has been heard three times.
pub type Verdict = good(matching: List<u8>) | bad(is_heard_thrice: Bool)

// The verdicts are by the blocks' numbers.
pub fn judge(bulletin: Bulletin) -> Map<Size, Verdict> {
  var verdicts = Map<Size, Verdict>()
  if bulletin.sums.is_empty() { return verdicts }

  latest_sums = sums.latest(bulletin.sums)
  relays = bulletin.recent_relays(max_relays)
  for block, covering in pieces_by_block(bulletin.pieces) {
    sum = latest_sums.get(block) else continue
    span = sums.block_span(bulletin.id, block)
    if verdict_on(bulletin.pieces, covering, span, relays, sum) is some(verdict) {
      verdicts[block] = verdict
    }
  }

  verdicts
}

// Whether the byte is in a good block.
pub fn is_good(verdicts: Map<Size, Verdict>, at: Int) -> Bool {
  at >= 0 and verdicts.get(at / block_size) is some(:good(_))
}

pub spec fn is_bad(verdicts: Map<Size, Verdict>, at: Int) -> Bool {
  at >= 0 and verdicts.get(at / block_size) is some(:bad(_))
}

// The bytes of the bad blocks, in order, with neighbors joined.
pub fn bad_spans(bulletin: Bulletin, verdicts: Map<Size, Verdict>) -> List<Span> {
  var bad = List<Span>()
  for block, verdict in verdicts {
    if verdict is :bad(_) { bad.push(sums.block_span(bulletin.id, block)) }
  }

  whole = Span { start: 0, end: bulletin.id.size }
  spans.uncovered(whole, spans.uncovered(whole, bad))
}

// For each block, the positions in `heard` of the pieces that have any of it, in order.
fn pieces_by_block(heard: [Piece]) -> Map<Size, List<Size>> {
  var by_block = Map<Size, List<Size>>()
  for index, piece in heard {
    for block in piece.offset / block_size..piece.span().end.ceil_div(block_size) {
      by_block.get_or_insert(block, []).push(index)
    }
  }

  by_block
}

// There's no verdict on a block with a hole.
fn verdict_on(heard: [Piece], covering: [Size], span: Span, relays: [Text], sum: u32) -> Verdict? {
  if not spans.uncovered(span, covering.map(index => heard[index].span())).is_empty() {
    return none
  }

  var latest = List.filled(span.size(), u8(0))
  for index in covering { lay_over(edit latest, span, heard[index]) }
  if crc.crc32(0, latest) == sum { return :good(latest) }

  for relay in relays {
    var relay_copy = copy latest
    for index in covering {
      if heard[index].relay == relay { lay_over(edit relay_copy, span, heard[index]) }
    }

    if crc.crc32(0, relay_copy) == sum { return :good(relay_copy) }
  }

  if few_disputes(heard, covering, span, latest) is some(disputes) {
    if choose(edit latest, disputes, sum) { return :good(latest) }
  }

  :bad(is_heard_thrice(heard, covering, span))
}

fn is_heard_thrice(heard: [Piece], covering: [Size], span: Span) -> Bool {
  var counts = List.filled(span.size(), 0)
  for index in covering {
    piece = heard[index]
    for at in max(span.start, piece.offset)..min(span.end, piece.span().end) {
      counts[at - span.start] += piece.times
    }
  }

  counts.all(count => count >= 3)
}

// Copies whatever the piece has of the span into `content`, which holds the span's bytes.
fn lay_over(edit content: [u8], span: Span, piece: Piece) {
  (start, end) = (max(span.start, piece.offset), min(span.end, piece.span().end))
  content[start - span.start..end - span.start].copy_from(
    piece.bytes[start - piece.offset..end - piece.offset]
  )
}

// A byte's position in its block, and each value that was heard for it, the lowest first.
data Dispute { position: Size, values: List<u8> }

// The block's disputes, unless they have too many combinations.
fn few_disputes(heard: [Piece], covering: [Size], span: Span, latest: [u8]) -> List<Dispute>? {
  var differs = List.filled(span.size(), false)
  for index in covering {
    piece = heard[index]
    for at in max(span.start, piece.offset)..min(span.end, piece.span().end) {
      if piece.bytes[at - piece.offset] != latest[at - span.start] {
        differs[at - span.start] = true
      }
    }
  }

  var disputes = List<Dispute>(), combinations = 1
  for position in 0..span.size() {
    if not differs[position] { continue }

    values = values_of(heard, covering, span.start + position)
    combinations *= values.size
    if combinations > max_choices { return none }
    disputes.push(Dispute { position, values })
  }

  disputes
}

fn values_of(heard: [Piece], covering: [Size], at: Size) -> List<u8> {
  var values = List<u8>()
  for index in covering {
    piece = heard[index]
    if piece.bytes.get(at - piece.offset) is some(value) { values.push_unique(value) }
  }

  values.sort()
  values
}

// Tries each choice of the disputes' values in `content`, and stops at the first with this sum.
fn choose(edit content: [u8], disputes: [Dispute], sum: u32) -> Bool {
  first = disputes.first() else return crc.crc32(0, content) == sum
  for value in first.values {
    content[first.position] = value
    if choose(edit content, disputes[1..], sum) { return true }
  }

  false
}
