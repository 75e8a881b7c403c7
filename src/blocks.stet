// Judges each block that has a sum and no missing byte, by what was heard of it.
import crc
import ./bulletins {
  Bulletin, hearings, is_latest, is_latest_from, is_recent, keeps_order, max_relays, was_heard,
}
import ./pieces { Piece }
import ./spans { Span, covers }
import ./sums { block_size, has_sum, is_latest_sum }

// A block with more combinations than this has none of them tried.
const max_choices = 256

// A bad block says whether every one of its bytes has been heard three times.
pub type Verdict = good(matching: List<u8>) | bad(is_heard_thrice: Bool)

spec fn was_given(heard: [Piece], at: Int, value: u8) -> Bool {
  any piece in heard { piece.gives(at, value) }
}

// How many different values were heard for the byte.
spec fn value_count(heard: [Piece], at: Int) -> Int {
  range_list(0, 256).count(value => was_given(heard, at, u8.wrap(value)))
}

// In how many ways a value that was heard can be chosen for each of these bytes.
spec fn choice_count(heard: [Piece], start: Int, end: Int) -> Int {
  claim result >= 0
  decreases max(end - start, 0)

  if end <= start {
    1
  } else {
    choice_count(heard, start, end - 1) * value_count(heard, end - 1)
  }
}

// In the next three, `bytes` stands for the bytes from `start` on.
spec fn are_latest(heard: [Piece], start: Int, bytes: [u8]) -> Bool {
  every at in start..start + bytes.size { is_latest(heard, at, bytes[at - start]) }
}

spec fn are_in_copy(heard: [Piece], relay: Str, start: Int, bytes: [u8]) -> Bool {
  every at in start..start + bytes.size {
    if any piece in heard { piece.relay == relay and piece.has(at) } {
      is_latest_from(heard, relay, at, bytes[at - start])
    } else {
      is_latest(heard, at, bytes[at - start])
    }
  }
}

spec fn were_given(heard: [Piece], start: Int, bytes: [u8]) -> Bool {
  every at in start..start + bytes.size { was_given(heard, at, bytes[at - start]) }
}

// The bytes are one of the versions of the span that are compared with its sum.
spec fn is_version(heard: [Piece], span: Span, bytes: [u8]) -> Bool {
  bytes.size == span.size()
    and (are_latest(heard, span.start, bytes)
      or (any relay: Text {
        is_recent(heard, relay, 16) and are_in_copy(heard, relay, span.start, bytes)
      })
      or (choice_count(heard, span.start, span.end) <= 256
        and were_given(heard, span.start, bytes)))
}

spec fn is_whole(heard: [Piece], span: Span) -> Bool {
  every at in span.start..span.end { was_heard(heard, at) }
}

// The rule for a block that has a sum.
spec fn is_verdict_on(heard: [Piece], span: Span, sum: u32, verdict: Verdict?) -> Bool {
  match verdict {
    none => not is_whole(heard, span)
    some(:good(matching)) => {
      is_whole(heard, span)
        and is_version(heard, span, matching)
        and crc.crc32_of(0, matching) == sum
    }
    some(:bad(is_thrice)) => {
      is_whole(heard, span)
        and (every bytes: List<u8> {
          if is_version(heard, span, bytes) { crc.crc32_of(0, bytes) != sum }
        })
        and is_thrice == every at in span.start..span.end { hearings(heard, at) >= 3 }
    }
  }
}

// Each verdict follows the rule, for some sum.
pub spec fn are_verdicts_on(bulletin: Bulletin, verdicts: Map<Size, Verdict>) -> Bool {
  every block, verdict in verdicts {
    block < sums.block_count(bulletin.id) and any sum: u32 {
      is_verdict_on(bulletin.pieces, sums.block_span(bulletin.id, block), sum, verdict)
    }
  }
}

// The verdicts are by the blocks' numbers.
pub fn judge(bulletin: Bulletin) -> Map<Size, Verdict> {
  claim every block, _ in result {
    block < sums.block_count(bulletin.id) and has_sum(bulletin.sums, block)
  }

  claim every at in 0..bulletin.id.size {
    if result.has(at / block_size) { was_heard(bulletin.pieces, at) }
  }

  claim are_verdicts_on(bulletin, result)
  claim every block in 0..sums.block_count(bulletin.id) {
    every sum: u32 {
      if is_latest_sum(bulletin.sums, block, sum) {
        is_verdict_on(bulletin.pieces, sums.block_span(bulletin.id, block), sum, result.get(block))
      }
    }
  }

  var verdicts = Map<Size, Verdict>()
  if bulletin.sums.is_empty() { return verdicts }

  relays = bulletin.recent_relays(max_relays)
  by_block = pieces_by_block(bulletin.pieces)
  latest_sums = sums.latest(bulletin.sums)
  for block, sum in latest_sums {
    invariant every done, _ in verdicts { latest_sums.has(done) and not _rest.has(done) }
    invariant every done, its_sum in latest_sums {
      done < sums.block_count(bulletin.id)
        and (_rest.has(done)
          or is_verdict_on(
            bulletin.pieces,
            sums.block_span(bulletin.id, done),
            its_sum,
            verdicts.get(done),
          ))
    }

    span = sums.block_span(bulletin.id, block)
    covering = by_block.get(block) else {
      prove not was_heard(bulletin.pieces, span.start)
      continue
    }

    if verdict_on(bulletin.pieces, covering, span, relays, sum) is some(verdict) {
      verdicts[block] = verdict
    }
  }

  verdicts
}

// Cleaning keeps each block's latest sum, and `distinct_pieces` keeps the order both ways, so it
// changes no verdict.
pub proof fn cleaning_keeps_verdicts(
  heard: [Piece],
  kept: [Piece],
  span: Span,
  sum: u32,
  before: Verdict?,
  after: Verdict?,
) {
  require keeps_order(heard, kept), keeps_order(kept, heard)
  require is_verdict_on(heard, span, sum, before), is_verdict_on(kept, span, sum, after)
  claim (before is none) == (after is none)
  claim (before is some(:good(_))) == (after is some(:good(_)))

  order_keeps_versions(heard, kept, span)
  order_keeps_versions(kept, heard, span)
}

proof fn order_keeps_versions(heard: [Piece], kept: [Piece], span: Span) {
  require keeps_order(heard, kept), keeps_order(kept, heard)
  claim if is_whole(heard, span) { is_whole(kept, span) }
  claim every bytes: List<u8> {
    if is_version(heard, span, bytes) { is_version(kept, span, bytes) }
  }

  bulletins.order_keeps_copies(heard, kept)

  same_values_count_alike(heard, kept, span.start, span.end)
  prove every relay: Text {
    every bytes: List<u8> {
      if are_in_copy(heard, relay, span.start, bytes) {
        are_in_copy(kept, relay, span.start, bytes)
      }
    }
  }
}

proof fn same_values_count_alike(heard: [Piece], kept: [Piece], start: Int, end: Int) {
  require every at: Int {
    every value: u8 { was_given(heard, at, value) == was_given(kept, at, value) }
  }

  claim choice_count(heard, start, end) == choice_count(kept, start, end)
  decreases max(end - start, 0)

  if start < end {
    same_values_count_alike(heard, kept, start, end - 1)
    count_same(
      range_list(0, 256),
      value => was_given(heard, end - 1, u8.wrap(value)),
      value => was_given(kept, end - 1, u8.wrap(value)),
    )
  }
}

// Whether the byte is in a good block.
pub fn is_good(verdicts: Map<Size, Verdict>, at: Int) -> Bool {
  Size.of(at) is some(offset) and verdicts.get(offset / block_size) is some(:good(_))
}

pub spec fn is_bad(verdicts: Map<Size, Verdict>, at: Int) -> Bool {
  Size.of(at) is some(offset) and verdicts.get(offset / block_size) is some(:bad(_))
}

// Whether every byte of every bad block has been heard three times.
pub fn are_bad_ones_heard_thrice(verdicts: Map<Size, Verdict>) -> Bool {
  claim every bulletin: Bulletin {
    if are_verdicts_on(bulletin, verdicts) {
      result == every at in 0..bulletin.id.size {
        if is_bad(verdicts, at) { hearings(bulletin.pieces, at) >= 3 }
      }
    }
  }

  verdicts.all((_, verdict) => verdict is not :bad(false))
}

// The bytes of the bad blocks, in order, with neighbors joined.
pub fn bad_spans(bulletin: Bulletin, verdicts: Map<Size, Verdict>) -> List<Span> {
  claim spans.are_apart(result)
  claim every at: Int {
    covers(result, at) == (at < bulletin.id.size and is_bad(verdicts, at))
  }

  var bad = List<Span>()
  for block, verdict in verdicts {
    invariant every at: Int {
      covers(bad, at)
        == (at < bulletin.id.size and is_bad(verdicts, at) and not _rest.has(at / block_size))
    }

    if verdict is :bad(_) { bad.push(sums.block_span(bulletin.id, block)) }
  }

  whole = Span { start: 0, end: bulletin.id.size }
  spans.uncovered(whole, spans.uncovered(whole, bad))
}

// These are the positions in `heard`, in order, of the pieces that have any of these bytes.
spec fn is_covering(covering: [Size], heard: [Piece], start: Int, end: Int) -> Bool {
  (every index in covering { index < heard.size })
    and (every j in 0..covering.size {
      every i in 0..j { covering[i] < covering[j] }
    })
    and (every index in 0..heard.size {
      every at in start..end {
        if heard[index].has(at) { covering.has(index) }
      }
    })
    and every at in start..end { hearings_among(heard, covering, at) == hearings(heard, at) }
}

spec fn hearings_among(heard: [Piece], indexes: [Size], at: Int) -> Int {
  indexes.sum(index => if index < heard.size and heard[index].has(at) {
    heard[index].times
  } else {
    0
  })
}

// For each block, the positions in `heard` of the pieces that have any of it, in order.
fn pieces_by_block(heard: [Piece]) -> Map<Size, List<Size>> {
  claim every block: Size {
    is_covering(result.get(block) else [], heard, block * block_size, (block + 1) * block_size)
  }

  var by_block = Map<Size, List<Size>>()
  for index, piece in heard {
    invariant every block: Size {
      is_covering(
        by_block.get(block) else [],
        heard[..index],
        block * block_size,
        (block + 1) * block_size,
      )
    }

    spec before = by_block
    first = piece.offset / block_size
    for block in first..piece.span().end.ceil_div(block_size) {
      invariant every other: Size {
        (by_block.get(other) else [])
          == if first <= other < block {
            (before.get(other) else []) + [index]
          } else {
            before.get(other) else []
          }
      }

      by_block.get_or_insert(block, []).push(index)
    }
  }

  by_block
}

// There's no verdict on a block with a hole.
fn verdict_on(heard: [Piece], covering: [Size], span: Span, relays: [Text], sum: u32) -> Verdict? {
  proved require is_covering(covering, heard, span.start, span.end)
  proved require every relay: Text { relays.has(relay) == is_recent(heard, relay, 16) }
  claim is_verdict_on(heard, span, sum, result)

  if has_hole(heard, covering, span) { return none }

  latest = latest_bytes(heard, covering, span)
  if crc.crc32(0, latest) == sum { return :good(latest) }
  if take matching_copy(heard, covering, span, latest, relays, sum) is some(found) {
    return :good(found)
  }

  if take matching_choice(heard, covering, span, latest, sum) is some(found) { return :good(found) }

  :bad(is_heard_thrice(heard, covering, span))
}

fn has_hole(heard: [Piece], covering: [Size], span: Span) -> Bool {
  proved require is_covering(covering, heard, span.start, span.end)
  claim result == not is_whole(heard, span)

  received = covering.map(index => heard[index].span())
  prove every at in span.start..span.end { covers(received, at) == was_heard(heard, at) }
  holes = spans.uncovered(span, received)
  prove if holes.size > 0 { covers(holes, holes[0].start) }
  not holes.is_empty()
}

fn latest_bytes(heard: [Piece], covering: [Size], span: Span) -> List<u8> {
  proved require is_covering(covering, heard, span.start, span.end), is_whole(heard, span)
  claim result.size == span.size() and are_latest(heard, span.start, result)

  var content = List.filled(span.size(), u8(0))
  for done, index in covering {
    invariant every at in span.start..span.end {
      (every i in 0..done { not heard[covering[i]].has(at) }) or any i in 0..done {
        heard[covering[i]].gives(at, content[at - span.start])
          and every j in i + 1..done { not heard[covering[j]].has(at) }
      }
    }

    lay_over(edit content, span, heard[index])
  }

  content
}

// Copies whatever the piece has of the span into `content`, which holds the span's bytes.
fn lay_over(edit content: [u8], span: Span, piece: Piece) {
  require content.size == span.size()
  claim every at in span.start..span.end {
    content[at - span.start]
      == if piece.has(at) { piece.bytes[at - piece.offset] } else { (old content)[at - span.start] }
  }

  (start, end) = (max(span.start, piece.offset), min(span.end, piece.span().end))
  content[start - span.start..end - span.start].copy_from(
    piece.bytes[start - piece.offset..end - piece.offset]
  )
}

// The first of the relays' copies that has the sum.
fn matching_copy(
  heard: [Piece],
  covering: [Size],
  span: Span,
  latest: [u8],
  relays: [Text],
  sum: u32,
) -> List<u8>? {
  proved require is_covering(covering, heard, span.start, span.end)
  proved require latest.size == span.size() and are_latest(heard, span.start, latest)
  claim if result is some(found) {
    found.size == span.size()
      and crc.crc32_of(0, found) == sum
      and any relay in relays { are_in_copy(heard, relay, span.start, found) }
  } else {
    every relay in relays { has_no_match(heard, relay, span, sum) }
  }

  for relay in relays {
    content = relay_copy(heard, covering, span, latest, relay)
    if crc.crc32(0, content) == sum { return content }
    proof has_one_copy(heard, relay, span.start, content)
  }

  none
}

spec fn has_no_match(heard: [Piece], relay: Str, span: Span, sum: u32) -> Bool {
  every bytes: List<u8> {
    if bytes.size == span.size() and are_in_copy(heard, relay, span.start, bytes) {
      crc.crc32_of(0, bytes) != sum
    }
  }
}

proof fn has_one_copy(heard: [Piece], relay: Str, start: Int, bytes: [u8]) {
  require are_in_copy(heard, relay, start, bytes)
  claim every other: List<u8> {
    if other.size == bytes.size and are_in_copy(heard, relay, start, other) { other == bytes }
  }
}

fn relay_copy(heard: [Piece], covering: [Size], span: Span, latest: [u8], relay: Str) -> List<u8> {
  proved require is_covering(covering, heard, span.start, span.end)
  proved require latest.size == span.size() and are_latest(heard, span.start, latest)
  claim result.size == span.size() and are_in_copy(heard, relay, span.start, result)

  var content = copy latest
  for done, index in covering {
    invariant every at in span.start..span.end {
      (content[at - span.start] == latest[at - span.start] and every i in 0..done {
        not (heard[covering[i]].relay == relay and heard[covering[i]].has(at))
      })
        or any i in 0..done {
          heard[covering[i]].relay == relay
            and heard[covering[i]].gives(at, content[at - span.start])
            and every j in i + 1..done {
              not (heard[covering[j]].relay == relay and heard[covering[j]].has(at))
            }
        }
    }

    if heard[index].relay == relay { lay_over(edit content, span, heard[index]) }
  }

  content
}

// The lowest choice of the values heard that has the sum, unless there are too many to try.
fn matching_choice(
  heard: [Piece],
  covering: [Size],
  span: Span,
  latest: [u8],
  sum: u32,
) -> List<u8>? {
  proved require is_covering(covering, heard, span.start, span.end)
  proved require latest.size == span.size() and are_latest(heard, span.start, latest)
  claim if result is some(found) {
    choice_count(heard, span.start, span.end) <= 256
      and found.size == span.size()
      and were_given(heard, span.start, found)
      and crc.crc32_of(0, found) == sum
  } else {
    choice_count(heard, span.start, span.end) > 256 or every bytes: List<u8> {
      if bytes.size == span.size() and were_given(heard, span.start, bytes) {
        crc.crc32_of(0, bytes) != sum
      }
    }
  }

  disputes = try few_disputes(heard, covering, span, latest)
  var content = copy latest
  if choose(edit content, disputes, sum) { content } else { none }
}

// A byte's position in its block, and each value that was heard for it, the lowest first.
data Dispute { position: Size, values: List<u8> }

// The bytes have one of its values for each dispute, and are like `base` elsewhere.
spec fn is_choice(bytes: [u8], base: [u8], disputes: [Dispute]) -> Bool {
  bytes.size == base.size
    and (every dispute in disputes {
      dispute.position < bytes.size and dispute.values.has(bytes[dispute.position])
    })
    and agree_elsewhere(bytes, base, disputes)
}

spec fn agree_elsewhere(a: [u8], b: [u8], disputes: [Dispute]) -> Bool {
  a.size == b.size and every position in 0..a.size {
    a[position] == b[position] or any dispute in disputes { dispute.position == position }
  }
}

spec fn are_in_order(disputes: [Dispute]) -> Bool {
  every j in 0..disputes.size {
    every i in 0..j { disputes[i].position < disputes[j].position }
  }
}

// The block's disputes, unless they have too many combinations.
fn few_disputes(heard: [Piece], covering: [Size], span: Span, latest: [u8]) -> List<Dispute>? {
  proved require is_covering(covering, heard, span.start, span.end)
  proved require latest.size == span.size() and are_latest(heard, span.start, latest)
  claim (result is not none) == (choice_count(heard, span.start, span.end) <= 256)
  claim if result is some(disputes) {
    are_in_order(disputes) and every bytes: List<u8> {
      is_choice(bytes, latest, disputes)
        == (bytes.size == span.size() and were_given(heard, span.start, bytes))
    }
  }

  differs = differences(heard, covering, span, latest)
  var disputes = List<Dispute>(), combinations = 1
  for position in 0..span.size() {
    invariant combinations == choice_count(heard, span.start, span.start + position)
      and combinations <= 256
    invariant every dispute in disputes {
      dispute.position < position and every value: u8 {
        dispute.values.has(value) == was_given(heard, span.start + dispute.position, value)
      }
    }

    invariant every done in 0..position {
      if differs[done] {
        any dispute in disputes { dispute.position == done }
      }
    }

    if not differs[position] {
      proof counts_values(heard, span.start + position, [latest[position]])
      continue
    }

    values = values_of(heard, covering, span, span.start + position)
    proof counts_values(heard, span.start + position, values)
    combinations *= values.size
    if combinations > max_choices {
      proof choices_only_grow(heard, span.start, span.start + position + 1, span.end)
      return none
    }

    disputes.push(Dispute { position, values })
  }

  disputes
}

proof fn counts_values(heard: [Piece], at: Int, values: [u8]) {
  require values.all_distinct(value => value)
  require every value: u8 { values.has(value) == was_given(heard, at, value) }
  claim value_count(heard, at) == values.size

  counts_members(values)
}

proof fn counts_members(values: [u8]) {
  require values.all_distinct(value => value)
  claim range_list(0, 256).count(value => values.has(u8.wrap(value))) == values.size

  if values.last() is some(last) {
    others = values[..values.size - 1]
    counts_members(others)
    count_differs_at(
      range_list(0, 256),
      last,
      value => values.has(u8.wrap(value)),
      value => others.has(u8.wrap(value)),
    )
  }
}

proof fn choices_only_grow(heard: [Piece], start: Int, middle: Int, end: Int) {
  require start <= middle <= end, every at in middle..end { was_heard(heard, at) }
  claim choice_count(heard, start, middle) <= choice_count(heard, start, end)

  if middle < end {
    choices_only_grow(heard, start, middle, end - 1)
    prove every value: u8 {
      if was_given(heard, end - 1, value) { value_count(heard, end - 1) >= 1 }
    } by {
      prove range_list(0, 256)[Int(value)] == value
    }

    prove every piece in heard {
      if piece.has(end - 1) {
        was_given(heard, end - 1, piece.bytes[end - 1 - piece.offset])
      }
    }
  }
}

// For each of the span's bytes, whether any value but the latest was heard.
fn differences(heard: [Piece], covering: [Size], span: Span, latest: [u8]) -> List<Bool> {
  proved require is_covering(covering, heard, span.start, span.end)
  require latest.size == span.size()
  claim result.size == span.size()
  claim every at in span.start..span.end {
    result[at - span.start] or every value: u8 {
      if was_given(heard, at, value) { value == latest[at - span.start] }
    }
  }

  var differs = List.filled(span.size(), false)
  for done, index in covering {
    invariant every i in 0..done {
      is_marked(differs, heard[covering[i]], span, latest, span.end)
    }

    piece = heard[index]
    for at in max(span.start, piece.offset)..min(span.end, piece.span().end) {
      if piece.bytes[at - piece.offset] != latest[at - span.start] {
        differs[at - span.start] = true
      }
    }
  }

  differs
}

// Before `end`, each byte of the span where the piece isn't like the latest is marked.
spec fn is_marked(differs: [Bool], piece: Piece, span: Span, latest: [u8], end: Int) -> Bool {
  differs.size == span.size() and latest.size == span.size() and every at in span.start..span.end {
    if at < end and piece.has(at) {
      differs[at - span.start] or piece.gives(at, latest[at - span.start])
    }
  }
}

fn values_of(heard: [Piece], covering: [Size], span: Span, at: Size) -> List<u8> {
  proved require is_covering(covering, heard, span.start, span.end), span.has(at)
  claim result.all_distinct(value => value)
  claim every value: u8 { result.has(value) == was_given(heard, at, value) }

  var values = List<u8>()
  for done, index in covering {
    invariant every value in values { was_given(heard, at, value) }
    invariant every i in 0..done {
      every value: u8 {
        if heard[covering[i]].gives(at, value) { values.has(value) }
      }
    }

    piece = heard[index]
    if piece.bytes.get(at - piece.offset) is some(value) { values.push_unique(value) }
  }

  values.sort()
  values
}

// Tries each choice of the disputes' values in `content`, and stops at the first with this sum.
fn choose(edit content: [u8], disputes: [Dispute], sum: u32) -> Bool {
  proved require are_in_order(disputes)
  claim agree_elsewhere(content, old content, disputes)
  claim if result {
    is_choice(content, old content, disputes) and crc.crc32_of(0, content) == sum
  } else {
    every bytes: List<u8> {
      if is_choice(bytes, old content, disputes) { crc.crc32_of(0, bytes) != sum }
    }
  }

  first = disputes.first() else return crc.crc32(0, content) == sum
  for done, value in first.values {
    invariant agree_elsewhere(content, old content, disputes)
    invariant every bytes: List<u8> {
      if is_choice(bytes, old content, disputes)
          and first.values[..done].has(bytes[first.position]) {
        crc.crc32_of(0, bytes) != sum
      }
    }

    content[first.position] = value

    if choose(edit content, disputes[1..], sum) { return true }
  }

  false
}

fn is_heard_thrice(heard: [Piece], covering: [Size], span: Span) -> Bool {
  proved require is_covering(covering, heard, span.start, span.end)
  claim result == every at in span.start..span.end { hearings(heard, at) >= 3 }

  var counts = List.filled(span.size(), 0)
  for done, index in covering {
    invariant every at in span.start..span.end {
      counts[at - span.start] == hearings_among(heard, covering[..done], at)
    }

    piece = heard[index]
    for at in max(span.start, piece.offset)..min(span.end, piece.span().end) {
      counts[at - span.start] += piece.times
    }
  }

  counts.all(count => count >= 3)
}
