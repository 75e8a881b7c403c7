// Judges each block that has a sum and no missing byte, by what was heard of it.
import crc
import ./bulletins { Bulletin, hearings, is_recent, keeps_order, max_relays, was_heard }
import ./choices
import ./coverings
import ./pieces { Piece }
import ./spans { Span, covers }
import ./sums { block_size, has_sum, is_latest_sum }

// A bad block says whether every one of its bytes has been heard three times.
pub type Verdict = good(matching: List<u8>) | bad(is_heard_thrice: Bool)

// The bytes are one of the versions of the span that are compared with its sum.
spec fn is_version(heard: [Piece], span: Span, bytes: [u8]) -> Bool {
  bytes.size == span.size()
    and (coverings.are_latest(heard, span.start, bytes)
      or (any relay: Text {
        is_recent(heard, relay, 16) and coverings.are_in_copy(heard, relay, span.start, bytes)
      })
      or (choices.choice_count(heard, span.start, span.end) <= 256
        and choices.were_given(heard, span.start, bytes)))
}

// The rule for a block that has a sum.
spec fn is_verdict_on(heard: [Piece], span: Span, sum: u32, verdict: Verdict?) -> Bool {
  match verdict {
    none => not coverings.is_whole(heard, span)
    some(:good(matching)) => {
      coverings.is_whole(heard, span)
        and is_version(heard, span, matching)
        and crc.crc32_of(0, matching) == sum
    }
    some(:bad(is_thrice)) => {
      coverings.is_whole(heard, span)
        and (every bytes: List<u8> {
          if is_version(heard, span, bytes) { crc.crc32_of(0, bytes) != sum }
        })
        and is_thrice == every at in span.start..span.end { hearings(heard, at) >= 3 }
    }
  }
}

// Each verdict follows the rule, for some sum.
pub spec fn are_verdicts_on(bulletin: Bulletin, verdicts: Map<Size, Verdict>) -> Bool {
  every block, verdict in verdicts {
    block < sums.block_count(bulletin.id) and any sum: u32 {
      is_verdict_on(bulletin.pieces, sums.block_span(bulletin.id, block), sum, verdict)
    }
  }
}

// The verdicts are by the blocks' numbers.
pub fn judge(bulletin: Bulletin) -> Map<Size, Verdict> {
  claim every block, _ in result {
    block < sums.block_count(bulletin.id) and has_sum(bulletin.sums, block)
  }

  claim every at in 0..bulletin.id.size {
    if result.has(at / block_size) { was_heard(bulletin.pieces, at) }
  }

  claim are_verdicts_on(bulletin, result)
  claim every block in 0..sums.block_count(bulletin.id) {
    every sum: u32 {
      if is_latest_sum(bulletin.sums, block, sum) {
        is_verdict_on(bulletin.pieces, sums.block_span(bulletin.id, block), sum, result.get(block))
      }
    }
  }

  var verdicts = Map<Size, Verdict>()
  if bulletin.sums.is_empty() { return verdicts }

  relays = bulletin.recent_relays(max_relays)
  by_block = coverings.pieces_by_block(bulletin.pieces)
  latest_sums = sums.latest(bulletin.sums)
  for block, sum in latest_sums {
    invariant every done, _ in verdicts { latest_sums.has(done) and not _rest.has(done) }
    invariant every done, its_sum in latest_sums {
      done < sums.block_count(bulletin.id)
        and (_rest.has(done)
          or is_verdict_on(
            bulletin.pieces,
            sums.block_span(bulletin.id, done),
            its_sum,
            verdicts.get(done),
          ))
    }

    span = sums.block_span(bulletin.id, block)
    covering = by_block.get(block) else {
      prove not was_heard(bulletin.pieces, span.start)
      continue
    }

    if verdict_on(bulletin.pieces, covering, span, relays, sum) is some(verdict) {
      verdicts[block] = verdict
    }
  }

  verdicts
}

// Cleaning keeps each block's latest sum, and `distinct_pieces` keeps the order both ways, so it
// changes no verdict.
pub proof fn cleaning_keeps_verdicts(
  heard: [Piece],
  kept: [Piece],
  span: Span,
  sum: u32,
  before: Verdict?,
  after: Verdict?,
) {
  require keeps_order(heard, kept), keeps_order(kept, heard)
  require is_verdict_on(heard, span, sum, before), is_verdict_on(kept, span, sum, after)
  claim (before is none) == (after is none)
  claim (before is some(:good(_))) == (after is some(:good(_)))

  order_keeps_versions(heard, kept, span)
  order_keeps_versions(kept, heard, span)
}

proof fn order_keeps_versions(heard: [Piece], kept: [Piece], span: Span) {
  require keeps_order(heard, kept), keeps_order(kept, heard)
  claim if coverings.is_whole(heard, span) { coverings.is_whole(kept, span) }
  claim every bytes: List<u8> {
    if is_version(heard, span, bytes) { is_version(kept, span, bytes) }
  }

  bulletins.order_keeps_copies(heard, kept)

  choices.same_values_count_alike(heard, kept, span.start, span.end)
  prove every relay: Text {
    every bytes: List<u8> {
      if coverings.are_in_copy(heard, relay, span.start, bytes) {
        coverings.are_in_copy(kept, relay, span.start, bytes)
      }
    }
  }
}

// Whether the byte is in a good block.
pub fn is_good(verdicts: Map<Size, Verdict>, at: Int) -> Bool {
  Size.of(at) is some(offset) and verdicts.get(offset / block_size) is some(:good(_))
}

pub spec fn is_bad(verdicts: Map<Size, Verdict>, at: Int) -> Bool {
  Size.of(at) is some(offset) and verdicts.get(offset / block_size) is some(:bad(_))
}

// Whether every byte of every bad block has been heard three times.
pub fn are_bad_ones_heard_thrice(verdicts: Map<Size, Verdict>) -> Bool {
  claim every bulletin: Bulletin {
    if are_verdicts_on(bulletin, verdicts) {
      result == every at in 0..bulletin.id.size {
        if is_bad(verdicts, at) { hearings(bulletin.pieces, at) >= 3 }
      }
    }
  }

  verdicts.all((_, verdict) => verdict is not :bad(false))
}

// The bytes of the bad blocks, in order, with neighbors joined.
pub fn bad_spans(bulletin: Bulletin, verdicts: Map<Size, Verdict>) -> List<Span> {
  claim spans.are_apart(result)
  claim every at: Int {
    covers(result, at) == (at < bulletin.id.size and is_bad(verdicts, at))
  }

  var bad = List<Span>()
  for block, verdict in verdicts {
    invariant every at: Int {
      covers(bad, at)
        == (at < bulletin.id.size and is_bad(verdicts, at) and not _rest.has(at / block_size))
    }

    if verdict is :bad(_) { bad.push(sums.block_span(bulletin.id, block)) }
  }

  spans.joined(bulletin.span(), bad)
}

// There's no verdict on a block with a hole.
fn verdict_on(heard: [Piece], covering: [Size], span: Span, relays: [Text], sum: u32) -> Verdict? {
  proved require coverings.is_covering(covering, heard, span.start, span.end)
  proved require every relay: Text { relays.has(relay) == is_recent(heard, relay, 16) }
  claim is_verdict_on(heard, span, sum, result)

  if coverings.has_hole(heard, covering, span) { return none }

  latest = coverings.latest_bytes(heard, covering, span)
  if crc.crc32(0, latest) == sum { return :good(latest) }
  if take coverings.matching_copy(heard, covering, span, latest, relays, sum) is some(found) {
    return :good(found)
  }

  if take choices.matching_choice(heard, covering, span, latest, sum) is some(found) {
    return :good(found)
  }

  :bad(coverings.is_heard_thrice(heard, covering, span))
}
