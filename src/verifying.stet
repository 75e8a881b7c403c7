// Decides whether a bulletin may be sealed, and with what content.
import crc
import ./blocks { Verdict }
import ./bulletins { Bulletin, is_copy_of, is_latest, is_recent, max_relays, was_heard }
import ./combinations
import ./coverings
import ./identity { Id }
import ./sections { Section }
import ./spans
import ./sums { block_size }

// Each of the two searches tries this many. A wrong combination matches a CRC-32 once in 2^32
// tries, so together they accept a wrong one about once in a million times that they run out.
pub const max_combinations = 2048

// Only this module can make one, and nothing else can be sealed.
pub type Verified { pub readonly id: Id, pub readonly content: List<u8> }
  claim @content.size == @id.size and crc.crc32_of(0, @content) == @id.checksum

pub fn verify(id: Id, take content: List<u8>) -> Verified? {
  claim (result is not none)
    == ((old content).size == id.size and crc.crc32_of(0, old content) == id.checksum)
  claim if result is some(verified) { verified.id == id and verified.content == old content }

  if content.size != id.size or crc.crc32(0, content) != id.checksum { return none }
  Verified { id, content }
}

// The content has each good block's matching bytes, and the latest bytes elsewhere.
spec fn is_mended(bulletin: Bulletin, verdicts: Map<Size, Verdict>, content: [u8]) -> Bool {
  every at in 0..bulletin.id.size {
    if verdicts.get(at / block_size) is some(:good(matching)) {
      matching.get(at % block_size) == content.get(at)
    } else {
      content.get(at) is some(value) and is_latest(bulletin.pieces, at, value)
    }
  }
}

spec fn has_right_copy(bulletin: Bulletin, relay: Str) -> Bool {
  any truth: List<u8> {
    is_copy_of(bulletin.pieces, relay, truth) and bulletin.id.matches(truth)
  }
}

// Puts the pieces together, if they cover the bulletin and some combination of them verifies.
pub fn assemble(bulletin: Bulletin) -> Verified? {
  claim if result is some(verified) { verified.id == bulletin.id }
  claim if result is not none {
    every at in 0..bulletin.id.size { was_heard(bulletin.pieces, at) }
  }

  // If the last that was heard of each byte is right, nothing heard before can stop the seal.
  claim every truth: List<u8> {
    if bulletin.id.matches(truth)
        and every at in 0..truth.size { is_latest(bulletin.pieces, at, truth[at]) } {
      result is some(verified) and verified.content == truth
    }
  }

  // If a recent relay's copy is right, nothing that the others sent can stop the seal.
  claim every relay: Text {
    every truth: List<u8> {
      if is_recent(bulletin.pieces, relay, 16)
          and is_copy_of(bulletin.pieces, relay, truth)
          and bulletin.id.matches(truth) {
        result is not none
      }
    }
  }

  // With no holes, it's sealed if the good blocks' matching bytes are right, and the latest
  // elsewhere.
  claim every truth: List<u8> {
    if bulletin.holes.is_empty()
        and bulletin.id.matches(truth)
        and is_mended(bulletin, blocks.judge(bulletin), truth) {
      result is not none
    }
  }

  claim combinations.search.calls.size <= 2
  claim before combinations.search(_, _, _, limit) { limit <= 2048 }
  claim verify_copy.calls.size <= 16

  prove if bulletin.holes.size > 0 { spans.covers(bulletin.holes, bulletin.holes[0].start) }
  if not bulletin.holes.is_empty() { return none }

  // A correct answer to a repeat request wins here, however often the wrong bytes were heard.
  all = coverings.all_of(bulletin.pieces)
  latest = coverings.latest_bytes(bulletin.pieces, all, bulletin.span())
  if verify(bulletin.id, latest) is some(verified) { return verified }

  lined_up = sections.of(bulletin.pieces)
  content = search_by_section(bulletin.id, lined_up) else search_by_byte(bulletin.id, lined_up)
  if take content is some(found) {
    return verify(bulletin.id, found) else panic("the search only returns content that matches")
  }

  // These get past a relay whose copy has more errors than a search can mend.
  relays = bulletin.recent_relays(max_relays)
  for done, relay in relays {
    invariant every i in 0..done { not has_right_copy(bulletin, relays[i]) }

    if take verify_copy(bulletin, all, latest, relay) is some(verified) { return verified }
  }

  // This comes last, so that no sum changes what would be sealed without it.
  verdicts = blocks.judge(bulletin)
  if verdicts.is_empty() { return none }
  verify(bulletin.id, with_good_blocks(bulletin.id, verdicts, latest))
}

// Lays each good block's matching bytes over the latest bytes.
fn with_good_blocks(id: Id, verdicts: Map<Size, Verdict>, take latest: List<u8>) -> List<u8> {
  require latest.size == id.size
  claim result.size == id.size
  claim every at in 0..id.size {
    if verdicts.get(at / block_size) is some(:good(matching)) {
      result[at] == matching.get(at % block_size)
    } else {
      result[at] == (old latest)[at]
    }
  }

  for block, verdict in verdicts {
    invariant every at in 0..id.size {
      if not _rest.has(at / block_size) and verdicts.get(at / block_size) is some(:good(matching)) {
        latest[at] == matching.get(at % block_size)
      } else {
        latest[at] == (old latest)[at]
      }
    }

    :good(matching) = verdict else continue
    span = sums.block_span(id, block)
    latest[span.start..span.end].copy_from(matching)
  }

  latest
}

// The relay's copy of the whole bulletin, if that verifies.
fn verify_copy(bulletin: Bulletin, all: [Size], latest: [u8], relay: Str) -> Verified? {
  proved require coverings.is_covering(all, bulletin.pieces, 0, bulletin.id.size)
  proved require latest.size == bulletin.id.size
    and coverings.are_latest(bulletin.pieces, 0, latest)
  claim if result is some(verified) {
    verified.id == bulletin.id
  } else {
    not has_right_copy(bulletin, relay)
  }

  claim coverings.relay_copy.calls.size <= 1

  its_copy = coverings.relay_copy(bulletin.pieces, all, bulletin.span(), latest, relay)
  verify(bulletin.id, its_copy)
}

// Takes each overlap whole from one piece or another, which gets past a piece with many errors.
fn search_by_section(id: Id, lined_up: [Section]) -> List<u8>? {
  var disputes = lined_up.filter(section => section.is_disputed())
  keep_closest(edit disputes)
  combinations.search(id, favorites(lined_up), disputes, max_combinations)
}

// Chooses each byte by itself, which gets past an overlap in which every piece has an error.
fn search_by_byte(id: Id, lined_up: [Section]) -> List<u8>? {
  var content = favorites(lined_up), disputes = List<Section>()
  for section in lined_up {
    for offset in section.disputed_offsets() {
      dispute = section.byte_at(offset)
      content[offset] = dispute.favorite().bytes[0]
      disputes.push(dispute)
      if disputes.size == 2 * max_combinations { keep_closest(edit disputes) }
    }
  }

  keep_closest(edit disputes)
  combinations.search(id, content, disputes, max_combinations)
}

// Puts the closest votes first, and drops the disputes that a search couldn't get as far as.
fn keep_closest(edit disputes: List<Section>) {
  disputes.sort_by(dispute => dispute.lead_over(1))
  disputes.truncate(max_combinations)
}

fn favorites(lined_up: [Section]) -> List<u8> {
  var content = List<u8>()
  for section in lined_up { content.extend(section.favorite().bytes) }
  content
}
