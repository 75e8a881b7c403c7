import random
import ./identity { Id }
import ./model { Judged, Model }
import ./pieces { Relay }
import ./requests
import ./samples { bulletin_of, hear, noisy_record, piece_of, sums_of }
import ./verifying

// It has two whole blocks, and one of 88 bytes.
const truth = "a".repeat(600)

fn from(relay: Relay, offset: Size, text: Str) -> Piece {
  Piece { ..piece_of(truth, offset, text), relay }
}

// The verdict on each block, once these pieces and the right sums have been heard.
fn verdicts_after(heard: [Piece]) -> Text {
  verdicts = judge(Bulletin.new(Id.of("wx", truth), heard, [sums_of(truth)]))
  words = List.filled_by(3, block => {
    verdict = verdicts.get(block) else return "none"
    :good(matching) = verdict else return "bad"
    expect matching == truth.bytes[256 * block..].first_items(256)
    "good"
  })

  words.join(" ")
}

test "a block is judged once it has no hole, whatever holes the others have" {
  expect verdicts_after([]) == "none none none"
  expect verdicts_after([from("A", 1, truth[1..])]) == "none good good"
  expect verdicts_after([from("A", 0, truth[..599]), from("A", 511, "#")]) == "good good none"
  expect verdicts_after([from("A", 0, truth[..511]), from("A", 511, "#")]) == "good bad none"
}

test "a later sum changes a verdict either way" {
  var bulletin = Bulletin.new(Id.of("wx", truth), [from("A", 0, truth)])
  expect judge(bulletin).is_empty()

  for (sum, is_right) in [(u32(0), false), (sums_of(truth).checksums[1], true), (u32(1), false)] {
    bulletin.add([], [sums.Sums { ..sums_of(truth), first_block: 1, checksums: [sum] }])
    expect judge(bulletin).keys() == [1] and is_good(judge(bulletin), 256) == is_right
  }
}

test "a choice of values is tried in a block with 256 combinations, and not with more" {
  var heard: List<Piece> = [from("A", 0, truth), from("A", 252, "########")]
  expect verdicts_after(heard) == "good good good"

  heard.extend([from("A", 0, "####"), from("A", 300, "#####")])
  expect verdicts_after(heard) == "good bad good"

  heard.push(from("A", 0, "?"))
  expect verdicts_after(heard) == "bad bad good"
}

test "one byte may have all 256 values" {
  var heard: List<Piece> = [from("A", 0, truth)]
  for value in 0..256 {
    heard.push(Piece { ..heard[0], offset: 599, bytes: [u8(value)] })
  }

  expect verdicts_after(heard) == "good good good"
}

test "the copies of the last 16 relays are tried, even in a block that they didn't all send" {
  var heard: List<Piece> = [from("GOOD", 0, truth[..256]), from("BAD", 0, "#".repeat(9))]
  for index in 0..14 { heard.push(from("FAR{index}", 599, "a")) }
  expect verdicts_after(heard) == "good none none"

  heard.push(from("ONE-MORE", 599, "a"))
  expect verdicts_after(heard) == "bad none none"
}

test "a bulletin that's said to be huge takes no memory for its blocks" {
  id = Id { name: "huge", size: 1 << 56, checksum: 0 }
  last = Piece { relay: "A", id, offset: id.size - 256, bytes: List.filled(256, u8(0)) }
  line = sums.Sums { relay: "A", id, first_block: (1 << 48) - 2, checksums: [1, 2] }
  bulletin = Bulletin.new(id, [last], [line])
  expect bad_spans(bulletin, judge(bulletin)) == [last.span()]
}

fn expect_to_match(bulletin: Bulletin, model: Model) {
  verdicts = judge(bulletin)
  for block, expected in model.verdicts() {
    found: Judged = match verdicts.get(block) {
      none => :unjudged
      some(:good(matching)) => :good(matching)
      some(:bad(_)) => :bad
    }

    expect found == expected
  }

  expect spans.format(requests.ranges_for(bulletin, 3)) == model.request(3)
}

test "verdicts, requests and seals are a plain model's, before and after cleaning" {
  var rng = random.new(each(0..300))
  content = List.filled_by(250 + rng.below(600), _ => u8(rng.below(256)))
  var bulletin = bulletin_of(content, []), model = Model.new(content)
  relay_count = [1, 3, 60][rng.below(3)]
  for _ in 0..3 {
    for _ in 0..rng.below(14) {
      record = noisy_record(edit rng, edit model, content, relay_count)
      hear(edit bulletin, record)
    }

    expect_to_match(bulletin, model)
    sealed = verifying.assemble(bulletin)?.content
    if model.is_mended_by_sums() { expect sealed == content }
    if verifying.assemble(Bulletin.new(bulletin.id, bulletin.pieces)) is some(without_sums) {
      expect sealed == without_sums.content
    }

    bulletin =
      Bulletin.new(bulletin.id, bulletin.distinct_pieces(), sums.still_needed(bulletin.sums))
    expect_to_match(bulletin, model)
  }
}
