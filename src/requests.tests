import random
import ./identity { Id }
import ./model { Model }
import ./pieces { Piece }
import ./samples { bulletin_of, hear, noisy_record, piece_of, sums_of }
import ./sums
import ./verifying

fn request_after(heard: [(Size, Str)], max_ranges: MaxRanges) -> Text {
  spans.format(ranges_for(bulletin_of("gale warning", heard), max_ranges))
}

test "a request covers holes and disputes, and joins those that touch" {
  heard: List<(Size, Str)> = [(1, "ale warn"), (3, "#"), (7, "##")]
  expect request_after(heard, 3) == "0-0,3-3,7-11"
  expect request_after(heard, 2) == "0-3,7-11"
}

test "an outvoted reading is still disputed" {
  expect request_after([(0, "gale"), (0, "gale"), (0, "pale")], 2) == "0-0,4-11"
}

test "a complete bulletin is asked for its disputes first" {
  expect request_after([(0, "gale warming"), (0, "p")], 2) == "0-0"
}

test "a complete bulletin is asked for whole once its disputes are confirmed" {
  expect request_after([(0, "gale warming")], 2) == "0-11"
  expect request_after([(0, "gale warming"), (0, "p"), (0, "g")], 2) == "0-11"
}

test "a dispute of three readings is confirmed only when the latest was heard before" {
  expect request_after([(0, "gale warming"), (0, "p"), (0, "m")], 2) == "0-0"
  expect request_after([(0, "gale warming"), (0, "p"), (0, "p"), (0, "m")], 2) == "0-0"
  expect request_after([(0, "gale warming"), (0, "p"), (0, "m"), (0, "p")], 2) == "0-11"
}

test "a new mistake doesn't undo three hearings that agree" {
  heard: List<(Size, Str)> = [(0, "gale warming"), (0, "g"), (0, "g"), (0, "p")]
  expect request_after(heard, 2) == "0-11"
  expect request_after(heard[1..] + [(1, "ale warming")], 2) == "0-0"
}

test "one unconfirmed byte keeps a request to the disputes" {
  expect request_after([(0, "gale warming"), (0, "pole"), (0, "gile")], 2) == "0-1"
  expect request_after([(0, "gale warming"), (0, "p"), (0, "g"), (3, "#")], 2) == "0-0,3-3"
}

type Offset = Int where 0 <= it < 12
type Letter = u8 where 'a' <= it <= 'b'

test "with ranges to spare, a request is exactly the missing and disputed bytes" (
  heard: List<(Offset, Offset, [Letter; 12])>,
) {
  truth = "thirteen long"  // The last byte is never heard, so there's always a hole.
  var all = List<Piece>(), values = List.filled(13, Set<u8>())
  for (one_end, other_end, letters) in heard {
    (first, last) = (min(one_end, other_end), max(one_end, other_end))
    all.push(piece_of(truth, first, letters[first..last + 1].map(letter => u8(letter))))
    for at in first..=last { values[at].add(letters[at]) }
  }

  ranges = ranges_for(Bulletin.new(Id.of("wx", truth), all), 13)
  for at in 0..13 {
    expect ranges.any(range => range.start <= at < range.end) == (values[at].size != 1)
  }
}

// The bulletin is first heard with few holes or none, and then garbled, so that complete ones with
// several readings are common.
test "a request is the one that a plain model makes" {
  var rng = random.new(each(0..1000))
  truth = "abcdefghijkl"
  var heard = List<Piece>(), model = Model.new(truth)
  for at in 0..truth.size {
    if rng.below(20) > 0 { heard.push(piece_of(truth, at, [truth[at]])) }
  }

  for _ in 0..rng.below(8) {
    start = rng.below(truth.size)
    sent = truth.bytes[start..].first_items(1 + rng.below(truth.size))
    garbled = sent.map(byte => if rng.below(4) == 0 { byte + u8(1 + rng.below(3)) } else { byte })
    heard.push(Piece { ..piece_of(truth, start, garbled), times: 1 + rng.below(2) })
  }

  for piece in heard {
    for _ in 0..piece.times { model.hear(piece.offset, piece.bytes) }
  }

  bulletin = Bulletin.new(Id.of("wx", truth), heard)
  for max_ranges in 1..=6 {
    expect spans.format(ranges_for(bulletin, max_ranges)) == model.request(max_ranges)
  }
}

// Each round, `answer` makes a request and adds what's heard in reply.
fn expect_seal_within(
  rounds: Int,
  edit bulletin: Bulletin,
  truth: [u8],
  answer: fn(edit Bulletin),
) {
  for round in 0..=rounds {
    if round > 0 { answer(edit bulletin) }
    if verifying.assemble(bulletin) is some(verified) {
      expect verified.content == truth
      return
    }
  }

  panic("not sealed after {rounds} requests")
}

fn correct_pieces(truth: [u8], ranges: [Span]) -> List<Piece> {
  ranges.map(range => piece_of(truth, range.start, truth[range.start..range.end]))
}

test "however garbled the start, correct answers seal a bulletin in four rounds" {
  var rng = random.new(each(0..200))
  truth = List.filled_by(120, _ => u8(rng.below(256)))
  var heard = List<Piece>()
  for _ in 0..rng.below(20) {
    start = rng.below(truth.size)
    sent = truth[start..].first_items(1 + rng.below(80))
    noise = rng.below(4)
    garbled =
      sent.map(byte => if rng.below(10) < noise { byte ^ u8(1 + rng.below(2)) } else { byte })
    heard.push(Piece { ..piece_of(truth, start, garbled), times: 1 + rng.below(2) })
  }

  max_ranges = 1 + rng.below(6)
  var bulletin = Bulletin.new(Id.of("wx", truth), heard)
  expect_seal_within(4, edit bulletin, truth, (edit asking) => {
    asking.add(correct_pieces(truth, ranges_for(asking, max_ranges)))
  })
}

test "correct answers seal a bulletin in four rounds, though a bad relay echoes each one" {
  var rng = random.new(each(0..50))
  truth = List.filled_by(30 + rng.below(90), _ => u8(rng.below(256)))
  bad_copy = truth.map(byte => if rng.below(2) == 0 { ~byte } else { byte })
  max_ranges = 1 + rng.below(6)
  var bulletin = bulletin_of(truth, [])
  bulletin.add([piece_of(truth, 0, bad_copy[..rng.below(truth.size) + 1])])
  expect_seal_within(4, edit bulletin, truth, (edit asking) => {
    for answer in correct_pieces(truth, ranges_for(asking, max_ranges)) {
      asking.add([Piece { ..answer, relay: "GOOD" }])
      for at in answer.offset..answer.span().end {
        asking.add([piece_of(truth, at, [bad_copy[at]])])
      }
    }
  })
}

// Nobody disputes the "m", and each answer has a new mistake in one of its first four bytes.
test "a wrong byte that nobody disputes is asked for, though no answer is ever clean" {
  truth = "gale warning"
  var bulletin = bulletin_of(truth, [(0, "gale warming"), (0, "p"), (3, "#")])
  for round in 0..6 {
    for range in ranges_for(bulletin, 1) {
      var answer = copy truth.bytes[range.start..range.end]
      answer[round % 4] = u8('0' + round)
      bulletin.add([piece_of(truth, range.start, answer)])
    }
  }

  expect verifying.assemble(bulletin)?.content == truth.bytes
}

// What's heard of these ranges, in pieces of 8 bytes. One piece in 10 is lost, and one in 5 has a
// bit flipped.
fn heard_through_noise(edit rng: random.Rng, truth: [u8], ranges: [Span]) -> List<Piece> {
  var heard = List<Piece>()
  for range in ranges {
    for offset in range.start..range.end by 8 {
      var bytes = copy truth[offset..range.end].first_items(8)
      if rng.below(5) == 0 { bytes[rng.below(bytes.size)] ^= u8(1 << rng.below(8)) }
      if rng.below(10) > 0 { heard.push(piece_of(truth, offset, bytes)) }
    }
  }

  heard
}

test "a bulletin is sealed even if every answer is as noisy as the broadcast" {
  var rng = random.new(each(0..100))
  truth = List.filled_by(1 + rng.below(1000), _ => u8(rng.below(256)))
  max_ranges = 1 + rng.below(8)
  var bulletin = bulletin_of(truth, [])
  expect_seal_within(20, edit bulletin, truth, (edit asking) => {
    asking.add(heard_through_noise(edit rng, truth, ranges_for(asking, max_ranges)))
  })
}

// The bulletin has two whole blocks and one of 88 bytes, and its right sums have been heard.
fn request_with_sums(heard: [(Size, Str)], max_ranges: MaxRanges) -> Text {
  var bulletin = bulletin_of("a".repeat(600), heard)
  bulletin.add([], [sums_of("a".repeat(600))])
  spans.format(ranges_for(bulletin, max_ranges))
}

test "a request covers bad blocks, and leaves out the disputes in good ones" {
  wrong = "a".repeat(300) + "#" + "a".repeat(289)
  heard: List<(Size, Str)> = [(0, wrong), (7, "#"), (520, "#")]
  expect request_with_sums(heard, 3) == "256-511,520-520,590-599"
  expect request_with_sums(heard, 2) == "256-520,590-599"
}

test "a bulletin is asked for whole once every byte of its bad blocks was heard three times" {
  wrong = "a".repeat(300) + "#" + "a".repeat(299)
  heard: List<(Size, Str)> = [(0, wrong), (7, "#"), (256, wrong[256..512]), (256, wrong[256..511])]
  expect request_with_sums(heard, 8) == "256-511"
  expect request_with_sums(heard + [(511, "a")], 8) == "0-599"

  // The third hearing may have any value, but a dispute still has to be confirmed.
  expect request_with_sums(heard + [(511, "#")], 8) == "256-511"
  expect request_with_sums(heard[..3] + [(256, wrong[256..510]), (511, "#"), (510, "a#")], 8)
    == "0-599"
}

// Every block may get a new sum: the right one, a wrong one, or that of the `wrong` bytes.
fn hear_any_sums(edit rng: random.Rng, edit bulletin: Bulletin, truth: [u8], wrong: [u8]) {
  for first_block, right in sums.of(truth) {
    sum = [right, ~right, sums.of(wrong)[first_block]].get(rng.below(5)) else continue
    bulletin.add([], [sums.Sums { ..sums_of(truth), first_block, checksums: [sum] }])
  }
}

test "whatever sums are heard, correct answers seal a bulletin" {
  var rng = random.new(each(0..300))
  truth = List.filled_by(1 + rng.below(1000), _ => u8(rng.below(256)))
  wrong = truth.map(byte => if rng.below(100) == 0 { ~byte } else { byte })
  var bulletin = bulletin_of(truth, []), model = Model.new(truth)
  bulletin.add([piece_of(truth, 0, wrong[..1 + rng.below(truth.size)])])
  for _ in 0..rng.below(6) {
    hear(edit bulletin, noisy_record(edit rng, edit model, truth, 3))
  }

  (max_ranges, can_get_sums) = (1 + rng.below(4), rng.below(2) == 0)
  hear_any_sums(edit rng, edit bulletin, truth, wrong)
  expect_seal_within(8, edit bulletin, truth, (edit asking) => {
    asks_for_sums = can_get_sums and asking.lacks_sums()
    asking.add(correct_pieces(truth, ranges_for(asking, max_ranges, asks_for_sums)))
    if asks_for_sums { asking.add([], [sums_of(truth)]) }
    hear_any_sums(edit rng, edit asking, truth, wrong)
  })
}
