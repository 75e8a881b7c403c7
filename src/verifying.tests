import random
import ./model { Hearing }
import ./pieces { Piece }
import ./samples { bulletin_of, piece_of, sums_of }

fn is_recovered(truth: Str, heard: [(Size, Str)]) -> Bool {
  verified = assemble(bulletin_of(truth, heard)) else return false
  expect verified.content == truth.bytes
  true
}

test "overlapping pieces that agree are put together" {
  expect is_recovered("gale warning", [(5, "warning"), (0, "gale war")])
}

test "a hole stops the seal, even where zeros would match the checksum" {
  expect not is_recovered("ab\0cd", [(0, "ab"), (3, "cd")])
}

test "a wrong byte that nobody disputes stops the seal" {
  expect not is_recovered("gale warning", [(0, "gale"), (4, " warming")])
}

test "each of two pieces mends the other's errors, even next to its own" {
  expect is_recovered("gale warning", [(0, "gale #arn"), (3, "e w#r#ing")])
}

test "a piece that's wrong throughout is outweighed by the checksum" {
  truth = "abcdefgh".repeat(20)
  expect is_recovered(truth, [(0, truth[..90]), (80, truth[80..]), (10, "#".repeat(140))])
}

test "three noisy copies are mended by a vote on each byte" {
  expect is_recovered("abc".repeat(50), [
    (0, "#bc".repeat(50)),
    (0, "a#c".repeat(50)),
    (0, "ab#".repeat(50)),
  ])
}

test "11 tied bytes are always within the bound, and 12 may not be" {
  expect is_recovered("a".repeat(12), [(0, "a".repeat(11) + "#"), (0, "#".repeat(10) + "aa")])

  // The truth would be the 4,095th combination.
  expect not is_recovered("a".repeat(12), [(0, "#" + "a".repeat(11)), (0, "a" + "#".repeat(11))])
}

test "the last of 2,048 combinations is tried" {
  var heard = List<(Size, Str)>()
  for at in 0..11 { heard.extend([(at, "a"), (at, "#")]) }
  expect is_recovered("a".repeat(11), heard)
}

test "the latest pieces win against any number of older ones" {
  truth = "a".repeat(40)
  wrong = "#".repeat(40)
  var heard: List<(Size, Str)> = [(0, wrong), (0, wrong), (0, wrong)]
  for at in 0..40 { heard.push((at, "a")) }
  expect is_recovered(truth, heard)
}

test "a tie is found behind more settled disputes than a search can hold" {
  truth = "a".repeat(5000) + "bc"
  heard: List<(Size, Str)> = [
    (0, truth[..5000]),
    (0, truth[..5000]),
    (0, "#".repeat(5000)),
    (5000, "b#"),
    (5000, "#c"),
  ]
  expect is_recovered(truth, heard)
}

// Six bytes of three values have 729 combinations, so the search has to be complete.
type Letter = u8 where 'a' <= it <= 'c'
type Offset = Int where 0 <= it < 6

test "a small bulletin is sealed just when each of its bytes was heard right at least once" (
  truth: [Letter; 6],
  heard: List<(Offset, Offset, [Letter; 6])>,
) {
  content = truth.map(letter => u8(letter))
  var all = List<Piece>(), is_right = [false; 6]
  for (one_end, other_end, letters) in heard {
    (first, last) = (min(one_end, other_end), max(one_end, other_end))
    all.push(piece_of(content, first, letters[first..last + 1].map(letter => u8(letter))))
    for at in first..=last {
      if letters[at] == truth[at] { is_right[at] = true }
    }
  }

  verified = assemble(Bulletin.new(Id.of("wx", content), all))
  expect (verified is not none) == is_right.all(right => right)
  if verified is some(found) { expect found.content == content }
}

// Up to 20 relays send pieces in any order. Each sends only the truth, only wrong bytes, or both.
// The wrong bytes are too many for the searches, so it's mostly a relay's copy or nothing.
test "a bulletin is sealed if a recent relay's copy is right, whether or not it was cleaned" {
  var rng = random.new(each(0..300))
  truth = List.filled_by(40, _ => u8(rng.below(256)))
  honesty = List.filled_by(1 + rng.below(20), _ => rng.below(3))
  var all = List<Piece>(), heard = List<Hearing>()
  for _ in 0..rng.below(80) {
    sender = rng.below(honesty.size)
    offset = 5 * rng.below(8)
    is_right = rng.below(2) < honesty[sender]
    bytes = truth[offset..].first_items(5 + 5 * rng.below(8)).map(byte => {
      if is_right { byte } else { byte ^ u8(1 + sender % 2) }
    })

    all.push(Piece { ..piece_of(truth, offset, bytes), relay: "R{sender}" })
    for at, value in bytes {
      heard.push(Hearing { relay: "R{sender}", at: offset + at, value })
    }
  }

  bulletin = Bulletin.new(Id.of("wx", truth), all)
  content = assemble(bulletin)?.content
  if model.relay_copies(truth.size, heard).has(truth) { expect content == truth }
  expect assemble(Bulletin.new(bulletin.id, bulletin.distinct_pieces()))?.content == content
}

// The bulletin after GOOD sent it whole, and then each of these relays sent every byte wrong.
fn after_bad_copies(relays: [Text]) -> Bulletin {
  truth = "gale warning"
  var heard: List<Piece> = [Piece { ..piece_of(truth, 0, truth), relay: "GOOD" }]
  for relay in relays {
    for at in 0..truth.size { heard.push(Piece { ..piece_of(truth, at, "#"), relay }) }
  }

  Bulletin.new(Id.of("wx", truth), heard)
}

test "the copies of the last 16 relays are tried, however often each was heard" {
  others = List.filled_by(16, index => "BAD{index}")
  expect assemble(after_bad_copies(others[..15] + others[..15])) is not none

  var bulletin = after_bad_copies(others)
  expect assemble(bulletin) is none

  bulletin.add([Piece { ..piece_of("gale warning", 0, "g"), relay: "GOOD" }])
  expect assemble(bulletin) is not none
}

test "a relay's copy has its latest bytes, so a bad station that shares its call spoils it" {
  expect assemble(after_bad_copies(["GOOD"])) is none
}

test "a relay's copy doesn't win over the votes, even if it has the checksum" {
  truth = "gale warning"
  var bulletin = bulletin_of(truth, [(0, truth), (0, truth)])
  bulletin.add([
    Piece { ..piece_of(truth, 0, "pale aagujfd"), relay: "FORGER" },
    Piece { ..piece_of(truth, 0, "#"), relay: "NOISY" },
  ])
  expect assemble(bulletin)?.content == truth.bytes
}

// Each of the first two blocks has eight tied bytes, which together are too many for the searches.
fn with_sixteen_ties(truth: Str) -> Bulletin {
  var heard: List<(Size, Str)> = [(0, truth)]
  for at in 0..16 { heard.push((32 * at, "#")) }
  bulletin_of(truth, heard)
}

test "the good blocks' matching bytes are tried, with the latest bytes elsewhere" {
  truth = "a".repeat(600)
  var bulletin = with_sixteen_ties(truth)
  expect assemble(bulletin) is none

  right = sums_of(truth)
  last_sum: List<u32> = each([], [0])
  bulletin.add([], [sums.Sums { ..right, checksums: right.checksums[..2] + last_sum }])
  expect assemble(bulletin)?.content == truth.bytes
}

test "good blocks don't seal a bulletin whose own checksum fails" {
  var bulletin = bulletin_of("gale warning", [(0, "gale warming")])
  bulletin.add([], [sums.Sums { ..sums_of("gale warming"), id: bulletin.id }])
  expect blocks.is_good(blocks.judge(bulletin), 0) and assemble(bulletin) is none
}

test "sums don't change what the searches seal, even if other bytes have the checksum" {
  truth = "gale warning"
  var bulletin = bulletin_of(truth, [(0, truth), (0, truth)])
  bulletin.add(
    [
      Piece { ..piece_of(truth, 0, "pale aagujfd"), relay: "FORGER" },
      Piece { ..piece_of(truth, 0, "#"), relay: "NOISY" },
    ],
    [sums_of(truth)],
  )
  expect assemble(bulletin)?.content == truth.bytes
}
