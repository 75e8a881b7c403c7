// Pieces for the tests of every module.
import random
import ./bulletins { Bulletin }
import ./identity { Id }
import ./model { Model }
import ./pieces { Piece }
import ./records { Record }
import ./sums { Sums }

// A piece of the bulletin whose true content is `truth`. The bytes needn't agree with it.
pub fn piece_of(truth: [u8], offset: Size, bytes: [u8]) -> Piece {
  Piece { relay: "RELAY", id: Id.of("wx", truth), offset, bytes }
}

pub fn record_of(truth: [u8], offset: Size, bytes: [u8]) -> Record {
  :piece(piece_of(truth, offset, bytes))
}

// The right sums of all of its blocks.
pub fn sums_of(truth: [u8]) -> Sums {
  Sums { relay: "SUMMER", id: Id.of("wx", truth), first_block: 0, checksums: sums.of(truth) }
}

// The bulletin after these texts were heard, each at its offset.
pub fn bulletin_of(truth: [u8], heard: [(Size, Str)]) -> Bulletin {
  Bulletin.new(Id.of("wx", truth), heard.map(((offset, text)) => piece_of(truth, offset, text)))
}

// Makes up a piece or a line of sums from one of several relays, and tells the model. The wrong
// bytes come at a few places, so that they're often heard twice, and a wrong sum may match them.
pub fn noisy_record(
  edit rng: random.Rng,
  edit model: Model,
  truth: [u8],
  relay_count: Int,
) -> Record {
  relay = "R{rng.below(relay_count)}"
  var sent = copy truth
  for _ in 0..[0, 1, 2, 5, 12, 40][rng.below(6)] {
    sent[rng.below(truth.size) / 16 * 16] ^= u8(1 + rng.below(2))
  }

  if rng.below(4) == 0 {
    all = sums.of(sent)
    first_block = rng.below(all.size)
    checksums = all[first_block..].first_items(1 + rng.below(3))
    for at, sum in checksums { model.hear_sum(first_block + at, sum) }
    return :sums(Sums { relay, id: Id.of("wx", truth), first_block, checksums })
  }

  offset = [0, rng.below(truth.size) / 256 * 256, rng.below(truth.size)][rng.below(3)]
  bytes = sent[offset..].first_items([256, truth.size, 1 + rng.below(300)][rng.below(3)])
  model.hear(offset, bytes, relay)
  :piece(Piece { ..piece_of(truth, offset, bytes), relay })
}

pub fn hear(edit bulletin: Bulletin, record: Record) {
  match record {
    :piece(piece) => bulletin.add([piece])
    :sums(line) => bulletin.add([], [line])
    :dismissal(_) => panic("a dismissal isn't heard")
  }
}
