// Pieces for the tests of every module.
import ./bulletins { Bulletin }
import ./identity { Id }
import ./pieces { Piece }
import ./records { Record }
import ./sums { Sums }

// A piece of the bulletin whose true content is `truth`. The bytes needn't agree with it.
pub fn piece_of(truth: [u8], offset: Size, bytes: [u8]) -> Piece {
  Piece { relay: "RELAY", id: Id.of("wx", truth), offset, bytes }
}

pub fn record_of(truth: [u8], offset: Size, bytes: [u8]) -> Record {
  :piece(piece_of(truth, offset, bytes))
}

// The right sums of all of its blocks.
pub fn sums_of(truth: [u8]) -> Sums {
  Sums { relay: "SUMMER", id: Id.of("wx", truth), first_block: 0, checksums: sums.of(truth) }
}

// The bulletin after these texts were heard, each at its offset.
pub fn bulletin_of(truth: [u8], heard: [(Size, Str)]) -> Bulletin {
  Bulletin.new(Id.of("wx", truth), heard.map(((offset, text)) => piece_of(truth, offset, text)))
}
