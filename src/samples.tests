// Pieces for the tests of every module.
import ./identity { Id }
import ./pieces { Piece }

// A piece of the bulletin whose true content is `truth`. The bytes needn't agree with it.
pub fn piece_of(truth: [u8], offset: Size, bytes: [u8]) -> Piece {
  Piece { relay: "RELAY", id: Id.of("wx", truth), offset, bytes }
}
