// What the log remembers: what a line of input gave, or a dismissal.
//
// On its way to the log's file, a record passes through three layers:
// 1. This module encodes it as plain bytes.
// 2. entries.stet masks those, which makes a payload.
// 3. frames.stet puts a header before the payload, so that damage can be found.
import bytes { Bytes }
import ./identity { Id }
import ./pieces { Piece }
import ./sums { Sums }

pub type Record = piece(Piece) | sums(Sums) | dismissal(Id)

// How a dismissal is written in the log.
data Dismissal { dismissed: Id }

Dismissal is Bytes { is_saved = true }

pub fn Record.id(self) -> Id {
  match self {
    :piece(piece) => piece.id
    :sums(line) => line.id
    :dismissal(id) => id
  }
}

pub spec fn mentions(logged: [Record], id: Id) -> Bool {
  any record in logged { record.id() == id }
}

// A dismissal adds neither a piece nor a sum, so it's among any.
pub spec fn Record.is_among(self, heard: [Piece], lines: [Sums]) -> Bool {
  match self {
    :piece(piece) => heard.has(piece)
    :sums(line) => lines.has(line)
    :dismissal(_) => true
  }
}

// What `encode` returns.
pub spec fn Record.encoded(self) -> List<u8> {
  match self {
    :piece(piece) => bytes.written(piece)
    :sums(line) => bytes.written(line)
    :dismissal(id) => bytes.written(Dismissal { dismissed: id })
  }
}

// The case isn't written, since logs had only pieces at first. The fields' names tell them apart.
pub fn Record.encode(self) -> List<u8> {
  claim result == @encoded()

  match self {
    :piece(piece) => bytes.encode(piece)
    :sums(line) => bytes.encode(line)
    :dismissal(id) => bytes.encode(Dismissal { dismissed: id })
  }
}

pub fn decode(plain: [u8]) -> Record? {
  claim every record: Record {
    if plain == record.encoded() { result == record }
  }

  if take piece_in(plain) is some(piece) { return :piece(piece) }
  if take sums_in(plain) is some(line) { return :sums(line) }
  :dismissal(try bytes.try_decode<Dismissal>(plain)?.dismissed)
}

// This and `sums_in` are only here for their claims. `try_decode` doesn't promise to refuse another
// type's bytes, and the prover only finds that it does in a function that has just that one call.
fn piece_in(plain: [u8]) -> Piece? {
  claim every piece: Piece {
    if plain == bytes.written(piece) { result == piece }
  }

  claim every line: Sums {
    if plain == bytes.written(line) { result is none }
  }

  claim every other: Dismissal {
    if plain == bytes.written(other) { result is none }
  }

  bytes.try_decode<Piece>(plain)
}

fn sums_in(plain: [u8]) -> Sums? {
  claim every line: Sums {
    if plain == bytes.written(line) { result == line }
  }

  claim every other: Dismissal {
    if plain == bytes.written(other) { result is none }
  }

  bytes.try_decode<Sums>(plain)
}
