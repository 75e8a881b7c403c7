// What one frame of the log holds: what a line of input gave, or a dismissal.
import bytes { Bytes }
import ./identity { Id }
import ./pieces { Piece }
import ./sums { Sums }

pub type Record = piece(Piece) | sums(Sums) | dismissal(Id)

// How a dismissal is written in the log.
data Dismissal { dismissed: Id }

Dismissal is Bytes { is_saved = true }

pub fn Record.id(self) -> Id {
  match self {
    :piece(piece) => piece.id
    :sums(line) => line.id
    :dismissal(id) => id
  }
}

// What `encode` returns.
pub spec fn Record.payload(self) -> List<u8> {
  match self {
    :piece(piece) => bytes.written(piece)
    :sums(line) => bytes.written(line)
    :dismissal(id) => bytes.written(Dismissal { dismissed: id })
  }
}

// The case isn't written, since logs had only pieces at first. The fields' names tell them apart.
pub fn Record.encode(self) -> List<u8> {
  claim result == @payload()

  match self {
    :piece(piece) => bytes.encode(piece)
    :sums(line) => bytes.encode(line)
    :dismissal(id) => bytes.encode(Dismissal { dismissed: id })
  }
}

pub fn decode(payload: [u8]) -> Record? {
  claim every record: Record {
    if payload == record.payload() { result == record }
  }

  if take piece_in(payload) is some(piece) { return :piece(piece) }
  if take sums_in(payload) is some(line) { return :sums(line) }
  :dismissal(try dismissal_in(payload))
}

fn piece_in(payload: [u8]) -> Piece? {
  claim every piece: Piece {
    if payload == bytes.written(piece) { result == piece }
  }

  claim every line: Sums {
    if payload == bytes.written(line) { result is none }
  }

  claim every other: Dismissal {
    if payload == bytes.written(other) { result is none }
  }

  bytes.try_decode<Piece>(payload)
}

fn sums_in(payload: [u8]) -> Sums? {
  claim every line: Sums {
    if payload == bytes.written(line) { result == line }
  }

  claim every other: Dismissal {
    if payload == bytes.written(other) { result is none }
  }

  bytes.try_decode<Sums>(payload)
}

fn dismissal_in(payload: [u8]) -> Id? {
  claim every id: Id {
    if payload == bytes.written(Dismissal { dismissed: id }) { result == id }
  }

  bytes.try_decode<Dismissal>(payload)?.dismissed
}
