// What one line of input gives, and one frame of the log holds.
import bytes
import ./identity { Id }
import ./pieces { Piece }
import ./sums { Sums }

pub type Record = piece(Piece) | sums(Sums)

pub fn parse(line: [u8]) -> Record {
  is_sums = line.words().get(2) == "sums".bytes
  if is_sums { :sums(sums.parse(line)) } else { :piece(pieces.parse(line)) }
}

pub fn Record.id(self) -> Id {
  match self {
    :piece(piece) => piece.id
    :sums(line) => line.id
  }
}

// What `encode` returns.
pub spec fn Record.payload(self) -> List<u8> {
  match self {
    :piece(piece) => bytes.written(piece)
    :sums(line) => bytes.written(line)
  }
}

// The case isn't written, since logs had only pieces at first. The fields' names tell them apart.
pub fn Record.encode(self) -> List<u8> {
  claim result == @payload()

  match self {
    :piece(piece) => bytes.encode(piece)
    :sums(line) => bytes.encode(line)
  }
}

pub fn decode(payload: [u8]) -> Record? {
  claim every record: Record {
    if payload == record.payload() { result == record }
  }

  if take bytes.try_decode<Piece>(payload) is some(piece) { return :piece(piece) }
  :sums(try bytes.try_decode<Sums>(payload))
}
