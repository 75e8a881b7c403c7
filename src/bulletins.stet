// A bulletin that isn't sealed yet: the pieces that were heard, and the map of its holes.
import ./identity { Id }
import ./pieces { Piece }
import ./spans { Span, covers, uncovered }

pub spec fn was_heard(heard: [Piece], at: Int) -> Bool {
  any piece in heard { piece.has(at) }
}

// Two pieces give different values for the byte.
pub spec fn is_disputed(heard: [Piece], at: Int) -> Bool {
  any a in heard {
    any b in heard {
      a.has(at) and b.has(at) and a.bytes[at - a.offset] != b.bytes[at - b.offset]
    }
  }
}

// The pieces are in the order that they were heard.
pub type Bulletin {
  pub readonly id: Id,
  pub readonly pieces: List<Piece>,
  pub readonly holes: List<Span>,
}
  claim every piece in @pieces { piece.id == @id }
  // The holes are exactly the bytes that are in no piece.
  claim every at: Int {
    covers(@holes, at) == (0 <= at < @id.size and not was_heard(@pieces, at))
  }

pub fn Bulletin.new(id: Id, take heard: List<Piece>) -> Bulletin {
  require heard.all(piece => piece.id == id)
  claim result.id == id and result.pieces == old heard

  holes = uncovered(Span { start: 0, end: id.size }, heard.map(piece => piece.span()))
  Bulletin { id, pieces: heard, holes }
}

pub fn Bulletin.add(edit self, take more: List<Piece>) {
  require more.all(piece => piece.id == @id)
  claim @pieces == old @pieces + old more

  var heard = replace(edit @pieces, [])
  heard.append(more)
  self = Bulletin.new(@id, heard)
}

pub fn Bulletin.missing_size(self) -> Int { @holes.sum(hole => hole.size()) }
