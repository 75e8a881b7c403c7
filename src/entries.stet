// How a record is stored in a frame of the log.
//
// After damage, the reader looks for a frame at every byte, even inside a piece. So a sender
// mustn't choose what lies there. Each record is XORed with a mask that's drawn once the record is
// known, and is stored beside it. The mask is as long as a frame's header, so whatever a piece
// holds, each place in it is as unlikely to pass for a header as noise is.
import bytes { Bytes }
import ./identity { Id }
import ./pieces { Piece }
import ./records { Record }
import ./sums { Sums }

const mask_size = 16

pub type Mask = [u8; mask_size]

// Older versions wrote their records with no mask.
pub data Entry { record: Record, mask: Mask? }

data Masked { mask: Mask, masked: List<u8> }

Masked is Bytes { is_saved = true }

pub fn draw_mask() -> Mask {
  claim any Random.bytes returned drawn { drawn == result[..] }

  drawn = Random.bytes(mask_size)
  var mask: Mask = [0; mask_size]
  for at in 0..mask_size { mask[at] = drawn[at] }
  mask
}

spec fn xored(plain: [u8], mask: Mask) -> [u8] {
  claim result.size == plain.size
  claim every at in 0..plain.size { result[at] ^ mask[at % mask_size] == plain[at] }

  range_list(0, plain.size).map(at => plain[at] ^ mask[at % mask_size])
}

pub spec fn Entry.payload(self) -> List<u8> {
  plain = @record.payload()
  mask = @mask else return plain
  if plain.size > Size.max_items() { return plain }  // No list that the code makes is that long.
  bytes.written(Masked { mask, masked: xored(plain, mask) })
}

fn apply_mask(edit content: List<u8>, mask: Mask) {
  claim content == xored(old content, mask)

  // Going a whole mask at a time lets the compiler use vectors.
  for block in 0..content.size / mask_size {
    invariant is_masked_up_to(block * mask_size, content, old content, mask)

    start = block * mask_size
    for at in 0..mask_size { content[start + at] ^= mask[at] }
  }

  for at in content.size - content.size % mask_size..content.size {
    content[at] ^= mask[at % mask_size]
  }
}

spec fn is_masked_up_to(end: Int, content: [u8], plain: [u8], mask: Mask) -> Bool {
  content.size == plain.size and every at in 0..plain.size {
    content[at] == if at < end { plain[at] ^ mask[at % mask_size] } else { plain[at] }
  }
}

pub fn encode(record: Record, mask: Mask) -> List<u8> {
  claim result == Entry { record, mask }.payload()

  var content = record.encode()
  apply_mask(edit content, mask)
  bytes.encode(Masked { mask, masked: content })
}

pub fn decode(payload: [u8]) -> Record? {
  claim every entry: Entry {
    if payload == entry.payload() { result == entry.record }
  }

  var stored = masked_in(payload) else return records.decode(payload)
  apply_mask(edit stored.masked, stored.mask)
  records.decode(stored.masked)
}

fn masked_in(payload: [u8]) -> Masked? {
  claim every stored: Masked {
    if payload == bytes.written(stored) { result == stored }
  }

  claim every piece: Piece {
    if payload == bytes.written(piece) { result is none }
  }

  claim every line: Sums {
    if payload == bytes.written(line) { result is none }
  }

  claim every id: Id {
    if payload == Record.dismissal(id).payload() { result is none }
  }

  bytes.try_decode<Masked>(payload)
}
