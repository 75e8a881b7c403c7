// The log's middle layer, which masks a record's plain bytes to make the payload of its frame.
//
// After damage, the reader looks for a frame at every byte, even inside a piece. So a sender
// mustn't choose what lies there. Each record is XORed with a mask that's drawn once the record is
// known, and is stored beside it. The mask is as long as a frame's header, so whatever a piece
// holds, each place in it is as unlikely to pass for a header as noise is.
import bytes { Bytes }
import ./frames
import ./identity { Id }
import ./pieces { Piece }
import ./records { Record }
import ./sums { Sums }

const mask_size = 16

pub type Mask = [u8; mask_size]

// Older versions wrote their records with no mask.
pub data Entry { record: Record, mask: Mask? }

data Masked { mask: Mask, masked: List<u8> }

Masked is Bytes { is_saved = true }

pub fn draw_mask() -> Mask {
  claim any Random.bytes returned drawn { drawn == result[..] }

  drawn = Random.bytes(mask_size)
  var mask: Mask = [0; mask_size]
  for at in 0..mask_size { mask[at] = drawn[at] }
  mask
}

spec fn xored(plain: [u8], mask: Mask) -> [u8] {
  claim result.size == plain.size
  claim every at in 0..plain.size { result[at] ^ mask[at % mask_size] == plain[at] }

  range_list(0, plain.size).map(at => plain[at] ^ mask[at % mask_size])
}

pub spec fn Entry.payload(self) -> List<u8> {
  plain = @record.encoded()
  mask = @mask else return plain
  if plain.size > Size.max_items() { return plain }  // No list that the code makes is that long.
  bytes.written(Masked { mask, masked: xored(plain, mask) })
}

pub spec fn payloads(logged: [Entry]) -> [List<u8>] { logged.map(entry => entry.payload()) }

pub spec fn records_in(logged: [Entry]) -> [Record] { logged.map(entry => entry.record) }

pub spec fn masked(logged: [Record], mask: Mask) -> [Entry] {
  logged.map(record => Entry { record, mask })
}

// The bytes, which are at `start` in the log, have a frame for each of the entries and nothing
// else.
pub spec fn is_log_of(log: [u8], start: Int, logged: [Entry]) -> Bool {
  frames.begins_with(log, start, payloads(logged))
    and log.size == frames.framed_size(payloads(logged))
}

fn apply_mask(edit content: List<u8>, mask: Mask) {
  claim content == xored(old content, mask)

  // Going a whole mask at a time lets the compiler use vectors.
  for block in 0..content.size / mask_size {
    invariant is_masked_up_to(block * mask_size, content, old content, mask)

    start = block * mask_size
    for at in 0..mask_size { content[start + at] ^= mask[at] }
  }

  for at in content.size - content.size % mask_size..content.size {
    content[at] ^= mask[at % mask_size]
  }
}

spec fn is_masked_up_to(end: Int, content: [u8], plain: [u8], mask: Mask) -> Bool {
  content.size == plain.size and every at in 0..plain.size {
    content[at] == if at < end { plain[at] ^ mask[at % mask_size] } else { plain[at] }
  }
}

fn encode(record: Record, mask: Mask) -> List<u8> {
  claim result == Entry { record, mask }.payload()

  var content = record.encode()
  apply_mask(edit content, mask)
  bytes.encode(Masked { mask, masked: content })
}

pub fn add_records(edit writer: frames.Writer, added: [Record], mask: Mask) {
  claim writer.start == old writer.start
  claim writer.payloads == old writer.payloads + payloads(masked(added, mask))

  for record in added { writer.add(encode(record, mask)) }
}

// What's written for the end of a log makes a log of the earlier records and then the new ones.
pub proof fn appending_extends_a_log(log: [u8], logged: [Entry], added: [u8], heard: [Entry]) {
  require is_log_of(log, 0, logged), is_log_of(added, log.size, heard)
  claim is_log_of(log + added, 0, logged + heard)

  frames.joined(log, payloads(logged), added, payloads(heard))
}

pub fn decode(payload: [u8]) -> Record? {
  claim every entry: Entry {
    if payload == entry.payload() { result == entry.record }
  }

  var stored = masked_in(payload) else return records.decode(payload)
  apply_mask(edit stored.masked, stored.mask)
  records.decode(stored.masked)
}

// Like `records.piece_in`, this is only here for its claims: no plain record passes for a masked
// one.
fn masked_in(payload: [u8]) -> Masked? {
  claim every stored: Masked {
    if payload == bytes.written(stored) { result == stored }
  }

  claim every piece: Piece {
    if payload == bytes.written(piece) { result is none }
  }

  claim every line: Sums {
    if payload == bytes.written(line) { result is none }
  }

  claim every id: Id {
    if payload == Record.dismissal(id).encoded() { result is none }
  }

  bytes.try_decode<Masked>(payload)
}
