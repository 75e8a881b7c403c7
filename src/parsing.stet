// Reads a line of input, which has a piece or some sums.
import codec
import ./identity { Id }
import ./pieces { Piece, Relay }
import ./records { Record }
import ./sums { Sums, block_count, block_size }

pub table LineError   | message: Str {
  not_a_piece         | "expected RELAY NAME@SIZE-CHECKSUM OFFSET HEX"
  bad_relay           | "the relay isn't printable ASCII"
  bad_id              | "the bulletin isn't a valid NAME@SIZE-CHECKSUM"
  bad_offset          | "the offset isn't a valid number"
  bad_bytes           | "the bytes aren't pairs of hex digits"
  past_the_end        | "the piece goes past the end of its bulletin"
  not_sums            | "expected RELAY NAME@SIZE-CHECKSUM sums OFFSET HEX"
  inside_a_block      | "the offset doesn't begin a block"
  bad_sums            | "the sums aren't eight hex digits each"
  past_the_last_block | "the sums go past the last block of their bulletin"
}

pub fn parse(line: [u8]) -> Record {
  is_sums = line.words().get(2) == "sums".bytes
  if is_sums { :sums(parse_sums(line)) } else { :piece(parse_piece(line)) }
}

fn parse_piece(line: [u8]) -> Piece {
  text = line.utf8() else fail LineError.not_a_piece
  [relay_word, id_word, offset_word, hex] = text.words().list() else fail LineError.not_a_piece
  (relay, id, offset) = parse_heading(relay_word, id_word, offset_word)
  decoded = codec.from_hex(hex) else fail LineError.bad_bytes
  if offset > id.size - decoded.size { fail LineError.past_the_end }

  Piece { relay, id, offset, bytes: decoded }
}

fn parse_sums(line: [u8]) -> Sums {
  text = line.utf8() else fail LineError.not_sums
  [relay_word, id_word, "sums", offset_word, hex] = text.words().list() else fail LineError.not_sums
  (relay, id, offset) = parse_heading(relay_word, id_word, offset_word)
  if offset % block_size != 0 { fail LineError.inside_a_block }

  decoded = codec.from_hex(hex) else fail LineError.bad_sums
  var checksums = List<u32>()
  for sum in decoded.chunks(4) { checksums.push(sum.be32(0) else fail LineError.bad_sums) }

  first_block = offset / block_size
  if first_block + checksums.size > block_count(id) { fail LineError.past_the_last_block }

  Sums { relay, id, first_block, checksums }
}

// The words that both kinds of line have.
fn parse_heading(relay_word: Str, id_word: Str, offset_word: Str) -> (Relay, Id, Int) {
  relay = Relay.of(relay_word) else fail LineError.bad_relay
  id = identity.parse(id_word) else fail LineError.bad_id
  offset = offset_word.parse_digits(10) else fail LineError.bad_offset
  (relay, id, offset)
}
