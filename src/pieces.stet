// A piece of a bulletin, and the line of text in which one arrives.
import bytes { Bytes }
import codec
import ./identity { Id }
import ./spans { Span }

// Who sent a piece, such as N0CALL-7.
pub type Relay = Text where is_relay(it), "must be one word of printable ASCII"

pub fn is_relay(text: Str) -> Bool { text.size > 0 and text.bytes.all(byte => byte is '!'..='~') }

// `times` is how often this very piece was heard.
pub data Piece { relay: Relay, id: Id, offset: Size, bytes: List<u8>, times: Size = 1 }
  where bytes.size > 0, offset + bytes.size <= id.size, times > 0

pub Piece is Bytes { is_saved = true }

pub fn Piece.span(self) -> Span { Span { start: @offset, end: @offset + @bytes.size } }

pub spec fn Piece.has(self, at: Int) -> Bool { @offset <= at < @offset + @bytes.size }

pub spec fn Piece.gives(self, at: Int, value: u8) -> Bool {
  @has(at) and @bytes[at - @offset] == value
}

pub spec fn Piece.votes_for(self, at: Int, value: u8) -> Int {
  if @gives(at, value) { @times } else { 0 }
}

// They differ at most in how often they were heard.
pub spec fn Piece.is_like(self, other: Piece) -> Bool {
  @id == other.id and @relay == other.relay and @offset == other.offset and @bytes == other.bytes
}

// The piece has the whole span, and these are its bytes there.
pub spec fn Piece.says(self, span: Span, given: [u8]) -> Bool {
  @offset <= span.start
    and span.end <= @offset + @bytes.size
    and given == @bytes[span.start - @offset..span.end - @offset]
}

pub fn Piece.line(self) -> Text { "{@relay} {@id.text()} {@offset} {codec.hex(@bytes)}" }

pub table LineError   | message: Str {
  not_a_piece         | "expected RELAY NAME@SIZE-CHECKSUM OFFSET HEX"
  bad_relay           | "the relay isn't printable ASCII"
  bad_id              | "the bulletin isn't a valid NAME@SIZE-CHECKSUM"
  bad_offset          | "the offset isn't a valid number"
  bad_bytes           | "the bytes aren't pairs of hex digits"
  past_the_end        | "the piece goes past the end of its bulletin"
  not_sums            | "expected RELAY NAME@SIZE-CHECKSUM sums OFFSET HEX"
  inside_a_block      | "the offset doesn't begin a block"
  bad_sums            | "the sums aren't eight hex digits each"
  past_the_last_block | "the sums go past the last block of their bulletin"
}

pub fn parse(line: [u8]) -> Piece {
  text = line.utf8() else fail LineError.not_a_piece
  [relay_word, id_word, offset_word, hex] = text.words().list() else fail LineError.not_a_piece
  relay = Relay.of(relay_word) else fail LineError.bad_relay
  id = identity.parse(id_word) else fail LineError.bad_id
  offset = offset_word.parse_digits(10) else fail LineError.bad_offset
  decoded = codec.from_hex(hex) else fail LineError.bad_bytes
  if offset > id.size - decoded.size { fail LineError.past_the_end }

  Piece { relay, id, offset, bytes: decoded }
}
