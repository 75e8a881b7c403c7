// A piece of a bulletin, as one relay sent it.
import bytes { Bytes }
import codec
import ./identity { Id }
import ./spans { Span }

// Who sent a piece, such as N0CALL-7.
pub type Relay = Text where is_relay(it), "must be one word of printable ASCII"

pub fn is_relay(text: Str) -> Bool { text.size > 0 and text.bytes.all(byte => byte is '!'..='~') }

// `times` is how often this very piece was heard.
pub data Piece { relay: Relay, id: Id, offset: Size, bytes: List<u8>, times: Size = 1 }
  where bytes.size > 0, offset + bytes.size <= id.size, times > 0

pub Piece is Bytes { is_saved = true }

pub fn Piece.span(self) -> Span { Span { start: @offset, end: @offset + @bytes.size } }

pub spec fn Piece.has(self, at: Int) -> Bool { @offset <= at < @offset + @bytes.size }

pub spec fn Piece.gives(self, at: Int, value: u8) -> Bool {
  @has(at) and @bytes[at - @offset] == value
}

pub spec fn Piece.votes_for(self, at: Int, value: u8) -> Int {
  if @gives(at, value) { @times } else { 0 }
}

// They differ at most in how often they were heard.
pub spec fn Piece.is_like(self, other: Piece) -> Bool {
  @id == other.id and @relay == other.relay and @offset == other.offset and @bytes == other.bytes
}

// The piece has the whole span, and these are its bytes there.
pub spec fn Piece.says(self, span: Span, given: [u8]) -> Bool {
  @offset <= span.start
    and span.end <= @offset + @bytes.size
    and given == @bytes[span.start - @offset..span.end - @offset]
}

pub fn Piece.line(self) -> Text { "{@relay} {@id.text()} {@offset} {codec.hex(@bytes)}" }
