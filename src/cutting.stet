// The sender's side: cuts a file into pieces, to broadcast it or to answer a repeat request.
import cli
import ./commands { Refusal }
import ./identity { Id, Name }
import ./pieces { Piece, Relay }
import ./spans { Span }

pub type PieceSize = Int where it >= 1

pub data Options {
  relay: Relay = "LOCAL",       // who the pieces say they're from
  piece_size: PieceSize = 256,  // the most bytes in a piece
  only: Text?,                  // cut just these ranges, as a request lists them
}

pub Options is cli.Cli {
  relay as "--relay CALL", piece_size as "--piece-size N", only as "--only RANGES"
}

// Returns a line for each piece.
pub fn cut(name: Name, content: [u8], options: Options) -> Text {
  if content.is_empty() { fail Refusal { message: "a bulletin can't be empty" } }

  id = Id.of(name, content)
  var lines = ""
  for range in chosen_ranges(options.only, id.size) {
    var offset = range.start
    for bytes in content[range.start..range.end].chunks(options.piece_size) {
      lines.add("{Piece { relay: options.relay, id, offset, bytes }.line()}\n")
      offset += bytes.size
    }
  }

  lines
}

fn chosen_ranges(only: Str?, size: Size) -> List<Span> {
  text = only else return [Span { start: 0, end: size }]
  ranges = spans.parse(text) else fail Refusal { message: "expected ranges such as 0-99,200-255" }
  if ranges.any(range => range.end > size) {
    fail Refusal { message: "a range goes past the end of the file" }
  }

  ranges
}
