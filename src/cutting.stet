// The sender's side: cuts a file into pieces, to broadcast it or to answer a repeat request,
// or gives its blocks' sums.
import cli
import ./identity { Id, Name }
import ./pieces { Piece, Relay }
import ./reports { Refusal, Report }
import ./spans { Span }
import ./sums { Sums }

const sums_per_line = 64

pub type PieceSize = Int where it >= 1

pub data Options {
  relay: Relay = "LOCAL",       // who the pieces say they're from
  piece_size: PieceSize = 256,  // the most bytes in a piece
  only: Text?,                  // cut just these ranges, as a request lists them
  sums: Bool,                   // print the sums of the file's blocks in place of its pieces
} where not sums or only is none, "--sums can't be used with --only"

pub Options is cli.Cli {
  relay as "--relay CALL", piece_size as "--piece-size N", only as "--only RANGES"
}

// Reports a line for each piece, or for each run of sums.
pub fn cut(name: Name, content: [u8], options: Options, edit report: Report) {
  if content.is_empty() { fail Refusal { message: "a bulletin can't be empty" } }

  id = Id.of(name, content)
  if options.sums {
    cut_sums(id, content, options.relay, edit report)
  } else {
    cut_pieces(id, content, options, edit report)
  }
}

fn cut_pieces(id: Id, content: [u8], options: Options, edit report: Report) {
  for range in chosen_ranges(options.only, id.size) {
    var offset = range.start
    for bytes in content[range.start..range.end].chunks(options.piece_size) {
      report.add_line(Piece { relay: options.relay, id, offset, bytes }.line())
      offset += bytes.size
    }
  }
}

fn cut_sums(id: Id, content: [u8], relay: Relay, edit report: Report) {
  var first_block: Size = 0
  for checksums in sums.of(content).chunks(sums_per_line) {
    report.add_line(Sums { relay, id, first_block, checksums }.line())
    first_block += checksums.size
  }
}

fn chosen_ranges(only: Str?, size: Size) -> List<Span> {
  text = only else return [Span { start: 0, end: size }]
  ranges = spans.parse(text) else fail Refusal { message: "expected ranges such as 0-99,200-255" }
  if ranges.any(range => range.end > size) {
    fail Refusal { message: "a range goes past the end of the file" }
  }

  ranges
}
