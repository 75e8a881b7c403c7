// Lines up overlapping pieces, to see where they agree and what each one says where they don't.
import ./pieces { Piece }
import ./spans { Span }

// One version of some bytes. `last_heard` is the position of the latest piece that gave it.
pub data Reading { bytes: [u8], times: Int, last_heard: Size }

// A run of bytes, and each different reading of it. The favorite comes first: that's the one heard
// most often, and then the one heard last.
pub type Section { pub readonly span: Span, pub readonly readings: List<Reading> }
  where readings.size > 0

fn Section.new(span: Span, take heard: List<Reading>) -> Section {
  heard.sort_by(reading => reading.bytes)
  var readings = List<Reading>()
  for reading in heard {
    if edit readings.last() is some(same) and same.bytes == reading.bytes {
      same.times += reading.times
      same.last_heard = max(same.last_heard, reading.last_heard)
    } else {
      readings.push(reading)
    }
  }

  readings.sort_by(reading => (-reading.times, -reading.last_heard))
  Section { span, readings }
}

pub fn Section.favorite(self) -> Reading { @readings[0] }

pub fn Section.latest(self) -> Reading {
  @readings.max_by(reading => reading.last_heard) else panic("a section has a reading")
}

pub fn Section.is_disputed(self) -> Bool { @readings.size > 1 }

// How many more times the favorite was heard than the reading of this rank.
pub fn Section.lead_over(self, rank: Size) -> Int { @favorite().times - @readings[rank].times }

// The offsets in the bulletin at which the readings differ.
pub fn Section.disputed_offsets(self) -> List<Size> {
  var offsets = List<Size>()
  if not @is_disputed() { return offsets }

  for at, byte in @favorite().bytes {
    if @readings.any(reading => reading.bytes[at] != byte) { offsets.push(@span.start + at) }
  }

  offsets
}

// The section of just the byte at this offset in the bulletin, with a vote of its own.
pub fn Section.byte_at(self, offset: Size) -> Section {
  at = offset - @span.start
  readings = @readings.map(reading => Reading { ..reading, bytes: reading.bytes[at..at + 1] })
  Section.new(Span { start: offset, end: offset + 1 }, readings)
}

// Cuts what was heard wherever a piece begins or ends, and returns the sections in order.
pub fn of(heard: [Piece]) -> List<Section> {
  var cuts = heard.flat_map(piece => [piece.offset, piece.span().end])
  cuts.sort()
  cuts.dedup()

  // These two lists hold positions in `heard`.
  var waiting = List.filled_by(heard.size, index => index), covering = List<Size>()
  waiting.sort_by_int(index => -heard[index].offset)

  var sections = List<Section>()
  for cut in 1..cuts.size {
    span = Span { start: cuts[cut - 1], end: cuts[cut] }
    covering.retain(index => heard[index].span().end > span.start)
    while waiting.last() is some(index) and heard[index].offset == span.start {
      covering.push(index)
      _ = waiting.pop()
    }

    if covering.is_empty() { continue }

    sections.push(Section.new(span, covering.map(index => reading_of(heard[index], span, index))))
  }

  sections
}

fn reading_of(piece: Piece, span: Span, position: Size) -> Reading {
  bytes = piece.bytes[span.start - piece.offset..span.end - piece.offset]
  Reading { bytes, times: piece.times, last_heard: position }
}
