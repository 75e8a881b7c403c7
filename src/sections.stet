// Lines up overlapping pieces, to see where they agree and what each one says where they don't.
import ./bulletins { is_latest, times_heard, was_heard }
import ./pieces { Piece }
import ./spans { Span }

// One version of some bytes. `last_heard` is the position of the latest piece that gave it.
pub data Reading { bytes: [u8], times: Int, last_heard: Size }

// A run of bytes, and each different reading of it. The favorite comes first: that's the one heard
// most often, and then the one heard last.
pub type Section { pub readonly span: Span, pub readonly readings: List<Reading> }
  where readings.size > 0, every reading in readings { reading.bytes.size == span.size() }
  claim are_distinct(@readings)

pub spec fn has_reading(readings: [Reading], bytes: [u8]) -> Bool {
  any reading in readings { reading.bytes == bytes }
}

// The reading is what the piece at its `last_heard` says for the span.
pub spec fn Reading.comes_from(self, heard: [Piece], span: Span) -> Bool {
  @last_heard < heard.size and heard[@last_heard].says(span, @bytes)
}

// How often the readings were heard that have this value at this position.
pub spec fn votes(readings: [Reading], position: Int, value: u8) -> Int {
  readings.sum(reading => if reading.bytes.get(position) == value { reading.times } else { 0 })
}

// The readings have as many votes for each value of each byte as the pieces do.
pub spec fn Section.tallies(self, heard: [Piece]) -> Bool {
  every at in @span.start..@span.end {
    every value: u8 {
      votes(@readings, at - @span.start, value) == times_heard(heard, at, value)
    }
  }
}

// Some reading was heard at this position among the pieces, or after it.
pub spec fn has_heard_since(readings: [Reading], index: Int) -> Bool {
  any reading in readings { reading.last_heard >= index }
}

// Each reading comes from a piece, and one comes from the last piece that has these bytes.
pub spec fn Section.traces(self, heard: [Piece]) -> Bool {
  (every reading in @readings { reading.comes_from(heard, @span) })
    and every index in 0..heard.size {
      every at in @span.start..@span.end {
        if heard[index].has(at) { has_heard_since(@readings, index) }
      }
    }
}

spec fn are_distinct(readings: [Reading]) -> Bool {
  every j in 0..readings.size {
    every i in 0..j { readings[i].bytes != readings[j].bytes }
  }
}

// If the piece has any of the section's bytes, it has them all, and they're one of the readings.
pub spec fn Section.keeps(self, piece: Piece) -> Bool {
  (start, end) = (@span.start - piece.offset, @span.end - piece.offset)
  end <= 0
    or start >= piece.bytes.size
    or (0 <= start and end <= piece.bytes.size and has_reading(@readings, piece.bytes[start..end]))
}

pub spec fn Section.differs_at(self, offset: Int) -> Bool {
  at = offset - @span.start
  any a in @readings {
    any b in @readings {
      0 <= at < a.bytes.size and at < b.bytes.size and a.bytes[at] != b.bytes[at]
    }
  }
}

fn Section.new(span: Span, take heard: List<Reading>) -> Section {
  claim result.span == span
  claim every reading in old heard { has_reading(result.readings, reading.bytes) }
  claim every kept in result.readings {
    any reading in old heard {
      reading.bytes == kept.bytes and reading.last_heard == kept.last_heard
    }
  }

  claim every reading in old heard { has_heard_since(result.readings, reading.last_heard) }
  claim every position: Int {
    every value: u8 {
      votes(result.readings, position, value) == votes(old heard, position, value)
    }
  }

  heard.sort_by(reading => reading.bytes)
  var readings = List<Reading>()
  for index, reading in heard {
    invariant every i in 0..index { has_reading(readings, heard[i].bytes) }
    invariant every i in 0..index { has_heard_since(readings, heard[i].last_heard) }
    invariant if index > 0 {
      readings.size > 0 and readings[readings.size - 1].bytes == heard[index - 1].bytes
    } else {
      readings.size == 0
    }

    invariant every j in 0..readings.size {
      every i in 0..j { readings[i].bytes < readings[j].bytes }
    }

    invariant every position: Int {
      every value: u8 {
        votes(readings, position, value) == votes(heard[..index], position, value)
      }
    }

    if edit readings.last() is some(same) and same.bytes == reading.bytes {
      same.times += reading.times
      same.last_heard = max(same.last_heard, reading.last_heard)
    } else {
      readings.push(reading)
    }
  }

  readings.sort_by(reading => (-reading.times, -reading.last_heard))
  Section { span, readings }
}

pub fn Section.favorite(self) -> Reading { @readings[0] }

pub fn Section.latest(self) -> Reading {
  claim @readings.has(result)
  claim every reading in @readings { reading.last_heard <= result.last_heard }

  @readings.max_by(reading => reading.last_heard) else panic("a section has a reading")
}

pub fn Section.is_disputed(self) -> Bool { @readings.size > 1 }

// How many more times the favorite was heard than the reading of this rank.
pub fn Section.lead_over(self, rank: Size) -> Int { @favorite().times - @readings[rank].times }

// The offsets in the bulletin at which the readings differ.
pub fn Section.disputed_offsets(self) -> List<Size> {
  claim every offset: Size { result.has(offset) == @differs_at(offset) }

  var offsets = List<Size>()
  if not @is_disputed() { return offsets }

  for at, byte in @favorite().bytes {
    invariant every offset in @span.start..@span.start + at {
      if @differs_at(offset) { offsets.has(offset) }
    }

    if @readings.any(reading => reading.bytes[at] != byte) { offsets.push(@span.start + at) }
  }

  offsets
}

// The section of just the byte at this offset in the bulletin, with a vote of its own.
pub fn Section.byte_at(self, offset: Size) -> Section {
  claim result.span.start == offset and result.span.end == offset + 1
  claim every heard: List<Piece> {
    if @tallies(heard) { result.tallies(heard) }
  }

  claim every heard: List<Piece> {
    if @traces(heard) { result.traces(heard) }
  }

  at = offset - @span.start
  readings = @readings.map(reading => Reading { ..reading, bytes: reading.bytes[at..at + 1] })
  Section.new(Span { start: offset, end: offset + 1 }, readings)
}

// Cuts what was heard wherever a piece begins or ends, and returns the sections in order.
pub fn of(heard: [Piece]) -> List<Section> {
  claim every at: Int {
    if was_heard(heard, at) {
      any section in result { section.span.has(at) }
    }
  }

  claim every section in result {
    every piece in heard { section.keeps(piece) }
  }

  claim every section in result { section.tallies(heard) and section.traces(heard) }

  // These two lists hold positions in `heard`.
  var waiting = List.filled_by(heard.size, index => index), covering = List<Int>()
  waiting.sort_by(index => -heard[index].offset)

  var sections = List<Section>(), reached: Size = 0
  loop {
    invariant every index in waiting { 0 <= index < heard.size and heard[index].offset >= reached }
    invariant every j in 0..waiting.size {
      every i in 0..j { heard[waiting[i]].offset >= heard[waiting[j]].offset }
    }

    // Each piece is waiting, or covers the byte that the sweep has reached, or lies behind it.
    invariant every index in covering { 0 <= index < heard.size and heard[index].has(reached) }
    invariant every index in 0..heard.size {
      waiting.has(index)
        or covering.has(index)
        or heard[index].offset + heard[index].bytes.size <= reached
    }

    invariant every at in 0..reached {
      if was_heard(heard, at) {
        any section in sections { section.span.has(at) }
      }
    }

    // The waiting and covering pieces have all the votes for the bytes ahead.
    invariant every at: Int {
      every value: u8 {
        if at >= reached {
          votes_among(heard, waiting, at, value) + votes_among(heard, covering, at, value)
            == times_heard(heard, at, value)
        }
      }
    }

    invariant every section in sections { section.tallies(heard) }

    next_start = waiting.last().map(index => heard[index].offset)
    if next_start == reached {
      covering.push(waiting.remove(waiting.size - 1))
    } else if covering.map(index => heard[index].span().end).min() is some(first_end) {
      span = Span { start: reached, end: min(first_end, next_start else first_end) }
      prove every at in span.start..span.end {
        every value: u8 { votes_among(heard, waiting, at, value) == 0 }
      }

      sections.push(section_of(heard, covering, span))
      reached = span.end
      covering.retain(index => heard[index].span().end > reached)
    } else {
      reached = next_start else return sections
    }
  }
}

// How often the pieces at these positions in `heard` gave the byte this value.
spec fn votes_among(heard: [Piece], indexes: [Int], at: Int, value: u8) -> Int {
  indexes.sum(index => if 0 <= index < heard.size { heard[index].votes_for(at, value) } else { 0 })
}

fn section_of(heard: [Piece], covering: [Int], span: Span) -> Section {
  claim result.span == span
  claim every index in covering { 0 <= index < heard.size and result.keeps(heard[index]) }
  claim every reading in result.readings { reading.comes_from(heard, span) }
  claim every index in covering { has_heard_since(result.readings, index) }
  claim every at in span.start..span.end {
    every value: u8 {
      votes(result.readings, at - span.start, value) == votes_among(heard, covering, at, value)
    }
  }

  var readings = List<Reading>()
  for index in covering {
    piece = heard[index]
    bytes = piece.bytes[span.start - piece.offset..span.end - piece.offset]
    readings.push(Reading { bytes, times: piece.times, last_heard: index })
  }

  Section.new(span, readings)
}

// In a section of one byte, the reading that was heard last has that byte's latest value, and all
// of that value's votes.
pub proof fn latest_is_tallied(section: Section, latest: Reading, heard: [Piece]) {
  require section.span.size() == 1, section.tallies(heard), section.traces(heard)
  require section.readings.has(latest)
  require every reading in section.readings { reading.last_heard <= latest.last_heard }
  claim latest.bytes.size == 1
  claim every value: u8 {
    is_latest(heard, section.span.start, value) == (value == latest.bytes[0])
  }

  claim times_heard(heard, section.span.start, latest.bytes[0]) == latest.times

  votes_of_one(section.readings, latest)
}

// In a section of one byte, each value that was heard has a reading, which has all of its votes.
pub proof fn values_are_tallied(section: Section, heard: [Piece]) {
  require section.span.size() == 1, section.tallies(heard)
  claim every reading in section.readings {
    reading.bytes.size == 1
      and times_heard(heard, section.span.start, reading.bytes[0]) == reading.times
  }

  claim every value: u8 {
    times_heard(heard, section.span.start, value) == 0
      or any reading in section.readings { reading.bytes.get(0) == value }
  }
}

proof fn votes_of_one(readings: [Reading], one: Reading) {
  require are_distinct(readings), readings.has(one)
  require every reading in readings { reading.bytes.size == 1 }
  claim votes(readings, 0, one.bytes[0]) == one.times
}
