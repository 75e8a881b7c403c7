// Makes the repeat request for an unsealed bulletin, from the bytes that have to be heard again.
import ./blocks { Verdict }
import ./bulletins { Bulletin, is_disputed, was_heard }
import ./pieces { Piece }
import ./ranges { MaxRanges }
import ./sections { Section }
import ./spans { Span, are_apart, covers }

// The bytes on which two pieces disagree, outside the good blocks.
pub fn disputed_spans(lined_up: [Section], verdicts: Map<Size, Verdict>) -> List<Span> {
  claim every section in lined_up {
    every at: Size {
      if section.differs_at(at) and not blocks.is_good(verdicts, at) { covers(result, at) }
    }
  }

  claim every at: Int {
    if covers(result, at) {
      not blocks.is_good(verdicts, at) and any section in lined_up { section.differs_at(at) }
    }
  }

  var disputed = List<Span>()
  for section in lined_up {
    offsets = section.disputed_offsets()
    for offset in offsets {
      if blocks.is_good(verdicts, offset) { continue }
      if edit disputed.last() is some(run) and run.end == offset {
        run.end += 1
      } else {
        disputed.push(Span { start: offset, end: offset + 1 })
      }
    }
  }

  disputed
}

// Whether each disputed byte has been heard so often that asking for it again is unlikely to teach
// anything.
fn is_confirmed(section: Section, verdicts: Map<Size, Verdict>) -> Bool {
  claim every heard: List<Piece> {
    if section.tallies(heard) and section.traces(heard) {
      result == every at: Size {
        if section.differs_at(at) and not blocks.is_good(verdicts, at) {
          bulletins.is_confirmed(heard, at)
        }
      }
    }
  }

  section.disputed_offsets()
    .all(offset => blocks.is_good(verdicts, offset) or is_confirmed_at(section, offset))
}

fn is_confirmed_at(section: Section, offset: Size) -> Bool {
  claim every heard: List<Piece> {
    if section.tallies(heard) and section.traces(heard) {
      result == bulletins.is_confirmed(heard, offset)
    }
  }

  byte = section.byte_at(offset)
  latest = byte.latest()

  // On a noisy channel there's nearly always some byte whose latest reading is a new mistake, so
  // that can't be allowed to undo three hearings that agree.
  confirmed = latest.times >= 2 or byte.readings.any(reading => reading.times >= 3)
  prove every heard: List<Piece> {
    if byte.tallies(heard) and byte.traces(heard) {
      confirmed == bulletins.is_confirmed(heard, offset)
    }
  } by {
    sections.latest_is_tallied(byte, latest, heard)
    sections.values_are_tallied(byte, heard)
  }

  confirmed
}

// Two pieces disagree on the byte, and it isn't in a good block.
spec fn is_in_doubt(bulletin: Bulletin, verdicts: Map<Size, Verdict>, at: Int) -> Bool {
  is_disputed(bulletin.pieces, at) and not blocks.is_good(verdicts, at)
}

// No byte is missing, every dispute is confirmed, and every bad block was heard three times.
spec fn has_nothing_to_ask(bulletin: Bulletin, verdicts: Map<Size, Verdict>) -> Bool {
  every at in 0..bulletin.id.size {
    was_heard(bulletin.pieces, at)
      and (not is_in_doubt(bulletin, verdicts, at) or bulletins.is_confirmed(bulletin.pieces, at))
      and (not blocks.is_bad(verdicts, at) or bulletins.hearings(bulletin.pieces, at) >= 3)
  }
}

// The byte is missing, disputed or in a bad block.
spec fn is_wanted(bulletin: Bulletin, verdicts: Map<Size, Verdict>, at: Int) -> Bool {
  0 <= at < bulletin.id.size
    and (not was_heard(bulletin.pieces, at)
      or is_in_doubt(bulletin, verdicts, at)
      or blocks.is_bad(verdicts, at))
}

// The ranges to ask for, for a bulletin that didn't verify. There may be none if its sums are
// asked for too.
pub fn ranges_for(
  bulletin: Bulletin,
  max_ranges: MaxRanges,
  asks_for_sums: Bool = false,
) -> List<Span> {
  claim result.size <= max_ranges and are_apart(result)
  claim every at in 0..bulletin.id.size {
    if is_wanted(bulletin, blocks.judge(bulletin), at) { covers(result, at) }
  }

  // It's for the whole bulletin just when nothing else is left. Otherwise it asks for other bytes
  // only to bridge, only when it must, and the smallest stretches first.
  claim if not asks_for_sums and has_nothing_to_ask(bulletin, blocks.judge(bulletin)) {
    result == [Span { start: 0, end: bulletin.id.size }]
  } else {
    judged = blocks.judge(bulletin)
    ranges.ends_are_wanted(result, at => is_wanted(bulletin, judged, at))
      and ranges.bridges_only_when_full(result, max_ranges, at => is_wanted(bulletin, judged, at))
      and ranges.bridges_the_smallest(result, at => is_wanted(bulletin, judged, at))
  }

  lined_up = sections.of(bulletin.pieces)
  verdicts = blocks.judge(bulletin)

  prove bulletin.holes.is_empty()
      == every at in 0..bulletin.id.size { was_heard(bulletin.pieces, at) } by {
    prove if bulletin.holes.size > 0 { covers(bulletin.holes, bulletin.holes[0].start) }
  }

  prove every at: Int {
    is_disputed(bulletin.pieces, at) == any section in lined_up { section.differs_at(at) }
  }

  // The checksum fails though there's nothing left to ask about, so any byte may be the wrong one.
  // So may any sum.
  if not asks_for_sums
      and bulletin.holes.is_empty()
      and lined_up.all(section => is_confirmed(section, verdicts))
      and blocks.are_bad_ones_heard_thrice(verdicts) {
    return [bulletin.span()]
  }

  wanted =
    bulletin.holes + disputed_spans(lined_up, verdicts) + blocks.bad_spans(bulletin, verdicts)
  prove every at: Int { covers(wanted, at) == is_wanted(bulletin, verdicts, at) }
  ranges.fit(wanted, max_ranges)
}

pub fn line_for(bulletin: Bulletin, max_ranges: MaxRanges, can_get_sums: Bool) -> Text {
  asks_for_sums = can_get_sums and bulletin.lacks_sums()
  asked = ranges_for(bulletin, max_ranges, asks_for_sums)
  var line = bulletin.id.text()
  if not asked.is_empty() { line.add(" {spans.format(asked)}") }
  if asks_for_sums { line.add(" sums") }
  "{line}\n"
}
