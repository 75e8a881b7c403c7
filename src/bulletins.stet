// A bulletin that isn't sealed yet: the pieces and sums that were heard, and the map of its holes.
import ./identity { Id }
import ./pieces { Piece }
import ./spans { Span, covers, uncovered }
import ./sums { Sums }

// How many relays have their own copies tried.
pub const max_relays = 16

pub spec fn was_heard(heard: [Piece], at: Int) -> Bool {
  any piece in heard { piece.has(at) }
}

// Two pieces give different values for the byte.
pub spec fn is_disputed(heard: [Piece], at: Int) -> Bool {
  any a in heard {
    any b in heard {
      a.has(at) and b.has(at) and a.bytes[at - a.offset] != b.bytes[at - b.offset]
    }
  }
}

// How often the byte was heard with this value.
pub spec fn times_heard(heard: [Piece], at: Int, value: u8) -> Int {
  heard.sum(piece => piece.votes_for(at, value))
}

// How often the byte was heard, with any values.
pub spec fn hearings(heard: [Piece], at: Int) -> Int {
  heard.sum(piece => if piece.has(at) { piece.times } else { 0 })
}

// The last piece that has the byte gives it this value.
pub spec fn is_latest(heard: [Piece], at: Int, value: u8) -> Bool {
  any index in 0..heard.size {
    heard[index].gives(at, value)
      and every later in index + 1..heard.size { not heard[later].has(at) }
  }
}

// The last piece from the relay that has the byte gives it this value.
pub spec fn is_latest_from(heard: [Piece], relay: Str, at: Int, value: u8) -> Bool {
  any index in 0..heard.size {
    heard[index].relay == relay
      and heard[index].gives(at, value)
      and every later in index + 1..heard.size {
        not (heard[later].relay == relay and heard[later].has(at))
      }
  }
}

// Each byte has the latest value that the relay sent, or if it sent none, the latest from anyone.
pub spec fn is_copy_of(heard: [Piece], relay: Str, content: [u8]) -> Bool {
  every at in 0..content.size {
    if any piece in heard { piece.relay == relay and piece.has(at) } {
      is_latest_from(heard, relay, at, content[at])
    } else {
      is_latest(heard, at, content[at])
    }
  }
}

// The relay is one of the `count` that were heard most recently: from some piece of its own on, no
// more than that many were heard.
pub spec fn is_recent(heard: [Piece], relay: Str, count: Int) -> Bool {
  any index in 0..heard.size {
    heard[index].relay == relay and any relays: List<Text> {
      relays.size <= count and every later in index..heard.size { relays.has(heard[later].relay) }
    }
  }
}

// The byte's latest value had been heard before, or some value of it was heard three times.
pub spec fn is_confirmed(heard: [Piece], at: Int) -> Bool {
  any value: u8 {
    (is_latest(heard, at, value) and times_heard(heard, at, value) >= 2)
      or times_heard(heard, at, value) >= 3
  }
}

// The pieces and the sums are in the order that they were heard.
pub type Bulletin {
  pub readonly id: Id,
  pub readonly pieces: List<Piece>,
  pub readonly sums: List<Sums>,
  pub readonly holes: List<Span>,
}
  claim every piece in @pieces { piece.id == @id }
  claim every line in @sums { line.id == @id }
  // The holes are exactly the bytes that are in no piece.
  claim every at: Int {
    covers(@holes, at) == (0 <= at < @id.size and not was_heard(@pieces, at))
  }

pub fn Bulletin.new(id: Id, take heard: List<Piece>, take lines: List<Sums> = []) -> Bulletin {
  require heard.all(piece => piece.id == id), lines.all(line => line.id == id)
  claim result.id == id and result.pieces == old heard and result.sums == old lines

  holes = uncovered(Span { start: 0, end: id.size }, heard.map(piece => piece.span()))
  Bulletin { id, pieces: heard, sums: lines, holes }
}

pub fn Bulletin.add(edit self, take more: List<Piece>, take lines: List<Sums> = []) {
  require more.all(piece => piece.id == @id), lines.all(line => line.id == @id)
  claim @id == old @id
  claim @pieces == old @pieces + old more and @sums == old @sums + old lines

  var heard = replace(edit @pieces, [])
  heard.append(more)
  self = Bulletin.new(@id, heard, replace(edit @sums, []) + lines)
}

pub fn Bulletin.span(self) -> Span { Span { start: 0, end: @id.size } }

pub fn Bulletin.missing_size(self) -> Int { @holes.sum(hole => hole.size()) }

// Whether some block has no sum.
pub fn Bulletin.lacks_sums(self) -> Bool { sums.latest(@sums).size < sums.block_count(@id) }

// The `count` relays that were heard most recently, or all if there are fewer. The latest is first.
pub fn Bulletin.recent_relays(self, count: Size) -> List<Text> {
  claim result.size <= count
  claim every relay: Text {
    if is_recent(@pieces, relay, count) { result.has(relay) }
  }

  claim every relay in result { is_recent(@pieces, relay, count) }

  var relays = List<Text>()
  for index, piece in reverse @pieces {
    invariant relays.size <= count and relays.all_distinct(relay => relay)
    invariant every relay in relays {
      any later in index..@pieces.size { @pieces[later].relay == relay }
    }

    invariant every later in index..@pieces.size { relays.has(@pieces[later].relay) }

    if relays.has(piece.relay) { continue }
    if relays.size == count {
      // This relay is one too many for any that was last heard here or earlier.
      spec too_many = relays + [piece.relay]
      prove every others: List<Text> {
        if every later in index..@pieces.size { others.has(@pieces[later].relay) } {
          others.size > count
        }
      } by {
        pigeonhole(too_many, relay => relay, others)
      }

      break
    }

    relays.push(piece.relay)
  }

  relays
}

// The pieces, with each one that was heard again kept only where it was heard last, and counted.
// That leaves every vote, which reading is the latest, and each relay's copy, as they were.
pub fn Bulletin.distinct_pieces(self) -> List<Piece> {
  claim every piece in @pieces {
    any kept in result { kept.is_like(piece) }
  }

  claim every kept in result {
    any piece in @pieces { kept.is_like(piece) }
  }

  claim every at: Int {
    every value: u8 {
      times_heard(result, at, value) == times_heard(@pieces, at, value)
    }
  }

  claim every at: Int {
    every value: u8 {
      if is_latest(@pieces, at, value) { is_latest(result, at, value) }
    }
  }

  claim keeps_copies(@pieces, result)
  claim keeps_order(@pieces, result) and keeps_order(result, @pieces)

  var times = Map<(Str, Size, [u8]), Size>()
  for index, piece in @pieces {
    invariant every at: Int {
      every value: u8 {
        times_in(times, at, value) == times_heard(@pieces[..index], at, value)
      }
    }

    invariant every key, _ in times {
      any i in 0..index { key == key_of(@pieces[i]) }
    }

    invariant every i in 0..index { times.has(key_of(@pieces[i])) }

    times.get_or_insert(key_of(piece), 0) += piece.times
  }

  var latest_first = List<Piece>()
  for index, piece in reverse @pieces {
    // Each vote is either still in `times`, or has moved to a piece that's kept.
    invariant every at: Int {
      every value: u8 {
        times_in(times, at, value) + times_heard(latest_first, at, value)
          == times_heard(@pieces, at, value)
      }
    }

    invariant every key, _ in times {
      any i in 0..index { key == key_of(@pieces[i]) }
    }

    // What comes before a piece in `latest_first` was heard after it.
    invariant every i in index..@pieces.size {
      any k in 0..latest_first.size {
        latest_first[k].is_like(@pieces[i])
          and every j in 0..k { is_heard_after(@pieces, i, latest_first[j]) }
      }
    }

    invariant every k in 0..latest_first.size {
      any i in index..@pieces.size {
        latest_first[k].is_like(@pieces[i]) and every j in i + 1..@pieces.size {
          any m in 0..k { latest_first[m].is_like(@pieces[j]) }
        }
      }
    }

    invariant every kept in latest_first { is_heard_after(@pieces, index - 1, kept) }

    invariant every kept in latest_first {
      any heard in @pieces { kept.is_like(heard) }
    }

    invariant every i in 0..@pieces.size {
      (i < index and times.has(key_of(@pieces[i])))
        or any kept in latest_first { key_of(kept) == key_of(@pieces[i]) }
    }

    total = times.swap_remove(key_of(piece)) else continue
    latest_first.push(Piece { ..piece, times: total })
  }

  prove times.is_empty() by {
    prove if times.size > 0 { times.has(times.keys()[0]) }
  }

  spec before_reversing = latest_first
  latest_first.reverse()
  proof reversing_restores_order(@pieces, before_reversing, latest_first)
  proof reversing_adds_no_order(@pieces, before_reversing, latest_first)
  proof order_keeps_copies(@pieces, latest_first)
  latest_first
}

// A piece like this one comes after the one at `index`.
spec fn is_heard_after(heard: [Piece], index: Int, piece: Piece) -> Bool {
  any later in 0..heard.size { later > index and piece.is_like(heard[later]) }
}

// Each piece is kept, and is only followed by pieces that followed it before.
pub spec fn keeps_order(heard: [Piece], kept: [Piece]) -> Bool {
  every i in 0..heard.size {
    any k in 0..kept.size {
      kept[k].is_like(heard[i])
        and every j in k + 1..kept.size { is_heard_after(heard, i, kept[j]) }
    }
  }
}

proof fn reversing_restores_order(heard: [Piece], latest_first: [Piece], kept: [Piece]) {
  require kept.size == latest_first.size
  require every k in 0..kept.size { kept[k] == latest_first[kept.size - 1 - k] }
  require every i in 0..heard.size {
    any k in 0..latest_first.size {
      latest_first[k].is_like(heard[i])
        and every j in 0..k { is_heard_after(heard, i, latest_first[j]) }
    }
  }

  claim keeps_order(heard, kept)
}

proof fn reversing_adds_no_order(heard: [Piece], latest_first: [Piece], kept: [Piece]) {
  require kept.size == latest_first.size
  require every k in 0..kept.size { kept[k] == latest_first[kept.size - 1 - k] }
  require every k in 0..latest_first.size {
    any i in 0..heard.size {
      latest_first[k].is_like(heard[i]) and every j in i + 1..heard.size {
        any m in 0..k { latest_first[m].is_like(heard[j]) }
      }
    }
  }

  claim keeps_order(kept, heard)
}

pub proof fn order_keeps_copies(heard: [Piece], kept: [Piece]) {
  require keeps_order(heard, kept)
  require every piece in kept {
    any original in heard { piece.is_like(original) }
  }

  claim every at: Int {
    every value: u8 {
      if is_latest(heard, at, value) { is_latest(kept, at, value) }
    }
  }

  claim keeps_copies(heard, kept)

  claim every relay: Text {
    every at: Int {
      every value: u8 {
        if is_latest_from(heard, relay, at, value) { is_latest_from(kept, relay, at, value) }
      }
    }
  }
}

// Each recent relay is still recent, and every relay has the same copy.
pub spec fn keeps_copies(heard: [Piece], kept: [Piece]) -> Bool {
  every relay: Text {
    (every count: Int {
      if is_recent(heard, relay, count) { is_recent(kept, relay, count) }
    })
      and every content: List<u8> {
        if is_copy_of(heard, relay, content) { is_copy_of(kept, relay, content) }
      }
  }
}

fn key_of(piece: Piece) -> (Str, Size, [u8]) { (piece.relay, piece.offset, piece.bytes) }

// How often the pieces that are counted under their keys gave the byte this value.
spec fn times_in(times: Map<(Str, Size, [u8]), Size>, at: Int, value: u8) -> Int {
  times.entry_list()
    .sum(entry => if entry.key.2.get(at - entry.key.1) == value { entry.value } else { 0 })
}
