// What the log's records come to, in memory. This touches no file.
import ./bulletins { Bulletin }
import ./identity { Id }
import ./pieces { Piece }
import ./records { Record, mentions }
import ./sums { Sums }

pub type Holdings {
  // Every bulletin that has records in the log, unless it's known to be sealed.
  pub readonly unsealed: Map<Id, Bulletin> = Map(),
  // The bulletins whose last record is a dismissal. They keep their pieces and sums.
  pub readonly dismissed: Set<Id> = Set(),
}
  claim every id, bulletin in @unsealed { bulletin.id == id }

// The bulletin's last record is a dismissal.
pub spec fn dismisses(logged: [Record], id: Id) -> Bool {
  any index in 0..logged.size {
    logged[index] == :dismissal(id)
      and every later in index + 1..logged.size { logged[later].id() != id }
  }
}

// Each bulletin that has one of the records goes by its last, and the others are as they were.
pub spec fn follows(now: Set<Id>, was: Set<Id>, heard: [Record]) -> Bool {
  every id: Id {
    now.has(id) == if mentions(heard, id) { dismisses(heard, id) } else { was.has(id) }
  }
}

// The record is among those of its bulletin.
pub spec fn holds(unsealed: Map<Id, Bulletin>, record: Record) -> Bool {
  unsealed.get(record.id()) is some(bulletin) and record.is_among(bulletin.pieces, bulletin.sums)
}

// No bulletin has gone, and each has at most gained pieces and sums.
pub spec fn keeps_all(was: Map<Id, Bulletin>, now: Map<Id, Bulletin>) -> Bool {
  every id, bulletin in was {
    now.get(id) is some(kept)
      and bulletin.pieces.is_prefix_of(kept.pieces)
      and bulletin.sums.is_prefix_of(kept.sums)
  }
}

pub fn Holdings.new() -> Holdings { Holdings {} }

pub fn Holdings.track_dismissals(edit self, heard: [Record]) {
  claim follows(@dismissed, old @dismissed, heard)

  for done, record in heard {
    invariant follows(@dismissed, old @dismissed, heard[..done])

    match record {
      :piece(piece) => _ = @dismissed.swap_remove(piece.id)
      :sums(line) => _ = @dismissed.swap_remove(line.id)
      :dismissal(id) => @dismissed.add(id)
    }
  }
}

// One bulletin's pieces and sums, in order. Its holes aren't worked out until it's known to be
// unsealed.
pub data Batch { pieces: List<Piece> = [], sums: List<Sums> = [] }

// The batches are in the order that their bulletins are first mentioned.
pub fn batches_of(take heard: List<Record>) -> Map<Id, Batch> {
  claim every record in old heard {
    result.get(record.id()) is some(batch) and record.is_among(batch.pieces, batch.sums)
  }

  claim every id, _ in result { mentions(old heard, id) }

  var by_id = Map<Id, Batch>()
  for done, record in take heard {
    invariant every i in 0..done {
      by_id.get((old heard)[i].id()) is some(batch)
        and (old heard)[i].is_among(batch.pieces, batch.sums)
    }

    match take record {
      :piece(piece) => by_id.get_or_insert(piece.id, Batch {}).pieces.push(piece)
      :sums(line) => by_id.get_or_insert(line.id, Batch {}).sums.push(line)
      // The bulletin may have no other record, and its sealed file still has to be looked at.
      :dismissal(id) => _ = by_id.get_or_insert(id, Batch {})
    }
  }

  by_id
}

pub spec fn holds_batch(unsealed: Map<Id, Bulletin>, id: Id, batch: Batch) -> Bool {
  unsealed.get(id) is some(kept)
    and (every piece in batch.pieces { kept.pieces.has(piece) })
    and every line in batch.sums { kept.sums.has(line) }
}

pub fn Holdings.add(edit self, id: Id, take batch: Batch) {
  claim holds_batch(@unsealed, id, old batch) and keeps_all(old @unsealed, @unsealed)
  claim every other: Id {
    other == id or @unsealed.get(other) == (old @unsealed).get(other)
  }

  if edit @unsealed.get(id) is some(bulletin) {
    // allow(slow-guard): adding visits each of these pieces anyway
    bulletin.add(batch.pieces, batch.sums)
  } else {
    @unsealed[id] = Bulletin.new(id, batch.pieces, batch.sums)
  }
}

// Lets go of a bulletin that has been sealed. If it's dismissed, it stays so.
pub fn Holdings.release(edit self, id: Id) { _ = @unsealed.swap_remove(id) }
