// Makes the log that a cleaning leaves, which carries forward only what's still needed.
import ./bulletins { Bulletin }
import ./entries { Mask, is_log_of, masked, payloads }
import ./frames
import ./holdings { Holdings, dismisses }
import ./identity { Id }
import ./records { Record }
import ./sums { is_latest_sum }

// One of the records is like each piece of the bulletin, and one gives each block's latest sum.
spec fn carries(logged: [Record], bulletin: Bulletin) -> Bool {
  (every piece in bulletin.pieces {
    any record in logged { record is :piece(kept) and kept.is_like(piece) }
  })
    and every block: Int {
      every sum: u32 {
        if is_latest_sum(bulletin.sums, block, sum) {
          any record in logged {
            record is :sums(kept) and kept.id == bulletin.id and kept.gives(block, sum)
          }
        }
      }
    }
}

// The log is whole and masked, carries every unsealed bulletin, and dismisses just those that are
// dismissed.
pub spec fn carries_all(log: [u8], held: Holdings) -> Bool {
  any mask: Mask {
    any logged: List<Record> {
      is_log_of(log, 0, masked(logged, mask))
        and (every _, bulletin in held.unsealed { carries(logged, bulletin) })
        and every id: Id { dismisses(logged, id) == held.dismissed.has(id) }
    }
  }
}

pub fn log_for(held: Holdings) -> List<u8> {
  claim carries_all(result, held)
  claim any entries.draw_mask returned mask {
    any logged: List<Record> { is_log_of(result, 0, masked(logged, mask)) }
  }

  mask = entries.draw_mask()
  var writer = frames.Writer(0)
  spec var carried = List<Record>()
  for _, bulletin in held.unsealed {
    invariant writer.start == 0 and writer.payloads == payloads(masked(carried, mask))
    invariant every id, done in held.unsealed { _rest.has(id) or carries(carried, done) }

    kept = records_to_carry(bulletin)
    entries.add_records(edit writer, kept, mask)
    spec carried += kept
  }

  // These come last, since a piece or a sum after one would undo it.
  dismissals = held.dismissed.keys().map(id => Record.dismissal(id))
  entries.add_records(edit writer, dismissals, mask)
  spec logged = carried + dismissals
  prove is_log_of(writer.bytes, 0, masked(logged, mask))
  prove every _, bulletin in held.unsealed { carries(logged, bulletin) }
  prove every id: Id { dismisses(logged, id) == held.dismissed.has(id) }
  writer.bytes
}

fn records_to_carry(bulletin: Bulletin) -> List<Record> {
  claim carries(result, bulletin)
  claim every record in result { record is not :dismissal(_) }

  var kept = List<Record>()
  for piece in take bulletin.distinct_pieces() { kept.push(:piece(piece)) }
  for line in take sums.still_needed(bulletin.sums) { kept.push(:sums(line)) }
  kept
}
