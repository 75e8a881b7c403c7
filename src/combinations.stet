// Searches the combinations of disputed readings for one that gives a bulletin's checksum.
//
// A combination is the favorite readings with a few swapped for their rivals. A CRC is linear, so
// each swap flips the same bits of it whatever else is swapped, and trying a combination costs a
// few XORs however large the bulletin is.
import crc
import ./identity { Id }
import ./sections { Section }

// A dispute's position, and the rank of the reading that replaces its favorite.
data Swap { dispute: Size, rank: Size }

// The swaps are in the order of their disputes. Each hearing by which a swap is outvoted adds one
// to the cost.
data Combination { swaps: List<Swap>, cost: Int }

// Only Crc64 has `combine`, and it takes a polynomial of any width. This one is CRC-32's.
const crc32_arithmetic = crc.Crc64.of(0xedb8_8320)

// `content` holds the favorite of every dispute, and the disputes are in the order of their leads.
// Tries at most `limit` combinations, the likeliest first, and returns the content with the first
// that matches.
pub fn search(id: Id, content: [u8], disputes: [Section], limit: Size) -> List<u8>? {
  claim flipped_bits.calls.size <= limit

  wrong_bits = crc.crc32(0, content) ^ id.checksum
  flips = disputes.map(dispute => flips_by_rank(dispute, id.size))
  var untried = Heap.of([Combination { swaps: [], cost: 0 }], is_likelier)
  for _ in 0..limit {
    combination = try untried.pop(is_likelier)
    if flipped_bits(combination, flips) == wrong_bits {
      return with_swaps(content, disputes, combination.swaps)
    }

    for swaps in take successors(combination.swaps, disputes) {
      cost = swaps.sum(swap => disputes[swap.dispute].lead_over(swap.rank))
      untried.push(Combination { swaps, cost }, is_likelier)
    }
  }

  none
}

fn is_likelier(a: Combination, b: Combination) -> Bool {
  (a.cost, a.swaps.size) < (b.cost, b.swaps.size)
}

// Starting from no swaps, these steps reach every combination exactly once, and none of them makes
// a combination likelier.
fn successors(swaps: [Swap], disputes: [Section]) -> List<List<Swap>> {
  var found = List<List<Swap>>()
  last = swaps.last() else {
    if disputes.size > 0 { found.push([Swap { dispute: 0, rank: 1 }]) }
    return found
  }

  earlier = swaps[..swaps.size - 1]
  if last.rank + 1 < disputes[last.dispute].readings.size {
    found.push(earlier + [Swap { ..last, rank: last.rank + 1 }])
  }

  if last.dispute + 1 < disputes.size {
    next = Swap { dispute: last.dispute + 1, rank: 1 }
    found.push(swaps + [next])
    if last.rank == 1 { found.push(earlier + [next]) }
  }

  found
}

// For each reading, the bits of the checksum that flip when it replaces the favorite.
fn flips_by_rank(dispute: Section, bulletin_size: Size) -> List<u32> {
  favorite = crc.crc32(0, dispute.favorite().bytes)
  dispute.readings.map(reading => {
    difference = favorite ^ crc.crc32(0, reading.bytes)
    u32(crc32_arithmetic.combine(difference, 0, bulletin_size - dispute.span.end))
  })
}

fn flipped_bits(combination: Combination, flips: [List<u32>]) -> u32 {
  var bits: u32 = 0
  for swap in combination.swaps { bits ^= flips[swap.dispute][swap.rank] }
  bits
}

fn with_swaps(content: [u8], disputes: [Section], swaps: [Swap]) -> List<u8> {
  var swapped = copy content
  for swap in swaps {
    dispute = disputes[swap.dispute]
    for at, byte in dispute.readings[swap.rank].bytes { swapped[dispute.span.start + at] = byte }
  }

  swapped
}
