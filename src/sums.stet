// The checksums of a bulletin's blocks, which tell where it's wrong.
import bytes { Bytes }
import codec
import crc
import ./identity { Id }
import ./pieces { Relay }
import ./spans { Span }

pub const block_size = 256

// The last block may be short.
pub fn block_count(id: Id) -> Size { id.size.ceil_div(block_size) }

pub fn block_span(id: Id, block: Size) -> Span {
  Span { start: block * block_size, end: min((block + 1) * block_size, id.size) }
}

// The sums of consecutive blocks, as one line gives them. Blocks are numbered from 0.
pub data Sums { relay: Relay, id: Id, first_block: Size, checksums: List<u32> }
  where checksums.size > 0, first_block + checksums.size <= block_count(id)

pub Sums is Bytes { is_saved = true }

// The sum of each block of the content, in order.
pub fn of(content: [u8]) -> List<u32> {
  content.chunks(block_size).map(block => crc.crc32(0, block))
}

pub spec fn Sums.has(self, block: Int) -> Bool {
  @first_block <= block < @first_block + @checksums.size
}

pub spec fn Sums.gives(self, block: Int, sum: u32) -> Bool {
  @has(block) and @checksums[block - @first_block] == sum
}

pub spec fn has_sum(heard: [Sums], block: Int) -> Bool {
  any line in heard { line.has(block) }
}

// The last line that has the block gives it this sum.
pub spec fn is_latest_sum(heard: [Sums], block: Int, sum: u32) -> Bool {
  any index in 0..heard.size {
    heard[index].gives(block, sum)
      and every later in index + 1..heard.size { not heard[later].has(block) }
  }
}

// The sum that counts for each block that has one.
pub fn latest(heard: [Sums]) -> Map<Size, u32> {
  claim every block: Size {
    every sum: u32 {
      (result.get(block) == sum) == is_latest_sum(heard, block, sum)
    }
  }

  claim every block: Size { result.has(block) == has_sum(heard, block) }

  var by_block = Map<Size, u32>()
  for line in heard {
    spec before = by_block
    for at, sum in line.checksums {
      invariant every block: Size {
        by_block.get(block)
          == if line.first_block <= block < line.first_block + at {
            line.checksums.get(block - line.first_block)
          } else {
            before.get(block)
          }
      }

      by_block[line.first_block + at] = sum
    }
  }

  by_block
}

// The lines, without those that later ones have wholly replaced.
pub fn still_needed(heard: [Sums]) -> List<Sums> {
  claim every line in result { heard.has(line) }
  claim every block: Int {
    every sum: u32 {
      is_latest_sum(result, block, sum) == is_latest_sum(heard, block, sum)
    }
  }

  var latest_first = List<Sums>(), given = Set<Size>()
  spec var kept = List<Sums>()
  for index, line in reverse heard {
    invariant kept.size == latest_first.size
      and every k in 0..kept.size { kept[k] == latest_first[kept.size - 1 - k] }
    invariant every block: Size {
      if given.has(block) { has_sum(heard[index..], block) }
    }

    invariant are_alike(kept, heard[index..])

    spec before = given
    var is_needed = false
    for at in 0..line.checksums.size {
      invariant every block: Size {
        if given.has(block) {
          before.has(block) or line.first_block <= block < line.first_block + at
        }
      }

      invariant is_needed
        or every block in line.first_block..line.first_block + at { before.has(block) }

      if not given.has(line.first_block + at) { is_needed = true }
      given.add(line.first_block + at)
    }

    proof one_earlier_line(line, heard[index + 1..])
    proof one_earlier_line(line, kept)
    prove heard[index..] == [line] + heard[index + 1..]
    if is_needed {
      latest_first.push(line)
      spec kept = [line] + kept
    }
  }

  latest_first.reverse()
  prove latest_first == kept
  latest_first
}

// The same blocks have sums, and the same sums count.
spec fn are_alike(a: [Sums], b: [Sums]) -> Bool {
  every block: Int {
    has_sum(a, block) == has_sum(b, block)
      and every sum: u32 { is_latest_sum(a, block, sum) == is_latest_sum(b, block, sum) }
  }
}

proof fn one_earlier_line(first: Sums, rest: [Sums]) {
  claim every block: Int {
    has_sum([first] + rest, block) == (first.has(block) or has_sum(rest, block))
  }

  claim every block: Int {
    every sum: u32 {
      is_latest_sum([first] + rest, block, sum)
        == if has_sum(rest, block) {
          is_latest_sum(rest, block, sum)
        } else {
          first.gives(block, sum)
        }
    }
  }
}

pub fn Sums.line(self) -> Text {
  hex = @checksums.map(checksum => codec.hex(checksum.be_bytes())).join("")
  "{@relay} {@id.text()} sums {@first_block * block_size} {hex}"
}
