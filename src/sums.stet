// The checksums of a bulletin's blocks, which tell where it's wrong.
import codec
import crc
import ./identity { Id }
import ./pieces { Relay }

pub const block_size = 256

// The last block may be short.
pub fn block_count(id: Id) -> Size { id.size.ceil_div(block_size) }

// The sums of consecutive blocks, as one line gives them. Blocks are numbered from 0.
pub data Sums { relay: Relay, id: Id, first_block: Size, checksums: List<u32> }
  where checksums.size > 0, first_block + checksums.size <= block_count(id)

// The sum of each block of the content, in order.
pub fn of(content: [u8]) -> List<u32> {
  content.chunks(block_size).map(block => crc.crc32(0, block))
}

pub fn Sums.line(self) -> Text {
  hex = @checksums.map(checksum => codec.hex(checksum.be_bytes())).join("")
  "{@relay} {@id.text()} sums {@first_block * block_size} {hex}"
}
