// The framing of a log file, which lets whole records be told from torn or damaged bytes.
//
// A frame is a header and then a payload. The header has three little-endian numbers:
// - 8 bytes: the payload's size, which is never 0
// - 4 bytes: the payload's CRC-32C
// - 4 bytes: the CRC-32C of the frame's position in the file, as 8 bytes, and of those two numbers
//
// The position is checked so that a bulletin which itself holds a log isn't mistaken for frames.
import crc

const header_size = 16

// Builds frames that will be written to a file at `start`.
pub data Writer { start: Size, bytes: List<u8> = [] }

pub fn Writer.add(edit self, payload: [u8]) {
  require payload.size > 0

  at = @bytes.size
  @bytes.put_le64(u64(payload.size))
  @bytes.put_le32(crc.crc32c(0, payload))
  @bytes.put_le32(header_check(@start + at, @bytes[at..]))
  @bytes.extend(payload)
}

fn header_check(position: Size, fields: [u8]) -> u32 {
  crc.crc32c(crc.crc32c(0, u64(position).le_bytes()), fields)
}

fn payload_at(log: [u8], position: Size) -> [u8]? {
  size = try Size.of(try log.le64(position))
  payload = try log.slice(position + header_size, position + header_size + size)
  is_whole = size > 0
    and log.le32(position + 12) == header_check(position, log[position..position + 12])
    and log.le32(position + 8) == crc.crc32c(0, payload)
  if is_whole { payload } else { none }
}

// `end` is where the last whole frame ends, and `unreadable` counts the bytes that are in no frame.
pub data Scan { payloads: List<[u8]> = [], end: Size = 0, unreadable: Size = 0 }

// Finds every whole frame, including those that follow damage.
pub fn scan(log: [u8]) -> Scan {
  claim never panics
  claim terminates

  var found = Scan {}, position: Size = 0
  while position < log.size {
    if payload_at(log, position) is some(payload) {
      found.payloads.push(payload)
      position += header_size + payload.size
      found.end = position
    } else {
      position += 1
      found.unreadable += 1
    }
  }

  found
}
