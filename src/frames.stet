// The log's lowest layer, which lets whole payloads be told from torn or damaged bytes.
//
// A frame is a header and then a payload. The header has three little-endian numbers:
// - 8 bytes: the payload's size, which is never 0
// - 4 bytes: the payload's CRC-32C
// - 4 bytes: the CRC-32C of the frame's position in the file, as 8 bytes, and of those two numbers
//
// The position is checked so that a frame only counts where it was written. That doesn't stop a
// payload from holding one that was made for its place, so the payloads are masked (see entries).
import crc

const header_size = 16

// These bytes, which are at `start` in a file, have a frame for the payload at their index `at`.
spec fn has_frame(bytes: [u8], start: Int, at: Int, payload: [u8]) -> Bool {
  at >= 0
    and payload.size > 0
    and at + header_size + payload.size <= bytes.size
    and bytes.load_le64(at) == payload.size
    and bytes.load_le32(at + 8) == crc.crc32c_of(0, payload)
    and bytes.load_le32(at + 12)
      == crc.crc32c_of(crc.crc32c_of(0, u64.wrap(start + at).le_bytes()), bytes[at..at + 12])
    and bytes[at + header_size..at + header_size + payload.size] == payload
}

pub spec fn framed_size(payloads: [List<u8>]) -> Int {
  payloads.sum(payload => header_size + payload.size)
}

// These bytes, which are at `start` in a file, begin with a frame for each payload in turn.
pub spec fn begins_with(bytes: [u8], start: Int, payloads: [List<u8>]) -> Bool {
  every i in 0..payloads.size {
    has_frame(bytes, start, framed_size(payloads[..i]), payloads[i])
  }
}

// Builds frames that will be written to a file at `start`.
pub type Writer {
  pub readonly start: Size,
  pub readonly bytes: List<u8>,
  pub readonly payloads: ProofOnly<List<List<u8>>>,
}
  claim begins_with(@bytes, @start, @payloads) and @bytes.size == framed_size(@payloads)

pub fn Writer.new(start: Size) -> Writer {
  claim result.start == start and result.payloads.is_empty()

  Writer { start, bytes: [], payloads: proof_only([]) }
}

pub fn Writer.add(edit self, payload: [u8]) {
  require payload.size > 0
  claim @start == old @start and @payloads == old @payloads + [payload]

  at = @bytes.size
  @bytes.put_le64(u64(payload.size))
  @bytes.put_le32(crc.crc32c(0, payload))
  @bytes.put_le32(header_check(@start + at, @bytes[at..]))
  @bytes.extend(payload)
  proof frames_stay(old @bytes, @bytes, @start, @payloads)
  @payloads = proof_only(@payloads + [payload])
}

fn header_check(position: Size, fields: [u8]) -> u32 {
  crc.crc32c(crc.crc32c(0, u64(position).le_bytes()), fields)
}

fn payload_at(log: [u8], position: Size) -> [u8]? {
  claim every payload: List<u8> {
    if has_frame(log, 0, position, payload) { result is some(found) and found == payload }
  }

  size = try Size.of(try log.le64(position))
  payload = try log.slice(position + header_size, position + header_size + size)
  is_whole = size > 0
    and log.le32(position + 12) == header_check(position, log[position..position + 12])
    and log.le32(position + 8) == crc.crc32c(0, payload)
  if is_whole { payload } else { none }
}

// `end` is where the last whole frame ends, and `unreadable` counts the bytes that are in no frame.
// `skipped` has those of them that come before `end`, in order.
pub data Scan {
  payloads: List<[u8]> = [],
  end: Size = 0,
  unreadable: Size = 0,
  skipped: List<u8> = [],
}

// Finds every whole frame, including those that follow damage.
pub fn scan(log: [u8]) -> Scan {
  claim never panics
  claim terminates

  claim result.end <= log.size

  // Up to the end of the last frame, as many bytes are skipped as are in no frame.
  claim result.payloads.sum(payload => header_size + payload.size) + result.skipped.size
    == result.end

  // What was written is read back, whatever follows it.
  claim every written: List<List<u8>> {
    if begins_with(log, 0, written) {
      result.payloads.size >= written.size
        and result.end >= framed_size(written)
        and every i in 0..written.size { result.payloads[i] == written[i] }
    }
  }

  // If nothing follows it, nothing else is found.
  claim every written: List<List<u8>> {
    if begins_with(log, 0, written) and log.size == framed_size(written) {
      result.payloads.size == written.size and result.unreadable == 0
    }
  }

  var found = Scan {}, position: Size = 0
  while position < log.size {
    // The scan is at the next frame that was written, or has found them all and gone on.
    invariant every written: List<List<u8>> {
      if begins_with(log, 0, written) {
        count = min(found.payloads.size, written.size)
        (every i in 0..count { found.payloads[i] == written[i] })
          and found.end >= framed_size(written[..count])
          and (position == framed_size(written[..count])
              and found.payloads.size == count
              and found.unreadable == 0
            or position > framed_size(written) and count == written.size)
      }
    }

    if payload_at(log, position) is some(payload) {
      found.skipped.extend(log[found.end..position])
      found.payloads.push(payload)
      position += header_size + payload.size
      found.end = position
    } else {
      position += 1
      found.unreadable += 1
    }
  }

  found
}

// Adding bytes to the end disturbs no frame.
proof fn frames_stay(bytes: [u8], longer: [u8], start: Int, payloads: [List<u8>]) {
  require bytes.is_prefix_of(longer), begins_with(bytes, start, payloads)
  claim begins_with(longer, start, payloads)
}

// Frames that were built for the end of a log carry it on.
pub proof fn joined(log: [u8], earlier: [List<u8>], added: [u8], later: [List<u8>]) {
  require begins_with(log, 0, earlier), log.size == framed_size(earlier)
  require begins_with(added, log.size, later)
  claim begins_with(log + added, 0, earlier + later)

  prove every i in 0..later.size {
    has_frame(log + added, 0, framed_size((earlier + later)[..earlier.size + i]), later[i])
  } by {
    prove (earlier + later)[..earlier.size + i] == earlier + later[..i]
  }
}
