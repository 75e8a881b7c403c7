fn log_of(payloads: [Str]) -> List<u8> {
  var writer = Writer(0)
  for payload in payloads { writer.add(payload) }
  writer.bytes
}

fn texts_in(log: [u8]) -> List<Text> { scan(log).payloads.map(payload => payload.utf8_lossy()) }

// Their frames are at 0, 19 and 38, and end at 57.
const words: List<Str> = ["one", "two", "six"]

test "frames that were written in two turns read back" {
  var writer = Writer(57)
  writer.add("ten")
  log = log_of(words) + writer.bytes
  expect texts_in(log) == ["one", "two", "six", "ten"]
  expect scan(log).end == 76 and scan(log).unreadable == 0
}

test "a log that's cut anywhere keeps its whole frames" {
  size = each(0..=57)
  log = log_of(words)
  found = scan(log[..size])
  expect found.payloads == words[..size / 19].map(word => word.bytes)
  expect found.end == size - size % 19 and found.unreadable == size % 19
}

test "a flipped bit costs only its own frame" {
  at = each(0..57)
  var log = log_of(words), expected = words.map(word => word.bytes)
  log[at] ^= u8(1 << each(0..8))
  _ = expected.remove(at / 19)
  expect scan(log).payloads == expected and scan(log).unreadable == 19
}

test "zeros aren't frames" { expect scan([0; 100]).unreadable == 100 }

test "a log inside a torn frame isn't read" {
  var writer = Writer(0)
  writer.add(log_of(words))
  expect texts_in(writer.bytes[..writer.bytes.size - 1]).is_empty()
}
