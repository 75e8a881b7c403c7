// A slow, plain model of one bulletin, written from SPEC.md, NOTES.md and README.md. It shares no
// code with the program.

// `heard` has, for each byte, every value that was heard for it, in order.
pub type Model { truth: List<u8>, heard: List<List<u8>> }

pub fn Model.new(truth: [u8]) -> Model { Model { truth, heard: truth.map(_ => List<u8>()) } }

pub fn Model.hear(edit self, offset: Size, bytes: [u8]) {
  for at, byte in bytes { @heard[offset + at].push(byte) }
}

pub fn Model.is_known(self) -> Bool { @heard.any(values => not values.is_empty()) }

// This is only right for a bulletin that's so small that every combination is tried.
pub fn Model.is_sealed(self) -> Bool {
  every at in 0..@truth.size { @heard[at].has(@truth[at]) }
}

fn is_disputed(values: [u8]) -> Bool { values.any(value => value != values[0]) }

fn is_confirmed(values: [u8]) -> Bool {
  values.count(value => value == values.last()) >= 2
    or values.any(value => values.count(other => other == value) >= 3)
}

// What `list` says after the bulletin's id.
pub fn Model.summary(self) -> Text {
  if @is_sealed() { "sealed" } else { @unsealed_summary() }
}

// The same, for as long as its file hasn't been saved.
pub fn Model.unsealed_summary(self) -> Text {
  missing = @heard.count(values => values.is_empty())
  word = if missing == 0 { "unverified" } else { "partial" }
  "{word}, {missing} missing, {@heard.count(values => is_disputed(values))} disputed"
}

data Range { first: Int, last: Int }

// Starts with a range for each wanted byte, and joins the closest two until the ranges fit.
pub fn Model.request(self, max_ranges: Int) -> Text {
  var ranges = List<Range>()
  for at, values in @heard {
    if values.is_empty() or is_disputed(values) { ranges.push(Range { first: at, last: at }) }
  }

  if ranges.all(range => is_confirmed(@heard[range.first])) { return "0-{@truth.size - 1}" }

  loop {
    gaps =
      List.filled_by(ranges.size - 1, index => ranges[index + 1].first - ranges[index].last - 1)
    closest = gaps.find_last_where(gap => gap == gaps.min()) else break
    if gaps[closest] > 0 and ranges.size <= max_ranges { break }

    joined = ranges.remove(closest + 1)
    ranges[closest].last = joined.last
  }

  ranges.map(range => "{range.first}-{range.last}").join(",")
}

// One byte, as a relay sent it.
pub data Hearing { relay: Text, at: Int, value: u8 }

// The copies of the 16 relays that were heard last. There are none while a byte is missing.
pub fn relay_copies(size: Size, heard: [Hearing]) -> List<List<u8>> {
  var relays = List<Text>(), copies = List<List<u8>>()
  for hearing in reverse heard { relays.push_unique(hearing.relay) }
  for relay in relays.first_items(16) {
    var content = List<u8>()
    for at in 0..size {
      latest = heard.last_where(hearing => hearing.at == at) else return []
      own = heard.last_where(hearing => hearing.at == at and hearing.relay == relay)
      content.push(own?.value else latest.value)
    }

    copies.push(content)
  }

  copies
}
