// A slow, plain model of one bulletin, written from SPEC.md, NOTES.md and README.md. It shares no
// code with the program.
import crc

// `heard` has, for each byte, every value that was heard for it, in order, and `senders` who sent
// each. `relays` has the sender of every piece, and `sums` each block's latest sum.
// `is_dismissed` is true from a dismissal until the next piece or sum.
pub type Model {
  truth: List<u8>,
  heard: List<List<u8>>,
  senders: List<List<Text>>,
  relays: List<Text> = [],
  sums: List<u32?>,
  pub readonly is_dismissed: Bool = false,
}

pub fn Model.new(truth: [u8]) -> Model {
  Model {
    truth,
    heard: truth.map(_ => List<u8>()),
    senders: truth.map(_ => List<Text>()),
    sums: List.filled((truth.size + 255) / 256, none),
  }
}

pub fn Model.hear(edit self, offset: Size, bytes: [u8], relay: Str = "RELAY") {
  @is_dismissed = false
  @relays.push(relay)
  for at, byte in bytes {
    @heard[offset + at].push(byte)
    @senders[offset + at].push(relay)
  }
}

pub fn Model.hear_sum(edit self, block: Size, sum: u32) {
  @is_dismissed = false
  @sums[block] = sum
}

pub fn Model.dismiss(edit self) { @is_dismissed = true }

pub fn Model.is_known(self) -> Bool {
  not @is_dismissed
    and (@heard.any(values => not values.is_empty()) or @sums.any(sum => sum is not none))
}

// Every version of the block that may match its sum. It has no missing byte.
fn Model.versions(self, block: Size) -> List<List<u8>> {
  heard = @heard[256 * block..].first_items(256)
  senders = @senders[256 * block..].first_items(256)
  var versions: List<List<u8>> = [heard.map(values => values[values.size - 1])]

  var recent = List<Text>()
  for relay in reverse @relays { recent.push_unique(relay) }
  for relay in recent.first_items(16) {
    versions.push(List.filled_by(heard.size, at => {
      heard[at][senders[at].find_last_where(sender => sender == relay) else heard[at].size - 1]
    }))
  }

  var choices: List<List<u8>> = [[]]
  for values in heard {
    choices = Set.of(values).keys().flat_map(value => choices.map(choice => choice + [value]))
    if choices.size > 256 { return versions }
  }

  versions + choices
}

pub type Judged = unjudged | good(List<u8>) | bad

pub fn Model.verdicts(self) -> List<Judged> {
  List.filled_by(@sums.size, block => {
    sum = @sums[block] else return :unjudged
    if @heard[256 * block..].first_items(256).any(values => values.is_empty()) { return :unjudged }

    versions = @versions(block)
    matching = versions.first_where(version => crc.crc32(0, version) == sum) else return :bad
    :good(matching)
  })
}

// Whether the good blocks' matching bytes, with the latest bytes elsewhere, are the truth.
pub fn Model.is_mended_by_sums(self) -> Bool {
  verdicts = @verdicts()
  every at in 0..@truth.size {
    if verdicts[at / 256] is :good(matching) {
      matching[at % 256] == @truth[at]
    } else {
      @heard[at].last() == @truth[at]
    }
  }
}

// For each byte, whether it counts as disputed.
fn Model.disputes(self) -> List<Bool> {
  verdicts = @verdicts()
  List.filled_by(@truth.size, at => is_disputed(@heard[at]) and verdicts[at / 256] is not :good(_))
}

// For each byte, whether it's in a bad block.
fn Model.bad_bytes(self) -> List<Bool> {
  verdicts = @verdicts()
  List.filled_by(@truth.size, at => verdicts[at / 256] is :bad)
}

// This is only right for a bulletin that's so small that every combination is tried.
pub fn Model.is_sealed(self) -> Bool {
  every at in 0..@truth.size { @heard[at].has(@truth[at]) }
}

fn is_disputed(values: [u8]) -> Bool { values.any(value => value != values[0]) }

fn is_confirmed(values: [u8]) -> Bool {
  values.count(value => value == values.last()) >= 2
    or values.any(value => values.count(other => other == value) >= 3)
}

// What `list` says after the bulletin's id, for as long as its file hasn't been saved.
pub fn Model.unsealed_summary(self) -> Text {
  missing = @heard.count(values => values.is_empty())
  word = if missing == 0 { "unverified" } else { "partial" }
  "{word}, {missing} missing, {@disputes().count(is_so => is_so)} disputed"
}

data Range { first: Int, last: Int }

fn runs_of(is_marked: [Bool]) -> List<Range> {
  var ranges = List<Range>()
  for at in 0..is_marked.size {
    if not is_marked[at] { continue }
    if at == 0 or not is_marked[at - 1] { ranges.push(Range { first: at, last: at }) }
    ranges[ranges.size - 1].last = at
  }

  ranges
}

fn format(ranges: [Range]) -> Text { ranges.map(range => "{range.first}-{range.last}").join(",") }

// What `show` says of an unsealed bulletin, between its summary and its relays.
pub fn Model.details(self) -> Text {
  var text = ""
  missing = @heard.map(values => values.is_empty())
  for (word, is_marked) in [
    ("missing", missing),
    ("disputed", @disputes()),
    ("bad", @bad_bytes()),
  ] {
    if is_marked.has(true) { text.add("{word} {format(runs_of(is_marked))}\n") }
  }

  summed = @sums.count(sum => sum is not none)
  if summed > 0 { text.add("sums {summed}/{@sums.size}\n") }
  text
}

// Starts with a range for each run of wanted bytes, and joins the closest two until the ranges fit.
pub fn Model.request(self, max_ranges: Int, has_sums_option: Bool = false) -> Text {
  (disputed, bad) = (@disputes(), @bad_bytes())
  asks_for_sums = has_sums_option and @sums.any(sum => sum is none)
  is_exhausted = every at in 0..@truth.size {
    not @heard[at].is_empty()
      and (not disputed[at] or is_confirmed(@heard[at]))
      and (not bad[at] or @heard[at].size >= 3)
  }

  if is_exhausted and not asks_for_sums { return "0-{@truth.size - 1}" }

  var ranges =
    runs_of(List.filled_by(@truth.size, at => @heard[at].is_empty() or disputed[at] or bad[at]))
  while ranges.size > max_ranges {
    gaps =
      List.filled_by(ranges.size - 1, index => ranges[index + 1].first - ranges[index].last - 1)
    closest = gaps.find_last_where(gap => gap == gaps.min()) else break
    joined = ranges.remove(closest + 1)
    ranges[closest].last = joined.last
  }

  if asks_for_sums { "{format(ranges)} sums".trim() } else { format(ranges) }
}

// One byte, as a relay sent it.
pub data Hearing { relay: Text, at: Int, value: u8 }

// The copies of the 16 relays that were heard last. There are none while a byte is missing.
pub fn relay_copies(size: Size, heard: [Hearing]) -> List<List<u8>> {
  var relays = List<Text>(), copies = List<List<u8>>()
  for hearing in reverse heard { relays.push_unique(hearing.relay) }
  for relay in relays.first_items(16) {
    var content = List<u8>()
    for at in 0..size {
      latest = heard.last_where(hearing => hearing.at == at) else return []
      own = heard.last_where(hearing => hearing.at == at and hearing.relay == relay)
      content.push(own?.value else latest.value)
    }

    copies.push(content)
  }

  copies
}
