import file_details
import random
import system { FakeDisk }
import ./frames
import ./log_file { UnknownRecord }
import ./pieces { Piece }
import ./samples { piece_of, record_of, sums_of }
import ./spans

with Fs, Disk, FileInfo, FileControl = FakeDisk.new()

const truth = "gale warning"

fn sealed_file() -> Path { "s/sealed/{Id.of("wx", truth).text()}" }

// Opens the store afresh, as each command does, and returns how many bulletins were sealed.
fn hear(offset: Size, text: Str) -> Int {
  create_if_missing("s")
  var store = open("s", :writing), sealed_count = 0
  store.append([record_of(truth, offset, text)])
  store.seal_finished(_ => sealed_count += 1)
  sealed_count
}

fn holes() -> Text {
  match open("s", :reading).state(Id.of("wx", truth)) {
    :sealed(_) => "sealed"
    :unsealed(bulletin) => spans.format(bulletin.holes)
  }
}

test "pieces add up across runs, and later ones don't change what's sealed" {
  expect hear(5, "warning") == 0 and holes() == "0-4"
  expect hear(0, "gale war") == 1 and holes() == "sealed"
  expect hear(0, "pale morning") == 0 and holes() == "sealed"
  expect io.read(sealed_file()) == truth.bytes
}

test "a torn end is cut off before the next piece is appended" {
  _ = hear(0, "ga")
  _ = hear(2, "le")
  log = io.read("s/pieces.log")
  io.save("s/pieces.log", log[..log.size - 1])
  _ = hear(5, "warn")
  expect holes() == "2-4,9-11"
  expect frames.scan(io.read("s/pieces.log")).unreadable == 0
}

test "a damaged piece becomes a hole, and those after it are kept" {
  _ = hear(0, "ga")
  _ = hear(2, "le")
  Fs.files["s/pieces.log"][20] ^= 1
  _ = hear(5, "warn")
  expect holes() == "0-1,4-4,9-11"
}

test "a damaged sealed file isn't served, and is sealed again from the log" {
  expect hear(0, truth) == 1
  io.save(sealed_file(), "gale warming")
  expect holes() == ""
  expect hear(0, "g") == 1 and io.read(sealed_file()) == truth.bytes
}

test "a sealed file that can't be read isn't taken for a missing one" {
  expect hear(0, truth) == 1
  Fs.denied = [sealed_file().display()]
  expect holes() fails io.Error { reason: :denied, .. }
}

test "a sealed file that can't be read isn't replaced, and its pieces outlast every cleaning" {
  _ = hear(0, "gale")
  io.save(sealed_file(), "keep me")
  file_details.chmod(sealed_file(), 0o200)
  for _ in 0..4 { expect hear(0, truth) == 0 }
  expect open("s", :writing).clean_if_due(0) is not none

  // This is the cleaning that follows an append that didn't finish.
  io.save("s/appending", "0")
  expect hear(0, "g") == 0

  file_details.chmod(sealed_file(), 0o600)
  expect io.read(sealed_file()) == "keep me".bytes
  expect hear(0, "g") == 1 and io.read(sealed_file()) == truth.bytes
}

test "a whole record of no known kind stops the store from opening" {
  create_if_missing("s")
  var writer = frames.Writer(0)
  writer.add("from the future")
  io.save("s/pieces.log", writer.bytes)
  expect holes() fails UnknownRecord {}
}

test "a log is due for cleaning once it's large enough, and half of it is waste" {
  _ = hear(0, "ga")
  var store = open("s", :writing)
  expect store.clean_if_due(0) is none

  store.append([record_of(truth, 0, "ga"), record_of(truth, 0, "ga")])
  expect store.clean_if_due(store.log.end + 1) is none
  expect store.clean_if_due(store.log.end) is not none

  store.append([record_of(truth, 2, "le")])
  expect store.log.read(store.folder)
    == [:piece(Piece { ..piece_of(truth, 0, "ga"), times: 3 }), record_of(truth, 2, "le")]
}

test "a log is due for cleaning at exactly half waste, and not before" {
  for at in 0..3 { _ = hear(at, "#") }
  for at in 0..2 { _ = hear(at, "#") }
  expect open("s", :writing).clean_if_due(0) is none

  _ = hear(2, "#")
  expect open("s", :writing).clean_if_due(0) is some(cleaning)
    and cleaning.before == 2 * cleaning.after
}

// What a failed sync lost still reads back until the power goes, so it looks like a sound log.
test "a piece isn't logged on top of bytes that a failed sync left behind" {
  _ = hear(0, "ga")
  var store = open("s", :writing)
  Disk.failing_syncs = 1
  Disk.truncate_and_reopen.answer_next(:failed(:other))
  expect store.append([record_of(truth, 2, "le")]) fails io.Error { .. }
  _ = take store
  Disk.lose_added_bytes()
  expect Disk.has_lost_writes()

  _ = hear(5, "warn")
  Disk.restart(0)
  expect holes() is "2-4,9-11" | "4-4,9-11"
}

// The gate's simulations mostly try one fault at a time. Here they come in bursts, so that the
// recovery from one fails too, and there may be a burst in every run.
test "however many of the disk's calls fail, a piece that was logged survives a power cut" {
  seed = each(0..1000)
  var rng = random.new(seed), logged = List<Size>()
  for offset in 0..8 {
    create_if_missing("s")
    var store = open("s", :writing)
    Disk.failing_calls = [rng.below(60)] + List.filled_by(rng.below(4), _ => rng.below(3))
    {
      store.append([record_of(truth, offset, truth[offset..offset + 1])])
      logged.push(offset)
      if rng.below(4) == 0 { _ = store.clean() }
    } catch io.Error(_) {}

    _ = take store
    Disk.failing_calls = []
    Disk.lose_added_bytes()
  }

  Disk.restart(seed % 9)
  kept = open("s", :reading).held.unsealed.values().flat_map(bulletin => bulletin.pieces)
  for offset in logged { expect kept.any(piece => piece.offset == offset) }
}

test "the log is only rewritten after an append that left frames in it" {
  for _ in 0..2 { _ = hear(0, "ga") }
  var store = open("s", :writing)
  Disk.failing_syncs = 1
  expect store.append([record_of(truth, 2, "le")]) fails io.Error { .. }
  _ = take store

  _ = hear(0, "ga")
  expect open("s", :reading).held.unsealed[Id.of("wx", truth)].pieces.size == 3
  expect io.list_names("s") == ["pieces.log", "sealed"]
}

test "whichever call fails while two bulletins are sealed, it costs no piece and at most one seal" {
  create_if_missing("s")
  var store = open("s", :writing), sealed_count = 0
  store.append([record_of(truth, 0, truth), record_of("73", 0, "73")])
  Disk.failing_calls = [each(0..60)]
  store.seal_finished(_ => sealed_count += 1)
  Disk.failing_calls = []
  expect sealed_count >= 1 and sealed_count + store.bad_files.size == 2
  for id, failure in store.bad_files { expect failure.path.starts_with("s/sealed/{id.text()}") }

  _ = store.clean()
  _ = take store
  Disk.restart(0)
  var reopened = open("s", :writing)
  reopened.seal_finished(_ => {})
  expect io.read(sealed_file()) == truth.bytes
  expect reopened.state(Id.of("wx", "73")) is :sealed(_)
}

// Logs a few pieces, and then inserts, removes or overwrites some of the log's bytes. Returns the
// bytes that are then in no frame. A frame is whole if it's unchanged and hasn't moved.
fn log_and_damage(edit rng: random.Rng) -> List<u8> {
  var ends: List<Int> = [0]
  for at in 0..6 {
    _ = hear(at, truth[at..at + 1])
    ends.push(io.read("s/pieces.log").size)
  }

  whole = io.read("s/pieces.log")
  var log = copy whole
  for _ in 0..1 + rng.below(3) {
    at = rng.below(log.size)
    match rng.below(6) {
      0 => log.insert(at, u8(rng.below(256)))
      1 => _ = log.remove(at)
      2 => log.extend("static")
      3 => log.truncate(at + 1)
      else => log[at] = ~log[at]
    }

    if log.is_empty() { log.push(0) }
  }

  io.save("s/pieces.log", log)
  var unreadable = List<u8>()
  for at, byte in log {
    is_in_frame = ends.find_where(end => end > at) is some(next)
      and log.slice(ends[next - 1], ends[next]) == whole[ends[next - 1]..ends[next]]
    if not is_in_frame { unreadable.push(byte) }
  }

  unreadable
}

// Every way in which the log is changed.
type Change = append | append_in_doubt | clean | append_and_clean_if_due

fn change_log(change: Change) {
  var store = open("s", :writing)
  piece = record_of(truth, 11, "g")
  match change {
    :append => store.append([piece])
    :append_in_doubt => {
      io.save("s/appending", "unknown")
      store.append([piece])
    }
    :clean => _ = store.clean()
    :append_and_clean_if_due => {
      store.append(List.filled(20, piece))
      cleaning = store.clean_if_due(0)
      expect cleaning is not none
    }
  }
}

// What has been set aside, the latest file first. A log's end is set aside before its middle.
fn set_aside_files() -> List<List<u8>> {
  names = io.list_names("s").filter(name => name.starts_with("unreadable-"))
  var contents = List<List<u8>>()
  for number in reverse 1..=names.size { contents.push(io.read("s/unreadable-{number}")) }
  contents
}

test "however the log is damaged and changed, just its unreadable bytes are saved, once" {
  var rng = random.new(each(0..100))
  unreadable = log_and_damage(edit rng)
  for _ in 0..2 { change_log(Change.all[rng.below(4)]) }
  change_log(:clean)

  Disk.restart(0)
  expect set_aside_files().join([]) == unreadable
  expect set_aside_files().all(content => not content.is_empty())
}

// One run is stopped by a failing call or a power cut, and a cleaning then saves whatever is left.
test "whatever fails, no unreadable byte leaves the log until it's safe in another file" {
  var rng = random.new(each(0..1500))
  unreadable = log_and_damage(edit rng)
  if rng.below(2) == 0 {
    Disk.power_loss_after = rng.below(30)
  } else {
    Disk.failing_calls = [rng.below(90)] + List.filled_by(rng.below(3), _ => rng.below(3))
  }

  change_log(Change.all[rng.below(4)]) catch io.Error(_) {}
  Disk.failing_calls = []
  Disk.restart(rng.below(9))
  change_log(:clean)

  // A torn append may have added bytes of its own, and some may have been saved twice.
  expect is_in_order_among(unreadable, set_aside_files().join([]))
}

fn is_in_order_among(wanted: [u8], all: [u8]) -> Bool {
  var found = 0
  for byte in all {
    if wanted.get(found) == byte { found += 1 }
  }

  found == wanted.size
}

fn dismiss() {
  var store = open("s", :writing)
  store.append([:dismissal(Id.of("wx", truth))])
}

fn is_listed() -> Bool { open("s", :reading).ids().has(Id.of("wx", truth)) }

test "a dismissed bulletin is hidden until it's heard again, and loses nothing" {
  (is_cleaned, repeat) = (each(false, true), each(record_of(truth, 0, "ga"), :sums(sums_of(truth))))
  _ = hear(0, "ga")
  _ = hear(5, "warn")
  for _ in 0..2 {
    dismiss()
    if is_cleaned { change_log(:clean) }
    expect not is_listed()

    var store = open("s", :writing)
    store.append([repeat])
    if is_cleaned { _ = store.clean() }
    _ = take store
    expect is_listed() and holes() == "2-4,9-11"
  }
}

test "cleaning keeps only a dismissal that still holds, after the pieces" {
  for _ in 0..2 {
    _ = hear(0, "ga")
    dismiss()
  }

  var store = open("s", :writing)
  _ = store.clean()
  piece = piece_of(truth, 0, "ga")
  expect store.log.read(store.folder) == [:piece(Piece { ..piece, times: 2 }), :dismissal(piece.id)]

  store.append([:piece(piece)])
  _ = store.clean()
  expect store.log.read(store.folder) == [:piece(Piece { ..piece, times: 3 })]
}

test "a dismissal doesn't stop a seal that was due, and holds whatever becomes of that file" {
  expect hear(0, truth) == 1
  io.remove(sealed_file())
  dismiss()
  expect not is_listed()

  var store = open("s", :writing)
  store.seal_finished(_ => {})
  _ = store.clean()
  _ = take store
  expect not is_listed() and holes() == "sealed"

  io.save(sealed_file(), "gale warming")
  expect not is_listed()
}

// Logs a piece with these bytes between two honest ones, and returns where its frame is.
fn log_among_others(folder: Path, content: [u8], is_cleaned: Bool) -> spans.Span {
  create_if_missing(folder)
  var store = open(folder, :writing)
  store.append([record_of(truth, 0, "gale")])
  start = store.log.end
  id = Id { name: "x", size: content.size, checksum: 0 }
  hostile = Piece { relay: "N0BAD", id, offset: 0, bytes: content }
  store.append([:piece(hostile)])
  if is_cleaned { _ = store.clean() }
  end = store.log.end
  store.append([record_of(truth, 5, "warn")])
  spans.Span { start, end }
}

// The sender has this program, and knows all that the station has heard. So it logs zeros in a
// store of its own, to see what becomes of each byte. It then fills its piece with frames that make
// up for that, one for each guess at how far into the frame the piece's bytes begin.
fn forged_content(payload: [u8], is_cleaned: Bool) -> List<u8> {
  (guesses, forged_size) = (100, 16 + payload.size)
  var content = List.filled(guesses * forged_size, u8(0))
  frame = log_among_others("rehearsal", content, is_cleaned)
  rehearsed = io.read("rehearsal/pieces.log")
  for guess in 0..guesses {
    at = guess * forged_size
    var writer = frames.Writer(frame.start + guess + at)
    writer.add(payload)
    for index, byte in writer.bytes { content[at + index] = byte ^ rehearsed[writer.start + index] }
  }

  content
}

test "whatever a piece holds, and however it's damaged, no other record is read from it" {
  var rng = random.new(each(0..300))
  is_cleaned = rng.below(2) == 0
  forged = [:dismissal(Id.of("wx", truth)), record_of(truth, 4, "#"), :sums(sums_of(truth))]
  payloads = forged.map(record => record.encode()) + [copy "of no known kind".bytes]
  frame = log_among_others("s", forged_content(payloads[rng.below(4)], is_cleaned), is_cleaned)

  var log = io.read("s/pieces.log")
  var expected = [record_of(truth, 0, "gale"), record_of(truth, 5, "warn")][..]
  at = frame.start + rng.below([16, 100, frame.size()][rng.below(3)])
  until = min(at + 1 + rng.below(512), frame.end)
  match rng.below(6) {
    0 => log[at] ^= u8(1 << rng.below(8))
    1 => for index in at..until { log[index] = 0 }
    2 => for index in at..until { log[index] ^= u8(1 + rng.below(255)) }
    moving => {
      match moving {
        3 => log.truncate(at)
        4 => log.insert(at, ~log[at])
        else => _ = log.remove(at)
      }

      expected = expected[..1]
    }
  }

  // The bytes that took the place of the old ones may happen to be the same.
  if log.starts_with(io.read("s/pieces.log")[..frame.end]) { return }

  io.save("s/pieces.log", log)
  var store = open("s", :writing)
  expect store.log.read(store.folder) == expected
}
