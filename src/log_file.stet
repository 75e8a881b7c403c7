// The store's file pieces.log, which has a frame for each record, in the order that they came.
//
// The store's lock doesn't keep an operator out, so the log is only cut, added to or replaced if
// it's still as this command last saw it.
import io
import ./entries { Entry, is_log_of, masked, payloads, records_in }
import ./folders
import ./frames
import ./records { Record }
import ./unreadable { are_set_aside }

pub type LogFile {
  // Its name in the store's folder, or that of what it links to.
  name: Text,
  // What it was like when it was read, or last written. It's none if there was no log.
  seen: io.Stat? = none,
  // Where its last whole frame ends.
  pub readonly end: Size = 0,
  // Its unreadable bytes, from before that point and after it.
  skipped: List<u8> = [],
  torn_end: List<u8> = [],
}
  claim every method except [read] { keeps_unreadable(old self, self) }

// Unreadable bytes are only forgotten once they've been set aside.
pub spec fn keeps_unreadable(was: LogFile, now: LogFile) -> Bool {
  are_set_aside(was.skipped + was.torn_end)
    or (now.skipped == was.skipped
      and (now.torn_end == was.torn_end or are_set_aside(was.torn_end)))
}

// The log has a record that's whole but is of no known kind. It can't be skipped as damage, since
// cleaning would then destroy it.
pub type UnknownRecord {}

pub UnknownRecord is Shown {
  fn text(self) -> LogLine { "the log has a record that this version can't read" }
}

// `top` is the path of the store's open folder. The log has to be read before it's changed.
pub fn locate(folder: io.Folder, top: Path) -> LogFile {
  LogFile { name: folders.locate(folder, top, "{top}/pieces.log").name }
}

pub fn LogFile.size(self) -> Size { @end + @torn_end.size }

pub fn LogFile.read(edit self, folder: io.Folder) -> List<Record> {
  // Only a log that's missing counts as empty.
  claim if succeeds {
    (io.Folder.open(_, @name) returned _ and io.File.read_all returned _)
      or any io.Folder.open(_, _) failed problem { problem.reason is :missing }
  }

  // An undamaged log reads back exactly.
  claim every logged: List<Entry> {
    every io.File.read_all(_, _) returned log {
      if is_log_of(log, 0, logged) {
        succeeds and result == records_in(logged) and @end == log.size
      }
    }
  }

  // A torn or damaged end costs none of the records before it, and only that end is cut off.
  claim every logged: List<Entry> {
    every io.File.read_all(_, _) returned log {
      if succeeds and frames.begins_with(log, 0, payloads(logged)) {
        records_in(logged).is_prefix_of(result) and @end >= frames.framed_size(payloads(logged))
      }
    }
  }

  // Whatever isn't in a frame is kept, to be set aside.
  claim every frames.scan(log) returned found {
    @skipped == found.skipped and @torn_end == log[found.end..] and @end == found.end
  }

  // The log is seen before it's read, so that a change in between is noticed later.
  claim before io.File.read_all { io.File.stat returned _ }
  claim every io.File.stat(_) returned seen { @seen == seen }

  file = folder.open(@name) catch io.Error { reason: :missing, .. } { return [] }
  @seen = file.stat()
  log = file.read_all()
  found = frames.scan(log)

  // The payloads are those of the entries that were written, so each of them will decode.
  prove every logged: List<Entry> {
    if is_log_of(log, 0, logged) { found.payloads.size == logged.size }
  }

  prove every logged: List<Entry> {
    if frames.begins_with(log, 0, payloads(logged)) {
      found.payloads.size >= logged.size
        and every i in 0..logged.size { found.payloads[i] == logged[i].payload() }
    }
  }

  if found.unreadable > 0 {
    Log.line("bulletins: skipped {found.unreadable} torn or damaged bytes of the log")
  }

  @end = found.end
  @skipped = found.skipped
  @torn_end = log[found.end..]
  found.payloads.map(payload => entries.decode(payload) else fail UnknownRecord {})
}

// Cuts off any torn end, and adds the records durably.
pub fn LogFile.add(edit self, folder: io.Folder, heard: [Record]) {
  claim if succeeds { io.Appender.sync returned _ }

  claim before io.Appender.add(log, added) {
    log.size == old @end
      and any entries.draw_mask returned mask { is_log_of(added, log.size, masked(heard, mask)) }
  }

  claim before io.Appender.cut_to(_, size) { size == old @end and are_set_aside(old @torn_end) }
  claim before io.Appender.cut_to { found_log_as(old @seen) }
  claim before io.Appender.add { found_log_as(old @seen) }
  claim if succeeds { io.Appender.add returned _ }
  claim after io.Appender.add returned _ { io.Appender.sync called }

  var writer = frames.Writer(@end)
  entries.add_records(edit writer, heard, entries.draw_mask())

  // From here on, the appender notices any change by itself.
  var log = folder.open_appender(@name)
  if not folders.is_unchanged(log.file.stat(), @seen) { fail log.file.error(:changed) }

  unreadable.set_aside(folder, @torn_end)
  log.cut_to(@end)
  @torn_end = []
  log.add(writer.bytes)

  // A sync is slow, so the log is seen before it, lest a change in that time pass for this one.
  written = log.file.stat() catch failure {
    log.sync()
    fail failure
  }

  log.sync()
  @seen = io.Stat { ..written, size: log.size }
  @end = log.size
}

spec fn found_log_as(seen: io.Stat?) -> Bool {
  any io.File.stat(_) returned now { folders.is_unchanged(now, seen) }
}

// Puts a whole new log in this one's place, durably.
pub fn LogFile.replace(edit self, folder: io.Folder, log: [u8]) {
  claim if succeeds { @end == log.size }
  claim before folders.save_if_unchanged(_, name, saved, seen) {
    name == old @name and saved == log and seen == old @seen
  }

  claim before folders.save_if_unchanged { are_set_aside(old @skipped + old @torn_end) }

  unreadable.set_aside(folder, @skipped + @torn_end)
  @seen = folders.save_if_unchanged(folder, @name, log, @seen)
  @end = log.size
  @skipped = []
  @torn_end = []
}
