// Keeps bulletins in a folder. This module locks it, and decides what happens to its files and in
// what order. Each kind of file has a module of its own, as does what's in memory (holdings.stet).
//
// - pieces.log has each piece, line of sums and dismissal (log_file.stet).
// - sealed/ has a plain file for each sealed bulletin (sealed.stet).
// - appending tells of an append that didn't finish (marker.stet).
// - unreadable-1, unreadable-2 and so on have what was taken out of the log (unreadable.stet).
//
// The lock only keeps out other commands. So that an operator can move the store at any time, its
// files are reached through the open folder, and not by their paths.
import io
import ./bulletins { Bulletin }
import ./carrying
import ./folders
import ./holdings { Holdings, dismisses, follows, holds, holds_batch, keeps_all }
import ./identity { Id }
import ./log_file { LogFile }
import ./marker
import ./records { Record, mentions }
import ./sealed { SealedFiles }
import ./verifying { Verified }

pub type Store {
  folder: io.Folder,
  log: LogFile,
  sealed_files: SealedFiles,
  // The name or id that the command was given, if any.
  about: Text?,
  lock: io.Lock,
  pub readonly held: Holdings = Holdings.new(),
  // The unsealed bulletins whose sealed files couldn't be read or saved, and why.
  pub readonly bad_files: Map<Id, io.Error> = Map(),
}
  // Nothing but sealing lets go of a bulletin, or of any of its pieces or sums.
  claim every method except [seal, seal_finished] { keeps_all(old @held.unsealed, @held.unsealed) }
  claim every method {
    every id, _ in old @bad_files { @bad_files.has(id) }
  }
  // Only a record dismisses a bulletin or brings it back.
  claim every method except [append, take_in] { @held.dismissed == old @held.dismissed }
  // The log's unreadable bytes are only forgotten once they've been set aside.
  claim every method { log_file.keeps_unreadable(old @log, @log) }

pub type State = sealed(Verified) | unsealed(Bulletin)

// Readers can share a store, but a writer waits until it's alone.
pub type Access = reading | writing

// A sealed file for the bulletin was read, and it verified.
spec fn was_found_sealed(id: Id) -> Bool {
  any Store.read_sealed returned some(verified) { verified.id == id }
}

pub fn create_if_missing(folder: Path) { sealed.create_if_missing(folder) }

spec fn is_left_out(id: Id, access: Access, about: Str?) -> Bool {
  access is :reading and about is some(name_or_id) and not id.is_called(name_or_id)
}

// A reader that's about one bulletin takes in no other's records, so that it doesn't touch their
// sealed files. A writer needs them all, in case it has to clean the log, but says nothing of the
// others' files.
pub fn open(path: Path, access: Access, about: Str? = none) -> Store {
  claim before LogFile.read { io.Folder.lock returned _ }
  claim if succeeds {
    any LogFile.read returned logged {
      every record in logged {
        holds(result.held.unsealed, record)
          or was_found_sealed(record.id())
          or is_left_out(record.id(), access, about)
      }
    }
  }

  claim if succeeds {
    any LogFile.read returned logged {
      every id: Id {
        is_left_out(id, access, about) or result.held.dismissed.has(id) == dismisses(logged, id)
      }
    }
  }

  // Only a store with every record gets the lock that it takes to change the log.
  claim before io.Folder.lock(_, _, shared) { shared or access is :writing }

  is_reader = access is :reading
  folder = if is_reader { io.Folder.open_to_read(path) } else { io.Folder.open_to_edit(path) }
  lock = folder.lock(shared: is_reader)
  var log = log_file.locate(folder, path)
  sealed_files = sealed.locate(folder, path)
  var heard = log.read(folder)
  if is_reader and about is some(name_or_id) {
    heard.retain(record => record.id().is_called(name_or_id))
  }

  var store = Store { folder, log, sealed_files, about, lock }
  store.take_in(heard)
  store
}

fn Store.take_in(edit self, take heard: List<Record>) {
  // No trouble with a sealed file costs a record.
  claim every record in old heard {
    holds(@held.unsealed, record) or was_found_sealed(record.id())
  }

  // Later records don't reopen a sealed bulletin, or one that may be sealed.
  claim every id, _ in @held.unsealed {
    (old @held.unsealed).has(id) or Store.read_sealed(_, id) returned none or @bad_files.has(id)
  }

  claim every id, _ in @bad_files {
    (old @bad_files).has(id) or Store.read_sealed(_, id) failed _
  }

  claim follows(@held.dismissed, old @held.dismissed, old heard)
  claim every id: Id {
    mentions(old heard, id) or @held.unsealed.get(id) == (old @held.unsealed).get(id)
  }

  @held.track_dismissals(heard)

  by_id = holdings.batches_of(heard)
  spec batches = by_id.entry_list()
  spec var seen = 0
  prove every i in 0..batches.size { mentions(old heard, batches[i].key) }
  for id, batch in take by_id {
    invariant every other: Id {
      mentions(old heard, other) or @held.unsealed.get(other) == (old @held.unsealed).get(other)
    }

    invariant every i in 0..seen {
      was_found_sealed(batches[i].key)
        or holds_batch(@held.unsealed, batches[i].key, batches[i].value)
    }

    spec seen += 1

    if @held.unsealed.has(id) or not @is_found_sealed(id) { @held.add(id, batch) }
  }
}

// A file that can't be read is noted as bad, and its bulletin's records are kept.
fn Store.is_found_sealed(edit self, id: Id) -> Bool {
  verified = @read_sealed(id) catch failure {
    @bad_files[id] = failure
    none
  }

  verified is not none
}

// A damaged file counts as not sealed, so its bulletin is requested again and sealed over it.
fn Store.read_sealed(self, id: Id) -> Verified? {
  claim if succeeds and result is some(verified) {
    verified.id == id and SealedFiles.read(_, _, id) returned :whole(verified)
  }

  claim if succeeds { SealedFiles.read never failed }
  claim if succeeds and result is none {
    every SealedFiles.read(_, _, _) returned found { found is not :whole(_) }
  }

  match take @sealed_files.read(@folder, id) {
    :whole(verified) => verified
    :missing => none
    :damaged => {
      if @is_of_interest(id) {
        Log.line("bulletins: the sealed copy of {id.text()} is damaged")
      }

      none
    }
  }
}

// Whether this command should report damage to the bulletin's sealed file.
fn Store.is_of_interest(self, id: Id) -> Bool {
  if @about is some(name_or_id) and not id.is_called(name_or_id) { return false }
  not @held.dismissed.has(id)
}

// Once this returns, the records survive a crash or a power cut.
pub fn Store.append(edit self, take heard: List<Record>) {
  claim if succeeds { LogFile.add(_, _, old heard) returned _ }
  claim if succeeds {
    every record in old heard {
      holds(@held.unsealed, record) or was_found_sealed(record.id())
    }
  }

  claim if succeeds { follows(@held.dismissed, old @held.dismissed, old heard) }

  // A bulletin that has none of the records is left as it was.
  claim every id: Id {
    mentions(old heard, id) or @held.unsealed.get(id) == (old @held.unsealed).get(id)
  }

  // The records go at the end of the log that was read, or of the one that has just replaced it.
  claim before LogFile.add(log, _, _) {
    log.end == old @log.end or any Store.clean returned cleaning { log.end == cleaning.after }
  }

  // Nothing is added to a log that's in doubt, and the marker stays unless the sync succeeds.
  claim before LogFile.add {
    marker.is_log_in_doubt returned false or Store.clean returned _
  }

  claim before LogFile.add { io.Folder.save(_, marker.name, _, _, _) returned _ }
  claim before io.Folder.remove(_, name, _) { name != marker.name or LogFile.add returned _ }

  if marker.is_log_in_doubt(@folder, @log.end) { _ = @clean() }
  marker.set(@folder, @log.end)
  @log.add(@folder, heard)
  marker.clear(@folder)
  @take_in(heard)
}

// Seals every bulletin that verifies, including any that a crash stopped short of sealing, and
// passes on each one's id once its file is durable. One whose file is bad stays unsealed.
pub fn Store.seal_finished(edit self, on_sealed: fn(Id)) {
  // No trouble with one bulletin's file stops the others.
  claim succeeds
  claim every id, bulletin in @held.unsealed {
    verifying.assemble(bulletin) returned none or (old @bad_files).has(id) or failed_to_save(id)
  }

  // A file that couldn't be read isn't replaced, and one that couldn't be saved is recorded.
  claim before Store.seal(_, verified) { not (old @bad_files).has(verified.id) }
  claim every id: Id {
    @bad_files.has(id) == ((old @bad_files).has(id) or failed_to_save(id))
  }

  // A bulletin leaves `unsealed` only once it's saved, and the others stay as they were.
  claim every id, bulletin in old @held.unsealed {
    @held.unsealed.get(id) == bulletin or was_saved(id)
  }

  claim before Store.seal(_, verified) { verifying.assemble returned some(verified) }

  in_order = @held.unsealed.keys().sorted_by(id => id.text())
  for done, id in in_order {
    invariant every key, bulletin in @held.unsealed {
      in_order[done..].has(key) or verifying.assemble(bulletin) returned none or @bad_files.has(key)
    }

    if @bad_files.has(id) { continue }
    verified = verifying.assemble(@held.unsealed[id]) else continue
    @seal(verified) catch failure {
      @bad_files[id] = failure
      continue
    }

    on_sealed(id)
  }
}

spec fn was_saved(id: Id) -> Bool {
  any Store.seal(_, verified) returned _ { verified.id == id }
}

spec fn failed_to_save(id: Id) -> Bool {
  any Store.seal(_, verified) failed _ { verified.id == id }
}

fn Store.seal(edit self, verified: Verified) {
  claim before SealedFiles.save(files, _, saved) {
    files == old @sealed_files and saved == verified
  }

  claim never uses files except [SealedFiles.save]
  claim if succeeds { SealedFiles.save returned _ }
  claim if fails {
    identical(@held.unsealed, old @held.unsealed)
  } else {
    not @held.unsealed.has(verified.id)
  }

  claim every id: Id {
    id == verified.id or @held.unsealed.get(id) == (old @held.unsealed).get(id)
  }

  @sealed_files.save(@folder, verified)
  @held.release(verified.id)
}

// The log's size before and after it was cleaned.
pub data Cleaning { before: Size, after: Size }

// Replaces the log with one that only carries forward the records of unsealed bulletins, and the
// dismissals that still hold.
pub fn Store.clean(edit self) -> Cleaning { @replace_log(carrying.log_for(@held)) }

// Cleans a log of at least `min_size` bytes, if that would halve it.
pub fn Store.clean_if_due(edit self, min_size: Size) -> Cleaning? {
  if @log.end < min_size { return none }

  carried = carrying.log_for(@held)
  if carried.size <= @log.end / 2 { @replace_log(carried) } else { none }
}

fn Store.replace_log(edit self, log: [u8]) -> Cleaning {
  proved require carrying.carries_all(log, @held)
  claim if succeeds { @log.end == result.after }
  claim before LogFile.replace(file, _, saved) { file == old @log and saved == log }
  claim never uses folders.save_if_unchanged except [LogFile.replace]

  // A run that was killed may have left a sealed file whose name isn't durable yet. Its records
  // mustn't be dropped until it is.
  claim before folders.save_if_unchanged {
    io.Folder.sync(_, old @sealed_files.location.name) returned _
  }

  before = @log.size()
  @sealed_files.sync(@folder)
  @log.replace(@folder, log)
  Cleaning { before, after: log.size }
}

// Every bulletin's id, in order, but for those that are dismissed.
pub fn Store.ids(self) -> List<Id> {
  claim if succeeds {
    every id, _ in @held.unsealed { result.has(id) == not @held.dismissed.has(id) }
  }

  claim if succeeds {
    every id in result { not @held.dismissed.has(id) }
  }

  var ids = Set.of(@held.unsealed.keys())
  ids.extend(@sealed_files.ids(@folder))
  ids.retain(id => not @held.dismissed.has(id))
  ids.keys().sorted_by(id => id.text())
}

// Fails if the bulletin's sealed file is bad.
pub fn Store.state(self, id: Id) -> State {
  if @bad_files.get(id) is some(failure) { fail failure }
  if @held.unsealed.get(id) is some(bulletin) { return :unsealed(bulletin) }
  if @read_sealed(id) is some(verified) {
    :sealed(verified)
  } else {
    :unsealed(Bulletin.new(id, []))
  }
}
