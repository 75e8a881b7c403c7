// What the store needs of an open folder, beyond what io.Folder has.
import file_details
import io
import system

// Where a file or a folder is, below an open folder. That reaches it by `name`, even after a move,
// but follows no link. The paths are only for following one, and `top` is the open folder's.
pub type Location { pub readonly name: Text, path: Path, top: Path }

// Finds what's at a path directly in the open folder, whose own path is `top`.
pub fn locate(folder: io.Folder, top: Path, path: Path) -> Location {
  name = path.name() else panic("the path ends in a name")
  location = Location { name: name.bytes.utf8_lossy(), path, top }
  Location { ..location, name: follow(folder, location) }
}

pub fn Location.child(self, name: Str) -> Location {
  Location { name: "{@name}/{name}", path: "{@path}/{name}", top: @top }
}

// The name in the folder that the location leads to. This fails with `changed` if there's a link to
// follow and the folder has moved.
fn follow(folder: io.Folder, location: Location) -> Text {
  (name, path, top) = (location.name, location.path, location.top)
  if folder.stat(name)?.kind is not :link { return name }

  real_top = (io.real_path(top) + "/") catch io.Error { reason: :missing, .. } {
    fail folder.error(name, :changed)
  }

  target = io.real_path(path) catch io.Error { reason: :missing, .. } {
    written = system.decode_file_name(file_details.link_target_in(folder, name))
    if written.starts_with("/") { written } else { "{real_top}{folder_part(name)}{written}" }
  }

  is_in_place = io.stat(top) is some(there) and folder.stat()?.is_same_file(there) == true
  if not is_in_place { fail folder.error(name, :changed) }
  target.strip_prefix(real_top) else fail folder.error(name, :denied)
}

// Reads a file that may be a link.
pub fn read(folder: io.Folder, file: Location) -> List<u8> {
  claim if succeeds { io.Folder.read returned result }

  folder.read(file.name) catch io.Error { reason: :link, .. } { folder.read(follow(folder, file)) }
}

// All up to the last slash, with that slash.
fn folder_part(name: Str) -> Str { name[..(name.find_last('/') else -1) + 1] }

// Whether a file that's like this `now` has nothing that it hadn't when it was `seen`. None stands
// for a missing file.
pub fn is_unchanged(now: io.Stat?, seen: io.Stat?) -> Bool {
  claim result == (now == seen or (seen is none and now is some(file) and file.size == 0))

  now == seen or (seen is none and now?.size == 0)
}

// Saves a file durably, as `Folder.save` does, but fails with `changed` unless the old one is as it
// was `seen`. Returns what the new file is like.
pub fn save_if_unchanged(folder: io.Folder, name: Str, content: [u8], seen: io.Stat?) -> io.Stat {
  claim before put_in_place(_, draft, replaced, expected) {
    replaced == name
      and expected == seen
      and io.Folder.stage(_, _, content, draft, _, true, _) returned _
  }

  claim if succeeds { put_in_place returned true }
  claim never uses files except [
    files.read,
    io.Folder.open_to_write,
    io.Folder.stage,
    io.Folder.swap,
    io.Folder.rename,
    io.Folder.rename_new,
    io.Folder.remove,
    io.Folder.sync,
  ]
  claim if succeeds {
    after put_in_place returned _ { io.Folder.sync returned _ }
  }

  // Staging would get past a file's being read-only, which a save doesn't.
  if seen is not none {
    _ = folder.open_to_write(name, create: false, durable: false)
  }

  draft = "{folder_part(name)}.bulletins-draft~"
  folder.remove(draft, durable: false)  // A run that was stopped may have left it.
  folder.stage(name, content, at: draft)
  saved = folder.stat(draft) else fail folder.error(draft, :missing)
  is_saved = put_in_place(folder, draft, name, seen)
  folder.remove(draft, durable: false)
  folder.sync(folder_part(name).trim_suffix("/"))
  if not is_saved { fail folder.error(name, :changed) }
  saved
}

// Gives the draft that name, unless the file there isn't as it was seen. Whichever of the two isn't
// wanted may be left as `draft`.
fn put_in_place(folder: io.Folder, draft: Str, name: Str, seen: io.Stat?) -> Bool {
  // The old file is only renamed over if the disk can't swap, and it was just found as it was seen.
  claim before io.Folder.rename { io.Folder.swap returned false and was_last_found(name, seen) }
  claim if succeeds and result {
    was_last_found(if io.Folder.swap returned true { draft } else { name }, seen)
  }

  now = folder.stat(name)
  if not is_unchanged(now, seen) { return false }

  if now is none {
    folder.rename_new(draft, name, durable: false)
  } else if not folder.swap(draft, name, durable: false) {
    folder.rename(draft, name, durable: false)  // This disk can't swap.
  } else if not is_unchanged(folder.stat(draft), seen) {
    // It was replaced in the instant since the check.
    _ = folder.swap(draft, name, durable: false)
    return false
  }

  true
}

spec fn was_last_found(name: Str, seen: io.Stat?) -> Bool {
  last io.Folder.stat(_, checked) returned now and checked == name and is_unchanged(now, seen)
}
