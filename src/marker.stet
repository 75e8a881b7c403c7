// The store's file `appending`, which is there from the start of an append until the log is synced.
// It has the size that the log had before.
import io

pub const name = "appending"

// The marker needn't be durable, since after a power cut the log reads as it really is.
pub fn set(folder: io.Folder, log_end: Size) { folder.save(name, "{log_end}", durable: false) }

pub fn clear(folder: io.Folder) { folder.remove(name, durable: false) }

// Whether an append that didn't finish left frames in the log. If its sync failed, they read back
// but aren't on the disk, and nor would be what's added to them. Only a new file is safe then.
pub fn is_log_in_doubt(folder: io.Folder, log_end: Size) -> Bool {
  size_before = folder.read(name) catch io.Error { reason: :missing, .. } { return false }
  size_before.to_int() != log_end
}
