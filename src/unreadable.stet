// The store's files unreadable-1, unreadable-2 and so on. They have bytes that were taken out of
// the log because they were in no frame, and are only for the user.
import io

// There are no such bytes, or they've been saved durably as a new file.
pub spec fn are_set_aside(bytes: [u8]) -> Bool {
  bytes.is_empty()
    or any io.Folder.save_new(_, _, saved, _, durable) returned _ { saved == bytes and durable }
}

fn file_name(number: Int) -> Text { "unreadable-{number}" }

// Saves bytes that are about to leave the log, if there are any, under the first name that's free.
pub fn set_aside(folder: io.Folder, bytes: [u8]) {
  claim if succeeds { are_set_aside(bytes) }
  claim never uses files except [files.read, io.Folder.save_new]

  if bytes.is_empty() { return }

  var number = 1
  while folder.exists(file_name(number)) { number += 1 }
  folder.save_new(file_name(number), bytes)
  Log.line("bulletins: saved unreadable bytes of the log in {folder.name_of(file_name(number))}")
}
