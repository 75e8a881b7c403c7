// What a command has to tell its user. Every command fills a Report, and main prints it.
import io
import ./identity { Id }

// A command adds to this as it goes, so that what was done is still told if a later step fails.
pub data Report {
  output: List<u8> = [],
  // The sealed files that it couldn't read or save, and went on without.
  bad_files: Map<Id, io.Error> = Map(),
  has_bad_line: Bool = false,
}

pub fn Report.add(edit self, text: Str) { @output.extend(text) }

pub fn Report.add_line(edit self, line: Str) {
  @output.extend(line)
  @output.push('\n')
}

// A file is named once, however often it's added.
pub fn Report.add_bad_file(edit self, id: Id, failure: io.Error) { @bad_files[id] = failure }

// A command fails with this if nothing is broken, but it can't do what was asked.
pub data Refusal { message: Text }
