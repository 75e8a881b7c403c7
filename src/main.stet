// The command line, the input and output, and the exit codes.
import cli
import io
import system
import ./commands
import ./cutting
import ./folders
import ./identity { Name }
import ./log_file { UnknownRecord }
import ./parsing
import ./ranges { MaxRanges }
import ./records { Record }
import ./reports { Refusal, Report }
import ./store

// Puts broadcast bulletins together from overheard pieces.
data Options {
  store: cli.File?,  // the store's folder, if it isn't ./store
  command: Command,
}

type Command =
  | receive(file: cli.File?)  // log the pieces and sums in a file or stdin, and seal what verifies
  | list                      // print a line on each bulletin
  | show(bulletin: Text)      // print a bulletin's holes, disputes, blocks and relays
  // print a repeat request for one bulletin, or for each
  | request(bulletin: Text?, RequestOptions)
  | read(bulletin: Text)     // print a sealed bulletin
  | dismiss(bulletin: Text)  // hide a bulletin, sealed or not, until it's heard again
  | clean                    // rewrite the log with only the pieces and sums of unsealed bulletins
  // print a file as pieces or as sums, to broadcast it or to answer a request
  | cut(name: Name, file: cli.File, cutting.Options)

data RequestOptions {
  ranges: MaxRanges = 8,  // the most ranges to ask for in one bulletin
  sums: Bool,             // ask for sums too, where a block has none
}

Options is cli.Cli { store as "--store DIR", command as "COMMAND" }
RequestOptions is cli.Cli { ranges as "--ranges N" }

// The store's files are only changed in these ways, so a new command has to keep their claims.
claim never uses files except [
  files.read,
  store.create_if_missing,
  io.Folder.open_to_edit,
  io.Folder.lock,
  store.Store.append,
  store.Store.seal,
  store.Store.replace_log,
]

// Every change goes through the open folder, so none can land in another store that took its path.
claim never uses files except [
  files.read,
  store.create_if_missing,
  io.Folder.open_to_edit,
  io.Folder.lock,
  io.Folder.save,
  io.Folder.save_new,
  io.Folder.remove,
  io.Folder.sync,
  io.Folder.open_appender,
  io.Appender.cut_to,
  io.Appender.add,
  io.Appender.sync,
  folders.save_if_unchanged,
]

claim before io.Folder.open_to_edit { not io.Folder.open_to_edit called }

// Only a command that has the store to itself changes it.
claim before store.Store.append { has_sole_lock() }
claim before store.Store.seal { has_sole_lock() }
claim before store.Store.replace_log { has_sole_lock() }

// A command learns what's held of a bulletin from `state`, so none lists, shows, requests or reads
// one that's dismissed.
claim before store.Store.state(opened, id) { not opened.held.dismissed.has(id) }

spec fn has_sole_lock() -> Bool { last io.Folder.lock(_, _, shared) returned _ and not shared }

const refused: u8 = 1
const file_failed: u8 = 3

// Prints the message on standard error, with any control characters escaped, and returns the code.
fn report_error(exit_code: u8, message: Str) -> u8 {
  io.report(exit_code, "bulletins: {system.unquoted_line(message)}")
}

// One bad line shouldn't cost the lines around it, so it's reported at once, and the rest are kept.
fn read_input(file: cli.File?, edit report: Report) -> List<Record> {
  var heard = List<Record>(), line_number = 0
  io.reader_or_stdin(file?.path()).each_line(line => {
    line_number += 1
    if line.trim().is_empty() { return }

    heard.push(parsing.parse(line)) catch e {
      _ = report_error(refused, "line {line_number}: {e.message}")
      report.has_bad_line = true
    }
  })

  heard
}

fn run(options: Options, edit report: Report) {
  folder: Path = options.store?.path() else "store"
  match options.command {
    :receive(file) => {
      heard = read_input(file, edit report)
      commands.receive(folder, heard, edit report)
    }
    :list => commands.list(folder, edit report)
    :show(bulletin) => commands.show(folder, bulletin, edit report)
    :request(bulletin, how) => commands.request(folder, bulletin, how.ranges, how.sums, edit report)
    :read(bulletin) => commands.read(folder, bulletin, edit report)
    :dismiss(bulletin) => commands.dismiss(folder, bulletin, edit report)
    :clean => commands.clean(folder, edit report)
    :cut(name, file, how) => cutting.cut(name, io.read(file.path()), how, edit report)
  }
}

// Prints what the command reported, even if it went on to fail, and returns the exit code.
fn run_and_print(options: Options) -> u8 {
  var report = Report {}
  run(options, edit report) catch e {
    print(report)
    fail e
  }

  print(report)

  // A bad file outranks a bad line.
  if not report.bad_files.is_empty() {
    file_failed
  } else if report.has_bad_line {
    refused
  } else {
    0
  }
}

fn print(report: Report) {
  for _, failure in report.bad_files { Log.line("bulletins: {failure}") }
  io.write_stdout(report.output)
}

fn main() -> u8 {
  options = cli.read<Options>("bulletins") catch e { return cli.report(e) }
  run_and_print(options) catch e {
    match e {
      Refusal(refusal) => report_error(refused, refusal.message)
      UnknownRecord(unknown) => io.report(file_failed, "bulletins: {unknown}")
      io.Error(failure) => io.report(file_failed, "bulletins: {failure}")
    }
  }
}
