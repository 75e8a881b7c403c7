// A store that's reached by an odd path or by links, or is replaced during a command.
import file_details
import io
import sim
import server/scenarios { read_file, read_file_bytes, remove_file, run_command, write_file }
import ../main { bytes_in, id, line, line_of, on_the_machine, output_of, truth, with_tool }

test "a store's path may end in /., even if receive has to create it" with scenarios {
  (path, folder) = each(("store/.", "store"), ("a/b/.", "a/b"), ("a/./.", "a"), ("./.", "."))
  with_tool(() => {
    expect output_of("--store {path} receive front") == "logged 1 piece\n"
    expect output_of("--store {path} clean").starts_with("cleaned the log")
    for command in ["list", "show wx", "request"] {
      expect output_of("--store {path} {command}") == output_of("--store {folder} {command}")
    }

    expect output_of("--store {path} dismiss wx") == "dismissed {id}\n"
    expect output_of("--store {path} receive back") == "logged 1 piece\nsealed {id}\n"
    for spelling in [path, folder] { expect output_of("--store {spelling} read wx") == truth }
  })
}

test "the log, sealed/ and a sealed file may be links within the store" with scenarios {
  with_tool(() => {
    write_file("store/kept/copy", "73")
    on_the_machine(() => {
      file_details.make_symlink("kept/log", "store/pieces.log")  // This leads to nothing yet.
      file_details.make_symlink("kept", "store/sealed")
      file_details.make_symlink("copy", "store/kept/news@2-6e0ed3dd")
    })

    _ = output_of("receive front")
    _ = output_of("clean")
    expect output_of("list") == "news@2-6e0ed3dd sealed\n{id} partial, 4 missing, 0 disputed\n"
    expect output_of("receive back") == "logged 1 piece\nsealed {id}\n"
    expect read_file("store/kept/{id}") == truth and not bytes_in("kept/log").is_empty()
    expect output_of("clean").ends_with(" to 0 bytes\n") and bytes_in("kept/log").is_empty()
  })
}

// What an operator may do to a store, whatever is running. The newcomer is another store.
type Upset = store_replaced | log_replaced | log_overwritten

fn Upset.apply(self, place: Str) {
  (store, newcomer): (Path, Path) = ("./{place}/store", "./{place}/newcomer")
  on_the_machine(() => match self {
    :store_replaced => {
      io.rename(store, "./{place}/old")
      io.rename(newcomer, store)
    }
    :log_replaced => io.rename("{newcomer}/pieces.log", "{store}/pieces.log")
    :log_overwritten => {
      log = io.read("{newcomer}/pieces.log")
      file = io.open_to_write("{store}/pieces.log")
      file.resize(0)
      file.add(log)
    }
  })
}

// Every way in which a command changes the store.
table Writing     | arguments: Str {
  first_receive   | "receive back"
  sealing_receive | "receive back"
  torn_receive    | "receive back"
  doubted_dismiss | "dismiss wx"
  sealing_clean   | "clean"
}

// Makes a store for the command, and a newcomer with this many pieces. With one, the two logs are
// of one size.
fn Writing.prepare(self, place: Str, piece_count: Int) {
  heard: Text = match self {
    :first_receive => ""
    :sealing_clean => line(0, truth)
    else => line(0, "gale war")
  }

  _ = output_of("--store {place}/store receive", heard)
  log = "{place}/store/pieces.log"
  match self {
    :first_receive => remove_file(log)
    :sealing_receive => {}
    :torn_receive => write_file(log, concat([read_file_bytes(log) else [], "torn"]))
    :doubted_dismiss => write_file("{place}/store/appending", "0")
    :sealing_clean => remove_file("{place}/store/sealed/{id}")
  }

  news = line_of(
    "tx",
    "flood warning",
    0,
    "flood warning"[..if self is :sealing_clean { 12 } else { 8 }],
  )
  _ = output_of("--store {place}/newcomer receive", news.repeat(piece_count))
}

// What the store's commands and the names of its files show of it.
fn contents_of(place: Str, name: Str) -> Text {
  store: Path = "./{place}/{name}"
  var names = ""
  on_the_machine(() => names = io.walk(store, _ => true).map(entry => entry.name).join(" "))
  shown = ["list", "show tx"].map(command => run_command("--store {place}/{name} {command}").stdout)
  "{shown.join("")}{names}"
}

test "whenever a store or its log is replaced, a running command leaves the newcomer unharmed"
    with scenarios {
  set_time_limit(120s)
  (writing, upset) = (each(Writing.all), each(Upset.all))
  piece_count = if upset is :store_replaced { 2 } else { each(1, 2) }
  with_tool(() => {
    // These are the outcomes if the command comes wholly before the upset, or wholly after it.
    for place in ["before", "after"] { writing.prepare(place, piece_count) }
    newcomer = contents_of("before", "newcomer")
    its_pieces = output_of("--store before/newcomer show tx")
    before = run_command("--store before/store {writing.arguments}")
    upset.apply("after")
    after = run_command("--store after/store {writing.arguments}")

    var losses = 0, operation = 0
    loop {
      operation += 1
      place = "at{operation}"
      writing.prepare(place, piece_count)
      (ran, some(_)) = sim.pause_at_file_operation(
        operation,
        1m,
        () => run_command("--store {place}/store {writing.arguments}"),
        _ => upset.apply(place),
      ) else break

      expect ran.exit_code == 3
        or [before, after].any(
          whole => (whole.exit_code, whole.stdout) == (ran.exit_code, ran.stdout)
        )
      if run_command("--store {place}/store show tx").stdout != its_pieces { losses += 1 }
      if upset is :store_replaced and contents_of(place, "store") != contents_of("after", "store") {
        expect contents_of(place, "store") == newcomer
        expect ran.exit_code == 3 or contents_of(place, "old") == contents_of("before", "store")
      }
    }

    // Nothing can cover a write in place that comes just as a torn end is cut off.
    expect losses <= if writing is :torn_receive and upset is :log_overwritten { 1 } else { 0 }
  })
}
