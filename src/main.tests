// Runs the real main on a simulated machine. The tests are in end_to_end/, by topic, and this has
// the helpers that several topics share.
import file_details
import sim
import server/scenarios {
  CommandResult, check_all_or_nothing, check_concurrent, main_host, power_loss, read_file,
  read_file_bytes, remove_file, run_command, start_command, write_file,
}
import ./identity { Id }
import ./pieces { Piece }

pub const truth = "gale warning"
pub const id = "wx@12-4f3e0beb"

// A line for a piece of the bulletin whose true content is `content`. The text needn't agree.
pub fn line_of(name: Name, content: Str, offset: Size, text: Str) -> Text {
  "{Piece { relay: "RELAY", id: Id.of(name, content), offset, bytes: text.bytes }.line()}\n"
}

// The same, for the bulletin that most tests use.
pub fn line(offset: Size, text: Str) -> Text { line_of("wx", truth, offset, text) }

pub fn with_tool(scene: fn()) {
  front = line(0, "gale war")
  back = line(5, "warning")
  scenarios.run(main, autostart: false, files: [("front", front), ("back", back)], scene)
}

// Runs a command that has to succeed with no complaint.
pub fn output_of(arguments: Str, input: Str = "") -> Text {
  ran = run_command(arguments, input: input)
  expect ran.exit_code == 0 and ran.stderr == ""
  ran.stdout
}

pub fn refusal(message: Str) -> CommandResult {
  CommandResult { exit_code: 1, stderr: "bulletins: {message}\n" }
}

pub fn bytes_in(name: Str) -> List<u8> {
  read_file_bytes("store/{name}") else panic("there's no {name}")
}

// Puts these bytes in place of the store's log, or makes a store that has them.
pub fn write_log(log: [u8]) {
  if read_file_bytes("store/pieces.log") is none { _ = output_of("receive") }
  write_file("store/pieces.log", log)
}

test "each kind of failure has its exit code" with scenarios {
  with_tool(() => {
    expect output_of("--store other receive") == "logged 0 pieces\n"
    expect run_command("--store other read wx") == refusal("no bulletin is called wx")
    expect run_command("frobnicate").exit_code == 2
    expect run_command("list").exit_code == 3
    expect run_command("receive x")
      == CommandResult { exit_code: 3, stderr: "bulletins: \"x\": no such file or folder\n" }
  })
}

pub table Concurrent | arguments: Str {
  front              | "receive front"
  back               | "receive back"
  clean              | "clean"
  list               | "list"
}

test "two commands at once act as if one ran after the other" with scenarios {
  set_time_limit(120s)
  (first, second) = (each(Concurrent.all), each(Concurrent.all))
  with_tool(() => {
    _ = output_of("receive", line(0, "g").repeat(2))
    check_concurrent(first.arguments, second.arguments, reads: ["list", "show wx"])
  })
}

test "a command that finds sealing left undone by a crash does it once" with scenarios {
  other = each(Concurrent.all)
  with_tool(() => {
    _ = output_of("receive", line(0, truth))
    remove_file("store/sealed/{id}")
    check_concurrent("clean", other.arguments, reads: ["list", "read wx"])
  })
}

test "while the store is being read, other readers go on and writers wait" with scenarios {
  (arguments, is_writer) = each(
    ("receive back", true),
    ("clean", true),
    ("dismiss wx", true),
    ("list", false),
    ("show wx", false),
    ("request", false),
    ("read news", false),
  )
  with_tool(() => {
    hear_a_mixture()
    running = main_host().run_function(() => {
      _lock = io.lock("store/", shared: true) catch e { panic("{e}") }
      started = start_command(arguments)
      expect (started.wait_for_exit(5s) is none) == is_writer
      started
    })

    expect running.wait_for_exit(5s) == 0
  })
}

// The log then has a sealed bulletin, and a partial one with a repeat and a dispute.
pub fn hear_a_mixture() {
  news = line_of("news", "73", 0, "73")
  _ = output_of("receive", line(0, "gale ").repeat(2) + line(0, "p") + news)
}

pub const hello = "a.txt@5-3610a686"
pub const world = "b.txt@5-3a771143"

pub fn on_the_machine(change: fn() fails io.Error) {
  main_host().run_function(() => change() catch e { panic("{e}") })
}

test "a garbled header's bulletin is dismissed, and comes back with a repeat" with scenarios {
  (real, garbled, tide) = ("wx.txt@11-0d4a1185", "wx.txt@11-0d4a1187", "tide.txt@10-09b8fdb8")
  stray = "W1AW {garbled} 0 68656c6c6f\n"
  with_tool(() => {
    lines = "N0CALL {real} 0 68656c6c6f20776f726c64\n{stray}N0CALL {tide} 0 68696768\n"
    expect output_of("receive", lines) == "logged 3 pieces\nsealed {real}\n"
    expect run_command("dismiss wx.txt") == refusal("wx.txt could be any of {real}, {garbled}")
    expect output_of("dismiss {garbled}") == "dismissed {garbled}\n"
    expect output_of("request") == "{tide} 4-9\n"
    expect output_of("read wx.txt") == "hello world"
    expect output_of("dismiss wx.txt") == "dismissed {real}\n"

    expect output_of("receive", stray) == "logged 1 piece\n"
    expect output_of("list") == """
      {tide} partial, 6 missing, 0 disputed
      {garbled} partial, 6 missing, 0 disputed

      """
  })
}

// Every command refuses the bulletin, by its name or its id, and none prints a line for it.
fn expect_to_be_unknown() {
  for command in ["show", "read", "request", "dismiss"] {
    for name in ["wx", id] {
      expect run_command("{command} {name}") == refusal("no bulletin is called {name}")
    }
  }

  for command in ["list", "request", "request --sums"] { expect output_of(command) == "" }
}

test "a dismissed bulletin is unknown, until a sum brings it back with its pieces" with scenarios {
  is_cleaned = each(false, true)
  with_tool(() => {
    _ = output_of("receive")
    expect_to_be_unknown()

    _ = output_of("receive front")
    expect output_of("dismiss wx") == "dismissed {id}\n"
    if is_cleaned { _ = output_of("clean") }
    expect run_command("receive", input: "W1AW {id} 12 23").exit_code == 1  // This isn't logged.
    expect_to_be_unknown()

    expect output_of("receive", "W1AW {id} sums 0 4f3e0beb") == "logged 0 pieces\nlogged 1 sum\n"
    expect output_of("request --sums") == "{id} 8-11\n"
    expect output_of("dismiss wx") == "dismissed {id}\n"
    expect output_of("receive back") == "logged 1 piece\nsealed {id}\n"
    expect output_of("read wx") == truth
  })
}

test "dismiss fails as show does if there's no store, or its bulletin's file can't be read"
    with scenarios {
  with_tool(() => {
    missing = run_command("show wx")
    expect missing.exit_code == 3 and run_command("dismiss wx") == missing

    _ = output_of("receive front")
    main_host().edit_disk((edit disk) => disk.denied = ["store/sealed/{id}"])
    denied = run_command("show wx")
    expect denied.exit_code == 3 and run_command("dismiss wx") == denied

    main_host().edit_disk((edit disk) => disk.denied = [])
    expect output_of("request") == "{id} 8-11\n"
  })
}

test "a bulletin whose sealed file is damaged is dismissed, and no longer reported" with scenarios {
  with_tool(() => {
    _ = output_of("receive", line(0, truth))
    _ = output_of("clean")
    write_file("store/sealed/{id}", "gale warming")
    damage = "bulletins: the sealed copy of \"{id}\" is damaged\n"
    expect run_command("dismiss wx") == CommandResult { stdout: "dismissed {id}\n", stderr: damage }
    for _ in 0..2 {
      expect_to_be_unknown()
      _ = output_of("clean")
    }

    expect read_file("store/sealed/{id}") == "gale warming"
    expect output_of("receive front") == "logged 1 piece\n"
    expect run_command("request") == CommandResult { stdout: "{id} 8-11\n", stderr: damage }
  })
}

test "dismiss says nothing of the other bulletins, and leaves them as they were" with scenarios {
  is_log_in_doubt = each(false, true)
  with_tool(() => {
    _ = output_of("receive front")
    _ = output_of("receive", "W1AW {hello} 0 68656c6c6f\nW1AW {world} 0 776f\n")
    write_file("store/sealed/{hello}", "jello")
    main_host().edit_disk((edit disk) => disk.denied = ["store/sealed/{world}"])
    if is_log_in_doubt { write_file("store/appending", "0") }
    expect output_of("dismiss wx") == "dismissed {id}\n"

    main_host().edit_disk((edit disk) => disk.denied = [])
    expect run_command("request").stdout == "{hello} 0-4\n{world} 2-4\n"
    expect run_command("clean").stdout.starts_with("sealed {hello}\n")
  })
}

test "whatever fails, a bulletin is dismissed whole or not at all" with scenarios {
  set_time_limit(120s)
  name = each("wx", "news")
  with_tool(() => {
    hear_a_mixture()
    _ = output_of("receive", "W1AW {world} 0 776f")
    check_all_or_nothing("dismiss {name}", reads: ["list", "request", "read news"], ignored_files: [
      "store/pieces.log",
    ])
  })
}

test "whatever fails, a dismissal that was reported survives a cleaning and a power cut"
    with scenarios {
  with_tool(() => {
    _ = output_of("receive", line(0, "gale war") + "W1AW {world} 0 776f")
    var report = ""
    simulate(() => {
      report = run_command("dismiss wx").stdout
      _ = run_command("clean")
    })

    // A run that failed may have dismissed it too, but hasn't promised that this will last.
    if report == "" {
      expect run_command("receive front").exit_code == 0
      expect run_command("dismiss wx").stdout == "dismissed {id}\n"
    }

    power_loss()
    expect run_command("request").stdout == "{world} 2-4\n"
    expect run_command("receive back").stdout == "logged 1 piece\nsealed {id}\n"
  })
}

test "whatever fails, a piece that was reported brings its bulletin back for good" with scenarios {
  with_tool(() => {
    _ = output_of("receive front")
    _ = output_of("dismiss wx")
    var report = ""
    simulate(() => {
      report = run_command("receive", input: line(0, "g")).stdout
      _ = run_command("clean")
    })

    if report == "" {
      expect run_command("receive", input: line(0, "g")).exit_code == 0
    }

    power_loss()
    expect run_command("request").stdout == "{id} 8-11\n"
  })
}

test "a dismissal during another command acts as if they took turns" with scenarios {
  other = each("dismiss wx", "receive front", "receive back", "clean", "request")
  with_tool(() => {
    _ = output_of("receive front")
    check_concurrent("dismiss wx", other, reads: ["list", "show wx"])
  })
}

test "a store's path may end in /., even if receive has to create it" with scenarios {
  (path, folder) = each(("store/.", "store"), ("a/b/.", "a/b"), ("a/./.", "a"), ("./.", "."))
  with_tool(() => {
    expect output_of("--store {path} receive front") == "logged 1 piece\n"
    expect output_of("--store {path} clean").starts_with("cleaned the log")
    for command in ["list", "show wx", "request"] {
      expect output_of("--store {path} {command}") == output_of("--store {folder} {command}")
    }

    expect output_of("--store {path} dismiss wx") == "dismissed {id}\n"
    expect output_of("--store {path} receive back") == "logged 1 piece\nsealed {id}\n"
    for spelling in [path, folder] { expect output_of("--store {spelling} read wx") == truth }
  })
}

test "a dismissed bulletin that's sealed again stays hidden throughout" with scenarios {
  with_tool(() => {
    _ = output_of("receive", line(0, truth))
    write_file("store/sealed/{id}", "damaged")
    expect run_command("dismiss wx").stdout == "dismissed {id}\n"
    expect output_of("receive") == "logged 0 pieces\nsealed {id}\n"
    expect_to_be_unknown()

    _ = output_of("clean")
    expect read_file("store/sealed/{id}") == truth
    expect_to_be_unknown()

    write_file("store/sealed/{id}", "damaged")
    expect_to_be_unknown()
  })
}

test "a bulletin that's sealed under a garbled name is dismissed, and comes back as it was"
    with scenarios {
  (garbled, real, wx) = ("zone3@12-a6d13ae7", "zone3@12-b0f734ab", "wx.txt@11-0d4a1185")
  is_cleaned = each(false, true)
  with_tool(() => {
    lines = "N0CALL {garbled} 0 7a6f6e6520313a2063616c6d\n"
      + "W1AW {real} 0 7a6f6e6520333a2067616c65\n"
      + "W1AW {wx} 0 68656c6c6f20776f726c64\n"
    expect output_of("receive", lines)
      == "logged 3 pieces\nsealed {wx}\nsealed {garbled}\nsealed {real}\n"
    expect run_command("read zone3") == refusal("zone3 could be any of {garbled}, {real}")
    expect output_of("dismiss {garbled}") == "dismissed {garbled}\n"
    expect output_of("--store store/. read zone3") == "zone 3: gale"

    write_file("store/sealed/{wx}", "damaged")
    dismissed = run_command("dismiss wx.txt")
    expect dismissed.exit_code == 0 and dismissed.stdout == "dismissed {wx}\n"
    expect output_of("receive") == "logged 0 pieces\nsealed {wx}\n"
    if is_cleaned { _ = output_of("clean") }
    expect output_of("list") == "{real} sealed\n"

    expect output_of("receive", "N0BAD {garbled} 8 67616c65\n") == "logged 1 piece\n"
    expect output_of("read {garbled}") == "zone 1: calm"
  })
}

// What an operator may do to a store, whatever is running. The newcomer is another store.
type Upset = store_replaced | log_replaced | log_overwritten

fn Upset.apply(self, place: Str) {
  (store, newcomer): (Path, Path) = ("./{place}/store", "./{place}/newcomer")
  on_the_machine(() => match self {
    :store_replaced => {
      io.rename(store, "./{place}/old")
      io.rename(newcomer, store)
    }
    :log_replaced => io.rename("{newcomer}/pieces.log", "{store}/pieces.log")
    :log_overwritten => {
      log = io.read("{newcomer}/pieces.log")
      file = io.open_to_write("{store}/pieces.log")
      file.resize(0)
      file.add(log)
    }
  })
}

// Every way in which a command changes the store.
table Writing     | arguments: Str {
  first_receive   | "receive back"
  sealing_receive | "receive back"
  torn_receive    | "receive back"
  doubted_dismiss | "dismiss wx"
  sealing_clean   | "clean"
}

// Makes a store for the command, and a newcomer with this many pieces. With one, the two logs are
// of one size.
fn Writing.prepare(self, place: Str, piece_count: Int) {
  heard: Text = match self {
    :first_receive => ""
    :sealing_clean => line(0, truth)
    else => line(0, "gale war")
  }

  _ = output_of("--store {place}/store receive", heard)
  log = "{place}/store/pieces.log"
  match self {
    :first_receive => remove_file(log)
    :sealing_receive => {}
    :torn_receive => write_file(log, concat([read_file_bytes(log) else [], "torn"]))
    :doubted_dismiss => write_file("{place}/store/appending", "0")
    :sealing_clean => remove_file("{place}/store/sealed/{id}")
  }

  news = line_of(
    "tx",
    "flood warning",
    0,
    "flood warning"[..if self is :sealing_clean { 12 } else { 8 }],
  )
  _ = output_of("--store {place}/newcomer receive", news.repeat(piece_count))
}

// What the store's commands and the names of its files show of it.
fn contents_of(place: Str, name: Str) -> Text {
  store: Path = "./{place}/{name}"
  var names = ""
  on_the_machine(() => names = io.walk(store, _ => true).map(entry => entry.name).join(" "))
  shown = ["list", "show tx"].map(command => run_command("--store {place}/{name} {command}").stdout)
  "{shown.join("")}{names}"
}

test "whenever a store or its log is replaced, a running command leaves the newcomer unharmed"
    with scenarios {
  set_time_limit(120s)
  (writing, upset) = (each(Writing.all), each(Upset.all))
  piece_count = if upset is :store_replaced { 2 } else { each(1, 2) }
  with_tool(() => {
    // These are the outcomes if the command comes wholly before the upset, or wholly after it.
    for place in ["before", "after"] { writing.prepare(place, piece_count) }
    newcomer = contents_of("before", "newcomer")
    its_pieces = output_of("--store before/newcomer show tx")
    before = run_command("--store before/store {writing.arguments}")
    upset.apply("after")
    after = run_command("--store after/store {writing.arguments}")

    var losses = 0, operation = 0
    loop {
      operation += 1
      place = "at{operation}"
      writing.prepare(place, piece_count)
      (ran, some(_)) = sim.pause_at_file_operation(
        operation,
        1m,
        () => run_command("--store {place}/store {writing.arguments}"),
        _ => upset.apply(place),
      ) else break

      expect ran.exit_code == 3
        or [before, after].any(
          whole => (whole.exit_code, whole.stdout) == (ran.exit_code, ran.stdout)
        )
      if run_command("--store {place}/store show tx").stdout != its_pieces { losses += 1 }
      if upset is :store_replaced and contents_of(place, "store") != contents_of("after", "store") {
        expect contents_of(place, "store") == newcomer
        expect ran.exit_code == 3 or contents_of(place, "old") == contents_of("before", "store")
      }
    }

    // Nothing can cover a write in place that comes just as a torn end is cut off.
    expect losses <= if writing is :torn_receive and upset is :log_overwritten { 1 } else { 0 }
  })
}

test "the log, sealed/ and a sealed file may be links within the store" with scenarios {
  with_tool(() => {
    write_file("store/kept/copy", "73")
    on_the_machine(() => {
      file_details.make_symlink("kept/log", "store/pieces.log")  // This leads to nothing yet.
      file_details.make_symlink("kept", "store/sealed")
      file_details.make_symlink("copy", "store/kept/news@2-6e0ed3dd")
    })

    _ = output_of("receive front")
    _ = output_of("clean")
    expect output_of("list") == "news@2-6e0ed3dd sealed\n{id} partial, 4 missing, 0 disputed\n"
    expect output_of("receive back") == "logged 1 piece\nsealed {id}\n"
    expect read_file("store/kept/{id}") == truth and not bytes_in("kept/log").is_empty()
    expect output_of("clean").ends_with(" to 0 bytes\n") and bytes_in("kept/log").is_empty()
  })
}
