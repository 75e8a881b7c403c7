// Runs the real main on a simulated machine. Most such tests are in end_to_end/, by topic, and this
// has the helpers that several topics share.
import server/scenarios { CommandResult, main_host, read_file_bytes, run_command, write_file }
import ./identity { Id }
import ./pieces { Piece }

pub const truth = "gale warning"
pub const id = "wx@12-4f3e0beb"

// Two more bulletins, whose contents are their names here.
pub const hello = "a.txt@5-3610a686"
pub const world = "b.txt@5-3a771143"

// A line for a piece of the bulletin whose true content is `content`. The text needn't agree.
pub fn line_of(name: Name, content: Str, offset: Size, text: Str) -> Text {
  "{Piece { relay: "RELAY", id: Id.of(name, content), offset, bytes: text.bytes }.line()}\n"
}

// The same, for the bulletin that most tests use.
pub fn line(offset: Size, text: Str) -> Text { line_of("wx", truth, offset, text) }

// The machine has no store yet. Its files `front` and `back` have overlapping halves of `truth`.
pub fn with_tool(scene: fn()) {
  front = line(0, "gale war")
  back = line(5, "warning")
  scenarios.run(main, autostart: false, files: [("front", front), ("back", back)], scene)
}

// Runs a command that has to succeed with no complaint.
pub fn output_of(arguments: Str, input: Str = "") -> Text {
  ran = run_command(arguments, input: input)
  expect ran.exit_code == 0 and ran.stderr == ""
  ran.stdout
}

pub fn refusal(message: Str) -> CommandResult {
  CommandResult { exit_code: 1, stderr: "bulletins: {message}\n" }
}

pub fn bytes_in(name: Str) -> List<u8> {
  read_file_bytes("store/{name}") else panic("there's no {name}")
}

// Puts these bytes in place of the store's log, or makes a store that has them.
pub fn write_log(log: [u8]) {
  if read_file_bytes("store/pieces.log") is none { _ = output_of("receive") }
  write_file("store/pieces.log", log)
}

pub fn on_the_machine(change: fn() fails io.Error) {
  main_host().run_function(() => change() catch e { panic("{e}") })
}

// The log then has a sealed bulletin, and a partial one with a repeat and a dispute.
pub fn hear_a_mixture() {
  news = line_of("news", "73", 0, "73")
  _ = output_of("receive", line(0, "gale ").repeat(2) + line(0, "p") + news)
}

// The commands that another is tried against.
pub table Concurrent | arguments: Str {
  front              | "receive front"
  back               | "receive back"
  clean              | "clean"
  list               | "list"
}

test "each kind of failure has its exit code" with scenarios {
  with_tool(() => {
    expect output_of("--store other receive") == "logged 0 pieces\n"
    expect run_command("--store other read wx") == refusal("no bulletin is called wx")
    expect run_command("frobnicate").exit_code == 2
    expect run_command("list").exit_code == 3
    expect run_command("receive x")
      == CommandResult { exit_code: 3, stderr: "bulletins: \"x\": no such file or folder\n" }
  })
}
