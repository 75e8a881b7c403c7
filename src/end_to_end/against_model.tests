// The commands on made-up input, compared with the plain model.
import file_details
import io
import random
import server/scenarios {
  CommandResult, main_host, power_loss, read_file, read_file_bytes, run_command, write_file,
}
import ../identity { Id, Name }
import ../main { line_of, on_the_machine, output_of, refusal, with_tool }
import ../model { Model }
import ../samples { noisy_record }

// In the order of their ids. Four bytes of three values are few enough to try every combination.
table Broadcast | title: Name | content: Str {
  net           | "net"       | "abca"
  tide          | "tide"      | "cb"
  old_wx        | "wx"        | "aab"
  new_wx        | "wx"        | "bcab"
}

fn Broadcast.id(self) -> Text { Id.of(@title, @content).text() }

fn Broadcast.path(self) -> Text { "store/sealed/{@id()}" }

type Trouble = fine | unreadable | unsavable

// What should be in the store for one of the broadcasts, and what's wrong with its sealed file.
data Kept { trouble: Trouble = :fine, is_saved: Bool = false, is_in_log: Bool = true }

// With no trouble, each bulletin is saved as soon as it can be sealed.
fn untroubled(models: [Model]) -> List<Kept> {
  models.map(model => Kept { is_saved: model.is_sealed() })
}

// The command named just these bulletins' files, once each, and its exit code says so.
fn expect_to_name(ran: CommandResult, named: [Broadcast]) {
  for sent in Broadcast.all { expect ran.stderr.count(sent.path()) == Int(named.has(sent)) }
  if named.is_empty() {
    expect ran.exit_code == 0 and ran.stderr == ""
  } else {
    expect ran.exit_code == 3
  }
}

// Checks what every command that only reads says of each broadcast.
fn expect_readers_to_match(models: [Model], all: [Kept], max_ranges: Int) {
  var listed = "", requested = "", named = List<Broadcast>()
  for index, sent in Broadcast.all {
    (model, kept) = (models[index], all[index])
    if kept.trouble is :unreadable {
      named.push(sent)
      for command in ["show", "read", "request"] {
        ran = run_command("{command} {sent.id()}")
        expect ran.stdout == ""
        expect_to_name(ran, [sent])
      }

      continue
    }

    if kept.is_saved { expect read_file(sent.path()) == sent.content }
    if not model.is_known() {
      expect run_command("read {sent.id()}") == refusal("no bulletin is called {sent.id()}")
      continue
    }

    summary = "{sent.id()} {if kept.is_saved { "sealed" } else { model.unsealed_summary() }}\n"
    request = if kept.is_saved { "" } else { "{sent.id()} {model.request(max_ranges)}\n" }
    expect output_of("show {sent.id()}").starts_with(summary)
    expect output_of("request {sent.id()} --ranges {max_ranges}") == request
    if kept.is_saved { expect output_of("read {sent.id()}") == sent.content }
    listed.add(summary)
    requested.add(request)
  }

  for (command, expected) in [("list", listed), ("request --ranges {max_ranges}", requested)] {
    ran = run_command(command)
    expect ran.stdout == expected
    expect_to_name(ran, named)
  }
}

// Makes up some pieces, with about a third of their bytes garbled, and tells the models.
fn garbled_lines(edit rng: random.Rng, edit models: List<Model>, count: Int) -> Text {
  var lines = ""
  for _ in 0..count {
    index = rng.below(models.size)
    sent = Broadcast.all[index]
    offset = rng.below(sent.content.size)
    garbled = sent.content.bytes[offset..].first_items(1 + rng.below(4)).map(byte => {
      if rng.below(2) == 0 { u8('a' + rng.below(3)) } else { byte }
    })

    lines.add(line_of(sent.title, sent.content, offset, garbled.utf8_lossy()))
    models[index].hear(offset, garbled)
  }

  lines
}

fn hear_a_burst(edit rng: random.Rng, edit models: List<Model>) {
  was_sealed = models.map(model => model.is_sealed())
  count = 1 + rng.below(5)
  lines = garbled_lines(edit rng, edit models, count)
  var report = "logged {count.with_noun("piece", "pieces")}\n"
  for index, sent in Broadcast.all {
    if models[index].is_sealed() and not was_sealed[index] { report.add("sealed {sent.id()}\n") }
  }

  expect output_of("receive", lines) == report
}

// Answers every request correctly, in one burst, as a sender would.
fn answer_requests(max_ranges: Int) {
  requests = output_of("request --ranges {max_ranges}")
  var answers = ""
  for sent in Broadcast.all {
    for request in requests.lines() {
      ranges = request.strip_prefix("{sent.id()} ") else continue
      write_file("original", sent.content)
      answers.add(output_of("cut {sent.title} original --only {ranges}"))
    }
  }

  _ = output_of("receive", answers)
}

test "a store of several bulletins agrees with a plain model, until all are sealed" with scenarios {
  var rng = random.new(each(0..40))
  with_tool(() => {
    var models = Broadcast.all.map(sent => Model.new(sent.content))
    for _ in 0..6 {
      hear_a_burst(edit rng, edit models)
      if rng.below(2) == 0 { _ = output_of("clean") }
      if rng.below(3) == 0 { power_loss() }
      expect_readers_to_match(models, untroubled(models), 1 + rng.below(2))
    }

    for _ in 0..4 { answer_requests(1 + rng.below(2)) }
    for index, sent in Broadcast.all {
      if models[index].is_known() { expect output_of("read {sent.id()}") == sent.content }
    }
  })
}

// Dismisses one of the broadcasts, by its name or its id, and checks the answer against the models.
fn try_to_dismiss(edit rng: random.Rng, edit models: List<Model>) {
  chosen = Broadcast.all[rng.below(models.size)]
  word: Text = if rng.below(2) == 0 { chosen.title } else { chosen.id() }
  meant = Broadcast.all.filter(sent => {
    models[Int(sent)].is_known() and (sent.title == word or sent.id() == word)
  })

  ran = run_command("dismiss {word}")
  match meant {
    [] => expect ran == refusal("no bulletin is called {word}")
    [sent] => {
      expect ran == CommandResult { stdout: "dismissed {sent.id()}\n" }
      models[Int(sent)].dismiss()
    }
    else => {
      expect ran == refusal("{word} could be any of {meant.map(sent => sent.id()).join(", ")}")
    }
  }
}

test "dismissals agree with a plain model, through cleanings and power cuts" with scenarios {
  var rng = random.new(each(0..40))
  with_tool(() => {
    var models = Broadcast.all.map(sent => Model.new(sent.content))
    for _ in 0..5 {
      hear_a_burst(edit rng, edit models)
      for _ in 0..rng.below(4) { try_to_dismiss(edit rng, edit models) }
      if rng.below(2) == 0 { _ = output_of("clean") }
      if rng.below(3) == 0 { power_loss() }
      expect_readers_to_match(models, untroubled(models), 2)
    }
  })
}

// Gives some of the bulletins a new trouble, and mends the others' files. A link to nowhere reads
// as a missing file, but can't be saved over.
fn change_troubles(edit rng: random.Rng, edit all: List<Kept>) {
  main_host().edit_disk((edit disk) => disk.denied = [])
  for index, sent in Broadcast.all {
    edit kept = all[index]
    link: Path = "store/sealed/{sent.id()}"
    if kept.trouble is :unsavable { on_the_machine(() => io.remove(link)) }
    kept.trouble = match rng.below(4) {
      0 => :unreadable
      1 if not kept.is_saved => :unsavable
      else => :fine
    }

    match kept.trouble {
      :fine => {}
      :unreadable => main_host().edit_disk((edit disk) => disk.denied.push(sent.path()))
      :unsavable => on_the_machine(() => file_details.make_symlink("gone", link))
    }
  }
}

// Checks what a `receive` or a `clean` sealed and complained of.
fn expect_seals(ran: CommandResult, models: [Model], edit all: List<Kept>) {
  var sealed = List<Text>(), named = List<Broadcast>()
  for index, sent in Broadcast.all {
    edit kept = all[index]
    is_due = models[index].is_sealed() and not kept.is_saved
    match kept.trouble {
      :unreadable => if kept.is_in_log { named.push(sent) }
      :unsavable => if is_due { named.push(sent) }
      :fine => if is_due {
        sealed.push("sealed {sent.id()}")
        kept.is_saved = true
      }
    }
  }

  expect ran.stdout.lines().filter(line => line.starts_with("sealed")).join("\n")
    == sealed.join("\n")
  expect_to_name(ran, named)
}

test "whichever sealed files can't be read or saved, no piece or other seal is lost"
    with scenarios {
  var rng = random.new(each(0..20))
  with_tool(() => {
    var models = Broadcast.all.map(sent => Model.new(sent.content))
    var all = Broadcast.all.map(_ => Kept {})
    for index, sent in Broadcast.all {
      _ = output_of("receive", line_of(sent.title, sent.content, 0, sent.content[..1]))
      models[index].hear(0, sent.content[..1])
    }

    for _ in 0..6 {
      change_troubles(edit rng, edit all)
      if rng.below(4) > 0 {
        lines = garbled_lines(edit rng, edit models, 4)
        for index, sent in Broadcast.all {
          if lines.contains(sent.id()) { all[index].is_in_log = true }
        }

        ran = run_command("receive", input: lines)
        expect ran.stdout.starts_with("logged 4 pieces\n")
        expect_seals(ran, models, edit all)
      }

      if rng.below(2) == 0 {
        ran = run_command("clean")
        expect ran.stdout.contains("cleaned the log")
        expect_seals(ran, models, edit all)
        for edit kept in all {
          if kept.is_saved and kept.trouble is :fine { kept.is_in_log = false }
        }
      }

      expect_readers_to_match(models, all, 8)
    }
  })
}

test "the commands agree with a plain model of sums, through cleanings and power cuts"
    with scenarios {
  var rng = random.new(each(0..30))
  content = List.filled_by(500 + rng.below(300), _ => u8(rng.below(256)))
  name = Id.of("wx", content).text()

  // Nobody sends one of the bytes right, so it isn't sealed until that's requested.
  var heard = copy content
  heard[rng.below(heard.size - 1) / 16 * 16 + 1] ^= 0x80
  with_tool(() => {
    var model = Model.new(content)
    for _ in 0..4 {
      var lines = ""
      for _ in 0..1 + rng.below(6) {
        line = match noisy_record(edit rng, edit model, heard, 3) {
          :piece(piece) => piece.line()
          :sums(given) => given.line()
          :dismissal(_) => panic("a dismissal isn't heard")
        }

        lines.add("{line.replace(Id.of("wx", heard).text(), name)}\n")
      }

      _ = output_of("receive", lines)
      if rng.below(2) == 0 { _ = output_of("clean") }
      if rng.below(3) == 0 { power_loss() }
      expect output_of("show wx").cut_text("from ").0
        == "{name} {model.unsealed_summary()}\n{model.details()}"
      expect output_of("request --ranges 2") == "{name} {model.request(2)}\n"
      expect output_of("request --sums") == "{name} {model.request(8, true)}\n"
    }

    write_file("original", content)
    for _ in 0..6 {
      for word in output_of("request --sums").words().list().filter(word => word != name) {
        option = if word == "sums" { "--sums" } else { "--only {word}" }
        _ = output_of("receive", output_of("cut wx original {option}"))
      }
    }

    expect read_file_bytes("store/sealed/{name}") == content
  })
}
