// Dismissing a bulletin, and hearing it again.
import server/scenarios {
  CommandResult, check_all_or_nothing, check_concurrent, main_host, power_loss, read_file,
  run_command, write_file,
}
import ../main { hear_a_mixture, hello, id, line, output_of, refusal, truth, with_tool, world }

// Every command refuses the bulletin, by its name or its id, and none prints a line for it.
fn expect_to_be_unknown() {
  for command in ["show", "read", "request", "dismiss"] {
    for name in ["wx", id] {
      expect run_command("{command} {name}") == refusal("no bulletin is called {name}")
    }
  }

  for command in ["list", "request", "request --sums"] { expect output_of(command) == "" }
}

test "a garbled header's bulletin is dismissed, and comes back with a repeat" with scenarios {
  (real, garbled, tide) = ("wx.txt@11-0d4a1185", "wx.txt@11-0d4a1187", "tide.txt@10-09b8fdb8")
  stray = "W1AW {garbled} 0 68656c6c6f\n"
  with_tool(() => {
    lines = "N0CALL {real} 0 68656c6c6f20776f726c64\n{stray}N0CALL {tide} 0 68696768\n"
    expect output_of("receive", lines) == "logged 3 pieces\nsealed {real}\n"
    expect run_command("dismiss wx.txt") == refusal("wx.txt could be any of {real}, {garbled}")
    expect output_of("dismiss {garbled}") == "dismissed {garbled}\n"
    expect output_of("request") == "{tide} 4-9\n"
    expect output_of("read wx.txt") == "hello world"
    expect output_of("dismiss wx.txt") == "dismissed {real}\n"

    expect output_of("receive", stray) == "logged 1 piece\n"
    expect output_of("list") == """
      {tide} partial, 6 missing, 0 disputed
      {garbled} partial, 6 missing, 0 disputed

      """
  })
}

test "a dismissed bulletin is unknown, until a sum brings it back with its pieces" with scenarios {
  is_cleaned = each(false, true)
  with_tool(() => {
    _ = output_of("receive")
    expect_to_be_unknown()

    _ = output_of("receive front")
    expect output_of("dismiss wx") == "dismissed {id}\n"
    if is_cleaned { _ = output_of("clean") }
    expect run_command("receive", input: "W1AW {id} 12 23").exit_code == 1  // This isn't logged.
    expect_to_be_unknown()

    expect output_of("receive", "W1AW {id} sums 0 4f3e0beb") == "logged 0 pieces\nlogged 1 sum\n"
    expect output_of("request --sums") == "{id} 8-11\n"
    expect output_of("dismiss wx") == "dismissed {id}\n"
    expect output_of("receive back") == "logged 1 piece\nsealed {id}\n"
    expect output_of("read wx") == truth
  })
}

test "a bulletin that's sealed under a garbled name is dismissed, and comes back as it was"
    with scenarios {
  (garbled, real, wx) = ("zone3@12-a6d13ae7", "zone3@12-b0f734ab", "wx.txt@11-0d4a1185")
  is_cleaned = each(false, true)
  with_tool(() => {
    lines = "N0CALL {garbled} 0 7a6f6e6520313a2063616c6d\n"
      + "W1AW {real} 0 7a6f6e6520333a2067616c65\n"
      + "W1AW {wx} 0 68656c6c6f20776f726c64\n"
    expect output_of("receive", lines)
      == "logged 3 pieces\nsealed {wx}\nsealed {garbled}\nsealed {real}\n"
    expect run_command("read zone3") == refusal("zone3 could be any of {garbled}, {real}")
    expect output_of("dismiss {garbled}") == "dismissed {garbled}\n"
    expect output_of("--store store/. read zone3") == "zone 3: gale"

    write_file("store/sealed/{wx}", "damaged")
    dismissed = run_command("dismiss wx.txt")
    expect dismissed.exit_code == 0 and dismissed.stdout == "dismissed {wx}\n"
    expect output_of("receive") == "logged 0 pieces\nsealed {wx}\n"
    if is_cleaned { _ = output_of("clean") }
    expect output_of("list") == "{real} sealed\n"

    expect output_of("receive", "N0BAD {garbled} 8 67616c65\n") == "logged 1 piece\n"
    expect output_of("read {garbled}") == "zone 1: calm"
  })
}

test "a bulletin whose sealed file is damaged is dismissed, and no longer reported" with scenarios {
  with_tool(() => {
    _ = output_of("receive", line(0, truth))
    _ = output_of("clean")
    write_file("store/sealed/{id}", "gale warming")
    damage = "bulletins: the sealed copy of \"{id}\" is damaged\n"
    expect run_command("dismiss wx") == CommandResult { stdout: "dismissed {id}\n", stderr: damage }
    for _ in 0..2 {
      expect_to_be_unknown()
      _ = output_of("clean")
    }

    expect read_file("store/sealed/{id}") == "gale warming"
    expect output_of("receive front") == "logged 1 piece\n"
    expect run_command("request") == CommandResult { stdout: "{id} 8-11\n", stderr: damage }
  })
}

test "a dismissed bulletin that's sealed again stays hidden throughout" with scenarios {
  with_tool(() => {
    _ = output_of("receive", line(0, truth))
    write_file("store/sealed/{id}", "damaged")
    expect run_command("dismiss wx").stdout == "dismissed {id}\n"
    expect output_of("receive") == "logged 0 pieces\nsealed {id}\n"
    expect_to_be_unknown()

    _ = output_of("clean")
    expect read_file("store/sealed/{id}") == truth
    expect_to_be_unknown()

    write_file("store/sealed/{id}", "damaged")
    expect_to_be_unknown()
  })
}

test "dismiss fails as show does if there's no store, or its bulletin's file can't be read"
    with scenarios {
  with_tool(() => {
    missing = run_command("show wx")
    expect missing.exit_code == 3 and run_command("dismiss wx") == missing

    _ = output_of("receive front")
    main_host().edit_disk((edit disk) => disk.denied = ["store/sealed/{id}"])
    denied = run_command("show wx")
    expect denied.exit_code == 3 and run_command("dismiss wx") == denied

    main_host().edit_disk((edit disk) => disk.denied = [])
    expect output_of("request") == "{id} 8-11\n"
  })
}

test "dismiss says nothing of the other bulletins, and leaves them as they were" with scenarios {
  is_log_in_doubt = each(false, true)
  with_tool(() => {
    _ = output_of("receive front")
    _ = output_of("receive", "W1AW {hello} 0 68656c6c6f\nW1AW {world} 0 776f\n")
    write_file("store/sealed/{hello}", "jello")
    main_host().edit_disk((edit disk) => disk.denied = ["store/sealed/{world}"])
    if is_log_in_doubt { write_file("store/appending", "0") }
    expect output_of("dismiss wx") == "dismissed {id}\n"

    main_host().edit_disk((edit disk) => disk.denied = [])
    expect run_command("request").stdout == "{hello} 0-4\n{world} 2-4\n"
    expect run_command("clean").stdout.starts_with("sealed {hello}\n")
  })
}

test "whatever fails, a bulletin is dismissed whole or not at all" with scenarios {
  set_time_limit(120s)
  name = each("wx", "news")
  with_tool(() => {
    hear_a_mixture()
    _ = output_of("receive", "W1AW {world} 0 776f")
    check_all_or_nothing("dismiss {name}", reads: ["list", "request", "read news"], ignored_files: [
      "store/pieces.log",
    ])
  })
}

test "whatever fails, a dismissal that was reported survives a cleaning and a power cut"
    with scenarios {
  with_tool(() => {
    _ = output_of("receive", line(0, "gale war") + "W1AW {world} 0 776f")
    var report = ""
    simulate(() => {
      report = run_command("dismiss wx").stdout
      _ = run_command("clean")
    })

    // A run that failed may have dismissed it too, but hasn't promised that this will last.
    if report == "" {
      expect run_command("receive front").exit_code == 0
      expect run_command("dismiss wx").stdout == "dismissed {id}\n"
    }

    power_loss()
    expect run_command("request").stdout == "{world} 2-4\n"
    expect run_command("receive back").stdout == "logged 1 piece\nsealed {id}\n"
  })
}

test "whatever fails, a piece that was reported brings its bulletin back for good" with scenarios {
  with_tool(() => {
    _ = output_of("receive front")
    _ = output_of("dismiss wx")
    var report = ""
    simulate(() => {
      report = run_command("receive", input: line(0, "g")).stdout
      _ = run_command("clean")
    })

    if report == "" {
      expect run_command("receive", input: line(0, "g")).exit_code == 0
    }

    power_loss()
    expect run_command("request").stdout == "{id} 8-11\n"
  })
}

test "a dismissal during another command acts as if they took turns" with scenarios {
  other = each("dismiss wx", "receive front", "receive back", "clean", "request")
  with_tool(() => {
    _ = output_of("receive front")
    check_concurrent("dismiss wx", other, reads: ["list", "show wx"])
  })
}
