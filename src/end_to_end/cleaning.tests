// Cleaning the log, by hand and unasked.
import file_details
import server/scenarios { check_all_or_nothing, power_loss, run_command, write_file }
import ../main {
  bytes_in, hear_a_mixture, id, line, line_of, on_the_machine, output_of, refusal, truth, with_tool,
  world,
}

test "cleaning drops sealed pieces and repeats, and carries the rest forward" with scenarios {
  with_tool(() => {
    _ = output_of(
      "receive",
      line(0, "gale").repeat(3) + line(0, "p") + line_of("wx", "73", 0, "73"),
    )
    shown = output_of("show {id}")
    expect output_of("clean") == "cleaned the log from 395 to 157 bytes\n"
    expect output_of("show {id}") == shown

    expect output_of("receive", line(4, " warning")) == "logged 1 piece\nsealed {id}\n"
    expect output_of("clean").ends_with(" to 0 bytes\n")
    expect output_of("read {id}") == truth
  })
}

test "cleaning carries every unsealed bulletin forward, even one with no holes" with scenarios {
  with_tool(() => {
    _ = output_of("receive front")
    _ = output_of("receive", line_of("net", "net at 8", 0, "n#t at 8"))
    _ = output_of("receive", line_of("tide", "low tide", 4, "tide"))
    _ = output_of("clean")
    expect output_of("list") == """
      net@8-455ba2a7 unverified, 0 missing, 0 disputed
      tide@8-d76cb8fc partial, 4 missing, 0 disputed
      {id} partial, 4 missing, 0 disputed

      """

    _ = output_of("receive", line_of("net", "net at 8", 1, "e"))
    _ = output_of("receive", line_of("tide", "low tide", 0, "low "))
    _ = output_of("receive back")
    expect ["net", "tide", "wx"].map(name => output_of("read {name}"))
      == ["net at 8", "low tide", truth]
  })
}

test "a bulletin is shown, requested and answered after a cleaning" with scenarios {
  wx = "wx.txt@20-0894692f"
  with_tool(() => {
    lines = "W1AW {wx} 1 616c65207761726e\n".repeat(2)
      + "N0CALL {wx} 3 23\nN0CALL {wx} 11 6720617420\nW1AW {world} 0 776f726c64\n"
    expect output_of("receive", lines) == "logged 5 pieces\nsealed {world}\n"
    expect output_of("clean") == "cleaned the log from 425 to 255 bytes\n"
    expect output_of("show wx.txt") == """
      {wx} partial, 7 missing, 1 disputed
      missing 0-0,9-10,16-19
      disputed 3-3
      from N0CALL: 2 pieces
      from W1AW: 2 pieces

      """
    expect run_command("read wx.txt") == refusal("{wx} isn't sealed")
    expect output_of("request --ranges 2") == "{wx} 0-3,9-19\n"

    no_ranges = run_command("request --ranges 0")
    expect no_ranges.exit_code == 2 and no_ranges.stdout == ""
    expect no_ranges.stderr.contains("ranges")

    write_file("wx.txt", "gale warning at noon")
    answer = output_of("cut wx.txt wx.txt --only 0-3,9-19 --piece-size 8 --relay G4ABC")
    expect answer == "G4ABC {wx} 0 67616c65\nG4ABC {wx} 9 696e67206174206e\nG4ABC {wx} 17 6f6f6e\n"

    write_file("answer", answer)
    expect output_of("receive answer") == "logged 3 pieces\nsealed {wx}\n"
  })
}

test "receive cleans by itself once the log has 1 MiB, and keeps what's unsealed" with scenarios {
  with_tool(() => {
    filler = "x".repeat((1 << 20) - 1000)
    _ = output_of("receive front")
    expect not output_of("receive", line_of("big", filler, 0, filler)).contains("cleaned")
    expect output_of("receive", line_of("big", filler, 0, filler[..1000])).contains("cleaned")
    expect output_of("request") == "{id} 8-11\n"
    expect output_of("read big") == filler
  })
}

test "a log that's read-only isn't cleaned" with scenarios {
  with_tool(() => {
    _ = output_of("receive front")
    log = bytes_in("pieces.log")
    on_the_machine(() => file_details.chmod("store/pieces.log", 0o444))
    expect run_command("clean").exit_code == 3 and bytes_in("pieces.log") == log
  })
}

test "whatever fails, cleaning loses nothing" with scenarios {
  with_tool(() => {
    hear_a_mixture()
    check_all_or_nothing("clean", reads: ["list", "show wx", "read news"])
  })
}

test "whatever fails while a bulletin is sealed and cleaned, it isn't lost" with scenarios {
  with_tool(() => {
    hear_a_mixture()
    var report = ""
    simulate(() => {
      report = run_command("receive back").stdout
      _ = run_command("clean")
    })

    if report.contains("sealed") { expect run_command("read wx").stdout == truth }
    if report == "" { expect run_command("receive back").exit_code == 0 }
    expect run_command("clean").exit_code == 0

    power_loss()
    expect output_of("read wx") == truth and output_of("read news") == "73"
  })
}

test "whatever fails in a cleaning or an append, the next piece survives a power cut"
    with scenarios {
  with_tool(() => {
    hear_a_mixture()
    simulate(() => {
      _ = run_command("clean")
      _ = run_command("receive", input: line(1, "a"))
    })

    expect run_command("receive", input: line(9, "ing")).exit_code == 0
    power_loss()
    expect run_command("request").stdout == "{id} 0-0,5-8\n"
  })
}
