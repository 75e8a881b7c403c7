// What the log keeps: through faults, from other versions, and when it's torn or damaged.
import codec
import server/scenarios {
  CommandResult, check_all_or_nothing, check_concurrent, main_host, power_loss, read_file,
  read_file_bytes, run_command, write_file,
}
import ../frames
import ../main {
  Concurrent, bytes_in, hear_a_mixture, id, line, output_of, with_tool, world, write_log,
}

test "whatever fails, a piece is logged whole or not at all" with scenarios {
  with_tool(() => {
    hear_a_mixture()
    check_all_or_nothing(
      "receive",
      input: line(9, "ing"),
      reads: ["request", "read news"],
      ignored_files: ["store/pieces.log"],
    )
  })
}

test "whatever fails in a new store, what's reported survives a power cut" with scenarios {
  with_tool(() => {
    var report = ""
    simulate(() => report = run_command("receive front").stdout)
    if report == "" {
      expect run_command("receive front").stdout == "logged 1 piece\n"
    }

    power_loss()
    expect run_command("request").stdout == "{id} 8-11\n"
  })
}

fn from_hex(parts: [Str]) -> List<u8> { codec.from_hex(parts.join("")) else panic("it's hex") }

// If the framing changed, the pieces in a station's log would all be skipped as damage.
test "a log that the first version wrote is still read" with scenarios {
  log = from_hex([
    "290000000000000097c3f8300fb640dc85d85d7697ddb3b5b502c783df3087abfcfa4277781beb0b",
    "3e4f0c464e3043414c4c024467616c650026000000000000004572cac2270a00a785d85d7697ddb3",
    "b5b502c783df3087abfcfa4277781beb0b3e4f0c44573141570143696e6709",
  ])
  with_tool(() => {
    write_log(log)
    expect output_of("show wx") == """
      {id} partial, 5 missing, 0 disputed
      missing 4-8
      from N0CALL: 2 pieces
      from W1AW: 1 piece

      """
  })
}

// If the masking changed, the pieces in a station's log could no longer be read.
test "a log that the first version with masks wrote is still read" with scenarios {
  with_tool(() => {
    write_log(from_hex([
      "410000000000000013f47b3d9cb54eb8821ea26ad85058e407bc0d1c1208848f995a9680a25b5829",
      "dd3c5aca9ac1a1bd318d5ed949b025f0a41e45cb7507f903bac0951cd8b0e11a14a806f86a7d7e6d84",
    ]))
    expect output_of("show wx")
      == "{id} partial, 8 missing, 0 disputed\nmissing 4-11\nfrom N0CALL: 1 piece\n"
  })
}

test "a log from before masks is added to, and once it's cleaned no tear in it does harm"
    with scenarios {
  with_tool(() => {
    // This has the whole of wx.txt, and then a hostile piece.
    write_log(from_hex([
      "3200000000000000c56b9398ba19f3b685d85d7697ddb3b5b502c783df3087abfcfa4677782e7478",
      "741b85114a0d0b4457314157014b68656c6c6f20776f726c64003200000000000000b6f6282e4764",
      "f3bc85d85d7697ddb3b5b502c783df3087abfcfa4178001863454e30424144015201000000000000",
      "00c4268d3ca84da62d3f2100",
    ]))
    main_host().edit_disk((edit disk) => disk.denied = ["store/sealed/wx.txt@11-0d4a1185"])
    expect run_command("receive front").stdout == "logged 1 piece\n"
    expect output_of("request x") == "x@99-00000000 18-98\n"
    expect output_of("request wx") == "{id} 8-11\n"

    // No piece was dropped, so the hostile one would lie just where it did.
    expect run_command("clean").stdout.starts_with("cleaned the log")
    log = bytes_in("pieces.log")
    for size in 0..log.size {
      write_log(log[..size])
      expect run_command("request x").exit_code == if size < 2 * (66 + 24) { 1 } else { 0 }
    }
  })
}

test "a log with a record from another version is left as it is" with scenarios {
  arguments = each("clean", "receive back")
  with_tool(() => {
    var writer = frames.Writer(0)
    writer.add("from the future")
    write_log(writer.bytes)

    expect run_command(arguments) == CommandResult {
      exit_code: 3,
      stderr: "bulletins: the log has a record that this version can't read\n",
    }

    expect bytes_in("pieces.log") == writer.bytes
  })
}

test "damage in the log is reported until cleaning drops it" with scenarios {
  with_tool(() => {
    _ = output_of("receive front")
    log = bytes_in("pieces.log")
    write_log(concat([log, "###"]))
    expect run_command("request") == CommandResult {
      stdout: "{id} 8-11\n",
      stderr: "bulletins: skipped 3 torn or damaged bytes of the log\n",
    }

    cleaned = run_command("clean")
    expect cleaned.exit_code == 0
    expect cleaned.stdout == "cleaned the log from {log.size + 3} to {log.size} bytes\n"
    expect output_of("request") == "{id} 8-11\n"
  })
}

// Each of these has the bytes of a record, of no known kind or a dismissal, where it would lie.
test "a hostile piece that's torn or damaged only counts as never heard" with scenarios {
  wx = "wx.txt@11-0d4a1185"
  (first, hostile, command, answer) = each(
    ("68656c6c6f20776f726c64", "0100000000000000c4268d3ca84da62d3f21", "read", "hello world"),
    (
      "68656c6c6f",
      "1700000000000000686cff689da5040a81fc6583df3087abfcfa4677782e7478741b85114a0d0b21",
      "request",
      "{wx} 5-10\n",
    ),
  )
  is_torn = each(false, true)
  with_tool(() => {
    _ = output_of("receive", "W1AW {wx} 0 {first}")
    start = bytes_in("pieces.log").size
    _ = output_of("receive", "N0BAD x@99-00000000 0 {hostile}")
    var log = bytes_in("pieces.log")
    if is_torn { _ = log.pop() } else { log[start] ^= 1 }
    write_log(log)

    expect run_command("{command} wx.txt") == CommandResult {
      stdout: answer,
      stderr: "bulletins: skipped {log.size - start} torn or damaged bytes of the log\n",
    }

    expect run_command("clean").exit_code == 0
    expect output_of("{command} wx.txt") == answer
  })
}

test "what follows an inserted byte is saved before it's cut off the log" with scenarios {
  with_tool(() => {
    _ = output_of("receive", line(0, "gale"))
    first = bytes_in("pieces.log")
    _ = output_of("receive", line(5, "war") + line(8, "ning"))
    rest = bytes_in("pieces.log")[first.size..]
    write_log(concat([first, "#", rest]))

    expect run_command("receive", input: line(4, " ")) == CommandResult {
      stdout: "logged 1 piece\n",
      stderr: "bulletins: skipped {rest.size + 1} torn or damaged bytes of the log\n"
        + "bulletins: saved unreadable bytes of the log in store/unreadable-1\n",
    }

    expect bytes_in("unreadable-1") == concat(["#", rest])
    expect output_of("request") == "{id} 5-11\n"
  })
}

test "unreadable bytes are saved beside those that were saved before" with scenarios {
  with_tool(() => {
    write_file("store/pieces.log", "not a log")
    write_file("store/unreadable-1", "older")
    ran = run_command("receive", input: "W1AW {world} 0 776f\n")
    expect ran.exit_code == 0 and ran.stdout == "logged 1 piece\n"
    expect ran.stderr.contains("unreadable-2")
    expect output_of("cut kept store/unreadable-2")
      == "LOCAL kept@9-10f64d95 0 6e6f742061206c6f67\n"
    expect read_file("store/unreadable-1") == "older"
  })
}

// Logs three pieces, damages the second and adds a torn end. Returns the second's frame.
fn damage_middle_and_end() -> List<u8> {
  _ = output_of("receive", line(0, "g") + line(1, "a") + line(2, "l"))
  var log = bytes_in("pieces.log")
  frame_size = log.size / 3
  log[frame_size + 20] ^= 1
  write_log(concat([log, "torn"]))
  log[frame_size..2 * frame_size]
}

test "receive saves only the end that it cuts off, and cleaning saves the rest" with scenarios {
  with_tool(() => {
    middle = damage_middle_and_end()
    write_file("store/unreadable-2/a folder", "")
    write_file("store/unreadable-4", "older")
    _ = run_command("list")
    expect read_file("store/unreadable-1") is none

    expect run_command("receive back").stderr.ends_with("in store/unreadable-1\n")
    expect not run_command("receive").stderr.contains("saved")
    expect run_command("clean").stderr.ends_with("in store/unreadable-3\n")
    _ = output_of("clean")
    expect [1, 3, 4].map(number => bytes_in("unreadable-{number}"))
      == [copy "torn".bytes, middle, copy "older".bytes]
  })
}

test "the log is left as it is if its unreadable bytes can't be saved" with scenarios {
  arguments = each("clean", "receive back")
  with_tool(() => {
    _ = output_of("receive front")
    log = concat([bytes_in("pieces.log"), "#".repeat(10_000)])
    write_log(log)
    main_host().edit_disk((edit disk) => disk.free_bytes = 5000)
    ran = run_command(arguments)
    expect ran.exit_code == 3 and ran.stdout == ""
    expect bytes_in("pieces.log") == log and read_file("store/unreadable-1") is none

    main_host().edit_disk((edit disk) => disk.free_bytes = 50_000)
    expect run_command(arguments).exit_code == 0
    expect read_file("store/unreadable-1") == "#".repeat(10_000)
  })
}

test "however a run is stopped, unreadable bytes end up in a file of their own" with scenarios {
  arguments = each("clean", "receive back")
  with_tool(() => {
    middle = damage_middle_and_end()
    simulate(() => _ = run_command(arguments))
    expect run_command("clean").exit_code == 0

    power_loss()
    saved = [1, 2, 3].filter_map(number => read_file_bytes("store/unreadable-{number}"))
    expect saved.any(content => content.starts_with(middle))
    expect saved.any(content => content.ends_with("torn"))
  })
}

test "two commands at once save the unreadable bytes just once" with scenarios {
  other = each(Concurrent.all)
  with_tool(() => {
    _ = damage_middle_and_end()
    check_concurrent("receive back", other.arguments)
  })
}
