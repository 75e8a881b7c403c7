// Cutting, logging and requesting sums, and what they show of a bulletin's blocks.
import codec
import server/scenarios {
  CommandResult, check_concurrent, main_host, power_loss, run_command, write_file,
}
import ../identity { Id }
import ../main { Concurrent, hear_a_mixture, hello, id, line_of, output_of, refusal, with_tool }

const forecast_id = "wx.txt@600-62b5196b"

// This has two whole blocks, and one of 88 bytes.
fn forecast() -> Text {
  areas =
    List.filled_by(22, i => "Area {(i + 1).zero_pad(2)}: wind SW {2 + (i + 1) % 7}, sea ok.\n")
  "{areas.join("")[..599]}\n"
}

const forecast_sums = "W1AW wx.txt@600-62b5196b sums 0 0b0453bf77e15ccbbc5d232d\n"

// A line for the whole forecast, with a wrong byte at each of these offsets.
fn garbled_forecast(relay: Str, wrong: [Int]) -> Text {
  var content = forecast().into_bytes()
  for at in wrong { content[at] ^= 1 }
  "{relay} {forecast_id} 0 {codec.hex(content)}\n"
}

test "a file's sums are cut in place of its pieces" with scenarios {
  with_tool(() => {
    write_file("wx.txt", forecast())
    expect output_of("cut wx.txt wx.txt --sums --relay W1AW") == forecast_sums
    expect output_of("cut wx.txt wx.txt --sums --relay W1AW --piece-size 7") == forecast_sums

    ran = run_command("cut wx.txt wx.txt --sums --only 0-255")
    expect ran.exit_code == 2 and ran.stdout == ""
    expect ran.stderr.contains("--sums can't be used with --only")

    write_file("empty", "")
    expect run_command("cut wx empty --sums") == refusal("a bulletin can't be empty")
  })
}

test "sums are cut 64 to a line, with the rest on the last" with scenarios {
  with_tool(() => {
    zeros = List.filled(128 * 256 + 1, u8(0))
    full_line = "0d968558".repeat(64)
    for (content, rest) in [(zeros[..128 * 256], false), (zeros[..], true)] {
      write_file("zeros", content)
      start = "LOCAL {Id.of("zeros", content).text()} sums"
      last_line = if rest { "{start} 32768 d202ef8d\n" } else { "" }
      expect output_of("cut zeros zeros --sums")
        == "{start} 0 {full_line}\n{start} 16384 {full_line}\n{last_line}"
    }
  })
}

test "a bulletin with only sums is partial, and its relay hasn't been heard" with scenarios {
  with_tool(() => {
    expect output_of("receive", "W1AW {forecast_id} sums 256 77e15ccbbc5d232d")
      == "logged 0 pieces\nlogged 2 sums\n"
    expect output_of("receive", "W1AW {forecast_id} sums 512 00000000")
      == "logged 0 pieces\nlogged 1 sum\n"
    for _ in 0..2 {
      expect output_of("show wx.txt")
        == "{forecast_id} partial, 600 missing, 0 disputed\nmissing 0-599\nsums 2/3\n"
      expect output_of("request") == "{forecast_id} 0-599\n"
      _ = output_of("clean")
    }
  })
}

test "none of a bad line of sums is kept" with scenarios {
  with_tool(() => {
    expect run_command("receive", input: "W1AW {forecast_id} sums 512 bc5d232d00000000")
      == CommandResult {
        ..refusal("line 1: the sums go past the last block of their bulletin"),
        stdout: "logged 0 pieces\n",
      }

    expect output_of("list") == ""
  })
}

test "bad blocks are shown, with neighbors joined" with scenarios {
  (wrong, shown) = each(([0, 599], "0-255,512-599"), ([256, 512], "256-599"))
  with_tool(() => {
    _ = output_of("receive", forecast_sums + garbled_forecast("N0CALL", wrong))
    expect output_of("show wx.txt") == """
      {forecast_id} unverified, 0 missing, 0 disputed
      bad {shown}
      sums 3/3
      from N0CALL: 1 piece

      """
  })
}

test "three blocks of eight disputed bytes are sealed by their sums" with scenarios {
  wrong_bytes = [
    (0, "61"),
    (3, "41"),
    (6, "11"),
    (9, "57"),
    (12, "44"),
    (15, "77"),
    (18, "0c"),
    (21, "45"),
    (256, "00"),
    (259, "1a"),
    (262, "49"),
    (265, "00"),
    (268, "00"),
    (271, "00"),
    (274, "41"),
    (277, "4b"),
    (512, "00"),
    (515, "4e"),
    (518, "73"),
    (521, "17"),
    (524, "53"),
    (527, "00"),
    (530, "0e"),
    (533, "52"),
  ]
  lines = garbled_forecast("W1AW", [])
    + wrong_bytes.map(((at, hex)) => "W1AW {forecast_id} {at} {hex}\n").join("")
  with_tool(() => {
    expect output_of("receive", lines + forecast_sums)
      == "logged 25 pieces\nlogged 3 sums\nsealed {forecast_id}\n"
    expect output_of("read wx.txt") == forecast()

    expect output_of("--store other receive", lines) == "logged 25 pieces\n"
    expect output_of("--store other receive", forecast_sums)
      == "logged 0 pieces\nlogged 3 sums\nsealed {forecast_id}\n"
  })
}

test "a sum that matches the wrong bytes doesn't stop a seal" with scenarios {
  with_tool(() => {
    lines = "W1AW {hello} 0 68656c6c6f\nW1AW {hello} 0 6a\nN0BAD {hello} sums 0 4cd0f5e6\n"
    expect output_of("receive", lines) == "logged 2 pieces\nlogged 1 sum\nsealed {hello}\n"
    expect output_of("read a.txt") == "hello"
  })
}

test "one wrong byte is found by the sums, and only its block is requested" with scenarios {
  with_tool(() => {
    expect output_of("receive", garbled_forecast("N0CALL", [300])) == "logged 1 piece\n"
    expect output_of("request") == "{forecast_id} 0-599\n"
    expect output_of("request --sums") == "{forecast_id} sums\n"

    lines =
      forecast_sums + "W1AW {forecast_id} sums 512 0000000000000000\nN0CALL {forecast_id} 10 68\n"
    expect run_command("receive", input: lines) == CommandResult {
      ..refusal("line 2: the sums go past the last block of their bulletin"),
      stdout: "logged 1 piece\nlogged 3 sums\n",
    }

    expect output_of("show wx.txt") == """
      {forecast_id} unverified, 0 missing, 0 disputed
      bad 256-511
      sums 3/3
      from N0CALL: 2 pieces

      """
    expect output_of("list") == "{forecast_id} unverified, 0 missing, 0 disputed\n"
    expect output_of("request --sums") == "{forecast_id} 256-511\n"

    write_file("wx.txt", forecast())
    expect output_of("receive", output_of("cut wx.txt wx.txt --only 256-511"))
      == "logged 1 piece\nsealed {forecast_id}\n"
  })
}

test "sums are requested after the ranges, for each bulletin that lacks one" with scenarios {
  with_tool(() => {
    _ = output_of(
      "receive",
      "W1AW {forecast_id} sums 0 0b0453bf77e15ccb\nW1AW {id} sums 0 4f3e0beb",
    )
    expect output_of("request --sums") == "{forecast_id} 0-599 sums\n{id} 0-11\n"

    // A confirmed dispute is still asked for, since the whole bulletin isn't.
    _ = output_of(
      "receive",
      garbled_forecast("A", [598, 599]) + garbled_forecast("A", [599]).repeat(2),
    )
    expect output_of("request wx.txt --sums") == "{forecast_id} 598-598 sums\n"
    expect output_of("request wx.txt") == "{forecast_id} 0-599\n"
  })
}

test "sums outlast a bad sealed file, and go once the bulletin is sealed" with scenarios {
  with_tool(() => {
    main_host().edit_disk((edit disk) => disk.denied = ["store/sealed/{forecast_id}"])
    ran = run_command("receive", input: forecast_sums)
    expect ran.exit_code == 3 and ran.stdout == "logged 0 pieces\nlogged 3 sums\n"
    expect run_command("clean").exit_code == 3

    main_host().edit_disk((edit disk) => disk.denied = [])
    expect output_of("show wx.txt").ends_with("sums 3/3\n")
    expect output_of("receive", line_of("wx.txt", forecast(), 0, forecast())).contains("sealed")
    _ = output_of("receive", forecast_sums)
    expect output_of("show wx.txt") == "{forecast_id} sealed\n"
    expect output_of("clean").ends_with(" to 0 bytes\n")
  })
}

test "whatever fails, sums that were reported survive a cleaning and a power cut" with scenarios {
  with_tool(() => {
    hear_a_mixture()
    var report = ""
    simulate(() => {
      report = run_command("receive", input: forecast_sums).stdout
      _ = run_command("clean")
    })

    if report == "" {
      expect run_command("receive", input: forecast_sums).exit_code == 0
    }

    power_loss()
    expect run_command("show wx.txt").stdout.ends_with("sums 3/3\n")
  })
}

test "sums that arrive during another command act as if they took turns" with scenarios {
  other = each(Concurrent.all)
  with_tool(() => {
    _ = output_of("receive", "W1AW {forecast_id} sums 0 00000000")
    write_file("sums", forecast_sums)
    check_concurrent("receive sums", other.arguments, reads: ["list", "show wx.txt"])
  })
}
