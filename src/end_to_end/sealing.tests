// Receiving pieces, and sealing what verifies.
import codec
import server/scenarios { CommandResult, run_command }
import ../identity { Id }
import ../main { id, line, line_of, output_of, refusal, truth, with_tool }

test "a bulletin is heard in pieces, sealed and read" with scenarios {
  with_tool(() => {
    expect output_of("receive back") == "logged 1 piece\n"
    expect output_of("receive", line(7, "#") + line(0, "g")) == "logged 2 pieces\n"
    expect output_of("list") == "{id} partial, 4 missing, 1 disputed\n"
    expect run_command("read wx") == refusal("{id} isn't sealed")

    expect output_of("receive", line(1, "ale ")) == "logged 1 piece\nsealed {id}\n"
    expect output_of("list") == "{id} sealed\n"
    expect output_of("read wx") == truth
  })
}

test "a bad line is reported, and the pieces around it are logged" with scenarios {
  with_tool(() => {
    expect run_command("receive", input: "{line(0, "gale ")}\nstatic\n{line(5, "warning")}")
      == CommandResult {
        ..refusal("line 3: expected RELAY NAME@SIZE-CHECKSUM OFFSET HEX"),
        stdout: "logged 2 pieces\nsealed {id}\n",
      }
  })
}

test "a piece with another size or checksum is of another bulletin" with scenarios {
  with_tool(() => {
    _ = output_of("receive front")
    _ = output_of("receive", "RELAY wx@12-00000000 8 23232323")
    expect output_of("receive back") == "logged 1 piece\nsealed {id}\n"
    expect run_command("read wx") == refusal("wx could be any of wx@12-00000000, {id}")
    expect output_of("read {id}") == truth
  })
}

test "one receive seals all that it finishes, past a bulletin that it can't" with scenarios {
  with_tool(() => {
    heard = line(0, truth)
      + line_of("tide", "low tide", 0, "low")
      + line_of("net", "net at 8", 0, "net at 8")
      + line_of("news", "73", 0, "73")
    expect output_of("receive", heard)
      == "logged 4 pieces\nsealed net@8-455ba2a7\nsealed news@2-6e0ed3dd\nsealed {id}\n"
  })
}

test "a sealed bulletin isn't replaced by other bytes that have its checksum" with scenarios {
  forgery = "pale aagujfd"
  expect Id.of("wx", forgery).text() == id

  is_cleaned = each(false, true)
  with_tool(() => {
    _ = output_of("receive", line(0, truth))
    if is_cleaned { _ = output_of("clean") }
    expect output_of("receive", line(0, forgery)) == "logged 1 piece\n"
    expect output_of("clean").ends_with(" to 0 bytes\n")
    expect output_of("read wx") == truth
  })
}

// W1AW sends "gale warning" correctly, and N0BAD follows with a wrong piece for each of its bytes.
fn good_copy_then_bad(bulletin: Str) -> Text {
  var lines = "W1AW {bulletin} 0 {codec.hex(truth)}\n"
  for at, byte in "GALE_WARNING".bytes { lines.add("N0BAD {bulletin} {at} {codec.hex([byte])}\n") }
  lines
}

test "one relay's good copy is sealed, though another's bad one follows it" with scenarios {
  with_tool(() => {
    expect output_of("receive", good_copy_then_bad("wx.txt@12-4f3e0beb"))
      == "logged 13 pieces\nsealed wx.txt@12-4f3e0beb\n"
    expect output_of("read wx.txt") == truth
  })
}

test "a relay's copy is completed by what others send later" with scenarios {
  is_cleaned = each(false, true)
  with_tool(() => {
    expect output_of("receive", good_copy_then_bad("wx.txt@16-45b66b5b")) == "logged 13 pieces\n"
    if is_cleaned { _ = output_of("clean") }
    expect output_of("receive", "G4ABC wx.txt@16-45b66b5b 12 206e6f77\n")
      == "logged 1 piece\nsealed wx.txt@16-45b66b5b\n"
    expect output_of("read wx.txt") == "gale warning now"
  })
}
