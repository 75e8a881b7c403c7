// Sealed files that are damaged, or can't be read or saved.
import file_details
import io
import server/scenarios { CommandResult, main_host, run_command, write_file }
import ../identity { Id }
import ../main { hello, id, line, line_of, on_the_machine, output_of, truth, with_tool, world }

test "other files in sealed/ aren't bulletins" with scenarios {
  with_tool(() => {
    _ = output_of("receive")
    for name in ["notes.txt", id.upper_ascii(), "wx@012-4f3e0beb"] {
      write_file("store/sealed/{name}", truth)
    }

    expect output_of("list") == ""
  })
}

test "a sealed file that's damaged after cleaning is requested and sealed again" with scenarios {
  with_tool(() => {
    _ = output_of("receive", line(0, truth))
    _ = output_of("clean")
    write_file("store/sealed/{id}", "gale warming")

    damage = "bulletins: the sealed copy of \"{id}\" is damaged\n"
    expect run_command("read wx")
      == CommandResult { exit_code: 1, stderr: "{damage}bulletins: {id} isn't sealed\n" }
    expect run_command("request") == CommandResult { stdout: "{id} 0-11\n", stderr: damage }
    expect run_command("receive", input: line(0, truth)).stdout == "logged 1 piece\nsealed {id}\n"
    expect output_of("read wx") == truth
  })
}

test "a folder in place of one sealed file doesn't stop the other bulletins" with scenarios {
  with_tool(() => {
    write_file("store/sealed/{hello}/x", "x")
    failed = CommandResult {
      exit_code: 3,
      stderr: "bulletins: \"store/sealed/{hello}\": it's a folder\n",
    }

    expect run_command("receive", input: "W1AW {hello} 0 68656c6c6f\nW1AW {world} 0 776f726c64\n")
      == CommandResult { ..failed, stdout: "logged 2 pieces\nsealed {world}\n" }
    expect run_command("list") == CommandResult { ..failed, stdout: "{world} sealed\n" }
    expect output_of("read b.txt") == "world"
  })
}

test "a receive with no room to seal still reports its pieces, and they're kept" with scenarios {
  with_tool(() => {
    long = "x".repeat(10_000)
    _ = output_of("receive", line_of("long", long, 1, long[1..]))
    main_host().edit_disk((edit disk) => disk.free_bytes = 5000)
    ran = run_command("receive", input: line_of("long", long, 0, "x"))
    expect ran.exit_code == 3 and ran.stdout == "logged 1 piece\n"

    main_host().edit_disk((edit disk) => disk.free_bytes = 50_000)
    expect output_of("clean").starts_with("sealed long@")
    expect output_of("read long") == long
  })
}

test "a sealed file that can't be saved doesn't stop later seals" with scenarios {
  with_tool(() => {
    long = "x".repeat(10_000)
    long_id = Id.of("long", long).text()
    _ = output_of("receive", line_of("long", long, 1, long[1..]))
    main_host().edit_disk((edit disk) => disk.free_bytes = 5000)
    ran = run_command("receive", input: line_of("long", long, 0, "x") + line(0, truth))
    expect ran.exit_code == 3 and ran.stdout == "logged 2 pieces\nsealed {id}\n"
    expect ran.stderr.starts_with("bulletins: \"store/sealed/{long_id}\": ")
    expect output_of("list") == "{long_id} unverified, 0 missing, 0 disputed\n{id} sealed\n"
  })
}

test "a bad sealed file outranks a bad line" with scenarios {
  with_tool(() => {
    write_file("store/sealed/{id}/x", "x")
    expect run_command("receive", input: "static\n{line(0, truth)}") == CommandResult {
      exit_code: 3,
      stdout: "logged 1 piece\n",
      stderr: "bulletins: line 1: expected RELAY NAME@SIZE-CHECKSUM OFFSET HEX\n"
        + "bulletins: \"store/sealed/{id}\": it's a folder\n",
    }
  })
}

test "a bad sealed file is named even if the log can't be written either" with scenarios {
  arguments = each("clean", "receive back")
  with_tool(() => {
    _ = output_of("receive front")
    write_file("store/sealed/{id}/x", "x")
    main_host().edit_disk((edit disk) => disk.free_bytes = 0)
    ran = run_command(arguments)
    expect ran.exit_code == 3 and ran.stdout == ""
    expect ran.stderr.count(id) == 1 and ran.stderr.lines().size == 2
  })
}

test "a command that names one bulletin says nothing of another's sealed file" with scenarios {
  is_link = each(false, true)
  with_tool(() => {
    _ = output_of("receive", line(0, truth) + line_of("wx", "73", 0, "7"))
    _ = output_of("receive", "W1AW {world} 0 776f726c64\n")

    // The link can't be read, as it leaves the store. The damaged file can't be saved over.
    on_the_machine(() => {
      file: Path = "store/sealed/{id}"
      io.remove(file)
      if is_link {
        file_details.make_symlink("../../front", file)
      } else {
        io.save(file, "gale warming")
        file_details.chmod(file, 0o444)
      }
    })

    expect run_command("receive").exit_code == 3
    expect output_of("read b.txt") == "world" and output_of("show b.txt") == "{world} sealed\n"
    expect output_of("request wx@2-6e0ed3dd") == "wx@2-6e0ed3dd 1-1\n"
  })
}
