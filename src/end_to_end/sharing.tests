// Commands that run at the same time.
import io
import server/scenarios { check_concurrent, main_host, remove_file, start_command }
import ../main { Concurrent, hear_a_mixture, id, line, output_of, truth, with_tool }

test "two commands at once act as if one ran after the other" with scenarios {
  set_time_limit(120s)
  (first, second) = (each(Concurrent.all), each(Concurrent.all))
  with_tool(() => {
    _ = output_of("receive", line(0, "g").repeat(2))
    check_concurrent(first.arguments, second.arguments, reads: ["list", "show wx"])
  })
}

test "a command that finds sealing left undone by a crash does it once" with scenarios {
  other = each(Concurrent.all)
  with_tool(() => {
    _ = output_of("receive", line(0, truth))
    remove_file("store/sealed/{id}")
    check_concurrent("clean", other.arguments, reads: ["list", "read wx"])
  })
}

test "while the store is being read, other readers go on and writers wait" with scenarios {
  (arguments, is_writer) = each(
    ("receive back", true),
    ("clean", true),
    ("dismiss wx", true),
    ("list", false),
    ("show wx", false),
    ("request", false),
    ("read news", false),
  )
  with_tool(() => {
    hear_a_mixture()
    running = main_host().run_function(() => {
      _lock = io.lock("store/", shared: true) catch e { panic("{e}") }
      started = start_command(arguments)
      expect (started.wait_for_exit(5s) is none) == is_writer
      started
    })

    expect running.wait_for_exit(5s) == 0
  })
}
