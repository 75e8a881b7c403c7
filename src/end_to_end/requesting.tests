// Showing what's missing, requesting it, and cutting a file to answer.
import server/scenarios { run_command, write_file }
import ../main { id, line, output_of, refusal, truth, with_tool }

test "holes and disputes are shown, and requested in the ranges allowed" with scenarios {
  with_tool(() => {
    _ = output_of("receive", line(1, "ale warn") + line(3, "#") + "N0CALL-7 {id} 7 23")
    expect output_of("show wx") == """
      {id} partial, 4 missing, 2 disputed
      missing 0-0,9-11
      disputed 3-3,7-7
      from N0CALL-7: 1 piece
      from RELAY: 2 pieces

      """
    expect output_of("request wx") == "{id} 0-0,3-3,7-7,9-11\n"
    expect output_of("request wx --ranges 3") == "{id} 0-0,3-3,7-11\n"
    expect run_command("request wx --ranges 0").exit_code == 2
  })
}

test "a request has 8 ranges unless it's told otherwise" with scenarios {
  with_tool(() => {
    for index in 0..8 {
      _ = output_of("receive", "RELAY arl@17-00000000 {2 * index + 1} 23")
    }

    expect output_of("request") == "arl@17-00000000 0-0,2-2,4-4,6-6,8-8,10-10,12-12,14-16\n"
    expect output_of("request --ranges 9").ends_with(",12-12,14-14,16-16\n")
  })
}

test "every bulletin is requested until it's sealed" with scenarios {
  with_tool(() => {
    _ = output_of("receive", line(0, "gale warming") + "RELAY arl@5-00000000 0 23")
    expect output_of("show wx").starts_with("{id} unverified, 0 missing, 0 disputed\n")
    expect output_of("request") == "arl@5-00000000 1-4\n{id} 0-11\n"

    _ = output_of("receive back")
    expect output_of("show wx") == "{id} sealed\n"
    expect output_of("request") == "arl@5-00000000 1-4\n"
    expect output_of("request wx") == ""
  })
}

test "a file is cut into pieces, whole or to answer a request" with scenarios {
  with_tool(() => {
    write_file("wx.txt", truth)
    expect output_of("cut wx wx.txt") == "LOCAL {id} 0 67616c65207761726e696e67\n"
    expect output_of("cut wx wx.txt --relay RELAY --piece-size 3 --only 0-0,5-11")
      == line(0, "g") + line(5, "war") + line(8, "nin") + line(11, "g")
    expect run_command("cut wx wx.txt --only 5-12")
      == refusal("a range goes past the end of the file")
    expect run_command("cut wx wx.txt --only 5") == refusal("expected ranges such as 0-99,200-255")
    expect run_command("cut ../wx wx.txt").exit_code == 2

    write_file("empty", "")
    expect run_command("cut wx empty") == refusal("a bulletin can't be empty")
  })
}
