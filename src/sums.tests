test "a line of sums is read, and written back in its plain form" {
  line = parse(" W1AW\twx.txt@600-62B5196B  sums 256 77E15ccb0000000f ")
  expect line.first_block == 1 and line.checksums == [0x77e1_5ccb, 15]
  expect line.line() == "W1AW wx.txt@600-62b5196b sums 256 77e15ccb0000000f"
}

test "each mistake in a line of sums is named" {
  expect parse("A wx@512-00000000 sums 0") fails :not_sums
  expect parse("A wx@512-00000000 sums 0 00000000 00000000") fails :not_sums
  expect parse("Ä wx@512-00000000 sums 0 00000000") fails :bad_relay
  expect parse("A wx sums 0 00000000") fails :bad_id
  expect parse("A wx@512-00000000 sums -256 00000000") fails :bad_offset
  expect parse("A wx@512-00000000 sums 1 00000000") fails :inside_a_block
  expect parse("A wx@512-00000000 sums 0 0000000") fails :bad_sums
  expect parse("A wx@512-00000000 sums 0 0000000000") fails :bad_sums
  expect parse("A wx@512-00000000 sums 0 0000000g") fails :bad_sums
  expect parse("A wx@512-00000000 sums 512 00000000") fails :past_the_last_block
  expect parse("A wx@512-00000000 sums 256 0000000000000000") fails :past_the_last_block
  expect parse("A wx@512-00000000 sums 9223372036854775552 00000000") fails :past_the_last_block
  expect parse("A wx@513-00000000 sums 512 00000000").first_block == 2
}

test "a block's latest sum counts, and a line is needed until all of it is replaced" {
  heard = [
    parse("A wx@600-00000000 sums 0 0000000100000002"),
    parse("A wx@600-00000000 sums 256 00000003"),
    parse("B wx@600-00000000 sums 256 0000000400000005"),
  ]
  expect latest(heard).entry_list().map(entry => entry.value) == [1, 4, 5]
  expect still_needed(heard) == [heard[0], heard[2]]
}
