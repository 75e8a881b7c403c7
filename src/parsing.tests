import ./spans { Span }

test "a line is read, and written back in its plain form" {
  piece = parse_piece(" N0CALL-7\twx.txt@11-0D4A1185  6 776F726c64 ")
  expect piece.bytes == "world".bytes
  expect piece.span() == Span { start: 6, end: 11 }
  expect piece.line() == "N0CALL-7 wx.txt@11-0d4a1185 6 776f726c64"
}

test "each mistake in a line is named" {
  expect parse_piece("A wx@2-00000000 0") fails :not_a_piece
  expect parse_piece("A wx@2-00000000 0 61 62") fails :not_a_piece
  expect parse_piece([0xff]) fails :not_a_piece
  expect parse_piece("Ä wx@2-00000000 0 61") fails :bad_relay
  expect parse_piece("A wx 0 61") fails :bad_id
  expect parse_piece("A wx@2-00000000 -1 61") fails :bad_offset
  expect parse_piece("A wx@2-00000000 0 616") fails :bad_bytes
  expect parse_piece("A wx@2-00000000 1 6162") fails :past_the_end
  expect parse_piece("A wx@2-00000000 9223372036854775807 61") fails :past_the_end
}

test "a line of sums is read, and written back in its plain form" {
  line = parse_sums(" W1AW\twx.txt@600-62B5196B  sums 256 77E15ccb0000000f ")
  expect line.first_block == 1 and line.checksums == [0x77e1_5ccb, 15]
  expect line.line() == "W1AW wx.txt@600-62b5196b sums 256 77e15ccb0000000f"
}

test "each mistake in a line of sums is named" {
  expect parse_sums("A wx@512-00000000 sums 0") fails :not_sums
  expect parse_sums("A wx@512-00000000 sums 0 00000000 00000000") fails :not_sums
  expect parse_sums("Ä wx@512-00000000 sums 0 00000000") fails :bad_relay
  expect parse_sums("A wx sums 0 00000000") fails :bad_id
  expect parse_sums("A wx@512-00000000 sums -256 00000000") fails :bad_offset
  expect parse_sums("A wx@512-00000000 sums 1 00000000") fails :inside_a_block
  expect parse_sums("A wx@512-00000000 sums 0 0000000") fails :bad_sums
  expect parse_sums("A wx@512-00000000 sums 0 0000000000") fails :bad_sums
  expect parse_sums("A wx@512-00000000 sums 0 0000000g") fails :bad_sums
  expect parse_sums("A wx@512-00000000 sums 512 00000000") fails :past_the_last_block
  expect parse_sums("A wx@512-00000000 sums 256 0000000000000000") fails :past_the_last_block
  expect parse_sums(
    "A wx@512-00000000 sums 9223372036854775552 00000000"
  ) fails :past_the_last_block
  expect parse_sums("A wx@513-00000000 sums 512 00000000").first_block == 2
}
