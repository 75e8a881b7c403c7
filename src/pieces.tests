test "a line is read, and written back in its plain form" {
  piece = parse(" N0CALL-7\twx.txt@11-0D4A1185  6 776F726c64 ")
  expect piece.bytes == "world".bytes
  expect piece.span() == Span { start: 6, end: 11 }
  expect piece.line() == "N0CALL-7 wx.txt@11-0d4a1185 6 776f726c64"
}

test "each mistake in a line is named" {
  expect parse("A wx@2-00000000 0") fails :not_a_piece
  expect parse("A wx@2-00000000 0 61 62") fails :not_a_piece
  expect parse([0xff]) fails :not_a_piece
  expect parse("Ä wx@2-00000000 0 61") fails :bad_relay
  expect parse("A wx 0 61") fails :bad_id
  expect parse("A wx@2-00000000 -1 61") fails :bad_offset
  expect parse("A wx@2-00000000 0 616") fails :bad_bytes
  expect parse("A wx@2-00000000 1 6162") fails :past_the_end
  expect parse("A wx@2-00000000 9223372036854775807 61") fails :past_the_end
}
