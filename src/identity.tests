test "an id has the content's size and CRC-32" {
  expect Id.of("wx.txt", "hello world").text() == "wx.txt@11-0d4a1185"
}

test "an id reads back" (size: Size, checksum: u32) {
  id = Id { name: "ARL-7_b.txt", size: max(size, 1), checksum }
  expect parse(id.text()) == id
}

test "a name can't leave the store's folder, or look like an option" {
  name = each("", ".", "..", "../x", "a/b", "-a", "a b", "é", "a".repeat(201))
  expect parse("{name}@1-00000000") is none
}

test "a size or a checksum that's malformed is refused" {
  expect parse(each("a", "a@1", "a@0-00000000", "a@+1-00000000", "a@1-0000000", "a@1-0000000g"))
    is none
  expect parse("a@99999999999999999999-00000000") is none
}
