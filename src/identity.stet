// What tells one bulletin from another. Every piece carries it.
import crc

// A name is part of a file's name, so it's short, and has only characters that are safe there.
pub type Name = Text
  where is_name(it),
    "must be 1 to 200 letters, digits, '.', '_' or '-', and begin with a letter or a digit"

const name_characters =
  ascii_set_where(c => c is 'a'..='z' | 'A'..='Z' | '0'..='9' | '.' | '_' | '-')

pub fn is_name(text: Str) -> Bool {
  1 <= text.size <= 200
    and (text[0].is_letter() or text[0].is_digit())
    and text.bytes.all(byte => name_characters.has(byte))
}

// It's written NAME@SIZE-CHECKSUM, as in wx.txt@11-0d4a1185.
pub data Id { name: Name, size: Size, checksum: u32 } where size > 0

pub fn Id.of(name: Name, content: [u8]) -> Id {
  require content.size > 0

  Id { name, size: content.size, checksum: crc.crc32(0, content) }
}

pub spec fn Id.matches(self, content: [u8]) -> Bool {
  content.size == @size and crc.crc32_of(0, content) == @checksum
}

pub fn Id.text(self) -> Text { "{@name}@{@size}-{Int(@checksum).hex(8)}" }

pub fn Id.is_called(self, name_or_id: Str) -> Bool {
  @name == name_or_id or self == parse(name_or_id)
}

pub fn parse(text: Str) -> Id? {
  (name, rest) = text.cut('@')
  (decimal, some(hex)) = (try rest).cut('-') else return none
  size = try Size.of(try decimal.parse_digits(10))
  if size == 0 or hex.size != 8 { return none }

  Id { name: try Name.of(name), size, checksum: try u32.of(try hex.parse_digits(16)) }
}
