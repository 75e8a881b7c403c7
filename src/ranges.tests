// The ranges for a picture of a bulletin, in which each ? is a wanted byte.
fn fitted(picture: Str, max_ranges: MaxRanges) -> Text {
  var wanted = List<Span>()
  for at, byte in picture.bytes {
    if byte == '?' { wanted.push(Span { start: at, end: at + 1 }) }
  }

  spans.format(fit(wanted, max_ranges))
}

test "stretches are bridged from the smallest up, as the ranges run short" {
  picture = ".??...?.??..?."
  expect fitted(picture, Int.max_value()) == "1-2,6-6,8-9,12-12"
  expect fitted(picture, 4) == "1-2,6-6,8-9,12-12"
  expect fitted(picture, 3) == "1-2,6-9,12-12"
  expect fitted(picture, 2) == "1-2,6-12"
  expect fitted(picture, 1) == "1-12"
}

test "of two stretches of one size, the later is bridged" { expect fitted("?.?.?", 2) == "0-0,2-4" }

test "nothing is requested when nothing is wanted" { expect fitted("....", 1) == "" }

test "wanted spans may overlap and be out of order" {
  wanted = [Span { start: 8, end: 9 }, Span { start: 0, end: 4 }, Span { start: 2, end: 3 }]
  expect spans.format(fit(wanted, 2)) == "0-3,8-8"
}

// In this model, a set of bytes is the bits of a number.
test "no other request asks for fewer bytes, in any bulletin of 8 bytes" {
  max_ranges = each(1..=4)
  for wanted_bits in 0..256 {
    var fewest = 8, wanted = List<Span>()
    for asked in 0..256 {
      range_count = u64(asked & ~(asked << 1)).count_ones()
      if (asked & wanted_bits) == wanted_bits and range_count <= max_ranges {
        fewest = min(fewest, u64(asked).count_ones())
      }
    }

    for at in 0..8 {
      if ((wanted_bits >> at) & 1) == 1 { wanted.push(Span { start: at, end: at + 1 }) }
    }

    expect fit(wanted, max_ranges).sum(range => range.size()) == fewest
  }
}
