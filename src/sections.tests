import ./samples { piece_of }

fn pieces_from(heard: [(Size, Str)]) -> List<Piece> {
  heard.map(((offset, text)) => piece_of("gale warning", offset, text))
}

fn describe(section: Section) -> Text {
  readings = section.readings.map(reading => "{reading.bytes.utf8_lossy()}*{reading.times}")
  "{section.span.start}:{readings.join("|")}"
}

test "pieces that agree add up, and holes have no section" {
  heard = pieces_from([(2, "le w"), (0, "gale"), (9, "ing")])
  expect of(heard).map(describe) == ["0:ga*1", "2:le*2", "4: w*1", "9:ing*1"]
}

test "every reading is kept, with the commonest first, and then the latest" {
  heard = pieces_from([(0, "gale"), (0, "pale"), (0, "gale"), (0, "male")])
  expect of(heard).map(describe) == ["0:gale*2|male*1|pale*1"]
}

test "only the bytes that differ are disputed, and each has its own vote" {
  heard = pieces_from([(5, "xarn"), (5, "wary"), (5, "warn")])
  section = of(heard)[0]
  disputes = section.disputed_offsets().map(offset => describe(section.byte_at(offset)))
  expect disputes == ["5:w*2|x*1", "8:n*2|y*1"]
}
