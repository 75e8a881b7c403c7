import ./samples { bulletin_of }

const truth = "gale warning"

fn bulletin_from(heard: [(Size, Str)]) -> Bulletin { bulletin_of(truth, heard) }

test "the holes shrink as overlapping pieces arrive in any order" {
  expect spans.format(bulletin_from([]).holes) == "0-11"
  expect spans.format(bulletin_from([(5, "warn")]).holes) == "0-4,9-11"
  expect spans.format(bulletin_from([(5, "warn"), (1, "al"), (7, "rnin")]).holes) == "0-0,3-4,11-11"
  expect bulletin_from([(5, "warn"), (1, "al")]).missing_size() == 6
  expect bulletin_from([(5, "warning"), (0, "gale war")]).holes.is_empty()
}

test "a bulletin that's said to be huge takes no memory for its holes" {
  id = Id { name: "huge", size: 1 << 56, checksum: 0 }
  bulletin = Bulletin.new(id, [Piece { relay: "A", id, offset: id.size - 1, bytes: [0] }])
  expect bulletin.missing_size() == id.size - 1
}
