import ./samples { bulletin_of, piece_of }
import ./sections

const truth = "gale warning"

fn bulletin_from(heard: [(Size, Str)]) -> Bulletin { bulletin_of(truth, heard) }

test "the holes shrink as overlapping pieces arrive in any order" {
  expect spans.format(bulletin_from([]).holes) == "0-11"
  expect spans.format(bulletin_from([(5, "warn")]).holes) == "0-4,9-11"
  expect spans.format(bulletin_from([(5, "warn"), (1, "al"), (7, "rnin")]).holes) == "0-0,3-4,11-11"
  expect bulletin_from([(5, "warn"), (1, "al")]).missing_size() == 6
  expect bulletin_from([(5, "warning"), (0, "gale war")]).holes.is_empty()
}

test "a bulletin that's said to be huge takes no memory for its holes" {
  id = Id { name: "huge", size: 1 << 56, checksum: 0 }
  bulletin = Bulletin.new(id, [Piece { relay: "A", id, offset: id.size - 1, bytes: [0] }])
  expect bulletin.missing_size() == id.size - 1
}

test "a piece that's heard again is kept once, where it was heard last" {
  kept = bulletin_from([(0, "ga"), (0, "pa"), (0, "ga"), (1, "ga")]).distinct_pieces()
  expect kept.map(piece => "{piece.offset} {piece.bytes.utf8_lossy()} {piece.times}")
    == ["0 pa 1", "0 ga 2", "1 ga 1"]
}

test "counts add up over several cleanings" {
  var bulletin =
    Bulletin.new(Id.of("wx", truth), bulletin_from([(0, "ga"), (0, "ga")]).distinct_pieces())
  bulletin.add([piece_of(truth, 0, "ga")])
  expect bulletin.distinct_pieces().map(piece => piece.times) == [3]
}

type Offset = Int where 0 <= it <= 2

table Scrap | text: Str {
  a         | "a"
  ab        | "ab"
  bb        | "bb"
}

fn votes(heard: [Piece]) -> List<Text> {
  sections.of(heard).map(section => {
    readings = section.readings.map(reading => "{reading.bytes.utf8_lossy()}*{reading.times}")
    "{section.span} {readings} {section.latest().bytes.utf8_lossy()}"
  })
}

test "counting repeats changes no vote" (heard: List<(Offset, Scrap, Bool)>) {
  all = heard.map(((offset, scrap, is_near)) => {
    Piece { ..piece_of(truth, offset, scrap.text), relay: if is_near { "NEAR" } else { "FAR" } }
  })

  expect votes(Bulletin.new(Id.of("wx", truth), all).distinct_pieces()) == votes(all)
}
