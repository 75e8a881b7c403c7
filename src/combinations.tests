import ./pieces
import ./samples { piece_of }

// Each byte of a bulletin has its rivals, as letters in the order that they were heard. Returns the
// fewest tries that find the truth, if 100 are enough.
fn tries_to_find(truth: Str, heard: [Str]) -> Int? {
  var all = List<pieces.Piece>()
  for at, letters in heard {
    for letter in letters.bytes { all.push(piece_of(truth, at, [letter])) }
  }

  lined_up = sections.of(all)
  content = lined_up.map(section => section.favorite().bytes[0])
  disputes = lined_up.filter(section => section.is_disputed()).sorted_by(each => each.lead_over(1))
  for limit in 0..=100 {
    if search(Id.of("wx", truth), content, disputes, limit) is some(found) {
      expect found == truth.bytes
      return limit
    }
  }

  none
}

test "every combination is tried once" {
  var tries = List<Int>()
  for first in ["a", "b", "c"] {
    for second in ["d", "e"] {
      for third in ["f", "g", "h"] {
        heard = tries_to_find("{first}{second}-{third}", ["abcc", "de", "-", "fffggh"])
        tries.push(heard else panic("not found"))
      }
    }
  }

  expect tries.sorted() == List.filled_by(18, index => index + 1)
}

test "all the ties are tried before a reading that was outvoted" {
  heard: List<Str> = ["xxy", "ab", "cd"]
  expect tries_to_find("xbd", heard) == 1
  expect tries_to_find("xac", heard) == 4
  expect tries_to_find("ybd", heard) == 5
}

test "nothing is found if no reading is right" { expect tries_to_find("az", ["ab", "cd"]) is none }
