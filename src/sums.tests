test "a block's latest sum counts, and a line is needed until all of it is replaced" {
  id = Id { name: "wx", size: 600, checksum: 0 }
  heard = [
    Sums { relay: "A", id, first_block: 0, checksums: [1, 2] },
    Sums { relay: "A", id, first_block: 1, checksums: [3] },
    Sums { relay: "B", id, first_block: 1, checksums: [4, 5] },
  ]
  expect latest(heard).entry_list().map(entry => entry.value) == [1, 4, 5]
  expect still_needed(heard) == [heard[0], heard[2]]
}
