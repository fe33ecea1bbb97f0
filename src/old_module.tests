// These tests call the real Python, in its sandbox.

test "the old reader reads what the old writer wrote" {
  order = [Item { model: "VASO", quantity: 9, height_mm: 200, rise_mm: 50, grams: 1000 }]
  expect OldModule.read(OldModule.write(order, 25_000)) == [
    Entry { copies: 2, models: ["VASO", "VASO", "VASO", "VASO"], height_mm: 350, grams: 4000 },
    Entry { copies: 1, models: ["VASO"], height_mm: 200, grams: 1000 },
  ]
}

test "the old reader says where and why it refuses a list" {
  expect OldModule.read(
    "PALLET LIST\n1 x A[B 100mm 900g\nTOTAL 1 nests 2 pots\n"
  ) fails Unreadable { line: 2, reason: "the nest is malformed" }
}
