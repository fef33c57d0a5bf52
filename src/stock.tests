// The lots get the ids 1, 2, 3 and so on.
fn need(bin: BinCode, grams: Int, remaining: [Grams]) -> Need {
  lots =
    List.filled_by(remaining.size, at => OpenLot { id: at + 1, remaining_grams: remaining[at] })
  Need { bin, grams, lots }
}

fn drawn(grams: Int, remaining: [Grams]) -> List<(Int, Int)> {
  draws_for([need("A-1", grams, remaining)])[0].map(draw => (draw.lot_id, draw.grams))
}

test "the oldest lot is emptied before the next is begun" {
  expect drawn(95, [96, 1000]) == [(1, 95)]
  expect drawn(96, [96, 1000]) == [(1, 96)]
  expect drawn(126, [96, 1000, 5]) == [(1, 96), (2, 30)]
  expect drawn(3, [1, 1, 1]) == [(1, 1), (2, 1), (3, 1)]
}

test "the first short bin is the one that's named" {
  expect drawn(1, []) fails Short { bin: "A-1" }
  expect draws_for([need("A-1", 5, [5]), need("B-2", 6, [2, 3]), need("C-3", 9, [])]) fails Short {
    bin: "B-2",
  }
}
