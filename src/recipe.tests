// The ingredients are numbered from 1.
fn lines_of(shares: [(Str, Percent)]) -> List<Line> {
  List.filled_by(shares.size, at => {
    Line { ingredient_id: at + 1, region: shares[at].0, percent: shares[at].1 }
  })
}

fn assam(min_percent: Percent) -> OriginClaim { OriginClaim { region: "assam", min_percent } }

test "a recipe totals exactly 100%" {
  _ = Recipe(lines_of([("assam", 33.3333), ("uva", 66.6667)]), none)
  expect Recipe(lines_of([("assam", 33.3333), ("uva", 66.6666)]), none) fails :wrong_total
  expect Recipe(lines_of([("assam", 33.3334), ("uva", 66.6667)]), none) fails :wrong_total
  expect Recipe([], none) fails :wrong_total
}

test "all of a region's ingredients count toward its claim, and no others" {
  lines = lines_of([("assam", 30), ("uva", 49), ("assam", 21)])
  _ = Recipe(lines, assam(51))
  expect Recipe(lines, assam(51.0001)) fails :claim_not_met
  expect Recipe(lines_of([("uva", 100)]), assam(0.0001)) fails :claim_not_met
}

test "an ingredient is listed once" {
  half = Line { ingredient_id: 1, region: "assam", percent: 50 }
  expect Recipe([half, half], none) fails :repeated_ingredient
}

test "a recipe has up to 500 ingredients" {
  share: (Str, Percent) = ("assam", 0.2)
  _ = Recipe(lines_of(List.filled(500, share)), none)
  expect Recipe(lines_of(List.filled(501, share)), none) fails :too_many_lines
}
