// The ingredients are numbered from 1.
fn lines_of(shares: [(Str, Percent)]) -> List<Line> {
  List.filled_by(shares.size, at => {
    Line { ingredient_id: at + 1, region: shares[at].0, percent: shares[at].1 }
  })
}

fn assam(min_percent: Percent) -> OriginClaim { OriginClaim { region: "assam", min_percent } }

test "a recipe totals exactly 100%" {
  _ = Recipe(lines_of([("assam", 33.3333), ("uva", 66.6667)]), none)
  expect Recipe(lines_of([("assam", 33.3333), ("uva", 66.6666)]), none) fails :wrong_total
  expect Recipe(lines_of([("assam", 33.3334), ("uva", 66.6667)]), none) fails :wrong_total
  expect Recipe([], none) fails :wrong_total
}

test "all of a region's ingredients count toward its claim, and no others" {
  lines = lines_of([("assam", 30), ("uva", 49), ("assam", 21)])
  _ = Recipe(lines, assam(51))
  expect Recipe(lines, assam(51.0001)) fails :claim_not_met
  expect Recipe(lines_of([("uva", 100)]), assam(0.0001)) fails :claim_not_met
}

test "an ingredient is listed once" {
  half = Line { ingredient_id: 1, region: "assam", percent: 50 }
  expect Recipe([half, half], none) fails :repeated_ingredient
}

test "a recipe has up to 500 ingredients" {
  share: (Str, Percent) = ("assam", 0.2)
  _ = Recipe(lines_of(List.filled(500, share)), none)
  expect Recipe(lines_of(List.filled(501, share)), none) fails :too_many_lines
}

// ## Weighing

fn grams_of(shares: [(Str, Percent)], origin_claim: OriginClaim?, size: Grams) -> List<Int> {
  Recipe(lines_of(shares), origin_claim).weigh(size).map(weight => weight.grams)
}

test "leftover grams go to the largest remainders, and a tie to the earlier ingredient" {
  expect grams_of([("assam", 33.01), ("uva", 66.99)], none, 100) == [33, 67]
  expect grams_of([("assam", 14.6), ("uva", 24.7), ("uji", 60.7)], none, 100) == [14, 25, 61]
  expect grams_of([("uva", 50), ("assam", 50)], none, 101) == [51, 50]

  last_first = Recipe(lines_of([("uva", 50), ("assam", 50)]).reversed(), none)
  expect last_first.weigh(101).map(weight => weight.grams) == [50, 51]
}

test "the claimed region is rounded up only as far as its claim needs" {
  shares: List<(Str, Percent)> = [("uva", 49.6), ("assam", 25.1), ("assam", 25.3)]
  expect grams_of(shares, assam(50), 100) == [50, 25, 25]
  expect grams_of(shares, assam(50.0001), 100) == [49, 25, 26]
  expect grams_of([("uva", 50), ("assam", 50)], assam(50), 101) == [50, 51]
}

test "a batch that would leave an ingredient out is refused" {
  expect grams_of([("assam", 99.9), ("uva", 0.1)], none, 100) fails TooSmall {}
  expect grams_of([("assam", 99.9), ("uva", 0.1)], none, 900) == [899, 1]
  expect grams_of([("assam", 99.9), ("uva", 0.1)], assam(99.9), 900) fails TooSmall {}
}

test "a share of under a gram is weighed if its turn for a leftover gram comes" {
  expect grams_of([("assam", 99.49), ("uva", 0.51)], none, 100) == [99, 1]
  expect grams_of([("assam", 99.5), ("uva", 0.5)], none, 100) fails TooSmall {}
  expect grams_of([("uva", 0.5), ("assam", 99.5)], none, 100) == [1, 99]
  expect grams_of([("uva", 99.9999), ("assam", 0.0001)], assam(0.0001), 100) == [99, 1]
  expect grams_of([("uva", 0.7), ("uji", 0.7), ("assam", 98.6)], none, 100) == [1, 1, 98]
  expect grams_of([("uva", 0.6), ("uji", 0.7), ("assam", 98.7)], none, 100) fails TooSmall {}
}

test "the smallest and the largest batch" {
  expect grams_of([("assam", 100)], assam(100), 1) == [1]
  expect grams_of([("assam", 99.9999), ("uva", 0.0001)], none, 1_000_000_000) == [999_999_000, 1000]
}

type Cut = Int where 1 <= it <= 999_999

// The library's split is the largest remainder method, and knows nothing of claims.
test "weights match the library's split unless that breaks the claim" (
  cuts: [Cut; 5],
  size: Grams,
) {
  var edges = [0] + cuts.sorted().map(cut => Int(cut)) + [1_000_000]
  edges.dedup()
  units = List.filled_by(edges.size - 1, at => edges[at + 1] - edges[at])
  lines = List.filled_by(units.size, at => {
    region = if at % 2 == 0 { "assam" } else { "uva" }
    Line { ingredient_id: at, region, percent: Percent.units(units[at]) }
  })

  tightest = lines.filter(line => line.region == "assam").sum(line => line.percent)
  split = (Tally(size).split_by_weights(units) else panic("they're positive")).map(n => n.units)
  weights = Recipe(lines, assam(tightest)).weigh(size) catch TooSmall(_) {
    expect units.any(share => share * size < 1_000_000)
    return
  }

  from_assam = weights.sum(weight => if weight.ingredient_id % 2 == 0 { weight.grams } else { 0 })
  split_assam = weights.sum(weight => if weight.ingredient_id % 2 == 0 {
    split[weight.ingredient_id]
  } else {
    0
  })

  needed = (size * tightest.units).ceil_div(1_000_000)
  expect from_assam == max(needed, split_assam)
  if split_assam >= needed { expect weights.map(weight => weight.grams) == split }
}

type Tally = Decimal(0)
