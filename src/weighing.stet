// Turns a recipe into whole grams for one batch.
part of recipe

// The size of a batch, a lot or a write-off, which is at most 1,000 tonnes.
pub type Grams = Int where 1 <= it <= 1_000_000_000

pub data Weight is Row { ingredient_id: Int, grams: Int }

// Some ingredient would round to nothing. This doesn't say which, since floor staff are told.
pub data TooSmall {}

// Returns a weight for each line of the recipe, in the same order.
pub fn Recipe.weigh(self, size: Grams) -> List<Weight> {
  claim if succeeds {
    result.size == @lines.size and result.sum(weight => weight.grams) == size
  }

  // Every ingredient is weighed, and is less than a gram from its exact share.
  claim if succeeds {
    every i in 0..@lines.size {
      result[i].ingredient_id == @lines[i].ingredient_id
        and result[i].grams >= 1
        and (result[i].grams * 1_000_000 - size * @lines[i].percent.units).abs() < 1_000_000
    }
  }

  claim if succeeds and @origin_claim is some(promise) {
    grams_from(promise.region, @lines, result) * 1_000_000 >= size * promise.min_percent.units
  }

  // The rule in leftovers.stet settles every weight, and a batch is refused just when one is 0 g.
  claim if succeeds {
    every i in 0..@lines.size {
      result[i].grams == grams_due(@lines[i], @lines, @origin_claim, size)
    }
  }

  claim fails == any i in 0..@lines.size { grams_due(@lines[i], @lines, @origin_claim, size) == 0 }

  // A batch is never refused if each exact share is a gram or more.
  claim if @lines.all(line => size * line.percent.units >= 1_000_000) { succeeds }
  claim never panics
  claim terminates

  var portions = @rounded_down(size)
  share_leftovers(edit portions, size, @promised(size))
  prove every i in 0..@lines.size {
    portions[i].grams == grams_due(@lines[i], @lines, @origin_claim, size)
  } by {
    gets_its_due(i, portions, @lines, @origin_claim, size, @promised(size))
  }

  if portions.any(portion => portion.grams == 0) { fail TooSmall {} }

  weights =
    portions.map(portion => Weight { ingredient_id: portion.ingredient_id, grams: portion.grams })
  if @origin_claim is some(promise) {
    proof same_grams(promise.region, @lines, portions, weights)
  }

  weights
}

spec fn grams_from(region: Str, lines: [Line], weights: [Weight]) -> Int {
  range_list(0, lines.size).sum(i => if lines[i].region == region { weights[i].grams } else { 0 })
}

// An amount in millionths of a gram. A batch's size times a Percent's units is exactly that.
type Micrograms = Int where 0 <= it <= 1_000_000_000_000_000

// A portion may be rounded down to nothing.
type PortionGrams = Int where 0 <= it <= 1_000_000_000

// One line's part of a batch. It `is_claimed` if it counts toward the origin claim.
data Portion { ingredient_id: Int, is_claimed: Bool, exact: Micrograms, grams: PortionGrams }

fn Portion.shortfall(self) -> Int { @exact - @grams * whole }

// The least that has to come from the claimed region.
fn Recipe.promised(self, size: Grams) -> Micrograms {
  if @origin_claim is some(promise) { size * promise.min_percent.units } else { 0 }
}

fn Recipe.rounded_down(self, size: Grams) -> List<Portion> {
  claim result.size == @lines.size
  claim every i in 0..result.size {
    result[i].ingredient_id == @lines[i].ingredient_id
      and result[i].is_claimed == is_claimed(@lines[i], @origin_claim)
      and result[i].exact == size * @lines[i].percent.units
      and 0 <= result[i].shortfall() < whole
  }

  claim exact_total(result) == size * whole and exact_claimed(result) >= @promised(size)

  portions = @lines.map(line => {
    exact = size * line.percent.units
    Portion {
      ingredient_id: line.ingredient_id,
      is_claimed: is_claimed(line, @origin_claim),
      exact,
      grams: exact / whole,
    }
  })

  proof sum_scaled(@lines, size, line => line.percent.units, line => size * line.percent.units)
  if @origin_claim is some(promise) {
    proof sum_scaled(
      @lines,
      size,
      line => if line.region == promise.region { line.percent.units } else { 0 },
      line => if line.region == promise.region { size * line.percent.units } else { 0 },
    )
  }

  portions
}

fn is_claimed(line: Line, origin_claim: OriginClaim?) -> Bool {
  origin_claim is some(promise) and line.region == promise.region
}

// The grams that are left go one at a time to the portion that is furthest short, but only to the
// claimed region's until it has what was promised. Rounding therefore never breaks a claim: while
// the region has too little, one of its portions is still short, and a gram is still left for it.
fn share_leftovers(edit portions: List<Portion>, size: Grams, promised: Micrograms) {
  proved require portions.size <= max_lines
  proved require every portion in portions { 0 <= portion.shortfall() < whole }
  proved require exact_total(portions) == size * whole and exact_claimed(portions) >= promised
  claim is_rounding_of(old portions, portions) and is_in_turn(portions, promised)
  claim grams_total(portions) == size and grams_claimed(portions) * whole >= promised

  while portions.sum(portion => portion.grams) < size {
    invariant is_rounding_of(old portions, portions)
    invariant is_in_turn(portions, promised)
    invariant exact_total(portions) == size * whole and exact_claimed(portions) >= promised
    invariant grams_total(portions) <= size
    invariant grams_claimed(portions) * whole >= promised
      or every portion in portions { portion.is_claimed or portion.shortfall() >= 0 }
    decreases size - grams_total(portions)

    // The batch is short, so some portion is. The same goes for its claimed part.
    proof shortfalls_add_up(portions)
    claimed = portions.sum(portion => if portion.is_claimed { portion.grams } else { 0 })
    at = furthest_short(portions, only_claimed: claimed * whole < promised)
      else panic("a gram is left over, so some portion is short")
    portions[at].grams += 1
  }

  proof shortfalls_add_up(portions)
}

// Of two that are equally short, the ingredient that was added first has the smaller id.
fn Portion.is_ahead_of(self, other: Portion) -> Bool {
  @shortfall() > other.shortfall()
    or (@shortfall() == other.shortfall() and @ingredient_id < other.ingredient_id)
}

fn Portion.may_round_up(self, only_claimed: Bool) -> Bool {
  @shortfall() > 0 and (@is_claimed or not only_claimed)
}

fn furthest_short(portions: [Portion], only_claimed: Bool) -> Int? {
  claim is_first_in_turn(result, portions, only_claimed)

  var best: Int? = none
  for at, portion in portions {
    if not portion.may_round_up(only_claimed) { continue }
    if best is some(found) and not portion.is_ahead_of(portions[found]) { continue }
    best = at
  }

  best
}

// ## Terms and lemmas for the proof

spec fn exact_total(portions: [Portion]) -> Int { portions.sum(portion => portion.exact) }
spec fn grams_total(portions: [Portion]) -> Int { portions.sum(portion => portion.grams) }

spec fn exact_claimed(portions: [Portion]) -> Int {
  portions.sum(portion => if portion.is_claimed { portion.exact } else { 0 })
}

spec fn grams_claimed(portions: [Portion]) -> Int {
  portions.sum(portion => if portion.is_claimed { portion.grams } else { 0 })
}

spec fn is_first_in_turn(chosen: Int?, portions: [Portion], only_claimed: Bool) -> Bool {
  at = chosen else return every portion in portions { not portion.may_round_up(only_claimed) }
  0 <= at < portions.size
    and portions[at].may_round_up(only_claimed)
    and every portion in portions {
      if portion.may_round_up(only_claimed) { not portion.is_ahead_of(portions[at]) }
    }
}

// Only the grams differ, and each is within a gram of exact.
spec fn is_rounding_of(before: [Portion], after: [Portion]) -> Bool {
  before.size == after.size and every i in 0..after.size {
    after[i].ingredient_id == before[i].ingredient_id
      and after[i].is_claimed == before[i].is_claimed
      and after[i].exact == before[i].exact
      and -whole < after[i].shortfall() < whole
  }
}

// What the portions' shortfalls say about the shortfall of the batch, and of its claimed part.
proof fn shortfalls_add_up(portions: [Portion]) {
  spec overall = exact_total(portions) - grams_total(portions) * whole
  spec claimed = exact_claimed(portions) - grams_claimed(portions) * whole
  claim if portions.all(each => each.shortfall() >= 0) { overall >= 0 }
  claim if portions.all(each => each.shortfall() <= 0) { overall <= 0 }
  claim if portions.all(each => not each.is_claimed or each.shortfall() <= 0) { claimed <= 0 }
  claim if portions.all(each => each.is_claimed or each.shortfall() >= 0) { claimed <= overall }

  if portions.size > 0 { shortfalls_add_up(portions[..portions.size - 1]) }
}

proof fn same_grams(region: Str, lines: [Line], portions: [Portion], weights: [Weight]) {
  require lines.size == portions.size == weights.size
  require every i in 0..lines.size {
    portions[i].is_claimed == (lines[i].region == region) and portions[i].grams == weights[i].grams
  }

  claim grams_from(region, lines, weights) == grams_claimed(portions)
}
