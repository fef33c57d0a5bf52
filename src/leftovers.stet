// Says exactly what each ingredient weighs, by counting the lines that come before it for a
// leftover gram, and proves that handing the grams out one at a time gives the same.
// None of this is built, and the rule calls none of the code that it judges.
part of recipe

// ## The rule

spec fn whole_grams(line: Line, size: Int) -> Int { size * line.percent.units / 1_000_000 }
spec fn remainder(line: Line, size: Int) -> Int { size * line.percent.units % 1_000_000 }

// The larger remainder comes first, and in a tie the ingredient that was added first.
spec fn comes_before(line: Line, other: Line, size: Int) -> Bool {
  remainder(line, size) > remainder(other, size)
    or (remainder(line, size) == remainder(other, size)
      and line.ingredient_id < other.ingredient_id)
}

spec fn is_from_region(line: Line, origin_claim: OriginClaim?) -> Bool {
  origin_claim is some(promise) and line.region == promise.region
}

// How many grams are left once every share is rounded down.
spec fn grams_left(lines: [Line], size: Int) -> Int {
  size - lines.sum(line => whole_grams(line, size))
}

// How many of those the claimed region needs. It may be negative.
spec fn grams_needed(lines: [Line], origin_claim: OriginClaim?, size: Int) -> Int {
  promise = origin_claim else return 0
  (size * promise.min_percent.units + 999_999) / 1_000_000
    - lines.sum(line => if is_from_region(line, origin_claim) {
      whole_grams(line, size)
    } else {
      0
    })
}

// The region's first lines take the grams that it needs, and then every other line waits its turn.
spec fn grams_due(line: Line, lines: [Line], origin_claim: OriginClaim?, size: Int) -> Int {
  (left, needed) = (grams_left(lines, size), grams_needed(lines, origin_claim, size))
  region_before =
    lines.count(other => is_from_region(other, origin_claim) and comes_before(other, line, size))
  others_before = lines.count(
    other => not is_from_region(other, origin_claim) and comes_before(other, line, size)
  )
  gets_one = (is_from_region(line, origin_claim) and region_before < needed)
    or others_before + max(region_before, needed) < left
  whole_grams(line, size) + Int(gets_one)
}

// ## Its proof

spec fn is_rounded_up(portion: Portion) -> Bool { portion.shortfall() < 0 }

// `skipped` has no leftover gram, though it was ahead of `served`, which has.
spec fn is_passed_over(skipped: Portion, served: Portion) -> Bool {
  is_rounded_up(served)
    and not is_rounded_up(skipped)
    and (skipped.shortfall() > served.shortfall() + whole
      or (skipped.shortfall() == served.shortfall() + whole
        and skipped.ingredient_id < served.ingredient_id))
}

// A portion is only passed over for the claimed region, which then hasn't a gram to spare.
spec fn is_in_turn(portions: [Portion], promised: Int) -> Bool {
  every skipped in portions {
    every served in portions {
      if is_passed_over(skipped, served) {
        served.is_claimed
          and not skipped.is_claimed
          and (grams_claimed(portions) - 1) * whole < promised
      }
    }
  }
}

spec fn are_portions_of(
  portions: [Portion],
  lines: [Line],
  origin_claim: OriginClaim?,
  size: Int,
) -> Bool {
  portions.size == lines.size and every i in 0..lines.size {
    portions[i].ingredient_id == lines[i].ingredient_id
      and portions[i].is_claimed == is_from_region(lines[i], origin_claim)
      and portions[i].exact == size * lines[i].percent.units
      and -whole < portions[i].shortfall() < whole
  }
}

spec fn count_rounded_up(portions: [Portion], is_claimed: Bool) -> Int {
  portions.count(portion => portion.is_claimed == is_claimed and is_rounded_up(portion))
}

// Each portion that was rounded up has one of the leftover grams.
proof fn leftovers_add_up(
  portions: [Portion],
  lines: [Line],
  origin_claim: OriginClaim?,
  size: Int,
) {
  require size >= 1, are_portions_of(portions, lines, origin_claim, size)
  claim grams_total(portions)
    == lines.sum(line => whole_grams(line, size))
      + count_rounded_up(portions, true)
      + count_rounded_up(portions, false)
  claim grams_claimed(portions)
    == lines.sum(line => if is_from_region(line, origin_claim) {
      whole_grams(line, size)
    } else {
      0
    }) + count_rounded_up(portions, true)

  if lines.size > 0 {
    leftovers_add_up(portions[..lines.size - 1], lines[..lines.size - 1], origin_claim, size)
  }
}

// If one test passes wherever another does, its count is at least as large.
proof fn counts_compare(
  portions: [Portion],
  lines: [Line],
  f: fn(Portion) -> Bool,
  g: fn(Line) -> Bool,
) {
  require portions.size == lines.size
  claim if every i in 0..lines.size { f(portions[i]) or not g(lines[i]) } {
    lines.count(g) <= portions.count(f)
  }

  claim if every i in 0..lines.size { g(lines[i]) or not f(portions[i]) } {
    lines.count(g) >= portions.count(f)
  }

  claim if (every i in 0..lines.size { f(portions[i]) or not g(lines[i]) })
      and (any i in 0..lines.size { f(portions[i]) and not g(lines[i]) }) {
    lines.count(g) < portions.count(f)
  }

  if lines.size > 0 {
    counts_compare(portions[..lines.size - 1], lines[..lines.size - 1], f, g)
  }
}

proof fn gets_its_due(
  at: Int,
  portions: [Portion],
  lines: [Line],
  origin_claim: OriginClaim?,
  size: Int,
  promised: Int,
) {
  require size >= 1, 0 <= at < lines.size, has_no_repeats(lines)
  require promised
    == if origin_claim is some(promise) { size * promise.min_percent.units } else { 0 }
  require are_portions_of(portions, lines, origin_claim, size), is_in_turn(portions, promised)
  require grams_total(portions) == size, grams_claimed(portions) * whole >= promised
  claim portions[at].grams == grams_due(lines[at], lines, origin_claim, size)

  spec line = lines[at]
  spec needed = grams_needed(lines, origin_claim, size)
  leftovers_add_up(portions, lines, origin_claim, size)

  // So a line only goes out of turn if it's the region's, and the region has just what it needs.
  prove every i in 0..lines.size {
    every j in 0..lines.size {
      if is_rounded_up(portions[j])
          and not is_rounded_up(portions[i])
          and not comes_before(lines[j], lines[i], size) {
        portions[j].is_claimed
          and not portions[i].is_claimed
          and count_rounded_up(portions, true) <= needed
      }
    }
  }

  // In the region and outside it, those that were rounded up are then the first in line. So this
  // line is one of them just if there are more of them than there are lines before it.
  counts_compare(
    portions,
    lines,
    portion => portion.is_claimed == true and is_rounded_up(portion),
    other => is_from_region(other, origin_claim) and comes_before(other, line, size),
  )
  counts_compare(
    portions,
    lines,
    portion => portion.is_claimed == false and is_rounded_up(portion),
    other => not is_from_region(other, origin_claim) and comes_before(other, line, size),
  )
}
