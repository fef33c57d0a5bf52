// What makes a recipe acceptable. A Recipe's fields are private, so code that serves floor staff
// can hold one without being able to show it.
part weighing, leftovers

import json { Json }
import sql { Row }

// With four places, one unit is a millionth of the whole.
pub type Percent = Decimal(4) where 0 < it <= 100

const whole = 1_000_000  // 100%, in a Percent's units

pub const max_lines = 500

pub data Line is Row { ingredient_id: Int, region: Text, percent: Percent }

// A promise that at least this share of the blend comes from one region.
pub data OriginClaim is Json { region: Text, min_percent: Percent }

pub type Recipe { lines: List<Line>, origin_claim: OriginClaim? }
  claim @lines.size <= max_lines
  claim has_no_repeats(@lines) and totals_100(@lines) and satisfies(@lines, @origin_claim)

pub type Flaw = too_many_lines | repeated_ingredient | wrong_total | claim_not_met

spec fn has_no_repeats(lines: [Line]) -> Bool {
  every i in 0..lines.size {
    every j in 0..i { lines[i].ingredient_id != lines[j].ingredient_id }
  }
}

spec fn totals_100(lines: [Line]) -> Bool { lines.sum(line => line.percent.units) == 1_000_000 }

spec fn satisfies(lines: [Line], origin_claim: OriginClaim?) -> Bool {
  promise = origin_claim else return true
  lines.sum(line => if line.region == promise.region { line.percent.units } else { 0 })
    >= promise.min_percent.units
}

pub fn Recipe.new(lines: [Line], origin_claim: OriginClaim?) -> Recipe {
  claim succeeds
    == (lines.size <= 500
      and has_no_repeats(lines)
      and totals_100(lines)
      and satisfies(lines, origin_claim))
  claim if succeeds {
    result.lines == lines and result.origin_claim == origin_claim
  }

  if lines.size > max_lines { fail Flaw.too_many_lines }
  for at, line in lines {
    if lines[..at].any(earlier => earlier.ingredient_id == line.ingredient_id) {
      fail Flaw.repeated_ingredient
    }
  }

  if lines.sum(line => line.percent.units) != whole { fail Flaw.wrong_total }
  if origin_claim is some(promise) {
    share = lines.sum(line => if line.region == promise.region { line.percent.units } else { 0 })
    if share < promise.min_percent.units { fail Flaw.claim_not_met }
  }

  Recipe { lines, origin_claim }
}
