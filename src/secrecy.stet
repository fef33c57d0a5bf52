// Proves that a batch takes nothing from its recipe but the grams. Nothing calls this code.
part of batches

type Outcome = planned(Plan) | refused(error.Error)

fn outcome_of(secret: Recipe, number: Int, size: Grams) -> Outcome {
  newest = NumberedRecipe { number, recipe: secret }
  :planned(plan_batch(newest, size) catch refusal { return :refused(refusal) })
}

fn weights_of(secret: Recipe, size: Grams) -> List<Weight>? {
  secret.weigh(size) catch _ { return none }
}

// This names the fields that may be known, so that one that's added to Weight is a secret.
spec fn weigh_alike(first: List<Weight>?, second: List<Weight>?) -> Bool {
  these = first else return second is none
  those = second else return false
  these.size == those.size and every i in 0..these.size {
    these[i].ingredient_id == those[i].ingredient_id and these[i].grams == those[i].grams
  }
}

// Take any two recipes, whatever their percentages, regions and claims. If they weigh alike in a
// batch, it has the same plan, and if it's too small for both, it gets the same refusal.
pub fn only_the_grams_show(
  first: Recipe,
  second: Recipe,
  number: Int,
  size: Grams,
) -> ProofOnly<Bool> fails nothing {
  claim result

  (these, those) = (weights_of(first, size), weights_of(second, size))
  (one, other) = (outcome_of(first, number, size), outcome_of(second, number, size))
  proof_only(not weigh_alike(these, those) or identical(one, other))
}
