// The work that's done in the vault for floor staff, who are given none of its tables. These
// functions are their only ways into it, and none reads an ingredient's name or a lot's code.
//
// This is a part of access, since a module of its own would need those tables handed out to it.
part of access

// ## Recipes and weights

pub data NumberedRecipe { number: Int, recipe: Recipe }

data VersionRow is Row { id: Int, number: Int, claim_columns: ClaimColumns }

// The caller can weigh the recipe, but can't look inside it.
pub fn newest_recipe(_: FloorStaff, edit tx: Tx, blend_id: Int) -> NumberedRecipe? {
  // It words no refusal of its own, which could tell of the rows that it has read.
  claim if fails error.Error(refusal) {
    (any Tx.one<VersionRow> failed error.Error(why) { identical(refusal, why) })
      or (any Tx.all<Line> failed error.Error(why) { identical(refusal, why) })
  }

  version = try tx.one<VersionRow>(
    "select * from {Versions.rows()} where blend_id = {blend_id} order by number desc limit 1"
  )
  stored = tx.all<Line>("""
    select ingredient_id, region, percent
    from {Lines.rows()} join {Ingredients.rows()} on ingredient.id = ingredient_id
    where version_id = {version.id} order by ingredient_id
    """)
  accepted = Recipe(stored, version.claim_columns.origin_claim()) catch _ {
    panic("a stored version was checked before it was saved")
  }

  NumberedRecipe { number: version.number, recipe: accepted }
}

data Shelved is Row { id: Int, bin: BinCode }
data WeightRow is Row { weight: Weight, from_bin: BinCode }

// Each weight is saved with the bin that its ingredient is in now, so a move can't change the step.
pub fn save_weights(staff: FloorStaff, edit tx: Tx, batch_id: Int, weights: [Weight]) {
  claim before Tx.insert_all<Weights, sql.OneOwner, WeightRow>(_, _, items, _) {
    items.size == weights.size and every i in 0..items.size { items[i].weight == weights[i] }
  }

  claim if succeeds { Tx.insert_all<Weights, sql.OneOwner, WeightRow> returned _ }

  ids = weights.map(weight => weight.ingredient_id)
  shelved = tx.all<Shelved>("select id, bin from {Ingredients.rows()} where id = any({ids})")
  bins = Map.of(shelved, each => (each.id, each.bin))
  rows = weights.map(weight => WeightRow { weight, from_bin: bins[weight.ingredient_id] })
  _ = tx.insert_all(own_weights(staff).writable().under_parent(batch_id), rows)
}

// ## Steps

// `bin` is where the ingredient was when the batch started (see from_bin in database.stet).
data StepRow is Row { ingredient_id: Int, grams: Int, bin: Text, current_bin: Text }

fn step_rows(staff: FloorStaff, batch_id: Int) -> sql.Rows<StepRow> {
  """
    select ingredient_id, grams, coalesce(from_bin, first_bin, ingredient.bin) as bin,
      ingredient.bin as current_bin
    from {own_weights(staff).readable()} join {Ingredients.rows()} on ingredient.id = ingredient_id
    where batch_id = {batch_id}
    """
}

// Steps are in order of bin, so their order says nothing of the recipe.
const step_order: Sql = `bin collate "C"`

// A bin is tested as it's read, so a statement that put a name there would fail.
pub data Step is Json, Row { bin: BinCode, grams: Int }

pub fn steps(staff: FloorStaff, edit tx: Tx, batch_id: Int) -> List<Step> {
  tx.all<Step>("select bin, grams from {step_rows(staff, batch_id)} step order by {step_order}")
}

// What has become of a step's tea. It doesn't say where the tea is now, or which lot is held.
pub data StepState is Row { bin: BinCode, is_held: Bool, has_moved: Bool }

pub fn step_states(staff: FloorStaff, edit tx: Tx, batch_id: Int) -> List<StepState> {
  tx.all<StepState>("""
    select bin, bin <> current_bin as has_moved,
      step.ingredient_id in (
        select lot.ingredient_id from {own_draws(staff).readable()} join {Lots.rows()} on lot.id = lot_id
        where draw.batch_id = {batch_id} and lot.held) as is_held
    from {step_rows(staff, batch_id)} step order by {step_order}
    """)
}

// ## Stock

data IngredientLot is Row { ingredient_id: Int, lot: OpenLot }

// Returns a need for each of these ingredients that's stocked, in the order of the steps. Writes
// take turns, so the lots stay as they are until the caller commits.
pub fn needs(_: FloorStaff, edit tx: Tx, weights: [Weight]) -> List<Need> {
  grams = Map.of(weights, weight => (weight.ingredient_id, weight.grams))
  stocked = tx.all<Shelved>("""
    select id, bin from {Ingredients.rows()}
    where id = any({grams.keys()})
      and exists (select 1 from {Lots.rows()} where lot.ingredient_id = ingredient.id)
    order by {step_order}
    """)
  if stocked.is_empty() { return [] }

  open_lots = tx.all<IngredientLot>("""
    select ingredient_id, id, remaining_grams from {Lots.rows()}
    where ingredient_id = any({grams.keys()}) and not held and remaining_grams > 0 order by id
    """)
  var lots = Map<Int, List<OpenLot>>()
  for each in open_lots { lots.get_or_insert(each.ingredient_id, []).push(each.lot) }
  stocked.map(each => Need {
    bin: each.bin,
    grams: grams[each.id],
    lots: lots.get(each.id) else [],
  })
}

// Records a new batch's draws, and takes them out of their lots.
pub fn save_draws(staff: FloorStaff, edit tx: Tx, batch_id: Int, draws: [Draw]) {
  claim before Tx.insert_all<Draws, sql.OneOwner, Draw>(_, _, items, _) { items == draws }
  claim if succeeds and not draws.is_empty() { Tx.insert_all<Draws, sql.OneOwner, Draw> returned _ }

  if draws.is_empty() { return }
  _ = tx.insert_all(own_draws(staff).writable().under_parent(batch_id), draws)
  apply_draws(staff, edit tx, batch_id, :out_of_lots)
}

// Cancels one of the caller's batches, and returns its draws to their lots. This does nothing if
// the batch is someone else's, or is canceled already.
pub fn cancel(staff: FloorStaff, edit tx: Tx, batch_id: Int) {
  canceled = tx.execute_one<Int>("""
    update {own_batches(staff)} set canceled = true where id = {batch_id} and not canceled
    returning id
    """)
  if canceled is not none { apply_draws(staff, edit tx, batch_id, :back_to_lots) }
}

table Direction | sign: Int {
  out_of_lots   | -1
  back_to_lots  | 1
}

// Changes each lot's remaining grams by the batch's saved draw, so a lot gets back exactly what it
// gave.
fn apply_draws(staff: FloorStaff, edit tx: Tx, batch_id: Int, direction: Direction) {
  draws = own_draws(staff).readable()
  tx.execute("""
    update {Lots.rows()}
    set remaining_grams = remaining_grams + {direction.sign} * (
      select draw.grams from {draws} where draw.batch_id = {batch_id} and draw.lot_id = lot.id)
    where id in (select draw.lot_id from {draws} where draw.batch_id = {batch_id})
    """)
}
