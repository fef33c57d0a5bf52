// Blenders record each ingredient, with the region that it comes from and the bin that holds it.
import error
import json { Json }
import sql { Row }
import server/db { Page, Tx }
import server/http { Created }
import server/owned
import server/row
import server/row_ids { Id }
import server/verbs { Verbs }
import ./access { Blender, Ingredients }
import ./names { BinCode, Name }

pub fn add_routes(edit router: http.Router<access.Bearer>) {
  router.change("POST /ingredients", add_ingredient)
  router.read("GET /ingredients", list_ingredients)
  router.change("POST /ingredients/:id/move", move_ingredient)
}

data NewIngredient is Json { name: Name, region: Name, bin: BinCode }
pub data Ingredient is Json, Row { id: Id<Ingredients>, name: Text, region: Text, bin: Text }

fn add_ingredient(blender: Blender, edit tx: Tx, new: NewIngredient) -> Created<Ingredient> {
  added = tx.execute_one<Ingredient>("""
    insert into {access.ingredients(blender)} (name, region, bin)
    values ({new.name}, {names.region_key(new.region)}, {new.bin})
    on conflict (bin) do nothing returning *
    """)
  Created(added else fail bin_taken())
}

fn bin_taken() -> error.Error {
  error.conflict("that bin holds another ingredient", code: "bin_taken")
}

fn list_ingredients(blender: Blender, paging: owned.Wanted<100>) -> Page<Ingredient> {
  db.page<Ingredient>(access.ingredients(blender), "id", paging.page())
}

data Move is Json { bin: BinCode }

fn move_ingredient(blender: Blender, edit tx: Tx, id: Int, to: Move) -> Ingredient {
  ingredients = access.ingredients(blender)
  ingredient = error.found(tx.find<Ingredient>(ingredients, id))
  if ingredient.bin == to.bin { return ingredient }

  // Writes take turns, so a bin that's free now is still free below.
  if tx.one<Int>("select id from {ingredients} where bin = {to.bin}") is not none {
    fail bin_taken()
  }

  // An older build's batches have no bins of their own, and go by first_bin.
  row.required(tx.execute_one<Ingredient>("""
    update {ingredients} set bin = {to.bin}, first_bin = coalesce(first_bin, bin)
    where id = {id} returning *
    """))
}
