// Blenders record each ingredient, with the region that it comes from and the bin that holds it.
import error
import json { Json }
import sql { Row }
import server/db { Page, Tx }
import server/http { Created }
import server/owned
import server/row_ids { Id }
import server/verbs { Verbs }
import ./access { Blender, Ingredients }
import ./names { BinCode, Name }

pub fn add_routes(edit router: http.Router<access.Bearer>) {
  router.change("POST /ingredients", add_ingredient)
  router.read("GET /ingredients", list_ingredients)
}

data NewIngredient is Json { name: Name, region: Name, bin: BinCode }
pub data Ingredient is Json, Row { id: Id<Ingredients>, name: Text, region: Text, bin: Text }

fn add_ingredient(blender: Blender, edit tx: Tx, new: NewIngredient) -> Created<Ingredient> {
  added = tx.execute_one<Ingredient>("""
    insert into {access.ingredients(blender)} (name, region, bin)
    values ({new.name}, {names.region_key(new.region)}, {new.bin})
    on conflict (bin) do nothing returning *
    """)
  Created(added else fail error.conflict("that bin holds another ingredient", code: "bin_taken"))
}

fn list_ingredients(blender: Blender, paging: owned.Wanted<100>) -> Page<Ingredient> {
  db.page<Ingredient>(access.ingredients(blender), "id", paging.page())
}
