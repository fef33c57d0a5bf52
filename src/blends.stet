// A blend is a name, under which blenders keep versions of a recipe.
import json { Json }
import sql { Row }
import server/db { Page, Tx }
import server/http { Created }
import server/owned
import server/row
import server/row_ids { Id }
import server/verbs { Verbs }
import ./access { Blender, Blends }
import ./names { Name }

pub fn add_routes(edit router: http.Router<access.Bearer>) {
  router.change("POST /blends", add_blend)
  router.read("GET /blends", list_blends)
}

data NewBlend is Json { name: Name }
pub data Blend is Json, Row { id: Id<Blends>, name: Text }

fn add_blend(blender: Blender, edit tx: Tx, new: NewBlend) -> Created<Blend> {
  Created(
    row.required(
      tx.execute_one<Blend>(
        "insert into {access.blends(blender)} (name) values ({new.name}) returning *"
      )
    )
  )
}

fn list_blends(blender: Blender, paging: owned.Wanted<100>) -> Page<Blend> {
  db.page<Blend>(access.blends(blender), "id", paging.page())
}
