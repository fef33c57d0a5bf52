// Blenders record each delivery of an ingredient, which is called a lot.
import error
import json { Json }
import sql { Row }
import server/db { Page, Tx }
import server/http { Created }
import server/owned
import server/row
import server/row_ids { Id }
import server/verbs { Verbs }
import ./access { Blender, Lots }
import ./ingredients { Ingredient }
import ./names { Name }
import ./recipe { Grams }
import ./standing

pub fn add_routes(edit router: http.Router<access.Bearer>) {
  router.change("POST /ingredients/:id/lots", add_lot)
  router.query("GET /ingredients/:id/lots", list_lots)
  standing.change(edit router, "POST /lots/:id/hold", hold_lot, hold_stands)
  router.change("POST /lots/:id/write-off", write_off)
}

data NewLot is Json { code: Name, grams: Grams }

data Lot is Json, Row {
  id: Id<Lots>,
  ingredient_id: Int,
  code: Text,
  grams: Int,
  remaining_grams: Int,
  written_off_grams: Int,
  held: Bool,
}

fn add_lot(blender: Blender, edit tx: Tx, id: Int, new: NewLot) -> Created<Lot> {
  _ = error.found(tx.find<Ingredient>(access.ingredients(blender), id))
  Created(row.required(tx.execute_one<Lot>("""
    insert into {access.lots(blender)} (ingredient_id, code, grams, remaining_grams)
    values ({id}, {new.code}, {new.grams}, {new.grams}) returning *
    """)))
}

fn list_lots(blender: Blender, edit tx: Tx, id: Int, paging: owned.Wanted<100>) -> Page<Lot> {
  _ = error.found(tx.find<Ingredient>(access.ingredients(blender), id))
  tx.page<Lot>(access.lots(blender).where("ingredient_id = {id}"), "id", paging.page())
}

data Hold is Json { held: Bool }

fn hold_lot(blender: Blender, edit tx: Tx, id: Int, hold: Hold) -> Lot {
  error.found(
    tx.execute_one<Lot>(
      "update {access.lots(blender)} set held = {hold.held} where id = {id} returning *"
    )
  )
}

fn hold_stands(blender: Blender, edit tx: Tx, id: Int, hold: Hold) -> Bool {
  error.found(tx.find<Lot>(access.lots(blender), id)).held == hold.held
}

data WriteOff is Json { grams: Grams }

fn write_off(blender: Blender, edit tx: Tx, id: Int, lost: WriteOff) -> Lot {
  lots = access.lots(blender)
  _ = error.found(tx.find<Lot>(lots, id))
  changed = tx.execute_one<Lot>("""
    update {lots}
    set remaining_grams = remaining_grams - {lost.grams},
      written_off_grams = written_off_grams + {lost.grams}
    where id = {id} and remaining_grams >= {lost.grams} returning *
    """)
  changed else fail error.conflict("less than that remains of the lot", code: "out_of_stock")
}
