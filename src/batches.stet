// The routes for floor staff. No reply here has a blender's text in it, apart from bin codes.
import error
import format
import json { Json }
import sql { Row }
import server/db { Page, Tx }
import server/http { Created }
import server/owned
import server/row
import server/row_ids
import server/verbs { Verbs }
import ./access { FloorStaff, Step }
import ./recipe { BatchGrams, TooSmall }

pub fn add_routes(edit router: http.Router<Text>) {
  router.change("POST /batches", start_batch)
  router.read("GET /batches", list_batches)
  router.query("GET /batches/:id", show_batch)
}

data NewBatch is Json { blend_id: Int, grams: BatchGrams }

data Batch is Json, Row {
  id: Int,
  blend_id: Int,
  version_number: Int,
  grams: Int,
  started_at: Moment,
}

data Worksheet is Json { batch: format.Flat<Batch>, steps: List<Step> }

// The steps are part of their batch, which is never deleted, so a retry may be sent them again.
Worksheet is row_ids.Searchable { skip steps }

fn start_batch(staff: FloorStaff, edit tx: Tx, new: NewBatch) -> Created<Worksheet> {
  newest = access.newest_recipe(staff, edit tx, new.blend_id)
    else fail error.not_found("that blend has no recipe")
  weights = newest.recipe.weigh(new.grams) catch TooSmall(_) {
    fail error.new(422, "that batch is too small to weigh in whole grams", code: "too_small")
  }

  batch = row.required(tx.execute_one<Batch>("""
    insert into {access.own_batches(staff)} (blend_id, version_number, grams)
    values ({new.blend_id}, {newest.number}, {new.grams}) returning *
    """))
  access.save_weights(staff, edit tx, batch.id, weights)
  Created(worksheet(staff, edit tx, batch))
}

fn list_batches(staff: FloorStaff, paging: owned.Wanted<100>) -> Page<Batch> {
  db.page<Batch>(access.own_batches(staff), "id desc", paging.page())
}

// Someone else's batch gets 404, as if it didn't exist.
fn show_batch(staff: FloorStaff, edit tx: Tx, id: Int) -> Worksheet {
  batch = error.found(tx.find<Batch>(access.own_batches(staff), id))
  worksheet(staff, edit tx, batch)
}

fn worksheet(staff: FloorStaff, edit tx: Tx, batch: Batch) -> Worksheet {
  Worksheet { batch: format.Flat(batch), steps: access.steps(staff, edit tx, batch.id) }
}
