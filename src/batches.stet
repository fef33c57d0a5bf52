// The routes for floor staff. No reply here has a blender's text in it, apart from bin codes.
part secrecy

import error
import format
import json { Json }
import sql { Row }
import server/db { Db, Page, Tx }
import server/http { Created }
import server/owned
import server/row
import server/row_ids
import server/verbs { Verbs }
import ./access { FloorStaff, NumberedRecipe, Step }
import ./empty_bodies { EmptyObject }
import ./names { BinCode }
import ./recipe { Grams, Recipe, TooSmall, Weight }
import ./stock { Draw, Need, Short }

pub fn add_routes(edit router: http.Router<access.Bearer>) {
  router.change("POST /batches", start_batch)
  router.read("GET /batches", list_batches)
  router.query("GET /batches/:id", open_batch)
  router.change("POST /batches/:id/cancel", cancel_batch)
}

data NewBatch is Json { blend_id: Int, grams: Grams }

data Batch is Json, Row {
  id: Int,
  blend_id: Int,
  version_number: Int,
  grams: Int,
  started_at: Moment,
  canceled: Bool,
}

data Worksheet is Json { batch: format.Flat<Batch>, steps: List<Step> }

// The steps are part of their batch, which is never deleted, so a retry may be sent them again.
Worksheet is row_ids.Searchable { skip steps }

fn start_batch(staff: FloorStaff, edit tx: Tx, new: NewBatch) -> Created<Worksheet> {
  // The recipe goes to plan_batch, and secrecy.stet proves that only its grams come out.
  claim before access.newest_recipe(_, _, blend_id) { blend_id == new.blend_id }
  claim before plan_batch(newest, size) {
    size == new.grams and last access.newest_recipe returned found and identical(newest, found)
  }

  claim never uses Recipe.weigh except [plan_batch]

  // Nothing is saved but that plan.
  claim before record_batch(_, _, asked, plan) {
    asked == new and last plan_batch returned planned and identical(plan, planned)
  }

  claim record_batch.calls.size <= 1
  claim never uses Db except [access.newest_recipe, record_batch]

  // The reply or the refusal comes from one of those steps, with nothing added.
  claim if succeeds {
    last record_batch returned sheet and identical(result.value, sheet)
  }

  claim if fails error.Error(refusal) {
    (any access.newest_recipe failed error.Error(why) { identical(refusal, why) })
      or (any plan_batch failed error.Error(why) { identical(refusal, why) })
      or (any record_batch failed error.Error(why) { identical(refusal, why) })
  }

  plan = plan_batch(access.newest_recipe(staff, edit tx, new.blend_id), new.grams)
  Created(record_batch(staff, edit tx, new, plan))
}

// All that a batch takes from its recipe.
data Plan { version_number: Int, weights: List<Weight> }

fn plan_batch(newest: NumberedRecipe?, size: Grams) -> Plan uses nothing {
  claim succeeds == (newest is some(version) and version.recipe.weigh(size) returns _)
  claim if succeeds and newest is some(version) {
    result.version_number == version.number and result.weights == version.recipe.weigh(size)
  }

  version = newest else fail error.not_found("that blend has no recipe")
  weights = version.recipe.weigh(size) catch TooSmall(_) {
    fail error.new(422, "that batch is too small to weigh in whole grams", code: "too_small")
  }

  Plan { version_number: version.number, weights }
}

fn plan_draws(needs: [Need]) -> List<Draw> uses nothing {
  claim succeeds == (stock.draws_for(needs) returns _)
  claim if succeeds { result == stock.draws_for(needs).flat_map(each => each) }

  draws = stock.draws_for(needs) catch Short(short) { fail out_of_stock(short.bin) }
  draws.flat_map(each => each)
}

// An error's own message is logged, and which bins a blend uses shouldn't be. So the bin is kept
// beside it, for error_reply.
fn out_of_stock(bin: BinCode) -> error.Error {
  refusal = error.conflict("a bin has too little in stock", code: "out_of_stock")
  error.with_sentence(refusal, `bin {bin} has too little in stock`, [("bin", bin)])
}

// This is http.json_errors, but it tells the caller which bin is short.
pub fn error_reply(request: http.Request, refusal: error.Error) -> http.Response {
  if refusal.code == "out_of_stock" and refusal.sentence() is some((sentence, [(_, bin)])) {
    body = json.object().text("error", sentence.replace(`{bin}`, bin)).text("code", refusal.code)
    return http.json(refusal.status, body.finish())
  }

  http.json_errors(request, refusal)
}

fn record_batch(staff: FloorStaff, edit tx: Tx, new: NewBatch, plan: Plan) -> Worksheet {
  claim before access.save_weights(_, _, _, weights) { weights == plan.weights }
  claim if succeeds { access.save_weights returned _ }

  // What's drawn is what was chosen for those same weights, and it's drawn once.
  claim before access.needs(_, _, weights) { weights == plan.weights }
  claim before plan_draws(needs) { last access.needs returned found and needs == found }
  claim before access.save_draws(_, _, _, draws) {
    last plan_draws returned planned and draws == planned
  }

  claim if succeeds { access.save_draws returned _ }
  claim access.save_draws.calls.size <= 1

  draws = plan_draws(access.needs(staff, edit tx, plan.weights))
  batch = row.required(tx.execute_one<Batch>("""
    insert into {access.own_batches(staff)} (blend_id, version_number, grams)
    values ({new.blend_id}, {plan.version_number}, {new.grams}) returning *
    """))
  access.save_weights(staff, edit tx, batch.id, plan.weights)
  access.save_draws(staff, edit tx, batch.id, draws)
  worksheet(staff, edit tx, batch)
}

fn list_batches(staff: FloorStaff, paging: owned.Wanted<100>) -> Page<Batch> {
  db.page<Batch>(access.own_batches(staff), "id desc", paging.page())
}

type Cause = held | moved
data Warning is Json { bin: BinCode, code: Cause }

// Only this reply has warnings. A write's is kept for retries, where they would go out of date.
data Opened is Json { sheet: format.Flat<Worksheet>, warnings: List<Warning> }

fn open_batch(staff: FloorStaff, edit tx: Tx, id: Int) -> Opened {
  sheet = find_worksheet(staff, edit tx, id)
  var warnings = List<Warning>()
  for step in access.step_states(staff, edit tx, id) {
    if step.is_held { warnings.push(Warning { bin: step.bin, code: :held }) }
    if step.has_moved { warnings.push(Warning { bin: step.bin, code: :moved }) }
  }

  Opened { sheet: format.Flat(sheet), warnings }
}

// Someone else's batch gets 404, as if it didn't exist.
fn find_worksheet(staff: FloorStaff, edit tx: Tx, id: Int) -> Worksheet {
  batch = error.found(tx.find<Batch>(access.own_batches(staff), id))
  worksheet(staff, edit tx, batch)
}

fn cancel_batch(staff: FloorStaff, edit tx: Tx, id: Int, _: EmptyObject) -> Worksheet {
  access.cancel(staff, edit tx, id)
  find_worksheet(staff, edit tx, id)
}

fn worksheet(staff: FloorStaff, edit tx: Tx, batch: Batch) -> Worksheet {
  Worksheet { batch: format.Flat(batch), steps: access.steps(staff, edit tx, batch.id) }
}
