// A trace tells a blender which batches used an ingredient or a lot. They can also ask the reverse,
// which is what lots a batch drew on.
import error
import format
import json { Json }
import sql { Row }
import server/db { Page, Tx }
import server/http
import server/owned
import server/row
import server/verbs { Verbs }
import ./access { Blender }

pub fn add_routes(edit router: http.Router<access.Bearer>) {
  router.query("GET /ingredients/:id/batches", trace_ingredient)
  router.query("GET /lots/:id/batches", trace_lot)
  router.query("GET /batches/:id/lots", list_draws)
}

data TracedBatch is Json, Row {
  batch_id: Int,
  blend_id: Int,
  blend_name: Text,
  version_number: Int,
  batch_grams: Int,
  grams: Int,
  started_by: Int,
  started_at: Moment,
  canceled: Bool,
}

// The totals cover every page. A canceled batch is counted, but its grams aren't.
data Totals is Json, Row { batch_count: Int, total_grams: Int }
data Trace is Json { totals: format.Flat<Totals>, page: format.Flat<Page<TracedBatch>> }

// How much one batch took of what's being traced.
data Amount is Row { batch_id: Int, grams: Int }

fn trace_ingredient(blender: Blender, edit tx: Tx, id: Int, paging: owned.Wanted<1000>) -> Trace {
  _ = error.found(tx.one<Int>("select id from {access.ingredients(blender)} where id = {id}"))
  amounts: sql.Rows<Amount> =
    "select batch_id, grams from {access.all_weights(blender)} where ingredient_id = {id}"
  trace_of(blender, edit tx, amounts, paging.page())
}

fn trace_lot(blender: Blender, edit tx: Tx, id: Int, paging: owned.Wanted<1000>) -> Trace {
  _ = error.found(tx.one<Int>("select id from {access.lots(blender)} where id = {id}"))
  amounts: sql.Rows<Amount> =
    "select batch_id, grams from {access.all_draws(blender)} where lot_id = {id}"
  trace_of(blender, edit tx, amounts, paging.page())
}

fn trace_of(
  blender: Blender,
  edit tx: Tx,
  amounts: sql.Rows<Amount>,
  page: db.PageRequest,
) -> Trace {
  batches = access.all_batches(blender)

  // Only the canceled batches are joined, since they're few and have an index.
  totals = row.required(tx.one<Totals>("""
    select count(*) as batch_count,
      coalesce(sum(amount.grams) filter (where batch.id is null), 0)::bigint as total_grams
    from {amounts} amount left join {batches} on batch.id = batch_id and canceled
    """))
  traced: sql.Rows<TracedBatch> = """
    select batch_id, blend_id, blend.name as blend_name, version_number,
      batch.grams as batch_grams, amount.grams, started_by, started_at, canceled
    from {amounts} amount
      join {batches} on batch.id = batch_id
      join {access.blends(blender)} on blend.id = blend_id
    """
  Trace {
    totals: format.Flat(totals),
    page: format.Flat(tx.page<TracedBatch>(traced, "batch_id", page)),
  }
}

data DrawnLot is Json, Row { lot_id: Int, ingredient_id: Int, code: Text, grams: Int }

fn list_draws(blender: Blender, edit tx: Tx, id: Int, paging: owned.Wanted<100>) -> Page<DrawnLot> {
  _ = error.found(tx.one<Int>("select id from {access.all_batches(blender)} where id = {id}"))
  drawn: sql.Rows<DrawnLot> = """
    select lot_id, ingredient_id, code, draw.grams
    from {access.all_draws(blender)} join {access.lots(blender)} on lot.id = lot_id
    where batch_id = {id}
    """
  tx.page<DrawnLot>(drawn, "lot_id", paging.page())
}
