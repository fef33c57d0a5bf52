// Tells a blender which batches used an ingredient, across all blends and versions.
import error
import format
import json { Json }
import sql { Row }
import server/db { Page, Tx }
import server/http
import server/owned
import server/row
import server/verbs { Verbs }
import ./access { Blender }

pub fn add_routes(edit router: http.Router<access.Bearer>) {
  router.query("GET /ingredients/:id/batches", show_usage)
}

data Use is Json, Row {
  batch_id: Int,
  blend_id: Int,
  blend_name: Text,
  version_number: Int,
  batch_grams: Int,
  grams: Int,
  started_by: Int,
  started_at: Moment,
}

// The totals cover every page.
data Totals is Json, Row { batch_count: Int, total_grams: Int }
data Usage is Json { totals: format.Flat<Totals>, page: format.Flat<Page<Use>> }

fn show_usage(blender: Blender, edit tx: Tx, id: Int, paging: owned.Wanted<1000>) -> Usage {
  _ = error.found(tx.one<Int>("select id from {access.ingredients(blender)} where id = {id}"))

  weights = access.all_weights(blender)
  totals = row.required(tx.one<Totals>("""
    select count(*) as batch_count, coalesce(sum(grams), 0)::bigint as total_grams
    from {weights} where ingredient_id = {id}
    """))
  each_use: sql.Rows<Use> = """
    select batch_id, blend_id, blend.name as blend_name, version_number,
      batch.grams as batch_grams, weight.grams, started_by, started_at
    from {weights}
      join {access.all_batches(blender)} on batch.id = batch_id
      join {access.blends(blender)} on blend.id = blend_id
    where ingredient_id = {id}
    """
  Usage {
    totals: format.Flat(totals),
    page: format.Flat(tx.page<Use>(each_use, "batch_id", paging.page())),
  }
}
