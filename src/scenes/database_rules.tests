// What the database itself refuses, when a statement is sent behind the server's back.
import sql
import server/scenarios
import ./helpers {
  add_ingredient, add_lot, add_version, as_opened, cancel, grams_in, hire, hold, refusal_of,
  set_up_breakfast, start_batch, with_server, write_directly,
}

with scenarios

// ## Ingredients

test "the route and the database agree on what a bin code is" {
  with_server(() => {
    bea = hire("bea", :blender)
    for bin in ["7", "WH2-AB-14", "AS-SA-M1", "1".repeat(20)] {
      expect add_ingredient(bea, "Keemun", "Anhui", bin).status() == 201
    }

    for bin in ["", "AB", "a-1", "TEA-1", "1-TEA", "50%", "49.6", "É1", "1\n", "1".repeat(21)] {
      expect add_ingredient(bea, "Keemun", "Anhui", bin).status() == 400
      expect refusal_of(
        "insert into ingredient (name, region, bin) values ('Keemun', 'anhui', {bin})"
      ).contains("bin_is_a_code")
    }
  })
}

test "the database itself keeps an ingredient and its first bin, so an old batch keeps its steps" {
  with_server(() => {
    (bea, flo) = (set_up_breakfast(), hire("flo", :floor))
    (version, batch) = (bea.get("/blends/1/versions/1"), start_batch(flo, 1, 100))
    expect add_ingredient(bea, "Sencha", "Uji", "D-4").status() == 201
    expect refusal_of("update ingredient set bin = 'Z-9' where id = 2")
      .contains("ingredient_is_final")
    expect refusal_of("update ingredient set name = 'Sencha' where id = 2")
      .contains("ingredient_is_final")
    expect refusal_of("update ingredient set id = 9 where id = 4").contains("ingredient_is_final")

    // A foreign key doesn't mind if one statement puts another row in its place.
    expect refusal_of("""
      with gone as (delete from ingredient where id = 2 returning *)
      insert into ingredient select id, name, 'uji', 'Z-9' from gone
      """)
      .contains("ingredient_is_kept")
    expect flo.get("/batches/1").body == as_opened(batch.body)
    expect bea.get("/blends/1/versions/1").body == version.body
  })
}

// ## Versions

test "the database itself refuses a flawed version, or a change to one" {
  with_server(() => {
    _ = set_up_breakfast()
    expect add_ingredient(hire("ben", :blender), "Sencha", "Uji", "D-4").status() == 201
    expect refusal_of("update version set claim_percent = 1").contains("version_is_final")
    expect refusal_of("update line set percent = percent").contains("line_is_final")
    expect refusal_of("delete from line").contains("version_totals_100")
    expect refusal_of("""
      with gone as (delete from line where ingredient_id = 2 returning percent)
      insert into line select 1, 4, percent from gone
      """)
      .contains("line_is_kept")
    expect refusal_of("with gone as (delete from line) delete from version").contains("_is_kept")
    expect refusal_of("update ingredient set region = 'uji' where id = 2")
      .contains("origin_is_final")
    expect refusal_of("insert into line values (1, 4, 0.0001)").contains("version_totals_100")
    expect refusal_of("insert into version (blend_id, number, created_by) values (1, 2, 2)")
      .contains("version_totals_100")
    expect refusal_of("""
      with added as (
        insert into version (blend_id, number, created_by, claim_region, claim_percent)
        values (1, 2, 2, 'assam', 1) returning id)
      insert into line select id, 2, 100 from added
      """)
      .contains("version_meets_claim")
  })
}

// ## Batches

// Returns a statement that records a 100 g batch of blend 1, with these weights.
fn forged_batch(ingredient_ids: [Int], grams: [Int], version_number: Int = 1) -> sql.Statement {
  """
    with added as (
      insert into batch (blend_id, version_number, grams, started_by)
      values (1, {version_number}, 100, 2) returning id)
    insert into weight
    select id, unnest({ingredient_ids}::bigint[]), unnest({grams}::bigint[]) from added
    """
}

test "the database itself refuses a wrong batch, or a change to one" {
  with_server(() => {
    (bea, flo) = (set_up_breakfast(), hire("flo", :floor))
    expect start_batch(flo, 1, 100).status() == 201
    expect add_ingredient(bea, "Sencha", "Uji", "D-4").status() == 201
    expect refusal_of(forged_batch([1, 2, 3], [26, 49, 26])).contains("batch_adds_up")
    expect refusal_of(forged_batch([1, 2, 3], [25, 50, 25])).contains("batch_meets_claim")
    expect refusal_of(forged_batch([2], [100])).contains("batch_meets_claim")
    write_directly(forged_batch([1, 2, 3], [25, 49, 26]))
    expect refusal_of("insert into weight values (1, 4, 1)").contains("batch_adds_up")
    expect refusal_of("update batch set started_by = 1").contains("batch_is_final")
    expect refusal_of("update weight set grams = grams").contains("weight_is_final")
    expect refusal_of("with gone as (delete from weight) delete from batch").contains("_is_kept")
    expect refusal_of("""
      with gone as (delete from weight where ingredient_id = 2 returning *)
      insert into weight select batch_id, 4, grams from gone
      """)
      .contains("weight_is_kept")
  })
}

// Each of these adds up, and honors its version's claim.
test "the database itself refuses a batch that isn't its version, to within a gram" {
  with_server(() => {
    bea = set_up_breakfast()
    expect add_ingredient(bea, "Dikom Gold", "Assam", "D-4").status() == 201
    expect add_version(bea, 1, [(1, "25"), (2, "50"), (3, "25")]).int_at("number") == 2
    expect add_version(bea, 1, [(1, "25.0001"), (2, "74.9999")]).int_at("number") == 3
    expect add_version(bea, 1, [(1, "99.9"), (2, "0.1")]).int_at("number") == 4
    for forged in [
      forged_batch([1, 2, 4], [25, 49, 26]),  // Another tea from Assam stands in for one.
      forged_batch([1, 2, 3], [24, 49, 27]),
      forged_batch([1, 2, 3], [25, 49, 26], version_number: 2),  // Two are exactly a gram out.
      forged_batch([1, 2], [24, 76], version_number: 3),
      forged_batch([1], [100], version_number: 4),  // Even 0.1 g can't be left out.
    ] {
      expect refusal_of(forged).contains("batch_weighs_each_line")
    }

    expect refusal_of(forged_batch([1, 2, 4], [25, 74, 1], version_number: 3))
      .contains("batch_weighs_nothing_else")
    write_directly(forged_batch([1, 2], [26, 74], version_number: 3))
    write_directly(forged_batch([1, 2, 3], [25, 50, 25], version_number: 2))
  })
}

test "the database itself keeps a batch's bins when an ingredient moves" {
  with_server(() => {
    (_, flo) = (set_up_breakfast(), hire("flo", :floor))
    batch = start_batch(flo, 1, 100)
    write_directly(forged_batch([1, 2, 3], [25, 49, 26]))  // It has no from_bin.
    write_directly("update ingredient set first_bin = bin, bin = 'Z-9' where id = 2")
    expect flo.get("/batches/1").body == as_opened(batch.body, "A-1 moved")
    expect grams_in(start_batch(flo, 1, 100)) == [26, 25, 49]

    expect refusal_of("update ingredient set bin = 'C-3' where id = 2")
      .contains("ingredient_bin_key")
    expect refusal_of("update ingredient set bin = 'UVA-1' where id = 2").contains("bin_is_a_code")
    expect refusal_of("update ingredient set first_bin = bin").contains("ingredient_is_final")
    expect refusal_of("update ingredient set first_bin = null").contains("ingredient_is_final")
    expect refusal_of("update weight set from_bin = 'Z-9'").contains("weight_is_final")

    // An older build would save the first of these. The second names the bin that was left.
    expect refusal_of(forged_batch([1, 2, 3], [25, 49, 26])).contains("batch_names_current_bins")
    expect refusal_of("""
      with added as (
        insert into batch (blend_id, version_number, grams, started_by)
        values (1, 1, 100, 2) returning id)
      insert into weight select id, ingredient_id, grams, from_bin from added, weight where batch_id = 1
      """)
      .contains("batch_names_current_bins")
  })
}

test "the database itself lets a batch be canceled, and change in no other way" {
  with_server(() => {
    (_, flo) = (set_up_breakfast(), hire("flo", :floor))
    expect start_batch(flo, 1, 100).status() == 201
    expect refusal_of("update batch set canceled = true, started_by = 1").contains("batch_is_final")
    expect refusal_of("update batch set canceled = true, started_at = 'epoch'")
      .contains("batch_is_final")
    expect cancel(flo, 1).status() == 200
    expect refusal_of("update batch set canceled = false").contains("batch_is_final")
  })
}

// ## Lots and draws

test "the database itself keeps a lot as it was delivered, and within its grams" {
  with_server(() => {
    expect add_lot(set_up_breakfast(), 1, "A", 600).status() == 201
    expect refusal_of("update lot set remaining_grams = -1").contains("lot_is_not_overdrawn")
    expect refusal_of("update lot set written_off_grams = 1").contains("lot_is_not_overfilled")
    expect refusal_of("update lot set id = 2").contains("delivery_is_final")
    expect refusal_of("update lot set ingredient_id = 2").contains("delivery_is_final")
    expect refusal_of("update lot set code = 'B'").contains("delivery_is_final")
    expect refusal_of("update lot set grams = 601").contains("delivery_is_final")
    expect refusal_of("delete from lot").contains("lot_is_kept")
  })
}

// Returns a statement that records a 100 g batch of blend 1, with its right weights and these
// draws.
fn forged_draws(lot_ids: [Int], grams: [Int]) -> sql.Statement {
  """
    with added as (
      insert into batch (blend_id, version_number, grams, started_by)
      values (1, 1, 100, 2) returning id),
    weighed as (
      insert into weight select id, unnest(array[1, 2, 3]), unnest(array[25, 49, 26]) from added)
    insert into draw
    select id, unnest({lot_ids}::bigint[]), unnest({grams}::bigint[]) from added
    """
}

test "the database itself refuses a batch that draws wrongly, or a change to a draw" {
  with_server(() => {
    bea = set_up_breakfast()
    expect add_ingredient(bea, "Sencha", "Uji", "D-4").status() == 201
    for id in [2, 2, 2, 4] { expect add_lot(bea, id, "A", 100).status() == 201 }
    expect hold(bea, 3, true).status() == 200
    for forged in [
      forged_batch([1, 2, 3], [25, 49, 26]),  // An older build would save this.
      forged_draws([1], [48]),
      forged_draws([1, 2], [49, 1]),
    ] {
      expect refusal_of(forged).contains("batch_draws_its_weights")
    }

    expect refusal_of(forged_draws([3], [49])).contains("draw_is_of_a_usable_lot")
    expect refusal_of(forged_draws([1, 4], [49, 1])).contains("draw_is_of_a_usable_lot")
    write_directly(forged_draws([1, 2], [40, 9]))
    expect refusal_of("update draw set grams = grams").contains("draw_is_final")
    expect refusal_of("delete from draw").contains("draw_is_kept")
  })
}
