// Moving an ingredient to another bin.
import sql
import tasks
import server/scenarios
import server/test_db
import ./helpers {
  add_blend, add_ingredient, add_lot, add_version, admin, after, as_canceled, as_opened, bins,
  cancel, hire, ids_in, is_short, is_taken, move_to, old_token, remaining, set_up_breakfast,
  start_batch, stored_rows, with_old_database, with_retry, with_server,
}

with scenarios

test "an ingredient moves with its lots and blends, and frees its bin" {
  with_server(() => {
    (bea, flo) = (hire("bea", :blender), hire("flo", :floor))
    gold = add_ingredient(bea, "Halmari Gold", "Assam", "C-3")
    _ = add_ingredient(bea, "Uva Highlands", "Ceylon", "A-1")
    (_, lot) = (add_lot(bea, 1, "HALMARI-27A", 600), add_lot(bea, 2, "UVA-1", 600))
    _ = add_version(bea, add_blend(bea, "Breakfast"), [(1, "50.4"), (2, "49.6")], ("Assam", "50.4"))

    moved = move_to(bea, 2, "D-7")
    expect moved.status() == 200
    expect moved.body == `{"id":2,"name":"Uva Highlands","region":"ceylon","bin":"D-7"}`
    expect bea.get("/ingredients").json_at("items") == "[{gold.body},{moved.body}]"
    expect bea.get("/ingredients/2/lots").json_at("items") == "[{lot.body}]"
    expect bea.get("/blends/1/versions").int_at("items.size") == 1

    again = move_to(bea, 2, "D-7")
    expect again.status() == 200 and again.body == moved.body
    expect is_taken(move_to(bea, 2, "C-3")) and bins(bea) == ["C-3", "D-7"]

    added = add_ingredient(bea, "Sencha", "Uji", "A-1")
    expect added.status() == 201 and added.int_at("id") == 3
    expect is_taken(add_ingredient(bea, "Keemun", "Anhui", "D-7"))

    // The steps, and the first short bin, are in the order of the new bins.
    batch = start_batch(flo, 1, 100)
    expect batch.json_at("steps") == `[{"bin":"C-3","grams":51},{"bin":"D-7","grams":49}]`
    expect remaining(bea) == [549, 551]
    found = bea.get("/ingredients/2/batches")
    expect ids_in(found, "batch_id") == [1] and ids_in(found, "grams") == [49]
    expect bea.get("/ingredients/3/batches").body == `{"batch_count":0,"total_grams":0,"items":[]}`
    expect is_short(start_batch(flo, 1, 2000), "C-3")
    expect move_to(bea, 2, "B-2").status() == 200
    expect is_short(start_batch(flo, 1, 2000), "B-2")

    // Just one of two ingredients gets the same bin.
    replies = tasks.map_index(2, i => move_to(bea, [1, 3][i], "E-5"))
    winner = if replies[0].status() == 200 { 0 } else { 1 }
    expect replies[winner].status() == 200 and is_taken(replies[1 - winner])
    expect bins(bea).join(" ") == ["E-5 B-2 A-1", "C-3 B-2 E-5"][winner]
  })
}

test "a move that's refused, or is to the same bin, changes nothing" {
  with_server(() => {
    (bea, flo) = (set_up_breakfast(), hire("flo", :floor))
    rows = stored_rows()
    for bin in ["ASSAM-1", "d-7", "", "1".repeat(21)] {
      expect move_to(bea, 2, bin).status() == 400
    }

    for body in [
      `{}`,
      `{"bin":null}`,
      `{"bin":"D-7","name":"Uva"}`,
      `{"bin":"D-7","region":"Uji"}`,
    ] {
      expect bea.post("/ingredients/2/move", body).status() == 400
    }

    for bin in ["F-1", "C-3"] { expect move_to(bea, 99, bin).status() == 404 }
    for client in [flo, admin()] {
      for (id, bin) in [(2, "F-1"), (2, "C-3"), (99, "F-1")] {
        reply = move_to(client, id, bin)
        expect reply.status() == 403 and reply.body == client.get("/ingredients").body
      }
    }

    expect is_taken(move_to(bea, 2, "C-3")) and move_to(bea, 2, "A-1").status() == 200
    expect stored_rows() == rows
  })
}

test "two ingredients swap by way of a spare bin, and earlier batches keep their steps" {
  with_server(() => {
    (bea, flo) = (set_up_breakfast(), hire("flo", :floor))
    _ = add_lot(bea, 2, "A", 600)
    var batches: List<Text> = [start_batch(flo, 1, 100).body]
    for (id, bin, steps) in [
      (2, "Z-9", `[{"bin":"B-2","grams":26},{"bin":"C-3","grams":25},{"bin":"Z-9","grams":49}]`),
      (1, "A-1", `[{"bin":"A-1","grams":25},{"bin":"B-2","grams":26},{"bin":"Z-9","grams":49}]`),
      (2, "C-3", `[{"bin":"A-1","grams":25},{"bin":"B-2","grams":26},{"bin":"C-3","grams":49}]`),
    ] {
      expect move_to(bea, id, bin).status() == 200
      batch = start_batch(flo, 1, 100)
      expect batch.json_at("steps") == steps
      batches.push(batch.body)
    }

    warnings = ["A-1 moved, C-3 moved", "C-3 moved, Z-9 moved", "Z-9 moved", ""]
    for at, body in batches {
      expect flo.get("/batches/{at + 1}").body == as_opened(body, warnings[at])
      expect cancel(flo, at + 1).body == as_canceled(body)
    }

    expect remaining(bea) == [600]
  })
}

test "in a database from before there were moves, an ingredient moves and a batch keeps its steps" {
  old_rows: Sql = """
    insert into ingredient (name, region, bin)
    values ('Halmari Gold', 'assam', 'C-3'), ('Uva Highlands', 'ceylon', 'A-1');
    insert into lot (ingredient_id, code, grams, remaining_grams)
    values (1, 'HALMARI-27A', 600, 549), (2, 'UVA-1', 600, 551);
    insert into blend (name) values ('Breakfast');
    with added as (
      insert into version (blend_id, number, created_by, claim_region, claim_percent)
      values (1, 1, 1, 'assam', 50.4) returning id)
    insert into line select id, unnest(array[1, 2]), unnest(array[50.4, 49.6]) from added;
    with added as (
      insert into batch (blend_id, version_number, grams, started_by) values (1, 1, 100, 2) returning id),
    weighed as (insert into weight select id, unnest(array[1, 2]), unnest(array[51, 49]) from added)
    insert into draw select id, unnest(array[1, 2]), unnest(array[51, 49]) from added
    """
  with_old_database(:before_moves, [("flo", :floor)], [old_rows], () => {
    (bea, flo) = (hire("bea", :blender), old_token(2))
    old_batch = flo.get("/batches/1")
    old_sheet = old_batch.body.replace(`,"warnings":[]`, "")
    expect old_batch.json_at("steps") == `[{"bin":"A-1","grams":49},{"bin":"C-3","grams":51}]`
    expect move_to(bea, 2, "D-7").status() == 200
    batch = start_batch(flo, 1, 100)
    expect batch.json_at("steps") == `[{"bin":"C-3","grams":51},{"bin":"D-7","grams":49}]`

    for (id, bin, old_warnings, warnings) in [
      (2, "B-2", "A-1 moved", "D-7 moved"),
      (1, "A-1", "A-1 moved, C-3 moved", "C-3 moved, D-7 moved"),
      (2, "C-3", "A-1 moved, C-3 moved", "C-3 moved, D-7 moved"),
      (1, "D-7", "A-1 moved, C-3 moved", "C-3 moved, D-7 moved"),
      (2, "A-1", "C-3 moved", "C-3 moved, D-7 moved"),
    ] {
      expect move_to(bea, id, bin).status() == 200
      expect flo.get("/batches/1").body == as_opened(old_sheet, old_warnings)
      expect flo.get("/batches/2").body == as_opened(batch.body, warnings)
    }

    expect remaining(bea) == [498, 502]
    expect cancel(flo, 1).body == as_canceled(old_sheet) and remaining(bea) == [549, 551]
  })
}

// This runs many times, and holds up a different one of the server's calls each time.
test "of a move and a rival for its bin, just one gets it" {
  set_time_limit(5m)
  is_new = each(false, true)
  with_server(() => {
    (bea, ben) = (set_up_breakfast(), hire("ben", :blender))
    (moved, rival) = simulate(
      only: [:slow],
      () => tasks.all(
        () => with_retry(() => move_to(bea, 1, "E-5")),
        () => after(100ms, () => with_retry(() => {
          if is_new { add_ingredient(ben, "Sencha", "Uji", "E-5") } else { move_to(ben, 3, "E-5") }
        })),
      ),
    )

    if moved.status() == 200 {
      expect is_taken(rival) and bins(bea) == ["E-5", "A-1", "B-2"]
    } else if is_new {
      expect is_taken(moved) and rival.status() == 201 and bins(bea) == ["C-3", "A-1", "B-2", "E-5"]
    } else {
      expect is_taken(moved) and rival.status() == 200 and bins(bea) == ["C-3", "A-1", "E-5"]
    }
  })
}

test "a batch that starts as an ingredient moves keeps the steps that it was told" {
  set_time_limit(5m)
  with_server(() => {
    (bea, flo) = (set_up_breakfast(), hire("flo", :floor))
    _ = add_lot(bea, 2, "A", 60)
    (batch, was_first) = simulate(
      only: [:slow],
      () => tasks.all(
        () => with_retry(() => start_batch(flo, 1, 100)),
        () => after(100ms, () => {
          expect with_retry(() => move_to(bea, 2, "D-7")).status() == 200
          not test_db.rows("select id from batch").is_empty()
        }),
      ),
    )

    // A batch that's saved after the move never sends the floor to the bin that was left.
    old_steps = `[{"bin":"A-1","grams":49},{"bin":"B-2","grams":26},{"bin":"C-3","grams":25}]`
    new_steps = `[{"bin":"B-2","grams":26},{"bin":"C-3","grams":25},{"bin":"D-7","grams":49}]`
    expect batch.json_at("steps") == new_steps
      or (was_first and batch.json_at("steps") == old_steps)
    warnings = if batch.json_at("steps") == old_steps { "A-1 moved" } else { "" }
    expect flo.get("/batches/{batch.int_at("id")}").body == as_opened(batch.body, warnings)
    expect remaining(bea) == [11]
  })
}
