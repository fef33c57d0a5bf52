// What opening a batch warns of, once its tea has moved or is held.
import sql
import server/scenarios { TestClient }
import ./helpers {
  as_canceled, as_opened, cancel, hold, move_to, old_token, set_up_strong_assam, start_batch,
  warnings_json, with_old_database, with_server,
}

with scenarios

fn move_each(blender: TestClient, moves: [(Int, Str)]) {
  for (id, bin) in moves { expect move_to(blender, id, bin).status() == 200 }
}

test "an opened batch warns of each step whose tea has moved, until it's back" {
  with_server(() => {
    (bea, flo) = set_up_strong_assam()
    first = start_batch(flo, 1, 100)
    expect first.json_at("steps") == `[{"bin":"G-1","grams":20},{"bin":"G-3","grams":80}]`
    expect flo.get("/batches/1").body == as_opened(first.body)

    move_each(bea, [(1, "Z-9")])
    expect flo.get("/batches/1").body == as_opened(first.body, "G-1 moved")
    move_each(bea, [(2, "G-1"), (1, "G-3")])
    expect flo.get("/batches/1").body == as_opened(first.body, "G-1 moved, G-3 moved")

    second = start_batch(flo, 1, 100)
    expect second.json_at("steps") == `[{"bin":"G-1","grams":80},{"bin":"G-3","grams":20}]`
    expect flo.get("/batches/2").body == as_opened(second.body)

    move_each(bea, [(1, "Z-9"), (2, "G-3"), (1, "G-1")])
    expect flo.get("/batches/1").body == as_opened(first.body)
    expect flo.get("/batches/2").body == as_opened(second.body, "G-1 moved, G-3 moved")
    canceled = cancel(flo, 2)
    expect flo.get("/batches/2").body == as_opened(as_canceled(second.body), "G-1 moved, G-3 moved")

    for reply in [first, second, canceled, flo.get("/batches")] {
      expect not reply.contains("warnings")
    }
  })
}

// Each body is compared whole, so it has no room for a name, a percentage or a lot's code.
test "an opened batch warns once of each step that drew on a held lot, until it's released" {
  with_server(() => {
    (bea, flo) = set_up_strong_assam()
    first = start_batch(flo, 1, 100).body
    move_each(bea, [(1, "Z-9"), (2, "G-1"), (1, "G-3")])
    second = start_batch(flo, 1, 100).body

    // Only the first batch drew on lot 2, and both drew on lot 3.
    expect hold(bea, 2, true).status() == 200
    expect flo.get("/batches/1").body == as_opened(first, "G-1 moved, G-3 held, G-3 moved")
    expect flo.get("/batches/2").body == as_opened(second)
    expect hold(bea, 3, true).status() == 200
    expect flo.get("/batches/1").body == as_opened(first, "G-1 moved, G-3 held, G-3 moved")
    expect flo.get("/batches/2").body == as_opened(second, "G-1 held")
    expect cancel(flo, 2).body == as_canceled(second)
    expect flo.get("/batches/2").body == as_opened(as_canceled(second), "G-1 held")

    for id in [2, 3] { expect hold(bea, id, false).status() == 200 }
    expect flo.get("/batches/1").body == as_opened(first, "G-1 moved, G-3 moved")
    expect flo.get("/batches/2").body == as_opened(as_canceled(second))
  })
}

// The build before there were warnings left what set_up_strong_assam does, and a first batch.
fn with_old_strong_assam(scene: fn()) {
  old_rows: Sql = """
    insert into ingredient (name, region, bin)
    values ('Uva Highlands', 'ceylon', 'G-1'), ('Halmari Gold', 'assam', 'G-3');
    insert into lot (ingredient_id, code, grams, remaining_grams)
    values (1, 'UVA-1', 600, 580), (2, 'GOLD-1', 50, 0), (2, 'GOLD-2', 600, 570);
    insert into blend (name) values ('Strong');
    with added as (
      insert into version (blend_id, number, created_by, claim_region, claim_percent)
      values (1, 1, 2, 'assam', 80) returning id)
    insert into line select id, unnest(array[1, 2]), unnest(array[20, 80]) from added;
    with added as (
      insert into batch (blend_id, version_number, grams, started_by) values (1, 1, 100, 3) returning id),
    weighed as (
      insert into weight
      select id, unnest(array[1, 2]), unnest(array[20, 80]), unnest(array['G-1', 'G-3']) from added)
    insert into draw select id, unnest(array[1, 2, 3]), unnest(array[20, 50, 30]) from added
    """
  with_old_database(:before_warnings, [("bea", :blender), ("flo", :floor)], [old_rows], scene)
}

test "a batch from before there were warnings has them too" {
  with_old_strong_assam(() => {
    (bea, flo) = (old_token(2), old_token(3))
    expect flo.get("/batches/1").json_at("warnings") == "[]"
    expect move_to(bea, 1, "Z-9").status() == 200 and hold(bea, 3, true).status() == 200
    expect flo.get("/batches/1").json_at("warnings") == warnings_json("G-1 moved, G-3 held")
  })
}
