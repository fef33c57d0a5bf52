// What floor staff can learn of the vault. weighing_model.tests also compares their replies whole.
import server/access_test { Customer }
import server/scenarios { Reply, TestClient, anonymous }
import server/test_db
import server/two_worlds
import ./helpers {
  add_blend, add_ingredient, add_lot, add_version, admin, cancel, hire, hold, set_up_breakfast,
  start_batch, with_server, write_off,
}

with scenarios

test "floor staff get the same refusal from the vault, whatever they ask for" {
  with_server(() => {
    (_, flo) = (set_up_breakfast(), hire("flo", :floor))
    refusal = flo.get("/ingredients").body
    for reply in [
      flo.get("/ingredients/1/batches"),
      flo.get("/ingredients/9/batches"),
      flo.get("/blends/1/versions"),
      flo.get("/blends/1/versions/1"),
      flo.get("/blends/1/versions/9"),
      add_ingredient(flo, "Probe", "Assam", "A-1"),
      add_version(flo, 1, [(1, "100")], ("Ceylon", "1")),
      flo.post("/blends/1/versions", "not JSON"),
    ] {
      expect reply.status() == 403 and reply.body == refusal
    }
  })
}

// Returns the version, as its blender sees it.
fn write_recipe(blender: TestClient, word: Str, shares: (Str, Str), min_percent: Str) -> Reply {
  _ = add_ingredient(blender, "{word} leaf", "{word} hills", "A-1")
  _ = add_ingredient(blender, "{word} petals", "{word} valley", "B-2")
  id = add_blend(blender, "{word} blend")
  expect add_version(blender, id, [(1, shares.0), (2, shares.1)], ("{word} hills", min_percent))
      .status()
    == 201
  blender.get("/blends/{id}/versions/1")
}

// The two recipes differ in every name, region and percentage, but weigh the same in these batches.
test "floor staff learn nothing of a recipe but the grams, even from an error" {
  set_time_limit(5m)
  two_worlds.run(with_server, worlds => {
    (bea, flo) = (hire("bea", :blender), hire("flo", :floor))
    _ = worlds.secretly_either(
      owner: bea,
      outsiders: [flo, anonymous()],
      () => write_recipe(bea, "Jasmine", ("70.0001", "29.9999"), "60"),
      () => write_recipe(bea, "Bergamot", ("70.0002", "29.9998"), "55"),
    )
    expect start_batch(flo, 1, 100).status() == 201
    expect start_batch(flo, 1, 1).status() == 422
    expect start_batch(flo, 1, 0).status() == 400
    expect start_batch(flo, 2, 100).status() == 404
  })
}

test "floor staff learn nothing of a lot's code, even from an error" {
  set_time_limit(5m)
  two_worlds.run(with_server, worlds => {
    (bea, flo) = (set_up_breakfast(), hire("flo", :floor))
    _ = worlds.secretly_either(
      owner: bea,
      outsiders: [flo, anonymous()],
      () => add_lot(bea, 1, "HALMARI-27A", 500),
      () => add_lot(bea, 1, "Dikom, second flush", 500),
    )
    expect start_batch(flo, 1, 100).status() == 201
    expect start_batch(flo, 1, 10_000).status() == 409
    expect cancel(flo, 1).status() == 200
  })
}

fn with_breakfast(scene: fn()) {
  with_server(() => {
    _ = set_up_breakfast()
    scene()
  })
}

fn set_up_floor_staff(name: Str) -> Customer {
  (worker, blender) = (hire(name, :floor), hire("{name} the blender", :blender))
  _ = add_version(blender, add_blend(blender, "{name} blend"), [(1, "100")])
  lot_id = add_lot(blender, 1, "{name} delivery", 1_000_000).int_at("id")
  _ = [hold(blender, lot_id, false), write_off(blender, lot_id, 1)]
  for grams in [100, 200] { _ = start_batch(worker, 1, grams) }
  _ = worker.get("/batches?after={worker.get("/batches?limit=1").text_at("next")}")
  Customer {
    people: [worker],
    staff: [blender, admin()],
    staff_only: ["/accounts/*", "/blends/*", "/ingredients/*", "/lots/*", "/batches/:id/lots"],
    refused: [(worker, "/* except /batches/* /healthz")],
    never_sees: [
      ([worker], "select name from ingredient union select name from blend"),
      ([worker], "select code from lot"),
    ],
    never_changes: [([worker], "select * from version"), ([worker], "select * from line")],
  }
}

// This finds each route by itself, including any that's added later.
test "each route keeps floor staff out of the vault, and out of each other's batches" {
  set_time_limit(5m)
  access_test.run(
    with_breakfast,
    set_up_floor_staff,
    [:shared_input("POST /batches", "blend_id")],
    read_rows: test_db.rows,
  )
}
