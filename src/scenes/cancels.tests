// Canceling a batch, which returns its grams to their lots.
import sql
import tasks
import server/scenarios
import ./helpers {
  add_lot, admin, after, as_canceled, as_opened, cancel, draws_of, expect_every_gram, grams_in,
  hire, hold, old_token, remaining, set_up_breakfast, start_batch, with_old_database, with_retry,
  with_server,
}

with scenarios

test "a cancel returns each gram to its own lot, once, and the traces keep the batch" {
  with_server(() => {
    (bea, flo) = (set_up_breakfast(), hire("flo", :floor))
    _ = [add_lot(bea, 2, "A", 30), add_lot(bea, 2, "B", 100)]
    (first, second) = (start_batch(flo, 1, 100), start_batch(flo, 1, 100))
    drawn = [bea.get("/batches/1/lots").body, bea.get("/batches/2/lots").body]
    expect hold(bea, 1, true).status() == 200 and remaining(bea) == [0, 32]

    for _ in 0..2 {
      reply = cancel(flo, 1)
      expect reply.status() == 200 and reply.body == as_canceled(first.body)
      expect remaining(bea) == [30, 51]
    }

    expect flo.get("/batches/1").body == as_opened(as_canceled(first.body), "A-1 held")
    expect flo.get("/batches/2").body == as_opened(second.body)
    expect flo.get("/batches").json_at("items.1.canceled") == "true"
    expect [bea.get("/batches/1/lots").body, bea.get("/batches/2/lots").body] == drawn
    for (path, canceled_grams) in [("/lots/2/batches", 19), ("/ingredients/2/batches", 49)] {
      found = bea.get(path)
      expect found.int_at("batch_count") == 2 and found.int_at("total_grams") == 49
      expect found.int_at("items.0.grams") == canceled_grams
      expect found.json_at("items.0.canceled") == "true"
      expect found.json_at("items.1.canceled") == "false"
    }
  })
}

test "only whoever started a batch cancels it, and only all of it" {
  with_server(() => {
    (bea, flo, fay) = (set_up_breakfast(), hire("flo", :floor), hire("fay", :floor))
    _ = add_lot(bea, 2, "A", 100)
    batch = start_batch(flo, 1, 100)
    expect cancel(fay, 1).status() == 404 and cancel(fay, 1).body == cancel(fay, 2).body
    for client in [bea, admin()] { expect cancel(client, 1).status() == 403 }
    for body in [`{"canceled":false}`, `{"grams":10}`] {
      expect flo.post("/batches/1/cancel", body).status() == 400
    }

    expect flo.get("/batches/1").body == as_opened(batch.body) and remaining(bea) == [51]
  })
}

test "two cancels at once return a batch's grams once, while another batch draws" {
  set_time_limit(5m)
  with_server(() => {
    (bea, flo, fay) = (set_up_breakfast(), hire("flo", :floor), hire("fay", :floor))
    _ = [add_lot(bea, 2, "A", 30), add_lot(bea, 2, "B", 100), start_batch(flo, 1, 100)]
    (first, second, batch) = simulate(
      only: [:slow],
      () => tasks.all(
        () => with_retry(() => cancel(flo, 1)),
        () => after(100ms, () => with_retry(() => cancel(flo, 1))),
        () => after(100ms, () => with_retry(() => start_batch(fay, 1, 100))),
      ),
    )

    expect first.status() == 200 and second.body == first.body and batch.status() == 201
    expect remaining(bea) == [0, 81] or remaining(bea) == [30, 51]
    expect_every_gram(bea)
  })
}

test "a database from before there were lots keeps its batches, which can be canceled" {
  old_rows: Sql = """
    insert into ingredient (name, region, bin) values ('Halmari Gold', 'assam', 'C-3');
    insert into blend (name) values ('Plain');
    with added as (insert into version (blend_id, number, created_by) values (1, 1, 1) returning id)
    insert into line select id, 1, 100 from added;
    with added as (
      insert into batch (blend_id, version_number, grams, started_by) values (1, 1, 70, 2) returning id)
    insert into weight select id, 1, 70 from added
    """
  with_old_database(:before_lots, [("flo", :floor)], [old_rows], () => {
    (bea, flo) = (hire("bea", :blender), old_token(2))
    batch = flo.get("/batches/1")
    expect batch.json_at("steps") == `[{"bin":"C-3","grams":70}]`
    expect batch.json_at("canceled") == "false"
    expect grams_in(start_batch(flo, 1, 1_000_000_000)) == [1_000_000_000]

    // It drew on no lot, so it returns nothing to one.
    _ = [add_lot(bea, 1, "A", 500), start_batch(flo, 1, 100)]
    expect as_opened(cancel(flo, 1).body) == as_canceled(batch.body)
    expect remaining(bea) == [400] and draws_of(bea, 1) == ""
  })
}
