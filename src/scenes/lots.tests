// Adding, holding and writing off lots, and how a batch draws on them.
import tasks
import server/scenarios
import server/test_db
import ./helpers {
  add_blend, add_ingredient, add_lot, add_version, admin, after, as_canceled, cancel, draws_of,
  expect_every_gram, grams_in, hire, hold, ids_in, is_short, remaining, set_up_breakfast,
  start_batch, too_small, totals_in, with_key, with_retry, with_server, write_off,
}

with scenarios

// ## Keeping lots

test "blenders add an ingredient's lots, and list them a page at a time" {
  with_server(() => {
    (bea, ben) = (set_up_breakfast(), hire("ben", :blender))
    first = add_lot(bea, 1, "HALMARI-27A", 600)
    expect first.status() == 201
    expect first.body
      == `{"id":1,"ingredient_id":1,"code":"HALMARI-27A","grams":600,`
        + `"remaining_grams":600,"written_off_grams":0,"held":false}`
    expect add_lot(bea, 2, "茶".repeat(200), 1_000_000_000).status() == 201
    same_code = add_lot(bea, 1, "HALMARI-27A", 1)

    page = ben.get("/ingredients/1/lots?limit=1")
    expect page.json_at("items") == "[{first.body}]"
    expect ben.get("/ingredients/1/lots?after={page.text_at("next")}").body
      == `{"items":[` + same_code.body + "]}"
    expect ben.get("/ingredients/3/lots").body == `{"items":[]}`
  })
}

test "a lot is held and released, and can be written off either way" {
  with_server(() => {
    bea = set_up_breakfast()
    (_, other) = (add_lot(bea, 1, "A", 600), add_lot(bea, 1, "B", 600))
    expect write_off(bea, 1, 100).int_at("remaining_grams") == 500
    for _ in 0..2 { expect hold(bea, 1, true).json_at("held") == "true" }

    refusal = write_off(bea, 1, 501)
    expect refusal.status() == 409 and refusal.text_at("code") == "out_of_stock"
    emptied = write_off(bea, 1, 500)
    expect emptied.status() == 200
    expect emptied.body
      == `{"id":1,"ingredient_id":1,"code":"A","grams":600,`
        + `"remaining_grams":0,"written_off_grams":600,"held":true}`

    released = hold(bea, 1, false)
    expect released.status() == 200 and released.body == emptied.body.replace("true", "false")
    expect bea.get("/ingredients/1/lots").json_at("items") == "[{released.body},{other.body}]"
  })
}

test "a malformed lot, hold or write-off gets 400, and an unknown id gets 404" {
  with_server(() => {
    bea = set_up_breakfast()
    lot = add_lot(bea, 1, "A", 600)
    for code in ["", " ", "A\u{0}", "A".repeat(201)] {
      expect add_lot(bea, 1, code, 600).status() == 400
    }

    for grams in ["0", "-1", "1.5", "1000000001", "null"] {
      expect bea.post("/ingredients/1/lots", `{"code":"B","grams":` + grams + "}").status() == 400
      expect bea.post("/lots/1/write-off", `{"grams":` + grams + "}").status() == 400
    }

    for body in [`{}`, `{"held":null}`, `{"held":"true"}`] {
      expect bea.post("/lots/1/hold", body).status() == 400
    }

    for reply in [
      add_lot(bea, 99, "B", 600),
      bea.get("/ingredients/99/lots"),
      hold(bea, 2, true),
      write_off(bea, 2, 1),
    ] {
      expect reply.status() == 404
    }

    expect bea.get("/ingredients/1/lots").json_at("items") == "[{lot.body}]"
  })
}

test "only blenders reach lots" {
  with_server(() => {
    (bea, flo) = (set_up_breakfast(), hire("flo", :floor))
    expect add_lot(bea, 1, "A", 600).status() == 201 and start_batch(flo, 1, 100).status() == 201
    for client in [flo, admin()] {
      refusal = client.get("/ingredients").body
      for id in [1, 99] {
        for reply in [
          add_lot(client, id, "B", 600),
          client.get("/ingredients/{id}/lots"),
          hold(client, id, true),
          client.post("/lots/{id}/hold", " ".repeat(70_000)),
          write_off(client, id, 1),
          client.get("/lots/{id}/batches"),
          client.get("/batches/{id}/lots"),
        ] {
          expect reply.status() == 403 and reply.body == refusal
        }
      }
    }
  })
}

// ## Drawing on stock

// 100 g of the blend takes 25 g of ingredient 1 from C-3, 49 g of 2 from A-1 and 26 g of 3 from
// B-2.
test "a batch draws on the oldest lots that aren't held, and has the same steps" {
  with_server(() => {
    (bea, flo) = (set_up_breakfast(), hire("flo", :floor))
    unstocked = start_batch(flo, 1, 100)
    for (ingredient_id, grams) in [(1, 10), (1, 500), (2, 49), (1, 40), (1, 500)] {
      expect add_lot(bea, ingredient_id, "A", grams).status() == 201
    }

    expect hold(bea, 2, true).status() == 200
    expect start_batch(flo, 1, 100).json_at("steps") == unstocked.json_at("steps")
    expect remaining(bea) == [0, 500, 0, 25, 500]
  })
}

test "a batch that stock can't cover draws nothing, and is told the first short bin" {
  with_server(() => {
    (bea, flo) = (set_up_breakfast(), hire("flo", :floor))
    for (ingredient_id, grams) in [(1, 24), (2, 49), (3, 26)] {
      expect add_lot(bea, ingredient_id, "A", grams).status() == 201
    }

    expect is_short(start_batch(flo, 1, 100), "C-3")
    expect hold(bea, 3, true).status() == 200
    expect is_short(start_batch(flo, 1, 100), "B-2")
    expect remaining(bea) == [24, 49, 26]

    // An ingredient whose lots are all empty is still stocked.
    expect write_off(bea, 2, 49).status() == 200
    expect is_short(start_batch(flo, 1, 100), "A-1")
    expect start_batch(flo, 1, 2).body == too_small
    expect test_db.rows("select id from batch").is_empty()
  })
}

// What races with a batch that needs 49 g, when 60 g remain of the only lot.
type Rival = batch | write_off | hold | first_lot

// This runs many times, and holds up a different one of the server's calls each time.
test "a batch and a rival for its stock go one after the other" {
  set_time_limit(5m)
  rival = each(Rival.all)
  with_server(() => {
    (bea, flo, fay) = (set_up_breakfast(), hire("flo", :floor), hire("fay", :floor))
    _ = add_lot(bea, 2, "A", 60)
    (batch, (other, drawn_by_then)) = simulate(
      only: [:slow],
      () => tasks.all(
        () => with_retry(() => start_batch(flo, 1, 100)),
        () => after(100ms, () => {
          reply = with_retry(() => match rival {
            :batch => start_batch(fay, 1, 100)
            :write_off => write_off(bea, 1, 49)
            :hold => hold(bea, 1, true)
            :first_lot => add_lot(bea, 1, "B", 1)
          })

          (reply, test_db.rows("select * from draw"))
        }),
      ),
    )

    // The batch starts if it was first, and is short if it was second.
    expect test_db.rows("select * from draw") == drawn_by_then
    expect batch.status() == 201 or is_short(batch, if rival is :first_lot { "C-3" } else { "A-1" })
    if rival is :batch | :write_off {
      expect (other.status() == 409) == (batch.status() == 201) and remaining(bea) == [11]
    }

    expect_every_gram(bea)
  })
}

// ## Stock from start to end

test "deliveries are drawn on, held, returned to and written off" {
  with_server(() => {
    (bea, flo, fay) = (hire("bea", :blender), hire("flo", :floor), hire("fay", :floor))
    _ = add_ingredient(bea, "Halmari Gold", "Assam", "C-3")
    _ = add_ingredient(bea, "Uva Highlands", "Ceylon", "A-1")
    _ = add_version(bea, add_blend(bea, "Breakfast"), [(1, "50.4"), (2, "49.6")], ("Assam", "50.4"))

    // A batch from before the first lot isn't charged to it.
    first = start_batch(flo, 1, 100)
    expect first.json_at("steps") == `[{"bin":"A-1","grams":49},{"bin":"C-3","grams":51}]`
    expect first.json_at("canceled") == "false"
    _ = [add_lot(bea, 1, "HALMARI-27A", 600), add_lot(bea, 1, "HALMARI-27B", 1000)]
    expect bea.get("/ingredients/1/lots").json_at("items")
      == `[{"id":1,"ingredient_id":1,"code":"HALMARI-27A","grams":600,`
        + `"remaining_grams":600,"written_off_grams":0,"held":false},`
        + `{"id":2,"ingredient_id":1,"code":"HALMARI-27B","grams":1000,`
        + `"remaining_grams":1000,"written_off_grams":0,"held":false}]`
    expect bea.get("/lots/1/batches").body == `{"batch_count":0,"total_grams":0,"items":[]}`

    // Batch 3 spans two lots.
    expect grams_in(start_batch(flo, 1, 1000)) == [496, 504]
    third = start_batch(fay, 1, 250)
    expect grams_in(third) == [124, 126] and remaining(bea) == [0, 970]
    var found = bea.get("/lots/1/batches")
    expect ids_in(found, "batch_id") == [2, 3] and ids_in(found, "grams") == [504, 96]
    expect totals_in(found) == (2, 600)
    expect draws_of(bea, 3) == "96 g of lot 1, 30 g of lot 2" and draws_of(bea, 1) == ""
    found = bea.get("/ingredients/1/batches")
    expect ids_in(found, "grams") == [51, 504, 126] and totals_in(found) == (3, 681)

    // Both bins are short of 2,000 g.
    _ = add_lot(bea, 2, "UVA-1", 100)
    for grams in [2000, 250] { expect is_short(start_batch(flo, 1, grams), "A-1") }
    tiny = start_batch(flo, 1, 1)
    expect tiny.status() == 422 and tiny.body == too_small
    expect remaining(bea) == [0, 970, 100] and ids_in(flo.get("/batches"), "id") == [2, 1]

    // A held lot is passed over.
    _ = hold(bea, 2, true)
    expect is_short(start_batch(flo, 1, 100), "C-3")
    _ = add_lot(bea, 1, "HALMARI-28A", 60)
    expect start_batch(flo, 1, 100).int_at("id") == 4
    expect draws_of(bea, 4) == "49 g of lot 3, 51 g of lot 4" and remaining(bea) == [0, 970, 51, 9]

    // It still takes back a canceled batch's grams.
    expect cancel(flo, 3).status() == 404
    for _ in 0..2 {
      reply = cancel(fay, 3)
      expect reply.status() == 200 and reply.body == as_canceled(third.body)
      expect remaining(bea) == [96, 1000, 51, 9]
    }

    expect bea.get("/ingredients/1/lots").json_at("items.1.held") == "true"
    found = bea.get("/lots/1/batches")
    expect ids_in(found, "grams") == [504, 96] and found.json_at("items.1.canceled") == "true"
    expect totals_in(found) == (2, 504)
    expect totals_in(bea.get("/ingredients/1/batches")) == (4, 606)
    expect draws_of(bea, 3) == "96 g of lot 1, 30 g of lot 2"

    // What came back to the oldest lot is drawn first.
    expect draws_of(bea, start_batch(flo, 1, 100).int_at("id")) == "51 g of lot 1, 49 g of lot 3"
    too_much = write_off(bea, 2, 1001)
    expect too_much.status() == 409 and too_much.text_at("code") == "out_of_stock"
    expect write_off(bea, 2, 1000).body
      == `{"id":2,"ingredient_id":1,"code":"HALMARI-27B","grams":1000,`
        + `"remaining_grams":0,"written_off_grams":1000,"held":true}`
    expect remaining(bea) == [45, 0, 2, 9]

    // There's enough for just one of two batches.
    _ = [hold(bea, 2, false), add_lot(bea, 2, "UVA-2", 1000)]
    staff = [with_key(flo, "a"), with_key(fay, "b")]
    replies = tasks.map_index(2, i => start_batch(staff[i], 1, 100))
    winner = if replies[0].status() == 201 { 0 } else { 1 }
    expect replies[winner].status() == 201 and is_short(replies[1 - winner], "C-3")
    expect draws_of(bea, replies[winner].int_at("id"))
      == "45 g of lot 1, 2 g of lot 3, 6 g of lot 4, 47 g of lot 5"
    expect start_batch(staff[winner], 1, 100).body == replies[winner].body
    expect remaining(bea) == [0, 0, 0, 3, 953]
  })
}
