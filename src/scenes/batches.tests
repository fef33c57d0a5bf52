// Starting a batch, and the steps that floor staff get for it.
import tasks
import server/scenarios
import server/test_db
import ./helpers {
  add_blend, add_version, as_opened, grams_in, hire, set_up_breakfast, start_batch, too_small,
  with_server,
}

with scenarios

test "a batch's steps are bins and whole grams, which honor the claim" {
  with_server(() => {
    (_, flo) = (set_up_breakfast(), hire("flo", :floor))
    batch = start_batch(flo, 1, 100)
    expect batch.status() == 201
    expect batch.body.replace(batch.text_at("started_at"), "NOW")
      == `{"id":1,"blend_id":1,"version_number":1,"grams":100,"started_at":"NOW",`
        + `"canceled":false,"steps":[`
        + `{"bin":"A-1","grams":49},{"bin":"B-2","grams":26},{"bin":"C-3","grams":25}]}`
    expect flo.get("/batches/1").body == as_opened(batch.body)
  })
}

// The steps are in order of bin, which makes them ingredients 2, 3 and 1.
test "a tie goes to the ingredient that was added first, however the lines were sent" {
  with_server(() => {
    (bea, flo) = (set_up_breakfast(), hire("flo", :floor))
    shares: [(Int, Str); 3] = [(1, "25"), (2, "50"), (3, "25")]
    for order in [[0, 1, 2], [0, 2, 1], [1, 0, 2], [1, 2, 0], [2, 0, 1], [2, 1, 0]] {
      expect add_version(bea, 1, order.map(at => shares[at])).status() == 201
      expect grams_in(start_batch(flo, 1, 102)) == [51, 25, 26]

      // Ingredient 2 is furthest short, but the claim needs the gram for 1 or 3.
      expect add_version(bea, 1, order.map(at => shares[at]), ("Assam", "50")).status() == 201
      expect grams_in(start_batch(flo, 1, 101)) == [50, 25, 26]
    }
  })
}

test "a new batch uses the newest version, and an old one keeps its steps" {
  with_server(() => {
    (bea, flo) = (set_up_breakfast(), hire("flo", :floor))
    first = start_batch(flo, 1, 100)
    expect add_version(bea, 1, [(2, "100")]).status() == 201
    second = start_batch(flo, 1, 100)
    expect second.int_at("version_number") == 2
    expect second.json_at("steps") == `[{"bin":"A-1","grams":100}]`
    expect flo.get("/batches/1").body == as_opened(first.body)
    expect flo.get("/batches").int_at("items.0.id") == 2
  })
}

test "a refused batch isn't recorded" {
  with_server(() => {
    (bea, flo) = (set_up_breakfast(), hire("flo", :floor))
    expect start_batch(flo, 1, 2).body == too_small
    for grams in [0, -1, 1_000_000_001] { expect start_batch(flo, 1, grams).status() == 400 }
    expect flo.post("/batches", `{"blend_id":1,"grams":100.5}`).status() == 400
    expect start_batch(flo, 9, 100).status() == 404
    expect start_batch(flo, add_blend(bea, "Unwritten"), 100).status() == 404
    expect start_batch(bea, 1, 100).status() == 403
    expect test_db.rows("select id from batch").is_empty()
  })
}

test "floor staff who start batches at once each see only their own" {
  with_server(() => {
    (_, staff) = (set_up_breakfast(), [hire("flo", :floor), hire("fay", :floor)])
    ids = tasks.map_index(2, i => start_batch(staff[i], 1, 1000 + i).int_at("id"))
    for i, client in staff {
      expect client.get("/batches/{ids[i]}").int_at("grams") == 1000 + i
      expect client.get("/batches/{ids[1 - i]}").status() == 404
      expect client.get("/batches").int_at("items.size") == 1
    }
  })
}

// This runs many times, with the three requests' steps in another order each time.
test "a batch that starts as a version is added is all of one version" {
  with_server(() => {
    clients = [set_up_breakfast(), hire("flo", :floor), hire("fay", :floor)]
    replies = simulate(only: [], () => tasks.map_index(3, i => {
      if i == 0 {
        add_version(clients[0], 1, [(2, "60"), (3, "40")])
      } else {
        start_batch(clients[i], 1, 100)
      }
    }))

    expect replies.all(reply => reply.status() == 201)
    for batch in replies[1..] {
      weighed = (batch.int_at("version_number"), grams_in(batch))
      expect weighed == (1, [49, 26, 25]) or weighed == (2, [60, 40])
    }
  })
}
