// These tests run the real server beside an empty database, on a simulated network and clock.
import tasks
import server/scenarios { anonymous }
import server/test_db
import ./scenes/helpers {
  add_blend, add_ingredient, add_version, admin, as_opened, grams_in, hire, set_up_breakfast,
  start_batch, stock_shelves, too_small, version_body, with_server,
}

with scenarios

// ## Ingredients

test "only a blender adds an ingredient, and a bin holds just one" {
  with_server(() => {
    bea = hire("bea", :blender)
    expect add_ingredient(anonymous(), "Keemun", "Anhui", "A-1").status() == 401
    expect add_ingredient(hire("flo", :floor), "Keemun", "Anhui", "A-1").status() == 403
    expect add_ingredient(admin(), "Keemun", "Anhui", "A-1").status() == 403
    expect add_ingredient(bea, "Keemun", " Anhui", "A-1").body
      == `{"id":1,"name":"Keemun","region":"anhui","bin":"A-1"}`
    expect add_ingredient(bea, "Sencha", "Uji", "A-1").text_at("code") == "bin_taken"
  })
}

test "an ingredient needs a name, a region and a bin code that isn't a word" {
  with_server(() => {
    bea = hire("bea", :blender)
    expect add_ingredient(bea, " ", "Anhui", "A-1").status() == 400
    expect add_ingredient(bea, "Kee\u{0}mun", "Anhui", "A-1").status() == 400
    expect add_ingredient(bea, "Keemun", "", "A-1").status() == 400
    expect add_ingredient(bea, "Keemun", "Anhui", "KEEMUN-1").status() == 400
  })
}

test "blenders share one list of ingredients, a page at a time" {
  with_server(() => {
    stock_shelves(hire("bea", :blender))
    ben = hire("ben", :blender)
    first = ben.get("/ingredients?limit=2")
    expect first.int_at("items.size") == 2
    expect ben.get("/ingredients?after={first.text_at("next")}").json_at("items")
      == `[{"id":3,"name":"Mangalam Tips","region":"assam","bin":"B-2"}]`
    expect hire("flo", :floor).get("/ingredients").status() == 403
  })
}

// ## Blends

test "only blenders add and list blends" {
  with_server(() => {
    (bea, flo) = (hire("bea", :blender), hire("flo", :floor))
    expect add_blend(bea, "Breakfast") == 1
    expect flo.post("/blends", `{"name":"Mine"}`).status() == 403
    expect flo.get("/blends").status() == 403
    expect bea.get("/blends").json_at("items") == `[{"id":1,"name":"Breakfast"}]`
  })
}

// ## Versions

test "a version reads back as it was accepted, whatever comes after it" {
  with_server(() => {
    bea = set_up_breakfast()
    first = bea.get("/blends/1/versions/1")
    expect first.json_at("origin_claim") == `{"region":"assam","min_percent":50.4000}`
    expect first.int_at("lines.size") == 3 and first.int_at("created_by") == 2
    expect first.json_at("lines.1")
      == `{"ingredient_id":2,"name":"Uva Highlands","region":"ceylon","percent":49.6000}`

    expect add_version(bea, 1, [(2, "100")]).int_at("number") == 2
    expect add_version(bea, add_blend(bea, "Plain"), [(2, "100")]).int_at("number") == 1
    expect bea.put("/blends/1/versions/1", version_body([(2, "100")])).status() == 405
    expect bea.delete("/blends/1/versions/1").status() == 405
    expect bea.get("/blends/1/versions/1").body == first.body
    expect not bea.get("/blends/1/versions/2").contains("origin_claim")
    expect bea.get("/blends/1/versions").int_at("items.size") == 2
  })
}

test "a flawed version is refused, and nothing of it is kept" {
  with_server(() => {
    bea = set_up_breakfast()
    for (reply, code) in [
      (add_version(bea, 1, []), "wrong_total"),
      (add_version(bea, 1, [(1, "50"), (2, "49.9999")]), "wrong_total"),
      (add_version(bea, 1, [(1, "50"), (2, "50.0001")]), "wrong_total"),
      (add_version(bea, 1, [(1, "50"), (1, "50")]), "repeated_ingredient"),
      (add_version(bea, 1, [(1, "50"), (9, "50")]), "unknown_ingredient"),
      (add_version(bea, 1, [(1, "50"), (2, "50")], ("Assam", "50.0001")), "claim_not_met"),
      (add_version(bea, 1, [(1, "100")], ("Kenya", "1")), "claim_not_met"),
    ] {
      expect reply.status() == 422 and reply.text_at("code") == code
    }

    // A percentage is never rounded to fit.
    for percent in ["0", "-10", "100.0001", "99.99999", "1e30", "null"] {
      expect add_version(bea, 1, [(1, percent)]).status() == 400
      expect add_version(bea, 1, [(1, "100")], ("Assam", percent)).status() == 400
    }

    expect bea.get("/blends/1/versions").int_at("items.size") == 1
  })
}

test "a blend or a version that isn't there gets 404" {
  with_server(() => {
    bea = set_up_breakfast()
    expect add_version(bea, 2, [(1, "100")]).status() == 404
    expect bea.get("/blends/2/versions").status() == 404
    expect bea.get("/blends/1/versions/2").status() == 404
  })
}

test "versions that are added at once each get their own number" {
  with_server(() => {
    blenders = [set_up_breakfast(), hire("ben", :blender), hire("bo", :blender)]
    numbers =
      tasks.map_index(3, i => add_version(blenders[i], 1, [(i + 1, "100")]).int_at("number"))
    expect numbers.sorted() == [2, 3, 4]
    for i, number in numbers {
      expect blenders[0].get("/blends/1/versions/{number}").int_at("lines.0.ingredient_id") == i + 1
    }
  })
}

// ## Batches

test "a batch's steps are bins and whole grams, which honor the claim" {
  with_server(() => {
    (_, flo) = (set_up_breakfast(), hire("flo", :floor))
    batch = start_batch(flo, 1, 100)
    expect batch.status() == 201
    expect batch.body.replace(batch.text_at("started_at"), "NOW")
      == `{"id":1,"blend_id":1,"version_number":1,"grams":100,"started_at":"NOW",`
        + `"canceled":false,"steps":[`
        + `{"bin":"A-1","grams":49},{"bin":"B-2","grams":26},{"bin":"C-3","grams":25}]}`
    expect flo.get("/batches/1").body == as_opened(batch.body)
  })
}

// The steps are in order of bin, which makes them ingredients 2, 3 and 1.
test "a tie goes to the ingredient that was added first, however the lines were sent" {
  with_server(() => {
    (bea, flo) = (set_up_breakfast(), hire("flo", :floor))
    shares: [(Int, Str); 3] = [(1, "25"), (2, "50"), (3, "25")]
    for order in [[0, 1, 2], [0, 2, 1], [1, 0, 2], [1, 2, 0], [2, 0, 1], [2, 1, 0]] {
      expect add_version(bea, 1, order.map(at => shares[at])).status() == 201
      expect grams_in(start_batch(flo, 1, 102)) == [51, 25, 26]

      // Ingredient 2 is furthest short, but the claim needs the gram for 1 or 3.
      expect add_version(bea, 1, order.map(at => shares[at]), ("Assam", "50")).status() == 201
      expect grams_in(start_batch(flo, 1, 101)) == [50, 25, 26]
    }
  })
}

test "a new batch uses the newest version, and an old one keeps its steps" {
  with_server(() => {
    (bea, flo) = (set_up_breakfast(), hire("flo", :floor))
    first = start_batch(flo, 1, 100)
    expect add_version(bea, 1, [(2, "100")]).status() == 201
    second = start_batch(flo, 1, 100)
    expect second.int_at("version_number") == 2
    expect second.json_at("steps") == `[{"bin":"A-1","grams":100}]`
    expect flo.get("/batches/1").body == as_opened(first.body)
    expect flo.get("/batches").int_at("items.0.id") == 2
  })
}

test "a refused batch isn't recorded" {
  with_server(() => {
    (bea, flo) = (set_up_breakfast(), hire("flo", :floor))
    expect start_batch(flo, 1, 2).body == too_small
    for grams in [0, -1, 1_000_000_001] { expect start_batch(flo, 1, grams).status() == 400 }
    expect flo.post("/batches", `{"blend_id":1,"grams":100.5}`).status() == 400
    expect start_batch(flo, 9, 100).status() == 404
    expect start_batch(flo, add_blend(bea, "Unwritten"), 100).status() == 404
    expect start_batch(bea, 1, 100).status() == 403
    expect test_db.rows("select id from batch").is_empty()
  })
}

test "floor staff who start batches at once each see only their own" {
  with_server(() => {
    (_, staff) = (set_up_breakfast(), [hire("flo", :floor), hire("fay", :floor)])
    ids = tasks.map_index(2, i => start_batch(staff[i], 1, 1000 + i).int_at("id"))
    for i, client in staff {
      expect client.get("/batches/{ids[i]}").int_at("grams") == 1000 + i
      expect client.get("/batches/{ids[1 - i]}").status() == 404
      expect client.get("/batches").int_at("items.size") == 1
    }
  })
}

// This runs many times, with the three requests' steps in another order each time.
test "a batch that starts as a version is added is all of one version" {
  with_server(() => {
    clients = [set_up_breakfast(), hire("flo", :floor), hire("fay", :floor)]
    replies = simulate(only: [], () => tasks.map_index(3, i => {
      if i == 0 {
        add_version(clients[0], 1, [(2, "60"), (3, "40")])
      } else {
        start_batch(clients[i], 1, 100)
      }
    }))

    expect replies.all(reply => reply.status() == 201)
    for batch in replies[1..] {
      weighed = (batch.int_at("version_number"), grams_in(batch))
      expect weighed == (1, [49, 26, 25]) or weighed == (2, [60, 40])
    }
  })
}
