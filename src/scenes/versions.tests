// Adding and reading blends, and the versions of their recipes.
import tasks
import server/scenarios
import ./helpers {
  add_blend, add_ingredient, add_version, hire, set_up_breakfast, set_up_plain_assam, version_body,
  with_server,
}

with scenarios

test "only blenders add and list blends" {
  with_server(() => {
    (bea, flo) = (hire("bea", :blender), hire("flo", :floor))
    expect add_blend(bea, "Breakfast") == 1
    expect flo.post("/blends", `{"name":"Mine"}`).status() == 403
    expect flo.get("/blends").status() == 403
    expect bea.get("/blends").json_at("items") == `[{"id":1,"name":"Breakfast"}]`
  })
}

test "a version reads back as it was accepted, whatever comes after it" {
  with_server(() => {
    bea = set_up_breakfast()
    first = bea.get("/blends/1/versions/1")
    expect first.json_at("origin_claim") == `{"region":"assam","min_percent":50.4000}`
    expect first.int_at("lines.size") == 3 and first.int_at("created_by") == 2
    expect first.json_at("lines.1")
      == `{"ingredient_id":2,"name":"Uva Highlands","region":"ceylon","percent":49.6000}`

    expect add_version(bea, 1, [(2, "100")]).int_at("number") == 2
    expect add_version(bea, add_blend(bea, "Plain"), [(2, "100")]).int_at("number") == 1
    expect bea.put("/blends/1/versions/1", version_body([(2, "100")])).status() == 405
    expect bea.delete("/blends/1/versions/1").status() == 405
    expect bea.get("/blends/1/versions/1").body == first.body
    expect not bea.get("/blends/1/versions/2").contains("origin_claim")
    expect bea.get("/blends/1/versions").int_at("items.size") == 2
  })
}

test "a flawed version is refused, and nothing of it is kept" {
  with_server(() => {
    bea = set_up_breakfast()
    for (reply, code) in [
      (add_version(bea, 1, []), "wrong_total"),
      (add_version(bea, 1, [(1, "50"), (2, "49.9999")]), "wrong_total"),
      (add_version(bea, 1, [(1, "50"), (2, "50.0001")]), "wrong_total"),
      (add_version(bea, 1, [(1, "50"), (1, "50")]), "repeated_ingredient"),
      (add_version(bea, 1, [(1, "50"), (9, "50")]), "unknown_ingredient"),
      (add_version(bea, 1, [(1, "50"), (2, "50")], ("Assam", "50.0001")), "claim_not_met"),
      (add_version(bea, 1, [(1, "100")], ("Kenya", "1")), "claim_not_met"),
    ] {
      expect reply.status() == 422 and reply.text_at("code") == code
    }

    // A percentage is never rounded to fit.
    for percent in ["0", "-10", "100.0001", "99.99999", "1e30", "null"] {
      expect add_version(bea, 1, [(1, percent)]).status() == 400
      expect add_version(bea, 1, [(1, "100")], ("Assam", percent)).status() == 400
    }

    expect bea.get("/blends/1/versions").int_at("items.size") == 1
  })
}

test "a claim goes by how a region is spelled, and not by where it is" {
  with_server(() => {
    (bea, _) = set_up_plain_assam()
    expect add_ingredient(bea, "Dimbula", "Sri  Lanka", "H-1").int_at("id") == 3
    expect add_ingredient(bea, "Mint", "Aßling", "H-2").text_at("region") == "assling"
    for (id, region) in [(2, "India"), (3, "Sri Lanka")] {
      reply = add_version(bea, 1, [(id, "100")], (region, "100"))
      expect reply.status() == 422 and reply.text_at("code") == "claim_not_met"
    }

    accepted = add_version(bea, 1, [(4, "100")], ("Assling", "100"))
    expect accepted.status() == 201
    expect accepted.int_at("blend_id") == 1 and accepted.int_at("number") == 2
  })
}

test "a blend or a version that isn't there gets 404" {
  with_server(() => {
    bea = set_up_breakfast()
    expect add_version(bea, 2, [(1, "100")]).status() == 404
    expect bea.get("/blends/2/versions").status() == 404
    expect bea.get("/blends/1/versions/2").status() == 404
  })
}

test "versions that are added at once each get their own number" {
  with_server(() => {
    blenders = [set_up_breakfast(), hire("ben", :blender), hire("bo", :blender)]
    numbers =
      tasks.map_index(3, i => add_version(blenders[i], 1, [(i + 1, "100")]).int_at("number"))
    expect numbers.sorted() == [2, 3, 4]
    for i, number in numbers {
      expect blenders[0].get("/blends/1/versions/{number}").int_at("lines.0.ingredient_id") == i + 1
    }
  })
}
