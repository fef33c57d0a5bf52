// These tests run the real server beside an empty database, on a simulated network and clock.
import json
import keys { FakeKeys }
import server/db { Schema }
import server/scenarios { Reply, TestClient, anonymous, as_user }
import server/test_db

with scenarios

const admin_token: Str = "the admin's token for tests"

// The test database accepts any client, so its password is empty.
with Keys, KeyChecks =
  FakeKeys.with_keys([("DATABASE_URL", "".bytes), ("ADMIN_TOKEN", admin_token.bytes)])

fn with_server(scene: fn()) { test_db.run(main, database.Migrations.steps, scene) }

// ## Accounts

fn with_token(name: Str, token: Str) -> TestClient {
  as_user(name).with_header("authorization", "Bearer {token}")
}

fn admin() -> TestClient { with_token("admin", admin_token) }

fn hire(name: Str, role: Role) -> TestClient {
  body = json.object().text("name", name).text("role", role.name).finish()
  id = admin().post("/accounts", body).int_at("id")
  with_token(name, admin().post("/accounts/{id}/token", "").text_at("token"))
}

test "only an admin hands out tokens, and a new token ends the last one" {
  with_server(() => {
    (bea, flo) = (hire("bea", :blender), hire("flo", :floor))
    for client in [bea, flo] {
      expect client.post("/accounts", `{"name":"me","role":"blender"}`).status() == 403
      expect client.post("/accounts/2/token", "").status() == 403
    }

    expect add_ingredient(bea, "Keemun", "Anhui", "A-1").status() == 201
    expect admin().post("/accounts/2/token", "").status() == 201
    expect add_ingredient(bea, "Keemun", "Anhui", "A-2").status() == 401
  })
}

// ## Ingredients

fn add_ingredient(client: TestClient, name: Str, region: Str, bin: Str) -> Reply {
  body = json.object().text("name", name).text("region", region).text("bin", bin).finish()
  client.post("/ingredients", body)
}

test "only a blender adds an ingredient, and a bin holds just one" {
  with_server(() => {
    bea = hire("bea", :blender)
    expect add_ingredient(anonymous(), "Keemun", "Anhui", "A-1").status() == 401
    expect add_ingredient(hire("flo", :floor), "Keemun", "Anhui", "A-1").status() == 403
    expect add_ingredient(admin(), "Keemun", "Anhui", "A-1").status() == 403
    expect add_ingredient(bea, "Keemun", " Anhui", "A-1").body
      == `{"id":1,"name":"Keemun","region":"anhui","bin":"A-1"}`
    expect add_ingredient(bea, "Sencha", "Uji", "A-1").text_at("code") == "bin_taken"
  })
}

test "an ingredient needs a name, a region and a bin code that spells nothing" {
  with_server(() => {
    bea = hire("bea", :blender)
    expect add_ingredient(bea, " ", "Anhui", "A-1").status() == 400
    expect add_ingredient(bea, "Kee\u{0}mun", "Anhui", "A-1").status() == 400
    expect add_ingredient(bea, "Keemun", "", "A-1").status() == 400
    expect add_ingredient(bea, "Keemun", "Anhui", "KEEMUN-1").status() == 400
  })
}

// The ingredients get the ids 1, 2 and 3. Their bins are in another order.
fn stock_shelves(blender: TestClient) {
  expect add_ingredient(blender, "Halmari Gold", "Assam", "C-3").status() == 201
  expect add_ingredient(blender, "Uva Highlands", "Ceylon", "A-1").status() == 201
  expect add_ingredient(blender, "Mangalam Tips", "ASSAM", "B-2").status() == 201
}

test "blenders share one list of ingredients, a page at a time" {
  with_server(() => {
    stock_shelves(hire("bea", :blender))
    ben = hire("ben", :blender)
    first = ben.get("/ingredients?limit=2")
    expect first.int_at("items.size") == 2
    expect ben.get("/ingredients?after={first.text_at("next")}").json_at("items")
      == `[{"id":3,"name":"Mangalam Tips","region":"assam","bin":"B-2"}]`
    expect hire("flo", :floor).get("/ingredients").status() == 403
  })
}

// ## Blends

fn add_blend(blender: TestClient, name: Str) -> Int {
  blender.post("/blends", json.object().text("name", name).finish()).int_at("id")
}

test "only blenders add and list blends" {
  with_server(() => {
    (bea, flo) = (hire("bea", :blender), hire("flo", :floor))
    expect add_blend(bea, "Breakfast") == 1
    expect flo.post("/blends", `{"name":"Mine"}`).status() == 403
    expect flo.get("/blends").status() == 403
    expect bea.get("/blends").json_at("items") == `[{"id":1,"name":"Breakfast"}]`
  })
}
