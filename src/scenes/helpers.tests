// The helpers that this folder's tests share. Each other file has the scenes for one subject. A
// scene runs the real server beside its own database, on a simulated network and clock.
import json
import sql
import tasks
import server/db { Schema }
import server/scenarios { Reply, TestClient, as_user }
import server/test_db
import ../access { Role }
import ../database
import ../main

// ## The server and its callers

const admin_token: Str = "the admin's token for tests"

// The database has had `steps` and then `inserts` by the time that the server starts.
fn run_server(steps: [db.Step], inserts: [Sql], scene: fn()) {
  test_db.run(main.main, steps, settings: ["ADMIN_TOKEN={admin_token}"], inserts: inserts, scene)
}

pub fn with_server(scene: fn()) { run_server(database.Migrations.steps, [], scene) }

pub fn with_token(name: Str, token: Str) -> TestClient {
  as_user(name).with_header("authorization", "Bearer {token}")
}

pub fn admin() -> TestClient { with_token("admin", admin_token) }

pub fn hire(name: Str, role: Role) -> TestClient {
  issue(admin(), add_account(admin(), name, role), name)
}

pub fn with_key(client: TestClient, key: Str) -> TestClient {
  client.with_header("idempotency-key", key)
}

// ## Requests

pub fn add_account(by: TestClient, name: Str, role: Role) -> Int {
  body = json.object().text("name", name).text("role", role.name).finish()
  by.post("/accounts", body).int_at("id")
}

pub fn issue(by: TestClient, id: Int, name: Str) -> TestClient {
  with_token(name, by.post("/accounts/{id}/token", "").text_at("token"))
}

pub fn shut_out(by: TestClient, id: Int) -> Reply { by.post("/accounts/{id}/shut-out", `{}`) }

pub fn add_ingredient(client: TestClient, name: Str, region: Str, bin: Str) -> Reply {
  body = json.object().text("name", name).text("region", region).text("bin", bin).finish()
  client.post("/ingredients", body)
}

pub fn move_to(client: TestClient, ingredient_id: Int, bin: Str) -> Reply {
  client.post("/ingredients/{ingredient_id}/move", json.object().text("bin", bin).finish())
}

pub fn add_blend(blender: TestClient, name: Str) -> Int {
  blender.post("/blends", json.object().text("name", name).finish()).int_at("id")
}

// The percentages are text, so that a test can send any JSON.
pub fn version_body(lines: [(Int, Str)], origin_claim: (Str, Str)? = none) -> Text {
  items = lines.map(((id, percent)) => `{"ingredient_id":` + "{id}" + `,"percent":` + percent + "}")
  var body = `{"lines":[` + items.join(",") + "]"
  if origin_claim is some((region, percent)) {
    body += `,"origin_claim":{"region":` + json.quote(region) + `,"min_percent":` + percent + "}"
  }

  body + "}"
}

pub fn add_version(
  client: TestClient,
  blend_id: Int,
  lines: [(Int, Str)],
  origin_claim: (Str, Str)? = none,
) -> Reply {
  client.post("/blends/{blend_id}/versions", version_body(lines, origin_claim))
}

pub fn add_lot(client: TestClient, ingredient_id: Int, code: Str, grams: Int) -> Reply {
  body = json.object().text("code", code).int("grams", grams).finish()
  client.post("/ingredients/{ingredient_id}/lots", body)
}

pub fn hold(client: TestClient, lot_id: Int, held: Bool) -> Reply {
  client.post("/lots/{lot_id}/hold", json.object().put("held", held).finish())
}

pub fn write_off(client: TestClient, lot_id: Int, grams: Int) -> Reply {
  client.post("/lots/{lot_id}/write-off", json.object().int("grams", grams).finish())
}

pub fn start_batch(client: TestClient, blend_id: Int, grams: Int) -> Reply {
  client.post("/batches", json.object().int("blend_id", blend_id).int("grams", grams).finish())
}

pub fn cancel(client: TestClient, batch_id: Int) -> Reply {
  client.post("/batches/{batch_id}/cancel", `{}`)
}

// A request for each route that writes. It works after `set_up_breakfast` and `Write.set_up`, when
// it's sent by account 3 with this role.
pub table Write | role: Role | status: Int | path: Str              | body: Str {
  account       | :admin     | 201         | "/accounts"            | `{"name":"Mole","role":"admin"}`
  token         | :admin     | 201         | "/accounts/2/token"    | `{}`
  own_token     | :admin     | 201         | "/accounts/3/token"    | `{}`
  shut_out      | :admin     | 200         | "/accounts/2/shut-out" | `{}`
  ingredient    | :blender   | 201         | "/ingredients"         | `{"name":"Sencha","region":"Uji","bin":"D-4"}`
  move          | :blender   | 200         | "/ingredients/1/move"  | `{"bin":"D-4"}`
  blend         | :blender   | 201         | "/blends"              | `{"name":"Afternoon"}`
  version       | :blender   | 201         | "/blends/1/versions"   | `{"lines":[{"ingredient_id":1,"percent":100}]}`
  batch         | :floor     | 201         | "/batches"             | `{"blend_id":1,"grams":100}`
  lot           | :blender   | 201         | "/ingredients/1/lots"  | `{"code":"A","grams":100}`
  hold          | :blender   | 200         | "/lots/1/hold"         | `{"held":true}`
  write_off     | :blender   | 200         | "/lots/1/write-off"    | `{"grams":1}`
  cancel        | :floor     | 200         | "/batches/1/cancel"    | `{}`
}

pub fn Write.set_up(self, caller: TestClient) {
  if self is :hold | :write_off { _ = add_lot(caller, 1, "A", 100) }
  if self is :cancel { _ = start_batch(caller, 1, 100) }
}

// ## Vaults to start from

// The ingredients get the ids 1, 2 and 3. Their bins are in another order.
pub fn stock_shelves(blender: TestClient) {
  expect add_ingredient(blender, "Halmari Gold", "Assam", "C-3").status() == 201
  expect add_ingredient(blender, "Uva Highlands", "Ceylon", "A-1").status() == 201
  expect add_ingredient(blender, "Mangalam Tips", "ASSAM", "B-2").status() == 201
}

// Blend 1 has one version, which only just meets its claim. Returns its blender.
pub fn set_up_breakfast() -> TestClient {
  bea = hire("bea", :blender)
  stock_shelves(bea)
  id = add_blend(bea, "Halmari Breakfast")
  expect add_version(bea, id, [(1, "25.1"), (2, "49.6"), (3, "25.3")], ("Assam", "50.4")).status()
    == 201
  bea
}

fn set_up_two_teas() -> (TestClient, TestClient) {
  (bea, flo) = (hire("bea", :blender), hire("flo", :floor))
  _ = add_ingredient(bea, "Uva Highlands", "Ceylon", "G-1")
  _ = add_ingredient(bea, "Halmari Gold", "Assam", "G-3")
  _ = add_lot(bea, 1, "UVA-1", 600)
  (bea, flo)
}

// Blend 1 is 20% of ingredient 1, from G-1, and 80% of ingredient 2, from G-3. A first batch of
// 100 g draws on all three lots. Returns the blender and the floor worker, who are accounts 2
// and 3.
pub fn set_up_strong_assam() -> (TestClient, TestClient) {
  (bea, flo) = set_up_two_teas()
  _ = [add_lot(bea, 2, "GOLD-1", 50), add_lot(bea, 2, "GOLD-2", 600)]
  expect add_version(bea, add_blend(bea, "Strong"), [(1, "20"), (2, "80")], ("Assam", "80"))
      .status()
    == 201
  (bea, flo)
}

// This is like `set_up_strong_assam`, but the blend has no claim, and ingredient 2 has no lot.
pub fn set_up_plain_assam() -> (TestClient, TestClient) {
  (bea, flo) = set_up_two_teas()
  expect add_version(bea, add_blend(bea, "Plain"), [(1, "20"), (2, "80")]).status() == 201
  (bea, flo)
}

// ## Reading a reply

pub fn ids_in(page: Reply, field: Str) -> List<Int> {
  List.filled_by(page.int_at("items.size"), at => page.int_at("items.{at}.{field}"))
}

pub fn grams_in(batch: Reply) -> List<Int> {
  List.filled_by(batch.int_at("steps.size"), at => batch.int_at("steps.{at}.grams"))
}

pub fn totals_in(found: Reply) -> (Int, Int) {
  (found.int_at("batch_count"), found.int_at("total_grams"))
}

pub const too_small: Str =
  `{"error":"that batch is too small to weigh in whole grams","code":"too_small"}`

pub fn is_short(reply: Reply, bin: Str) -> Bool {
  reply.status() == 409
    and reply.body
      == json.object()
        .text("error", "bin {bin} has too little in stock")
        .text("code", "out_of_stock")
        .finish()
}

pub fn is_taken(reply: Reply) -> Bool {
  reply.status() == 409 and reply.text_at("code") == "bin_taken"
}

pub fn is_stale(reply: Reply) -> Bool {
  reply.status() == 409
    and reply.text_at("code") == "stale_key"
    and reply.contains("use a new key")
    and not reply.contains("x-partly-done")
}

pub fn as_canceled(body: Str) -> Text { body.replace(`"canceled":false`, `"canceled":true`) }

// Returns what opening a batch shows, given what starting or canceling it did.
pub fn as_opened(body: Str, warnings: Str = "") -> Text {
  body.trim_suffix("}") + `,"warnings":` + warnings_json(warnings) + "}"
}

// `warnings` is written as in "G-1 moved, G-3 held".
pub fn warnings_json(warnings: Str) -> Text {
  items = warnings.split(',').filter_map(warning => {
    (bin, code) = warning.trim().cut(' ')
    json.object().text("bin", bin).text("code", try code).finish()
  })

  "[" + items.join(",") + "]"
}

// ## Asking how things stand

pub fn is_let_in(client: TestClient) -> Bool {
  status = client.get("/blends").status()
  expect status is 200 | 401 | 403
  status != 401
}

// Returns each ingredient's bin, in order of id.
pub fn bins(blender: TestClient) -> List<Text> {
  page = blender.get("/ingredients")
  List.filled_by(page.int_at("items.size"), at => page.text_at("items.{at}.bin"))
}

data ListedLot is json.Json {
  id: Int,
  grams: Int,
  remaining_grams: Int,
  written_off_grams: Int,
  held: Bool,
}

// Returns the lots of every ingredient, in order of id.
fn all_lots(blender: TestClient) -> List<ListedLot> {
  lots = ids_in(blender.get("/ingredients"), "id").flat_map(id => {
    json.decode<List<ListedLot>>(blender.get("/ingredients/{id}/lots").json_at("items"))
  })

  lots.sorted_by(lot => lot.id)
}

// Returns the grams that remain of every lot, in order of id.
pub fn remaining(blender: TestClient) -> List<Int> {
  all_lots(blender).map(lot => lot.remaining_grams)
}

pub fn is_held(blender: TestClient, lot_id: Int) -> Bool {
  lots = all_lots(blender)
  lot = lots.first_where(each => each.id == lot_id) else panic("no such lot is listed")
  lot.held
}

// Says what a batch drew, as in "96 g of lot 1, 30 g of lot 2".
pub fn draws_of(blender: TestClient, batch_id: Int) -> Text {
  page = blender.get("/batches/{batch_id}/lots")
  (lot_ids, grams) = (ids_in(page, "lot_id"), ids_in(page, "grams"))
  List.filled_by(grams.size, at => "{grams[at]} g of lot {lot_ids[at]}").join(", ")
}

// This asks only what the server itself says, so it needs no model.
pub fn expect_every_gram(blender: TestClient) {
  for lot in all_lots(blender) {
    used = blender.get("/lots/{lot.id}/batches").int_at("total_grams")
    expect lot.remaining_grams >= 0
    expect lot.grams == lot.remaining_grams + lot.written_off_grams + used
  }
}

// ## Races and generated histories

pub fn after<R>(delay: Duration, act: fn() -> R) -> R {
  _ = tasks.sleep(delay)
  act()
}

// Postgres rolls back a transaction that's held up for 3 s, and its caller gets 503.
pub fn with_retry(request: fn() -> Reply) -> Reply {
  var reply = request()
  while reply.status() == 503 { reply = request() }
  reply
}

// Picks one item of a list whose size isn't known until the history gets there.
pub type Turn = Int where 0 <= it <= 59

// ## Behind the server's back

// A test compares these before and after a request, to show that it saved nothing.
pub fn stored_rows() -> List<List<Text?>> {
  test_db.rows("""
    select account::text from account union all select ingredient::text from ingredient
    union all select blend::text from blend union all select version::text from version
    union all select batch::text from batch union all select lot::text from lot order by 1
    """)
}

// Sends a statement straight to the database. The test fails if that refuses it.
pub fn write_directly(statement: sql.Statement) {
  with db.Pool = db.new_pool(), db.Db = test_db.of_scene() {
    db.transaction(tx => tx.execute(statement))
  }
}

// Returns why the database refuses a statement. The test fails if it doesn't.
pub fn refusal_of(statement: sql.Statement) -> Text {
  write_directly(statement) catch e { return e.operator_message() }
  panic("the database accepted a statement that it should refuse")
}

// ## What older builds left

// Each of these builds had run this many of the steps in database.stet. Steps are only ever added
// at the end, so the counts stay right.
pub table OldBuild        | step_count: Int {
  before_first_admin_rule | 25  // Next is first_admin_has_no_stored_token.
  before_token_origins    | 26  // Next is add_token_origin.
  before_lots             | 27  // Next is create_lot.
  before_moves            | 39  // Next is add_weight_from_bin.
  before_warnings         | 44  // The last drops ingredient_is_final. Warnings needed no step.
}

// Starts today's server on a database that an older build left. The accounts get the ids from 2 on,
// each with its `old_token`. Then `rows` are written, as that build would have written them.
pub fn with_old_database(build: OldBuild, accounts: [(Str, Role)], rows: [Sql], scene: fn()) {
  var inserts = List<Sql>()
  for at, (name, role) in accounts {
    inserts.push("insert into account (name, role) values ({name}, {role})")
    inserts.push(old_token_update(at + 2).as_sql())
  }

  inserts.extend(rows)
  run_server(database.Migrations.steps[..build.step_count], inserts, scene)
}

fn old_token_text(id: Int) -> Text { "an old token, of the account {id}" }

pub fn old_token(id: Int) -> TestClient { with_token("old {id}", old_token_text(id)) }

// Returns a statement that gives an account its `old_token`, and records no origin.
pub fn old_token_update(id: Int) -> sql.Statement {
  "update account set token_hash = sha256(convert_to({old_token_text(id)}, 'UTF8')) where id = {id}"
}
