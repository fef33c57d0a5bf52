// Who is calling, and which rows they may reach. A statement can only take a table from one of
// these functions, and each asks for the kind of caller who may see it.

import error
import json { Json }
import keys
import sql { Row }
import server/auth
import server/db { Tx }
import server/http { SignedIn, Staff }
import server/row_ids { Id }
import server/tables
import server/verbs
import ./names { BinCode }
import ./recipe { Line, OriginClaim, Percent, Recipe, Weight }
import ./stock { Draw, Need, OpenLot }

// ## Callers

// No role includes another. The library's `Staff` is the admin, who only manages accounts, and
// who has to come last because the library compares roles by number.
pub type Role = floor | blender | admin
pub Role is Json
pub Role is Row

// The first migration adds this account, which is an admin. Its only token is ADMIN_TOKEN.
pub const admin_id = 1

// Who signed in, and with which stored token. The admin's own token has no hash.
pub type Bearer { pub readonly account_id: Int, pub readonly token_hash: [u8; 32]? }

fn id_of(bearer: Bearer) -> Text { "{bearer.account_id}" }

data TokenOwner is Row { id: Int, role: Role }

// The admin's token is a setting. Every other is stored, as its hash.
pub fn sign_in(request: http.SignInRequest, admin_token: keys.Key) -> auth.SignIn<Bearer> {
  proof = auth.verify_key("ADMIN_TOKEN", request.bearer(), admin_token) catch e {
    return auth.key_unavailable(e)
  }

  if proof is not none {
    admin = Bearer { account_id: admin_id, token_hash: none }
    return auth.by_proof_lookup_with_id(proof, _ => :found(admin, Int(Role.admin)), id_of)
  }

  auth.by_hash_with_id(request.bearer(), find_bearer, id_of)
}

fn find_bearer(hash: [u8; 32]) -> auth.LookupResult<Bearer> {
  owner = Accounts.whole().find_by_token<TokenOwner>("token_hash", hash) else return :unknown
  :found(Bearer { account_id: owner.id, token_hash: hash }, Int(owner.role))
}

// An `admit` takes this, to ask whether the route writes.
pub data Sent { request: http.Request }

// Writes take turns, on every copy of the server, from before their handler until their commit. So
// rows are committed in the order of their numbers, and paging by those misses none.
fn wait_for_turn(edit tx: Tx) { _ = tx.one<Int>("select 1 from pg_advisory_xact_lock(1)") }

// The caller's token may have been replaced since they signed in. That takes a write, so it can't
// happen during their own write's turn.
fn let_in(by: SignedIn<Bearer>, sent: Sent, edit tx: Tx) {
  if sent.request.may_write() { wait_for_turn(edit tx) }
  hash = by.id.token_hash else return
  account = tx.one<Int>("select id from {Accounts.readable(by.owner())} where token_hash = {hash}")
  if account is none { fail error.new(401, "sign in to do this") }
}

pub check Admin { staff: Staff<Bearer> }

pub fn Admin.bearer(self) -> Bearer { @staff.id }

pub Admin is verbs.Caller<Bearer> {
  checks = ["admin"]
  fn admit(take by: Staff<Bearer>, sent: Sent, edit tx: Tx) -> Admin {
    claim if succeeds { let_in returned _ }

    let_in(http.caller_of_staff(by), sent, edit tx)
    Admin { staff: by }
  }
}

pub check Blender { pub account_id: Int }

pub Blender is verbs.Caller<Bearer> {
  checks = ["blender"]
  fn admit(take by: SignedIn<Bearer>, sent: Sent, edit tx: Tx) -> Blender {
    claim succeeds == (by.role == Int(Role.blender) and let_in returned _)

    if by.role != Int(Role.blender) { fail error.forbidden() }
    let_in(by, sent, edit tx)
    Blender { account_id: by.id.account_id }
  }
}

pub check FloorStaff { owner: auth.Owner }

pub FloorStaff is verbs.Caller<Bearer> {
  checks = ["floor"]
  fn admit(take by: SignedIn<Bearer>, sent: Sent, edit tx: Tx) -> FloorStaff {
    claim if succeeds { by.role == Int(Role.floor) and let_in returned _ }

    if by.role != Int(Role.floor) { fail error.forbidden() }
    let_in(by, sent, edit tx)
    FloorStaff { owner: by.owner() }
  }
}

// ## Accounts

pub type Accounts {}

Accounts is tables.OfMember {
  name = "account"
  member_column = "id"
}

pub fn accounts(admin: Admin) -> sql.Writable<Accounts, sql.Everyone> {
  Accounts.whole().for_staff(admin.staff)
}

// ## The vault
// All blenders share these tables. A line for `row_ids.Table` allows an `Id`, which a change's
// reply needs if it's to be repeated for an idempotency key.

pub type Ingredients {}
Ingredients is tables.Shared { name = "ingredient" }

pub Ingredients is row_ids.Table {
  Key = Int
  fn column() -> row_ids.Column { Ingredients.whole().ids_in("id") }
}

pub fn ingredients(_: Blender) -> sql.Writable<Ingredients, sql.Everyone> { Ingredients.rows() }

pub type Lots {}
Lots is tables.Shared { name = "lot" }

pub Lots is row_ids.Table {
  Key = Int
  fn column() -> row_ids.Column { Lots.whole().ids_in("id") }
}

pub fn lots(_: Blender) -> sql.Writable<Lots, sql.Everyone> { Lots.rows() }

pub type Blends {}
Blends is tables.Shared { name = "blend" }

pub Blends is row_ids.Table {
  Key = Int
  fn column() -> row_ids.Column { Blends.whole().ids_in("id") }
}

pub fn blends(_: Blender) -> sql.Writable<Blends, sql.Everyone> { Blends.rows() }

pub type Versions {}
Versions is tables.Shared { name = "version" }

pub fn versions(_: Blender) -> sql.Writable<Versions, sql.Everyone> { Versions.rows() }

// How a version's row holds its origin claim. Both are null or neither is.
pub data ClaimColumns is Row { claim_region: Text?, claim_percent: Percent? }

pub fn ClaimColumns.origin_claim(self) -> OriginClaim? {
  OriginClaim { region: try @claim_region, min_percent: try @claim_percent }
}

pub type Lines {}
Lines is tables.Shared { name = "line" }

pub fn lines(_: Blender) -> sql.Writable<Lines, sql.Everyone> { Lines.rows() }

pub fn all_batches(_: Blender) -> sql.Rows<Batches> { Batches.whole().shared().read_only() }

pub fn all_weights(_: Blender) -> sql.Rows<Weights> {
  Weights.whole(Batches.whole()).shared().read_only()
}

pub fn all_draws(_: Blender) -> sql.Rows<Draws> {
  Draws.whole(Batches.whole()).shared().read_only()
}

// ## The floor
// Floor staff are given no table of the vault. These functions are their only ways into it, and
// none of them reads an ingredient's name or a lot's code.

pub type Batches {}

Batches is tables.OfMember {
  name = "batch"
  member_column = "started_by"
}

pub type Weights {}

Weights is tables.OfParent {
  Parent = Batches
  name = "weight"
  parent_column = "batch_id"
}

pub type Draws {}

Draws is tables.OfParent {
  Parent = Batches
  name = "draw"
  parent_column = "batch_id"
}

pub fn own_batches(staff: FloorStaff) -> sql.Writable<Batches> { Batches.writable(staff.owner) }

fn own_weights(staff: FloorStaff) -> tables.Under<Weights> {
  Weights.under(Batches.as_parents(staff.owner))
}

fn own_draws(staff: FloorStaff) -> tables.Under<Draws> {
  Draws.under(Batches.as_parents(staff.owner))
}

pub data NumberedRecipe { number: Int, recipe: Recipe }

data VersionRow is Row { id: Int, number: Int, claim_columns: ClaimColumns }

// The caller can weigh the recipe, but can't look inside it.
pub fn newest_recipe(_: FloorStaff, edit tx: Tx, blend_id: Int) -> NumberedRecipe? {
  // It words no refusal of its own, which could tell of the rows that it has read.
  claim if fails error.Error(refusal) {
    (any Tx.one<VersionRow> failed error.Error(why) { identical(refusal, why) })
      or (any Tx.all<Line> failed error.Error(why) { identical(refusal, why) })
  }

  version = try tx.one<VersionRow>(
    "select * from {Versions.rows()} where blend_id = {blend_id} order by number desc limit 1"
  )
  stored = tx.all<Line>("""
    select ingredient_id, region, percent
    from {Lines.rows()} join {Ingredients.rows()} on ingredient.id = ingredient_id
    where version_id = {version.id} order by ingredient_id
    """)
  accepted = Recipe(stored, version.claim_columns.origin_claim()) catch _ {
    panic("a stored version was checked before it was saved")
  }

  NumberedRecipe { number: version.number, recipe: accepted }
}

data Shelved is Row { id: Int, bin: BinCode }
data WeightRow is Row { weight: Weight, from_bin: BinCode }

// Each weight is saved with the bin that its ingredient is in now, so a move can't change the step.
pub fn save_weights(staff: FloorStaff, edit tx: Tx, batch_id: Int, weights: [Weight]) {
  claim before Tx.insert_all<Weights, sql.OneOwner, WeightRow>(_, _, items, _) {
    items.size == weights.size and every i in 0..items.size { items[i].weight == weights[i] }
  }

  claim if succeeds { Tx.insert_all<Weights, sql.OneOwner, WeightRow> returned _ }

  ids = weights.map(weight => weight.ingredient_id)
  shelved = tx.all<Shelved>("select id, bin from {Ingredients.rows()} where id = any({ids})")
  bins = Map.of(shelved, each => (each.id, each.bin))
  rows = weights.map(weight => WeightRow { weight, from_bin: bins[weight.ingredient_id] })
  _ = tx.insert_all(own_weights(staff).writable().under_parent(batch_id), rows)
}

// A bin is tested as it's read, so a statement that put a name there would fail.
pub data Step is Json, Row { bin: BinCode, grams: Int }

// A step's bin, as it was when its batch started (see from_bin in database.stet).
const step_bin: Sql = `coalesce(from_bin, first_bin, ingredient.bin) collate "C"`

// These are in order of bin, so their order says nothing of the recipe.
pub fn steps(staff: FloorStaff, edit tx: Tx, batch_id: Int) -> List<Step> {
  tx.all<Step>("""
    select {step_bin} as bin, grams
    from {own_weights(staff).readable()} join {Ingredients.rows()} on ingredient.id = ingredient_id
    where batch_id = {batch_id} order by 1
    """)
}

// What has become of a step's tea. It doesn't say where the tea is now, or which lot is held.
pub data StepState is Row { bin: BinCode, is_held: Bool, has_moved: Bool }

// These are in the order of the steps.
pub fn step_states(staff: FloorStaff, edit tx: Tx, batch_id: Int) -> List<StepState> {
  tx.all<StepState>("""
    select {step_bin} as bin, {step_bin} <> ingredient.bin as has_moved,
      ingredient.id in (
        select lot.ingredient_id from {own_draws(staff).readable()} join {Lots.rows()} on lot.id = lot_id
        where draw.batch_id = {batch_id} and lot.held) as is_held
    from {own_weights(staff).readable()} join {Ingredients.rows()} on ingredient.id = ingredient_id
    where batch_id = {batch_id} order by 1
    """)
}

data IngredientLot is Row { ingredient_id: Int, lot: OpenLot }

// Returns a need for each of these ingredients that's stocked, in the order of the steps. Writes
// take turns, so the lots stay as they are until the caller commits.
pub fn needs(_: FloorStaff, edit tx: Tx, weights: [Weight]) -> List<Need> {
  grams = Map.of(weights, weight => (weight.ingredient_id, weight.grams))
  stocked = tx.all<Shelved>("""
    select id, bin from {Ingredients.rows()}
    where id = any({grams.keys()})
      and exists (select 1 from {Lots.rows()} where lot.ingredient_id = ingredient.id)
    order by bin collate "C"
    """)
  if stocked.is_empty() { return [] }

  open_lots = tx.all<IngredientLot>("""
    select ingredient_id, id, remaining_grams from {Lots.rows()}
    where ingredient_id = any({grams.keys()}) and not held and remaining_grams > 0 order by id
    """)
  var lots = Map<Int, List<OpenLot>>()
  for each in open_lots { lots.get_or_insert(each.ingredient_id, []).push(each.lot) }
  stocked.map(each => Need {
    bin: each.bin,
    grams: grams[each.id],
    lots: lots.get(each.id) else [],
  })
}

// Records a new batch's draws, and takes them out of their lots.
pub fn save_draws(staff: FloorStaff, edit tx: Tx, batch_id: Int, draws: [Draw]) {
  claim before Tx.insert_all<Draws, sql.OneOwner, Draw>(_, _, items, _) { items == draws }
  claim if succeeds and not draws.is_empty() { Tx.insert_all<Draws, sql.OneOwner, Draw> returned _ }

  if draws.is_empty() { return }
  _ = tx.insert_all(own_draws(staff).writable().under_parent(batch_id), draws)
  move_stock(staff, edit tx, batch_id, sign: -1)
}

// Cancels one of the caller's batches, and returns its draws to their lots. This does nothing if
// the batch is someone else's, or is canceled already.
pub fn cancel(staff: FloorStaff, edit tx: Tx, batch_id: Int) {
  canceled = tx.execute_one<Int>("""
    update {own_batches(staff)} set canceled = true where id = {batch_id} and not canceled
    returning id
    """)
  if canceled is not none { move_stock(staff, edit tx, batch_id, sign: 1) }
}

// Stock moves by the saved draws, so a lot gets back exactly what it gave.
fn move_stock(staff: FloorStaff, edit tx: Tx, batch_id: Int, sign: Int) {
  draws = own_draws(staff).readable()
  tx.execute("""
    update {Lots.rows()}
    set remaining_grams = remaining_grams + {sign} * (
      select draw.grams from {draws} where draw.batch_id = {batch_id} and draw.lot_id = lot.id)
    where id in (select draw.lot_id from {draws} where draw.batch_id = {batch_id})
    """)
}
