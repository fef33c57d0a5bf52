// Who is calling, and which rows they may reach. A statement can only take a table from one of
// these functions, and each asks for the kind of caller who may see it.
// What floor staff need from tables that they may not see is done for them in floor.stet.
part floor

import error
import json { Json }
import keys
import sql { Row }
import server/auth
import server/db { Tx }
import server/http { SignedIn, Staff }
import server/row_ids { Id }
import server/tables
import server/verbs
import ./names { BinCode }
import ./recipe { Line, OriginClaim, Percent, Recipe, Weight }
import ./stock { Draw, Need, OpenLot }

// ## Callers

// No role includes another. The library's `Staff` is the admin, who only manages accounts, and
// who has to come last because the library compares roles by number.
pub type Role = floor | blender | admin
pub Role is Json
pub Role is Row

// The first migration adds this account, which is an admin. Its only token is ADMIN_TOKEN.
pub const admin_id = 1

// Who signed in, and with which stored token. The admin's own token has no hash.
pub type Bearer { pub readonly account_id: Int, pub readonly token_hash: [u8; 32]? }

fn id_of(bearer: Bearer) -> Text { "{bearer.account_id}" }

data TokenOwner is Row { id: Int, role: Role }

// The admin's token is a setting. Every other is stored, as its hash.
pub fn sign_in(request: http.SignInRequest, admin_token: keys.Key) -> auth.SignIn<Bearer> {
  proof = auth.verify_key("ADMIN_TOKEN", request.bearer(), admin_token) catch e {
    return auth.key_unavailable(e)
  }

  if proof is not none {
    admin = Bearer { account_id: admin_id, token_hash: none }
    return auth.by_proof_lookup_with_id(proof, _ => :found(admin, Int(Role.admin)), id_of)
  }

  auth.by_hash_with_id(request.bearer(), find_bearer, id_of)
}

fn find_bearer(hash: [u8; 32]) -> auth.LookupResult<Bearer> {
  owner = Accounts.whole().find_by_token<TokenOwner>("token_hash", hash) else return :unknown
  :found(Bearer { account_id: owner.id, token_hash: hash }, Int(owner.role))
}

// An `admit` takes this, to ask whether the route writes.
pub data Sent { request: http.Request }

// Writes take turns, on every copy of the server, from before their handler until their commit. So
// rows are committed in the order of their numbers, and paging by those misses none.
fn wait_for_turn(edit tx: Tx) { _ = tx.one<Int>("select 1 from pg_advisory_xact_lock(1)") }

// The caller's token may have been replaced since they signed in. That takes a write, so it can't
// happen during their own write's turn.
fn let_in(by: SignedIn<Bearer>, sent: Sent, edit tx: Tx) {
  if sent.request.may_write() { wait_for_turn(edit tx) }
  hash = by.id.token_hash else return
  account = tx.one<Int>("select id from {Accounts.readable(by.owner())} where token_hash = {hash}")
  if account is none { fail error.new(401, "sign in to do this") }
}

pub check Admin { staff: Staff<Bearer> }

pub fn Admin.bearer(self) -> Bearer { @staff.id }

pub Admin is verbs.Caller<Bearer> {
  checks = ["admin"]
  fn admit(take by: Staff<Bearer>, sent: Sent, edit tx: Tx) -> Admin {
    claim if succeeds { let_in returned _ }

    let_in(http.caller_of_staff(by), sent, edit tx)
    Admin { staff: by }
  }
}

pub check Blender { pub account_id: Int }

pub Blender is verbs.Caller<Bearer> {
  checks = ["blender"]
  fn admit(take by: SignedIn<Bearer>, sent: Sent, edit tx: Tx) -> Blender {
    claim succeeds == (by.role == Int(Role.blender) and let_in returned _)

    if by.role != Int(Role.blender) { fail error.forbidden() }
    let_in(by, sent, edit tx)
    Blender { account_id: by.id.account_id }
  }
}

pub check FloorStaff { owner: auth.Owner }

pub FloorStaff is verbs.Caller<Bearer> {
  checks = ["floor"]
  fn admit(take by: SignedIn<Bearer>, sent: Sent, edit tx: Tx) -> FloorStaff {
    claim if succeeds { by.role == Int(Role.floor) and let_in returned _ }

    if by.role != Int(Role.floor) { fail error.forbidden() }
    let_in(by, sent, edit tx)
    FloorStaff { owner: by.owner() }
  }
}

// ## Accounts

pub type Accounts {}

Accounts is tables.OfMember {
  name = "account"
  member_column = "id"
}

pub fn accounts(admin: Admin) -> sql.Writable<Accounts, sql.Everyone> {
  Accounts.whole().for_staff(admin.staff)
}

// ## The vault
// All blenders share these tables. A line for `row_ids.Table` allows an `Id`, which a change's
// reply needs if it's to be repeated for an idempotency key.

pub type Ingredients {}
Ingredients is tables.Shared { name = "ingredient" }

pub Ingredients is row_ids.Table {
  Key = Int
  fn column() -> row_ids.Column { Ingredients.whole().ids_in("id") }
}

pub fn ingredients(_: Blender) -> sql.Writable<Ingredients, sql.Everyone> { Ingredients.rows() }

pub type Lots {}
Lots is tables.Shared { name = "lot" }

pub Lots is row_ids.Table {
  Key = Int
  fn column() -> row_ids.Column { Lots.whole().ids_in("id") }
}

pub fn lots(_: Blender) -> sql.Writable<Lots, sql.Everyone> { Lots.rows() }

pub type Blends {}
Blends is tables.Shared { name = "blend" }

pub Blends is row_ids.Table {
  Key = Int
  fn column() -> row_ids.Column { Blends.whole().ids_in("id") }
}

pub fn blends(_: Blender) -> sql.Writable<Blends, sql.Everyone> { Blends.rows() }

pub type Versions {}
Versions is tables.Shared { name = "version" }

pub fn versions(_: Blender) -> sql.Writable<Versions, sql.Everyone> { Versions.rows() }

// How a version's row holds its origin claim. Both are null or neither is.
pub data ClaimColumns is Row { claim_region: Text?, claim_percent: Percent? }

pub fn ClaimColumns.origin_claim(self) -> OriginClaim? {
  OriginClaim { region: try @claim_region, min_percent: try @claim_percent }
}

pub type Lines {}
Lines is tables.Shared { name = "line" }

pub fn lines(_: Blender) -> sql.Writable<Lines, sql.Everyone> { Lines.rows() }

pub fn all_batches(_: Blender) -> sql.Rows<Batches> { Batches.whole().shared().read_only() }

pub fn all_weights(_: Blender) -> sql.Rows<Weights> {
  Weights.whole(Batches.whole()).shared().read_only()
}

pub fn all_draws(_: Blender) -> sql.Rows<Draws> {
  Draws.whole(Batches.whole()).shared().read_only()
}

// ## Batches
// Floor staff reach only the batches that they started, with the weights and draws of those.

pub type Batches {}

Batches is tables.OfMember {
  name = "batch"
  member_column = "started_by"
}

pub type Weights {}

Weights is tables.OfParent {
  Parent = Batches
  name = "weight"
  parent_column = "batch_id"
}

pub type Draws {}

Draws is tables.OfParent {
  Parent = Batches
  name = "draw"
  parent_column = "batch_id"
}

pub fn own_batches(staff: FloorStaff) -> sql.Writable<Batches> { Batches.writable(staff.owner) }

fn own_weights(staff: FloorStaff) -> tables.Under<Weights> {
  Weights.under(Batches.as_parents(staff.owner))
}

fn own_draws(staff: FloorStaff) -> tables.Under<Draws> {
  Draws.under(Batches.as_parents(staff.owner))
}
