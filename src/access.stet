// Who is calling, and which rows they may reach. A statement can only take a table from one of
// these functions, and each asks for the kind of caller who may see it.

import error
import json { Json }
import keys
import sql { Row }
import server/auth
import server/http { SignedIn, Staff }
import server/row_ids { Id }
import server/tables
import server/verbs

// ## Callers

// No role includes another. The library's `Staff` is the admin, who only manages accounts, and
// who has to come last because the library compares roles by number.
pub type Role = floor | blender | admin
pub Role is Json
pub Role is Row

// The first migration adds this account, which is an admin.
const admin_id: Str = "1"

data TokenOwner is Row { id: Int, role: Role }

// The admin's token is a setting. Every other is stored, as its hash.
pub fn sign_in(request: http.SignInRequest, admin_token: keys.Key) -> auth.SignIn<Text> {
  proof = auth.verify_key("ADMIN_TOKEN", request.bearer(), admin_token) catch e {
    return auth.key_unavailable(e)
  }

  if proof is not none {
    return auth.by_proof_lookup(proof, _ => :found(copy admin_id, Int(Role.admin)))
  }

  auth.by_hash(request.bearer(), hash => {
    owner = Accounts.whole().find_by_token<TokenOwner>("token_hash", hash) else return :unknown
    :found("{owner.id}", Int(owner.role))
  })
}

pub check Blender { pub account_id: Int }

pub Blender is verbs.Caller<Text> {
  checks = ["blender"]
  fn admit(take by: SignedIn<Text>, _given: (), edit _tx: verbs.NoDatabase) -> Blender {
    if by.role != Int(Role.blender) { fail error.forbidden() }
    Blender { account_id: by.id.to_int() else panic("sign_in gives each caller a number") }
  }
}

// ## Accounts

pub type Accounts {}

Accounts is tables.OfMember {
  name = "account"
  member_column = "id"
}

pub fn accounts(admin: Staff<Text>) -> sql.Writable<Accounts, sql.Everyone> {
  Accounts.whole().for_staff(admin)
}

// ## The vault
// All blenders share these tables. A line for `row_ids.Table` allows an `Id`, which a change's
// reply needs if it's to be repeated for an idempotency key.

pub type Ingredients {}
Ingredients is tables.Shared { name = "ingredient" }

pub Ingredients is row_ids.Table {
  Key = Int
  fn column() -> row_ids.Column { Ingredients.whole().ids_in("id") }
}

pub fn ingredients(_: Blender) -> sql.Writable<Ingredients, sql.Everyone> { Ingredients.rows() }

pub type Blends {}
Blends is tables.Shared { name = "blend" }

pub Blends is row_ids.Table {
  Key = Int
  fn column() -> row_ids.Column { Blends.whole().ids_in("id") }
}

pub fn blends(_: Blender) -> sql.Writable<Blends, sql.Everyone> { Blends.rows() }

pub type Versions {}
Versions is tables.Shared { name = "version" }

pub fn versions(_: Blender) -> sql.Writable<Versions, sql.Everyone> { Versions.rows() }

pub type Lines {}
Lines is tables.Shared { name = "line" }

pub fn lines(_: Blender) -> sql.Writable<Lines, sql.Everyone> { Lines.rows() }
