// An admin adds accounts, hands out their tokens, and shuts them out.
import error
import json { Json }
import sql { Row }
import server/auth
import server/db { Page, Tx }
import server/http { Created }
import server/owned
import server/row
import server/verbs { Verbs }
import ./access { Admin, Role }
import ./empty_bodies { EmptyObjectOrNoBody }
import ./names { Name }
import ./standing

pub fn add_routes(edit router: http.Router<access.Bearer>) {
  claim before http.Router.adds(_, route, _) { route.entry is :staff }

  router.change("POST /accounts", add_account)
  router.read("GET /accounts", list_accounts)

  // A token is never stored, so a retry can't be sent the same one. It gets a new one.
  router.change("POST /accounts/:id/token", replace_token, key: :ignored)
  standing.change(edit router, "POST /accounts/:id/shut-out", shut_out, shut_out_stands)
}

// ## Adding and listing accounts

data NewAccount is Json { name: Name, role: Role }
data Added is Json, Row { id: Int }

fn add_account(admin: Admin, edit tx: Tx, new: NewAccount) -> Created<Added> {
  Created(row.required(tx.execute_one<Added>("""
    insert into {access.accounts(admin)} (name, role) values ({new.name}, {new.role})
    returning *
    """)))
}

data Account is Json, Row {
  id: Int,
  name: Text,
  role: Role,
  has_token: Bool,
  token_issued_by: Int?,
}

fn list_accounts(admin: Admin, paging: owned.Wanted<100>) -> Page<Account> {
  listed: sql.Rows<Account> = """
    select id, name, role, (token_hash is not null or id = {access.admin_id}) as has_token,
      case when {origin_is_known} then issued_by end as token_issued_by
    from {access.accounts(admin)}
    """
  db.page<Account>(listed, "id", paging.page())
}

// ## Who a token comes from

// An account's issued_by, from_admins and from_every_admin describe the token whose hash is
// origin_of, so they only count while that's still the account's token. Ending a token leaves them
// behind, and a build from before there were origins puts a new token beside them. So never read
// them without this condition.
//
// Any admin may have seen a token whose origin isn't known, so it counts as coming from every one.
const origin_is_known: Sql = "origin_of = token_hash"

data TokenOrigin is Row { from_admins: List<Int> = [], from_every_admin: Bool = false }

spec fn TokenOrigin.has(self, admin_id: Int) -> Bool {
  @from_every_admin or @from_admins.has(admin_id)
}

// Returns the origin of a token that's issued with a token of this origin.
fn TokenOrigin.passed_on_by(self, issuer_id: Int) -> TokenOrigin {
  claim every id: Int { result.has(id) == (id == issuer_id or @has(id)) }

  var next = self
  next.from_admins.push_unique(issuer_id)
  next
}

fn origin_of_caller(admin: Admin, edit tx: Tx) -> TokenOrigin {
  caller = admin.bearer()
  hash = caller.token_hash else return TokenOrigin {}  // Nobody issued ADMIN_TOKEN.
  recorded = tx.one<TokenOrigin>("""
    select * from {access.accounts(admin)}
    where id = {caller.account_id} and token_hash = {hash} and {origin_is_known}
    """)
  recorded else TokenOrigin { from_every_admin: true }
}

// ## Issuing and ending tokens

fn refuse_first_admin(id: Int) {
  if id == access.admin_id {
    fail error.conflict("change ADMIN_TOKEN to replace this token", code: "token_is_a_setting")
  }
}

// The account's last token stops working. `must_change` fails with 404 if no row matches.
fn replace_token(admin: Admin, edit tx: Tx, id: Int, _: EmptyObjectOrNoBody) -> http.Response {
  refuse_first_admin(id)
  issuer_id = admin.bearer().account_id
  origin = origin_of_caller(admin, edit tx).passed_on_by(issuer_id)
  token = auth.new_token()
  tx.must_change("""
    update {access.accounts(admin)}
    set token_hash = {token.hash}, origin_of = {token.hash}, issued_by = {issuer_id},
      from_admins = {origin.from_admins}::bigint[], from_every_admin = {origin.from_every_admin}
    where id = {id}
    """)
  http.json_with_token(201, "token", token)
}

data ShutOut is Json { ended: List<Int> }

fn shut_out(admin: Admin, edit tx: Tx, id: Int, _: EmptyObjectOrNoBody) -> ShutOut {
  refuse_first_admin(id)
  to_end = tokens_to_end(admin, edit tx, id)
  ended = tx.execute_all<Int>("update {to_end} set token_hash = null returning id")
  ShutOut { ended: ended.sorted() }
}

fn shut_out_stands(admin: Admin, edit tx: Tx, id: Int, _: EmptyObjectOrNoBody) -> Bool {
  to_end = tokens_to_end(admin, edit tx, id)
  tx.one<Int>("select id from {to_end} limit 1") is none
}

// Returns the accounts whose tokens would end if this one were shut out now.
fn tokens_to_end(
  admin: Admin,
  edit tx: Tx,
  id: Int,
) -> sql.Writable<access.Accounts, sql.Everyone> {
  accounts = access.accounts(admin)
  role = error.found(tx.one<Role>("select role from {accounts} where id = {id}"))

  // The `else` is for a token that counts as coming from every admin. That means this account just
  // if it's an admin, so shutting out a blender or a floor worker ends no token but their own.
  accounts.where("""
    token_hash is not null and (id = {id} or case
      when {origin_is_known} and not from_every_admin then {id} = any(from_admins)
      else {role == :admin} end)
    """)
}
