// Accounts and their tokens: who may issue one, and which ones a new token or a shut-out ends.
import json
import tasks
import server/scenarios { Reply, TestClient, anonymous, run_command }
import server/test_db
import ../access { Role }
import ../main
import ./helpers {
  Turn, Write, add_account, add_blend, add_ingredient, add_version, admin, after, as_opened, hire,
  ids_in, is_let_in, is_stale, issue, old_token, old_token_update, refusal_of, set_up_breakfast,
  shut_out, start_batch, stock_shelves, stored_rows, with_key, with_old_database, with_retry,
  with_server, with_token, write_directly,
}

with scenarios

// ## ADMIN_TOKEN

test "the server doesn't start without an ADMIN_TOKEN of 16 bytes" {
  settings: List<Str> = if each(false, true) { ["ADMIN_TOKEN=123456789012345"] } else { [] }
  test_db.run(main.main, [], autostart: false, settings: settings, () => {
    ended = run_command("")
    expect ended.exit_code == 2 and ended.stderr.contains("ADMIN_TOKEN")
  })
}

// ## Issuing a token

test "only an admin hands out tokens, and a new token ends the last one" {
  with_server(() => {
    (bea, flo) = (hire("bea", :blender), hire("flo", :floor))
    for client in [bea, flo] {
      expect client.post("/accounts", `{"name":"me","role":"blender"}`).status() == 403
      expect client.post("/accounts/2/token", "").status() == 403
    }

    expect add_ingredient(bea, "Keemun", "Anhui", "A-1").status() == 201
    expect admin().post("/accounts/2/token", "").status() == 201
    expect add_ingredient(bea, "Keemun", "Anhui", "A-2").status() == 401
  })
}

test "the first admin isn't issued a token, since that couldn't end ADMIN_TOKEN" {
  with_server(() => {
    reply = admin().post("/accounts/1/token", "")
    expect reply.status() == 409 and reply.text_at("code") == "token_is_a_setting"
  })
}

type AccountId = Int where 1 <= it <= 4

test "an account's newest token works, and no other does" (renewed: [AccountId; 4]) {
  with_server(() => {
    var holders: List<List<TestClient>> = [
      [admin()],
      [hire("ada", :admin)],
      [hire("bea", :blender)],
      [hire("flo", :floor)],
    ]
    for id in renewed {
      reply = admin().post("/accounts/{id}/token", "")
      if reply.status() == 201 {
        holders[id - 1].push(with_token("next", reply.text_at("token")))
      }
    }

    for clients in holders {
      for at, client in clients {
        expect (client.get("/blends").status() == 401) == (at < clients.size - 1)
      }
    }
  })
}

// ## The list of accounts

test "only an admin lists accounts, a page at a time, and sees no token" {
  with_server(() => {
    (ann, bea, flo) = (hire("ann", :admin), hire("bea", :blender), hire("flo", :floor))
    _ = add_account(ann, "fay", :floor)
    _ = issue(ann, add_account(ann, "ben", :blender), "ben")
    first = ann.get("/accounts?limit=4")
    expect first.json_at("items")
      == `[{"id":1,"name":"admin","role":"admin","has_token":true},`
        + `{"id":2,"name":"ann","role":"admin","has_token":true,"token_issued_by":1},`
        + `{"id":3,"name":"bea","role":"blender","has_token":true,"token_issued_by":1},`
        + `{"id":4,"name":"flo","role":"floor","has_token":true,"token_issued_by":1}]`
    expect ann.get("/accounts?after={first.text_at("next")}").body
      == `{"items":[{"id":5,"name":"fay","role":"floor","has_token":false},`
        + `{"id":6,"name":"ben","role":"blender","has_token":true,"token_issued_by":2}]}`

    for client in [bea, flo] { expect client.get("/accounts").status() == 403 }
    expect anonymous().get("/accounts").status() == 401
  })
}

// Says what GET /accounts shows of each account's token, in order.
fn listed_tokens() -> Text {
  json.parse(admin().get("/accounts").body)
    .at("items")
    .items()
    .map(item => {
      match (item.at("has_token").bool(), item.at("token_issued_by").opt_int()) {
        (true, some(id)) => "by {id}"
        (true, none) => "no issuer"
        (false, some(id)) => "ended, but by {id}"
        (false, none) => "none"
      }
    })
    .join(", ")
}

// ## Shutting someone out

test "an admin who is shut out can't use the tokens that she issued" {
  with_server(() => {
    (_, ann) = (set_up_breakfast(), hire("ann", :admin))
    blender = issue(ann, add_account(ann, "mole", :blender), "mole")
    second_admin = issue(ann, add_account(ann, "spare", :admin), "spare")
    expect blender.get("/blends/1/versions/1").status() == 200

    expect admin().post("/accounts/3/token", "").status() == 201
    reply = shut_out(admin(), 3)
    expect blender.get("/blends/1/versions/1").status() == 401
    expect second_admin.post("/accounts/3/token", "").status() == 401
    expect reply.status() == 200 and reply.body == `{"ended":[3,4,5]}`
  })
}

test "admins come and go, and the floor keeps working" {
  with_server(() => {
    var ann = hire("ann", :admin), flo = hire("flo", :floor)
    expect add_account(ann, "sam", :admin) == 4 and add_account(ann, "bea", :blender) == 5
    var sam = issue(ann, 4, "sam")
    var bea = issue(sam, 5, "bea")
    sam = issue(sam, 4, "sam")
    expect ids_in(admin().get("/accounts"), "id") == [1, 2, 3, 4, 5]
    expect listed_tokens() == "no issuer, by 1, by 1, by 4, by 4"
    for (client, status) in [(flo, 403), (bea, 403), (anonymous(), 401)] {
      expect client.get("/accounts").status() == status and shut_out(client, 2).status() == status
    }

    // Renewing his own token didn't part Sam from Ann.
    stock_shelves(bea)
    expect add_version(bea, add_blend(bea, "Plain"), [(1, "60"), (2, "40")]).status() == 201
    first_batch = start_batch(flo, 1, 100)
    expect shut_out(admin(), 2).body == `{"ended":[2,4,5]}`
    expect not [ann, sam, bea].any(client => is_let_in(client))
    expect listed_tokens() == "no issuer, none, by 1, none, none"
    second_batch = start_batch(flo, 1, 200)
    expect first_batch.status() == 201 and second_batch.status() == 201
    expect shut_out(admin(), 2).body == `{"ended":[]}`

    // Bea's token still comes from Ann once Sam's no longer does.
    ann = issue(admin(), 2, "ann")
    bea = issue(issue(ann, 4, "sam"), 5, "bea")
    sam = issue(admin(), 4, "sam")
    expect is_let_in(bea)
    expect shut_out(admin(), 2).body == `{"ended":[2,5]}`
    expect is_let_in(sam)

    // A caller can end their own token.
    ann = issue(sam, 2, "ann")
    last_reply = shut_out(ann, 4)
    expect last_reply.status() == 200 and last_reply.body == `{"ended":[2,4]}`
    expect not is_let_in(ann)

    refusal = shut_out(admin(), 1)
    expect refusal.status() == 409 and refusal.text_at("code") == "token_is_a_setting"
    expect shut_out(admin(), 99).status() == 404
    expect is_let_in(flo)

    expect shut_out(admin(), 3).body == `{"ended":[3]}`
    flo = issue(admin(), 3, "flo")
    expect ids_in(flo.get("/batches"), "id") == [2, 1]
    expect flo.get("/batches/1").body == as_opened(first_batch.body)
    expect flo.get("/batches/2").body == as_opened(second_batch.body)
  })
}

test "of two admins who shut each other out at once, just one is left" {
  with_server(() => {
    admins = [hire("ann", :admin), hire("sam", :admin)]
    statuses =
      simulate(only: [], () => tasks.map_index(2, i => shut_out(admins[i], 3 - i).status()))
    expect statuses.sorted() == [200, 401]
    for i, client in admins { expect is_let_in(client) == (statuses[i] == 200) }
  })
}

// ## Writes that race the end of their token

test "an admin who is shut out can't finish asking for a blender's token" {
  with_server(() => {
    (ada, bea) = (hire("ada", :admin), hire("bea", :blender))
    (late, replaced) = tasks.all(
      () => ada.with_slow_body(1s).post("/accounts/3/token", `{}`),
      () => after(200ms, () => admin().post("/accounts/2/token", "")),
    )

    expect replaced.status() == 201 and late.status() == 401
    expect bea.get("/blends").status() == 200
  })
}

// The write is held up by its own body, and then by each of the server's calls in turn.
fn Write.race(self, leaver: TestClient, end_token: fn()) -> Reply {
  @set_up(leaver)
  slow_leaver = leaver.with_slow_body(each(0s, 1s))
  (reply, rows_then) = simulate(
    only: [:slow],
    () => tasks.all(
      () => with_retry(() => slow_leaver.post(@path, @body)),
      () => after(200ms, () => {
        end_token()
        stored_rows()
      }),
    ),
  )

  expect stored_rows() == rows_then
  expect reply.status() == @status or reply.status() == 401
  reply
}

test "once an account has a new token, nothing more is saved under its last one" {
  set_time_limit(5m)
  write = each(Write.all)
  with_server(() => {
    (_, leaver) = (set_up_breakfast(), hire("lee", write.role))
    _ = write.race(leaver, () => {
      expect with_retry(() => admin().post("/accounts/3/token", "")).status() == 201
    })
  })
}

test "once an admin is shut out, nothing more is saved under a token that came from her" {
  set_time_limit(5m)
  write = each(Write.all)
  with_server(() => {
    _ = set_up_breakfast()
    (id, ann) = (add_account(admin(), "lee", write.role), hire("ann", :admin))
    leaver = issue(ann, id, "lee")
    reply = write.race(leaver, () => {
      expect with_retry(() => shut_out(admin(), 4)).status() == 200
    })

    expect not is_let_in(leaver)
    if write is :token | :own_token and reply.status() == 201 {
      expect not is_let_in(with_token("last minute", reply.text_at("token")))
    }
  })
}

// ## Tokens from older builds

test "a token that an older build issued to the first admin stops working" {
  with_old_database(:before_first_admin_rule, [], [old_token_update(1).as_sql()], () => {
    expect old_token(1).get("/blends").status() == 401
    expect admin().get("/blends").status() == 403
    expect refusal_of("update account set token_hash = 'x'").contains("has_no_stored_token")
  })
}

// A build that recorded no issuers left the admins 2 and 3, the blender 4 and the floor workers 5
// and 6, each with a token.
fn with_old_accounts(scene: fn()) {
  accounts: List<(Str, Role)> = [
    ("al", :admin),
    ("amy", :admin),
    ("bea", :blender),
    ("flo", :floor),
    ("fay", :floor),
  ]
  with_old_database(:before_token_origins, accounts, [], scene)
}

test "an old token keeps working, and comes from every admin but from nobody else" {
  with_old_accounts(() => {
    for id in 2..=6 { expect is_let_in(old_token(id)) }
    expect listed_tokens() == List.filled(6, "no issuer").join(", ")
    amy = issue(admin(), 3, "amy")
    expect shut_out(admin(), 6).body == `{"ended":[6]}`
    expect shut_out(admin(), 2).body == `{"ended":[2,4,5]}`
    expect is_let_in(amy)
  })
}

test "a token that an older build issues during a deploy comes from every admin" {
  with_server(() => {
    _ = [hire("ann", :admin), hire("sam", :admin), hire("bea", :blender), hire("flo", :floor)]
    write_directly(old_token_update(3))
    _ = issue(old_token(3), 4, "bea")
    expect listed_tokens() == "no issuer, by 1, no issuer, by 3, by 1"
    expect shut_out(admin(), 2).body == `{"ended":[2,3,4]}`
  })
}

// ## Tokens against a plain model
// The model is written from README.md and NOTES.md. Each token carries everyone that it comes from.

// Accounts 7 and 8 are added to those of `with_old_accounts`.
const model_admins = [1, 2, 3, 7, 8]

data ModelToken {
  account: Int,
  client: TestClient,
  issued_by: Int? = none,
  comes_from: List<Int>,
  works: Bool = true,
}

data ModelShutOut { by: Int, leaver: Int, body: Text }
type Target = Int where 2 <= it <= 8

// A few tokens are issued, and then an account is shut out. Each turn picks an admin to do it, from
// those who are let in by then.
data Spell { issued: [(Turn, Target); 5], shut_out: (Turn, Target) }

fn admin_for(turn: Turn, tokens: [ModelToken]) -> ModelToken {
  admins = tokens.filter(token => token.works and model_admins.has(token.account))
  admins[admins.size - 1 - turn % admins.size]
}

test "shutting an account out ends its token and those that come from it, and no other" (
  spells: [Spell; 8],
) {
  set_time_limit(5m)
  with_old_accounts(() => {
    for name in ["ann", "sam"] { _ = add_account(admin(), name, :admin) }
    var tokens: List<ModelToken> = [ModelToken { account: 1, client: admin(), comes_from: [] }]
    for account in 2..=6 {
      tokens.push(ModelToken {
        account,
        client: old_token(account),
        comes_from: copy model_admins[..],
      })
    }

    var done = List<ModelShutOut>()
    for spell in spells {
      for (turn, account) in spell.issued {
        by = admin_for(turn, tokens)
        for edit token in tokens {
          if token.account == account { token.works = false }
        }

        client = issue(by.client, account, "token {tokens.size}")
        tokens.push(ModelToken {
          account,
          client,
          issued_by: by.account,
          comes_from: by.comes_from + [by.account],
        })
      }

      expect_repeats(done, tokens)
      expect_tokens(tokens)
      (turn, leaver) = spell.shut_out
      by = admin_for(turn, tokens)
      reply = shut_out(with_key(by.client, "key {done.size}"), leaver)
      done.push(ModelShutOut { by: by.account, leaver, body: reply.body })
      var ended = List<Int>()
      for edit token in tokens {
        if token.works and (token.account == leaver or token.comes_from.has(leaver)) {
          token.works = false
          ended.push(token.account)
        }
      }

      expect_tokens(tokens)
      expect reply.status() == 200 and reply.json_at("ended") == json.encode(ended.sorted())
    }
  })
}

// Each admin who has a token, even a newer one, sends their earlier shut-outs again.
fn expect_repeats(done: [ModelShutOut], tokens: [ModelToken]) {
  working = tokens.filter(token => token.works)
  for at, first in done {
    by = working.first_where(token => token.account == first.by) else continue
    reply = shut_out(with_key(by.client, "key {at}"), first.leaver)
    if working.any(token => token.account == first.leaver or token.comes_from.has(first.leaver)) {
      expect is_stale(reply)
    } else {
      expect reply.status() == 200 and reply.body == first.body
    }
  }
}

fn expect_tokens(tokens: [ModelToken]) {
  for token in tokens { expect is_let_in(token.client) == token.works }
  expect listed_tokens()
    == List
      .filled_by(8, at => {
        token = tokens.first_where(each => each.works and each.account == at + 1) else return "none"
        if token.issued_by is some(id) { "by {id}" } else { "no issuer" }
      })
      .join(", ")
}
