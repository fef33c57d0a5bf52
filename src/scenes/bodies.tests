// Which bodies a write accepts, whatever it's for.
import server/scenarios
import ./helpers {
  Write, admin, hire, ids_in, is_let_in, set_up_breakfast, set_up_plain_assam, set_up_strong_assam,
  start_batch, stored_rows, with_server,
}

with scenarios

test "no write goes ahead with a body that it doesn't wholly understand" {
  write = each(Write.all)
  with_server(() => {
    (_, caller) = (set_up_breakfast(), hire("lee", write.role))
    write.set_up(caller)
    rows = stored_rows()
    with_extra = (`{"dry_run":true,` + write.body[1..]).replace(",}", "}")
    for body in [with_extra, "[{write.body}]", write.body + write.body, "nonsense", "null"] {
      expect caller.post(write.path, body).status() == 400 and stored_rows() == rows
    }

    expect caller.post(write.path, write.body).status() == write.status
  })
}

test "a shut-out and a request for a token take an empty object or no body, and nothing else" {
  with_server(() => {
    (bea, _) = set_up_strong_assam()
    for body in [`{"dry_run": true}`, "nonsense", "null", "[]", `""`, " ", `{}{}`] {
      for action in ["shut-out", "token"] {
        expect admin().post("/accounts/2/{action}", body).status() == 400 and is_let_in(bea)
      }
    }

    for body in ["", `{}`, " \{ }\n"] {
      expect admin().post("/accounts/3/token", body).status() == 201
      expect admin().post("/accounts/3/shut-out", body).body == `{"ended":[3]}`
    }
  })
}

test "a cancel needs its empty object, and can't leave the body out" {
  with_server(() => {
    (_, flo) = set_up_plain_assam()
    expect start_batch(flo, 1, 100).status() == 201
    expect flo.post("/batches/1/cancel", "").status() == 400
    expect flo.post("/batches/1/cancel", `{}`).status() == 200
  })
}

test "a body has up to 64 KiB" {
  with_server(() => {
    (bea, _) = set_up_plain_assam()
    expect bea.post("/blends", `{"name":"Big"}`.pad_end(65_536)).status() == 201
    expect bea.post("/blends", `{"name":"Big"}`.pad_end(65_537)).status() == 413
    expect ids_in(bea.get("/blends"), "id") == [1, 2]
  })
}
