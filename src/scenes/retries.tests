// Repeating a write with its idempotency key. The models in tokens.tests and stock_model.tests also
// repeat each shut-out, hold and release in their histories.
import tasks
import server/scenarios
import server/test_db
import ./helpers {
  add_account, add_ingredient, add_lot, admin, after, bins, cancel, hire, hold, ids_in, is_held,
  is_let_in, is_short, is_stale, issue, move_to, remaining, set_up_breakfast, set_up_plain_assam,
  set_up_strong_assam, shut_out, start_batch, stored_rows, with_key, with_retry, with_server,
  with_token, write_off,
}

with scenarios

// ## A repeat gets the first reply

// This runs many times, and loses a different reply inside `simulate` each time.
test "a retry doesn't start a second batch, even if a reply is lost" {
  with_server(() => {
    (_, flo) = (set_up_breakfast(), with_key(hire("flo", :floor), "k"))
    _ = simulate(only: [:lost_reply], () => start_batch(flo, 1, 100))
    expect start_batch(flo, 1, 100).int_at("steps.size") == 3
    expect flo.get("/batches").int_at("items.size") == 1
  })
}

test "a retry draws nothing more, even if a reply is lost" {
  with_server(() => {
    (bea, flo) = (set_up_breakfast(), with_key(hire("flo", :floor), "k"))
    expect add_lot(bea, 2, "A", 49).status() == 201
    _ = simulate(only: [:lost_reply], () => start_batch(flo, 1, 100))
    expect start_batch(flo, 1, 100).int_at("id") == flo.get("/batches").int_at("items.0.id")
    expect remaining(bea) == [0]
  })
}

test "a retry of a move doesn't undo a later one" {
  with_server(() => {
    bea = set_up_breakfast()
    keyed = with_key(bea, "k")
    first = move_to(keyed, 2, "D-7")
    expect move_to(bea, 2, "E-5").status() == 200
    expect move_to(keyed, 2, "D-7").body == first.body and bins(bea) == ["C-3", "E-5", "B-2"]
  })
}

test "a retry of a shut-out is told who lost a token, even if the first reply was lost" {
  with_server(() => {
    ann = hire("ann", :admin)
    _ = issue(ann, add_account(ann, "bea", :blender), "bea")
    owner = with_key(admin(), "k")
    _ = simulate(only: [:lost_reply], () => shut_out(owner, 2))
    expect shut_out(owner, 2).body == `{"ended":[2,3]}`
  })
}

// ## Unless what it asked for no longer stands

test "a repeated hold or release gets 200 only while it stands" {
  with_server(() => {
    (bea, _) = set_up_strong_assam()
    first = hold(with_key(bea, "hold-1"), 1, true)
    again = hold(with_key(bea, "hold-1"), 1, true)
    expect first.status() == 200 and first.json_at("held") == "true"
    expect again.status() == 200 and again.body == first.body

    expect hold(with_key(bea, "release-1"), 1, false).status() == 200
    expect is_stale(hold(with_key(bea, "hold-1"), 1, true)) and not is_held(bea, 1)
    expect hold(with_key(bea, "hold-2"), 1, true).status() == 200
    expect is_stale(hold(with_key(bea, "release-1"), 1, false)) and is_held(bea, 1)
    expect hold(with_key(bea, "release-2"), 1, false).status() == 200 and not is_held(bea, 1)
  })
}

// This runs many times, and holds up a different one of the server's calls each time.
test "a repeated hold that races a release never holds the lot again" {
  set_time_limit(5m)
  with_server(() => {
    ((bea, _), ben) = (set_up_strong_assam(), hire("ben", :blender))
    first = hold(with_key(bea, "k"), 1, true)
    (released, (was_held, again)) = simulate(
      only: [:slow],
      () => tasks.all(
        () => with_retry(() => hold(ben, 1, false)),
        () => after(100ms, () => {
          was_held = test_db.rows("select id from lot where held").size == 1
          var reply = hold(with_key(bea, "k"), 1, true)

          // A repeat that's rolled back can't say that nothing was done, so on any route it may get
          // this in place of 503.
          while reply.status() == 503 or reply.contains("it may have been done") {
            reply = hold(with_key(bea, "k"), 1, true)
          }

          (was_held, reply)
        }),
      ),
    )

    expect is_stale(again) or (was_held and again.body == first.body)
    expect released.status() == 200 and not is_held(bea, 1)
  })
}

test "a repeated shut-out gets 200 only while it stands" {
  with_server(() => {
    _ = set_up_strong_assam()
    for _ in 0..2 {
      reply = shut_out(with_key(admin(), "out-1"), 3)
      expect reply.status() == 200 and reply.body == `{"ended":[3]}`
    }

    flo = issue(admin(), 3, "flo")
    expect is_stale(shut_out(with_key(admin(), "out-1"), 3)) and is_let_in(flo)
    reply = shut_out(with_key(admin(), "out-2"), 3)
    expect reply.status() == 200 and reply.body == `{"ended":[3]}` and not is_let_in(flo)
  })
}

// ## Whose key it is

test "a key still belongs to one request, on any route" {
  with_server(() => {
    (bea, _) = set_up_strong_assam()
    (holder, writer, owner) = (with_key(bea, "a"), with_key(bea, "b"), with_key(admin(), "a"))
    expect hold(holder, 1, true).status() == 200 and write_off(writer, 1, 1).status() == 200
    expect shut_out(owner, 3).status() == 200
    rows = stored_rows()
    for reply in [
      hold(holder, 1, false),
      hold(holder, 2, true),
      write_off(holder, 1, 1),
      hold(writer, 1, false),
      shut_out(owner, 2),
    ] {
      expect reply.status() == 409 and reply.text_at("code") == "key_reused"
    }

    expect stored_rows() == rows
  })
}

// A write's reply is stored, so that it can be sent again.
test "someone else's idempotency key doesn't fetch their reply" {
  with_server(() => {
    bea = with_key(set_up_breakfast(), "k")
    flo = with_key(hire("flo", :floor), "k")
    fay = with_key(hire("fay", :floor), "k")
    expect add_ingredient(bea, "Sencha", "Uji", "D-4").status() == 201
    expect add_ingredient(flo, "Sencha", "Uji", "D-4").status() == 403
    expect start_batch(flo, 1, 100).int_at("id") == 1
    expect start_batch(fay, 1, 100).int_at("id") == 2
  })
}

// ## Keys from start to end

test "a repeat gets its reply as it was, but a refusal or a token isn't kept for one" {
  with_server(() => {
    (bea, flo) = set_up_plain_assam()

    // The batch has been canceled since its first reply.
    started = start_batch(with_key(flo, "b"), 1, 100)
    expect flo.post("/batches/1/cancel", "").status() == 400 and cancel(flo, 1).status() == 200
    started_again = start_batch(with_key(flo, "b"), 1, 100)
    expect started_again.status() == 201 and started_again.body == started.body
    expect started.json_at("canceled") == "false"
    expect flo.get("/batches/1").json_at("canceled") == "true" and remaining(bea) == [600]

    // The hold stands again, though the lot has lost 10 g and been released in between.
    held = hold(with_key(bea, "h"), 1, true)
    for _ in 0..2 {
      reply = write_off(with_key(bea, "w"), 1, 10)
      expect reply.status() == 200 and reply.int_at("remaining_grams") == 590
    }

    expect hold(bea, 1, false).status() == 200 and hold(bea, 1, true).status() == 200
    held_again = hold(with_key(bea, "h"), 1, true)
    expect held_again.status() == 200 and held_again.body == held.body
    expect held.json_at("held") == "true" and held.int_at("remaining_grams") == 600
    expect remaining(bea) == [590]
    expect bea.get("/ingredients/1/lots").int_at("items.0.written_off_grams") == 10

    // A refusal doesn't use up its key.
    expect is_short(start_batch(with_key(flo, "c"), 1, 100), "G-1")
    expect hold(bea, 1, false).status() == 200
    second = start_batch(with_key(flo, "c"), 1, 100)
    expect second.status() == 201 and second.int_at("id") == 2 and remaining(bea) == [570]

    // A repeated request for a token gets a new one, which ends the first.
    issued = List.filled_by(2, _ => with_key(admin(), "t").post("/accounts/3/token", `{}`))
    expect issued.all(reply => reply.status() == 201)
    tokens = issued.map(reply => reply.text_at("token"))
    expect tokens[0] != tokens[1]
    expect with_token("first", tokens[0]).get("/batches").status() == 401
    expect ids_in(with_token("second", tokens[1]).get("/batches"), "id") == [2, 1]
  })
}
