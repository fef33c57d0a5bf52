// A kind of route for a write that asks for something to stay so, such as that a lot is held. Its
// 200 has to mean that this is in force, which a reply that was kept for retries can't promise.
import error
import serving
import type_parts
import server/db { Tx }
import server/http { Input }
import server/marks
import server/repeats
import server/row_ids
import server/verbs { Caller }
import ./access { Bearer }

// This is `router.change`, except that a repeat only gets the first reply while `stands` is true.
pub fn change<W: Caller<Bearer>, A: record of Input, R: row_ids.Searchable + verbs.Outcome of db.Recorded>(
  edit router: http.Router<Bearer>,
  route: Route<W, A>,
  handler: pure fn(W, edit Tx, ..A) -> R fails error.Error allowing marks.InTx,
  stands: readonly fn(W, edit Tx, ..A) -> Bool fails error.Error allowing serving.Reads,
) {
  from handler, stands

  router.writes(
    route.planned,
    call => {
      response = verbs.change_once<http.Router<Bearer>, W, A, R, error.Error>(
        call,
        repeats.key_sent(call),
        :optional,
        (caller, tx) => handler(caller, edit tx, ..call.inputs<A>()),
      )
      if not response.is_repeat { return response }

      // Admitting the caller again waits for a turn, so no write is under way while this looks.
      // It fails inside the transaction, since a refusal after a commit is marked as partly done.
      db.transaction(tx => {
        if not stands(admit<W>(call, edit tx), edit tx, ..call.inputs<A>()) {
          fail error.conflict("that no longer stands, so use a new key", code: "stale_key")
        }
      })

      response
    },

    // As on the other routes, the wrong caller gets 403 even if the body is too large.
    before_body: call => db.snapshot(tx => { _ = admit<W>(call, edit tx) }),
  )
}

fn admit<W: Caller<Bearer>>(call: http.Call<W.By>, edit tx: Tx) -> W {
  db.ForAdmit.within<W.Tx, W>(
    edit tx,
    same => W.admit(call.verified(), call.inputs<W.Given>(), edit same),
  )
}

// A method and a path, which are checked against the handler as the library's are.
pub type Route<W: Caller<Bearer>, A> { planned: read http.Planned<http.Writes, W.By> }

pub Route<W: Caller<Bearer>, A: record of Input> is FromLiteral<()> {
  fn plan(pieces: [Str], _known: [type_parts.Nothing?]) -> http.Planned<http.Writes, W.By>
      fails type_parts.Refused {
    http.plan<http.Writes, Bearer, W.By>(
      pieces[0],
      W.checks,
      http.taken_by<A>,
      http.taken_by<W.Given>,
      W.role,
    )
  }

  fn fill(plan: http.Planned<http.Writes, W.By>, .._holes: ()) -> Route<W, A> {
    Route { planned: plan }
  }
}
