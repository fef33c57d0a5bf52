# Reviews

## 2027-01-06, at c907a5e
**No bug found.**

### What was tried
All of it ran on two copies of the built server, sharing one Postgres database.
- **Input:** odd Unicode, NUL, repeated and misspelled fields, percentages and sizes at and past their limits, and bad ids and cursors. Every route was called by a stranger and by the wrong roles.
- **Weights:** 2,000 batch requests on 500 random versions, with ties and the tightest claims. Each reply and each ingredient's trace matched a separate model.
- **Races and restarts:** 6,000 batches, cancels, lots, holds, write-offs and moves, 48 at a time, while the servers were killed six times and callers retried with their keys. No batch, lot or write-off was lost or doubled, no step changed, and every lot added up. A stalled upload held up no other write.
- **Tokens:** shutting out a chain of admins, and oneself.
- **Upgrade:** a swap of bins, a retry and a cancel, on a database written by the build before moves.
- **Size:** with 48,000 batches, a page of a trace took under 0.1 s. A batch of 500 ingredients took 0.1 s with one lot each, and 6 s when it drew on 40,000 lots.

### For the owner to decide
Each of these follows README.md and NOTES.md, but could hurt someone. The worst is first.
1. **A move can spoil a batch that's being weighed** (the open question in NOTES.md). Start 100 g of a blend that has, and claims, 80% Assam. Its steps are 20 g from G-1 and 80 g from G-3. Swap the two bins. Every move gets 200, and the batch shows the same steps with no warning. Following them gives 20% Assam, while the trace says 80 g. Should the floor be warned, or mark a batch as done?
2. **Canceling a batch that was really made misleads later recalls.** A batch empties lot A, of 800 g, and lot B arrives. Its starter cancels it, which is allowed at any age and can't be undone. The next batch is recorded as 800 g of A, though only B is in the bin, so B's trace is empty. A write-off corrects the stock, but not a batch that has drawn on it. Should an old batch need a blender to cancel it?
3. **Holding a lot doesn't reach a batch that has started.** Start a batch, and hold the lot that it drew on. The floor's copy of the batch is unchanged, so recalled tea is weighed unless a blender reads the trace and tells them. Should the batch show it?
4. **One floor worker can tie up all the stock, and nobody else can release it.** After one starts a batch that takes all of an ingredient, a colleague's 10 g batch gets `out_of_stock`. Canceling it gets 404 for the colleague, and 403 for a blender or an admin. If the worker has left, an admin has to issue a token for their account and cancel with that. Should a blender be able to cancel?
5. **A lot entered for the wrong ingredient makes it stocked for good.** Add 5 g to an ingredient that had no lots, and write them off. Its blends get `out_of_stock` until someone records a real lot. Should there be a way to take back a lot that nothing has drawn on?
6. **Matching regions by case can let a false claim through,** though rarely. Case folding makes `ß` into `ss`, so an ingredient from `Aßling` meets a claim of 100% `Assling`, which is another place.

Also seen: `POST /accounts/:id/shut-out` and `/token` ignore their bodies, so `{"dry_run": true}` really shuts the account out. A batch's cancel refuses a body like that.

## 2027-01-06, at baabe2c
**No bug found.** This review looked where the one above didn't, whose questions still stand.

### What was tried
All of it ran on the built server, with Postgres 15.
- **A failing database:** 1,500 batches and write-offs, retried with their keys, and 500 batches with no key, while connections were cut 2,600 times, some just after a commit. None was lost or doubled, and the lot added up. Each batch with no key that was saved despite an error was told that it may have been.
- **Idempotency keys:** odd and long keys, 12 copies of a request at once on eight routes, and a key that's used again with another body or route, after a refusal, or with a new token.
- **Other ways to a secret:** other methods, method overrides, odd paths, cookies, reply headers and the server's log. The log had no name, percentage, bin, lot's code or token.
- **Paging:** every list, with a `limit` of 1, 2 and 3.
- **Changing ADMIN_TOKEN:** README.md's steps, on two copies, while admins kept adding admins and issuing tokens. All 6,201 tokens ended.
- **Upgrade and restore:** an upgrade straight from ad20c0f while that build was still serving, and then a dump and a restore. Steps, lots, traces and the database's rules came through.
- **Load:** with 300 callers starting batches, shutting them out took under 0.1 s, and nothing more was saved.
- **Writes on a long history:** with 2,000 versions and 560,000 weights, adding an ingredient, a lot or a version, a move, a hold and a cancel each took about 0.01 s or less. A batch of 500 ingredients took under a second with 500,000 open lots (added by SQL), or with stale statistics in Postgres.

### For the owner to decide
None of these is plainly wrong, but each could hurt someone. The worst is first.
1. **Restoring a backup lets shut-out people back in, and releases recalled lots.** Take a dump, start batch 8, shut out an admin, hold a lot, and restore. A blender's token that she issued reads a whole recipe again. The next batch draws on the recalled lot, and is also numbered 8. README.md says nothing of backups. Should a restore end every token, and should README.md say what to redo?
2. **An idempotency key lasts only a day,** which neither README.md nor NOTES.md says. That's the server library's rule. With the stored keys aged by 25 hours, retrying a batch started a second one, and retrying a 10 g write-off took another 10 g, which can't be undone. Could a device retry after a weekend?
3. **A hold or a shut-out that reuses a key gets 200, and does nothing,** as NOTES.md's rule on retries implies. Hold a lot with the key `hold-1`, release it, and hold it again with that key. The reply says `held` is true, but the next batch draws on it. Likewise, a repeated shut-out leaves a newer token working. Only the header `x-already-done` shows it. Should README.md say to use a new key for each action?
4. **A mistyped lot code can never be corrected,** even in the database. Enter `UVA-27A` as `UVA-72A`, and start a batch. A recall that looks for `UVA-27A` finds no lot, and entering the lot again wouldn't move that batch's draws. Should a blender be able to correct a code?
5. **One frozen copy of the server holds up writes on the others.** With a copy paused while it had 16 batches under way, a shut-out sent to the healthy copy got 503 after 30 s, and so did a hold. It clears by itself, and took 9 s with four batches under way. Reads went on, and the lot added up. Is that wait acceptable during a recall?

Also seen: `/healthz` gets 200 while the database is down. Unknown query names are ignored, so `GET /ingredients/2/lots?code=X` lists lots with any code. And the database lets plain SQL add a draw to an old batch, though no route does that.
