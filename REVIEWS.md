# Reviews

## 2027-01-06, at c907a5e
**No bug found.**

### What was tried
All of it ran on two copies of the built server, sharing one Postgres database.
- **Input:** odd Unicode, NUL, repeated and misspelled fields, percentages and sizes at and past their limits, and bad ids and cursors. Every route was called by a stranger and by the wrong roles.
- **Weights:** 2,000 batch requests on 500 random versions, with ties and the tightest claims. Each reply and each ingredient's trace matched a separate model.
- **Races and restarts:** 6,000 batches, cancels, lots, holds, write-offs and moves, 48 at a time, while the servers were killed six times and callers retried with their keys. No batch, lot or write-off was lost or doubled, no step changed, and every lot added up. A stalled upload held up no other write.
- **Tokens:** shutting out a chain of admins, and oneself.
- **Upgrade:** a swap of bins, a retry and a cancel, on a database written by the build before moves.
- **Size:** with 48,000 batches, a page of a trace took under 0.1 s. A batch of 500 ingredients took 0.1 s with one lot each, and 6 s when it drew on 40,000 lots.

### For the owner to decide
Each of these follows README.md and NOTES.md, but could hurt someone. The worst is first.
1. **A move can spoil a batch that's being weighed** (the open question in NOTES.md). Start 100 g of a blend that has, and claims, 80% Assam. Its steps are 20 g from G-1 and 80 g from G-3. Swap the two bins. Every move gets 200, and the batch shows the same steps with no warning. Following them gives 20% Assam, while the trace says 80 g. Should the floor be warned, or mark a batch as done?
2. **Canceling a batch that was really made misleads later recalls.** A batch empties lot A, of 800 g, and lot B arrives. Its starter cancels it, which is allowed at any age and can't be undone. The next batch is recorded as 800 g of A, though only B is in the bin, so B's trace is empty. A write-off corrects the stock, but not a batch that has drawn on it. Should an old batch need a blender to cancel it?
3. **Holding a lot doesn't reach a batch that has started.** Start a batch, and hold the lot that it drew on. The floor's copy of the batch is unchanged, so recalled tea is weighed unless a blender reads the trace and tells them. Should the batch show it?
4. **One floor worker can tie up all the stock, and nobody else can release it.** After one starts a batch that takes all of an ingredient, a colleague's 10 g batch gets `out_of_stock`. Canceling it gets 404 for the colleague, and 403 for a blender or an admin. If the worker has left, an admin has to issue a token for their account and cancel with that. Should a blender be able to cancel?
5. **A lot entered for the wrong ingredient makes it stocked for good.** Add 5 g to an ingredient that had no lots, and write them off. Its blends get `out_of_stock` until someone records a real lot. Should there be a way to take back a lot that nothing has drawn on?
6. **Matching regions by case can let a false claim through,** though rarely. Case folding makes `ß` into `ss`, so an ingredient from `Aßling` meets a claim of 100% `Assling`, which is another place.

Also seen: `POST /accounts/:id/shut-out` and `/token` ignore their bodies, so `{"dry_run": true}` really shuts the account out. A batch's cancel refuses a body like that.
