# Blend Recipe Vault

An HTTP service on Postgres that keeps versioned secret tea blend recipes, and gives floor staff only the weighing steps for their batch.

## Running it
Build it with `stet build`, which writes tmp/main. It needs Postgres 14 or later, and creates its own tables.

    export ADMIN_TOKEN=$(openssl rand -hex 16)
    DATABASE_URL=postgres://user:password@localhost/vault tmp/main

Or, to try it on a development database, run `sh kit/bin/with-database tmp/main`. It listens on 127.0.0.1:8080, unless HOST and PORT say otherwise. In a shell with the same ADMIN_TOKEN:

```sh
api() { curl -s "127.0.0.1:8080$2" -H "Authorization: Bearer $1" ${3:+--json "$3"}; echo; }
token() { api "$ADMIN_TOKEN" "/accounts/$1/token" '{}' | cut -d '"' -f 4; }

api "$ADMIN_TOKEN" /accounts '{"name": "Bea", "role": "blender"}'  # {"id":2}
api "$ADMIN_TOKEN" /accounts '{"name": "Flo", "role": "floor"}'    # {"id":3}
BEA=$(token 2) FLO=$(token 3)

api "$BEA" /ingredients '{"name": "Halmari Gold", "region": "Assam", "bin": "C-3"}'
api "$BEA" /ingredients '{"name": "Uva Highlands", "region": "Ceylon", "bin": "A-1"}'
api "$BEA" /blends '{"name": "Breakfast"}'
api "$BEA" /blends/1/versions '{
  "lines": [{"ingredient_id": 1, "percent": 50.4}, {"ingredient_id": 2, "percent": 49.6}],
  "origin_claim": {"region": "Assam", "min_percent": 50.4}}'

api "$FLO" /batches '{"blend_id": 1, "grams": 100}'  # 49 g from A-1, and 51 g from C-3
api "$BEA" /ingredients/1/batches                    # 51 g in all, in one batch
```

## Routes
| Role | Route | What it does |
|-|-|-|
| admin | `POST /accounts` | Adds an `admin`, a `blender` or a `floor` account |
| admin | `POST /accounts/:id/token` | Issues a token, and ends the account's last one |
| blender | `POST`, `GET /ingredients` | Adds or lists ingredients |
| blender | `GET /ingredients/:id/batches` | Lists the batches that used it, with the grams in each and in all |
| blender | `POST`, `GET /blends` | Adds or lists blends |
| blender | `POST`, `GET /blends/:id/versions` | Adds or lists versions. `origin_claim` is optional |
| blender | `GET /blends/:id/versions/:number` | Shows a recipe |
| floor | `POST /batches` | Starts a batch of the blend's newest version, and returns its steps |
| floor | `GET /batches`, `GET /batches/:id` | Lists the caller's own batches, or shows one's steps again |
| anyone | `GET /healthz` | Says that the server is up |

A list has `items`, and a `next` to pass as `?after=` if there are more. To retry a write safely, send an `idempotency-key` header. Malformed input gets 400. A refused version or batch gets 422, with the `code` `wrong_total`, `claim_not_met`, `repeated_ingredient`, `unknown_ingredient`, `too_many_lines` or `too_small`. NOTES.md has the limits.

Each weight starts as its exact share, rounded down. Leftover grams go to the largest remainders, but to the claimed region's first if it needs them. So rounding never breaks a claim, and a batch is only refused if that leaves an ingredient with 0 g.

## How sure it is
**Proved,** for the functions that check and weigh a recipe (src/recipe.stet, src/weighing.stet, src/leftovers.stet and src/batches.stet):
- A recipe is accepted exactly when it totals 100%, meets its origin claim, repeats no ingredient and has at most 500.
- A batch's weights add up to its size and honor the claim. Every ingredient gets at least a gram, and is less than a gram from its exact share.
- Leftover grams go exactly as described above, and a tie to the ingredient with the smaller id. A batch is refused exactly when that leaves an ingredient with 0 g, so never if each exact share is a gram or more.
- Weighing always ends without a panic.
- Starting a batch weighs the recipe that it loaded, at the size that was asked for. It only succeeds once it has given exactly those weights to the database.

**Proved,** about what floor staff learn (src/secrecy.stet, and the claims in src/batches.stet, src/access.stet and src/main.stet):
- Starting a batch takes nothing from a recipe but its version's number and each ingredient's grams. Two recipes that weigh alike are saved and answered from the same values, whatever their percentages, regions and claims. If a batch is too small for both, they get the same refusal.
- No other route calls the function that loads a recipe for floor staff.
- Only a caller whose role is `blender` is admitted as a blender.

**Checked by the database at every commit:** a version totals 100% and meets its claim, and a batch adds up, meets that claim and has just that version's ingredients, each less than a gram from its exact share. No version, batch or ingredient can be updated or deleted, and a bin's code has the form that NOTES.md gives. The server tests that form again each time that it reads a step.

**Only tested:** that the routes load, save and show the right rows, and match regions by name; sign-in and roles; that floor staff see no name, percentage or other person's batch, even in an error; tracing an ingredient; and retries and simultaneous writes.
