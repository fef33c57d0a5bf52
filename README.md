# Blend Recipe Vault

The vault keeps a tea company's blend recipes secret, and still lets its factory floor make them. A worker is told which bins to weigh from and how many grams, but never an ingredient's name or a percentage. The vault also records where each delivery of tea went, so that one can be recalled. It's an HTTP service that keeps its data in Postgres.

Every caller signs in with a token, and has just one of three roles:
- An **admin** adds accounts, and issues and ends their tokens. An admin can't read a recipe, though they can issue a blender's token.
- A **blender** writes the recipes and looks after the stock, but can't start a batch.
- **Floor staff** start batches and weigh them out. They know a blend only by its number.

The rest of this page uses these words:
- An **ingredient** is a tea from one region. It's kept in a **bin**, which holds nothing else and has a code such as `C-3`.
- A **blend** is a named product, and a **version** is one numbered recipe for it, which gives each ingredient's percentage. A version never changes, so a blender changes a recipe by adding the next one.
- An **origin claim** is a version's promise that at least some share of it comes from one region, such as 50% from Assam.
- A **batch** is one run of a blend, of a given size. Each of its **steps** names a bin and the whole grams to weigh from it.
- A **lot** is one delivery of an ingredient. A batch **draws** its grams from lots.
- A **trace** lists the batches that used an ingredient or a lot, and how much each of them took.

## Making a first batch
You need `stet`, Postgres 14 or later, `openssl`, and `curl` 7.82 or later. Run this in the project's folder. It builds the server, and starts it in the background on a new development database.

```sh
stet build
export ADMIN_TOKEN=$(openssl rand -hex 16)
DATABASE_URL= DATA=$(mktemp -d) sh kit/bin/with-database tmp/main > vault.log 2>&1 &
SERVER=$!
curl -s --retry 30 --retry-delay 1 --retry-connrefused -w '\n' 127.0.0.1:8080/healthz  # ok
```

Go on in the same shell. The admin adds Bea and Flo, Bea writes a recipe, and Flo gets the steps for 100 g of it.

```sh
# api TOKEN PATH sends a GET, and api TOKEN PATH BODY sends a POST.
api() { curl -s "127.0.0.1:8080$2" -H "Authorization: Bearer $1" ${3:+--json} ${3:+"$3"}; echo; }
token() { api "$ADMIN_TOKEN" "/accounts/$1/token" '{}' | cut -d '"' -f 4; }

api "$ADMIN_TOKEN" /accounts '{"name": "Bea", "role": "blender"}'  # {"id":2}
api "$ADMIN_TOKEN" /accounts '{"name": "Flo", "role": "floor"}'    # {"id":3}
BEA=$(token 2) FLO=$(token 3)

api "$BEA" /ingredients '{"name": "Halmari Gold", "region": "Assam", "bin": "C-3"}'
api "$BEA" /ingredients '{"name": "Uva Highlands", "region": "Ceylon", "bin": "A-1"}'
api "$BEA" /blends '{"name": "Breakfast"}'
api "$BEA" /blends/1/versions '{
  "lines": [{"ingredient_id": 1, "percent": 50.4}, {"ingredient_id": 2, "percent": 49.6}],
  "origin_claim": {"region": "Assam", "min_percent": 50.4}}'

api "$FLO" /batches '{"blend_id": 1, "grams": 100}'  # 49 g from A-1, and 51 g from C-3
api "$BEA" /ingredients/1/batches                    # its trace: 51 g in all, in one batch
```

Flo is told to weigh 51 g of the Assam, because 50 g would break the claim. Each weight starts as its exact share, rounded down. Leftover grams go to the largest remainders, but to the claimed region's first if it needs them, and a tie goes to the ingredient that was added first. So rounding never breaks a claim. If it leaves an ingredient with 0 g, the batch is refused as too small.

The examples of a recall and a move go on from here. When you've finished, stop the server with `kill $SERVER`.

## Running it on your own database
Set DATABASE_URL to an address such as `postgres://user:password@localhost/vault`, set ADMIN_TOKEN, and run tmp/main. It creates its own tables, and listens on 127.0.0.1:8080 unless HOST and PORT say otherwise. Several copies can share one database.

ADMIN_TOKEN is the token of the first admin, who has account 1. The server won't start unless it has at least 16 bytes.

## Routes
| Role | Route | What it does |
|-|-|-|
| admin | `POST /accounts` | Adds an `admin`, a `blender` or a `floor` account |
| admin | `GET /accounts` | Lists each account's `id`, `name`, `role` and `has_token`, and `token_issued_by` if it has a token whose issuer is known |
| admin | `POST /accounts/:id/token` | Issues a token, and ends the account's last one. The body is `{}`, or is left out. Account 1 gets 409, since its token is ADMIN_TOKEN |
| admin | `POST /accounts/:id/shut-out` | Ends the account's token and every token that comes from it, and lists their accounts in `ended`. The body is `{}`, or is left out. Account 1 gets 409 |
| blender | `POST`, `GET /ingredients` | Adds or lists ingredients |
| blender | `POST /ingredients/:id/move` | Moves it to another `bin`, for batches that start from then on. A bin that holds another ingredient gets 409 `bin_taken` |
| blender | `GET /ingredients/:id/batches` | Lists the batches that used it, with the grams in each and in all |
| blender | `POST`, `GET /ingredients/:id/lots` | Adds a lot, with its `code` and `grams`, or lists them |
| blender | `POST /lots/:id/hold` | Sets `held`. No batch draws on a lot while it's held |
| blender | `POST /lots/:id/write-off` | Takes `grams` out of a lot, for tea that's spilled or sent back |
| blender | `GET /lots/:id/batches` | Lists the batches that drew on it, with the grams in each and in all |
| blender | `GET /batches/:id/lots` | Lists what any batch drew from each lot |
| blender | `POST`, `GET /blends` | Adds or lists blends |
| blender | `POST`, `GET /blends/:id/versions` | Adds or lists versions. `origin_claim` is optional |
| blender | `GET /blends/:id/versions/:number` | Shows a recipe |
| floor | `POST /batches` | Starts a batch of the blend's newest version, draws its stock, and returns its steps |
| floor | `GET /batches`, `GET /batches/:id` | Lists the caller's own batches, or opens one, which shows its steps again with any `warnings` |
| floor | `POST /batches/:id/cancel` | Cancels one of the caller's own batches for good, and returns its grams to their lots. The body is `{}` |
| anyone | `GET /healthz` | Says that the server is up |

A list has `items`, and a `next` to pass as `?after=` if there are more. Malformed input gets 400. A refused version or batch gets 422, with the `code` `wrong_total`, `claim_not_met`, `repeated_ingredient`, `unknown_ingredient`, `too_many_lines` or `too_small`. A batch or a write-off that stock can't cover gets 409 `out_of_stock`. NOTES.md has the limits.

To retry a write safely, send an `idempotency-key` header. A repeat changes nothing, and gets the first reply as it was, even if a batch has been canceled, an ingredient moved or the server upgraded since. There are three exceptions:
- A request that was refused doesn't use up its key, so its repeat is tried afresh.
- A repeated request for a token gets a new token, which ends the first.
- A repeated hold, release or shut-out only gets the first reply if what it asked for stands now, whatever happened in between. That means that the lot's `held` is as asked, or that there's no token that the shut-out would end. Otherwise it gets 409 `stale_key`, and has to be sent with a new key.

**A key lasts a day, and a later retry is done again,** so it can start a second batch or repeat a write-off.

## Stock, and a recall
An ingredient has no limit until its first lot. From then on, a batch draws its weight from the lots that aren't held, oldest first. So if a bin already has tea in it, record that as the first lot. This goes on from the first example:

```sh
api "$BEA" /ingredients/1/lots '{"code": "HALMARI-27A", "grams": 600}'   # lot 1
api "$BEA" /ingredients/1/lots '{"code": "HALMARI-27B", "grams": 1000}'  # lot 2
api "$FLO" /batches '{"blend_id": 1, "grams": 1000}'  # batch 2 draws 504 g of lot 1
api "$FLO" /batches '{"blend_id": 1, "grams": 250}'   # batch 3 draws 96 g of lot 1, and 30 g of lot 2
api "$FLO" /batches/3/cancel '{}'                     # a mistake, so both lots get those back

# The supplier recalls HALMARI-27A. Find it, and hold it first, so that its trace can't grow.
api "$BEA" /ingredients/1/lots                        # it's lot 1, with 96 g remaining
api "$BEA" /lots/1/hold '{"held": true}'
api "$FLO" /batches/2                                 # it now warns that C-3 is held

# Find the batches to pull, and what else went into each.
api "$BEA" /lots/1/batches                            # batch 2, and the canceled batch 3: 504 g in all
api "$BEA" /batches/3/lots                            # 96 g of lot 1, and 30 g of lot 2

# Send the rest back. The floor carries on with the next lot.
api "$BEA" /lots/1/write-off '{"grams": 96}'          # 600 g = 0 remaining + 96 written off + 504 used
api "$FLO" /batches '{"blend_id": 1, "grams": 100}'   # batch 4 draws 51 g of lot 2
```

Both traces list a canceled batch and count it in `batch_count`, since it may have been made after all, but `total_grams` leaves it out. Codes needn't be unique, so hold every lot that has the recalled one. Batches from before an ingredient's first lot are only in the ingredient's trace.

## Moving an ingredient
The bin that an ingredient leaves is free at once, so two can swap by way of a spare one:

```sh
api "$BEA" /ingredients/2/move '{"bin": "D-7"}'  # from A-1
api "$BEA" /ingredients/1/move '{"bin": "A-1"}'  # from C-3
api "$BEA" /ingredients/2/move '{"bin": "C-3"}'
api "$FLO" /batches '{"blend_id": 1, "grams": 100}'  # 51 g from A-1, and 49 g from C-3
api "$FLO" /batches/1                                # still 49 g from A-1, and 51 g from C-3, with warnings
```

A batch keeps the steps that it started with, even if those bins now hold other teas. Opening it then warns of each such step.

**When upgrading,** stop every copy of a build from before there were moves before you make the first one. Such a build shows old batches with the new bins, so it won't start again once the database has been upgraded.

## Before weighing
**Floor staff should open a batch again just before weighing it,** with `GET /batches/:id`. Its `warnings` is empty when all is well. No other reply has them.

| A warning | What it means |
|-|-|
| `{"bin": "C-3", "code": "held"}` | That step drew on a lot that's now held. It gets one warning, however many are |
| `{"bin": "C-3", "code": "moved"}` | That step's tea isn't in that bin now. The warning never names the new bin |

Don't weigh a batch that has a warning. Cancel it, and start another. **That's only for a batch that hasn't been made.** A finished batch gets warnings too, and canceling it misleads later traces, since its grams go back to lots that no longer have them.

Warnings are in the order of the steps, with `held` before `moved`, and last only as long as their cause. Canceled batches have them too.

## When someone leaves
Shut their account out. For a blender or a floor worker, that ends just their own token.

**When an admin leaves,** a new token for their account isn't enough, since they saw each token that they issued, and could issue more with those.
1. Shut them out, as in `api "$ADMIN_TOKEN" /accounts/7/shut-out '{}'`. That ends every token that comes from them, however many steps away. It may end yours, so use ADMIN_TOKEN if you can.
2. Look up the accounts in `ended` with `GET /accounts`, and issue a new token to each person who should still have one. Leave any account that you don't recognize without one.

A token from before issuers were recorded counts as coming from every admin, and so does any that's issued with it. So shutting out any admin ends all of those. To keep that from stopping the floor, renew them beforehand with ADMIN_TOKEN.

**When whoever held ADMIN_TOKEN leaves,** every token has to go, since each goes back to that one. Changing the setting ends none of them.
1. Change ADMIN_TOKEN, and restart every copy of the server.
2. With the new one, read every page of `GET /accounts`, and shut out each account but 1, admins first.
3. Check that the list shows a token for account 1 alone. Then issue a new token to each person who should still have one.

## Backups
Take one at any time, even while the server runs. Move the file somewhere safe, since the next one overwrites it. It holds every recipe, so guard it as you do the database.

```sh
(umask 077 && pg_dump --format=custom --file=vault.dump "$DATABASE_URL")
```

**A restore loses everything since the backup.** Later batches are lost, so no trace lists them, and **their numbers are reused** for new ones. So are those of later accounts, ingredients, lots, blends and versions. Keep the old database if you still can, since a recall may need it.

1. Stop every copy of the server, and have the floor stop weighing.
2. Create an empty database, as with `createdb --encoding=UTF8 --owner=user vault_restored`. Point DATABASE_URL at it, here and for every copy.
3. Run this. It restores the backup and ends every stored token, or if it fails does neither. It's the same for a backup from an older build.

   ```sh
   (umask 077 && pg_restore --no-owner --no-privileges --file=vault.sql vault.dump) &&
     psql -X --single-transaction -v ON_ERROR_STOP=1 -f vault.sql \
       -c 'update public.account set token_hash = null' "$DATABASE_URL" &&
     rm vault.sql
   ```

   If your backup is plain SQL, name it vault.sql, and run just the `psql` command. After any other kind of restore, such as from a snapshot or to a point in time, run that `update` yourself **before the server starts**. Without it, people who were shut out since get back in.
4. Start the server with today's ADMIN_TOKEN, and not an earlier one. Check that `GET /accounts` shows a token for account 1 alone.
5. Add any accounts that were lost, and issue a token to a blender. The list may have people who have since left or been shut out, so give them none.
6. **Before you issue the floor's tokens,** have the blender redo what was lost:
   - Add the later ingredients, blends, versions and lots. Otherwise the floor gets an old recipe.
   - **Redo each hold,** and each release. Otherwise the next batch can draw on a recalled lot. Find each lot by its code, since its number may have changed.
   - **Redo each move,** until `GET /ingredients` matches the real bins. Otherwise the floor is sent to the wrong tea, with no warning.
   - Redo each write-off, and write off what the lost batches used. Otherwise batches draw on tea that's gone.
7. Issue the other tokens. Have floor staff discard any steps from before the restore, since a number may now mean another batch, and cancel again any batch that they had canceled since the backup.

An ordinary restart or upgrade ends no token.

## How sure it is
Each rule below is marked with what checks it:
- **Proved** means that `stet prove` shows it for every input.
- **Database** means that Postgres checks it at every commit, whoever writes.
- **Only tested** means that tests try it, and nothing more. Those marked **model** compare generated recipes or histories with a plain model.

The proofs can't see what a SQL statement reads or writes, or who a token belongs to. They say nothing of how long a reply takes. Nor do they stop the grams or a bin's code from giving something away (see the known limits in NOTES.md).

| Recipes and weights | Checked by |
|-|-|
| A recipe passes its check exactly when it totals 100%, meets its origin claim, repeats no ingredient and has at most 500 of them. | Proved |
| A saved version totals 100% and meets its claim. | Database |
| A new batch's weights add up to its size and honor the claim, and each is less than a gram from its exact share. | Proved, database |
| A new batch has just its version's ingredients. | Database |
| Leftover grams go as the first example describes. A batch is too small exactly when that leaves an ingredient with 0 g, so never if each exact share is a gram or more. | Proved |
| Weighing always finishes, and never crashes. | Proved |
| Starting a batch weighs the recipe that it loaded, at the size that was asked for, and only succeeds once it has given those weights to the database. | Proved |
| The right recipe is loaded, and the floor is shown its weights, each with the right bin. | Only tested, model |
| No version, batch, draw or ingredient is changed or deleted, except that a batch can be canceled, once, and an ingredient can change its bin. | Database |

| Stock, traces and moves | Checked by |
|-|-|
| A batch finds its stocked ingredients in the order of its steps, each with its weight and its lots that aren't held, oldest first. | Only tested, model |
| From what it found, it draws exactly each weight. No lot gives more than it has, and each is emptied before the next is begun. It only starts once it has given those draws to the database. | Proved |
| It's out of stock exactly when the lots that it found can't cover some weight, and it picks the first such bin. | Proved |
| The refusal names that bin. | Only tested, model |
| A new batch draws exactly its weight of each stocked ingredient, and nothing of any other or from a held lot, even if an older build starts it. | Database |
| No lot goes below zero, or has more remaining and written off than was delivered. It's never deleted, and its ingredient, code and grams never change. | Database |
| Draws come out of their lots, a cancel returns them once, and every gram of a lot is accounted for. | Only tested, model |
| A trace finds each batch once, with the grams that it took. | Only tested, model |
| A bin's code has the form that NOTES.md gives, and no two ingredients share a bin. | Database |
| A new batch's steps name the bins that its ingredients are in, and no move can change them. | Database |
| A move takes any free bin and changes no lot's grams. Later batches follow it, and earlier ones are shown as they were. | Only tested, model |
| An opened batch warns of exactly the steps whose tea has moved or is held. | Only tested, model |

| What floor staff learn | Checked by |
|-|-|
| Starting a batch takes nothing from the recipe that it loaded but the version's number, and each ingredient's id and grams. | Proved |
| A batch that's too small gets the same refusal whatever the recipe. | Proved |
| Loading that recipe can fail only with the database's own error, and no other route uses the code that loads it. | Proved |
| No reply shows them an ingredient's name, a percentage, a lot's code or another person's batch. | Only tested |

| Roles and tokens | Checked by |
|-|-|
| Only a blender passes the check for blenders, and only floor staff pass theirs. Each route for accounts requires the server library's staff role. | Proved |
| Sign-in finds the right account, only admins have that staff role, and each route makes the right check. | Only tested |
| No role's check passes without also checking that the caller's token is still current. | Proved |
| Only an account's newest token works, and a write that races the end of its token is saved before that or not at all. | Only tested |
| Adding an issuer to the list of admins that a token comes from loses nobody, and adds nobody else. | Proved |
| Each token gets the right list, so a shut-out ends just the right tokens, and the list of accounts shows this. | Only tested, model |
| Account 1 has no stored token. | Database |

| Requests and restores | Checked by |
|-|-|
| The routes check, load, save and show the right rows, and match regions by name. | Only tested |
| Each write refuses a body that it doesn't wholly understand, and saves nothing. | Only tested |
| Retries work as described under Routes, and simultaneous writes go one after the other. | Only tested |
| A 200 for a hold, a release or a shut-out means that it's in force. | Only tested, model |
| No list gains a row behind one that it has shown, however slow a write is. | Only tested |
| A restore ends every stored token and keeps everything else, but only if you follow the steps under Backups. The server can't tell that it has been restored. | Only tested |

To check all of this, run `stet prove --thorough` and then `stet test --thorough --scripts`. The scripts need Python 3, and Postgres's `pg_dump`, `pg_restore` and `psql`. AGENTS.md is the guide to changing the code.
