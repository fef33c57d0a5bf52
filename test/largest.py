#!/usr/bin/env python3
"""Runs two copies of the built server on one database, through four scenes of the largest inputs
and many writes at once. Every reply is checked with exact arithmetic. The scenes share that
database, so their order matters, as the end of this file explains."""
import random
import time
from collections import Counter
from concurrent.futures import ThreadPoolExecutor

from vault import ADMIN, add_account, call, every_item, hire, issue, send, serving

WHOLE = 1_000_000  # A share is in millionths.


def add_ingredients(blender):
    """Adds one more than a recipe can have. Ingredient n is in bin B-n, and from Assam if n is odd."""
    for n in range(1, 502):
        ingredient = {"name": "茶" * 200, "region": "Assam" if n % 2 else "Uva", "bin": f"B-{n}"}
        assert call(blender, "/ingredients", ingredient, 201)["id"] == n


def from_assam(amounts):
    return sum(amount for n, amount in amounts.items() if n % 2)


def random_shares(rng, count):
    edges = [0, *sorted(rng.sample(range(1, WHOLE), count - 1)), WHOLE]
    return {n: edges[n] - edges[n - 1] for n in range(1, count + 1)}


# The claim is as high as the shares allow.
def version_body(shares):
    return {
        "lines": [{"ingredient_id": n, "percent": share / 10_000} for n, share in shares.items()],
        "origin_claim": {"region": "Assam", "min_percent": from_assam(shares) / 10_000},
    }


# The batch has to be from before any move, when ingredient n was in bin B-n.
def checked_weights(batch, shares, size):
    weights = {int(step["bin"][2:]): step["grams"] for step in batch["steps"]}
    assert weights.keys() == shares.keys() and sum(weights.values()) == size
    assert all(abs(weights[n] * WHOLE - size * shares[n]) < WHOLE for n in shares)
    assert from_assam(weights) * WHOLE >= size * from_assam(shares)
    return weights


def weigh_and_trace(blender, floor):
    """Weighs the largest recipe and batch, and then many batches while versions are added."""
    rng = random.Random(1)
    blend = call(blender, "/blends", {"name": "Everything"}, 201)["id"]
    path = f"/blends/{blend}/versions"
    recipes, batches = {}, {}

    def add_version(shares):
        number = call(blender, path, version_body(shares), 201)["number"]
        assert number not in recipes
        recipes[number] = shares

    def start_batch(size):
        batch = call(floor, "/batches", {"blend_id": blend, "grams": size}, 201)
        batches[batch["id"]] = (batch, size)

    assert call(blender, path, version_body(random_shares(rng, 501)), 422)["code"] == "too_many_lines"
    began = time.time()
    add_version(random_shares(rng, 500))
    assert len(call(blender, f"{path}/1")["lines"]) == 500
    start_batch(1_000_000_000)
    start_batch(999_999_937)
    print(f"the largest version and two batches of it: {time.time() - began:.2f} s")

    add_version(random_shares(rng, 5))
    began = time.time()
    with ThreadPoolExecutor(16) as pool:
        jobs = [
            pool.submit(start_batch, rng.randrange(WHOLE, 2 * WHOLE))
            if turn % 10
            else pool.submit(add_version, random_shares(rng, rng.randrange(1, 12)))
            for turn in range(1200)
        ]
        for job in jobs:
            job.result()
    print(f"1,200 writes, 16 at a time: {time.time() - began:.2f} s")
    assert sorted(recipes) == list(range(1, 123))

    weighed = {
        id: checked_weights(batch, recipes[batch["version_number"]], size)
        for id, (batch, size) in batches.items()
    }
    for n in [1, 7, 500, 501]:
        expected = [(id, weights[n]) for id, weights in sorted(weighed.items()) if n in weights]
        found, query = [], ""
        while True:
            page = call(blender, f"/ingredients/{n}/batches{query}")
            assert page["batch_count"] == len(expected)
            assert page["total_grams"] == sum(grams for _, grams in expected)
            found += [(use["batch_id"], use["grams"]) for use in page["items"]]
            if "next" not in page:
                break
            query = f"?after={page['next']}"
        assert found == expected


def keep_stock(blender, floor):
    """Draws the largest batch from 1,500 lots, and then has many writes compete for a few lots."""
    rng = random.Random(2)
    blend = call(blender, "/blends", {"name": "Stocked"}, 201)["id"]

    def add_lot(n, grams):
        return call(blender, f"/ingredients/{n}/lots", {"code": "茶" * 200, "grams": grams}, 201)["id"]

    def checked_draws(batch, shares):
        draws, drawn = every_item(blender, f"/batches/{batch['id']}/lots"), Counter()
        for draw in draws:
            drawn[draw["ingredient_id"]] += draw["grams"]
        assert drawn == checked_weights(batch, shares, batch["grams"])
        return draws

    # Each ingredient of the largest batch empties two lots, and goes on to the largest lot.
    shares = random_shares(rng, 500)
    call(blender, f"/blends/{blend}/versions", version_body(shares), 201)
    largest = {n: [add_lot(n, grams) for grams in [1, 2, 1_000_000_000]][-1] for n in shares}
    began = time.time()
    batch = call(floor, "/batches", {"blend_id": blend, "grams": 1_000_000_000}, 201)
    assert call(floor, f"/batches/{batch['id']}/cancel", {}) == {**batch, "canceled": True}
    print(f"drawing on 1,500 lots, and canceling: {time.time() - began:.2f} s")
    assert len(checked_draws(batch, shares)) == 1500
    for n in shares:
        lots = every_item(blender, f"/ingredients/{n}/lots")
        assert [lot["remaining_grams"] for lot in lots] == [1, 2, 1_000_000_000]

    # Every one of those lots is held, and then released.
    for held in [True, False]:
        for draw in checked_draws(batch, shares):
            call(blender, f"/lots/{draw['lot_id']}/hold", {"held": held})
        began = time.time()
        warnings = call(floor, f"/batches/{batch['id']}")["warnings"]
        print(f"opening it, with {len(warnings)} warnings: {time.time() - began:.2f} s")
        assert warnings == [{"bin": step["bin"], "code": "held"} for step in batch["steps"] if held]

    # Three bins now run short again and again.
    shares = {1: 200_000, 2: 300_000, 3: 500_000}
    call(blender, f"/blends/{blend}/versions", version_body(shares), 201)
    for n in shares:
        call(blender, f"/lots/{largest[n]}/write-off", {"grams": 1_000_000_000})
    lot_ids = [add_lot(n, 500) for n in shares]
    batches, canceled, written_off, refusals = [batch], {batch["id"]}, [], []

    def try_to(token, path, body, status):
        got, reply = send(token, path, body)
        if got == status:
            return reply
        assert (got, reply["code"]) == (409, "out_of_stock"), (path, got, reply)
        refusals.append(path)

    def act(turn):
        lot_id, grams = rng.choice(lot_ids[-6:]), rng.randrange(10, 200)
        if turn % 10 < 5:
            if started := try_to(floor, "/batches", {"blend_id": blend, "grams": grams}, 201):
                batches.append(started)
        elif turn % 10 < 7:
            id = batches[-1]["id"]
            assert call(floor, f"/batches/{id}/cancel", {})["canceled"]
            canceled.add(id)
        elif turn % 10 == 7:
            lot_ids.append(add_lot(turn % 3 + 1, 2 * grams))
        elif turn % 10 == 8:
            call(blender, f"/lots/{lot_id}/hold", {"held": grams % 3 == 0})
        elif try_to(blender, f"/lots/{lot_id}/write-off", {"grams": grams}, 200):
            written_off.append((lot_id, grams))

    began = time.time()
    with ThreadPoolExecutor(16) as pool:
        list(pool.map(act, range(1200)))
    print(f"1,200 writes to stock, {len(refusals)} of them refused: {time.time() - began:.2f} s")
    assert "/batches" in refusals and len(batches) > 20

    used = Counter()
    for batch in batches[1:]:
        for draw in checked_draws(batch, shares):
            used[draw["lot_id"]] += 0 if batch["id"] in canceled else draw["grams"]
    for n in shares:
        for lot in every_item(blender, f"/ingredients/{n}/lots"):
            id, left, lost = lot["id"], lot["remaining_grams"], lot["written_off_grams"]
            assert call(blender, f"/lots/{id}/batches")["total_grams"] == used[id]
            assert left >= 0 and lot["grams"] == left + lost + used[id]
            if id in lot_ids:
                assert lost == sum(grams for each, grams in written_off if each == id)


def rearrange(blender, floor):
    """Moves every ingredient of the largest batch, and then has moves race each other and batches."""
    rng = random.Random(3)
    blend = call(blender, "/blends", {"name": "Moved"}, 201)["id"]

    # A step never names its ingredient, so each batch is kept with what its bins held at its start.
    batches = []

    def start_batch(size):
        return call(floor, "/batches", {"blend_id": blend, "grams": size}, 201)

    def move(n, bin):
        status, reply = send(blender, f"/ingredients/{n}/move", {"bin": bin})
        assert (status, reply.get("bin", reply.get("code"))) in [(200, bin), (409, "bin_taken")], reply
        return status == 200

    # Every ingredient of the largest batch moves to a bin with the longest code, in reverse order.
    shares = random_shares(rng, 500)
    call(blender, f"/blends/{blend}/versions", version_body(shares), 201)
    for n in [1, 2, 3]:  # keep_stock ran these short.
        call(blender, f"/ingredients/{n}/lots", {"code": "More", "grams": 1_000_000_000}, 201)
    before = start_batch(1_000_000_000)
    batches.append((before, {f"B-{n}": n for n in shares}))
    weights = checked_weights(before, shares, 1_000_000_000)
    long_bins = {f"{501 - n:020}": n for n in shares}
    lots = every_item(blender, "/ingredients/1/lots")
    began = time.time()
    assert all(move(n, bin) for bin, n in long_bins.items())
    print(f"500 moves: {time.time() - began:.2f} s")
    assert every_item(blender, "/ingredients/1/lots") == lots
    after = start_batch(1_000_000_000)
    batches.append((after, long_bins))
    assert after["steps"] == [{"bin": bin, "grams": weights[n]} for bin, n in sorted(long_bins.items())]

    # Sixteen ingredients race for each free bin.
    with ThreadPoolExecutor(16) as pool:
        for bin in ["B-1", "B-2", "B-3"]:
            assert sum(pool.map(lambda n: move(n, bin), range(4, 20))) == 1

    # Three are shuffled among five bins, while batches of them start.
    call(blender, f"/blends/{blend}/versions", version_body({1: 200_000, 2: 300_000, 3: 500_000}), 201)

    def act(turn):
        if turn % 2:
            move(rng.randrange(1, 4), f"C-{rng.randrange(5)}")
        else:
            batch = start_batch(100)
            steps = batch["steps"]
            assert sorted(step["grams"] for step in steps) == [20, 30, 50]
            assert [step["bin"] for step in steps] == sorted({step["bin"] for step in steps})

            # Moves race this batch, so only the three different weights tell which tea was where.
            tea_weighing = {20: 1, 30: 2, 50: 3}
            batches.append((batch, {step["bin"]: tea_weighing[step["grams"]] for step in steps}))

    with ThreadPoolExecutor(16) as pool:
        list(pool.map(act, range(600)))
    bin_of = {each["id"]: each["bin"] for each in every_item(blender, "/ingredients")}
    assert len(set(bin_of.values())) == 501

    for batch, tea_in in batches:
        left = [step["bin"] for step in batch["steps"] if bin_of[tea_in[step["bin"]]] != step["bin"]]
        warnings = [{"bin": bin, "code": "moved"} for bin in left]
        assert call(floor, f"/batches/{batch['id']}") == {**batch, "warnings": warnings}


def shut_out_a_busy_admin():
    """Shuts out an admin who is adding admins as fast as she can."""
    ann = add_account("Ann", "admin")
    tokens = {ann: issue(ADMIN, ann)}

    # Each new admin adds the next, until one is refused.
    def add_admins(token):
        for _ in range(2000):
            status, reply = send(token, "/accounts", {"name": "Mole", "role": "admin"})
            if status == 201:
                id = reply["id"]
                status, reply = send(token, f"/accounts/{id}/token", {})
            if status != 201:
                return status
            token = tokens[id] = reply["token"]

    with ThreadPoolExecutor(4) as pool:
        chains = [pool.submit(add_admins, tokens[ann]) for _ in range(4)]
        while len(tokens) < 1000 and not any(chain.done() for chain in chains):
            time.sleep(0.01)
        began = time.time()
        ended = call(ADMIN, f"/accounts/{ann}/shut-out", {})["ended"]
        print(f"ending {len(ended):,} tokens: {time.time() - began:.2f} s")
        assert [chain.result() for chain in chains] == [401] * 4

    assert ended == sorted(tokens)
    for token in tokens.values():
        call(token, "/accounts", status=401)
    listed = every_item(ADMIN, "/accounts")
    assert set(ended) <= {account["id"] for account in listed}
    assert [account["id"] for account in listed if account["has_token"]] == list(range(1, ann))


with serving(copies=2):
    bea, flo = hire("Bea", "blender"), hire("Flo", "floor")
    add_ingredients(bea)  # The first three scenes all use these.
    weigh_and_trace(bea, flo)  # This needs them to have no lots, and no earlier batches.
    keep_stock(bea, flo)  # This needs them to have no lots yet, and leaves 500 of them stocked.
    rearrange(bea, flo)  # This takes them out of the bins that the two above expect.
    shut_out_a_busy_admin()  # This checks that Bea and Flo keep their tokens.
