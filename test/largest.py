#!/usr/bin/env python3
"""Runs two copies of the built server on one database. Sends them the largest recipe and batch,
and then many writes at once, and checks every reply with exact arithmetic."""
import json
import os
import random
import subprocess
import time
import urllib.error
import urllib.request
from concurrent.futures import ThreadPoolExecutor

ADMIN = "an admin token for this script"
PORTS = [int(os.environ["PORT"]), int(os.environ["PORT"]) + 1]
WHOLE = 1_000_000  # A share is in millionths.


def call(token, path, body=None, status=200):
    request = urllib.request.Request(
        f"http://127.0.0.1:{random.choice(PORTS)}{path}",
        data=None if body is None else json.dumps(body).encode(),
        headers={"authorization": f"Bearer {token}", "content-type": "application/json"},
    )
    try:
        reply = urllib.request.urlopen(request, timeout=60)
    except urllib.error.HTTPError as refusal:
        reply = refusal
    text = reply.read()
    assert reply.status == status, (path, reply.status, text)
    return json.loads(text)


def wait_until_up(port):
    for _ in range(300):
        try:
            return urllib.request.urlopen(f"http://127.0.0.1:{port}/healthz", timeout=5).close()
        except OSError:
            time.sleep(0.1)
    raise AssertionError("the server didn't start")


def hire(role):
    account = call(ADMIN, "/accounts", {"name": role, "role": role}, 201)
    return call(ADMIN, f"/accounts/{account['id']}/token", {}, 201)["token"]


# Ingredient n is in bin B-n, and comes from Assam if n is odd.
def from_assam(amounts):
    return sum(amount for n, amount in amounts.items() if n % 2)


def random_shares(rng, count):
    edges = [0, *sorted(rng.sample(range(1, WHOLE), count - 1)), WHOLE]
    return {n: edges[n] - edges[n - 1] for n in range(1, count + 1)}


# The claim is as high as the shares allow.
def version_body(shares):
    return {
        "lines": [{"ingredient_id": n, "percent": share / 10_000} for n, share in shares.items()],
        "origin_claim": {"region": "Assam", "min_percent": from_assam(shares) / 10_000},
    }


def checked_weights(batch, shares, size):
    weights = {int(step["bin"][2:]): step["grams"] for step in batch["steps"]}
    assert weights.keys() == shares.keys() and sum(weights.values()) == size
    assert all(abs(weights[n] * WHOLE - size * shares[n]) < WHOLE for n in shares)
    assert from_assam(weights) * WHOLE >= size * from_assam(shares)
    return weights


def run():
    rng = random.Random(1)
    blender, floor = hire("blender"), hire("floor")
    for n in range(1, 502):
        ingredient = {"name": "茶" * 200, "region": "Assam" if n % 2 else "Uva", "bin": f"B-{n}"}
        assert call(blender, "/ingredients", ingredient, 201)["id"] == n
    blend = call(blender, "/blends", {"name": "Everything"}, 201)["id"]
    path = f"/blends/{blend}/versions"
    recipes, batches = {}, {}

    def add_version(shares):
        number = call(blender, path, version_body(shares), 201)["number"]
        assert number not in recipes
        recipes[number] = shares

    def start_batch(size):
        batch = call(floor, "/batches", {"blend_id": blend, "grams": size}, 201)
        batches[batch["id"]] = (batch, size)

    assert call(blender, path, version_body(random_shares(rng, 501)), 422)["code"] == "too_many_lines"
    began = time.time()
    add_version(random_shares(rng, 500))
    assert len(call(blender, f"{path}/1")["lines"]) == 500
    start_batch(1_000_000_000)
    start_batch(999_999_937)
    print(f"the largest version and two batches of it: {time.time() - began:.2f} s")

    add_version(random_shares(rng, 5))
    began = time.time()
    with ThreadPoolExecutor(16) as pool:
        jobs = [
            pool.submit(start_batch, rng.randrange(WHOLE, 2 * WHOLE))
            if turn % 10
            else pool.submit(add_version, random_shares(rng, rng.randrange(1, 12)))
            for turn in range(1200)
        ]
        for job in jobs:
            job.result()
    print(f"1,200 writes, 16 at a time: {time.time() - began:.2f} s")
    assert sorted(recipes) == list(range(1, 123))

    weighed = {
        id: checked_weights(batch, recipes[batch["version_number"]], size)
        for id, (batch, size) in batches.items()
    }
    for n in [1, 7, 500, 501]:
        expected = [(id, weights[n]) for id, weights in sorted(weighed.items()) if n in weights]
        found, query = [], ""
        while True:
            page = call(blender, f"/ingredients/{n}/batches{query}")
            assert page["batch_count"] == len(expected)
            assert page["total_grams"] == sum(grams for _, grams in expected)
            found += [(use["batch_id"], use["grams"]) for use in page["items"]]
            if "next" not in page:
                break
            query = f"?after={page['next']}"
        assert found == expected


servers = []
try:
    for port in PORTS:
        with open(f"{port}.log", "w") as log:
            settings = {**os.environ, "PORT": str(port), "ADMIN_TOKEN": ADMIN}
            servers.append(subprocess.Popen([os.environ["PROGRAM"]], env=settings, stdout=log, stderr=log))
    for port in PORTS:
        wait_until_up(port)
    run()
finally:
    for server in servers:
        server.terminate()
        server.wait()
