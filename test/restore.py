#!/usr/bin/env python3
"""Backs up the built server's database, shuts an admin out, and restores the backup."""
import contextlib
import json
import os
import subprocess
import time
import urllib.error
import urllib.request

ADMIN = "an admin token for this script"
BACK_UP = 'pg_dump --format=custom --file=vault.dump "$DATABASE_URL"'
RESTORE = 'pg_restore --dbname="$DATABASE_URL" vault.dump'


def shell(commands):
    subprocess.run(["sh", "-c", commands], check=True, stdout=subprocess.DEVNULL)


def sql(statement):
    command = ["psql", "-XAtq", "-c", statement, os.environ["DATABASE_URL"]]
    return subprocess.run(command, check=True, capture_output=True, text=True).stdout.splitlines()


# A script isn't allowed to create a database, so this stands in for a new one.
def empty_the_database():
    sql("drop schema public cascade; create schema public")


def call(token, path, body=None, status=200):
    request = urllib.request.Request(
        os.environ["URL"] + path,
        data=None if body is None else json.dumps(body).encode(),
        headers={"authorization": f"Bearer {token}", "content-type": "application/json"},
    )
    try:
        reply = urllib.request.urlopen(request, timeout=60)
    except urllib.error.HTTPError as refusal:
        reply = refusal
    assert reply.status == status, (path, reply.status, reply.read())
    return json.loads(reply.read())


def wait_until_up():
    for _ in range(300):
        try:
            return urllib.request.urlopen(os.environ["URL"] + "/healthz", timeout=5).close()
        except OSError:
            time.sleep(0.1)
    raise AssertionError("the server didn't start")


@contextlib.contextmanager
def serving():
    with open("server.log", "a") as log:
        settings = {**os.environ, "ADMIN_TOKEN": ADMIN}
        server = subprocess.Popen([os.environ["PROGRAM"]], env=settings, stdout=log, stderr=log)
    try:
        wait_until_up()
        yield
    finally:
        server.terminate()
        server.wait()


def issue(by, account):
    return call(by, f"/accounts/{account}/token", {}, 201)["token"]


def hire(name, role):
    return issue(ADMIN, call(ADMIN, "/accounts", {"name": name, "role": role}, 201)["id"])


with serving():
    bea, flo, ada = hire("Bea", "blender"), hire("Flo", "floor"), hire("Ada", "admin")
    for name, region, bin in [("Uva Highlands", "Ceylon", "G-1"), ("Halmari Gold", "Assam", "G-3")]:
        call(bea, "/ingredients", {"name": name, "region": region, "bin": bin}, 201)
    for ingredient, grams in [(1, 600), (2, 50), (2, 600)]:
        call(bea, f"/ingredients/{ingredient}/lots", {"code": "A", "grams": grams}, 201)
    call(bea, "/blends", {"name": "Strong"}, 201)
    lines = [{"ingredient_id": 1, "percent": 20}, {"ingredient_id": 2, "percent": 80}]
    call(bea, "/blends/1/versions", {"lines": lines, "origin_claim": {"region": "Assam", "min_percent": 80}}, 201)
    batch = call(flo, "/batches", {"blend_id": 1, "grams": 100}, 201)
    recipe = call(bea, "/blends/1/versions/1")
    bea = issue(ada, 2)

    shell(BACK_UP)
    assert call(ADMIN, "/accounts/4/shut-out", {})["ended"] == [2, 4]

empty_the_database()
shell(RESTORE)

with serving():
    for token in [bea, flo, ada]:
        call(token, "/blends/1/versions/1", status=401)
    accounts = call(ADMIN, "/accounts")["items"]
    assert [(each["id"], each["has_token"]) for each in accounts] == [(1, True), (2, False), (3, False), (4, False)]
    bea, flo = issue(ADMIN, 2), issue(ADMIN, 3)
    assert call(bea, "/blends/1/versions/1") == recipe
    assert call(bea, "/ingredients/1/lots")["items"][0]["remaining_grams"] == 580

with serving():
    assert call(bea, "/blends/1/versions/1") == recipe
    assert call(flo, "/batches/1") == {**batch, "warnings": []}
