#!/usr/bin/env python3
"""Backs up the built server's database and restores it, by the very commands in README.md. No
stored token may come back, and everything else has to."""
import os
import pathlib
import re
import subprocess

from vault import ADMIN, call, hire, issue, serving

README = (pathlib.Path(__file__).parent.parent / "README.md").read_text()
STEPS = re.findall(r"```sh\n(.*?)```", README.partition("\n## Backups\n")[2].partition("\n## ")[0], re.S)
assert len(STEPS) == 2, "README.md has no commands for a backup and a restore"
BACK_UP, RESTORE = STEPS


def succeeds(commands):
    return subprocess.run(["sh", "-c", commands], stdout=subprocess.DEVNULL).returncode == 0


def sql(statement):
    command = ["psql", "-XAtq", "-c", statement, os.environ["DATABASE_URL"]]
    return subprocess.run(command, check=True, capture_output=True, text=True).stdout.splitlines()


# A script isn't allowed to create a database, so this stands in for a new one.
def empty_the_database():
    sql("drop schema public cascade; create schema public")


# This finds each table by itself, including any that's added later.
def all_but_tokens():
    tables = sql("select tablename from pg_tables where schemaname = 'public'")
    rows = {name: sql(f"select to_jsonb(each) - 'token_hash' from {name} each order by 1") for name in tables}
    return rows, sql("select sequencename, last_value from pg_sequences order by 1")


with serving():
    bea, flo, ada = hire("Bea", "blender"), hire("Flo", "floor"), hire("Ada", "admin")
    for name, region, bin in [("Uva Highlands", "Ceylon", "G-1"), ("Halmari Gold", "Assam", "G-3")]:
        call(bea, "/ingredients", {"name": name, "region": region, "bin": bin}, 201)
    for ingredient, grams in [(1, 600), (2, 50), (2, 600)]:
        call(bea, f"/ingredients/{ingredient}/lots", {"code": "A", "grams": grams}, 201)
    call(bea, "/blends", {"name": "Strong"}, 201)
    lines = [{"ingredient_id": 1, "percent": 20}, {"ingredient_id": 2, "percent": 80}]
    call(bea, "/blends/1/versions", {"lines": lines, "origin_claim": {"region": "Assam", "min_percent": 80}}, 201)
    batch = call(flo, "/batches", {"blend_id": 1, "grams": 100}, 201)
    recipe = call(bea, "/blends/1/versions/1")
    bea = issue(ada, 2)

    # Flo's is now a token from a build that recorded no issuers.
    sql("update account set origin_of = null where id = 3")
    assert succeeds(BACK_UP)
    backed_up = all_but_tokens()
    call(bea, "/ingredients/1/move", {"bin": "Z-9"})
    call(bea, "/lots/3/hold", {"held": True})
    assert call(flo, "/batches/1")["warnings"] == [{"bin": "G-1", "code": "moved"}, {"bin": "G-3", "code": "held"}]
    assert call(ADMIN, "/accounts/4/shut-out", {})["ended"] == [2, 3, 4]

# Restoring a damaged backup fails, and leaves nothing behind that a token could sign in to.
empty_the_database()
dump = pathlib.Path("vault.dump")
whole = dump.read_bytes()
dump.write_bytes(whole[:-100])
assert not succeeds(RESTORE) and all_but_tokens() == ({}, [])

dump.write_bytes(whole)
assert succeeds(RESTORE)
assert all_but_tokens() == backed_up
assert sql("select id from account where token_hash is not null") == []

with serving():
    for token in [bea, flo, ada]:
        call(token, "/blends/1/versions/1", status=401)
    accounts = call(ADMIN, "/accounts")["items"]
    assert [(each["id"], each["has_token"]) for each in accounts] == [(1, True), (2, False), (3, False), (4, False)]
    bea, flo = issue(ADMIN, 2), issue(ADMIN, 3)
    assert call(bea, "/blends/1/versions/1") == recipe
    assert call(bea, "/ingredients/1/lots")["items"][0]["remaining_grams"] == 580

with serving():
    assert call(bea, "/blends/1/versions/1") == recipe
    assert call(flo, "/batches/1") == {**batch, "warnings": []}
