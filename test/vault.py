"""Starts the built server and calls it, for the scripts in this folder. This file has no #! line,
so stet doesn't run it as one of them."""
import contextlib
import json
import os
import random
import subprocess
import time
import urllib.error
import urllib.request

ADMIN = "an admin token for this script"

# The copies of the server that are running, by port. Each request goes to any one of them.
servers = {}


@contextlib.contextmanager
def serving(copies=1):
    first_port = int(os.environ["PORT"])
    try:
        for port in range(first_port, first_port + copies):
            with open(f"{port}.log", "a") as log:
                settings = {**os.environ, "PORT": str(port), "ADMIN_TOKEN": ADMIN}
                servers[port] = subprocess.Popen([os.environ["PROGRAM"]], env=settings, stdout=log, stderr=log)
        for port in servers:
            wait_until_up(port)
        yield
    finally:
        for server in servers.values():
            server.terminate()
            server.wait()
        servers.clear()


def wait_until_up(port):
    for _ in range(300):
        try:
            return urllib.request.urlopen(f"http://127.0.0.1:{port}/healthz", timeout=5).close()
        except OSError:
            time.sleep(0.1)
    raise AssertionError("the server didn't start")


def send(token, path, body=None):
    request = urllib.request.Request(
        f"http://127.0.0.1:{random.choice(list(servers))}{path}",
        data=None if body is None else json.dumps(body).encode(),
        headers={"authorization": f"Bearer {token}", "content-type": "application/json"},
    )
    try:
        reply = urllib.request.urlopen(request, timeout=60)
    except urllib.error.HTTPError as refusal:
        reply = refusal
    return reply.status, json.loads(reply.read())


def call(token, path, body=None, status=200):
    got, reply = send(token, path, body)
    assert got == status, (path, got, reply)
    return reply


def every_item(token, path):
    page = call(token, path)
    items = page["items"]
    while "next" in page:
        page = call(token, f"{path}?after={page['next']}")
        items += page["items"]
    return items


def add_account(name, role):
    return call(ADMIN, "/accounts", {"name": name, "role": role}, 201)["id"]


def issue(by, account):
    return call(by, f"/accounts/{account}/token", {}, 201)["token"]


def hire(name, role):
    return issue(ADMIN, add_account(name, role))
