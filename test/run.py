#!/usr/bin/env python3
"""Runs the built server on real sockets and files.

It starts in an empty folder, with the program's path in PROGRAM, a free port in PORT, and that
port's address in URL.
"""
import contextlib
import json
import os
import subprocess
import urllib.error
import urllib.request

TOWER = {"name": "tower", "password": "a long password"}


@contextlib.contextmanager
def server():
    """Serves until the block ends, and is then killed with no chance to tidy up."""
    settings = {"COORDINATOR_NAME": TOWER["name"], "COORDINATOR_PASSWORD": TOWER["password"]}
    child = subprocess.Popen(
        [os.environ["PROGRAM"]], env=os.environ | settings, stdout=subprocess.PIPE
    )
    try:
        assert child.stdout.readline(), "the server didn't start"
        yield child
    finally:
        child.kill()
        child.wait()


def call(token, method, path, body=None, expect=200):
    headers = {"content-type": "application/json"}
    if token:
        headers["authorization"] = f"Bearer {token}"
    data = None if body is None else json.dumps(body).encode()
    request = urllib.request.Request(os.environ["URL"] + path, data, headers, method=method)
    try:
        reply = urllib.request.urlopen(request, timeout=30)
    except urllib.error.HTTPError as refusal:
        reply = refusal
    text = reply.read()
    assert reply.status == expect, (method, path, reply.status, text)
    return json.loads(text)


def main():
    with server():
        tower = call(None, "POST", "/login", TOWER)["token"]
        call(tower, "PUT", "/cargo/tents", {"priority": "routine"})

    with server() as child:
        assert call(tower, "GET", "/cargo") == {"tents": "routine"}
        child.terminate()
        assert child.wait(10) == 0, "the server didn't stop cleanly"


main()
