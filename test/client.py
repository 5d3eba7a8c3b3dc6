"""Starts the built server and calls it, for the scripts beside this file."""
import contextlib
import json
import os
import subprocess
import time
import urllib.error
import urllib.request

server = token = None


@contextlib.contextmanager
def running_server():
    """Runs the server, with a member signed in, and kills it at the end."""
    global token
    try:
        start()
        token = call("/join", {"name": "ann", "password": "a long password"})["token"]
        yield
    finally:
        kill()


def start():
    global server
    server = subprocess.Popen([os.environ["PROGRAM"]], stdout=subprocess.PIPE)
    assert server.stdout.readline(), "the server didn't start"


def kill():
    if server:
        server.kill()
        server.wait()


def call(path, body=None, status=200):
    headers = {"content-type": "application/json"}
    if token:
        headers["authorization"] = f"Bearer {token}"
    data = None if body is None else json.dumps(body, separators=(",", ":"), ensure_ascii=False).encode()
    began = time.monotonic()
    try:
        reply = urllib.request.urlopen(urllib.request.Request(os.environ["URL"] + path, data, headers))
    except urllib.error.HTTPError as refusal:
        reply = refusal
    text = reply.read().decode()
    print(f"{time.monotonic() - began:5.2f} s, {len(data or '')} bytes up, {len(text)} down: {path}")
    assert reply.status == status, (path, reply.status, text[:300])
    return json.loads(text) if reply.headers.get_content_type() == "application/json" else text


def site_with(*batches):
    """Returns the path of a new site on which these batches have been accepted."""
    site = "/sites/" + call("/sites", {"name": "example.com"}, 201)["id"]
    for version, batch in enumerate(batches):
        call(upload(site, **batch) + "/accept", {"version": version})
    return site


def upload(site, **batch):
    return f"{site}/batches/" + call(f"{site}/batches", batch, 201)["id"]


def rule(kind, source, destination):
    return {"kind": kind, "from": source, "to": destination}
