"""Starts the built server and calls it, for the scripts beside this file."""
import json
import os
import subprocess
import time
import urllib.error
import urllib.request

token = None


def start():
    server = subprocess.Popen([os.environ["PROGRAM"]], stdout=subprocess.PIPE)
    assert server.stdout.readline(), "the server didn't start"
    return server


def call(path, body=None, status=200):
    headers = {"content-type": "application/json"}
    if token:
        headers["authorization"] = f"Bearer {token}"
    data = None if body is None else json.dumps(body, separators=(",", ":"), ensure_ascii=False).encode()
    began = time.monotonic()
    try:
        reply = urllib.request.urlopen(urllib.request.Request(os.environ["URL"] + path, data, headers))
    except urllib.error.HTTPError as refusal:
        reply = refusal
    text = reply.read().decode()
    print(f"{time.monotonic() - began:5.2f} s, {len(data or '')} bytes up, {len(text)} down: {path}")
    assert reply.status == status, (path, reply.status, text[:300])
    return json.loads(text) if reply.headers.get_content_type() == "application/json" else text


def sign_up():
    global token
    token = call("/join", {"name": "ann", "password": "a long password"})["token"]


def upload(site, **batch):
    return f"{site}/batches/" + call(f"{site}/batches", batch, 201)["id"]


def rule(kind, source, destination):
    return {"kind": kind, "from": source, "to": destination}
