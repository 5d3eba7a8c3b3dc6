#!/usr/bin/env python3
"""Passes each limit on size through the built server, and reads what the refusal says."""
from client import call, sign_up, start, upload


def new_site():
    return "/sites/" + call("/sites", {"name": "example.com"}, 201)["id"]


def escapes_take_a_batch_past_10_mb():
    site = new_site()
    pages = [f"/новости/как-выбрать-ноутбук-{n}" for n in range(1, 70_001)]
    refusal = call(f"{site}/batches", {"rules": [], "pages": pages}, 413)
    assert refusal["error"] == "too_large"
    assert "10 MB" in refusal["message"] and "escapes" in refusal["message"], refusal
    upload(site, rules=[], pages=pages[:60_000])


server = start()
try:
    sign_up()
    escapes_take_a_batch_past_10_mb()
finally:
    server.kill()
    server.wait()
