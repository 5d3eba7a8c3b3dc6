#!/usr/bin/env python3
"""Moves a site of the largest size into a folder, and has an old rule take over all of its pages."""
from client import call, rule, sign_up, start, upload

PAGES = 100_000

server = start()
try:
    sign_up()
    site = "/sites/" + call("/sites", {"name": "example.com"}, 201)["id"]
    pages = sorted(f"/an-article-with-a-title-{n}" for n in range(PAGES))
    moved = [f"/en{page}" for page in pages]
    call(upload(site, rules=[], pages=pages) + "/accept", {"version": 0})

    # One page moves, and the rest run away and are caught, with as many again from a log.
    inward = rule("prefix", "/", "/en/")
    logged = [f"/log/{n}" for n in range(PAGES)]
    report = call(upload(site, rules=[inward, rule("fallback", "/en/", moved[0])], pages=moved[:1], addresses=logged))
    lost = sorted(pages[1:] + logged)
    assert report["caught"] == [{"address": source, "fallback": "/en/", "goes_to": moved[0]} for source in lost]
    assert report["flawed_rules"] == report["problems"] == report["broken"] == report["taken_over"] == []

    # Once that rule is live, it takes over every page that moves.
    call(upload(site, rules=[inward], pages=moved[:1] + pages[1:]) + "/accept", {"version": 1})
    batch = upload(site, rules=[], pages=moved)
    assert call(batch)["taken_over"] == [
        {"address": page, "rule": {"kind": "prefix", "from": "/"}, "goes_to": f"/en{page}"} for page in pages[1:]
    ]
    assert call(f"{batch}/accept", {"version": 2})["redirects"] == PAGES
finally:
    server.kill()
    server.wait()
