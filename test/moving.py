#!/usr/bin/env python3
"""Moves a site of the largest size into a folder, and has an old rule take over all of its pages."""
from client import call, rule, running_server, site_with, upload

SIZE = 100_000
PAGES = sorted(f"/an-article-with-a-title-{n}" for n in range(SIZE))
MOVED = [f"/en{page}" for page in PAGES]
INWARD = rule("prefix", "/", "/en/")


def pages_that_run_away_are_caught(site):
    """One page moves, and the rest run away, with as many again from a log."""
    logged = [f"/log/{n}" for n in range(SIZE)]
    report = call(upload(site, rules=[INWARD, rule("fallback", "/en/", MOVED[0])], pages=MOVED[:1], addresses=logged))
    lost = sorted(PAGES[1:] + logged)
    assert report["caught"] == [{"address": source, "fallback": "/en/", "goes_to": MOVED[0]} for source in lost]
    assert report["flawed_rules"] == report["problems"] == report["broken"] == report["taken_over"] == []


def a_live_rule_takes_over_every_page_that_moves(site):
    call(upload(site, rules=[INWARD], pages=MOVED[:1] + PAGES[1:]) + "/accept", {"version": 1})
    batch = upload(site, rules=[], pages=MOVED)
    assert call(batch)["taken_over"] == [
        {"address": page, "rule": {"kind": "prefix", "from": "/"}, "goes_to": f"/en{page}"} for page in PAGES[1:]
    ]
    assert call(f"{batch}/accept", {"version": 2})["redirects"] == SIZE


with running_server():
    large = site_with({"rules": [], "pages": PAGES})
    pages_that_run_away_are_caught(large)
    a_live_rule_takes_over_every_page_that_moves(large)
