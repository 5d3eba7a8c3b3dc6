#!/usr/bin/env python3
"""Passes each limit on size through the built server, and reads what the refusal says."""
from client import call, rule, sign_up, start, upload

LIMITS = RULES, REDIRECTS, ADDRESSES, DESTINATIONS = (
    "100,000 rules", "200,000 redirects", "25 MB of addresses", "25 MB of destinations"
)


def site_with(*batches):
    site = "/sites/" + call("/sites", {"name": "example.com"}, 201)["id"]
    for version, batch in enumerate(batches):
        call(upload(site, **batch) + "/accept", {"version": version})
    return site


def expect_limit(limit, site, **contents):
    """The report, the preview and an acceptance each name this limit, and no other."""
    batch, version = upload(site, **contents), call(site)["version"]
    for path, body in (batch, None), (f"{batch}/preview", None), (f"{batch}/accept", {"version": version}):
        refusal = call(path, body, 422)
        assert refusal["error"] == "site_too_large"
        assert [named for named in LIMITS if named in refusal["message"]] == [limit], refusal


def escapes_take_a_batch_past_10_mb():
    site = site_with()
    pages = [f"/новости/как-выбрать-ноутбук-{n}" for n in range(1, 70_001)]
    refusal = call(f"{site}/batches", {"rules": [], "pages": pages}, 413)
    assert refusal["error"] == "too_large"
    assert "10 MB" in refusal["message"] and "escapes" in refusal["message"], refusal
    upload(site, rules=[], pages=pages[:60_000])


def a_page_counts_again_for_each_redirect_to_it():
    blog, news = ([f"{folder}{n}".ljust(84, "z") for n in range(100_000)] for folder in ("/blog/", "/news/"))
    site = site_with({"rules": [], "pages": blog})
    expect_limit(ADDRESSES, site, rules=[rule("prefix", "/blog/", "/news/")], pages=news)


def missing_pages_count_as_destinations():
    rules = [rule("prefix", "/a/", "/" + "z" * 1_900 + "/")]
    expect_limit(DESTINATIONS, site_with(), rules=rules, pages=["/"], addresses=[f"/a/{n}" for n in range(1, 14_001)])


server = start()
try:
    sign_up()
    escapes_take_a_batch_past_10_mb()
    a_page_counts_again_for_each_redirect_to_it()
    missing_pages_count_as_destinations()
finally:
    server.kill()
    server.wait()
