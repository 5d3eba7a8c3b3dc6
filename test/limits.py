#!/usr/bin/env python3
"""Passes each limit on size through the built server, and reads what the refusal says."""
from client import call, rule, running_server, site_with, upload

LIMITS = RULES, REDIRECTS, ADDRESSES, DESTINATIONS = (
    "100,000 rules", "200,000 redirects", "25 MB of addresses", "25 MB of destinations"
)


def expect_limit(limit, site, **contents):
    """The report, the preview and an acceptance each name this limit, and no other."""
    batch, version = upload(site, **contents), call(site)["version"]
    for path, body in (batch, None), (f"{batch}/preview", None), (f"{batch}/accept", {"version": version}):
        refusal = call(path, body, 422)
        assert refusal["error"] == "site_too_large"
        assert [named for named in LIMITS if named in refusal["message"]] == [limit], refusal


def escapes_take_a_batch_past_10_mb():
    site = site_with()
    pages = [f"/новости/как-выбрать-ноутбук-{n}" for n in range(1, 70_001)]
    refusal = call(f"{site}/batches", {"rules": [], "pages": pages}, 413)
    assert refusal["error"] == "too_large"
    assert "10 MB" in refusal["message"] and "escapes" in refusal["message"], refusal
    upload(site, rules=[], pages=pages[:60_000])


def a_page_counts_again_for_each_redirect_to_it():
    blog, news = ([f"{folder}{n}".ljust(84, "z") for n in range(100_000)] for folder in ("/blog/", "/news/"))
    site = site_with({"rules": [], "pages": blog})
    expect_limit(ADDRESSES, site, rules=[rule("prefix", "/blog/", "/news/")], pages=news)


def missing_pages_count_as_destinations():
    rules = [rule("prefix", "/a/", "/" + "z" * 1_900 + "/")]
    expect_limit(DESTINATIONS, site_with(), rules=rules, pages=["/"], addresses=[f"/a/{n}" for n in range(1, 14_001)])


def numbered(folder, count):
    return [f"{folder}{n:05}" for n in range(count)]


def each_limit_is_named_when_it_alone_is_just_passed():
    """Each batch fits until it gets one more address or rule. Catching has early stops of its own."""

    def expect_edge(limit, site, fitting, more):
        call(upload(site, **fitting))
        expect_limit(limit, site, **{field: fitting[field] + more.get(field, []) for field in fitting})

    def batch(rules=(), addresses=(), pages=("/",)):
        return {"rules": list(rules), "pages": list(pages), "addresses": list(addresses)}

    one_more = {"addresses": ["/x"]}
    first, second = ([rule("exact", source, "/") for source in numbered(folder, 50_000)] for folder in ("/a/", "/b/"))
    expect_edge(RULES, site_with(batch(first), batch(second)), batch(), {"rules": [rule("exact", "/x", "/")]})

    site = site_with(batch([rule("fallback", "/", "/")], numbered("/a/", 100_000)), batch([], numbered("/b/", 100_000)))
    expect_edge(REDIRECTS, site, batch(), one_more)

    # The page, the fallback and 12,498 lines come to 25,000,000 bytes with the second page.
    page = "/".ljust(1_992, "z")
    caught = batch([rule("fallback", "/", page)], numbered("/a/", 12_498), [page, "/bb".ljust(15, "b")])
    expect_edge(ADDRESSES, site_with(), caught, {"pages": ["/"]})
    expect_limit(ADDRESSES, site_with(), **caught | {"addresses": numbered("/a/", 30_000)})

    # 12,500 addresses each end 2,000 bytes long: by an unsound rule, by a live one that an unsound
    # one hides, at a dead end that's caught, and at a runaway's.
    lost, away, inward = numbered("/a/", 12_500), "/".ljust(1_994, "z") + "/", "/a/".ljust(1_994, "z") + "/"
    expect_edge(DESTINATIONS, site_with(), batch([rule("prefix", "/a/", away)], lost), one_more)
    for folder, rules in (
        (away, [rule("prefix", "/a/", "/a/")]),
        (away, [rule("fallback", away, "/")]),
        (inward, [rule("fallback", "/a/", "/")]),
    ):
        pages = ["/", folder + "00000"]
        site = site_with(batch([rule("prefix", "/a/", folder)], lost[:1], pages))
        expect_edge(DESTINATIONS, site, batch(rules, lost, pages), one_more)


with running_server():
    escapes_take_a_batch_past_10_mb()
    a_page_counts_again_for_each_redirect_to_it()
    missing_pages_count_as_destinations()
    each_limit_is_named_when_it_alone_is_just_passed()
