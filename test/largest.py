#!/usr/bin/env python3
"""Takes a site of the largest size through the built server, and kills the server on the way."""
from client import call, rule, sign_up, start, upload

PAGES, RULES = 100_000, 50_000


def pages_in(folder):
    return [f"{folder}an-article-with-a-title-{n}" for n in range(PAGES)]


server = start()
try:
    sign_up()
    site = "/sites/" + call("/sites", {"name": "example.com"}, 201)["id"]
    blog, news = pages_in("/blog/"), pages_in("/news/")

    # The first batch's rules are one chain.
    chain = [f"/archive/chain/{n}" for n in range(RULES)]
    links = [rule("exact", *pair) for pair in zip(chain, chain[1:] + blog[:1])]
    batch = upload(site, rules=links, pages=blog)
    assert call(f"{batch}/accept", {"version": 0})["redirects"] == RULES

    # The second moves every page, and fills the table.
    short = [f"/p/{n}" for n in range(RULES)]
    moves = [rule("exact", *pair) for pair in zip(short[1:], blog[1:])]
    batch = upload(site, rules=moves + [rule("prefix", "/blog/", "/news/")], pages=news)
    assert call(batch)["broken"] == []
    expected = dict(zip(blog, news)) | dict(zip(short[1:], news[1:])) | dict.fromkeys(chain, news[0])
    table = "".join(f"{source} {expected[source]}\n" for source in sorted(expected))
    assert call(f"{batch}/preview") == table
    call(f"{batch}/accept", {"version": 1})

    server.kill()
    server.wait()
    server = start()
    assert call(f"{site}/table") == table
    assert len(call(f"{site}/rules")["rules"]) == 2 * RULES

    # Two more redirects are one too many.
    more = [rule("prefix", "/blog/", "/news/"), rule("exact", "/a", news[0]), rule("exact", "/b", news[0])]
    batch = upload(site, rules=more, pages=news)
    assert call(batch, status=422)["error"] == "site_too_large"
    assert call(f"{batch}/accept", {"version": 2}, 422)["error"] == "site_too_large"

    # Sending the blog to another folder parts every redirect from its page.
    report = call(upload(site, rules=[rule("prefix", "/blog/", "/posts/")], pages=pages_in("/posts/")))
    assert report["broken"] == sorted(news)
    assert report["repointed"] == [
        {"address": source, "before": page, "after": page.replace("/news/", "/posts/")}
        for source, page in sorted(expected.items())
    ]

    # With a typo in that rule, every redirect is a problem, and still goes to its page.
    report = call(upload(site, rules=[rule("prefix", "/blog/", "/typo/")], pages=news))
    assert {problem["address"]: problem["goes_to"] for problem in report["problems"]} == expected
    assert report["broken"] == report["repointed"] == []

    # The longest list to ignore changes nothing if it covers nothing, and nor does the deepest.
    plain = call(upload(site, rules=[], pages=news))
    for ignore in [f"{page}/" for page in blog], [f"/blog/{n}" + "/a" * 990 + "/" for n in range(3_000)]:
        assert call(upload(site, rules=[], pages=news, ignore=ignore)) == plain

    # Ignoring the old blog breaks just that, since the other redirects have exact rules.
    for ignore in blog, ["/"]:
        batch = upload(site, rules=[], pages=news, ignore=ignore)
        report = call(batch)
        assert report["broken"] == sorted(blog) and report["problems"] == []
        assert call(f"{batch}/preview").splitlines() == [
            line for line in table.splitlines() if not line.startswith("/blog/")
        ]

    # Caught addresses count as redirects, so catching the old pages too would be too many. One rule
    # makes way for the fallback.
    closing = {"rules": [rule("fallback", "/news/", "/home")], "remove": [{"kind": "exact", "from": short[1]}]}
    assert call(upload(site, **closing, pages=["/home"]), status=422)["error"] == "site_too_large"

    # The last has no pages and a rule that feeds itself, so every address runs away and is retired.
    batch = upload(site, rules=[rule("prefix", "/", "/en/")], pages=[], addresses=pages_in("/log/"))
    report = call(batch)
    assert report["broken"] == sorted([*expected, *news])
    assert {problem["fault"] for problem in report["problems"]} == {"runaway"}
    call(f"{batch}/accept", {"version": 2, "retire": report["broken"]})
    assert call(f"{site}/table") == ""

    # A runaway makes addresses deep. These are 900 folders deep for 50 hops, and still get a report.
    site = "/sites/" + call("/sites", {"name": "deep.example"}, 201)["id"]
    rules = [rule("prefix", "/log/", "/a" * 900 + "/"), rule("prefix", "/a/", "/a/a/")]
    report = call(upload(site, rules=rules, pages=[], addresses=pages_in("/log/")))
    assert [found["flaw"] for found in report["flawed_rules"]] == ["runaway", "runaway"]
    assert len(report["problems"]) == PAGES

    # A full table is caught once every page but one is gone: half by way of its rules, and half as
    # lost pages. The old rules all help, so none is flawed.
    site = "/sites/" + call("/sites", {"name": "closing.example"}, 201)["id"]
    call(upload(site, rules=links, pages=blog) + "/accept", {"version": 0})
    shorts = [rule("exact", *pair) for pair in zip(short[1:], blog[1:])]
    call(upload(site, rules=shorts, pages=blog) + "/accept", {"version": 1})
    batch = upload(site, rules=[rule("fallback", "/blog/", "/home")], pages=["/home"], addresses=["/blog/"])
    lost = sorted([*chain, *short[1:], *blog, "/blog/"])
    report = call(batch)
    assert len(lost) == 2 * PAGES
    assert report["caught"] == [{"address": source, "fallback": "/blog/", "goes_to": "/home"} for source in lost]
    assert report["flawed_rules"] == report["problems"] == report["broken"] == report["repointed"] == []
    table = "".join(f"{source} /home\n" for source in lost)
    assert call(f"{batch}/preview") == table
    call(f"{batch}/accept", {"version": 2})
    assert call(f"{site}/table") == table
    assert len(call(f"{site}/rules")["rules"]) == 2 * RULES
    assert call(upload(site, rules=[], pages=["/home"]))["caught"] == []

    # Ignored addresses take no room in that full table, and retiring some makes more.
    batch = upload(site, rules=[], pages=["/home"], addresses=pages_in("/blog/x/"), ignore=blog[1:] + ["/blog/x/"])
    assert call(f"{batch}/accept", {"version": 3, "retire": blog[1:]})["redirects"] == PAGES + 1

    # Each of the most fallbacks that a batch can have leads into a long chain, and catches an address.
    site = "/sites/" + call("/sites", {"name": "folders.example"}, 201)["id"]
    call(upload(site, rules=links, pages=blog[:1]) + "/accept", {"version": 0})
    rules = [rule("fallback", f"/shop/{n}/", link) for n, link in enumerate(chain)]
    batch = upload(site, rules=rules, pages=blog[:1], addresses=[f"/shop/{n}/a" for n in range(RULES)])
    report = call(batch)
    assert report["sound_rules"] == len(report["caught"]) == RULES
    assert call(f"{batch}/accept", {"version": 1})["redirects"] == 2 * RULES
finally:
    server.kill()
    server.wait()
