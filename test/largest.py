#!/usr/bin/env python3
"""Takes sites of the largest size through the built server, and kills the server on the way."""
from client import call, kill, rule, running_server, site_with, start, upload

PAGES, RULES = 100_000, 50_000


def pages_in(folder):
    return [f"{folder}an-article-with-a-title-{n}" for n in range(PAGES)]


BLOG, NEWS = pages_in("/blog/"), pages_in("/news/")

# One chain of exact rules leads to the blog's first page, and a short address to each of many more.
CHAIN = [f"/archive/chain/{n}" for n in range(RULES)]
CHAIN_RULES = [rule("exact", *pair) for pair in zip(CHAIN, CHAIN[1:] + BLOG[:1])]
SHORT = [f"/p/{n}" for n in range(1, RULES)]
SHORT_RULES = [rule("exact", *pair) for pair in zip(SHORT, BLOG[1:])]

# These are the redirects once the blog has moved to /news/. There's room for one more.
REDIRECTS = dict(zip(BLOG, NEWS)) | dict(zip(SHORT, NEWS[1:])) | dict.fromkeys(CHAIN, NEWS[0])
TABLE = "".join(f"{source} {REDIRECTS[source]}\n" for source in sorted(REDIRECTS))


def site_whose_blog_has_moved():
    site = site_with()
    batch = upload(site, rules=CHAIN_RULES, pages=BLOG)
    assert call(f"{batch}/accept", {"version": 0})["redirects"] == RULES

    batch = upload(site, rules=SHORT_RULES + [rule("prefix", "/blog/", "/news/")], pages=NEWS)
    assert call(batch)["broken"] == []
    assert call(f"{batch}/preview") == TABLE
    call(f"{batch}/accept", {"version": 1})
    return site


def the_table_outlasts_a_kill(site):
    kill()
    start()
    assert call(f"{site}/table") == TABLE
    assert len(call(f"{site}/rules")["rules"]) == 2 * RULES


def two_more_redirects_are_one_too_many(site):
    more = [rule("prefix", "/blog/", "/news/"), rule("exact", "/a", NEWS[0]), rule("exact", "/b", NEWS[0])]
    batch = upload(site, rules=more, pages=NEWS)
    assert call(batch, status=422)["error"] == "site_too_large"
    assert call(f"{batch}/accept", {"version": 2}, 422)["error"] == "site_too_large"


def sending_the_blog_elsewhere_repoints_every_redirect(site):
    report = call(upload(site, rules=[rule("prefix", "/blog/", "/posts/")], pages=pages_in("/posts/")))
    assert report["broken"] == sorted(NEWS)
    assert report["repointed"] == [
        {"address": source, "before": page, "after": page.replace("/news/", "/posts/")}
        for source, page in sorted(REDIRECTS.items())
    ]


def a_typo_makes_every_redirect_a_problem_that_still_goes_to_its_page(site):
    report = call(upload(site, rules=[rule("prefix", "/blog/", "/typo/")], pages=NEWS))
    assert {problem["address"]: problem["goes_to"] for problem in report["problems"]} == REDIRECTS
    assert report["broken"] == report["repointed"] == []


def a_list_to_ignore_that_covers_nothing_changes_nothing(site):
    longest = [f"{page}/" for page in BLOG]
    deepest = [f"/blog/{n}" + "/a" * 990 + "/" for n in range(3_000)]
    plain = call(upload(site, rules=[], pages=NEWS))
    for ignore in longest, deepest:
        assert call(upload(site, rules=[], pages=NEWS, ignore=ignore)) == plain


def ignoring_the_old_blog_breaks_just_that(site):
    """The other redirects have exact rules, so they're never ignored."""
    for ignore in BLOG, ["/"]:
        batch = upload(site, rules=[], pages=NEWS, ignore=ignore)
        report = call(batch)
        assert report["broken"] == sorted(BLOG) and report["problems"] == []
        assert call(f"{batch}/preview").splitlines() == [
            line for line in TABLE.splitlines() if not line.startswith("/blog/")
        ]


def caught_addresses_count_as_redirects(site):
    """Catching the old pages too would be too many. One rule makes way for the fallback."""
    closing = {"rules": [rule("fallback", "/news/", "/home")], "remove": [{"kind": "exact", "from": SHORT[0]}]}
    assert call(upload(site, **closing, pages=["/home"]), status=422)["error"] == "site_too_large"


def every_address_runs_away_and_is_retired(site):
    batch = upload(site, rules=[rule("prefix", "/", "/en/")], pages=[], addresses=pages_in("/log/"))
    report = call(batch)
    assert report["broken"] == sorted([*REDIRECTS, *NEWS])
    assert {problem["fault"] for problem in report["problems"]} == {"runaway"}
    call(f"{batch}/accept", {"version": 2, "retire": report["broken"]})
    assert call(f"{site}/table") == ""


def runaways_that_are_900_folders_deep_for_50_hops_get_a_report():
    rules = [rule("prefix", "/log/", "/a" * 900 + "/"), rule("prefix", "/a/", "/a/a/")]
    report = call(upload(site_with(), rules=rules, pages=[], addresses=pages_in("/log/")))
    assert [found["flaw"] for found in report["flawed_rules"]] == ["runaway", "runaway"]
    assert len(report["problems"]) == PAGES


def a_full_table_is_caught_once_the_blog_closes(site):
    """Half are caught by way of the old rules, so none of those is flawed, and half as lost pages."""
    batch = upload(site, rules=[rule("fallback", "/blog/", "/home")], pages=["/home"], addresses=["/blog/"])
    lost = sorted([*CHAIN, *SHORT, *BLOG, "/blog/"])
    report = call(batch)
    assert len(lost) == 2 * PAGES
    assert report["caught"] == [{"address": source, "fallback": "/blog/", "goes_to": "/home"} for source in lost]
    assert report["flawed_rules"] == report["problems"] == report["broken"] == report["repointed"] == []
    table = "".join(f"{source} /home\n" for source in lost)
    assert call(f"{batch}/preview") == table
    call(f"{batch}/accept", {"version": 2})
    assert call(f"{site}/table") == table
    assert len(call(f"{site}/rules")["rules"]) == 2 * RULES
    assert call(upload(site, rules=[], pages=["/home"]))["caught"] == []


def ignored_addresses_take_no_room_in_a_full_table(site):
    batch = upload(site, rules=[], pages=["/home"], addresses=pages_in("/blog/x/"), ignore=BLOG[1:] + ["/blog/x/"])
    assert call(f"{batch}/accept", {"version": 3, "retire": BLOG[1:]})["redirects"] == PAGES + 1


def each_of_the_most_fallbacks_catches_an_address_through_a_long_chain():
    site = site_with({"rules": CHAIN_RULES, "pages": BLOG[:1]})
    rules = [rule("fallback", f"/shop/{n}/", link) for n, link in enumerate(CHAIN)]
    batch = upload(site, rules=rules, pages=BLOG[:1], addresses=[f"/shop/{n}/a" for n in range(RULES)])
    report = call(batch)
    assert report["sound_rules"] == len(report["caught"]) == RULES
    assert call(f"{batch}/accept", {"version": 1})["redirects"] == 2 * RULES


with running_server():
    moved = site_whose_blog_has_moved()
    the_table_outlasts_a_kill(moved)
    two_more_redirects_are_one_too_many(moved)
    sending_the_blog_elsewhere_repoints_every_redirect(moved)
    a_typo_makes_every_redirect_a_problem_that_still_goes_to_its_page(moved)
    a_list_to_ignore_that_covers_nothing_changes_nothing(moved)
    ignoring_the_old_blog_breaks_just_that(moved)
    caught_addresses_count_as_redirects(moved)
    every_address_runs_away_and_is_retired(moved)  # This empties the site.

    closing = site_with({"rules": CHAIN_RULES, "pages": BLOG}, {"rules": SHORT_RULES, "pages": BLOG})
    a_full_table_is_caught_once_the_blog_closes(closing)
    ignored_addresses_take_no_room_in_a_full_table(closing)  # This needs that full table.

    runaways_that_are_900_folders_deep_for_50_hops_get_a_report()
    each_of_the_most_fallbacks_catches_an_address_through_a_long_chain()
