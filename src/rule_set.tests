import ./examples { exact, fallback, prefix, set_of }

test "an exact rule beats a prefix, and a longer prefix a shorter one, in either order" {
  rules: List<Rule> = [
    prefix("/", "/r/"),
    prefix("/a/", "/s/"),
    prefix("/a/b/", "/l/"),
    exact("/a/b/c", "/e"),
  ]
  set = set_of(if each(true, false) { rules } else { rules.reversed() })
  expect set.best_for("/a/b/c") == rules[3]
  expect set.best_for("/a/b/cd") == rules[2] and set.best_for("/a/b/") == rules[2]
  expect set.best_for("/a/b") == rules[1]
  expect set.best_for("/ab/c") == rules[0]
}

test "an exact rule for a folder doesn't match what's in it" {
  expect set_of([exact("/a/", "/b/")]).best_for("/a/c") is none
}

test "a prefix rule keeps the rest of the address" {
  expect exact("/a", "/b").apply("/a") == "/b"
  expect prefix("/blog/", "/news/").apply("/blog/2020/a") == "/news/2020/a"
  expect prefix("/", "/en/").apply("/" + "a".repeat(1_999)) is none
}

test "a rule replaces the one with the same kind and source" {
  var set = set_of([prefix("/a/", "/b/"), exact("/a/", "/c"), exact("/a/", "/d")])
  expect set.list() == [exact("/a/", "/d"), prefix("/a/", "/b/")]

  set.remove(Source { kind: :exact, from: "/a/" })
  expect set.list() == [prefix("/a/", "/b/")]
}

test "a fallback may share its source, is listed last, and is never a hop" {
  rules = [exact("/a/", "/1"), prefix("/a/", "/2/"), fallback("/", "/3"), fallback("/a/", "/4")]
  var set = set_of(rules.reversed())
  expect set.list() == rules and set.best_for("/a/x") == rules[1] and set.best_for("/x") is none

  set.remove(rules[3].source())
  expect set.list() == rules[..3] and set.has(rules[2].source()) and not set.has(rules[3].source())
}
