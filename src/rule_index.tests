import ./examples { exact, prefix, set_of }

test "a folder's rule stops at its edges, where the enclosing folder's takes over" {
  rules = [
    prefix("/a/", "/1/"),
    prefix("/a/b/", "/2/"),
    prefix("/a/b0/", "/3/"),
    exact("/a/b/c", "/"),
  ]
  set = set_of(rules)
  index = RuleIndex(set)
  expect index.best_for(each("/", "/a", "/a.", "/a0", "/b/")) is none
  expect index.best_for(each("/a/", "/a/b", "/a/b./", "/a/b0", "/a/b1/", "/a/~")) == rules[0]
  expect index.best_for(each("/a/b/", "/a/b/c/", "/a/b/~")) == rules[1]
  expect index.best_for("/a/b0/x") == rules[2] and index.best_for("/a/b/c") == rules[3]
}
