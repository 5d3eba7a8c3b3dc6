import ./examples { exact, live_with, prefix }

test "the table has a line for each address that arrives, in order" {
  rules = [exact("/z", "/old/a"), prefix("/old/", "/new/")]
  live = live_with(["/new/a"], rules, ["/old/a", "/old/gone", "/new/a"])
  expect live.table_text() == "/old/a /new/a\n/z /new/a\n"
  expect live.serves("/z") and live.serves("/new/a") and not live.serves("/old/gone")
  expect Live.empty().table_text() == ""
}

test "an exact rule is dropped once its address fails" {
  rules = [exact("/a", "/gone"), exact("/page", "/gone"), prefix("/old/", "/gone/")]
  live = live_with(["/page"], rules, ["/old/"])
  expect live.rules.list() == rules[1..]
}
