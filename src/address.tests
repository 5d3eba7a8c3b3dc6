test "an ordinary address is left as it is" {
  text = each("/", "/a", "/a/", "/A/b.html", "/a+b,c;d=e:f@g", "/a%20b", "/...", "/%FF")
  expect parse(text) == text
}

test "each address has one spelling" {
  expect parse("/%61") == "/a"
  expect parse(each("/café", "/caf%c3%a9", "/caf%C3%A9")) == "/caf%C3%A9"
  expect parse("/c%2B%2B") == "/c++"
  expect parse("/a%2fb") == "/a%2Fb"
  expect parse("/%2541") == "/%2541"
  expect parse(`/\other.example/"x"`) == "/%5Cother.example/%22x%22"
}

test "what isn't a plain path is refused" {
  expect parse(each("", "a", "https://example.com/a")) fails :not_a_path
  expect parse(each("/a?b=1", "/a#b")) fails :query_or_fragment
  expect parse(each("/a ", "/a\n/b /c", "/a\t", "/a%0d%0a", "/%00")) fails :blank_or_control
  expect parse(each("/%", "/%4", "/%zz")) fails :bad_escape
  expect parse(
    each("//other.example", "/a//b", "/./a", "/a/..", "/%2e%2E/")
  ) fails :dot_or_empty_folder
}

test "the limit on length counts the escapes" {
  expect parse("/" + "a".repeat(1_999)).size == 2_000
  expect parse("/" + "a".repeat(2_000)) fails :too_long
  expect parse("/" + "é".repeat(334)) fails :too_long
}

test "an address parses to itself, and has only visible ASCII" (text: Text) {
  address = parse("/{text}") catch _ { return }
  expect parse(address) == address
  expect address.bytes.all(c => '!' <= c <= '~')
}
