// An address is a path on a site. A web server treats "/%61" and "/a" as the same page, so a rule
// from one to the other would be a loop that comparing text can't see. `parse` therefore gives each
// address one spelling.

// The usual limit on a URL's length, in bytes.
pub const max_size = 2_000

pub type Address = Text where 1 <= it.size <= max_size

pub table AddressError | message: Literal {
  not_a_path           | "must be a path that begins with /"
  query_or_fragment    | "can't have a query or a fragment"
  blank_or_control     | "can't have a space or a control character, so write a space as %20"
  bad_escape           | "has a % that isn't followed by two hex digits"
  dot_or_empty_folder  | "can't have //, or a part that is . or .."
  too_long             | "is longer than 2,000 bytes"
}

// The table's text has spaces and newlines between its addresses, so each must be only visible
// ASCII.
pub spec fn is_one_word(address: [u8]) -> Bool {
  every c in address { '!' <= c <= '~' }
}

// What RFC 3986 allows in a path's segment without an escape.
const unescaped = ascii_set_where(c => c.is_letter() or c.is_digit() or "-._~!$&'()*+,;=:@".has(c))

// Returns the address with just the escapes that it needs, in uppercase.
pub fn parse(text: Str) -> Address {
  claim if succeeds { is_one_word(result) }

  path = text.strip_prefix("/") else fail AddressError.not_a_path
  if text.has('?') or text.has('#') { fail AddressError.query_or_fragment }
  if text.bytes.any(c => c == ' ' or is_control(c)) { fail AddressError.blank_or_control }

  // A browser reads a destination that begins with // as another site.
  if text.contains("//") { fail AddressError.dot_or_empty_folder }

  var spelled = ""
  for segment in path.split('/') {
    decoded = segment.bytes.percent_decode() else fail AddressError.bad_escape
    if decoded.any(c => is_control(c)) { fail AddressError.blank_or_control }
    encoded = decoded.percent_encode(unescaped)
    if encoded == "." or encoded == ".." { fail AddressError.dot_or_empty_folder }
    spelled.push('/')
    spelled.add(encoded)
  }

  Address.of(spelled) else fail AddressError.too_long
}

fn is_control(c: u8) -> Bool { c < ' ' or c == 0x7f }
