// Reads a batch as an editor sends it. One bad address refuses the whole upload, since a page that
// was skipped would look as if it had been deleted.
import error
import json { Json }
import ./address { Address, is_one_word }
import ./batch { Batch }
import ./rule_set { Kind, Rule, Source }

pub const max_batch_bytes = 10_000_000

type Rules<T> = List<T> where it.size <= 50_000, "can have at most 50,000 items"
type Addresses = List<Text> where it.size <= 100_000, "can have at most 100,000 items"

pub data SentRule is Json { kind: Kind, from: Text, to: Text }
pub data SentSource is Json { kind: Kind, from: Text }

pub data Upload is Json {
  rules: Rules<SentRule>,
  pages: Addresses,
  addresses: Addresses = [],
  remove: Rules<SentSource> = [],
  ignore: Addresses = [],
}

// Fails with a 400 that names the first bad field.
pub fn Upload.to_batch(self) -> Batch {
  claim if succeeds { result.has_only_words() }

  var rules = List<Rule>(), remove = List<Source>()
  for index, sent in @rules {
    from = read_for_rule(sent.kind, sent.from, "rules[{index}].from")
    field = "rules[{index}].to"
    to = if sent.kind is :fallback {
      read_address(sent.to, field)
    } else {
      read_for_rule(sent.kind, sent.to, field)
    }

    rules.push(Rule { kind: sent.kind, from, to })
  }

  for index, sent in @remove {
    from = read_for_rule(sent.kind, sent.from, "remove[{index}].from")
    remove.push(Source { kind: sent.kind, from })
  }

  pages = read_addresses(@pages, "pages")
  addresses = read_addresses(@addresses, "addresses")
  ignore = read_addresses(@ignore, "ignore")
  batch = Batch { rules, pages, addresses, remove, ignore }

  // The request had the same limit, so only escapes can take it past here.
  if text_size(batch) > max_batch_bytes {
    fail error.new(
      413,
      "the batch is over 10 MB once its addresses have their escapes, as in %C3%A9 for é",
      "too_large",
    )
  }

  batch
}

pub fn read_addresses(texts: [Text], field: Str) -> List<Address> {
  claim if succeeds {
    every address in result { is_one_word(address) }
  }

  var addresses = List<Address>()
  for index, text in texts { addresses.push(read_address(text, "{field}[{index}]")) }
  addresses
}

fn read_for_rule(kind: Kind, text: Str, field: Str) -> Address {
  path = read_address(text, field)
  if kind is not :exact and not path.ends_with("/") {
    fail error.with_field(
      error.bad_request("must end with / in a {kind} rule", "bad_address"),
      field,
    )
  }

  path
}

fn read_address(text: Str, field: Str) -> Address {
  address.parse(text) catch e {
    fail error.with_field(error.bad_request("{e.message}", "bad_address"), field)
  }
}

fn text_size(batch: Batch) -> Int {
  batch.rules.sum(rule => rule.from.size + rule.to.size)
    + batch.remove.sum(source => source.from.size)
    + batch.pages.sum(page => page.size)
    + batch.addresses.sum(known => known.size)
    + batch.ignore.sum(item => item.size)
}
