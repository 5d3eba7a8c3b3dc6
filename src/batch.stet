// What an editor stages: new rules, and the pages that now exist.
import ./address { Address, is_one_word }
import ./cover { covers }
import ./live { Live }
import ./rule_set { Rule, Source }

// - `pages` is every page that now exists, and replaces the live list.
// - `addresses` are old ones that the service wouldn't otherwise know, as from an access log.
// - `remove` names live rules to take away, before `rules` are added.
// - `ignore` covers junk addresses, which this batch doesn't follow.
pub data Batch {
  rules: List<Rule>,
  pages: List<Address>,
  addresses: List<Address> = [],
  remove: List<Source> = [],
  ignore: List<Address> = [],
}

// The addresses that the batch makes known, unless it ignores them.
pub spec fn Batch.names(self, address: Address) -> Bool {
  @pages.has(address)
    or @addresses.has(address)
    or any rule in @rules { rule.kind is :exact and rule.from == address }
}

// The list covers the address, and nobody wrote it on purpose.
pub spec fn Batch.ignores(self, address: Address, live: Live) -> Bool {
  source = Source { kind: :exact, from: address }
  covers(@ignore, address)
    and not @pages.has(address)
    and not has_source(@rules, source)
    and (@remove.has(source) or not live.rules.has(source))
}

pub spec fn has_source(rules: [Rule], source: Source) -> Bool {
  rules.any(rule => rule.source() == source)
}

pub spec fn Batch.has_only_words(self) -> Bool {
  every address: Address {
    if @names(address) { is_one_word(address) }
  }
}

// Whether each address in it is safe to write in the table, as one from `address.parse` is.
pub fn Batch.is_printable(self) -> Bool {
  claim if result { @has_only_words() }

  @pages.all(is_visible)
    and @addresses.all(is_visible)
    and @rules.all(rule => is_visible(rule.from))
}

fn is_visible(text: Address) -> Bool { text.bytes.all(c => '!' <= c <= '~') }
