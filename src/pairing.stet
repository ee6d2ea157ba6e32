// Decides which items pair. Other code proposes the links, and whatever it proposes, each item ends
// up in one entry, and never beside another shade or strength.
import ./item { Item }
import ./product { differ_in_grade, may_pair }

pub table Doubt    | message: Str {
  tie              | "another item fits as well"
  unclear_contents | "the size or pack count is unclear"
  other_measure    | "the sizes aren't in the same measure"
  distant_size     | "the sizes are far apart"
  distant_cost     | "the unit cost would double or halve"
  other_kind       | "the kind of product is worded differently"
  maybe_renamed    | "the range may have been renamed"
  similar_name     | "the range names are only alike"
  only_code        | "the code is the same, but the range isn't"
  other_shade_name | "the shade is worded differently"
}

// A possible pair, by position in the catalog and in the price list. A lower rank fits better.
pub data Link { current: Size, offered: Size, rank: Int, doubt: Doubt? = none }

// An item is contested if it lost a tie, so it may not really be discontinued or new.
pub type Entry =
  | pair(current: Size, offered: Size, doubt: Doubt?)
  | only_current(current: Size, is_contested: Bool)
  | only_offered(offered: Size, is_contested: Bool)

pub fn Entry.current(self) -> Size? {
  match self {
    :pair(at, _, _) | :only_current(at, _) => at
    :only_offered(_, _) => none
  }
}

pub fn Entry.offered(self) -> Size? {
  match self {
    :pair(_, at, _) | :only_offered(at, _) => at
    :only_current(_, _) => none
  }
}

// Whether the entry names real items, and no two of different shades or strengths.
pub spec fn is_fair(entry: Entry, catalog: [Item], price_list: [Item]) -> Bool {
  match entry {
    :pair(from, to, _) => from < catalog.size
      and to < price_list.size
      and not differ_in_grade(catalog[from].product, price_list[to].product)
    :only_current(at, _) => at < catalog.size
    :only_offered(at, _) => at < price_list.size
  }
}

// The entries so far, and which items of each list are in one.
type Ledger { entries: List<Entry> = [], has_current: List<Bool>, has_offered: List<Bool> }
  claim every at, is_in in @has_current {
    @entries.count(entry => entry.current() == at) == Int(is_in)
  }
  claim every at, is_in in @has_offered {
    @entries.count(entry => entry.offered() == at) == Int(is_in)
  }

fn Ledger.add(edit self, entry: Entry) {
  proved require if entry.current() is some(at) { @has_current.get(at) == false }
  proved require if entry.offered() is some(at) { @has_offered.get(at) == false }

  @entries.push(entry)
  if entry.current() is some(at) { @has_current[at] = true }
  if entry.offered() is some(at) { @has_offered[at] = true }
}

fn Ledger.accepts(self, link: Link, catalog: [Item], price_list: [Item]) -> Bool {
  not @has_current[link.current]
    and not @has_offered[link.offered]
    and may_pair(catalog[link.current].product, price_list[link.offered].product)
}

// Takes the links from the best rank down. An item that's in a tie at any rank is never sure.
pub fn settle(catalog: [Item], price_list: [Item], links: [Link]) -> List<Entry> {
  claim every entry in result { is_fair(entry, catalog, price_list) }
  claim every at in 0..catalog.size { result.count(entry => entry.current() == at) == 1 }
  claim every at in 0..price_list.size { result.count(entry => entry.offered() == at) == 1 }

  var ledger = Ledger {
    has_current: List.filled(catalog.size, false),
    has_offered: List.filled(price_list.size, false),
  }

  var contested_current = Set<Size>(), contested_offered = Set<Size>()
  for equals in links.sorted_by(link => link.rank).chunks_by(link => link.rank) {
    open = equals.filter(link => ledger.accepts(link, catalog, price_list))
    for link in tied(open) {
      contested_current.add(link.current)
      contested_offered.add(link.offered)
    }

    for link in open {
      if not ledger.accepts(link, catalog, price_list) { continue }
      is_tie = contested_current.has(link.current) or contested_offered.has(link.offered)
      doubt = if is_tie and link.doubt is none { Doubt.tie } else { link.doubt }
      ledger.add(:pair(link.current, link.offered, doubt))
    }
  }

  for at in 0..catalog.size {
    invariant every done in 0..at { ledger.has_current[done] }

    if not ledger.has_current[at] { ledger.add(:only_current(at, contested_current.has(at))) }
  }

  for at in 0..price_list.size {
    invariant every done in 0..at { ledger.has_offered[done] }

    if not ledger.has_offered[at] { ledger.add(:only_offered(at, contested_offered.has(at))) }
  }

  take ledger.entries
}

// Returns the links that share an item with another.
fn tied(links: [Link]) -> List<Link> {
  var from = Map<Size, Int>(), to = Map<Size, Int>()
  for link in links {
    from.increment(link.current)
    to.increment(link.offered)
  }

  links.filter(link => from.get(link.current) != 1 or to.get(link.offered) != 1)
}
