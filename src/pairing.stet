// Decides which items pair. Other code proposes the links, and whatever it proposes, each item ends
// up in one entry, and never beside another shade or strength.
import ./item { Item }
import ./product { may_pair }

pub table Doubt    | message: Str {
  tie              | "another item fits as well"
  unclear_contents | "the size or pack count is unclear"
  other_measure    | "the sizes aren't in the same measure"
  distant_size     | "the sizes are far apart"
  distant_cost     | "the unit cost would double or halve"
  other_kind       | "the kind of product is worded differently"
  maybe_renamed    | "the range may have been renamed"
  similar_name     | "the range names are only alike"
  only_code        | "the code is the same, but the range isn't"
  other_shade_name | "the shade is worded differently"
}

// A possible pair, by position in the catalog and in the price list. A lower rank fits better.
pub data Link { current: Size, offered: Size, rank: Int, doubt: Doubt? = none }

// An item is contested if it lost a tie, so it may not really be discontinued or new.
pub type Entry =
  | pair(current: Size, offered: Size, doubt: Doubt?)
  | only_current(current: Size, is_contested: Bool)
  | only_offered(offered: Size, is_contested: Bool)

pub fn Entry.current(self) -> Size? {
  match self {
    :pair(at, _, _) | :only_current(at, _) => at
    :only_offered(_, _) => none
  }
}

pub fn Entry.offered(self) -> Size? {
  match self {
    :pair(_, at, _) | :only_offered(at, _) => at
    :only_current(_, _) => none
  }
}

// The state of each item of one list.
type Side { is_paired: List<Bool>, is_contested: List<Bool> }

fn Side.new(size: Size) -> Side {
  Side { is_paired: List.filled(size, false), is_contested: List.filled(size, false) }
}

pub fn settle(catalog: [Item], price_list: [Item], links: [Link]) -> List<Entry> {
  var entries = List<Entry>(), current = Side(catalog.size), offered = Side(price_list.size)
  ranked = links
    .filter(link => may_pair(catalog[link.current].product, price_list[link.offered].product))
    .sorted_by(link => link.rank)
  for equals in ranked.chunks_by(link => link.rank) {
    open = equals.filter(link => is_open(link, current, offered))
    for link in tied(open) {
      current.is_contested[link.current] = true
      offered.is_contested[link.offered] = true
    }

    for link in open {
      if not is_open(link, current, offered) { continue }
      is_tie = current.is_contested[link.current] or offered.is_contested[link.offered]
      doubt = if is_tie and link.doubt is none { Doubt.tie } else { link.doubt }
      entries.push(:pair(link.current, link.offered, doubt))
      current.is_paired[link.current] = true
      offered.is_paired[link.offered] = true
    }
  }

  for at, is_paired in current.is_paired {
    if not is_paired { entries.push(:only_current(at, current.is_contested[at])) }
  }

  for at, is_paired in offered.is_paired {
    if not is_paired { entries.push(:only_offered(at, offered.is_contested[at])) }
  }

  entries
}

fn is_open(link: Link, current: Side, offered: Side) -> Bool {
  not current.is_paired[link.current] and not offered.is_paired[link.offered]
}

// Returns the links that share an item with another.
fn tied(links: [Link]) -> List<Link> {
  var from = Map<Size, Int>(), to = Map<Size, Int>()
  for link in links {
    from.increment(link.current)
    to.increment(link.offered)
  }

  links.filter(link => from.get(link.current) != 1 or to.get(link.offered) != 1)
}
