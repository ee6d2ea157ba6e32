// Decides which items pair. Other code proposes the links, and whatever it proposes, each item ends
// up in one entry, and never beside another shade or strength.
import ./item { Item }
import ./product { differ_in_grade, may_pair }
import ./rank { Rank }

pub table Doubt    | message: Str {
  tie              | "another item fits as well"
  unclear_contents | "the size or pack count is unclear"
  other_measure    | "the sizes aren't in the same measure"
  distant_size     | "the sizes are far apart"
  distant_cost     | "the unit cost would double or halve"
  other_kind       | "the kind of product is worded differently"
  maybe_renamed    | "the range may have been renamed"
  similar_name     | "the range names are only alike"
  only_code        | "the code is the same, but the range isn't"
  other_shade_name | "the shade is worded differently"
  zero_cost        | "the new cost is 0"
  lost_partner     | "a decision took its partner"
}

// A possible pair, by position in the catalog and in the price list. A lower rank fits better.
pub data Link { current: Size, offered: Size, rank: Rank, doubt: Doubt? = none }

// An item that's alone and in doubt, as after losing a tie, may not really be discontinued or new.
pub type Entry =
  | pair(current: Size, offered: Size, doubt: Doubt?)
  | only_current(current: Size, doubt: Doubt?)
  | only_offered(offered: Size, doubt: Doubt?)

pub fn Entry.current(self) -> Size? {
  match self {
    :pair(at, _, _) | :only_current(at, _) => at
    :only_offered(_, _) => none
  }
}

pub fn Entry.offered(self) -> Size? {
  match self {
    :pair(_, at, _) | :only_offered(at, _) => at
    :only_current(_, _) => none
  }
}

// Whether the entry names real items, and no two of different shades or strengths.
pub spec fn is_fair(entry: Entry, catalog: [Item], price_list: [Item]) -> Bool {
  match entry {
    :pair(from, to, _) => from < catalog.size
      and to < price_list.size
      and not differ_in_grade(catalog[from].product, price_list[to].product)
    :only_current(at, _) => at < catalog.size
    :only_offered(at, _) => at < price_list.size
  }
}

// Whether the link joins two real items of one shade and strength.
pub spec fn is_allowed(link: Link, catalog: [Item], price_list: [Item]) -> Bool {
  link.current < catalog.size
    and link.offered < price_list.size
    and not differ_in_grade(catalog[link.current].product, price_list[link.offered].product)
}

// A pair needs a link between its items, and a sure pair needs one that's in no doubt.
pub spec fn is_proposed(entry: Entry, links: [Link]) -> Bool {
  :pair(from, to, doubt) = entry else return true
  any link in links {
    link.current == from and link.offered == to and (doubt is not none or link.doubt is none)
  }
}

// Whether either of the link's items has a partner.
pub spec fn is_answered(link: Link, entries: [Entry]) -> Bool {
  any entry in entries {
    entry is :pair(from, to, _) and (from == link.current or to == link.offered)
  }
}

// Whether the other link leaves this one's items alone, or else joins the same two with no doubt.
pub spec fn agrees_with(other: Link, link: Link) -> Bool {
  (other.current != link.current and other.offered != link.offered)
    or (other.current == link.current and other.offered == link.offered and other.doubt is none)
}

// Whether the link is in no doubt, and nothing else fits either of its items as well.
pub spec fn is_unrivaled(link: Link, links: [Link], catalog: [Item], price_list: [Item]) -> Bool {
  is_allowed(link, catalog, price_list) and link.doubt is none and every other in links {
    if other.rank <= link.rank and is_allowed(other, catalog, price_list) {
      agrees_with(other, link)
    }
  }
}

// The entries so far, which items of each list are in one, and which have been in a tie.
type Ledger {
  entries: List<Entry> = [],
  has_current: List<Bool>,
  has_offered: List<Bool>,
  contested_current: Set<Size> = Set(),
  contested_offered: Set<Size> = Set(),
}
  claim every at, is_in in @has_current {
    @entries.count(entry => entry.current() == at) == Int(is_in)
  }
  claim every at, is_in in @has_offered {
    @entries.count(entry => entry.offered() == at) == Int(is_in)
  }

fn Ledger.add(edit self, entry: Entry) {
  proved require if entry.current() is some(at) { @has_current.get(at) == false }
  proved require if entry.offered() is some(at) { @has_offered.get(at) == false }

  @entries.push(entry)
  if entry.current() is some(at) { @has_current[at] = true }
  if entry.offered() is some(at) { @has_offered[at] = true }
}

fn Ledger.accepts(self, link: Link, catalog: [Item], price_list: [Item]) -> Bool {
  not @has_current[link.current]
    and not @has_offered[link.offered]
    and may_pair(catalog[link.current].product, price_list[link.offered].product)
}

spec fn Ledger.has_either(self, link: Link) -> Bool {
  @has_current.get(link.current) == true or @has_offered.get(link.offered) == true
}

// Whether the link could still become a sure pair.
spec fn Ledger.is_untouched(self, link: Link) -> Bool {
  not @has_either(link)
    and not @contested_current.has(link.current)
    and not @contested_offered.has(link.offered)
}

spec fn Ledger.has_sure_pair(self, link: Link) -> Bool {
  @entries.has(:pair(link.current, link.offered, none))
}

// Pairs what it can of some links that have the same rank.
fn Ledger.pair_equals(edit self, equals: [Link], catalog: [Item], price_list: [Item]) {
  claim @has_current.size == (old self).has_current.size
  claim @has_offered.size == (old self).has_offered.size
  claim every entry in (old self).entries { @entries.has(entry) }
  claim every entry in @entries {
    (old self).entries.has(entry)
      or (entry is :pair(_, _, _)
        and is_fair(entry, catalog, price_list)
        and is_proposed(entry, equals))
  }

  claim every link: Link {
    if (old self).has_either(link) { @has_either(link) }
  }

  claim every link in equals {
    if is_allowed(link, catalog, price_list) { @has_either(link) }
  }

  // Nothing here spoils a link that it has no rival for, even one of a later rank.
  claim every link: Link {
    if (old self).is_untouched(link)
        and is_allowed(link, catalog, price_list)
        and every other in equals {
          if is_allowed(other, catalog, price_list) { agrees_with(other, link) }
        } {
      @has_sure_pair(link) or @is_untouched(link)
    }
  }

  open = equals.filter(link => @accepts(link, catalog, price_list))
  ties = tied(open)
  @contested_current.extend(ties.map(link => link.current))
  @contested_offered.extend(ties.map(link => link.offered))

  spec before = self
  prove every link: Link {
    if (old self).is_untouched(link) and every other in open { agrees_with(other, link) } {
      before.is_untouched(link)
    }
  }

  for done, link in open {
    invariant every entry in @entries {
      before.entries.has(entry)
        or (entry is :pair(_, _, _)
          and is_fair(entry, catalog, price_list)
          and is_proposed(entry, equals))
    }

    invariant every other in open[..done] { @has_either(other) }
    invariant every best: Link {
      if before.is_untouched(best) and every other in open { agrees_with(other, best) } {
        @has_sure_pair(best) or @is_untouched(best)
      }
    }

    if not @accepts(link, catalog, price_list) { continue }
    is_tie = @contested_current.has(link.current) or @contested_offered.has(link.offered)
    doubt = if is_tie and link.doubt is none { Doubt.tie } else { link.doubt }
    @add(:pair(link.current, link.offered, doubt))
  }
}

// Takes the links from the best rank down. An item that's in a tie at any rank is never sure.
fn pair_up(catalog: [Item], price_list: [Item], links: [Link]) -> Ledger {
  claim result.has_current.size == catalog.size and result.has_offered.size == price_list.size
  claim every entry in result.entries {
    entry is :pair(_, _, _) and is_fair(entry, catalog, price_list) and is_proposed(entry, links)
  }

  claim every link in links {
    if is_allowed(link, catalog, price_list) { result.has_either(link) }
  }

  claim every link in links {
    if is_unrivaled(link, links, catalog, price_list) { result.has_sure_pair(link) }
  }

  var ledger = Ledger {
    has_current: List.filled(catalog.size, false),
    has_offered: List.filled(price_list.size, false),
  }

  // There may be millions of links, but only a few ranks, so grouping is quicker than sorting.
  by_rank = links.group_by(link => link.rank)
  order = by_rank.keys().sorted()
  ranks = order.map(rank => by_rank[rank][..])
  prove every at, equals in ranks {
    every link in equals { link.rank == order[at] }
  }

  prove every equals in ranks {
    every link in equals { links.has(link) }
  }

  prove every link in links {
    any equals in ranks { equals.has(link) }
  }

  for done, equals in ranks {
    invariant every entry in ledger.entries {
      entry is :pair(_, _, _) and is_fair(entry, catalog, price_list) and is_proposed(entry, links)
    }

    invariant every earlier in 0..done {
      every link in ranks[earlier] {
        if is_allowed(link, catalog, price_list) { ledger.has_either(link) }
      }
    }

    invariant every later in 0..ranks.size {
      every link in ranks[later] {
        if is_unrivaled(link, links, catalog, price_list) {
          ledger.has_sure_pair(link) or (later >= done and ledger.is_untouched(link))
        }
      }
    }

    prove every later in done..ranks.size {
      every link in ranks[later] {
        if is_unrivaled(link, links, catalog, price_list) {
          every other in equals {
            if is_allowed(other, catalog, price_list) { agrees_with(other, link) }
          }
        }
      }
    }

    ledger.pair_equals(equals, catalog, price_list)
  }

  ledger
}

// Gives each item one entry, with a partner if the links find it one.
pub fn settle(catalog: [Item], price_list: [Item], links: [Link]) -> List<Entry> {
  claim every entry in result { is_fair(entry, catalog, price_list) }
  claim every entry in result { is_proposed(entry, links) }
  claim every at in 0..catalog.size { result.count(entry => entry.current() == at) == 1 }
  claim every at in 0..price_list.size { result.count(entry => entry.offered() == at) == 1 }

  // Two items that could pair are never both left alone, and a clear best match is a sure pair.
  claim every link in links {
    if is_allowed(link, catalog, price_list) { is_answered(link, result) }
  }

  claim every link in links {
    if is_unrivaled(link, links, catalog, price_list) {
      result.has(:pair(link.current, link.offered, none))
    }
  }

  var ledger = pair_up(catalog, price_list, links)
  spec pairs = ledger.entries
  prove every link in links {
    if is_allowed(link, catalog, price_list) { is_answered(link, pairs) }
  }

  for at in 0..catalog.size {
    invariant every done in 0..at { ledger.has_current[done] }

    if not ledger.has_current[at] {
      ledger.add(:only_current(at, if ledger.contested_current.has(at) { :tie } else { none }))
    }
  }

  for at in 0..price_list.size {
    invariant every done in 0..at { ledger.has_offered[done] }

    if not ledger.has_offered[at] {
      ledger.add(:only_offered(at, if ledger.contested_offered.has(at) { :tie } else { none }))
    }
  }

  take ledger.entries
}

// Whether the two links give one item different partners.
spec fn competes(link: Link, other: Link) -> Bool {
  (link.current == other.current) != (link.offered == other.offered)
}

// Returns the links that compete with another for an item.
fn tied(links: [Link]) -> List<Link> {
  claim every link in result {
    links.has(link) and any other in links { competes(link, other) }
  }

  claim every link in links {
    if any other in links { competes(link, other) } { result.has(link) }
  }

  var from = Map<Size, Size>(), to = Map<Size, Size>()
  var torn_current = Set<Size>(), torn_offered = Set<Size>()
  for done, link in links {
    invariant every at, partner in from {
      any other in links { other.current == at and other.offered == partner }
    }

    invariant every at, partner in to {
      any other in links { other.offered == at and other.current == partner }
    }

    invariant every at in torn_current {
      from.get(at) is some(partner)
        and any other in links { other.current == at and other.offered != partner }
    }

    invariant every at in torn_offered {
      to.get(at) is some(partner)
        and any other in links { other.offered == at and other.current != partner }
    }

    invariant every other in links[..done] {
      from.get(other.current) == other.offered or torn_current.has(other.current)
    }

    invariant every other in links[..done] {
      to.get(other.offered) == other.current or torn_offered.has(other.offered)
    }

    if from.get_or_insert(link.current, link.offered) != link.offered {
      torn_current.add(link.current)
    }

    if to.get_or_insert(link.offered, link.current) != link.current {
      torn_offered.add(link.offered)
    }
  }

  links.filter(link => torn_current.has(link.current) or torn_offered.has(link.offered))
}
