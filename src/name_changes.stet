// Judges the pairs whose range's name gains or loses words. One such pair may be two products, as
// with a clipper and its blade, so it needs a witness: another product that changes the same way.
import ./item { Item }
import ./pairing { Doubt, Entry, Link }
import ./product { Product, are_same_words, may_pair }
import ./wording { Change }

// The pairs that make each change, by position in the catalog and in the price list.
pub type Witnesses { by_change: Map<Change, List<(Size, Size)>> }

pub fn find_witnesses(
  entries: [Entry],
  links: [Link],
  catalog: [Item],
  price_list: [Item],
) -> Witnesses {
  var changes = Map<(Size, Size), Change>(), doubtful = Set<(Size, Size)>()
  for entry in entries {
    :pair(from, to, doubt) = entry else continue
    change = change_in(catalog[from], price_list[to], doubt) else continue
    changes[(from, to)] = change
    if doubt is not none { doubtful.add((from, to)) }
  }

  torn = torn_between_names(doubtful, links, catalog, price_list)
  var by_change = Map<Change, List<(Size, Size)>>()
  for pair, change in changes {
    if not torn.has(pair) { by_change.get_or_insert(change, []).push(pair) }
  }

  Witnesses { by_change }
}

// Returns the pair's doubt, given the one that it has so far.
pub fn Witnesses.judge(
  self,
  from: Size,
  to: Size,
  doubt: Doubt?,
  catalog: [Item],
  price_list: [Item],
) -> Doubt? {
  claim if doubt is not none { result is not none }
  claim if are_same_words(catalog[from].product.name, price_list[to].product.name) {
    result == doubt
  }

  (was, now) = (catalog[from], price_list[to])
  change = change_in(was, now, doubt) else return doubt
  is_borne_out = @by_change.get(change) is some(pairs) and pairs.any(((other_from, other_to)) => {
    are_other_products(was.product, catalog[other_from].product)
      and are_other_products(now.product, price_list[other_to].product)
  })

  if not is_borne_out { return :similar_name }
  if doubt is none | some(:tie) and was.is_far_in_cost_from(now) { :distant_cost } else { doubt }
}

// Two ranges that may be unrelated show no change of name.
fn change_in(was: Item, now: Item, doubt: Doubt?) -> Change? {
  if doubt is some(:maybe_renamed | :similar_name | :only_code) { return none }
  wording.change(was.product.name, now.product.name)
}

// Whether the two differ in more than their contents, their spelling and the kind of polish.
fn are_other_products(first: Product, second: Product) -> Bool {
  (first.kind != second.kind and not (first.is_named_polish() and second.is_named_polish()))
    or not may_pair(first, second)
    or (first.name != second.name
      and wording.compare(first.name, second.name)?.is_respelling != true)
}

// Returns the pairs with an item that another name fits as well. Hydra Mask is no witness for Kids
// if it could as well have become Hydra Men Mask.
fn torn_between_names(
  pairs: Set<(Size, Size)>,
  links: [Link],
  catalog: [Item],
  price_list: [Item],
) -> Set<(Size, Size)> {
  var torn = Set<(Size, Size)>()
  if pairs.is_empty() { return torn }
  taken = links.filter(link => pairs.has((link.current, link.offered)))
  by_current = Map.of(taken, link => (link.current, link))
  by_offered = Map.of(taken, link => (link.offered, link))
  for rival in links {
    (was, now) = (catalog[rival.current].product, price_list[rival.offered].product)
    for found in [by_current.get(rival.current), by_offered.get(rival.offered)] {
      link = found else continue
      has_other_name = was.name != catalog[link.current].product.name
        or now.name != price_list[link.offered].product.name
      if rival.rank <= link.rank and has_other_name and may_pair(was, now) {
        torn.add((link.current, link.offered))
      }
    }
  }

  torn
}
