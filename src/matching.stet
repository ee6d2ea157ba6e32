// Runs the pairing from start to end, before any decisions. `links` proposes pairs, `pairing`
// settles them, and then some of those pairs are put in doubt.
import ./item { Item }
import ./links
import ./name_changes { Witnesses }
import ./pairing { Doubt, Entry }
import ./product { are_comparable, are_same_product, is_unchanged }

pub fn entries_for(catalog: [Item], price_list: [Item]) -> List<Entry> {
  claim every entry in result { pairing.is_fair(entry, catalog, price_list) }
  claim every at in 0..catalog.size { result.count(entry => entry.current() == at) == 1 }
  claim every at in 0..price_list.size { result.count(entry => entry.offered() == at) == 1 }
  claim every entry in result {
    if entry is :pair(from, to, none) {
      from < catalog.size
        and to < price_list.size
        and are_comparable(catalog[from].product, price_list[to].product)
        and (catalog[from].costs.base == 0 or price_list[to].costs.base > 0)
    }
  }

  claim every from, was in catalog {
    every to, now in price_list {
      if are_same_product(was.product, now.product) {
        any entry in result {
          entry is :pair(first, second, _) and (first == from or second == to)
        }
      }
    }
  }

  claim every from in 0..catalog.size {
    every to in 0..price_list.size {
      if are_only_match(catalog, from, price_list, to) {
        result.has(:pair(from, to, doubt_if_unchanged(catalog[from], price_list[to])))
      }
    }
  }

  proposed = links.propose(catalog, price_list)
  prove every from in 0..catalog.size {
    every to in 0..price_list.size {
      if are_only_match(catalog, from, price_list, to) {
        any link in proposed {
          link.current == from
            and link.offered == to
            and pairing.is_unrivaled(link, proposed, catalog, price_list)
        }
      }
    }
  }

  settled = pairing.settle(catalog, price_list, proposed)
  witnesses = name_changes.find_witnesses(settled, proposed, catalog, price_list)
  settled.map(entry => reconsidered(entry, witnesses, catalog, price_list))
}

// These doubts come after the pairing, so that they don't send an item to another partner.
fn reconsidered(entry: Entry, witnesses: Witnesses, catalog: [Item], price_list: [Item]) -> Entry {
  claim result.current() == entry.current() and result.offered() == entry.offered()

  :pair(from, to, doubt) = entry else return entry
  judged = witnesses.judge(from, to, doubt, catalog, price_list)
  falls_to_zero = catalog[from].costs.base > 0 and price_list[to].costs.base == 0
  :pair(from, to, if judged is none and falls_to_zero { :zero_cost } else { judged })
}

// Whether the two items read the same, and neither list has another that does. If the two also have
// the same words, another only counts if it has those too. No code comes into it.
pub spec fn are_only_match(catalog: [Item], from: Int, price_list: [Item], to: Int) -> Bool {
  (some(was), some(now)) = (catalog.get(from), price_list.get(to)) else return false
  has_same_words = was.product.own_words == now.product.own_words
  is_unchanged(was.product, now.product)
    and (every at, other in catalog {
      at == from
        or not is_unchanged(other.product, now.product)
        or (has_same_words and other.product.own_words != now.product.own_words)
    })
    and every at, other in price_list {
      at == to
        or not is_unchanged(was.product, other.product)
        or (has_same_words and other.product.own_words != was.product.own_words)
    }
}

// The only doubt about an item that reads the same.
pub spec fn doubt_if_unchanged(was: Item, now: Item) -> Doubt? {
  if was.costs.base > 0 and now.costs.base == 0 { :zero_cost } else { none }
}
