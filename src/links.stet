// Proposes pairs of items, and says how well each fits.
import ./contents { Contents }
import ./item { Item }
import ./pairing { Doubt, Link }
import ./product { Product, is_within }
import ./ranges { Range }

pub fn propose(catalog: [Item], price_list: [Item]) -> List<Link> {
  (current, offered) = (ranges.group(catalog), ranges.group(price_list))
  var links = List<Link>()
  for kin in ranges.find_kin(current, offered) {
    for (from, to) in counterparts(current[kin.current], offered[kin.offered]) {
      (was, now) = (catalog[from], price_list[to])
      doubt = doubt_about(was, now)
      links.push(Link { current: from, offered: to, rank: rank(was, now, doubt), doubt })
    }
  }

  links
}

// Returns the positions of the items that could be the same product, if the ranges are the same.
fn counterparts(current: Range, offered: Range) -> List<(Size, Size)> {
  var found = List<(Size, Size)>()
  for variant, items in current.items {
    for other, others in offered.items {
      if variant.shade != other.shade or variant.strength != other.strength { continue }
      if not could_be_same_kind(variant.kind, other.kind) { continue }
      for from in items {
        for to in others { found.push((from, to)) }
      }
    }
  }

  found
}

fn could_be_same_kind(first: [Text], second: [Text]) -> Bool {
  is_within(first, second) or is_within(second, first)
}

fn doubt_about(was: Item, now: Item) -> Doubt? {
  (some(before), some(after)) = (was.offer(), now.offer()) else return :unclear_contents
  if before.contents.bottle.measure != after.contents.bottle.measure { return :other_measure }
  if not are_near_in_size(before.contents, after.contents) { return :distant_size }
  if was.product.kind != now.product.kind { return :other_kind }
  if may_be_other_shade(was.product, now.product) { return :other_shade_name }

  // Such a jump more likely means that one description leaves out its pack count.
  if before.contents != after.contents and before.unit_cost(1).is_far_from(after.unit_cost(1)) {
    return :distant_cost
  }

  none
}

// A bottle that shrinks by more than a third is more likely to be another size in the same range.
fn are_near_in_size(before: Contents, after: Contents) -> Bool {
  (first, second) = (before.bottle.amount, after.bottle.amount)
  min(first, second).units * 3 >= max(first, second).units * 2
}

// A bare number may belong to the range, so "10 Red" needn't be "10 Red Violet".
fn may_be_other_shade(was: Product, now: Product) -> Bool {
  was.shade.number.to_int() is not none
    and was.shade.words != now.shade.words
    and not was.shade.words.is_empty()
    and not now.shade.words.is_empty()
}

// The criteria are digits, with the weightiest first. Codes get reshuffled, so they only break
// ties.
fn rank(was: Item, now: Item, doubt: Doubt?) -> Int {
  criteria = [
    Int(doubt is not none),
    contents_gap(was.product, now.product),
    Int(not was.has_code_of(now)),
  ]
  var rank = 0
  for criterion in criteria { rank = rank * 10 + criterion }
  rank
}

fn contents_gap(was: Product, now: Product) -> Int {
  (some(before), some(after)) = (was.contents, now.contents) else return 3
  if before.bottle.measure != after.bottle.measure or not are_near_in_size(before, after) {
    return 3
  }

  Int(before.bottle != after.bottle) + Int(before.pack != after.pack)
}
