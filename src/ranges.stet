// Groups a list's items by range, and finds which ranges of the two lists belong together.
import ./item { Item }
import ./product { Product }
import ./wording

// What tells the products of a range apart, other than their size.
pub data Variant { shade: Text, strength: Text, kind: List<Text> }

pub fn Variant.is_graded(self) -> Bool { not @shade.is_empty() or not @strength.is_empty() }

pub fn variant_of(product: Product) -> Variant {
  shade = if product.shade.number.is_empty() {
    product.shade.words.join(" ")
  } else {
    product.shade.number
  }

  Variant { shade, strength: product.strength, kind: product.kind }
}

pub data Range {
  name: List<Text>,                         // In the order of its first item's description.
  items: Map<Variant, List<Size>> = Map(),  // Positions in the list.
  codes: Map<Variant, List<Text>> = Map(),
}

// Whether both ranges list this variant under the same code.
pub fn Range.shares_code(self, other: Range, variant: Variant) -> Bool {
  codes = @codes.get(variant) else return false
  others = other.codes.get(variant) else return false
  codes.any(code => others.has(code))
}

// The order of a name's words doesn't matter.
fn key_of(name: [Text]) -> List<Text> { Set.of(name).keys().sorted() }

pub fn group(items: [Item]) -> List<Range> {
  var ranges = Map<List<Text>, Range>()
  for at, item in items {
    edit range = ranges.get_or_insert(key_of(item.product.name), Range { name: item.product.name })
    variant = variant_of(item.product)
    range.items.get_or_insert(variant, []).push(at)
    if item.code_key() is some(code) { range.codes.get_or_insert(variant, []).push(code) }
  }

  ranges.values()
}

// How two ranges are related, from the surest to the least sure.
pub table Kinship | is_sure: Bool {
  same            | true
  respelled       | true
  reworded        | true
  renamed         | true
  maybe_renamed   | false
  similar         | false
  same_code       | false
}

// A range of the catalog and one of the price list, by position.
pub data Kin { current: Size, offered: Size, kinship: Kinship }

pub fn shared_variants(first: Range, second: Range) -> List<Variant> {
  first.items.keys().filter(variant => second.items.has(variant))
}

// Finds the ranges whose names are the same or rewritten. If either of two ranges has a closer
// match elsewhere, they may well be sister ranges, and if both do, they are.
pub fn find_kin(current: [Range], offered: [Range]) -> List<Kin> {
  same = same_names(current, offered)
  var best_for_current = List.filled(current.size, 0)
  var best_for_offered = List.filled(offered.size, 0)
  for kin in same {
    best_for_current[kin.current] = unchanged
    best_for_offered[kin.offered] = unchanged
  }

  var matches = List<(Size, Size, wording.Match)>()
  for from, was in current {
    for to, now in offered {
      if best_for_current[from] == unchanged and best_for_offered[to] == unchanged { continue }
      found = wording.compare(was.name, now.name) else continue
      matches.push((from, to, found))
      best_for_current[from] = max(best_for_current[from], found.closeness)
      best_for_offered[to] = max(best_for_offered[to], found.closeness)
    }
  }

  var all = same
  for (from, to, found) in matches {
    best = [best_for_current[from], best_for_offered[to]].count(
      closeness => closeness == found.closeness
    )
    if best == 0 { continue }
    is_chance = found.is_thin and shared_variants(current[from], offered[to]).size < 2
    kinship: Kinship = if best == 1 or is_chance {
      :similar
    } else if found.is_respelling {
      :respelled
    } else {
      :reworded
    }

    all.push(Kin { current: from, offered: to, kinship })
  }

  all
}

// The closeness of a name to itself.
const unchanged = Int.max_value()

fn same_names(current: [Range], offered: [Range]) -> List<Kin> {
  var by_name = Map<List<Text>, Size>(), found = List<Kin>()
  for at, range in offered { by_name[key_of(range.name)] = at }
  for from, range in current {
    to = by_name.get(key_of(range.name)) else continue
    found.push(Kin { current: from, offered: to, kinship: :same })
  }

  found
}
