// Groups a list's items by range, and finds which ranges of the two lists belong together.
import ./item { Item }
import ./product { Product, are_same_words }
import ./wording

// What tells the products of a range apart, other than their size.
pub data Variant { shade: Text, strength: Text, kind: List<Text>, is_named_polish: Bool }

pub fn Variant.is_graded(self) -> Bool { not @shade.is_empty() or not @strength.is_empty() }

pub fn variant_of(product: Product) -> Variant {
  shade = if product.shade.number.is_empty() {
    product.shade.colors.join(" ")
  } else {
    product.shade.number
  }

  Variant {
    shade,
    strength: product.strength,
    kind: product.kind,
    is_named_polish: product.is_named_polish(),
  }
}

pub data Range {
  name: List<Text>,                         // In the order of its first item's description.
  items: Map<Variant, List<Size>> = Map(),  // Positions in the list.
  codes: Map<Variant, List<Text>> = Map(),
}

// Whether both ranges list this variant under the same code.
pub fn Range.shares_code(self, other: Range, variant: Variant) -> Bool {
  codes = @codes.get(variant) else return false
  others = other.codes.get(variant) else return false
  codes.any(code => others.has(code))
}

// The order of a name's words doesn't matter.
pub fn key_of(name: [Text]) -> List<Text> {
  claim is_key_of(result, name)

  Set.of(name).keys().sorted()
}

pub spec fn is_key_of(key: [Text], name: [Text]) -> Bool {
  are_same_words(key, name) and key.strictly_sorted((first, second) => first < second)
}

proof fn one_key_each(key: [Text], name: [Text], other_key: [Text], other_name: [Text]) {
  require is_key_of(key, name), is_key_of(other_key, other_name)

  claim (key == other_key) == are_same_words(name, other_name)

  if are_same_words(name, other_name) {
    same_members_sorted(key, other_key, (first, second) => first < second)
  }
}

pub spec fn Range.lists(self, at: Int, variant: Variant) -> Bool {
  @items.get(variant) is some(positions) and any position in positions { position == at }
}

pub spec fn Range.has_item(self, at: Int) -> Bool {
  any _, positions in @items {
    any position in positions { position == at }
  }
}

// Whether this range lists one position, and the other range another, as the same variant.
pub spec fn Range.shares_variant(self, from: Int, other: Range, to: Int) -> Bool {
  any variant, _ in @items { @lists(from, variant) and other.lists(to, variant) }
}

// Whether all that the range lists are items with its name.
pub spec fn Range.is_named_for(self, items: [Item]) -> Bool {
  every _, positions in @items {
    every at in positions {
      at < items.size and are_same_words(items[at].product.name, @name)
    }
  }
}

pub spec fn have_own_names(ranges: [Range]) -> Bool {
  every first, one in ranges {
    every second, other in ranges { first == second or not are_same_words(one.name, other.name) }
  }
}

pub fn group(items: [Item]) -> List<Range> {
  claim have_own_names(result)
  claim every range in result { range.is_named_for(items) }
  claim every at, item in items {
    any range in result { range.lists(at, variant_of(item.product)) }
  }

  var ranges = Map<List<Text>, Range>()
  for at, item in items {
    invariant every key, range in ranges {
      is_key_of(key, range.name) and range.is_named_for(items)
    }

    invariant every done in 0..at {
      any _, range in ranges { range.lists(done, variant_of(items[done].product)) }
    }

    edit range = ranges.get_or_insert(key_of(item.product.name), Range { name: item.product.name })
    variant = variant_of(item.product)
    range.items.get_or_insert(variant, []).push(at)
    if item.code_key() is some(code) { range.codes.get_or_insert(variant, []).push(code) }
  }

  prove every key, range in ranges {
    every other_key, other in ranges {
      (key == other_key) == are_same_words(range.name, other.name)
    }
  } by {
    one_key_each(key, range.name, other_key, other.name)
  }

  ranges.values()
}

// How two ranges are related, from the surest to the least sure.
pub table Kinship | is_sure: Bool {
  same            | true
  respelled       | true
  reworded        | true
  renamed         | true
  maybe_renamed   | false
  similar         | false
  same_code       | false
}

// A range of the catalog and one of the price list, by position.
pub data Kin { current: Size, offered: Size, kinship: Kinship }

// Returns those of two ranges' shared variants that are evidence of their being one range. A
// polish's name may be its shade, and one shade comes in several kinds, so polishes need two.
pub fn evidence(shared: [Variant]) -> List<Variant> {
  named = shared.filter(variant => variant.is_named_polish and not variant.shade.is_empty())
  has_two_shades = named.any(variant => variant.shade != named[0].shade)
  shared.filter(variant => has_two_shades or not variant.is_named_polish)
}

// Whether the ranges have two products in common that are such evidence.
pub fn share_two_products(first: Range, second: Range) -> Bool {
  evidence(first.items.keys().filter(variant => second.items.has(variant))).size >= 2
}

// Whether two ranges are kin of the surest sort exactly when their names have the same words.
pub spec fn joins_same_names(kin: [Kin], current: [Range], offered: [Range]) -> Bool {
  (every one in kin {
    if one.kinship is :same {
      one.current < current.size
        and one.offered < offered.size
        and are_same_words(current[one.current].name, offered[one.offered].name)
    }
  })
    and every from, was in current {
      every to, now in offered {
        if are_same_words(was.name, now.name) {
          any one in kin {
            one.current == from and one.offered == to and one.kinship is :same
          }
        }
      }
    }
}

// Finds the ranges whose names are the same or rewritten. If either of two ranges has a closer
// match elsewhere, they may well be sister ranges, and if both do, they are.
pub fn find_kin(current: [Range], offered: [Range]) -> List<Kin> {
  claim if have_own_names(offered) { joins_same_names(result, current, offered) }

  same = same_names(current, offered)
  var best_for_current = List.filled(current.size, 0)
  var best_for_offered = List.filled(offered.size, 0)
  for kin in same {
    best_for_current[kin.current] = unchanged
    best_for_offered[kin.offered] = unchanged
  }

  var matches = List<(Size, Size, wording.Match)>()
  for from, was in current {
    for to, now in offered {
      if best_for_current[from] == unchanged and best_for_offered[to] == unchanged { continue }
      found = wording.compare(was.name, now.name) else continue
      matches.push((from, to, found))
      best_for_current[from] = max(best_for_current[from], found.closeness)
      best_for_offered[to] = max(best_for_offered[to], found.closeness)
    }
  }

  var all = same
  for (from, to, found) in matches {
    best = [best_for_current[from], best_for_offered[to]].count(
      closeness => closeness == found.closeness
    )
    if best == 0 { continue }
    is_chance = found.is_thin and not share_two_products(current[from], offered[to])
    kinship: Kinship = if best == 1 or is_chance {
      :similar
    } else if found.is_respelling {
      :respelled
    } else {
      :reworded
    }

    all.push(Kin { current: from, offered: to, kinship })
  }

  all
}

// The closeness of a name to itself.
const unchanged = Int.max_value()

fn same_names(current: [Range], offered: [Range]) -> List<Kin> {
  claim if have_own_names(offered) { joins_same_names(result, current, offered) }

  var by_name = Map<List<Text>, Size>(), found = List<Kin>()
  for at, range in offered {
    invariant every key, to in by_name { to < at and is_key_of(key, offered[to].name) }
    invariant if have_own_names(offered) {
      every done in 0..at {
        any _, to in by_name { to == done }
      }
    }

    by_name[key_of(range.name)] = at
  }

  for from, range in current {
    invariant if have_own_names(offered) { joins_same_names(found, current[..from], offered) }

    key = key_of(range.name)
    prove every other, to in by_name {
      (key == other) == are_same_words(range.name, offered[to].name)
    } by {
      one_key_each(key, range.name, other, offered[to].name)
    }

    to = by_name.get(key) else continue
    found.push(Kin { current: from, offered: to, kinship: :same })
  }

  found
}
