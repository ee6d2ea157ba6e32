// Groups a list's items by range, and finds which ranges of the two lists belong together.
import ./item { Item }
import ./product { Product }

// What tells the products of a range apart, other than their size.
pub data Variant { shade: Text, strength: Text, kind: List<Text> }

fn variant_of(product: Product) -> Variant {
  shade = if product.shade.number.is_empty() {
    product.shade.words.join(" ")
  } else {
    product.shade.number
  }

  Variant { shade, strength: product.strength, kind: product.kind }
}

pub data Range {
  name: List<Text>,                         // In the order of its first item's description.
  items: Map<Variant, List<Size>> = Map(),  // Positions in the list.
}

// The order of a name's words doesn't matter.
fn key_of(name: [Text]) -> List<Text> { Set.of(name).keys().sorted() }

pub fn group(items: [Item]) -> List<Range> {
  var ranges = Map<List<Text>, Range>()
  for at, item in items {
    edit range = ranges.get_or_insert(key_of(item.product.name), Range { name: item.product.name })
    range.items.get_or_insert(variant_of(item.product), []).push(at)
  }

  ranges.values()
}

// A range of the catalog and one of the price list, by position.
pub data Kin { current: Size, offered: Size }

pub fn find_kin(current: [Range], offered: [Range]) -> List<Kin> {
  var by_name = Map<List<Text>, Size>(), found = List<Kin>()
  for at, range in offered { by_name[key_of(range.name)] = at }
  for at, range in current {
    if by_name.get(key_of(range.name)) is some(same) {
      found.push(Kin { current: at, offered: same })
    }
  }

  found
}
