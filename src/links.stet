// Proposes pairs of items, and says how well each fits.
import ./contents { are_near_in_size }
import ./item { Item }
import ./pairing { Doubt, Link }
import ./product {
  Product, Shade, are_comparable, are_same_product, are_same_words, is_unchanged, is_within,
}
import ./ranges { Kin, Kinship, Range }
import ./rank { Rank }
import ./renames
import ./sizes
import ./vocabulary

// Whether the link is sure only if its items can be compared, and has a top rank only if they read
// the same. A link between two strengths is let off, since `settle` never takes one.
pub spec fn is_ranked_fairly(link: Link, catalog: [Item], price_list: [Item]) -> Bool {
  (some(was), some(now)) =
    (catalog.get(link.current), price_list.get(link.offered)) else return false
  (link.doubt is not none or are_comparable(was.product, now.product))
    and (not link.rank.is_top()
      or (link.doubt is none
        and (is_unchanged(was.product, now.product)
          or was.product.strength != now.product.strength)))
    and (link.rank.has_other_words or was.product.own_words == now.product.own_words)
}

// Whether the two items have a link, which has a top rank if they read the same, and a better one
// still if they also have the same words.
pub spec fn are_linked(links: [Link], from: Int, to: Int, was: Product, now: Product) -> Bool {
  any link in links {
    link.current == from
      and link.offered == to
      and (is_ranked_as_unchanged(link.rank, was, now) or not is_unchanged(was, now))
  }
}

spec fn is_ranked_as_unchanged(rank: Rank, was: Product, now: Product) -> Bool {
  rank.is_top() and rank.has_other_words == (was.own_words != now.own_words)
}

pub fn propose(catalog: [Item], price_list: [Item]) -> List<Link> {
  claim every found in result { is_ranked_fairly(found, catalog, price_list) }
  claim every from, was in catalog {
    every to, now in price_list {
      if are_same_product(was.product, now.product) {
        are_linked(result, from, to, was.product, now.product)
      }
    }
  }

  (current, offered) = (ranges.group(catalog), ranges.group(price_list))
  kin = all_kin(current, offered)
  lasting_dyes = dye_names(catalog).intersection(dye_names(price_list))
  var links = List<Link>()
  for done, related in kin {
    invariant every earlier in kin[..done] {
      if earlier.kinship is :same {
        joins_ranges(links, current[earlier.current], offered[earlier.offered], catalog, price_list)
      }
    }

    (was, now) = (current[related.current], offered[related.offered])
    links += links_between(was, now, related.kinship, lasting_dyes, catalog, price_list)
  }

  spec by_range = links
  prove every from, was in catalog {
    every to, now in price_list {
      if are_same_product(was.product, now.product) {
        are_linked(by_range, from, to, was.product, now.product)
      }
    }
  } by {
    if current.find_where(range => range.lists(from, ranges.variant_of(was.product))) is some(first)
        and offered.find_where(range => range.lists(to, ranges.variant_of(now.product)))
          is some(second) {
      prove are_same_words(was.product.name, current[first].name)
      prove are_same_words(now.product.name, offered[second].name)
      prove are_same_words(current[first].name, offered[second].name)
      prove joins_ranges(by_range, current[first], offered[second], catalog, price_list)
    }
  }

  // If both ranges go on under their own names, a code that moves between them is just reused.
  sure = kin.filter(related => related.kinship.is_sure)
  going_on = positions_in(current, sure.map(related => related.current))
  known = positions_in(offered, sure.map(related => related.offered))
  linked = Set.of(links.map(found => (found.current, found.offered)))
  for (from, to) in sharing_codes(catalog, price_list) {
    if linked.has((from, to)) or (going_on.has(from) and known.has(to)) { continue }
    if has_only_name(catalog[from].product) { continue }
    if may_differ_in_shade(catalog[from], price_list[to]) { continue }
    links.push(link(catalog, price_list, from, to, :same_code, has_code: true))
  }

  links
}

// Whether the items of each variant that both ranges have are linked.
spec fn joins_ranges(
  links: [Link],
  was: Range,
  now: Range,
  catalog: [Item],
  price_list: [Item],
) -> Bool {
  every from, first in catalog {
    every to, second in price_list {
      if was.shares_variant(from, now, to) {
        are_linked(links, from, to, first.product, second.product)
      }
    }
  }
}

fn links_between(
  was: Range,
  now: Range,
  kinship: Kinship,
  lasting_dyes: Set<List<Text>>,
  catalog: [Item],
  price_list: [Item],
) -> List<Link> {
  proved require was.is_named_for(catalog) and now.is_named_for(price_list)
  proved require if kinship is :same { are_same_words(was.name, now.name) }

  claim every found in result { is_ranked_fairly(found, catalog, price_list) }
  claim if kinship is :same { joins_ranges(result, was, now, catalog, price_list) }

  // If both lists have dyes called just Directions, then the Hot of "Directions Hot Pink" is part
  // of a shade, however many shades have it.
  is_borne_out = kinship is :same
    or (not lasting_dyes.any(name => has_name(was, name) and has_name(now, name))
      and (kinship is :renamed or ranges.share_two_products(was, now)))
  var links = List<Link>()
  pairs = counterparts(was, now)
  for done, (from, to) in pairs {
    invariant every found in links { is_ranked_fairly(found, catalog, price_list) }
    invariant if kinship is :same {
      every pair in pairs[..done] {
        are_linked(links, pair.0, pair.1, catalog[pair.0].product, price_list[pair.1].product)
      }
    }

    if is_borne_out or not may_differ_in_shade(catalog[from], price_list[to]) {
      has_code = catalog[from].has_code_of(price_list[to])
        and (catalog[from].product.contents == price_list[to].product.contents
          or sizes.are_in_step(lineup(was, catalog, from), lineup(now, price_list, to)))
      links.push(link(catalog, price_list, from, to, kinship, has_code))
    }
  }

  links
}

// Two ranges are related in just one way, the surest.
fn all_kin(current: [Range], offered: [Range]) -> List<Kin> {
  claim if ranges.have_own_names(offered) { ranges.joins_same_names(result, current, offered) }

  by_name = ranges.find_kin(current, offered)
  var kin = by_name + renames.find(current, offered, by_name)
  kin.sort_by(related => (related.current, related.offered, Int(related.kinship)))
  kin.dedup_by(related => (related.current, related.offered))
  kin
}

fn link(
  catalog: [Item],
  price_list: [Item],
  from: Size,
  to: Size,
  kinship: Kinship,
  has_code: Bool,
) -> Link {
  claim result.current == from and result.offered == to
  claim if kinship is not :same
      or are_same_words(catalog[from].product.name, price_list[to].product.name) {
    is_ranked_fairly(result, catalog, price_list)
  }

  claim if kinship is :same and is_unchanged(catalog[from].product, price_list[to].product) {
    is_ranked_as_unchanged(result.rank, catalog[from].product, price_list[to].product)
  }

  (was, now) = (catalog[from], price_list[to])
  doubt = doubt_about_range(kinship) else doubt_about(was, now)
  rank = Rank(was.product, now.product, kinship, doubt is not none, has_code)
  Link { current: from, offered: to, rank, doubt }
}

// Returns the item's bottle, with all that its range has of the same product.
fn lineup(range: Range, items: [Item], at: Size) -> sizes.Lineup {
  positions = range.items[ranges.variant_of(items[at].product)]
  sizes.Lineup {
    own: items[at].product.contents?.bottle,
    all: Set.of(positions.filter_map(other => items[other].product.contents?.bottle)),
  }
}

// Whether the difference between two names could be one of shade.
fn may_differ_in_shade(was: Item, now: Item) -> Bool {
  was.product.may_hide_shade() or now.product.may_hide_shade()
}

fn has_name(range: Range, name: [Text]) -> Bool {
  not name.is_empty() and is_within(name, range.name)
}

// Returns the names of the ranges that have a dye with no shade number.
fn dye_names(items: [Item]) -> Set<List<Text>> {
  var names = Set<List<Text>>()
  for item in items {
    if item.product.may_hide_shade() { names.add(ranges.key_of(item.product.name)) }
  }

  names
}

// Returns the positions of all the items in the chosen ranges.
fn positions_in(all: [Range], chosen: [Size]) -> Set<Size> {
  var positions = Set<Size>()
  for at in Set.of(chosen) {
    for _, items in all[at].items { positions.extend(items) }
  }

  positions
}

// Only items of one variant are set side by side, since a list may give thousands the code N/A.
fn sharing_codes(catalog: [Item], price_list: [Item]) -> List<(Size, Size)> {
  var by_code = Map<(Text, ranges.Variant), List<Size>>(), found = List<(Size, Size)>()
  for to, item in price_list {
    code = item.code_key() else continue
    by_code.get_or_insert((code, ranges.variant_of(item.product)), []).push(to)
  }

  for from, item in catalog {
    code = item.code_key() else continue
    others = by_code.get((code, ranges.variant_of(item.product))) else continue
    for to in others { found.push((from, to)) }
  }

  found
}

// Two products of which only the names are known, such as a comb and a cape, aren't alike.
fn has_only_name(product: Product) -> Bool {
  product.kind.is_empty() and not ranges.variant_of(product).is_graded()
}

// Returns the positions of the items that could be the same product, if the ranges are the same.
fn counterparts(current: Range, offered: Range) -> List<(Size, Size)> {
  claim every pair in result { current.has_item(pair.0) and offered.has_item(pair.1) }
  claim every from: Size {
    every to: Size {
      if current.shares_variant(from, offered, to) { result.has((from, to)) }
    }
  }

  var found = List<(Size, Size)>()
  for variant, items in current.items {
    invariant every done, positions in current.items {
      if not _rest.has(done) and offered.items.get(done) is some(others) {
        has_all_pairs(found, positions, others)
      }
    }

    spec before = found
    for other, others in offered.items {
      invariant every pair in before { found.has(pair) }
      invariant if not _rest.has(variant) and offered.items.get(variant) is some(same) {
        has_all_pairs(found, items, same)
      }

      if variant.shade != other.shade or variant.strength != other.strength { continue }
      if not could_be_same_kind(variant.kind, other.kind) { continue }
      found += all_pairs(items, others)
    }
  }

  found
}

spec fn has_all_pairs(pairs: [(Size, Size)], firsts: [Size], seconds: [Size]) -> Bool {
  every first in firsts {
    every second in seconds { pairs.has((first, second)) }
  }
}

fn all_pairs(firsts: [Size], seconds: [Size]) -> List<(Size, Size)> {
  claim has_all_pairs(result, firsts, seconds)
  claim every pair in result { firsts.has(pair.0) and seconds.has(pair.1) }

  firsts.flat_map(first => seconds.map(second => (first, second)))
}

fn could_be_same_kind(first: [Text], second: [Text]) -> Bool {
  is_within(first, second) or is_within(second, first)
}

table doubt_about_range(kinship: Kinship) -> Doubt? {
  :same or :respelled or :reworded or :renamed => none
  :maybe_renamed                               => :maybe_renamed
  :similar                                     => :similar_name
  :same_code                                   => :only_code
}

fn doubt_about(was: Item, now: Item) -> Doubt? {
  (some(before), some(after)) = (was.offer(), now.offer()) else return :unclear_contents
  if before.contents.bottle.measure != after.contents.bottle.measure { return :other_measure }
  if not are_near_in_size(before.contents, after.contents) { return :distant_size }
  if was.product.kind != now.product.kind { return :other_kind }
  if may_be_other_shade(was.product.shade, now.product.shade) { return :other_shade_name }

  // Such a jump more likely means that one description leaves out its pack count.
  if before.contents != after.contents and was.is_far_in_cost_from(now) { return :distant_cost }

  none
}

// A bare number gives only a depth. "5 Light Brown" is just 5, but "5 Ash" may be another shade.
fn may_be_other_shade(was: Shade, now: Shade) -> Bool {
  if was.number.to_int() is none or was.colors == now.colors { return false }
  (not was.colors.is_empty() and not now.colors.is_empty())
    or (was.colors + now.colors).any(word => vocabulary.color_part(word) is :tone)
}
