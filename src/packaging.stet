// Finds the bottle size and the pack count in a description.
part marked_counts

import ./bottle_sizes {
  Unit, cut_last_part, cut_tube_size, differs, lone_units, read_bottle, size_in_words,
  split_decimal, unit_named, without_fluid,
}
import ./contents { Bottle, Contents, Count }
import ./pack_counts { is_whole, leads_up_to_count, pack_at, pack_in_words }
import ./strength
import ./tokens { Token, split }
import ./vocabulary

// What a description says of its packaging. A mention is none if its number makes no sense.
pub data Packaging {
  bottles: List<Bottle?> = [],
  packs: List<Count?> = [],
  has_unread_cell: Bool = false,  // Whether a column says something that's neither of those.
  rest: List<Token> = [],         // The tokens that say something else.
  lead_ins: List<Text> = [],      // Those of them that only lead up to a count.
}

// Returns none if the mentions are unreadable or disagree, as in "250ml + 50ml free".
pub fn Packaging.contents(self) -> Contents? {
  if @has_unread_cell { return none }

  // Ounces beside a metric size only repeat it, or give an aerosol's weight.
  metric = @bottles.filter(mention => mention?.measure != :ounces)
  bottles = if metric.is_empty() { @bottles[..] } else { metric[..] }
  bottle = if bottles.is_empty() { Bottle {} } else { try agreed(bottles) }
  pack = if @packs.is_empty() { 1 } else { try agreed(@packs) }
  Contents { bottle, pack }
}

fn agreed<T: Equal + Copy>(mentions: [T?]) -> T? {
  if mentions.all(mention => mention == mentions[0]) { mentions[0] } else { none }
}

// `size` and `pack` are the cells of those columns. Either may say both, as 6 x 250ml does. A wash
// is a shampoo or a conditioner.
pub fn extract(
  description: [Token],
  size: Str = "",
  pack: Str = "",
  is_wash: Bool = false,
) -> Packaging {
  pack_cell = if pack.to_int() is none { Text(pack) } else { "pack of {pack}" }
  cells = [size, pack_cell[..]].map(cell => read(split(cell), is_wash, _ => []))
  stated_bottles = cells.flat_map(cell => cell.bottles)
  var found = read(description, is_wash, words => find_shades(words, stated_bottles))
  if contradicts(stated_bottles, found.bottles) { found.bottles.push(none) }
  found.bottles += stated_bottles
  found.packs += cells.flat_map(cell => cell.packs)
  found.has_unread_cell = cells.any(cell => cell.rest.any(token => token.is_number))
    or (found.bottles.is_empty() and has_unknown_word(cells[0]))
    or (found.packs.is_empty() and has_unknown_word(cells[1]))
  found
}

// Whether both give sizes, and have none in common. One is enough, since an aerosol's ounces are a
// weight, and needn't match its milliliters.
fn contradicts(stated: [Bottle?], described: [Bottle?]) -> Bool {
  not stated.is_empty() and stated.all(size => differs(size, described))
}

fn read(tokens: [Token], is_wash: Bool, find_shades_in: fn([Token]) -> List<Int>) -> Packaging {
  written = without_fluid(tokens)
  words = with_plain_counts(written, is_wash, find_shades_in) else written
  scan(words, shades: find_shades_in(words))
}

// What a column may say of an item that's one piece, or that it doesn't apply to.
const single_words: List<Str> = [
  "each", "ea", "single", "one", "size", "unit", "piece", "pc", "pcs", "item", "bottle", "btl",
  "tube", "jar", "tub", "can", "n", "a", "na", "none",
]

// Whether the cell has only words, such as Quart or Case, that may stand for any amount.
fn has_unknown_word(cell: Packaging) -> Bool {
  cell.bottles.is_empty()
    and cell.packs.is_empty()
    and not cell.rest.all(token => token.is_one_of(single_words))
}

const adding_words: List<Str> = ["and", "plus", "with"]

// No size starts at any of the positions in `shades`.
fn scan(words: [Token], shades: [Int]) -> Packaging {
  var found = Packaging {}, at = 0, follows_bottle = false

  // Two equal mentions only repeat each other unless they add up, as in "250ml + 250ml", or
  // multiply, as in "10 x 10 x 5ml".
  var is_adding = false, is_multiplying = false
  while at < words.size {
    if not shades.has(at) and found.take_bottle(words, at) is some(used) {
      if is_adding { found.bottles.push(none) }
      (at, follows_bottle) = (at + used, true)
      continue
    }

    if words[at].is_one_of(adding_words) and not found.bottles.is_empty() { is_adding = true }
    if is_adding and is_free_share(words[at..]) { found.bottles.push(none) }
    if pack_at(words[at..], follows_bottle) is some((number, used)) {
      has_times = words[at..at + used].any(token => token.text == "x")
      if has_times and is_multiplying { found.packs.push(none) }
      is_multiplying = is_multiplying or has_times
      found.packs.push(Count.of(number.replace(",", "").to_int() else 0))
      at += used
    } else if pack_in_words(words[at..], follows_bottle) is some((count, used)) {
      found.packs.push(count)
      at += used
    } else {
      found.rest.push(Token { ..words[at], is_after_size: not found.bottles.is_empty() })
      if leads_up_to_count(words[at..]) { found.lead_ins.push(words[at].text) }
      at += 1
    }

    follows_bottle = false
  }

  found
}

// Whether the tokens start with something such as "20% free".
fn is_free_share(tokens: [Token]) -> Bool {
  tokens is [_, sign, word, ..] and sign.text == "%" and word.is_one_of(["free", "extra", "more"])
}

// Returns how many tokens the size took, if one starts at `at`.
fn Packaging.take_bottle(edit self, tokens: [Token], at: Size) -> Int? {
  if size_in_words(tokens[at..]) is some((amount, named, used)) {
    @bottles.push(read_bottle(amount, named))
    return used
  }

  [number, word, ..] = tokens[at..] else return none
  unit = try unit_named(word.text)
  if not number.is_number or is_volume_at(tokens, at, unit) or is_grade_at(tokens, at) {
    return none
  }

  // In 7.1/60ml, the size is only the last part. 1/2 gal is a fraction, and 1-1/2 oz may be one
  // too, so in those units the size stays unclear.
  var size = number.text[..]
  may_be_fraction = unit.times > 1 or unit.measure is :ounces
  tube = if may_be_fraction { none } else { cut_tube_size(size) }
  if (tube else cut_last_part(size)) is some((front, last)) {
    if not front.is_empty() and not (may_be_fraction and front == "1") {
      @rest.push(Token { ..number, text: front })
    }

    if not may_be_fraction { size = last }
  }

  @bottles.push(if tube is none { read_bottle(size, unit) } else { none })
  2
}

// "Vol 20 Litre" is one liter of 20 volume. But "20 Vol 10 Litre" and "Vol 5 Litre" give sizes.
fn is_volume_at(tokens: [Token], at: Size, unit: Unit) -> Bool {
  unit.is_bulk
    and tokens.get(at - 1)?.text == "vol"
    and not (tokens.get(at - 2) is some(before) and (before.is_number or before.text == "%"))
    and tokens[at].text.to_int() is some(volume)
    and volume > 5
}

// Rewrites a developer's "Volume 20" or V20 as "Vol 20". In "20 Volume 10 Litre" the word has its
// number already, and "Volume 900ml" and "Volume 1L" only give sizes.
pub fn abbreviate_volumes(edit tokens: [Token]) {
  for at in 0..tokens.size {
    [word, number, ..] = tokens[at..] else continue
    if not (word.is_one_of(["volume", "v"]) and number.is_number) { continue }
    has_number = tokens.get(at - 1)?.is_number == true and not number.is_attached
    is_size = unit_named(tokens.get(at + 2)?.text else "") is some(unit)
      and (not unit.is_bulk or number.text == "1")
      and cut_last_part(number.text) is none
    if not has_number and not is_size { tokens[at].text = "vol" }
  }
}

// "Hold 3 Litre" is one liter of Hold 3, and "No. 2 Gallon" one gallon of No. 2.
fn is_grade_at(tokens: [Token], at: Size) -> Bool {
  [number, unit, ..] = tokens[at..] else return false
  unit.is_one_of(lone_units)
    and number.text.parse_digits(10) is not none
    and (follows_number_sign(tokens, at) or strength.ends_in_bare_hold(tokens[..at]))
}

// Something such as 6G or 7KG, which is spelled like both a shade and a size.
data Lookalike { at: Size, bottle: Bottle?, is_always_shade: Bool }

// Shades run up to level 12, and 6G is a golden one. Reading that as 6 grams would let it pair with
// 7G as a change of size.
fn lookalike_at(tokens: [Token], at: Size) -> Lookalike? {
  [number, word, ..] = tokens[at..] else return none
  if is_light_shade(tokens[at..]) or is_lettered_shade(tokens, at) {
    return Lookalike { at, bottle: none, is_always_shade: true }
  }

  if cut_tube_size(number.text) is not none { return none }

  // 7/43 G may be a shade, or 43 grams of the shade 7.
  is_grams = word.is_one_of(["g", "gr", "gm"])
  if is_grams and cut_last_part(number.text) is some((_, last)) {
    bottle = read_bottle(last, try unit_named(word.text))
    return Lookalike { at, bottle, is_always_shade: is_level(last) }
  }

  if not is_level(number.text) { return none }
  follows_pack = at >= 2 and tokens[at - 1].text == "x" and is_whole(tokens[at - 2])
  is_always_shade = is_grams and not follows_pack
  is_joined = word.is_attached and word.is_one_of(["g", "kg", "cc", "lb", "l"])

  // Beside a metric size, 5 L may be a shade even with the space.
  is_light =
    word.text == "l" and not follows_pack and tokens.any(token => token.is_one_of(["ml", "g"]))
  if not (is_always_shade or (is_whole(number) and (is_joined or is_light))) { return none }
  Lookalike { at, bottle: read_bottle(number.text, try unit_named(word.text)), is_always_shade }
}

// Whether the number is up to 12, perhaps with tones, as in 10.03. But 1.000 may be a thousand.
fn is_level(number: Str) -> Bool {
  split_decimal(number) is some((whole, tones))
    and tones.size < 3
    and whole.to_int() is some(level)
    and level <= 12
}

// The Lt of "5 Lt Brown" is "light", and not liters. No shade of level 1 is light.
fn is_light_shade(tokens: [Token]) -> Bool {
  [number, word, ..] = tokens else return false
  word.text == "lt"
    and number.is_number
    and number.text != "1"
    and tokens[2..].any(token => vocabulary.role(token.text) == :color)
}

// The number of "T18 L" is joined to its letter, and not to the unit.
fn is_lettered_shade(tokens: [Token], at: Size) -> Bool {
  if at == 0 { return false }
  [letter, number, word, ..] = tokens[at - 1..] else return false
  letter.text.size == 1
    and letter.text != "x"
    and not letter.is_attached
    and number.is_attached
    and not word.is_attached
    and word.is_one_of(["g", "gr", "gm", "kg", "cc", "lb", "l"])
}

// Returns the positions of the lookalikes that are shades. 7KG is one if the item has other sizes,
// and it repeats none of them.
fn find_shades(tokens: [Token], stated: [Bottle?]) -> List<Int> {
  var lookalikes = List<Lookalike>()
  for at in 0..tokens.size {
    if lookalike_at(tokens, at) is some(found) { lookalikes.push(found) }
  }

  lookalikes += shades_beside_ounces(tokens, lookalikes, stated)
  if lookalikes.is_empty() { return [] }
  plain = plain_sizes(tokens, lookalikes) + stated
  lookalikes
    .filter(one => {
      if one.bottle is not none and stated.has(one.bottle) { return false }
      if one.is_always_shade { return true }
      differs(one.bottle, if plain.is_empty() { one.possible_sizes(lookalikes) } else { plain })
    })
    .map(one => one.at)
}

fn plain_sizes(tokens: [Token], lookalikes: [Lookalike]) -> List<Bottle?> {
  scan(tokens, shades: lookalikes.map(one => one.at)).bottles
}

// 505G is no level, so it's a shade only if the item's size in ounces is plainly different.
fn shades_beside_ounces(
  tokens: [Token],
  lookalikes: [Lookalike],
  stated: [Bottle?],
) -> List<Lookalike> {
  var found = List<Lookalike>()
  for at in 0..tokens.size {
    [number, word, ..] = tokens[at..] else continue
    if word.text == "g" and word.is_attached and is_whole(number) and not is_level(number.text) {
      bottle = read_bottle(number.text, :gram)
      found.push(Lookalike { at, bottle, is_always_shade: true })
    }
  }

  if found.is_empty() { return [] }
  ounces = (plain_sizes(tokens, lookalikes) + stated).filter(size => size?.measure == :ounces)
  found.filter(one => differs(one.bottle, ounces))
}

// Returns what to compare this with if the item has no plain size. In "7LB 1L", the liter is the
// size. Otherwise either may be the shade, so both are, as in "7LB 2L" or "5L 10g". But a shade
// usually comes first, so "7G 5L" is five liters.
fn Lookalike.possible_sizes(self, all: [Lookalike]) -> List<Bottle?> {
  if all.first_where(one => one.bottle?.amount == 1000) is some(liter) { return [liter.bottle] }
  all
    .filter(other => other.at > @at or (other.at < @at and not other.is_always_shade))
    .map(other => other.bottle)
}
