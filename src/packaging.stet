// Finds the bottle size and the pack count in a description.
part marked_counts

import ./bottle_sizes { Mention, cut_last_part, differs, without_fluid }
import ./contents { Bottle, Contents, Count }
import ./lookalikes { Lookalikes }
import ./pack_counts { is_whole, leads_up_to_count, pack_at, pack_in_words }
import ./tokens { Token, split }

// What a description says of its packaging. A mention is none if its number makes no sense.
pub data Packaging {
  bottles: List<Bottle?> = [],
  packs: List<Count?> = [],
  has_unread_cell: Bool = false,  // Whether a column says something that's neither of those.
  rest: List<Token> = [],         // The tokens that say something else.
}

// Returns none if the mentions are unreadable or disagree, as in "250ml + 50ml free".
pub fn Packaging.contents(self) -> Contents? {
  if @has_unread_cell { return none }

  // Ounces beside a metric size only repeat it, or give an aerosol's weight.
  metric = @bottles.filter(mention => mention?.measure != :ounces)
  bottles = if metric.is_empty() { @bottles[..] } else { metric[..] }
  bottle = if bottles.is_empty() { Bottle {} } else { try agreed(bottles) }
  pack = if @packs.is_empty() { 1 } else { try agreed(@packs) }
  Contents { bottle, pack }
}

fn agreed<T: Equal + Copy>(mentions: [T?]) -> T? {
  if mentions.all(mention => mention == mentions[0]) { mentions[0] } else { none }
}

// `size` and `pack` are the cells of those columns. Either may say both, as 6 x 250ml does. A wash
// is a shampoo or a conditioner.
pub fn extract(
  description: [Token],
  size: Str = "",
  pack: Str = "",
  is_wash: Bool = false,
) -> Packaging {
  pack_cell = if pack.to_int() is none { Text(pack) } else { "pack of {pack}" }
  cells = [size, pack_cell[..]].map(cell => read(split(cell), is_wash, lookalikes.in_column))
  stated_bottles = cells.flat_map(cell => cell.bottles)
  var found = read(description, is_wash, words => lookalikes.in_description(words, stated_bottles))
  if contradicts(stated_bottles, found.bottles) { found.bottles.push(none) }
  found.bottles += stated_bottles
  found.packs += cells.flat_map(cell => cell.packs)
  found.has_unread_cell = cells.any(cell => cell.rest.any(token => token.is_number))
    or (found.bottles.is_empty() and has_unknown_word(cells[0]))
    or (found.packs.is_empty() and has_unknown_word(cells[1]))
  found
}

// Whether both give sizes, and have none in common. One is enough, since an aerosol's ounces are a
// weight, and needn't match its milliliters.
fn contradicts(stated: [Bottle?], described: [Bottle?]) -> Bool {
  not stated.is_empty() and stated.all(size => differs(size, described))
}

fn read(tokens: [Token], is_wash: Bool, find_lookalikes: fn([Token]) -> Lookalikes) -> Packaging {
  written = without_fluid(tokens)
  words = with_plain_counts(written, is_wash, find_lookalikes) else written
  scan(words, find_lookalikes(words))
}

pub fn sizes_in(tokens: [Token], set_aside: Lookalikes) -> List<Bottle?> {
  scan(tokens, set_aside).bottles
}

fn size_at(tokens: [Token], at: Size, set_aside: Lookalikes) -> Mention? {
  if set_aside.has(at) { none } else { bottle_sizes.mention_at(tokens[at..]) }
}

// What a column may say of an item that's one piece, or that it doesn't apply to.
const single_words: List<Str> = [
  "each", "ea", "single", "one", "size", "unit", "piece", "pc", "pcs", "item", "bottle", "btl",
  "tube", "jar", "tub", "can", "n", "a", "na", "none",
]

// Whether the cell has only words, such as Quart or Case, that may stand for any amount.
fn has_unknown_word(cell: Packaging) -> Bool {
  cell.bottles.is_empty()
    and cell.packs.is_empty()
    and not cell.rest.all(token => token.is_one_of(single_words))
}

const adding_words: List<Str> = ["and", "plus", "with"]

fn scan(words: [Token], set_aside: Lookalikes) -> Packaging {
  var found = Packaging {}, at = 0, follows_bottle = false

  // Two equal mentions only repeat each other unless they add up, as in "250ml + 250ml", or
  // multiply, as in "10 x 10 x 5ml".
  var is_adding = false, is_multiplying = false
  while at < words.size {
    if size_at(words, at, set_aside) is some(size) {
      if size.shade is some(shade) { found.rest.push(shade) }
      found.bottles.push(size.bottle)
      if is_adding { found.bottles.push(none) }
      (at, follows_bottle) = (at + size.used, true)
      continue
    }

    if words[at].is_one_of(adding_words) and not found.bottles.is_empty() { is_adding = true }
    if is_adding and is_free_share(words[at..]) { found.bottles.push(none) }
    if pack_at(words[at..], follows_bottle) is some((number, used)) {
      has_times = words[at..at + used].any(token => token.text == "x")
      if has_times and is_multiplying { found.packs.push(none) }
      is_multiplying = is_multiplying or has_times
      found.packs.push(Count.of(number.replace(",", "").to_int() else 0))
      at += used
    } else if pack_in_words(words[at..], follows_bottle) is some((count, used)) {
      found.packs.push(count)
      at += used
    } else {
      found.rest.push(Token {
        ..words[at],
        is_after_size: not found.bottles.is_empty(),
        leads_up_to_count: leads_up_to_count(words[at..]),
      })

      at += 1
    }

    follows_bottle = false
  }

  found
}

// Whether the tokens start with something such as "20% free".
fn is_free_share(tokens: [Token]) -> Bool {
  tokens is [_, sign, word, ..] and sign.text == "%" and word.is_one_of(["free", "extra", "more"])
}
