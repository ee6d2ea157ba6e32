// Finds the bottle size and the pack count in a description.
part marked_counts

import ./contents { Amount, Bottle, Contents, Count, Measure, Thousandths }
import ./strength
import ./tokens { Token, split }
import ./vocabulary

// What a description says of its packaging. A mention is none if its number makes no sense.
pub data Packaging {
  bottles: List<Bottle?> = [],
  packs: List<Count?> = [],
  has_unread_cell: Bool = false,  // Whether a column says something that's neither of those.
  rest: List<Token> = [],         // The tokens that say something else.
  lead_ins: List<Text> = [],      // Those of them that only lead up to a count.
}

// Returns none if the mentions are unreadable or disagree, as in "250ml + 50ml free".
pub fn Packaging.contents(self) -> Contents? {
  if @has_unread_cell { return none }

  // Ounces beside a metric size only repeat it, or give an aerosol's weight.
  metric = @bottles.filter(mention => mention?.measure != :ounces)
  bottles = if metric.is_empty() { @bottles[..] } else { metric[..] }
  bottle = if bottles.is_empty() { Bottle {} } else { try agreed(bottles) }
  pack = if @packs.is_empty() { 1 } else { try agreed(@packs) }
  Contents { bottle, pack }
}

fn agreed<T: Equal + Copy>(mentions: [T?]) -> T? {
  if mentions.all(mention => mention == mentions[0]) { mentions[0] } else { none }
}

data Unit { measure: Measure, times: u16 }

fn unit_named(word: Str) -> Unit? {
  match word {
    "ml" | "mls" | "cc" | "milliliter" | "milliliters" | "millilitre" | "millilitres" => Unit {
      measure: :milliliters,
      times: 1,
    }
    "cl" => Unit { measure: :milliliters, times: 10 }
    "l" | "lt" | "lts" | "ltr" | "ltrs" | "liter" | "liters" | "litre" | "litres" => Unit {
      measure: :milliliters,
      times: 1000,
    }
    "g" | "gr" | "gm" | "gms" | "gram" | "grams" => Unit { measure: :grams, times: 1 }
    "kg" | "kgs" | "kilo" | "kilos" | "kilogram" | "kilograms" => Unit {
      measure: :grams,
      times: 1000,
    }
    "oz" | "floz" | "ounce" | "ounces" => Unit { measure: :ounces, times: 1 }
    "lb" | "lbs" => Unit { measure: :ounces, times: 16 }
    "gal" | "gallon" | "gallons" => Unit { measure: :ounces, times: 128 }
    else => none
  }
}

fn read_bottle(number: Str, unit: Unit) -> Bottle? {
  (whole, fraction) = try split_decimal(number)

  // 1,000 ml and 1.000 ml are both a liter, but 1.000 l is one too.
  has_thousands = unit.times == 1
    and unit.measure is not :ounces
    and fraction.size == 3
    and not whole.is_empty()
    and whole != "0"
  text = if has_thousands { "{whole}{fraction}" } else { "0{whole}.{fraction}0" }
  stated = try Amount.of(try Thousandths.read(text.without_trailing_zeros()))
  Bottle { amount: try Amount.of(stated * unit.times), measure: unit.measure }
}

fn split_decimal(number: Str) -> (Str, Str)? {
  match number.split_in(decimal_marks).list() {
    [whole] => (whole, "")
    [whole, fraction] => (whole, fraction)
    else => none
  }
}

const decimal_marks = ascii_set(".,")
const adding_words: List<Str> = ["and", "plus", "with"]
const count_words: List<Str> = ["pk", "pack", "pc", "pcs", "pieces", "ct", "count"]
const container_words: List<Str> = ["pack", "pk", "box", "case", "carton", "tray", "bag"]

// `size` and `pack` are the cells of those columns. Either may say both, as 6 x 250ml does. A wash
// is a shampoo or a conditioner.
pub fn extract(
  description: [Token],
  size: Str = "",
  pack: Str = "",
  is_wash: Bool = false,
) -> Packaging {
  pack_cell = if pack.to_int() is none { Text(pack) } else { "pack of {pack}" }
  cells = [size, pack_cell[..]].map(cell => read(split(cell), is_wash, _ => []))
  stated_bottles = cells.flat_map(cell => cell.bottles)
  var found = read(description, is_wash, words => find_shades(words, stated_bottles))
  if contradicts(stated_bottles, found.bottles) { found.bottles.push(none) }
  found.bottles += stated_bottles
  found.packs += cells.flat_map(cell => cell.packs)
  found.has_unread_cell = cells.any(cell => cell.rest.any(token => token.is_number))
    or (found.bottles.is_empty() and has_unknown_word(cells[0]))
    or (found.packs.is_empty() and has_unknown_word(cells[1]))
  found
}

// Whether both give sizes, and have none in common. One is enough, since an aerosol's ounces are a
// weight, and needn't match its milliliters.
fn contradicts(stated: [Bottle?], described: [Bottle?]) -> Bool {
  not stated.is_empty() and stated.all(size => differs(size, described))
}

fn read(tokens: [Token], is_wash: Bool, find_shades_in: fn([Token]) -> List<Int>) -> Packaging {
  written = without_fluid(tokens)
  words = with_plain_counts(written, is_wash, find_shades_in) else written
  scan(words, shades: find_shades_in(words))
}

// What a column may say of an item that's one piece, or that it doesn't apply to.
const single_words: List<Str> = [
  "each", "ea", "single", "one", "size", "unit", "piece", "pc", "pcs", "item", "bottle", "btl",
  "tube", "jar", "tub", "can", "n", "a", "na", "none",
]

// Whether the cell has only words, such as Quart or Case, that may stand for any amount.
fn has_unknown_word(cell: Packaging) -> Bool {
  cell.bottles.is_empty()
    and cell.packs.is_empty()
    and not cell.rest.all(token => token.is_one_of(single_words))
}

// Leaves out the fl of "fl oz", but not of the shade 7FL.
fn without_fluid(tokens: [Token]) -> List<Token> {
  var kept = List<Token>()
  for at, token in tokens {
    is_fluid = token.text == "fl"
      and tokens.get(at + 1) is some(next)
      and next.is_one_of(["oz", "ounce", "ounces"])
    if not is_fluid { kept.push(token) }
  }

  kept
}

// No size starts at any of the positions in `shades`.
fn scan(words: [Token], shades: [Int]) -> Packaging {
  var found = Packaging {}, at = 0, follows_bottle = false

  // Two equal mentions only repeat each other unless they add up, as in "250ml + 250ml", or
  // multiply, as in "10 x 10 x 5ml".
  var is_adding = false, is_multiplying = false
  while at < words.size {
    if not shades.has(at) and found.take_bottle(words, at) is some(used) {
      if is_adding { found.bottles.push(none) }
      (at, follows_bottle) = (at + used, true)
      continue
    }

    if words[at].is_one_of(adding_words) and not found.bottles.is_empty() { is_adding = true }
    if is_adding and is_free_share(words[at..]) { found.bottles.push(none) }
    if pack_at(words[at..], follows_bottle) is some((number, used)) {
      has_times = words[at..at + used].any(token => token.text == "x")
      if has_times and is_multiplying { found.packs.push(none) }
      is_multiplying = is_multiplying or has_times
      found.packs.push(Count.of(number.replace(",", "").to_int() else 0))
      at += used
    } else if pack_in_words(words[at..], follows_bottle) is some((count, used)) {
      found.packs.push(count)
      at += used
    } else {
      found.rest.push(Token { ..words[at], is_after_size: not found.bottles.is_empty() })
      if leads_up_to_count(words[at..]) { found.lead_ins.push(words[at].text) }
      at += 1
    }

    follows_bottle = false
  }

  found
}

// Whether the tokens start as "x 100pk" or "box of 100 pcs" do, or as "of 100 pcs".
fn leads_up_to_count(tokens: [Token]) -> Bool {
  at = Int(tokens[0].is_one_of(container_words) and tokens.get(1)?.text == "of")
  tokens[at].is_one_of(["x", "of"]) and pack_at(tokens[at + 1..], follows_bottle: false) is not none
}

// Whether the tokens start with something such as "20% free".
fn is_free_share(tokens: [Token]) -> Bool {
  tokens is [_, sign, word, ..] and sign.text == "%" and word.is_one_of(["free", "extra", "more"])
}

// Returns how many tokens the size took, if one starts at `at`.
fn Packaging.take_bottle(edit self, tokens: [Token], at: Size) -> Int? {
  if size_in_words(tokens[at..]) is some((amount, named, used)) {
    @bottles.push(read_bottle(amount, named))
    return used
  }

  [number, word, ..] = tokens[at..] else return none
  unit = try unit_named(word.text)
  if not number.is_number or is_volume_at(tokens, at, unit) or is_grade_at(tokens, at) {
    return none
  }

  // In 7.1/60ml, the size is only the last part. 1/2 gal is a fraction, and 1-1/2 oz may be one
  // too, so in those units the size stays unclear.
  var size = number.text[..]
  may_be_fraction = unit.times > 1 or unit.measure is :ounces
  tube = if may_be_fraction { none } else { cut_tube_size(size) }
  if (tube else cut_last_part(size)) is some((front, last)) {
    if not front.is_empty() and not (may_be_fraction and front == "1") {
      @rest.push(Token { ..number, text: front })
    }

    if not may_be_fraction { size = last }
  }

  @bottles.push(if tube is none { read_bottle(size, unit) } else { none })
  2
}

// "Vol 20 Litre" is one liter of 20 volume. But "20 Vol 10 Litre" and "Vol 5 Litre" give sizes.
fn is_volume_at(tokens: [Token], at: Size, unit: Unit) -> Bool {
  unit.times >= 128
    and tokens.get(at - 1)?.text == "vol"
    and not (tokens.get(at - 2) is some(before) and (before.is_number or before.text == "%"))
    and tokens[at].text.to_int() is some(volume)
    and volume > 5
}

// Rewrites a developer's "Volume 20" or V20 as "Vol 20". In "20 Volume 10 Litre" the word has its
// number already, and "Volume 900ml" and "Volume 1L" only give sizes.
pub fn abbreviate_volumes(edit tokens: [Token]) {
  for at in 0..tokens.size {
    [word, number, ..] = tokens[at..] else continue
    if not (word.is_one_of(["volume", "v"]) and number.is_number) { continue }
    has_number = tokens.get(at - 1)?.is_number == true and not number.is_attached
    is_size = unit_named(tokens.get(at + 2)?.text else "") is some(unit)
      and (unit.times < 128 or number.text == "1")
      and cut_last_part(number.text) is none
    if not has_number and not is_size { tokens[at].text = "vol" }
  }
}

// "Hold 3 Litre" is one liter of Hold 3, and "No. 2 Gallon" one gallon of No. 2.
fn is_grade_at(tokens: [Token], at: Size) -> Bool {
  [number, unit, ..] = tokens[at..] else return false
  unit.is_one_of(lone_units)
    and number.text.parse_digits(10) is not none
    and (follows_number_sign(tokens, at) or strength.ends_in_bare_hold(tokens[..at]))
}

// Each of these is a size by itself.
const lone_units: List<Str> = ["liter", "litre", "gallon"]

// Returns the amount, the unit and how many tokens they took, for "litre" or "half a gallon".
fn size_in_words(tokens: [Token]) -> (Str, Unit, Int)? {
  first = try tokens.first()
  if first.is_one_of(lone_units) { return ("1", try unit_named(first.text), 1) }
  at = if tokens.get(1)?.text == "a" { 2 } else { 1 }
  word = try tokens.get(at)

  // One or two letters, such as G, may be a shade.
  if word.text.size <= 2 { return none }
  (try vocabulary.figures(first.text), try unit_named(word.text), at + 1)
}

// Returns what comes before and after the last slash or hyphen.
fn cut_last_part(number: Str) -> (Str, Str)? {
  mark = try number.bytes.find_last_where(byte => byte is '/' | '-')
  (number[..mark], number[mark + 1..])
}

// 7/1,60ml may be a tube of the shade 7/1, so all before its last mark is kept as the shade. But
// 12/3.75ml may be twelve vials, so the size is unclear.
fn cut_tube_size(number: Str) -> (Str, Str)? {
  mark = try number.bytes.find_last_where(byte => decimal_marks.has(byte))
  (front, last) = (number[..mark], number[mark + 1..])
  is_tube =
    last.parse_digits(10) is some(amount) and not last.starts_with("0") and 12 < amount <= 100
  if is_tube and not front.bytes.all(byte => byte.is_digit()) { (front, last) } else { none }
}

// Something such as 6G or 7KG, which is spelled like both a shade and a size.
data Lookalike { at: Size, bottle: Bottle?, is_always_shade: Bool }

// Shades run up to level 12, and 6G is a golden one. Reading that as 6 grams would let it pair with
// 7G as a change of size.
fn lookalike_at(tokens: [Token], at: Size) -> Lookalike? {
  [number, word, ..] = tokens[at..] else return none
  if is_light_shade(tokens[at..]) or is_lettered_shade(tokens, at) {
    return Lookalike { at, bottle: none, is_always_shade: true }
  }

  if cut_tube_size(number.text) is not none { return none }

  // 7/43 G may be a shade, or 43 grams of the shade 7.
  is_grams = word.is_one_of(["g", "gr", "gm"])
  if is_grams and cut_last_part(number.text) is some((_, last)) {
    bottle = read_bottle(last, try unit_named(word.text))
    return Lookalike { at, bottle, is_always_shade: is_level(last) }
  }

  if not is_level(number.text) { return none }
  follows_pack = at >= 2 and tokens[at - 1].text == "x" and is_whole(tokens[at - 2])
  is_always_shade = is_grams and not follows_pack
  is_joined = word.is_attached and word.is_one_of(["g", "kg", "cc", "lb", "l"])

  // Beside a metric size, 5 L may be a shade even with the space.
  is_light =
    word.text == "l" and not follows_pack and tokens.any(token => token.is_one_of(["ml", "g"]))
  if not (is_always_shade or (is_whole(number) and (is_joined or is_light))) { return none }
  Lookalike { at, bottle: read_bottle(number.text, try unit_named(word.text)), is_always_shade }
}

// Whether the number is up to 12, perhaps with tones, as in 10.03. But 1.000 may be a thousand.
fn is_level(number: Str) -> Bool {
  split_decimal(number) is some((whole, tones))
    and tones.size < 3
    and whole.to_int() is some(level)
    and level <= 12
}

// The Lt of "5 Lt Brown" is "light", and not liters. No shade of level 1 is light.
fn is_light_shade(tokens: [Token]) -> Bool {
  [number, word, ..] = tokens else return false
  word.text == "lt"
    and number.is_number
    and number.text != "1"
    and tokens[2..].any(token => vocabulary.role(token.text) == :color)
}

// The number of "T18 L" is joined to its letter, and not to the unit.
fn is_lettered_shade(tokens: [Token], at: Size) -> Bool {
  if at == 0 { return false }
  [letter, number, word, ..] = tokens[at - 1..] else return false
  letter.text.size == 1
    and letter.text != "x"
    and not letter.is_attached
    and number.is_attached
    and not word.is_attached
    and word.is_one_of(["g", "gr", "gm", "kg", "cc", "lb", "l"])
}

// Returns the positions of the lookalikes that are shades. 7KG is one if the item has other sizes,
// and it repeats none of them.
fn find_shades(tokens: [Token], stated: [Bottle?]) -> List<Int> {
  var lookalikes = List<Lookalike>()
  for at in 0..tokens.size {
    if lookalike_at(tokens, at) is some(found) { lookalikes.push(found) }
  }

  lookalikes += shades_beside_ounces(tokens, lookalikes, stated)
  if lookalikes.is_empty() { return [] }
  plain = plain_sizes(tokens, lookalikes) + stated
  lookalikes
    .filter(one => {
      if one.bottle is not none and stated.has(one.bottle) { return false }
      if one.is_always_shade { return true }
      differs(one.bottle, if plain.is_empty() { one.possible_sizes(lookalikes) } else { plain })
    })
    .map(one => one.at)
}

fn plain_sizes(tokens: [Token], lookalikes: [Lookalike]) -> List<Bottle?> {
  scan(tokens, shades: lookalikes.map(one => one.at)).bottles
}

// 505G is no level, so it's a shade only if the item's size in ounces is plainly different.
fn shades_beside_ounces(
  tokens: [Token],
  lookalikes: [Lookalike],
  stated: [Bottle?],
) -> List<Lookalike> {
  var found = List<Lookalike>()
  for at in 0..tokens.size {
    [number, word, ..] = tokens[at..] else continue
    if word.text == "g" and word.is_attached and is_whole(number) and not is_level(number.text) {
      bottle = read_bottle(number.text, Unit { measure: :grams, times: 1 })
      found.push(Lookalike { at, bottle, is_always_shade: true })
    }
  }

  if found.is_empty() { return [] }
  ounces = (plain_sizes(tokens, lookalikes) + stated).filter(size => size?.measure == :ounces)
  found.filter(one => differs(one.bottle, ounces))
}

// Whether there are sizes, and the bottle is plainly different from each.
fn differs(bottle: Bottle?, sizes: [Bottle?]) -> Bool {
  not sizes.is_empty() and not sizes.any(size => are_about_equal(bottle, size))
}

// Returns what to compare this with if the item has no plain size. In "7LB 1L", the liter is the
// size. Otherwise either may be the shade, so both are, as in "7LB 2L" or "5L 10g". But a shade
// usually comes first, so "7G 5L" is five liters.
fn Lookalike.possible_sizes(self, all: [Lookalike]) -> List<Bottle?> {
  if all.first_where(one => one.bottle?.amount == 1000) is some(liter) { return [liter.bottle] }
  all
    .filter(other => other.at > @at or (other.at < @at and not other.is_always_shade))
    .map(other => other.bottle)
}

// Labels round freely, as in "1L 32oz" or "1LB 500g", so amounts within 15% may be the same one.
fn are_about_equal(first: Bottle?, second: Bottle?) -> Bool {
  (some(one), some(other)) = (first.map(rough_amount), second.map(rough_amount)) else return false
  min(one, other) * 100 >= max(one, other) * 85
}

// Takes a gram for a milliliter, and an ounce for 29 of either. That's too rough for any cost.
fn rough_amount(bottle: Bottle) -> Int {
  bottle.amount.units * if bottle.measure is :ounces { 29 } else { 1 }
}

// Returns the count and how many tokens it took, if the tokens start with a pack count.
fn pack_at(tokens: [Token], follows_bottle: Bool) -> (Str, Int)? {
  [first, second, ..] = tokens else return none
  after = tokens[2..]

  // The 6 of "6 x 250ml", "6 x Shampoo" or "6 pack". In "7 x 12" or "7 pack of 12", 7 is a shade.
  if is_whole(first) and second.text == "x" and not starts_with_count(after) {
    return (first.text, 2)
  }

  if is_whole(first) and second.is_one_of(count_words) and after.first()?.text != "of" {
    return (first.text, 2)
  }

  // The 6 of "250ml x 6" or "x6". In "Color X 6 60ml", X is part of the name.
  if first.text == "x"
      and starts_with_count(tokens[1..])
      and (follows_bottle or second.is_attached or after.is_empty()) {
    return (second.text, 2)
  }

  // The first 6 of "250ml x 6 x 4".
  if follows_bottle and first.text == "x" and is_whole(second) and after.first()?.text == "x" {
    return (second.text, 2)
  }

  if not first.is_one_of(container_words) { return none }
  if second.text == "of" and starts_with_count(after) { return (after[0].text, 3) }
  if starts_with_count(tokens[1..]) and after.is_empty() { return (second.text, 2) }
  none
}

// Returns the count, if it's clear, and how many tokens it took, for "six pack" or "half a dozen".
fn pack_in_words(tokens: [Token], follows_bottle: Bool) -> (Count?, Int)? {
  match tokens.first_items(3).map(token => token.text[..]) {
    // In "Duo pack of 6" and "Uniq One x 6", the first word is part of the name.
    [_, "pack" | "pk" | "x", next] if next == "of" or starts_with_count(tokens[2..]) => none
    ["twinpack", ..] => (some(2), 1)
    ["twin" | "duo" | "double", "pack" | "pk", ..] => (some(2), 2)
    ["trio" | "triple", "pack" | "pk", ..] => (some(3), 2)
    ["half", "a", "dozen" | "doz"] => (some(6), 3)
    ["half", "dozen" | "doz", ..] => (some(6), 2)
    ["dozen" | "doz", ..] => (some(12), 1)

    // This may be two bottles, or the product's name.
    ["twin" | "duo" | "trio", ..] if follows_bottle => (none, 1)
    [word, "dozen" | "doz", ..] => (Count.of(12 * (try count_named(word))), 2)
    [container, "of", word] if container_words.has(container) => (some(try count_named(word)), 3)
    [word, "pack" | "pk" | "x", ..] => (some(try count_named(word)), 2)
    else => none
  }
}

fn count_named(word: Str) -> Count? { Count.of(try vocabulary.figures(word)?.to_int()) }

fn is_whole(token: Token) -> Bool {
  token.is_number and match token.text.split(',').list() {
    [digits] => digits.parse_digits(10) is not none
    [_, thousands] => thousands == "000"
    else => false
  }
}

// Whether the first token is a whole number that the next one doesn't give another meaning.
fn starts_with_count(tokens: [Token]) -> Bool {
  if not (tokens.first() is some(first) and is_whole(first)) { return false }
  next = tokens.get(1) else return true
  not next.is_attached
    and unit_named(next.text) is none
    and not next.is_one_of(["%", "vol", "volume", "x"])
    and not next.is_one_of(count_words)
}
