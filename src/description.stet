// Reads a product's range, kind, shade, strength and contents from its description.
part own_words

import ./lookalikes
import ./packaging
import ./product { Product, Shade }
import ./strength
import ./tokens { Token }
import ./vocabulary

// What a sheet says in columns of their own. An empty one says nothing.
pub data Stated {
  range: Str = "",
  shade: Str = "",
  strength: Str = "",
  size: Str = "",
  pack: Str = "",
}

pub fn read(description: Str, stated: Stated = Stated {}) -> Product {
  // A stated range or shade is set aside first, so that its words aren't taken for anything else.
  range_tokens = tokens.split(stated.range)
  shade_tokens = tokens.split(stated.shade)
  var words = without(tokens.split(description), range_tokens)
  var strength_tokens = tokens.split(stated.strength)
  if names_developer(words) or names_developer(range_tokens) {
    abbreviate_volumes(edit words)
    abbreviate_volumes(edit strength_tokens)
  }

  is_wash = names_wash(words) or names_wash(range_tokens)
  packed = packaging.extract(words, stated.size, stated.pack, is_wash)
  searched = spelled(without(packed.rest, shade_tokens))
  found = strength.extract(searched, spelled(strength_tokens))

  described = take_shade_numbers(found.rest)
  stated_shade = take_shade_numbers(spelled(shade_tokens))
  number = joined_numbers(described.numbers, stated_shade.numbers)
  (colors, unclaimed) = take_colors(described, has_stated_range: not range_tokens.is_empty())
  others = spelled(range_tokens).map(token => token.text) + unclaimed

  // "Permanent color cream" adds nothing to a shade number, nor "developer" to a strength.
  is_self_evident = not number.is_empty() or found.text.contains("%")
  range = others.filter(word => vocabulary.role(word) is not some(:kind | :filler))
  Product {
    shown_name: range.join(" "),
    name: range.filter(word => not (is_self_evident and vocabulary.role(word) == :generic)),
    kind: sorted_set(others.filter(word => vocabulary.role(word) == :kind)),
    own_words: own_words(packed.rest, searched, others, has_strength: not found.text.is_empty()),
    shade: Shade { number, colors: in_usual_order(colors, stated_shade.words) },
    strength: found.text,
    contents: packed.contents(),
    has_size: not packed.bottles.is_empty(),
  }
}

fn names_wash(tokens: [Token]) -> Bool { tokens.any(token => vocabulary.is_wash(token.text)) }

fn names_developer(tokens: [Token]) -> Bool {
  tokens.any(token => vocabulary.is_developer(token.text))
}

// Rewrites a developer's "Volume 20" or V20 as "Vol 20".
fn abbreviate_volumes(edit tokens: [Token]) {
  for at in 0..tokens.size {
    if lookalikes.stands_for_vol(tokens, at) { tokens[at].text = "vol" }
  }
}

fn spelled(tokens: [Token]) -> List<Token> {
  tokens.map(token => Token { ..token, text: vocabulary.usual(token.text) })
}

// Removes the first place where the phrase stands by itself.
fn without(tokens: [Token], phrase: [Token]) -> List<Token> {
  for start in 0..=tokens.size - phrase.size {
    end = start + phrase.size
    is_phrase = every at, word in phrase { tokens[start + at].reads_as(word) }
    if is_phrase and tokens.get(end)?.is_attached != true { return tokens[..start] + tokens[end..] }
  }

  copy tokens
}

fn sorted_set(take words: List<Text>) -> List<Text> {
  words.sort()
  words.dedup()
  words
}

// "Blonde ash light" is "light ash blonde". Tones keep their order, since red violet isn't violet
// red, and red red isn't red.
fn in_usual_order(described: [Text], stated: [Text]) -> List<Text> {
  without_repeats(described, stated, word => vocabulary.color_part(word) is not :base)
    .sorted_by(word => Int(vocabulary.color_part(word)))
}

data Numbered {
  numbers: List<Text> = [],
  words: List<Text> = [],
  words_before: Size = 0,  // How many of the words come before the last number.
}

// Every number that's left counts as part of the shade, even the 3 of "No. 3", since two products
// that differ in one are different products.
fn take_shade_numbers(tokens: [Token]) -> Numbered {
  var found = Numbered {}, at = 0
  while at < tokens.size {
    end = shade_end(tokens, at)
    if end == at {
      found.words.push(tokens[at].text)
      at += 1
    } else {
      found.numbers.push(tokens[at..end].map(token => with_points(token.text)).join(""))
      found.words_before = found.words.size
      at = end
    }
  }

  found
}

// A bare number may be a tone, so "7 / 7" isn't the shade 7.
fn joined_numbers(described: [Text], stated: [Text]) -> Text {
  without_repeats(described, stated, number => number.to_int() is not none).join(" ")
}

// A part of a shade that's given twice, as in "7.1 (7/1)" or in its column too, counts once. But
// one that `may_double` counts again if it comes straight after itself.
fn without_repeats(described: [Text], stated: [Text], may_double: fn(Text) -> Bool) -> List<Text> {
  var kept = List<Text>(), seen = Set<Text>()
  for parts in [described, stated] {
    for at, part in parts {
      is_doubled = at > 0 and parts[at - 1] == part and may_double(part)
      if is_doubled or not seen.has(part) { kept.push(part) }
      seen.add(part)
    }
  }

  kept
}

// Returns where a shade such as 7/43, 6N, 6 NA, 6N/A, 6N+, T18 or UL-A ends, or `start` if none
// starts there.
fn shade_end(tokens: [Token], start: Int) -> Int {
  var end = start + opening_size(tokens[start..])
  if end == start { return start }
  while tokens.get(end) is some(next)
      and ((next.is_attached and next.text != "x") or (not next.is_number and is_tone(next))) {
    end += 1
  }

  end
}

// These mark a high-lift shade, which may have tones and no number.
const lift_prefixes: List<Str> = ["ul", "hl", "sl", "sb"]

// Returns how many tokens show that a shade starts here, or 0 if none does.
fn opening_size(tokens: [Token]) -> Int {
  first = tokens[0]
  is_lift = lift_prefixes.any(
    prefix => first.text.strip_prefix(prefix) is some(tones) and are_lift_tones(tones)
  )
  if first.is_number or is_lift { return 1 }
  next = tokens.get(1) else return 0
  if first.is_one_of(lift_prefixes) and (next.is_number or are_lift_tones(next.text)) { return 2 }

  // The T of T18 is part of the shade, but the No of No7 only announces it, and x6 is a count.
  is_prefix =
    first.text.size <= 2 and not vocabulary.announces_number(first.text) and first.text != "x"
  if is_prefix and next.is_number and next.is_attached { 2 } else { 0 }
}

fn are_lift_tones(word: Str) -> Bool { 1 <= word.size <= 2 and are_tone_letters(word) }

fn are_tone_letters(word: Str) -> Bool { word.bytes.all(byte => tone_letters.has(byte)) }

const tone_letters = ascii_set("abcgkmnprvw")

// The UK of "7N 60ml UK" names a market.
fn is_tone(token: Token) -> Bool {
  if token.is_after_size and token.is_one_of(["uk", "us", "eu"]) { return false }
  word = token.text
  (word.size <= 2 and vocabulary.role(word) is none) or (word.size <= 3 and are_tone_letters(word))
}

// 7/43, 7-43 and 7,43 are all 7.43. Zeros stay, since 7.1, 7.10 and 7.01 are three shades.
fn with_points(number: Str) -> Text { number.replace("/", ".").replace("-", ".").replace(",", ".") }

// Returns the words that name a color, and the others.
fn take_colors(described: Numbered, has_stated_range: Bool) -> (List<Text>, List<Text>) {
  words = described.words

  // In "Lumina 8 Tobacco", what follows the range and the number is the shade's name.
  ends_in_shade_name = not described.numbers.is_empty()
    and (has_stated_range
      or words[..described.words_before].any(word => vocabulary.role(word) is none))
  var colors = List<Text>(), others = List<Text>()
  for at, word in words {
    // In "Silver Line 7.1", the shade is fully given by its number.
    opens_range = at == 0
      and described.numbers.any(number => number.contains("."))
      and words.get(1) is some(next)
      and vocabulary.role(next) != :color
    is_shade_name =
      ends_in_shade_name and at >= described.words_before and vocabulary.role(word) is none
    if is_shade_name or (starts_with_color(words[at..]) and not opens_range) {
      colors.push(word)
    } else {
      others.push(word)
    }
  }

  (colors, others)
}

fn starts_with_color(words: [Text]) -> Bool {
  match vocabulary.role(words[0]) {
    some(:color) => true
    some(:degree) => words.get(1) is some(next) and vocabulary.role(next) == :color
    else => false
  }
}
