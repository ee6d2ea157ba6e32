// Finds a product's strength: a peroxide's percentage or volume, or a word such as "strong".
import ./contents { Thousandths }
import ./tokens { Token }
import ./vocabulary

pub data Strength { text: Text, rest: List<Token> }

type Reading = Thousandths where 0 <= it <= 1000

pub const scale_words: List<Str> = ["hold", "strength"]
const percent_words: List<Str> = ["%", "percent", "pct"]
const volume_words: List<Str> = ["vol", "vols", "volume", "volumes"]

// Both lists have to be in their usual spellings. All of `stated` counts as a strength.
pub fn extract(description: [Token], stated: [Token]) -> Strength {
  described = extract_known(description, may_advertise: true)
  known = extract_known(stated, may_advertise: false)
  text = ([known.text] + known.rest.map(token => token.text)).join(" ").trim()
  if text.is_empty() or text == described.text { return described }
  Strength { ..described, text: "{described.text} {text}".trim() }
}

// What one or more tokens say.
type Mention =
  | percent(Reading)
  | volume(Reading)
  | word(Text)   // Strong, or a level such as Hold 3.
  | scale        // A Hold or a Strength with no level.
  | passed_over  // No strength, but no part of the range's name either.
  | other(Token)

// A mention, and how many tokens it took.
type Match = (Mention, Int)

fn extract_known(tokens: [Token], may_advertise: Bool) -> Strength {
  is_perm = tokens.any(token => token.is_one_of(["perm", "relaxer"]))
  var found = Found {}, at = 0
  while at < tokens.size {
    (mention, used) = advertising_at(tokens[at..], may_advertise)
      else percent_at(tokens[at..])
      else volume_at(tokens, at)
      else word_at(tokens, at, is_perm, found)
      else scale_at(tokens[at..])
      else (:other(tokens[at]), 1)
    found.add(mention)
    at += used
  }

  text = (as_percents(found.percents, found.volumes) + found.words).join(" ")
  Strength { text, rest: take found.rest }
}

// The mentions so far.
data Found {
  percents: List<Reading> = [],
  volumes: List<Reading> = [],
  words: List<Text> = [],
  rest: List<Token> = [],
  // Whether the last was a word or a scale, which the next word may extend.
  may_go_on: Bool = false,
  // Whether the latest scale had no word before it, as in "Hold: High".
  has_bare_scale: Bool = false,
}

fn Found.add(edit self, take mention: Mention) {
  @may_go_on = mention is :word(_) | :scale
  match take mention {
    :percent(reading) => @percents.push(reading)
    :volume(reading) => @volumes.push(reading)
    :word(word) => @words.push(word)
    :scale => @has_bare_scale = @words.is_empty()
    :passed_over => {}
    :other(token) => @rest.push(token)
  }
}

fn is_word_at(tokens: [Token], at: Int, words: [Str]) -> Bool {
  tokens.get(at) is some(token) and token.is_one_of(words)
}

// Advertising

fn advertising_at(tokens: [Token], may_advertise: Bool) -> Match? {
  if may_advertise { (:passed_over, try advertising_size(tokens)) } else { none }
}

// Returns how many tokens it takes, if they start with advertising such as "100%" or "20% free".
// But the 6% of "6% extra creamy" is a strength, and so is the 30% of "30% extra strong".
pub fn advertising_size(tokens: [Token]) -> Int? {
  [number, sign, ..] = tokens else return none
  if not number.is_number or sign.text != "%" or is_always_strength(number.text) { return none }
  if number.text == "100" { return 2 }
  is_offer = is_word_at(tokens, 2, ["free", "extra", "more", "off"])
    and not starts_with_strength_word(tokens[2..])
  if not is_offer { none } else if is_word_at(tokens, 3, ["free"]) { 4 } else { 3 }
}

const joining_marks = ascii_set("/-")

// In 20/6%, the percentage is only the last part.
fn is_always_strength(percentage: Str) -> Bool {
  last = percentage.split_in(joining_marks).last() else return false
  last.replace(",", ".").to_float() is some(percent) and percent <= 18
}

// Percentages and volumes

fn percent_at(tokens: [Token]) -> Match? {
  [number, sign, ..] = tokens else return none
  reading = try read_number(number)
  if sign.is_one_of(percent_words) { (:percent(reading), 2) } else { none }
}

// Reads "20 vol" or "vol 20".
fn volume_at(tokens: [Token], at: Size) -> Match? {
  [first, second, ..] = tokens[at..] else return none
  if read_number(first) is some(reading) and is_volume(reading, first, second, tokens) {
    return (:volume(reading), 2)
  }

  if first.text != "vol" { return none }
  value = try read_number(second)

  // In "vol 6%", the number is a percentage, and is read next.
  if is_word_at(tokens, at + 2, percent_words) { (:passed_over, 1) } else { (:volume(value), 2) }
}

fn read_number(number: Token) -> Reading? {
  if not number.is_number { return none }
  Reading.of(try Thousandths.read(number.text.replace(",", ".")))
}

// 10V or 12.1V is a violet shade, and 7.1 Volume a shade too, unless the product is a developer.
fn is_volume(reading: Reading, number: Token, word: Token, tokens: [Token]) -> Bool {
  may_be_shade = word.text == "v" or (word.text == "volume" and number.text.to_int() is none)
  if not may_be_shade { return word.is_one_of(volume_words) }
  reading >= 13 or tokens.any(token => token.text == "developer")
}

// Each volume is 0.3%. Labels round that, as in "1.9% 6 vol", so a volume within 0.2% of a stated
// percentage only repeats it. One that disagrees is kept, so that it can't match a plain label.
fn as_percents(percents: [Reading], volumes: [Reading]) -> List<Text> {
  stated = percents.map(percent => percent.units * 10)
  converted = volumes.map(volume => volume.units * 3)
  var all = stated + converted.filter(one => stated.all(other => (one - other).abs() > 2000))
  all.sort()
  all.dedup()
  all.map(units => "{TenThousandths.units(units).text().without_trailing_zeros()}%")
}

type TenThousandths = Decimal(4)

// Words and levels

fn word_at(tokens: [Token], at: Size, is_perm: Bool, before: Found) -> Match? {
  word = tokens[at].text
  is_strength = starts_with_strength_word(tokens[at..])
    or before.is_extended_by(word)
    or (is_perm and is_perm_strength(tokens, at))
  if is_strength {
    (:word(if word == "x" { "extra" } else { word }), 1)
  } else {
    none
  }
}

// "Light" is a strength in "light hold", and so is each word of "extra extra strong" or "very light
// hold".
pub fn starts_with_strength_word(tokens: [Token]) -> Bool {
  at = tokens.find_where(token => not vocabulary.qualifies_strength(token.text)) else return false
  role = vocabulary.role(tokens[at].text)
  role == :strength
    or (at > 0 and tokens[at].is_one_of(scale_words))
    or (role == :color and is_word_at(tokens, at + 1, scale_words))
}

// The plus of "strong+" or "hold 3+" is part of the strength, and so are the words after "hold" in
// "hold: very high". But in "strong hold extra shine", the hold already has its word.
fn Found.is_extended_by(self, word: Str) -> Bool {
  @may_go_on and (word == "plus" or (@has_bare_scale and vocabulary.qualifies_strength(word)))
}

// Perms and relaxers are graded by a letter, a Roman numeral, or a word such as Super by itself. A
// letter beside a number, as in 1A, stays with it.
fn is_perm_strength(tokens: [Token], at: Size) -> Bool {
  word = tokens[at].text
  is_letter = word.size == 1
    and word[0].is_letter()
    and word != "x"
    and tokens.get(at - 1)?.is_number != true
    and not (tokens.get(at + 1) is some(next) and next.is_number and next.is_attached)
  is_letter or word is "ii" | "iii" or vocabulary.role(word) == :degree
}

// Reads a Hold or a Strength, with its level if it has one. The 6 of "Strength 6%" or "Strength 6
// vol" is no level, but the 3 of "Hold 3 Volume Mousse" is.
fn scale_at(tokens: [Token]) -> Match? {
  scale = tokens[0]
  if not scale.is_one_of(scale_words) { return none }
  level = tokens.get(1) else return (:scale, 1)
  is_level = level.is_number
    and level.text.size == 1
    and not is_word_at(tokens, 2, percent_words)
    and not (scale.text == "strength" and is_word_at(tokens, 2, volume_words))
  if is_level { (:word("level {level.text}"), 2) } else { (:scale, 1) }
}
