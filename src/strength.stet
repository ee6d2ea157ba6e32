// Finds a product's strength: a peroxide's percentage or volume, or a word such as "strong".
import ./contents { Thousandths }
import ./tokens { Token }
import ./vocabulary

pub data Strength { text: Text, rest: List<Token> }

type Reading = Thousandths where 0 <= it <= 1000

// Both lists have to be in their usual spellings. All of `stated` counts as a strength.
pub fn extract(description: [Token], stated: [Token]) -> Strength {
  described = extract_known(description, may_advertise: true)
  known = extract_known(stated, may_advertise: false)
  text = ([known.text] + known.rest.map(token => token.text)).join(" ").trim()
  if text.is_empty() or text == described.text { return described }
  Strength { ..described, text: "{described.text} {text}".trim() }
}

fn extract_known(tokens: [Token], may_advertise: Bool) -> Strength {
  var percents = List<Reading>(), volumes = List<Reading>(), words = List<Text>()
  var rest = List<Token>()
  var at = 0, strength_end = -1, has_bare_scale = false
  is_perm = tokens.any(token => token.is_one_of(["perm", "relaxer"]))
  while at < tokens.size {
    if may_advertise and advertising_size(tokens[at..]) is some(size) {
      at += size
    } else if reading_at(tokens[at..]) is some(reading)
        and tokens[at + 1].is_one_of(percent_words) {
      percents.push(reading)
      at += 2
    } else if reading_at(tokens[at..]) is some(reading)
        and is_volume(reading, tokens[at], tokens[at + 1], tokens) {
      volumes.push(reading)
      at += 2
    } else if tokens[at..] is [word, number, ..]
        and word.text == "vol"
        and read_number(number) is some(reading) {
      // In "vol 6%", the number is a percentage, and is read next.
      is_percent = is_word_at(tokens, at + 2, percent_words)
      if not is_percent { volumes.push(reading) }
      at += if is_percent { 1 } else { 2 }
    } else if starts_with_strength_word(tokens[at..])
        or (at == strength_end and extends_strength(tokens[at].text, has_bare_scale))
        or (is_perm and is_perm_strength(tokens, at)) {
      words.push(if tokens[at].text == "x" { "extra" } else { tokens[at].text })
      at += 1
      strength_end = at
    } else if tokens[at..] is [scale, level, ..]
        and scale.is_one_of(scale_words)
        and level.is_number
        and level.text.size == 1
        and not is_word_at(tokens, at + 2, percent_words)
        and not (scale.text == "strength" and is_word_at(tokens, at + 2, volume_words)) {
      words.push("level {level.text}")
      at += 2
      strength_end = at
    } else if tokens[at].is_one_of(scale_words) {
      at += 1
      (strength_end, has_bare_scale) = (at, words.is_empty())
    } else {
      rest.push(tokens[at])
      at += 1
    }
  }

  Strength { text: (as_percents(percents, volumes) + words).join(" "), rest }
}

pub const scale_words: List<Str> = ["hold", "strength"]
const percent_words: List<Str> = ["%", "percent", "pct"]
const volume_words: List<Str> = ["vol", "vols", "volume", "volumes"]

fn is_word_at(tokens: [Token], at: Int, words: [Str]) -> Bool {
  tokens.get(at) is some(token) and token.is_one_of(words)
}

// Returns how many tokens it takes, if they start with advertising such as "100%" or "20% free".
// But the 6% of "6% extra creamy" is a strength, and so is the 30% of "30% extra strong".
pub fn advertising_size(tokens: [Token]) -> Int? {
  [number, sign, ..] = tokens else return none
  if not number.is_number or sign.text != "%" or is_always_strength(number.text) { return none }
  if number.text == "100" { return 2 }
  is_offer = is_word_at(tokens, 2, ["free", "extra", "more", "off"])
    and not starts_with_strength_word(tokens[2..])
  if not is_offer { none } else if is_word_at(tokens, 3, ["free"]) { 4 } else { 3 }
}

const joining_marks = ascii_set("/-")

// In 20/6%, the percentage is only the last part.
fn is_always_strength(percentage: Str) -> Bool {
  last = percentage.split_in(joining_marks).last() else return false
  last.replace(",", ".").to_float() is some(percent) and percent <= 18
}

// Returns the first token's value, if it's a number and something follows it.
fn reading_at(tokens: [Token]) -> Reading? {
  [number, _, ..] = tokens else return none
  read_number(number)
}

fn read_number(number: Token) -> Reading? {
  if not number.is_number { return none }
  Reading.of(try Thousandths.read(number.text.replace(",", ".")))
}

// 10V or 12.1V is a violet shade, and 7.1 Volume a shade too, unless the product is a developer.
fn is_volume(reading: Reading, number: Token, word: Token, tokens: [Token]) -> Bool {
  may_be_shade = word.text == "v" or (word.text == "volume" and number.text.to_int() is none)
  if not may_be_shade { return word.is_one_of(volume_words) }
  reading >= 13 or tokens.any(token => token.text == "developer")
}

// "Light" is a strength in "light hold", and so is each word of "extra extra strong" or "very light
// hold".
pub fn starts_with_strength_word(tokens: [Token]) -> Bool {
  at = tokens.find_where(token => not vocabulary.qualifies_strength(token.text)) else return false
  role = vocabulary.role(tokens[at].text)
  role == :strength
    or (at > 0 and tokens[at].is_one_of(scale_words))
    or (role == :color and is_word_at(tokens, at + 1, scale_words))
}

// The plus of "strong+" or "hold 3+" is part of the strength, and so are the words after "hold" in
// "hold: very high". But in "strong hold extra shine", the hold already has its word.
fn extends_strength(word: Str, has_bare_scale: Bool) -> Bool {
  word == "plus" or (has_bare_scale and vocabulary.qualifies_strength(word))
}

// Perms and relaxers are graded by a letter, a Roman numeral, or a word such as Super by itself. A
// letter beside a number, as in 1A, stays with it.
fn is_perm_strength(tokens: [Token], at: Size) -> Bool {
  word = tokens[at].text
  is_letter = word.size == 1
    and word[0].is_letter()
    and word != "x"
    and tokens.get(at - 1)?.is_number != true
    and not (tokens.get(at + 1) is some(next) and next.is_number and next.is_attached)
  is_letter or word is "ii" | "iii" or vocabulary.role(word) == :degree
}

// Each volume is 0.3%. Labels round that, as in "1.9% 6 vol", so a volume within 0.2% of a stated
// percentage only repeats it. One that disagrees is kept, so that it can't match a plain label.
fn as_percents(percents: [Reading], volumes: [Reading]) -> List<Text> {
  stated = percents.map(percent => percent.units * 10)
  converted = volumes.map(volume => volume.units * 3)
  var all = stated + converted.filter(one => stated.all(other => (one - other).abs() > 2000))
  all.sort()
  all.dedup()
  all.map(units => "{TenThousandths.units(units).text().without_trailing_zeros()}%")
}

type TenThousandths = Decimal(4)
