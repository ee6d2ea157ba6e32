// Says whether a number that's spelled like a size really is one. It isn't if the words before it
// make it a grade, as in "Hold 3 Litre", or if it's a shade, as the 7KG of "7KG 60ml" is.
import ./bottle_sizes {
  cut_last_part, cut_tube_size, differs, lone_units, read_bottle, split_decimal, unit_named,
}
import ./contents { Bottle }
import ./pack_counts { is_whole }
import ./packaging
import ./strength { scale_words, starts_with_strength_word }
import ./tokens { Token }
import ./vocabulary

// The positions of the numbers that only look like sizes.
pub data Lookalikes { grades: List<Int>, shades: List<Int> = [] }

pub fn Lookalikes.has(self, at: Int) -> Bool { @grades.has(at) or @shades.has(at) }

// `stated` are the sizes that the item's columns give.
pub fn in_description(tokens: [Token], stated: [Bottle?]) -> Lookalikes {
  grades = find_grades(tokens)
  Lookalikes { grades, shades: find_shades(tokens, grades, stated) }
}

// Nothing in a `size` or `pack` column is taken for a shade.
pub fn in_column(tokens: [Token]) -> Lookalikes { Lookalikes { grades: find_grades(tokens) } }

// Grades: strengths and product numbers, which the words before them announce

fn find_grades(tokens: [Token]) -> List<Int> {
  var grades = List<Int>()
  for at, token in tokens {
    if token.is_number
        and (is_volume_before_unit(tokens, at) or is_number_before_unit(tokens, at)) {
      grades.push(at)
    }
  }

  grades
}

// "Vol 20 Litre" is one liter of 20 volume. But "20 Vol 10 Litre" and "Vol 5 Litre" give sizes.
fn is_volume_before_unit(tokens: [Token], at: Size) -> Bool {
  [number, unit, ..] = tokens[at..] else return false
  tokens.get(at - 1)?.text == "vol"
    and not (tokens.get(at - 2) is some(before) and (before.is_number or before.text == "%"))
    and unit_named(unit.text)?.is_bulk == true
    and number.text.to_int() is some(volume)
    and volume > 5
}

// Whether the word at `at` is a Volume or a V that, on a developer, announces the next number as
// Vol does. In "20 Volume 10 Litre" it has its number already, and "Volume 900ml" and "Volume 1L"
// only give sizes.
pub fn stands_for_vol(tokens: [Token], at: Size) -> Bool {
  [word, number, ..] = tokens[at..] else return false
  if not (word.is_one_of(["volume", "v"]) and number.is_number) { return false }
  has_number = tokens.get(at - 1)?.is_number == true and not number.is_attached
  is_size = unit_named(tokens.get(at + 2)?.text else "") is some(unit)
    and (not unit.is_bulk or number.text == "1")
    and cut_last_part(number.text) is none
  not has_number and not is_size
}

// "Hold 3 Litre" is one liter of Hold 3, and "No. 2 Gallon" one gallon of No. 2.
fn is_number_before_unit(tokens: [Token], at: Size) -> Bool {
  [number, unit, ..] = tokens[at..] else return false
  unit.is_one_of(lone_units)
    and number.text.parse_digits(10) is not none
    and (follows_number_sign(tokens, at) or ends_in_bare_hold(tokens[..at]))
}

pub fn follows_number_sign(tokens: [Token], at: Size) -> Bool {
  tokens[at].follows is '#' | '°'
    or (tokens.get(at - 1) is some(before) and vocabulary.announces_number(before.text))
}

// Whether the last word is a Hold with no strength word before it, as "Firm Hold" and "Strong+
// Hold" have. The x of "6 x Hold" belongs to the count.
fn ends_in_bare_hold(tokens: [Token]) -> Bool {
  [.., hold] = tokens else return false
  if hold.text != "hold" { return false }
  at = tokens[..tokens.size - 1].find_last_where(token => token.text != "plus") else return true
  is_times = tokens[at].text == "x" and tokens.get(at - 1)?.is_number == true
  is_times or not starts_with_strength_word([tokens[at], hold])
}

// Whether the words before a slashed number make it a strength, as in "Hold 3/250ml" or "Vol
// 20/1L". They don't if they already give one, as "Extra Strength" and "20 Vol" do.
pub fn is_strength_before_slash(number: Token, before: [Token]) -> Bool {
  scale = before.last() else return false
  has_value = before is [.., value, _]
    and (value.is_number or starts_with_strength_word(before.last_items(2)))
  not has_value
    and (scale.text == "vol" or (scale.is_one_of(scale_words) and number.text.size == 1))
}

// Shades: numbers with tones that are also units, which the item's other sizes give away

// Something that's spelled like both a shade and a size. `bottle` is what it would be as a size.
data Candidate { at: Size, bottle: Bottle?, condition: Condition }

// When a candidate is a shade, from the likeliest size to the likeliest shade.
type Condition =
  | beside_other_ounces  // 505G, if the item's sizes in ounces are plainly different.
  | beside_other_size    // 7KG, if the item's other sizes are plainly different.
  | even_alone           // 6G, with or without another size.

// Candidates are settled in the order of their conditions, since one that proves to be a size is
// evidence about the rest. The 60g of "7LB 60g" is what makes 7LB a shade.
fn find_shades(tokens: [Token], grades: [Int], stated: [Bottle?]) -> List<Int> {
  var candidates = find_candidates(tokens)
  for condition in Condition.all {
    if not candidates.any(one => one.condition == condition) { continue }
    set_aside = Lookalikes { grades: copy grades, shades: candidates.map(one => one.at) }
    plain = packaging.sizes_in(tokens, set_aside) + stated
    candidates = candidates.filter(
      one => one.condition != condition or one.is_shade(plain, stated, candidates)
    )
  }

  candidates.map(one => one.at)
}

// `plain` are the item's sizes that are in no doubt. A column that gives just this size settles it.
fn Candidate.is_shade(self, plain: [Bottle?], stated: [Bottle?], all: [Candidate]) -> Bool {
  if @bottle is not none and stated.has(@bottle) { return false }
  match @condition {
    :beside_other_ounces => differs(@bottle, plain.filter(size => size?.measure == :ounces))
    :beside_other_size =>
      differs(@bottle, if plain.is_empty() { @possible_sizes(all) } else { plain })
    :even_alone => true
  }
}

// Returns what to compare this with if the item has no plain size. In "7LB 1L", the liter is the
// size. Otherwise either may be the shade, so both are, as in "7LB 2L" or "5L 10g". But a shade
// usually comes first, so "7G 5L" is five liters.
fn Candidate.possible_sizes(self, all: [Candidate]) -> List<Bottle?> {
  if all.first_where(one => one.bottle?.amount == 1000) is some(liter) { return [liter.bottle] }
  all
    .filter(other => other.at > @at or (other.at < @at and other.condition is not :even_alone))
    .map(other => other.bottle)
}

// 6/1,000g is both a level with tones and a high number, and is a shade if either of them is.
fn find_candidates(tokens: [Token]) -> List<Candidate> {
  var found = List<Candidate>()
  for at in 0..tokens.size {
    if is_light_shade(tokens[at..]) or is_lettered_shade(tokens, at) {
      found.push(Candidate { at, bottle: none, condition: :even_alone })
    } else if tokens[at].is_number {
      if level_at(tokens, at) is some(level) { found.push(level) }
      if high_number_at(tokens, at) is some(number) { found.push(number) }
    }
  }

  found
}

// Shades run up to level 12, and 6G is a golden one. Reading that as 6 grams would let it pair with
// 7G as a change of size.
fn level_at(tokens: [Token], at: Size) -> Candidate? {
  [number, word, ..] = tokens[at..] else return none
  unit = try unit_named(word.text)
  if cut_tube_size(number.text) is not none { return none }

  // 7/43 G may be a shade, or 43 grams of the shade 7.
  is_grams = word.is_one_of(["g", "gr", "gm"])
  if is_grams and cut_last_part(number.text) is some((_, last)) {
    condition: Condition = if is_level(last) { :even_alone } else { :beside_other_size }
    return Candidate { at, bottle: read_bottle(last, unit), condition }
  }

  if not is_level(number.text) { return none }
  bottle = read_bottle(number.text, unit)
  follows_pack = at >= 2 and tokens[at - 1].text == "x" and is_whole(tokens[at - 2])
  if is_grams and not follows_pack { return Candidate { at, bottle, condition: :even_alone } }
  is_joined = word.is_attached and word.is_one_of(["g", "kg", "cc", "lb", "l"])

  // Beside a metric size, 5 L may be a shade even with the space.
  is_light =
    word.text == "l" and not follows_pack and tokens.any(token => token.is_one_of(["ml", "g"]))
  if not (is_whole(number) and (is_joined or is_light)) { return none }
  Candidate { at, bottle, condition: :beside_other_size }
}

// 505G is no level, so it's far more often a weight.
fn high_number_at(tokens: [Token], at: Size) -> Candidate? {
  [number, word, ..] = tokens[at..] else return none
  is_joined_to_g = word.text == "g" and word.is_attached
  if not (is_joined_to_g and is_whole(number)) or is_level(number.text) { return none }
  Candidate { at, bottle: read_bottle(number.text, :gram), condition: :beside_other_ounces }
}

// Whether the number is up to 12, perhaps with tones, as in 10.03. But 1.000 may be a thousand.
fn is_level(number: Str) -> Bool {
  split_decimal(number) is some((whole, tones))
    and tones.size < 3
    and whole.to_int() is some(level)
    and level <= 12
}

// The Lt of "5 Lt Brown" is "light", and not liters. No shade of level 1 is light.
fn is_light_shade(tokens: [Token]) -> Bool {
  [number, word, ..] = tokens else return false
  word.text == "lt"
    and number.is_number
    and number.text != "1"
    and tokens[2..].any(token => vocabulary.role(token.text) == :color)
}

// The number of "T18 L" is joined to its letter, and not to the unit.
fn is_lettered_shade(tokens: [Token], at: Size) -> Bool {
  if at == 0 { return false }
  [letter, number, word, ..] = tokens[at - 1..] else return false
  letter.text.size == 1
    and letter.text != "x"
    and not letter.is_attached
    and number.is_attached
    and not word.is_attached
    and word.is_one_of(["g", "gr", "gm", "kg", "cc", "lb", "l"])
}
