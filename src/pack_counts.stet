// Reads a pack count in figures or in words.
import ./bottle_sizes { unit_named }
import ./contents { Count }
import ./tokens { Token }
import ./vocabulary

const count_words: List<Str> = ["pk", "pack", "pc", "pcs", "pieces", "ct", "count"]
const container_words: List<Str> = ["pack", "pk", "box", "case", "carton", "tray", "bag"]

// Returns the count and how many tokens it took, if the tokens start with a pack count.
pub fn pack_at(tokens: [Token], follows_bottle: Bool) -> (Str, Int)? {
  [first, second, ..] = tokens else return none
  after = tokens[2..]

  // The 6 of "6 x 250ml", "6 x Shampoo" or "6 pack". In "7 x 12" or "7 pack of 12", 7 is a shade.
  if is_whole(first) and second.text == "x" and not starts_with_count(after) {
    return (first.text, 2)
  }

  if is_whole(first) and second.is_one_of(count_words) and after.first()?.text != "of" {
    return (first.text, 2)
  }

  // The 6 of "250ml x 6" or "x6". In "Color X 6 60ml", X is part of the name.
  if first.text == "x"
      and starts_with_count(tokens[1..])
      and (follows_bottle or second.is_attached or after.is_empty()) {
    return (second.text, 2)
  }

  // The first 6 of "250ml x 6 x 4".
  if follows_bottle and first.text == "x" and is_whole(second) and after.first()?.text == "x" {
    return (second.text, 2)
  }

  if not first.is_one_of(container_words) { return none }
  if second.text == "of" and starts_with_count(after) { return (after[0].text, 3) }
  if starts_with_count(tokens[1..]) and after.is_empty() { return (second.text, 2) }
  none
}

// Returns the count, if it's clear, and how many tokens it took, for "six pack" or "half a dozen".
pub fn pack_in_words(tokens: [Token], follows_bottle: Bool) -> (Count?, Int)? {
  match tokens.first_items(3).map(token => token.text[..]) {
    // In "Duo pack of 6" and "Uniq One x 6", the first word is part of the name.
    [_, "pack" | "pk" | "x", next] if next == "of" or starts_with_count(tokens[2..]) => none
    ["twinpack", ..] => (some(2), 1)
    ["twin" | "duo" | "double", "pack" | "pk", ..] => (some(2), 2)
    ["trio" | "triple", "pack" | "pk", ..] => (some(3), 2)
    ["half", "a", "dozen" | "doz"] => (some(6), 3)
    ["half", "dozen" | "doz", ..] => (some(6), 2)
    ["dozen" | "doz", ..] => (some(12), 1)

    // This may be two bottles, or the product's name.
    ["twin" | "duo" | "trio", ..] if follows_bottle => (none, 1)
    [word, "dozen" | "doz", ..] => (Count.of(12 * (try count_named(word))), 2)
    [container, "of", word] if container_words.has(container) => (some(try count_named(word)), 3)
    [word, "pack" | "pk" | "x", ..] => (some(try count_named(word)), 2)
    else => none
  }
}

fn count_named(word: Str) -> Count? { Count.of(try vocabulary.figures(word)?.to_int()) }

// Whether the tokens start as "x 100pk" or "box of 100 pcs" do, or as "of 100 pcs".
pub fn leads_up_to_count(tokens: [Token]) -> Bool {
  at = Int(tokens[0].is_one_of(container_words) and tokens.get(1)?.text == "of")
  tokens[at].is_one_of(["x", "of"]) and pack_at(tokens[at + 1..], follows_bottle: false) is not none
}

pub fn is_whole(token: Token) -> Bool {
  token.is_number and match token.text.split(',').list() {
    [digits] => digits.parse_digits(10) is not none
    [_, thousands] => thousands == "000"
    else => false
  }
}

// Whether the first token is a whole number that the next one doesn't give another meaning.
fn starts_with_count(tokens: [Token]) -> Bool {
  if not (tokens.first() is some(first) and is_whole(first)) { return false }
  next = tokens.get(1) else return true
  not next.is_attached
    and unit_named(next.text) is none
    and not next.is_one_of(["%", "vol", "volume", "x"])
    and not next.is_one_of(count_words)
}
