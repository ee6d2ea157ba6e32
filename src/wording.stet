// Says whether one range name could be a rewrite of another.
import ./product { are_same_words, is_within }

// A higher closeness is a better match. A match is thin if it's just one abbreviated word, which
// could be chance, as with Sun and Sunflower.
pub data Match { closeness: Int, is_respelling: Bool, is_thin: Bool = false }

// Names match if every word of the shorter is in the longer, in full or abbreviated.
pub fn compare(first: [Text], second: [Text]) -> Match? {
  (shorter, longer) = if first.size <= second.size { (first, second) } else { (second, first) }
  if shorter.is_empty() { return none }
  if shorter.size < longer.size
      and shorter[0].starts_with(longer[0])
      and shorter.join("") == longer.join("") {
    return Match { closeness: 2 * longer.size + 1, is_respelling: true }
  }

  if not is_spelled_within(shorter, longer) { return none }
  is_respelling = is_spelled_within(longer, shorter)
  Match {
    closeness: 2 * shorter.size + Int(is_respelling),
    is_respelling,
    is_thin: shorter.size == 1 and not is_within(shorter, longer),
  }
}

fn is_spelled_within(words: [Text], others: [Text]) -> Bool {
  words.all(word => others.any(other => is_same_word(word, other)))
}

// The words that only the old name has, and only the new one. Both lists are sorted.
pub data Change { lost: List<Text>, gained: List<Text> }

// Returns none unless one name is the other plus some words. A word stands for just one in the
// other name, so Hydra Hydrating gains a word on Hydra.
pub fn change(was: [Text], now: [Text]) -> Change? {
  claim if are_same_words(was, now) { result is none }

  if (is_within(was, now) and is_within(now, was)) or was.join("") == now.join("") { return none }
  if not is_spelled_within(was, now) and not is_spelled_within(now, was) { return none }
  var lost = List<Text>(), gained = words_not_in(now, was)
  for word in words_not_in(was, now) {
    if gained.find_where(other => is_same_word(word, other)) is some(at) {
      _ = gained.remove(at)
    } else {
      lost.push(word)
    }
  }

  if lost.is_empty() and gained.is_empty() { none } else { Change { lost, gained } }
}

fn words_not_in(words: [Text], others: [Text]) -> List<Text> {
  Set.of(words).difference(Set.of(others)).keys().sorted()
}

// Koleston may be written kol or klstn, and moisture may become moisturising.
fn is_same_word(first: [u8], second: [u8]) -> Bool {
  if first.first() != second.first() { return false }
  (short, long) = if first.size <= second.size { (first, second) } else { (second, first) }
  if short.size < 3 { return short == long }
  long.starts_with(short.first_items(7)) or is_contraction(short, long)
}

const vowels = ascii_set("aeiou")

fn is_contraction(short: [u8], long: [u8]) -> Bool {
  if short[1..].any(letter => vowels.has(letter)) { return false }
  var matched = 0
  for letter in long {
    if short.get(matched) == letter { matched += 1 }
  }

  matched == short.size
}

fn matches(first: Str, second: Str) -> Match? {
  compare(first.words().map(word => Text(word)), second.words().map(word => Text(word)))
}

test "abbreviated or joined words are a respelling" {
  expect matches("koleston perfect", each("kol perf", "prfct klstn", "kolestonperfect"))
    == Match { closeness: 5, is_respelling: true }
  expect matches("moisture", "moisturising")?.is_thin == true
}

test "words may be added, but not exchanged" {
  expect matches("hydra", "acme hydra") == Match { closeness: 2, is_respelling: false }
  expect matches("acme hydra", each("acme volume", "ac hydra", "")) is none
  expect matches("silk", each("milk", "sulk", "si")) is none
}
