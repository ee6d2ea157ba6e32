// Splits a description into numbers and words, without case, accents or punctuation.
import text_search
import unicode

// A number keeps the marks inside it, as in 7/43 or 1,5. A token is attached if nothing comes
// between it and the one before, as with the `ml` of 250ml, or only the hyphen of E-0.
pub data Token {
  text: Text,
  is_number: Bool = false,
  is_attached: Bool = false,
  follows: Char? = none,  // The nearest character on each side, other than a space.
  precedes: Char? = none,

  // These are set once the sizes and counts have been taken out.
  is_after_size: Bool = false,
  leads_up_to_count: Bool = false,  // As the x of "x 100pk" does.
}

// Whether the two are the same, whatever punctuation is around them.
pub fn Token.reads_as(self, other: Token) -> Bool {
  @text == other.text and @is_attached == other.is_attached
}

pub fn Token.is_bracketed(self) -> Bool {
  (@follows, @precedes) is (some('(' | '['), some(')' | ']'))
}

pub fn Token.is_one_of(self, words: [Str]) -> Bool { words.any(word => word == @text) }

pub fn split(description: Str) -> List<Token> {
  plain = description.replace("¼", ".25").replace("½", ".5").replace("¾", ".75").replace("º", "o")
  chars = text_search.fold(plain).char_list().filter(char => char is not '\'' | '’')
  var tokens = List<Token>(), at = 0, is_attached = false
  while at < chars.size {
    is_number = chars[at].is_digit() or opens_number(chars, at, tokens.last()?.text == "x")
    end = if is_number { number_end(chars, at + 1) } else { word_end(chars, at) }
    text = if end > at { text_of(chars[at..end]) } else { symbol_word(chars[at], is_attached) }
    next = max(end, at + 1)
    if not text.is_empty() {
      follows = chars[..at].last_where(char => not char.is_space())
      precedes = chars[next..].first_where(char => not char.is_space())
      tokens.push(Token { text, is_number, is_attached, follows, precedes })
    }

    is_attached = not text.is_empty() or joins_letter_to_number(chars, at)
    at = next
  }

  tokens
}

// The shade /1 isn't the shade 1, and .5 isn't 5. But the point of No.3 only ends a word.
fn opens_number(chars: [Char], at: Size, follows_times: Bool) -> Bool {
  if not (chars[at] is '.' | '/' and is_digit_at(chars, at + 1)) { return false }
  before = chars.get(at - 1) else return true
  before.is_space()
    or before is '(' | '[' | '#'
    or (chars[at] == '.' and (follows_times or before is '-' | '–' | '/' | '+'))
}

// The shade E-0 is E0. The X of "Color X-6" isn't joined, since x6 is a pack count.
fn joins_letter_to_number(chars: [Char], at: Size) -> Bool {
  chars[at] is '-' | '–'
    and is_digit_at(chars, at + 1)
    and at >= 1
    and chars[at - 1] is 'a'..='w' | 'y' | 'z'
    and (at == 1 or chars[at - 2].is_space())
}

fn is_digit_at(chars: [Char], at: Int) -> Bool { chars.get(at) is some(char) and char.is_digit() }

fn number_end(chars: [Char], start: Int) -> Int {
  var at = start
  while is_digit_at(chars, at)
      or (is_digit_at(chars, at + 1) and chars[at] is '.' | ',' | '/' | '-' | '–') {
    at += 1
  }

  at
}

fn word_end(chars: [Char], start: Int) -> Int {
  var at = start
  while at < chars.size and unicode.is_letter(chars[at]) { at += 1 }

  // The x of 250mlx6 is a word of its own.
  ends_in_times = at > start + 1 and chars[at - 1] == 'x' and is_digit_at(chars, start - 1)
  if ends_in_times { at - 1 } else { at }
}

fn text_of(chars: [Char]) -> Text {
  var text = ""
  for char in chars {
    text.push_char(if char == '–' { '-' } else { char })
  }

  text
}

// The word that a symbol stands for, which is empty for mere punctuation.
table symbol_word(symbol: Char, is_attached: Bool) -> Text {
  '%'        | _    => "%"
  '×' or '*' | _    => "x"
  '★'        | _    => "star"
  '+'        | true => "plus"
  '+' or '&' | _    => "and"
  _          | _    => ""
}

fn texts(description: Str) -> Text { split(description).map(token => token.text).join(" ") }

expect texts("L'Oréal Majirel 7/43, 6×50ML") == "loreal majirel 7/43 6 x 50 ml"
expect texts("Me+ No.3 /1 (1,9%) + .5L") == "me plus no 3 /1 1,9 % and .5 l"
expect texts("Nº3 9½-1") == "no 3 9.5-1"
expect split("6N 6 N").map(token => token.is_attached) == [false, true, false, false]

expect split("E-0 X-6 Silk-7").map(token => token.is_attached)
  == [false, true, false, false, false, false]
