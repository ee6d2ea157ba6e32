// Finds the pack counts that only a slash or brackets mark, and rewrites them as plain ones.
part of packaging

// Returns the tokens with 12/250ml as "12 x 250ml", and 12/cs or (12) as "12 pack", or none if they
// have no such count.
fn with_plain_counts(
  tokens: [Token],
  is_wash: Bool,
  find_lookalikes: fn([Token]) -> Lookalikes,
) -> List<Token>? {
  if not tokens.any(token => may_mark_count(token, is_wash)) { return none }
  sizes = size_spans(tokens, find_lookalikes(tokens))
  var plain = List<Token>(), moved_sizes = List<Int>(), at = 0
  while at < tokens.size {
    if is_count_per_container(tokens, at, sizes) {
      plain += [tokens[at], Token { text: "pack" }]
      at += if tokens.get(at + 2)?.text == "of" { 3 } else { 2 }
    } else if is_wash and count_before_size(tokens, at, sizes) is some((count, size, used)) {
      plain += [count, Token { text: "x" }, size]
      moved_sizes.push(plain.size - 1)
      at += used
    } else {
      plain.push(tokens[at])
      if is_wash and is_count_in_brackets(tokens, at, sizes) { plain.push(Token { text: "pack" }) }
      at += 1
    }
  }

  // Apart from its 7, the 5L of "7/5L 250ml" proves to be no size.
  if find_lookalikes(plain).shades.any(shade => moved_sizes.has(shade)) { none } else { plain }
}

// This spares most descriptions a second reading.
fn may_mark_count(token: Token, is_wash: Bool) -> Bool {
  token.follows == '/' or (is_wash and (token.is_bracketed() or token.text.contains("/")))
}

// Where each size starts and ends.
type Spans = List<(Int, Int)>

fn size_spans(tokens: [Token], set_aside: Lookalikes) -> Spans {
  var spans = Spans()
  for at in 0..tokens.size {
    if size_at(tokens, at, set_aside) is some(size) { spans.push((at, at + size.used)) }
  }

  spans
}

// In "7/CS 60ml", "7/Box of 12" and "7 x 12/cs", the 7 is a shade.
fn is_count_per_container(tokens: [Token], at: Size, sizes: Spans) -> Bool {
  [number, container, ..] = tokens[at..] else return false
  container.follows == '/'
    and (container.is_one_of(["case", "box", "bx"])
      or (container.text == "cs" and not sizes.any(((start, _)) => start > at)))
    and is_whole(number)
    and not is_labeled(tokens, at)
    and pack_at(tokens[at + 1..], follows_bottle: false) is none
    and pack_in_words(tokens[at + 1..], follows_bottle: false) is none
    and not (tokens[..at] is [.., shade, times] and is_whole(shade) and times.text == "x")
}

// Returns the count, the first token of the size, and how many tokens the two came from.
fn count_before_size(tokens: [Token], at: Size, sizes: Spans) -> (Token, Token, Int)? {
  (count, size, used) = try cut_at_slash(tokens[at..])
  is_count = is_several(count)
    and sizes.any(((start, _)) => start == at + used - 1)
    and cut_last_part(size.text) is none
    and "{count.text}/{size.text}" is not "2/3" | "3/4"
    and not is_labeled(tokens, at)
    and not lookalikes.is_strength_before_slash(count, before: tokens[..at])
  if is_count { (count, size, used) } else { none }
}

// Returns what's on either side of a slash, and how many tokens that took. 12/250 is one token.
fn cut_at_slash(tokens: [Token]) -> (Token, Token, Int)? {
  first = tokens[0]
  if first.text.cut('/') is (front, some(back)) {
    return (Token { ..first, text: front }, Token { text: back, is_number: true }, 1)
  }

  next = try tokens.get(1)
  if next.follows != '/' and not next.text.starts_with("/") { return none }
  (first, Token { ..next, text: next.text.trim_prefix("/") }, 2)
}

fn is_count_in_brackets(tokens: [Token], at: Size, sizes: Spans) -> Bool {
  tokens[at].is_bracketed() and is_several(tokens[at]) and sizes.any(((_, end)) => end == at)
}

fn is_several(token: Token) -> Bool {
  is_whole(token) and token.text.replace(",", "").to_int() is some(count) and count >= 2
}

// Whether the number names a product or a shade, as in No. 4, #4, N°4 or T18.
fn is_labeled(tokens: [Token], at: Size) -> Bool {
  if lookalikes.follows_number_sign(tokens, at) { return true }
  before = tokens.get(at - 1) else return false
  tokens[at].is_attached and before.text.size <= 2 and before.text != "x"
}
