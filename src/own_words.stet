// Says which of a description's words are the product's own. They settle a tie between items that
// otherwise read the same, as Pro Clipper and Pro Clipper Case do. Every word counts, except those
// that give or announce a size, a count, a shade or a strength, which the lists spell as they like.
part of description

// Each step of the reading leaves less of the description. `unpacked` has no sizes or counts,
// `searched` is what the strength was looked for in, and `unclaimed` is what no step took. Returns
// the words sorted, as one text, which is cheaper to copy than a list.
fn own_words(unpacked: [Token], searched: [Token], unclaimed: [Text], has_strength: Bool) -> Text {
  var words = unclaimed + strength_lookalikes(searched, has_strength)
  for at, token in unpacked {
    is_announcer = token.leads_up_to_count or labels_shade(unpacked[at..])
    if is_announcer and words.find(token.text) is some(found) { _ = words.remove(found) }
  }

  sorted_set(words).join(" ")
}

// Returns the words that are kept out of the range's name although they give no strength: an offer
// such as 30% Free, and a Hold or a Strength on an item that has no strength.
fn strength_lookalikes(tokens: [Token], has_strength: Bool) -> List<Text> {
  var words = List<Text>()
  for at, token in tokens {
    if strength.advertising_size(tokens[at..]) is some(size) {
      words += tokens[at..at + size].map(word => word.text)
    } else if not has_strength and token.is_one_of(strength.scale_words) {
      words.push(token.text)
    }
  }

  words
}

// Whether the first word only announces a shade, as in "Shade No. 7", but not in "No Yellow".
fn labels_shade(tokens: [Token]) -> Bool {
  if not is_label(tokens[0]) { return false }
  next = tokens.find_where(token => not is_label(token)) else return false
  opening_size(tokens[next..]) > 0
    or (tokens[0].text == "shade" and starts_with_color(tokens[next..].map(token => token.text)))
}

// Number isn't a filler word, as No. is. It's read as part of the range's name, so it counts.
fn is_label(token: Token) -> Bool {
  vocabulary.announces_number(token.text) and vocabulary.role(token.text) == :filler
}
