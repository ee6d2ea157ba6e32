// What a description says about a product.
import ./contents { Contents }
import ./vocabulary

// The number is in one spelling, such as 7.43 or 6n. The colors are the words of the shade's name,
// such as ash blonde, in their usual order. Either may be empty.
pub data Shade { number: Text = "", colors: List<Text> = [] }

// "Oxy Cream Developer Jar 6%" has the name oxy, which is shown as "oxy cream developer". Its own
// words also include jar.
pub data Product {
  name: List<Text>,  // The words that identify its range, in order. The pairing goes by these.
  shown_name: Text,  // The range's name in full, which is only for the update and the report.
  own_words: Text,   // These only settle ties. own_words.stet says which words count.
  kind: List<Text>,  // Sorted words such as shampoo.
  shade: Shade,
  strength: Text,       // In one spelling, such as 6% or extra strong. It may be empty.
  contents: Contents?,  // None if the description is unclear about it.
  has_size: Bool,       // Whether it gives a volume or a weight, even an unclear one.
}

// A shade with a number may be described more or less fully, but 7.1 ash isn't 7.1 golden.
fn is_same_shade(first: Shade, second: Shade) -> Bool {
  if first.number != second.number { return false }
  if first.number.is_empty() { return first.colors == second.colors }
  if first.number.to_int() is not none and swaps_tones(first.colors, second.colors) { return false }
  is_within(first.colors, second.colors) or is_within(second.colors, first.colors)
}

fn swaps_tones(words: [Text], others: [Text]) -> Bool {
  words.any(first => {
    words.any(second => comes_before(words, first, second) and comes_before(others, second, first))
  })
}

fn comes_before(words: [Text], first: Text, second: Text) -> Bool {
  (words.find(first), words.find(second)) is (some(earlier), some(later)) and earlier < later
}

pub fn is_within(words: [Text], others: [Text]) -> Bool { words.all(word => others.has(word)) }

pub spec fn are_same_words(first: [Text], second: [Text]) -> Bool {
  (every word in first { second.has(word) }) and every word in second { first.has(word) }
}

// Whether the two were read as the same product, though perhaps not in the same bottle or pack.
pub spec fn are_same_product(first: Product, second: Product) -> Bool {
  are_same_words(first.name, second.name)
    and first.kind == second.kind
    and first.shade == second.shade
    and first.strength == second.strength
}

// Whether they're also in the same bottle and pack, and that's clear.
pub spec fn is_unchanged(was: Product, now: Product) -> Bool {
  are_same_product(was, now) and was.contents is not none and was.contents == now.contents
}

// Whether both have clear contents, in one measure.
pub spec fn are_comparable(first: Product, second: Product) -> Bool {
  (some(one), some(other)) = (first.contents, second.contents) else return false
  one.bottle.measure == other.bottle.measure
}

// Whether the two have different strengths or shade numbers, or shade names that contradict each
// other. Without a number, any difference in the name is one of shade. A whole number gives only
// the depth, so there the order of the tones matters too.
pub spec fn differ_in_grade(first: Product, second: Product) -> Bool {
  (one, other) = (first.shade, second.shade)
  first.strength != second.strength
    or one.number != other.number
    or (one.number == "" and one.colors != other.colors)
    or ((any word in one.colors { not other.colors.has(word) })
      and (any word in other.colors { not one.colors.has(word) }))
    or (one.number.to_int() is not none and are_in_other_order(one.colors, other.colors))
}

// Whether both names have two words, and first mention them in opposite orders.
spec fn are_in_other_order(first: [Text], second: [Text]) -> Bool {
  any word in first {
    any other in first {
      (first.find(word), first.find(other), second.find(word), second.find(other))
          is (some(at), some(other_at), some(moved), some(other_moved))
        and at < other_at
        and moved > other_moved
    }
  }
}

pub fn may_pair(first: Product, second: Product) -> Bool {
  claim result == not differ_in_grade(first, second)

  is_same_shade(first.shade, second.shade) and first.strength == second.strength
}

// Whether this is a dye or a polish with no shade number. Its name may then hold one, such as
// Flamingo, that the vocabulary lacks. A color in a bottle, such as "Hot Pink 88ml", is taken for a
// dye unless it's some other kind of product.
pub fn Product.may_hide_shade(self) -> Bool {
  if not @shade.number.is_empty() { return false }

  // A strength shows that an item isn't a dye, but a polish's may be part of its shade, as in Soft
  // Pink. That doesn't go for a polish remover.
  if @kind.has("polish") { return @strength.is_empty() or not @kind.has("remover") }
  is_bottled_color = @has_size and @shade.colors.any(word => vocabulary.role(word) == :color)
  is_dye =
    @kind.is_empty() and (is_bottled_color or @name.any(word => word is "color" | "dye" | "tint"))
  @strength.is_empty() and (is_dye or @kind.has("toner"))
}

// Whether this is a polish with no shade number. It may have a strength, as Soft Pink is read to.
pub fn Product.is_named_polish(self) -> Bool {
  @shade.number.is_empty() and @kind.has("polish") and not @kind.has("remover")
}

// Shows all that was read, so that a person can check it.
pub fn Product.show(self) -> Text {
  shade = ([@shade.number] + @shade.colors).filter(part => not part.is_empty()).join(" ")
  parts = [
    ("range", @shown_name),
    ("kind", @kind.join(" ")),
    ("shade", shade),
    ("strength", @strength),
    ("contents", @contents?.show() else "unclear"),
  ]
  parts
    .filter(((_, text)) => not text.is_empty())
    .map(((label, text)) => "{label} {text}")
    .join(" | ")
}
