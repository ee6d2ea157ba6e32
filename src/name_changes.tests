// Draws ranges whose names gain or lose words, and sees which of their pairs are sure.
import ./samples { paired }

type Quarter = Int where 0 <= it < 4
type Product = shampoo | mask | shade | other_shade
type Edit = keep | gain(Quarter) | lose(Quarter)

// What becomes of one range. Each of its products may come in two sizes.
data Fate {
  edit_made: Edit,
  products: List<Product>,
  has_two_sizes: Bool,
  spelling: Quarter,
  cost: Quarter,
}

// None of the other spellings gains or loses a word.
const spellings: List<List<Str>> = [
  ["Hydra Boost", "BOOST HYDRA", "HYDR BST", "HYDRA BOOST PROFESSIONAL"],
  ["Volta Curl", "CURL VOLTA", "VLT CRL", "THE VOLTA CURL"],
  ["Lumina Silk", "SILK LUMINA", "LUM SLK", "NEW LUMINA SILK"],
]

// Hydrating is a word of its own, even beside Hydra.
const extra_words: List<Str> = ["Kids", "Acme", "Acme Kids", "Hydrating"]

// Everything cost 10 before.
const new_costs: List<Str> = ["5.01", "19.99", "5", "20"]

fn Fate.distinct_products(self) -> List<Product> { Set.of(@products).keys() }

fn Fate.expected(self, all: [Fate]) -> Text {
  if @edit_made is :keep { return "" }
  alike = all.filter(other => other.edit_made == @edit_made)
  if alike.sum(other => other.distinct_products().size) < 2 { return "similar_name" }
  if @cost >= 2 { "distant_cost" } else { "" }
}

test "gained or lost words are sure just if another product and the cost bear them out" (
  fates: [Fate; 3],
) {
  var was = List<Text>(), now = List<Text>(), expected = List<Text>()
  for at, fate in fates {
    lost = if fate.edit_made is :lose(words) { extra_words[words] } else { "" }
    gained = if fate.edit_made is :gain(words) { extra_words[words] } else { "" }
    doubt = fate.expected(fates)
    for product in fate.distinct_products() {
      for size in ["60ml"[..], "1000ml"][..1 + Int(fate.has_two_sizes)] {
        code = "C{was.size}"
        detail = "{["Shampoo", "Mask", "7.1", "8.1"][Int(product)]} {size}"
        was.push("{code} {lost} {spellings[at][0]} {detail}")
        now.push("{code} {spellings[at][fate.spelling]} {gained} {detail} @ {new_costs[fate.cost]}")
        expected.push(if doubt == "" { "{code}={code}" } else { "{code}?{code}:{doubt}" })
      }
    }
  }

  expect (was, now, paired(was.map(line => line[..]), now.map(line => line[..])))
    == (was, now, expected.sorted().join(" "))
}
