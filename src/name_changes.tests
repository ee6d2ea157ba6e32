// Draws ranges whose names gain or lose words, and sees which of their pairs are sure.
import ./samples { paired }

type Quarter = Int where 0 <= it < 4
type Sort = shampoo | mask | shade | other_shade
type Edit = keep | gain(Quarter) | lose(Quarter)

// What becomes of one range. Each of its products may come in two sizes.
data Fate {
  edit_made: Edit,
  products: List<Sort>,
  has_two_sizes: Bool,
  spelling: Quarter,
  cost: Quarter,
}

// None of the other spellings gains or loses a word.
const spellings: List<List<Str>> = [
  ["Hydra Boost", "BOOST HYDRA", "HYDR BST", "HYDRA BOOST PROFESSIONAL"],
  ["Volta Curl", "CURL VOLTA", "VLT CRL", "THE VOLTA CURL"],
  ["Lumina Touch", "TOUCH LUMINA", "LUM TCH", "NEW LUMINA TOUCH"],
]

// Hydrating is a word of its own, even beside Hydra.
const extra_words: List<Str> = ["Kids", "Acme", "Acme Kids", "Hydrating"]

// Everything cost 10 before.
const new_costs: List<Str> = ["5.01", "19.99", "5", "20"]

fn Fate.distinct_products(self) -> List<Sort> { Set.of(@products).keys() }

fn Fate.expected(self, all: [Fate]) -> Text {
  if @edit_made is :keep { return "" }
  alike = all.filter(other => other.edit_made == @edit_made)
  if alike.sum(other => other.distinct_products().size) < 2 { return "similar_name" }
  if @cost >= 2 { "distant_cost" } else { "" }
}

test "gained or lost words are sure just if another product and the cost bear them out" (
  fates: [Fate; 3],
) {
  var was = List<Text>(), now = List<Text>(), expected = List<Text>()
  for at, fate in fates {
    lost = if fate.edit_made is :lose(words) { extra_words[words] } else { "" }
    gained = if fate.edit_made is :gain(words) { extra_words[words] } else { "" }
    doubt = fate.expected(fates)
    for product in fate.distinct_products() {
      for size in ["60ml"[..], "1000ml"][..1 + Int(fate.has_two_sizes)] {
        code = "C{was.size}"
        detail = "{["Shampoo", "Mask", "7.1", "8.1"][Int(product)]} {size}"
        was.push("{code} {lost} {spellings[at][0]} {detail}")
        now.push("{code} {spellings[at][fate.spelling]} {gained} {detail} @ {new_costs[fate.cost]}")
        expected.push(if doubt == "" { "{code}={code}" } else { "{code}?{code}:{doubt}" })
      }
    }
  }

  expect (was, now, paired(was, now)) == (was, now, expected.sorted().join(" "))
}

// What becomes of a shampoo that gains Kids, beside some other items.
fn shampoo_beside(was: [Text], now: [Text]) -> Text {
  outcome = paired(["A Hydra Shampoo 1L"] + was, ["A Hydra Kids Shampoo 1L"] + now)
  outcome.words().first_where(entry => entry.starts_with("A")) else panic("it has a partner")
}

const unsupported = "A?A:similar_name"

test "a witness may be in doubt over its contents, its kind or its cost" {
  now = each("Mask 100ml", "Mask 300g", "Treatment Mask 300ml", "Mask 300ml @ 50")
  expect shampoo_beside(["B Volta Mask 300ml"], ["B Volta Kids {now}"]) == "A=A"
  expect shampoo_beside(["B Volta Gel 275ml"], ["C Volta Kids Gel 250ml", "D Volta Kids Gel 300ml"])
    == "A=A"
}

test "a product that's new, goes on as it was or is kept apart is no witness" {
  expect shampoo_beside([], ["B Hydra Kids Mask 1L"]) == unsupported
  expect shampoo_beside(["B Volta Gel"], ["B Volta Gel", "C Volta Kids Gel"]) == unsupported
  expect shampoo_beside(["B Volta 7.1 Ash"], ["B Volta Kids 7.1 Golden"]) == unsupported
  expect paired(["A Hydra Gel", "B Wild Pink 88ml"], ["A Hydra Hot Gel", "B Wild Hot Pink 88ml"])
    == "+B -B {unsupported}"
}

test "a product that may as well have gone to a sister range is no witness" {
  expect shampoo_beside(["B Volta Gel", "C Volta Wax"], ["B Volta Gel", "C Volta Kids Wax"])
    == unsupported

  (first, second) = each(("Kids", "Men"), ("Men", "Kids"))
  size = each("1L", "100ml")
  expect shampoo_beside(
    ["B Volta Gel 1L"],
    ["C Volta {first} Gel {size}", "D Volta {second} Gel {size}"],
  ) == unsupported
}

test "another size, pack or spelling of the same product is no witness" {
  (was, now) = each(
    ("Hydra Shampoo 1L", "Hydra Kids Shampoo 1L"),
    ("Hydra Shampoo 6 x 1L", "Hydra Kids Shampoo 6 x 1L"),
    ("Hydr Shp 250ml", "Kids Hydr Shp 250ml"),
    ("Hydra Dry Shampoo 250ml", "Hydra Kids Shampoo 250ml"),
  )
  expect shampoo_beside(["B {was}"], ["B {now}"]) == unsupported
  expect paired(
    ["A Silk 7.1 60ml", "B Silk 7.1 Ash 120ml"],
    ["A Silk Demi 7.1 60ml", "B Silk Demi 7.1 Ash 120ml"],
  ) == "A?A:similar_name B?B:similar_name"
}

test "a cost is compared for each unit, and only where the name gains or loses words" {
  was: List<Text> = ["A Hydra Gel 100ml", "B Hydra Wax 100ml"]
  expect paired(was, ["A Acme Hydra Gel 3 x 100ml @ 30", "B Acme Hydra Wax 100ml @ 30"])
    == "A=A B?B:distant_cost"
  expect paired(was, ["A Aqua Gel 100ml @ 30", "B Aqua Wax 100ml @ 30"]) == "A=A B=B"
  expect paired(["A Gel 100ml", "B Wax 100ml"], ["A Aqua Gel 100ml", "B Aqua Wax 100ml @ 30"])
    == "A=A B?B:distant_cost"
}
