import ./samples { paired }
import ./update

test "products pair by description, whatever their codes" {
  expect paired(
    ["A Silk Touch 7.1 60ml", "B Silk Touch 8.1 60ml", "C Oxy Developer 20 vol 1L"],
    ["B TOUCH SILK 7/1 60 ML", "C Silk Touch Colour Cream 8-1 60ml", "A Oxy 6% 1000ml"],
  ) == "A=B B=C C=A"
}

test "the same code doesn't pair another shade, strength or kind" {
  expect paired(["A Silk 7.1 60ml"], ["A Silk 7.10 60ml"]) == "+A -A"
  expect paired(["A Silk 7.1 Ash 60ml"], ["A Silk 7.1 Golden 60ml"]) == "+A -A"
  expect paired(["A Oxy 6% 1L"], ["A Oxy 30 vol 1L"]) == "+A -A"
  expect paired(["A Hydra Shampoo 1L"], ["A Hydra Conditioner 1L"]) == "+A -A"
}

test "each size finds its own successor" {
  expect paired(
    ["A Hydra Shampoo 250ml", "B Hydra Shampoo 1L", "C Hydra Shampoo 12x250ml @ 100"],
    ["A Hydra Shampoo 900ml", "B Hydra Shampoo 6x250ml @ 55", "C Hydra Shampoo 250ml"],
  ) == "A=C B=A C=B"
}

test "a size that's unchanged comes before a code that's unchanged" {
  expect paired(["A Hydra Shampoo 250ml"], ["A Hydra Shampoo 200ml", "B Hydra Shampoo 250ml"])
    == "+A A=B"
}

test "a tie is uncertain for every item in it, unless the code breaks it" {
  sizes: List<Text> = ["A Hydra Shampoo 300ml", "B Hydra Shampoo 250ml"]
  expect paired(sizes, ["C Hydra Shampoo 275ml"]) == "?B A?C:tie"
  expect paired(["C Hydra Shampoo 275ml"], sizes) == "?B C?A:tie"
  expect paired(sizes, ["b Hydra Shampoo 275ml"]) == "-A B=b"
}

test "a shade that's worded the same comes before one that's only compatible" {
  expect paired(["A Silk 7.1", "B Silk 7.1 Intense"], ["A Silk 7.1 Intense", "B Silk 7.1"])
    == "A=B B=A"
}

test "each doubt" {
  was: List<Text> = ["A Hydra Mask 300ml"]
  expect paired(was, ["B Hydra Mask 200ml"]) == "A=B"
  expect paired(was, ["B Hydra Mask 199ml"]) == "A?B:distant_size"
  expect paired(was, ["B Hydra Mask 300g"]) == "A?B:other_measure"
  expect paired(was, ["B Hydra Mask"]) == "A?B:other_measure"
  expect paired(was, ["B Hydra Mask 300ml + 50ml"]) == "A?B:unclear_contents"
  expect paired(was, ["B Hydra Mask 6x300ml"]) == "A?B:distant_cost"
  expect paired(was, ["B Hydra Treatment Mask 300ml"]) == "A?B:other_kind"
  expect paired(was, ["B Hydra Leave-In Mask 300ml"]) == "A?B:other_kind"
  expect paired(["A Silk 5"], ["B Silk 5 Light Brown"]) == "A=B"
  expect paired(["A Silk 5"], ["B Silk 5 Ash"]) == "A?B:other_shade_name"
  expect paired(["A Dye 10 Red"], ["B Dye 10 Red Violet"]) == "A?B:other_shade_name"
}

test "the very same product is sure, however much it costs now" {
  expect paired(["A Hydra Mask 300ml"], ["B Hydra Mask 300ml @ 50"]) == "A=B"
}

expect paired([], []) == "" and paired(["A Comb"], []) == "-A" and paired([], ["A Comb"]) == "+A"

test "a rewritten name pairs" {
  was: List<Text> = ["A Koleston Perfect 7/1 60ml"]
  expect paired(was, ["B {each("KOL PERF", "KolestonPerfect")} 7.1 60ml"]) == "A=B"
}

test "a name that adds words pairs, and is sure once a second product bears it out" {
  was: List<Text> = ["A Koleston Perfect 7/1 60ml", "C Koleston Perfect 8/1 60ml"]
  name = each("Koleston Perfect Me+", "Wella Koleston Perfect")
  expect paired(was[..1], ["B {name} 7.1 60ml"]) == "A?B:similar_name"
  expect paired(was, ["B {name} 7.1 60ml", "D {name} 8.1 60ml"]) == "A=B C=D"
}

test "one abbreviated word is only sure if more than one product bears it out" {
  expect paired(["A Sun Shampoo 1L"], ["B Sunflower Shampoo 1L"]) == "A?B:similar_name"
  expect paired(["A Hydra Shampoo 1L", "B Hydra Mask 1L"], ["C Hydr Shp 1L", "D Hydr Msk 1L"])
    == "A=C B=D"
}

test "a sister range isn't a rewritten name" {
  was: List<Text> = ["A Hydra Shampoo 1L", "B Hydra Mask 1L"]
  now: List<Text> = ["C Hydra Shampoo 1L", "D Hydra Men Mask 1L"]
  expect paired(was, now) == "A=C B?D:similar_name"
  expect paired(was + ["E Hydra Men Gel 1L"], now) == "+D -B -E A=C"
}

test "two rewrites that fit equally are a tie" {
  was: List<Text> = ["A Hydra Mask 1L"]
  now: List<Text> = ["B Hydra Men Mask 1L", "C Hydra Kids Mask 1L"]
  expect paired(was, now) == "?C A?B:similar_name"
  expect paired(was + ["D Volta Gel", "E Volta Wax"], now + ["D Volta Men Gel", "E Volta Men Wax"])
    == "?C A?B:tie D=D E=E"
}

test "a code alone never makes a pair sure" {
  expect paired(["A Hydra Mask 1L"], ["A Volume Mask 1L"]) == "A?A:only_code"
  expect paired(["A Tail Comb"], ["A Cutting Cape"]) == "+A -A"
  expect paired(["A Hydra Mask 1L", "B Volume Gel 1L"], ["A Volume Mask 1L", "B Hydra Gel 1L"])
    == "+A +B -A -B"
}

test "dyes whose shades have unknown names don't pair" {
  was: List<Text> = ["A Wild Colour Flamingo 100ml"]
  expect paired(was, ["A Wild Colour {each("Marshmallow", "Flamingo Glow", "Flame")} 100ml"])
    == "+A -A"
  expect paired(["A Nail Polish Flamingo 9ml"], ["A Nail Polish Sunset 9ml"]) == "+A -A"
  expect paired(["A Wild Dye Sun"], ["A Wild Dye Sunset"]) == "+A -A"
  expect paired(was, ["B Wild Color Flamingo 90ml"]) == "A=B"
  expect paired(
    ["A Wild Dye Red", "B Wild Dye Blue"],
    ["C Wild Pro Dye Red", "D Wild Pro Dye Blue"],
  ) == "A=C B=D"
}

test "a color in a bottle gets a dye's caution, even if its size is unclear" {
  expect paired(["A Wild Pink 88ml + 10ml"], ["A Wild Hot Pink 88ml + 10ml"]) == "+A -A"
  expect paired(["A Wild Pink 88ml"], ["A Wild Hot Pink"]) == "+A -A"
  expect paired(
    ["A Wild Red 88ml", "B Wild Blue 88ml"],
    ["C Wild Pro Red 88ml", "D Wild Pro Blue 88ml"],
  ) == "A=C B=D"
}

test "a product that's plainly no dye may still be reworded" {
  product = each("Pink Comb", "Silver Shampoo 1L", "7.1 Ash 60ml", "Blue 6% 1L", "Cream 88ml")
  expect paired(["A Wild {product}", "C Volta Gel"], ["B Acme Wild {product}", "D Acme Volta Gel"])
    == "A=B C=D"
}

test "a reused code doesn't choose between sizes" {
  was: List<Text> = ["A Hydra Shampoo 250ml", "B Hydra Shampoo 300ml"]
  expect not paired(was, ["B Hydra Shampoo 225ml", "A Hydra Shampoo 270ml"]).contains("=")
  expect not paired(was[..1], ["B Hydra Shampoo 240ml", "A Hydra Shampoo 370ml"]).contains("=")
}

type Milliliters = Int where 200 <= it <= 300
type Bottles = List<Milliliters> where it.size <= 3
type Code = Int where 0 <= it < 3

// The sizes are all near each other, so any of them could pair.
fn shampoos(amounts: [Milliliters], codes: [Code]) -> List<Item> {
  lines = List.filled_by(amounts.size, at => "C{codes[at]} Hydra Shampoo {amounts[at]}ml")
  samples.items(lines)
}

test "whatever the codes, sizes that change pair in order, or with the nearest" (
  old_sizes: Bottles,
  new_sizes: Bottles,
  codes: [Code; 3],
) {
  was = Set.of(old_sizes).keys().sorted()
  now = Set.of(new_sizes).keys().filter(size => not was.has(size)).sorted()
  for row in update.build(shampoos(was, [0, 1, 2]), shampoos(now, codes), 20) {
    :pair(from, to, none) = row.entry else continue
    gap = (was[from] - now[to]).abs()
    if was.size == now.size {
      expect from == to
    } else if was.size == 1 or now.size == 1 {
      expect was.all(one => now.all(other => (one - other).abs() >= gap))
    }
  }
}

test "sizes that shrink together under their own codes are sure pairs" {
  expect paired(
    ["A Hydra Mask 250ml", "B Hydra Mask 300ml", "C Hydra Mask 1L", "D Hydra Mask 280ml"],
    ["A Hydra Mask 225ml", "B Hydra Mask 270ml", "C Hydra Mask 1L", "D Hydra Mask 252ml"],
  ) == "A=A B=B C=C D=D"
}

test "a placeholder for a code doesn't set every item against every other" {
  lines = List.filled_by(100, at => "N/A Lumina {at}.1 60ml")
  list = samples.items(lines)
  expect sharing_codes(list, list).size == 100
}

data Coded { code: Code, level: Code, percent: Code, kind: Code }

fn coded_items(drawn: [Coded]) -> List<Item> {
  lines = drawn.map(one => {
    "C{one.code} Silk {["Toner", "Gel", "Mask"][one.kind]} {one.level}.1 {one.percent + 1}%"
  })

  samples.items(lines)
}

test "a code only brings together items that could pair" (was: List<Coded>, now: List<Coded>) {
  found = sharing_codes(coded_items(was), coded_items(now))
  expect found.all(((from, to)) => was[from] == now[to])
  expect found.size == was.sum(one => now.count(other => other == one))
}
