// Draws items that differ only in words that the reading passes over, and sees which of them pair.
import ./matching
import ./samples { paired }

type Code = Int where 0 <= it < 4
type Extra = x | cream | case | tube | jar | professional | no | shade | permanent
type Extras = List<Extra> where it.size <= 2

// One product, as each list writes it. A ? stands for the extra words.
const products: List<(Str, Str)> = [
  ("Nitrile Gloves ? Large 100pk", "? LARGE GLOVES NITRILE BOX OF 100"),
  ("Nitrile Gloves ? Large x 100pk", "? LARGE NITRILE GLOVES, BOX OF 90 PCS"),
  ("Pro ? Clipper", "? CLIPPER PRO"),
  ("Oxy ? Developer 20 vol 1L", "? OXY DEV 6% 900ML"),
  ("? Lumina No. 7.1 12 x 60ml", "? LUMINA 7/1 60ML CASE OF 12"),
  ("? Lumina 7.1 60ml", "? LUMINA SHADE NR 7-1 ASH 50ML"),
  ("? Wild Dye Shade Light Red 88ml", "? WILD DYE RED LT 3 X 88ML @ 30"),
  ("? Fixit Spray Strong Hold 300ml", "? FIXIT SPRAY FORTE 300ML"),
]

fn words_of(extras: [Extra]) -> Text { extras.map(extra => extra.name).join(" ") }

test "whatever the codes, an item pairs with the one that has its words" (
  drawn: [Extras; 3],
  codes: [Code; 3],
) {
  sisters = Set.of(drawn.map(extras => Set.of(extras).keys().sorted_by(extra => Int(extra)))).keys()
  for (old_layout, new_layout) in products {
    var was = List<Text>(), now = List<Text>()
    for at, extras in sisters {
      was.push("C{at} {old_layout.replace("?", words_of(extras))}")
      now.push("C{codes[at]} {new_layout.replace("?", words_of(extras.reversed()).upper_ascii())}")
    }

    entries = matching.entries_for(samples.items(was), samples.items(now.reversed()))
    for at in 0..sisters.size {
      expect (was, now, entries.has(:pair(at, sisters.size - 1 - at, none))) == (was, now, true)
    }
  }
}

test "words that only look like a strength count too" {
  (plain, other) =
    ("Hydra Shampoo 1L", "Hydra {each("Strength", "Hold", "100%", "30% Free")} Shp 1L")
  expect paired(["A {plain}", "B {other}"], ["A {other}", "B {plain}"]) == "A=B B=A"
}

test "items with just the same words tie, unless the code breaks it" {
  now: List<Text> = ["A Oxy Cream Developer 6% 1L", "B DEV OXY CREME 20 VOL 1000ML"]
  expect paired(["B Oxy Cream Developer 6% 1L"], now) == "+A B=B"
  expect paired(["C Oxy Cream Developer 6% 1L"], now) == "?B C?A:tie"
}

test "the code breaks a tie in which no item has the same words" {
  expect paired(["A Pro Clipper"], ["B Pro Clipper Case", "A Pro Clipper Box"]) == "+B A=A"
}

test "a size that's unchanged comes before the same words" {
  expect paired(["A Hydra Gel 250ml"], ["A Hydra Gel 200ml", "B New Hydra Gel 250ml"]) == "+A A=B"
}
