import ./samples { paired }

// Lists a range's products, with codes such as A1 and A2.
fn range(code: Str, name: Str, products: Str) -> List<Text> {
  var lines = List<Text>()
  for product in products.split(',') { lines.push("{code}{lines.size + 1} {name} {product} 60ml") }
  lines
}

test "a color range is recognized by its shades" {
  expect paired(range("A", "Silk", "6.1,7.1,8.1,9.1"), range("B", "Chroma", "8/1,7/1,6/1,5/1"))
    == "+B4 -A4 A1=B3 A2=B2 A3=B1"
  expect paired(range("A", "Wild Dye", "Red,Blue,Pink"), range("B", "Vivid Dye", "Red,Blue,Pink"))
    == "A1=B1 A2=B2 A3=B3"
}

test "a rename pairs no other shade, even under the same code" {
  expect paired(range("A", "Silk", "6.1,7.1,8.1,9.1"), range("A", "Chroma", "6.1,7.1,8.1,9.3"))
    == "+A4 -A4 A1=A1 A2=A2 A3=A3"
}

test "one shade in common is nothing, and two are uncertain" {
  expect paired(range("A", "Silk", "6.1"), range("B", "Chroma", "6.1")) == "+B1 -A1"
  expect paired(range("A", "Silk", "6.1,7.1"), range("B", "Chroma", "6.1,7.1"))
    == "A1?B1:maybe_renamed A2?B2:maybe_renamed"
}

const care = "Shampoo,Conditioner,Mask"

test "a small care range also needs its codes or a word of its name" {
  expect paired(range("A", "Acme Hydra", care), range("B", "Aqua", care))
    == "A1?B1:maybe_renamed A2?B2:maybe_renamed A3?B3:maybe_renamed"
  expect paired(range("A", "Hydra", care), range("A", "Aqua", care)) == "A1=A1 A2=A2 A3=A3"
  expect paired(range("A", "Hydra Boost", care), range("B", "Aqua Boost", care))
    == "A1=B1 A2=B2 A3=B3"
}

test "a brand that other ranges share is no evidence" {
  other = range("C", "Acme Curl", "Gel")
  expect paired(range("A", "Acme Hydra", care) + other, range("B", "Acme Volume", care) + other)
    == "A1?B1:maybe_renamed A2?B2:maybe_renamed A3?B3:maybe_renamed C1=C1"
}

const shades = "6.1,7.1,8.1"

test "two ranges with the same shades that are both renamed are uncertain" {
  outcome = paired(
    range("A", "Silk", shades) + range("B", "Gloss", shades),
    range("C", "Chroma", shades) + range("D", "Shine", shades),
  )
  expect outcome.count("maybe_renamed") == 6 and not outcome.contains("=")
}

test "a word or a shade of their own tells two renamed ranges apart" {
  expect paired(
    range("A", "Silk", shades) + range("B", "Silk Demi", shades),
    range("C", "Chroma Demi", shades) + range("D", "Chroma", shades),
  ) == "A1=D1 A2=D2 A3=D3 B1=C1 B2=C2 B3=C3"
  expect paired(
    range("A", "Silk", "{shades},5.3") + range("B", "Gloss", "{shades},9.2"),
    range("C", "Shine", "{shades},9.2") + range("D", "Chroma", "{shades},5.3"),
  ) == "A1=D1 A2=D2 A3=D3 A4=D4 B1=C1 B2=C2 B3=C3 B4=C4"
}

test "a range that goes on hasn't been renamed" {
  expect paired(
    range("A", "Silk", "1,2,3,{shades}"),
    range("B", "Silk", "1,2,3") + range("C", "Chroma", shades),
  ) == "+C1 +C2 +C3 -A4 -A5 -A6 A1=B1 A2=B2 A3=B3"
}

test "the rest of a renamed range follows it" {
  expect paired(
    range("A", "Color Silk", "{shades},Shampoo,Intense Mask"),
    range("B", "Chroma", "{shades},Shampoo,Intense Mask"),
  ) == "A1=B1 A2=B2 A3=B3 A4=B4 A5=B5"
}

test "dyes that gain a word are other shades, if their range goes on" {
  expect paired(
    range("A", "Directions", "Pink,Red,Plum"),
    range("A", "Directions", "Hot Pink,Hot Red,Plum"),
  ) == "+A1 +A2 -A1 -A2 A3=A3"
}

const hues: List<Str> = ["Pink", "Red", "Blue", "Green", "Violet"]

test "in a range of dyes that goes on, only the same shades pair" {
  (before, after) = (each("", "Hot", "Poppy"), each("", "Hot", "Poppy", "Hot Poppy"))
  (count, sort, code) = (each(1..=5), each("", "Dye", "Toner"), each("A", "B"))
  [was, now] = [before, after].map(word => { hues[..count].map(hue => "{word} {hue}").join(",") })
    else panic("there are two")
  outcome = paired(
    range("A", "Directions {sort}", "Plum,{was}"),
    range(code, "Directions {sort}", "Plum,{now}"),
  )
  expect outcome.count("=") == if before == after { count + 1 } else { 1 }
  expect outcome.contains("A1={code}1") and not outcome.contains("?")
}

type Finish = plain | gel | spray | powder | oil
type Finishes = List<Finish> where 1 <= it.size <= 5

// Lists each of the shades in each finish.
fn polishes(code: Str, name: Str, colors: [Str], finishes: [Finish]) -> List<Text> {
  kinds = Set.of(finishes).keys().map(finish => if finish is :plain { "" } else { finish.name })
  range(code, name, colors.flat_map(color => kinds.map(kind => "{kind} Polish {color}")).join(","))
}

// Each name is replaced, abbreviated, lengthened or shortened.
const other_names: List<(Str, Str)> = [
  ("Luxe Flamingo", "Luxe Midnight"),
  ("Flamingo", "Midnight"),
  ("Luxe Sun", "Luxe Sunset"),
  ("Sun", "Sunset"),
  ("Luxe Flamingo", "Luxe Flamingo Glow"),
  ("Luxe Hot", "Luxe"),
]

test "one polish shade, in however many kinds, never pairs with another name" (
  finishes: Finishes,
  keeps_codes: Bool,
) {
  for (was, now) in other_names {
    // A polish in which no shade is read isn't a second shade.
    for colors in [""[..], "Pink", "Soft", "Soft Pink", ",Pink"] {
      outcome = paired(
        polishes("A", was, colors.split(',').list(), finishes),
        polishes(if keeps_codes { "A" } else { "B" }, now, colors.split(',').list(), finishes),
      )
      expect (was, now, colors, outcome.contains("=") or outcome.contains("?"))
        == (was, now, colors, false)
    }
  }
}

test "polishes in two shades, or with a shade number, still show a rename" (finishes: Finishes) {
  name = each("Glam", "Satin Glam")
  for colors in ["Pink,Red"[..], "7,8"] {
    was = polishes("A", "Satin", colors.split(',').list(), finishes)
    now = polishes("A", name, colors.split(',').list(), finishes)
    expect paired(was, now).count("=") == was.size
  }
}

test "one polish shade counts neither for nor against what the other products show" (
  finishes: Finishes,
  keeps_codes: Bool,
) {
  code = if keeps_codes { "A" } else { "B" }
  for name in ["Glam"[..], "Satin Glam", "Satine"] {
    for others in ["Mask"[..], "Mask,Balm", "Mask,Polish Remover", "Mask,Balm,Serum,Wax"] {
      (was, now) = (range("A", "Satin", others), range(code, name, others))
      beside = paired(
        was + polishes("P", "Satin", ["Pink"], finishes),
        now + polishes(if keeps_codes { "P" } else { "Q" }, name, ["Pink"], finishes),
      )
      expect beside.words().filter(entry => not entry.contains("P") and not entry.contains("Q"))
        == paired(was, now).words().list()
    }
  }
}

test "a polish remover isn't a polish" {
  products = "Mask,Polish Remover"
  expect paired(range("A", "Satin", products), range("A", "Glam", products)) == "A1=A1 A2=A2"
}

test "one polish shade's kinds don't bear out each other's added word" {
  (others, finishes) = ("Mask,Balm", [Finish.plain, :gel])
  outcome = paired(
    range("A", "Satin", others) + polishes("P", "Satin", ["Pink"], finishes),
    range("B", "Satin Men", others)
      + range("C", "Satin Hot", others)
      + polishes("P", "Satin Hot", ["Pink"], finishes),
  )
  expect not outcome.contains("=")
}
