import ./product { may_pair }

test "every part of a description is found" {
  expect read("Koleston Perfect 7/43 Red Gold 12x60ml").show()
    == "range koleston perfect | shade 7.43 red golden | contents 12 x 60 ml"
  expect read("WELLOXON Crème Oxydant 20 Vol. 1L").show()
    == "range welloxon cream developer | strength 6% | contents 1000 ml"
  expect read("Hydra Cond. 250ml + 50ml").show()
    == "range hydra | kind conditioner | contents unclear"
  expect read("Silver Line 7.1 Ash").show()
    == "range silver line | shade 7.1 ash | contents 1 piece"
}

test "unknown words name the shade if they follow the range and its number" {
  expect read("Shades EQ 09GI Hamptons Gloss").show()
    == "range shades eq | shade 09gi hamptons gloss | contents 1 piece"
  expect read(each("7.1 Silk Touch", "Colour 7.1 Silk Touch")).name == ["silk", "touch"]
}

test "generic words count in a name only if there's no shade number or percentage" {
  expect read(each("Majirel 7.1", "Majirel Permanent Hair Colour Cream 7.1")).name == ["majirel"]
  expect read(each("Welloxon 6%", "Welloxon Cream Developer 6%")).name == ["welloxon"]
  expect read("Colour Care Shampoo").name == ["color", "care"]
}

test "a product's name is the least of its words, and its own words are the most" {
  product = read("Oxy Cream Developer Jar 6%")
  expect (product.name, product.shown_name, product.own_words)
    == (["oxy"], "oxy cream developer", "cream developer jar oxy")
}

test "a polish may hide a shade even if it has a strength, but its remover may not" {
  expect read(each("Luxe Polish", "Luxe Polish Soft Pink", "Luxe Polish Remover")).may_hide_shade()
  expect not read(each("Luxe Polish 7", "Luxe Gentle Polish Remover")).may_hide_shade()
}

test "a shade is the same however it's written" {
  expect read("Tint {each("7.43", "7/43", "7-43", "7,43", "No.7.43", "#7–43")} 60ml").shade
    == Shade { number: "7.43" }
  expect read("Tint {each("6NA", "6 na", "6-NA", "6nax12")}").shade == Shade { number: "6na" }
  expect may_pair(read("Tint Blonde Ash Light"), read("Tint Lt Ash Blond"))
  expect may_pair(read("Tint 7.1"), read("Tint 7/1 Medium Ash Blonde"))
  expect may_pair(read("Tint 7.1 Ash Blond"), read("Tint 7/1 Medium Ash Blonde"))
}

test "a strength is the same however it's written" {
  written = each(
    "6%",
    "6.0 %",
    "20 vol",
    "20VOL",
    "Vol. 20",
    "6 percent",
    "20v",
    "6% (20 volume)",
    "6% 100% vegan",
  )
  expect read("Developer {written} 1L").strength == "6%"
  expect read(each("Developer 1,9%", "Developer 6 vol 1.9%")).strength == "1.9%"
  expect read("Developer 10V").strength == "3%"
  expect read(each("Spray extra strong hold", "Xtra Strong Spray")).strength == "extra strong"
  expect read("Shampoo 300ml 20% free").strength == ""
}

test "only a percentage above 18 can be advertising" {
  word = each("extra", "free", "more", "off")
  expect read("Oxy 18% {word} 1L").strength == "18%"
  expect not may_pair(read("Oxy 20/6% {word} 1L"), read("Oxy 30/9% {word} 1L"))
  expect read("Shampoo {each("18.5", "20", "20-25", "100")}% {word} 1L").strength == ""
  expect read("Peel 30% {word}", Stated { strength: "30%" }).strength == "30%"
}

test "a stated range or shade is taken at its word" {
  expect read("Soft Gold 5 Shampoo 250ml", Stated { range: "Soft Gold 5" }).show()
    == "range soft golden 5 | kind shampoo | contents 250 ml"
  expect read("Wild Dye Flamingo", Stated { shade: "Flamingo" }).show()
    == "range wild dye | shade flamingo | contents 1 piece"
  expect read(each("Tint", "Tint 7/1", "Tint 7.1"), Stated { shade: "7.1" }).shade.number == "7.1"
  expect read(each("Oxy", "Oxy 6%"), Stated { strength: "20 vol" }).strength == "6%"
  expect read("Perm", Stated { strength: "Type A" }).strength == "type a"
}

test "a column settles whether a color is in the shade's name or in the range's" {
  expect not may_pair(
    read("Directions Pink", Stated { shade: "Pink" }),
    read("Directions Hot Pink", Stated { shade: "Hot Pink" }),
  )
  expect read("Silver Shine Cream", Stated { size: "88ml" }).may_hide_shade()
  expect not read("Silver Shine Cream 88ml", Stated { range: "Silver Shine" }).may_hide_shade()
}

test "a column that contradicts the description hides neither" {
  expect read("Tint 7N", Stated { shade: "7" }).shade.number == "7n 7"
  expect read("Oxy 6%", Stated { strength: "9%" }).strength == "6% 9%"
  expect read("Shampoo 1L", Stated { size: "900ml" }).contents is none
  expect read("Shampoo 6x1L", Stated { pack: "12" }).contents is none
  expect read("Shampoo", Stated { size: "900" }).contents is none
}

const different: List<Str> = [
  "", "7", "7.0", "7.1", "7.10", "7.01", "71", "1", "/1", "77.1", "7N", "7NN", "7N+", "7A", "7 G",
  "8G", "7V", "10V", "T18", "T14", "B18", "Red", "Violet", "Red Violet", "Violet Red", "9 / 1",
  "1 / 9", "Light Red", "Dark Red", "Very Light Red", "10 Red", "10 Blue", "8 Ice", "8 Tobacco",
  "5", "5 GI", "5 IG", "3%", "6%", "9%", "1.9%", "40 vol", "6% 30 vol", "7.1 6%", "mild", "strong",
  "extra strong", "light hold", "medium hold", "hold 3", "hold 4",
]

test "different shades and strengths may not pair" {
  products = different.map(variant => read("Lumina {variant} 60ml"))
  for i, first in products {
    for j, second in products {
      expect (different[i], different[j], may_pair(first, second))
        == (different[i], different[j], i == j)
    }
  }
}

const pieces: List<Str> = [
  " ", " ", "6", "0", "250", "99999999999999999999", ".", ",", "/", "-", "x", "ml", "l", "g", "oz",
  "%", "vol", "v", "pack", "of", "hold", "extra", "red", "é", "+", "free", "100", "litre",
  "(", "&", "¼", "fl", "half", "a", "six", "dozen", "perm", "ul", "t", "strong",
]

test "any description can be read" (choices: List<u8>, text: Text) {
  description = choices.map(choice => pieces[Int(choice) % pieces.size]).join("")
  expect may_pair(read(description), read(description))
  expect may_pair(read(text), read(text))
}

// These are among the cases in README.md where a description can mislead.
test "a shade column keeps apart what a description alone doesn't" {
  (layout, first, second) = each(
    ("Lumina ? 60ml", "7PK", "8PK"),
    ("Lumina ? x 60ml", "7", "8"),
    ("Lumina ?,60ml", "7/1", "7/3"),
    ("Lumina ?", "7/43 G", "7/44 G"),
    ("Lumina ? Volume 60ml", "7.1", "7.10"),
  )
  [one, other] = [first, second].map(shade => read(layout.replace("?", shade), Stated { shade }))
    else panic("there are two")
  expect not may_pair(one, other)
}

test "a strength column does too" {
  (first, second) = each(
    ("Vol 20", "Vol 30"),
    ("Hold 3 x", "Hold 4 x"),
    ("Strong+", "Strong"),
    ("Hold: Extra", "Hold: Ultra"),
    ("Super", ""),
  )
  [one, other] = [first, second].map(strength => read("Fixit {strength} Litre", Stated {
    strength,
  })) else panic("there are two")

  expect not may_pair(one, other)
}

test "a shade column brings together what a description alone doesn't" {
  (misread, plain, shade) = each(
    ("Shades 09V EQ", "Shades EQ 09V", "09V"),
    ("Koleston 7/1 ME+", "Koleston ME+ 7/1", "7/1"),
    ("Lumina 7 (7)", "Lumina 7", "7"),
  )
  expect read(misread, Stated { shade }) == read(plain)
}

const strength_cells: List<Str> = [
  "", "100%", "99%", "30% extra", "40% extra", "30% free", "+", "++", "+++", "*", "**", "★★★",
  "★★★★", "A", "B",
]

test "any two strengths in a column are told apart" {
  (first, second) = (each(0..strength_cells.size), each(0..strength_cells.size))
  expect may_pair(
    read("Fixit", Stated { strength: strength_cells[first] }),
    read("Fixit", Stated { strength: strength_cells[second] }),
  ) == (first == second)
}
