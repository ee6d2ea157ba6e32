// Draws pack counts that only a slash or brackets mark, and compares them with one before an x.
import ./description { Stated }
import ./samples { paired }

type Bottles = Int where 2 <= it <= 1000

fn expect_same_reading(written: Str, plain: Str) {
  expect (written, description.read(written)) == (written, description.read(plain))
}

const products: List<Str> = [
  "Hydra Shampoo 250ml",
  "Lumina 7N 60ml",
  "Lumina 7/1 60ml",
  "Tonal 7/CS 60ml",
  "Oxy 1L 20 Vol",
  "Plexa No. 4 100ml",
  "Fixit Gel Firm Hold",
  "Nitrile Gloves",
  "Shampoo 6G 250ml",
]

test "on any item, a number before /case, /box, /bx or /cs is a count" (count: Bottles) {
  for product in products {
    for container in ["/case"[..], "/BOX", "/bx", "/CS", " / case", " /cs"] {
      for written in ["{count}{container}", "({count}{container})", "1{container}"] {
        plain = if written == "1{container}" { "1" } else { "{count}" }
        expect_same_reading("{product} {written}", "{plain} x {product}")
      }
    }
  }
}

const washes: List<Str> = [
  "Hydra Shampoo",
  "HYDRA SHP",
  "Hydra Cond.",
  "Silver Conditioner",
  "Plexa No. 4 Shampoo",
  "Hydra Shampoo Extra Strength",
]

const sizes: List<Str> = [
  "250ml", "250 ML", "1L", "5 ltr", "10.1oz", "8.5 fl oz", "1,000ml", ".5L", "200g", "1 gal",
  "Litre", "Half Gallon", "1L 33.8oz", "3.75ml",
]

// N stands for the count, and S for the size.
const layouts: List<Str> = ["N/S", "(N/S)", "N / S", "S (N)", "S(N)", "S [ N ]", "N/S (N)"]

test "on a shampoo or a conditioner, a count may be before a slash or in brackets" (
  count: Bottles,
  choice: u8,
) {
  wash = washes[Int(choice) % washes.size]
  for size in sizes {
    for layout in layouts {
      written = layout.replace("N", "{count}").replace("S", size)
      expect_same_reading("{wash} {written}", "{wash} {count} x {size}")
    }
  }
}

// In each of these, the ? is a shade or a strength.
const grades: List<Str> = [
  "Lumina ?/60ml",
  "Lumina 60ml (?)",
  "Oxy ?/1L",
  "Hydra Mask ?/250ml",
  "Tonal ?/CS 60ml",
  "Tonal ?/CS Copper 2oz",
  "Tonal ? CS",
  "Tonal ?.1/cs",
  "Tonal 7/?/cs",
  "Tonal T?/box",
  "Tonal No. ?/box",
  "Lumina ? x 12/cs",
  "Lumina ?/Box of 12",
  "Lumina ? / Case of Six 60ml",
  "Shampoo No. ?/250ml",
  "Shampoo No.?/250ml",
  "Shampoo #?/250ml",
  "Shampoo # ? / 250ml",
  "Shampoo Nº?/250ml",
  "Shampoo N°?/250ml",
  "Shampoo Shade ?/250ml",
  "Shampoo B?/250ml",
  "Shampoo ?.1/250ml",
  "Shampoo 7/?/250ml",
  "Shampoo ?-250ml",
  "Shampoo ?/3 G",
  "Shampoo ?/43 G 250ml",
  "Shampoo ?/5L 250ml",
  "Shampoo ?/1 Lt Brown",
  "Shampoo (?) 250ml",
  "Shampoo 250ml ?",
  "Shampoo 250ml (#?)",
  "Shampoo 250ml (?N)",
  "Shampoo 250ml (? Ash)",
  "Shampoo 250ml Ash (?)",
  "Shampoo 6G (?)",
  "Conditioner Hold ?/250ml",
  "Conditioner Vol ?/1L",
]

type Grade = Int where 2 <= it <= 9

test "no other number is taken for a count" (first: Grade, second: Grade) {
  if first == second { return }
  for layout in grades {
    (was, now) = (layout.replace("?", "{first}"), layout.replace("?", "{second}"))
    expect (was, now, paired(["A {was}"], ["A {now}"])) == (was, now, "+A -A")
  }
}

test "a fraction, or a 1, is no count" {
  fraction = each("1/2 gal", "2/3 oz", "3/4 gal", "3/4L")
  expect description.read("Shampoo {fraction}").contents is none
  expect description.read("Shampoo {each("1/250ml", "250ml (1)")}").shade.number == "1"
  expect_same_reading("Shampoo 3/4.2oz", "Shampoo 3 x 4.2oz")
}

test "such a count acts like any other" {
  expect_same_reading("Shampoo 12/case of 250ml", "Shampoo 12 x 250ml")
  expect_same_reading("Shampoo 12/box 250ml", "Shampoo 12 x 250ml")
  expect_same_reading("Shampoo 12 /250ml 12/cs", "Shampoo 12 x 250ml")
  expect_same_reading("Foils 1,000/bx", "Foils box of 1,000")
  expect description.read(
    each("Shampoo 6 x 250ml (12)", "Shampoo 6 x 6/250ml", "Gel 0/cs")
  ).contents is none
  expect description.read("Shampoo 12/250ml", Stated { pack: "6" }).contents is none
}

test "a column may have such a count, or say that the item is a shampoo" {
  (text, stated) = each(
    ("Hydra Shampoo", Stated { size: "12/250ml" }),
    ("Hydra Shampoo", Stated { size: "250ml (12)" }),
    ("Hydra Shampoo 250ml", Stated { pack: "12/cs" }),
    ("Hydra Shampoo 12/250ml", Stated { range: "Hydra Shampoo" }),
    ("12/250ml", Stated { range: "Hydra Shampoo" }),
  )
  expect description.read(text, stated) == description.read("Hydra Shampoo 12 x 250ml")
}

test "a stated range is set aside, whatever marks are around it" {
  expect description.read(each("(Soft 5) Gel", "#Soft-5/Gel"), Stated { range: "Soft 5" })
    == description.read("Gel", Stated { range: "Soft 5" })
}
