import ./contents { Amount, Measure, Thousandths }
import ./tokens

fn contents_of(description: Str) -> Text {
  extract(tokens.split(description)).contents()?.show() else "unclear"
}

fn rest_of(description: Str) -> Text {
  extract(tokens.split(description)).rest.map(token => token.text).join(" ")
}

test "a liter is the same however it's written" {
  written = each(
    "1L",
    "1 ltr",
    "1000ML",
    "1,000 ml",
    "1.000ml",
    "100cl",
    "1.000 l",
    "Litre",
    "1L / 33.8 fl. oz",
    "1L (1000ml)",
  )
  expect contents_of("Shampoo {written}") == "1000 ml"
  expect rest_of("Shampoo {written}") == "shampoo"
}

test "other sizes" {
  expect contents_of(each("Shampoo 0,5 l", "Shampoo .5L", "Shampoo 500.0ml")) == "500 ml"
  expect contents_of(each("Bleach 500g", "Bleach 0.5 kg")) == "500 g"
  expect contents_of("Shampoo 8.5 fl oz") == "8.5 oz"
  expect contents_of("Shampoo Gallon") == "128 oz"
  expect contents_of("Tail comb") == "1 piece"
}

test "a pack of six is the same however it's written" {
  written = each(
    "6x250ml",
    "6 × 250 ml",
    "250ml x 6",
    "250mlx6",
    "x6 250ml",
    "250ml 6pk",
    "250ml (6-pack)",
    "250ml case of 6",
    "250ml box 6",
    "6 x 250ml, 6 pack",
  )
  expect contents_of("Shampoo {written}") == "6 x 250 ml"
  expect rest_of("Shampoo {written}") == "shampoo"
}

expect contents_of("Foils box of 1,000") == "1,000 pieces"
expect contents_of("Sachets 5 x 8g") == "5 x 8 g"
expect contents_of("Mask 200ml twin pack") == "2 x 200 ml"

test "a shade isn't taken for a size or a pack count" {
  expect rest_of("Tint 6G 60g") == "tint 6 g" and contents_of("Tint 6G 60g") == "60 g"
  expect rest_of("Tint 6G") == "tint 6 g"
  expect rest_of("Tint 5L 60ml") == "tint 5 l"
  expect rest_of("Tint 7.1/60ml") == "tint 7.1" and contents_of("Tint 7.1/60ml") == "60 ml"
  expect rest_of("Tint 7.1/2oz") == "tint 7.1" and rest_of("Shampoo 1/2 gal") == "shampoo"
  expect rest_of("Color X 6 60ml") == "color x 6"
  expect rest_of(each("Tint 7 x 12", "Tint 7 pack of 12", "Tint 7 12x60ml", "Tint 7 12pk"))
    == "tint 7"
}

test "Lt is liters, unless a color follows it" {
  expect rest_of("Tint 5 Lt Brown 60ml") == "tint 5 lt brown"
  expect rest_of("Tint 55/0 Lt Intense Brown") == "tint 55/0 lt intense brown"
  expect contents_of(each("Shampoo 5 Lt", "Silver Shampoo 5 lt Refill")) == "5000 ml"
  expect contents_of("Shampoo 1 Lt Silver") == "1000 ml"
}

test "the tones before a G are grams only if they could be the size" {
  expect rest_of("Tint 7-3G") == "tint 7-3 g" and rest_of("Tint 10.03 G") == "tint 10.03 g"
  expect rest_of("Tint 7/43 G 60ml") == "tint 7/43 g"
  expect rest_of(each("Tint 7/60g", "Tint 7/60g 2oz")) == "tint 7"
  expect contents_of(each("Tint 7/60g", "Tint 7.1-60g 2oz", "Tint 7/43 G 60g")) == "60 g"
  expect contents_of(each("Bleach 1.000 g", "Bleach 1,000g")) == "1000 g"
}

test "a size that's given twice is no shade" {
  written = each(
    "1LB 454g",
    "1LB 16oz",
    "1LB 500g",
    "2LB 1KG",
    "1KG 2.2lb",
    "1KG 1000g",
    "1L 33.8oz",
    "32oz 1L",
    "1L 1,000ml",
    "4L 1 gal",
    "10CC 10ml",
    "5CC 0.17oz",
    "6 x 1L 33.8oz",
    "5 x 8g 0.28oz",
  )
  expect rest_of("Lift {written}") == "lift" and contents_of("Lift {written}") != "unclear"
}

test "a size is only a shade beside one that's plainly different" {
  expect contents_of("Lift 5L") == "5000 ml" and contents_of("Lift 7KG 6PK") == "6 x 7000 g"
  expect rest_of("Tint 1L 850ml") == "tint" and rest_of("Tint 1L 849ml") == "tint 1 l"
  expect rest_of("Tint 12KG 60ml") == "tint 12 kg" and rest_of("Tint 5 L 60ml") == "tint 5 l"
  expect rest_of("Tint {each("13KG", "1.5KG", "7 KG", "7LBS", "6PK")} 60ml") == "tint"
  expect contents_of("Tint 7KG 60ml 6PK") == "6 x 60 ml"
}

test "of two sizes that could each be a shade, no shade is lost" {
  written = each("Tint 7LB 1L", "Tint 1L 7LB", "Tint 7LB Litre")
  expect rest_of(written) == "tint 7 lb" and contents_of(written) == "1000 ml"
  expect rest_of("Tint 7LB 2L") == "tint 7 lb 2 l"
  expect rest_of("Tint 5L 10g") == "tint 5 l 10 g"
  expect rest_of("Tint 7G 5L") == "tint 7 g" and contents_of("Tint 7G 5L") == "5000 ml"
}

test "packaging that's unreadable or says two things is unclear" {
  written = each(
    "250ml + 50ml free",
    "0ml",
    "1/2 gal",
    "99999999999999999999ml",
    "0 x 250ml",
    "6 x 10 x 5ml",
    "12 x 10ml case of 6",
    "12/3.75g",
    "12/7,50ml",
  )
  expect contents_of("Serum {written}") == "unclear"
}

type Quarters = Int where 1 <= it <= 48

// Returns the ways to write this many quarters in figures.
fn in_figures(quarters: Quarters) -> List<Text> {
  whole = if quarters < 4 { "" } else { "{quarters / 4}" }
  decimals = ["", ".25", ".5", ".75"][quarters % 4]
  sign = ["", "¼", "½", "¾"][quarters % 4]
  ["{quarters / 4}{decimals}", "{whole}{decimals}", "{whole}{sign}"]
}

const large_units: List<(Str, Int, Measure)> = [
  ("litre", 1000, :milliliters),
  ("ltr", 1000, :milliliters),
  ("lts", 1000, :milliliters),
  ("kilo", 1000, :grams),
  ("kgs", 1000, :grams),
  ("kilograms", 1000, :grams),
  ("gallon", 128, :ounces),
  ("gal", 128, :ounces),
]

// A ? stands for the size.
const surroundings: List<Str> = ["?", "(?)", "[?]", "- ?", "-?", "6x?", "6 x ?", "6×?", "6*?"]

test "a size is read at its value, in any figures and any surroundings" (quarters: Quarters) {
  for (unit, times, measure) in large_units {
    bottle = Bottle { amount: Amount(Thousandths.units(250 * quarters * times)), measure }
    for figures in in_figures(quarters) {
      for around in surroundings {
        written = "Hydra {around.replace("?", "{figures} {unit}")}"
        pack = if around.starts_with("6") { 6 } else { 1 }
        expect (written, contents_of(written)) == (written, Contents { bottle, pack }.show())
        expect rest_of(written) == "hydra"
      }
    }
  }
}

test "a size in words is read at its value" {
  (unit, _, _) = large_units[each(0..large_units.size)]
  (words, figures) =
    each(("Quarter", "0.25"), ("Half", "0.5"), ("Half a", "0.5"), ("One", "1"), ("Five", "5"))
  expect contents_of("Hydra {words} {unit}") == contents_of("Hydra {figures} {unit}")
  expect rest_of("Hydra {words} {unit}") == "hydra"
  expect rest_of("Hydra {words} 1 {unit}") == "hydra {words.lower_ascii()}"
}

const numbers: List<Str> = [
  "one", "two", "three", "four", "five", "six", "seven", "eight", "nine", "ten", "eleven", "twelve",
]

test "a pack count in words is the same as in figures" {
  (at, layout) = (each(0..numbers.size), each("? pack", "?-pk", "pack of ?", "case of ?", "? x"))
  words = layout.replace("?", numbers[at])
  written = each("Hydra {words} 250ml", "Hydra 250ml {words}")
  expect contents_of(written) == contents_of("Hydra {at + 1} x 250ml")
  expect rest_of(written) == "hydra"
}

test "a pack count in words is never taken for one bottle" {
  (words, contents) = each(
    ("twinpack", "2 x 250 ml"),
    ("duo pack", "2 x 250 ml"),
    ("double pack", "2 x 250 ml"),
    ("triple pack", "3 x 250 ml"),
    ("trio pk", "3 x 250 ml"),
    ("half dozen", "6 x 250 ml"),
    ("half a dozen", "6 x 250 ml"),
    ("dozen", "12 x 250 ml"),
    ("two doz", "24 x 250 ml"),
    ("duo", "unclear"),
    ("twin", "unclear"),
    ("trio", "unclear"),
  )
  expect contents_of("Hydra 250ml {words}") == contents
  expect rest_of("Hydra 250ml {words}") == "hydra"
}

test "a pack count in words takes nothing from a name or a shade" {
  name = each("duo", "double shine", "uniq one", "triple action", "tint 7")
  written = "{name} {each("12 x 250ml", "x12 250ml", "pack of 12 250ml", "250ml dozen")}"
  expect contents_of(written) == "12 x 250 ml" and rest_of(written) == name
}

const bottles: List<Str> = ["250ml", "25cl", "8.5oz", "50ml", "250g"]

test "whatever is added to a bottle leaves the contents unclear" {
  (first, second) = (bottles[each(0..bottles.size)], bottles[each(0..bottles.size)])
  joint = each(" + ", "+", " +", " & ", " and ", " plus ", " with ", " + free ", " & Mask ")
  expect contents_of("Shampoo {first}{joint}{second}") == "unclear"
  expect contents_of("Shampoo {first}{joint}25% {each("free", "extra")}") == "unclear"
}

test "whatever is added to a name leaves the contents clear" {
  joint = each(" + ", "+ ", " & ", " and ", " with ")
  expect contents_of("Curl{joint}Shine 250ml 8.5oz") == "250 ml"
  expect contents_of("Shampoo 250ml 8.5oz{joint}{each("Pump", "100% Argan")}") == "250 ml"
}

type FewBottles = Int where 2 <= it <= 4

test "packs of packs leave the contents unclear" (outer: FewBottles, inner: FewBottles) {
  for layout in ["A x B x 5ml"[..], "AxBx5ml", "B x 5ml x A", "A x (B x 5ml)", "5ml xB x A"] {
    written = layout.replace("A", "{outer}").replace("B", "{inner}")
    expect (written, contents_of("Serum {written}")) == (written, "unclear")
  }
}

type Letter = u8 where 'a' <= it <= 'z'

fn contents_with(description: Str, size: Str = "", pack: Str = "") -> Text {
  extract(tokens.split(description), size, pack).contents()?.show() else "unclear"
}

test "a column's unknown word is unclear, unless the description answers for it" (
  letters: List<Letter>,
) {
  // No word of the vocabulary starts this way.
  word = "qu{letters.map(letter => "{Char(letter)}").join("")}"
  expect contents_with("Gel", size: word) == "unclear"
  expect contents_with("Gel 60ml", pack: word) == "unclear"
  expect contents_with("Gel 6 x 60ml", size: word, pack: word) == "6 x 60 ml"
}

test "a column's word for one piece, or for nothing, is clear" {
  cell = each("", "-", "N/A", "none", "Each", "EA", "single", "unit", "One Size", "Bottle", "pc")
  expect contents_with("Comb", size: cell, pack: cell) == "1 piece"
}

test "a column's size, repeated in the description, is the size and no shade" {
  size = "{each(1..=13)}{each("", ".5")}{each("g", " gr", "kg", "cc", "lb", "l", " l", "ml")}"
  found = extract(tokens.split("Mask {size}"), size)
  expect found.rest.size == 1 and found.contents() == extract([], size).contents()
}

type Metric = Int where 13 <= it <= 999
type Ounces = Int where 1 <= it <= 40

// An ounce is about 29 grams or milliliters.
fn are_plainly_different(metric: Metric, ounces: Ounces) -> Bool {
  metric * 100 < ounces * 29 * 85 or ounces * 29 * 100 < metric * 85
}

// Adds the amounts that are about equal, and those on either side of each limit.
fn with_near_amounts(drawn: Metric, ounces: Ounces) -> List<Metric> {
  limits = [ounces * 29 * 85 / 100, ounces * 29, ounces * 29 * 100 / 85]
  [drawn] + limits.flat_map(limit => [limit, limit + 1].filter_map(near => Metric.of(near)))
}

test "a whole number joined to G is a shade just if the ounces are plainly different" (
  drawn: Metric,
  ounces: Ounces,
) {
  for number in with_near_amounts(drawn, ounces) {
    expected = if are_plainly_different(number, ounces) {
      ("tint {number} g", "{ounces} oz")
    } else {
      ("tint", "{number} g")
    }

    for (written, size) in [
      ("Tint {number}G {ounces}oz", ""),
      ("Tint {ounces} fl oz ({number}g)", ""),
      ("Tint {number}G", "{ounces} oz"),
      ("Tint {number}G {ounces}oz", "{ounces} oz"),
    ] {
      found = extract(tokens.split(written), size)
      rest = found.rest.map(token => token.text).join(" ")
      expect (written, (rest, found.contents()?.show() else "unclear")) == (written, expected)
    }
  }
}

test "a size column that plainly contradicts the description is unclear, in any measure" (
  drawn: Metric,
  ounces: Ounces,
) {
  for amount in with_near_amounts(drawn, ounces) {
    for metric in ["{amount} ml", "{amount} g"] {
      expected = if are_plainly_different(amount, ounces) { "unclear" } else { metric[..] }
      expect (metric, contents_with("Gel {metric}", size: "{ounces} oz")) == (metric, expected)
      expect (metric, contents_with("Gel {ounces} oz", size: metric)) == (metric, expected)
    }
  }
}

test "an aerosol's milliliters are its size, whichever of the two its column repeats" {
  (both, one) = ("400ml 9.1oz", each("", "400ml", "9.1oz", "400ml / 9.1oz"))
  expect contents_with("Spray {both}", size: one) == "400 ml"
  expect contents_with("Spray {one}", size: both) == "400 ml"
  expect contents_with("Spray {both}", size: "6 oz") == "unclear"
}

test "a slashed thousand before G is a shade beside any ounces, and otherwise only if it differs" {
  expect rest_of("Tint 6/1,000g {each("35oz", "60ml")}") == "tint 6/1,000 g"
  expect rest_of("Tint 6/1,000g {each("", "1000g")}") == "tint 6"
}

test "only ounces make a shade of a number above 12 that's joined to G" {
  expect rest_of("Tint 505G 85g 3oz") == "tint 505 g" and contents_of("Tint 505G 85g 3oz") == "85 g"
  expect rest_of("Tint {each("505G", "505G 60ml", "505 G 3oz", "505.5G 3oz")}") == "tint"
  expect rest_of("Tint 7LB 60g") == "tint 7 lb" and contents_of("Tint 7LB 60g") == "60 g"
}
