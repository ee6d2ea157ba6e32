import ./tokens

fn contents_of(description: Str) -> Text {
  extract(tokens.split(description)).contents()?.show() else "unclear"
}

fn rest_of(description: Str) -> Text {
  extract(tokens.split(description)).rest.map(token => token.text).join(" ")
}

test "a liter is the same however it's written" {
  written = each(
    "1L",
    "1 ltr",
    "1000ML",
    "1,000 ml",
    "1.000ml",
    "100cl",
    "1.000 l",
    "Litre",
    "1L / 33.8 fl. oz",
    "1L (1000ml)",
  )
  expect contents_of("Shampoo {written}") == "1000 ml"
  expect rest_of("Shampoo {written}") == "shampoo"
}

test "other sizes" {
  expect contents_of(each("Shampoo 0,5 l", "Shampoo .5L", "Shampoo 500.0ml")) == "500 ml"
  expect contents_of(each("Bleach 500g", "Bleach 0.5 kg")) == "500 g"
  expect contents_of("Shampoo 8.5 fl oz") == "8.5 oz"
  expect contents_of("Shampoo Gallon") == "128 oz"
  expect contents_of("Tail comb") == "1 piece"
}

test "a pack of six is the same however it's written" {
  written = each(
    "6x250ml",
    "6 × 250 ml",
    "250ml x 6",
    "250mlx6",
    "x6 250ml",
    "250ml 6pk",
    "250ml (6-pack)",
    "250ml case of 6",
    "250ml box 6",
    "6 x 250ml, 6 pack",
  )
  expect contents_of("Shampoo {written}") == "6 x 250 ml"
  expect rest_of("Shampoo {written}") == "shampoo"
}

expect contents_of("Foils box of 1,000") == "1,000 pieces"
expect contents_of("Sachets 5 x 8g") == "5 x 8 g"
expect contents_of("Mask 200ml twin pack") == "2 x 200 ml"

test "a shade isn't taken for a size or a pack count" {
  expect rest_of("Tint 6G 60g") == "tint 6 g" and contents_of("Tint 6G 60g") == "60 g"
  expect rest_of("Tint 6G") == "tint 6 g"
  expect rest_of("Tint 5L 60ml") == "tint 5 l"
  expect rest_of("Tint 7.1/60ml") == "tint 7.1" and contents_of("Tint 7.1/60ml") == "60 ml"
  expect rest_of("Color X 6 60ml") == "color x 6"
  expect rest_of(each("Tint 7 x 12", "Tint 7 pack of 12", "Tint 7 12x60ml", "Tint 7 12pk"))
    == "tint 7"
}

test "packaging that's unreadable or says two things is unclear" {
  written = each(
    "250ml + 50ml free",
    "0ml",
    "1/2 gal",
    "99999999999999999999ml",
    "0 x 250ml",
    "6 x 10 x 5ml",
    "12 x 10ml case of 6",
  )
  expect contents_of("Shampoo {written}") == "unclear"
}
