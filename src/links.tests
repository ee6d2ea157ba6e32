import ./samples

// Shows each entry by its codes: A=B is sure, A?B isn't, -A is discontinued and +B is new.
fn paired(was: [Str], now: [Str]) -> Text {
  (catalog, price_list) = (samples.items(was), samples.items(now))
  entries = pairing.settle(catalog, price_list, propose(catalog, price_list))
  entries
    .map(entry => match entry {
      :pair(from, to, none) => "{catalog[from].code}={price_list[to].code}"
      :pair(from, to, some(doubt)) => "{catalog[from].code}?{price_list[to].code}:{doubt.name}"
      :only_current(at, is_contested) => "{if is_contested { "?" } else { "-" }}{catalog[at].code}"
      :only_offered(at, is_contested) =>
        "{if is_contested { "?" } else { "+" }}{price_list[at].code}"
    })
    .sorted()
    .join(" ")
}

test "products pair by description, whatever their codes" {
  expect paired(
    ["A Silk Touch 7.1 60ml", "B Silk Touch 8.1 60ml", "C Oxy Developer 20 vol 1L"],
    ["B TOUCH SILK 7/1 60 ML", "C Silk Touch Colour Cream 8-1 60ml", "A Oxy 6% 1000ml"],
  ) == "A=B B=C C=A"
}

test "the same code doesn't pair another shade, strength or kind" {
  expect paired(["A Silk 7.1 60ml"], ["A Silk 7.10 60ml"]) == "+A -A"
  expect paired(["A Silk 7.1 Ash 60ml"], ["A Silk 7.1 Golden 60ml"]) == "+A -A"
  expect paired(["A Oxy 6% 1L"], ["A Oxy 30 vol 1L"]) == "+A -A"
  expect paired(["A Hydra Shampoo 1L"], ["A Hydra Conditioner 1L"]) == "+A -A"
}

test "each size finds its own successor" {
  expect paired(
    ["A Hydra Shampoo 250ml", "B Hydra Shampoo 1L", "C Hydra Shampoo 12x250ml @ 100"],
    ["A Hydra Shampoo 900ml", "B Hydra Shampoo 6x250ml @ 55", "C Hydra Shampoo 250ml"],
  ) == "A=C B=A C=B"
}

test "a size that's unchanged comes before a code that's unchanged" {
  expect paired(["A Hydra Shampoo 250ml"], ["A Hydra Shampoo 200ml", "B Hydra Shampoo 250ml"])
    == "+A A=B"
}

test "a tie is uncertain for every item in it, unless the code breaks it" {
  sizes = ["A Hydra Shampoo 300ml"[..], "B Hydra Shampoo 250ml"]
  expect paired(sizes, ["C Hydra Shampoo 275ml"]) == "?B A?C:tie"
  expect paired(["C Hydra Shampoo 275ml"], sizes) == "?B C?A:tie"
  expect paired(sizes, ["b Hydra Shampoo 275ml"]) == "-A B=b"
}

test "each doubt" {
  was = ["A Hydra Mask 300ml"[..]]
  expect paired(was, ["B Hydra Mask 200ml"]) == "A=B"
  expect paired(was, ["B Hydra Mask 199ml"]) == "A?B:distant_size"
  expect paired(was, ["B Hydra Mask 300g"]) == "A?B:other_measure"
  expect paired(was, ["B Hydra Mask"]) == "A?B:other_measure"
  expect paired(was, ["B Hydra Mask 300ml + 50ml"]) == "A?B:unclear_contents"
  expect paired(was, ["B Hydra Mask 6x300ml"]) == "A?B:distant_cost"
  expect paired(was, ["B Hydra Treatment Mask 300ml"]) == "A?B:other_kind"
  expect paired(["A Dye 10 Red"], ["B Dye 10 Red Violet"]) == "A?B:other_shade_name"
}

test "the very same product is sure, however much it costs now" {
  expect paired(["A Hydra Mask 300ml"], ["B Hydra Mask 300ml @ 50"]) == "A=B"
}

expect paired([], []) == "" and paired(["A Comb"], []) == "-A" and paired([], ["A Comb"]) == "+A"
