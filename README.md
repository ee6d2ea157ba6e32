# changeover

Each spring, a salon supplier sends a new price list with rewritten descriptions and reshuffled codes. This command pairs that list with your catalog, by range, shade, strength, bottle size and pack count. It shows the price rises that are hidden by smaller bottles, changed packs, worse discounts and reused codes. It also writes a catalog update, with the new items, the discontinued ones and the margins that have become too thin.

## A first run
From this folder, build the command, and run it on the two example lists:

    stet build
    tmp/main examples/catalog.csv examples/price-list.csv --out tmp/update.csv

It writes the update to tmp/update.csv, and prints [this report](examples/report.txt). One finding is a shampoo that costs the same in a smaller bottle:

    [H1] Hydra Shampoo 1L -> [H1] HYDRA SHP 900ML
        smaller bottle; listed cost 9.00 -> 9.00
        from 1: 0.9000 -> 1.0000 per 100 ml (+11.1%)
        from 6: 0.8100 -> 0.9000 per 100 ml (+11.1%)

The report also calls the bleach uncertain, since its tub is half the size, so the update leaves its cost and price alone. [examples/decisions.csv](examples/decisions.csv) says that it's the same product, and this run pairs it:

    tmp/main examples/catalog.csv examples/price-list.csv --out tmp/update.csv --decisions examples/decisions.csv

For your own changeover:
1. Save your catalog and the price list as CSV, with [the columns below](#the-two-lists), and run the command on them.
2. Read the report, and look over [the update](#the-update) in a spreadsheet. A description can be misread, so check the pairs as well as the uncertain rows.
3. Fill in [your decisions](#your-decisions) in a copy of the update, and run again with that copy.
4. Apply the update to your catalog.

Margins are flagged below 20% of the selling price, and `--min-margin 25` makes that 25%. `--raise-prices` [puts the suggested prices in](#raising-prices).

The exit code is 2 for bad input, in which case nothing is written, and 3 if the update or the report can't be written. If the report goes to a pipe that closes early, the update is saved and the code is 141.

The rest of this page is for reference. It ends with [what's proved and what's only tested](#whats-proved-and-whats-only-tested), [the limits](#limits) and [a guide to the code](#the-code). [NOTES.md](NOTES.md) has the finer rules.

## The two lists
Both are UTF-8 CSV with a row of headings, in any order and any case. Other columns are ignored, and named in a warning if they have a heading. A heading gives a quantity only if it has a + or an @, as in `cost 6+` or `cost@6`, so `price 2026`, `cost 2` and `discount 6` are ignored. So are `discount` and `6+ discount`, whatever they hold.

| Column | Holds |
|-|-|
| `code`, `description` | The supplier's code, which may be blank, and description |
| `cost` | What you pay for one pack. The price list may call it `price` |
| `cost 6+` or `6+`, and so on | Optional. What each pack costs when you order that many packs, or a discount such as `10%`. An amount of 0 is the same as a blank |
| `discount 6+`, and so on | Optional, in place of `cost 6+`. A percentage such as `12.5%`, or a blank. A bare number or an amount of money is refused |
| `price` | In the catalog, what you sell the pack for. It may be blank |
| `range`, `shade`, `strength`, `size`, `pack` | Optional, for what a description leaves out or is misread on |

Three things may surprise you:
- A column headed `case qty` is read as `pack`, and so are `case size`, `pack size`, `pack count` and `pack qty`. If yours only says how many bottles ship together, rename it, or a change in it will scale your price and can show a false rise.
- `N/A` in a `shade` column is a shade, and in a `strength` column a strength. Leave the cell blank for none.
- A discount of `0%` isn't a blank. It means the full cost from that quantity, even if a smaller order gets a discount.

## The update
It has one row for each pair and each item without a partner.

| Status | `code`, `description`, each `cost` and `price` hold |
|-|-|
| `paired` | The new code, description and costs, at your present price for each bottle, unless `--raise-prices` raises it |
| `uncertain` | What your catalog has now, unchanged. They're blank if the item is only in the price list |
| `new` | The new item, with no price |
| `discontinued` | What your catalog has now |

The other columns give the notes, the margins, a suggested price for a thin margin, the unit costs at each discount, and both source rows with how each was read. In the unit costs, "from 6" counts bottles, not packs. Codes get reused, so apply the update by `old row` or `old code`. If a range "may have been renamed" and was, you can give it its new name in the catalog and run again. For any other row that's uncertain or wrong, give your decision.

## Your decisions
The update's last three columns are `decision`, `old read as` and `new read as`. Fill them in, save a copy under another name, and run again with `--decisions` and that name. **A run replaces the file that `--out` names without warning, even if it has decisions filled in.**

| `decision`, in any case | Effect |
|-|-|
| blank | None |
| `same` | The two are a sure pair, whatever doubts or partners they had |
| `different` | If the two would have shared a row, they're discontinued and new, unless `same` gives either another partner |
| `discontinued` | The old item is discontinued |
| `new` | The new item is new |

The file is CSV like the lists. It needs `decision`, `old description` and `new description`, and may have `old row`, `new row` and the two `read as` columns. Others are ignored. To pair a discontinued item with a new one, copy the new one's description into its row, and say `same`.

- An item is named by its description, as its list or the update writes it. The row number counts only where several items have that description, so check those decisions if you re-sort a list.
- Decisions come after the pairing, so confirming one shade doesn't confirm its range. An item that loses its partner, and isn't decided itself, is uncertain: "a decision took its partner".
- On a `same` row, a `read as` corrects a misread item, such as `Neck Strips 5 pack` for `Neck Strips 5 Rolls`. It's read in place of the description and any `range`, `shade`, `strength`, `size` and `pack`. The real description is still the one that's shown and written.
- Each row whose status a decision gave carries that decision, and the report counts them. So the new update can be your next decisions. The rows that `different` parts carry `discontinued` and `new`, so clear that cell before you give either item a partner.

The file is refused, with each bad row named, for any of these:
- An unknown decision, or a `read as` without `same`.
- A description that the decision needs is blank, names no item, or names several that the row number doesn't settle.
- An item is in two decisions, not counting `different`, or a pair is both `same` and `different`.
- `same` for two items that, after any `read as`, are different shades or strengths, are in different measures or have unclear contents, or whose cost falls to 0.

## Raising prices
With `--raise-prices`, an item whose margin is below the minimum gets its `suggested price` as its `price`, even if it was thin already. These keep their price, and are flagged as usual:
- A discontinued item.
- An uncertain item, with or without a partner. Decide `same`, and it's raised like any other pair.
- An item that you give away, at a price of 0.
- An item whose suggested price is over a billion.

An item with no price still gets none.

In the update, a raised item's `margin` is the one at its raised price, and its notes add `price raised from 8.00`. That's the price that it would have had without the option, after any scaling to a new pack count. The report counts `Prices raised`, and lists each under the thin margins, with its old margin and the one that it would have had:

    [H1] HYDRA SHAMPOO 1L
        25.0% -> 12.5%; price raised from 8.00 to 8.75

The option isn't remembered. When you give an update back as your decisions, give the option again if you want it.

## What's proved, and what's only tested
Once the lists have been read, it's proved that every item gets exactly one row, that items which were read as different shades or strengths never pair, that an uncertain pair changes no price, and that unit costs and margins are worked out exactly.

The proofs stop at those rows. Reading the files and writing the update and the report are only tested, and so is the judgment of whether a reworded item is the same product. So a misread item can still pair with another shade or strength, hide a rise, or get the wrong price, with no warning. The known cases are under [Limits](#limits).

### What's proved
These rules are proved for any two lists and any decisions that aren't refused, with or without `--raise-prices`.

Pairing:
- Every old and every new item is in exactly one row.
- No row has two items that were read as different shades or strengths, after any `read as`, whatever their codes. With the same shade number, a longer name isn't a different shade: `7.1 Ash` may pair with `7.1 Ash Intense`, and `5` with `5 Ash`. Any number that isn't a size, a count or a strength is read as a shade number, as the 3 of `No. 3` is.
- An item that reads the same in both lists, down to a clear size and pack count, is a pair, unless either list has it twice or you decide otherwise. That pair is sure, which the update calls `paired`, unless its `cost` falls to 0 from above 0.
- That still holds, whatever the codes, if other items read the same but only these two were read with just the same words, as with gloves in Large beside X-Large. Finding the words, and settling a tie by them when the size or pack has changed too, are only tested.
- If an old and a new item differ only in size or pack count, at least one of them gets a partner, unless a decision takes it away. That partner may be a third item, and the pair may be uncertain.

Decisions:
- Every `same`, `discontinued` and `new` is followed, and its row shows it. Two items that `different` separates are shown as decided `discontinued` and `new`, unless `same` gives either another partner. No other row shows a decision.
- An undecided item that loses its partner to a decision is alone and uncertain.
- If no decision names an item or its partner, its row is just what it would be with no decisions.
- A `read as` changes how its item is read, and not its code, description or costs. Unit costs and the scaled price go by the corrected size and pack count.

Costs and prices:
- A sure pair takes the new code, description and costs. Before any raise, it keeps the catalog's price for each bottle, even if the bottle's size changes. With a new pack count, the price is scaled and rounded up by less than a cent, or left blank if it would be over a billion.
- An uncertain or discontinued row keeps the catalog's costs and price.
- If an item's `cost` in the catalog is above 0, its row never has a cost of 0, at any quantity.
- Unit costs are compared for every sure pair, and for an uncertain pair with clear sizes and pack counts in one measure. They're compared for every order size, each at the last quantity discount that the order reaches. The pair is marked as a rise exactly when some order costs more for each unit, as an exact fraction. No other row is marked as a rise.

Margins:
- A row with a price is marked thin exactly when its margin, before any raise, is below the minimum at some quantity. Its suggested price reaches the minimum at every quantity. An uncertain row is judged on the catalog's costs, so its new cost can't mark it thin until you decide `same`.
- A price is raised exactly when you give `--raise-prices` and the row is a thin sure pair, with a price above 0 and a suggested price of at most a billion. It becomes the suggested price, and gives at least the minimum margin at every quantity.
- With `--raise-prices`, each row is just what it would be without it, except that a raised one has a higher price and records the one that it replaced. So the option lowers no price, and changes no cost or pairing. That the report shows and counts each raise is only tested.

Proved of a run: it saves at most one file, the one named by `--out`, and only after the system has said that this is none of the inputs. It changes files in no other way. The update and the report are written from the same rows, made from the two lists and the decisions as read, and your `--min-margin` and `--raise-prices`. Stet's library is trusted to replace the file whole, which is also tested under crashes and disk faults.

Checked on every run: each item's discounts are in order of quantity, none is 0 unless its `cost` is, and every amount, size and pack count is in range. No item is in two of the decisions that are followed.

### What's only tested
The tests use fixed cases, and drawn ones that are made up at random.

- **Finding each shade and strength** is tested on drawn pairs of numbered shades in five spellings, on lettered and named shades, and on strengths as percentages, volumes, words and letters. That includes the ones that look like a size, such as 7KG, 505G and Vol 20 Litre.
- **Reading the files, sizes, counts and costs** is tested on fixed cases, on drawn spellings of sizes and counts, and on columns that contradict them. Drawn headings and figures test that a discount is never taken for a cost.
- **Pairing a product whose wording or contents changed,** recognizing a renamed range, and deciding which pairs and ties are uncertain are tested on fixed cases, on drawn sizes, words and polishes under shuffled codes, and on the large changeover. No proof says that a sure pair is of one range or one kind of product.
- **Leaving a pair uncertain if its name gains or loses words** that no other product bears out, or its cost doubles or halves too, is tested on fixed cases and on drawn ranges, words, sizes, spellings and costs.
- **Reading the decisions,** finding the items that they name and naming each bad row are tested on fixed cases, and against the model below.
- **Getting the same update back** when it's given as the decisions is tested on drawn lists and decisions, on texts full of quotes, separators and formula signs, and on the large changeover.
- **Writing the update and the report** includes rounding for display, what hides a rise, reused codes, "already thin" and each raised price. On drawn lists and decisions, every cell and the whole report are compared with [a plain model](src/model.tests), which is told only how the items were paired before any decisions.

The large changeover is made up, with 21,000 items and their discounts, and the built program's update and report are checked against its known pairs. It's run again with `--raise-prices`, and with the lists re-sorted and every item decided. Each run takes under a second, and ten times as many items take about 10 s and 2 GB. Items that could all be each other are slower: 4,000 that read the same, or 2,000 look-alike ranges that are all renamed, take up to 10 s and 2 GB.

## Limits
Descriptions are read with an English vocabulary, in [src/vocabulary.stet](src/vocabulary.stet), and the update shows how each was read. The known bugs come first, and then the ways that a description can mislead, by what goes wrong. For any case in the tables, add the column to both lists, or settle the one pair with a decision.

### Known bugs
These can give a wrong cost or price, with no doubt shown:
1. **A word can be lost in a renamed range.** If Silk becomes Chroma, `Silk Tint Brush` is a sure pair with `Chroma Brush`. That's an exception to rule 8 in NOTES.md. Decide `different`.
2. **A new sister range can take the place of a rename.** If Silk becomes Chroma and Silk Men is new, the shades that Silk Men has pair with it. Give the range its new name in the catalog.
3. **A range can be "renamed" although both names are in both lists.** If most of Silk's shades go and Chroma gains the same ones, they pair. Decide `different`.
4. **Swapped codes can cross two packs.** `Foils 100 pcs` pairs with `450 pcs`, and `500 pcs` with `90 pcs`, if those have their codes. Decide `same` for the right pairs.
5. **Another number can hide a change of shade.** `Extensions 50cm Blonde` pairs with `Extensions 50cm Dark Blonde`, even with a `shade` column. Put `Extensions 50cm` in a `range` column, or decide `different`.
6. **A `strength` column in dots is ignored,** so ●● pairs with ●●●. Write a number instead.
7. **A cost of `1.300 €` is read as 1.30,** unless the file has semicolons. Write `1300`.

These lose a rise, or show the wrong one:

8. **A size with a space in its number is read as its last part,** as in `1 ½ oz` or `1 250 ml`. Take out the space.
9. **Some pack counts are read as shades,** as in `2,500 pcs`, `12 per case`, `12 bottles`, `12 pack of 250ml` or `PK12`. If the count changes, the item is discontinued and new. Write `2500 pcs` or `12 x 250ml`.
10. **A rename is missed if a name has a word such as Soft, Max, Gentle, Pearl or Oil,** so its items are discontinued and new. Give the name in a `range` column.

### Two shades may pair
| Case | What happens | Column that settles it |
|-|-|-|
| A shade such as `5L` or `7KG` with no other size | It's read as a size, so it may pair with another shade | `size`, with its unit, as in `60ml` |
| Such a shade within 15% of the item's size, as in `9CC 10ml`, or written another way, as in `7 KG`, `7.1CC`, `7 CL`, `505 G` or `505GM`. Or one such as `33G` or `505G`, unless a size in ounces is plainly different | It's also read as a size | `shade`. It keeps the shades apart, though an unclear size leaves a pair uncertain |
| Tones before a G, as in `7/43 G`, with no other size or one within 15% of 43 | They're read as grams, so it may pair with another shade of that level | `shade` |
| A shade that reads as a pack count, a size or a volume, as in `7PK`, `7CT`, `7 x 60ml`, `7,60ml` or `7.1 Vol` | It may pair with another shade | `shade` |
| A shampoo's or a conditioner's own number, as in `Color Shampoo 7/250ml`, `7/1,60ml` or `250ml (7)`, or any shade such as `7/CS` with no size after it | It's read as a pack count, so it may pair with another shade | `shade`. Or write it as `No. 7` |
| Letters that stand before a shade's number, as in `N 7` | They're read as part of the range, so it may pair with another shade | `shade`, written as `N7` |
| Black, brown or blonde on either side of a tone, as in `Black Cherry` and `Cherry Black` | They're read as one shade, like `Blonde Ash` and `Ash Blonde` | `shade`, with a number for each |
| An invented shade name with no shade number before it, on an item that doesn't count as a dye, as in `Flamingo 88ml`, `Hot Pink` with no size or `Hot Pink Spray 100ml` | The unknown word is read as part of the range, so it may pair with another shade | `shade` |
| Two or more shades that gain or lose the same word, as when Pink and Red become Hot Pink and Hot Red, unless both lists also have a plain shade such as Plum | It looks like a reworded or renamed range, so they pair, even if they're dyes | `shade` |

An item counts as a dye if it says that it's one, or if it has a color word and a size in ml, g or oz, but no shade number, no strength and no kind of product such as shampoo. Dyes, toners and polishes aren't paired on a similar name or a shared code alone.

### Two strengths may pair
| Case | What happens | Column that settles it |
|-|-|-|
| A strength above 18% before extra, free, more or off, as in `30% Extra Creamy` | It's taken for advertising, so it may pair with another strength | `strength` |
| A strength's number just before an x or a *, as in `Hold 3 x 300ml` | It's read as a pack count, so it may pair with another strength | `strength` |
| A strength in words that the vocabulary lacks, or in signs, as in `Perm Sensitive` or `Hold ★★★` | It's read as part of the range, so it may pair with another strength | `strength` |

### Two products may pair
| Case | What happens | Column that settles it |
|-|-|-|
| Two or more products whose sister products take their place, as when Hydra's shampoo and mask go and Hydra Kids' come | Each bears the other out, so they're sure pairs unless the unit cost doubles or halves | `shade`, with the added word |
| An added word that's passed over, as in `Clipper Case`, that's joined on, as in `Tail Combholder`, or that follows a shade's number, as in `Lumina 7.1 Demi` | The range's name gains no word, so the pair may be sure | `shade`, with a number for each |

An unknown shade that comes as two kinds other than polish, such as a gel and a powder, can also pass for a renamed range.

### One product may be discontinued and new
No rise is then shown for it. In these cases, a size or a count is read as a shade or a strength:

| Case | What happens | Column that settles it |
|-|-|-|
| A pack count as in `12/250ml` or `250ml (12)` on anything but a shampoo or a conditioner, one as in `12/cs 250ml` or `12/10g` on any item, or a length such as `100m` | It's read as a shade, like the 7 of `Lumina 7/60ml` and the 20 of `Oxy 20/1L`. So if it changes the item is discontinued and new, and no rise is shown | `pack`, with the number taken out of the description |
| A size beside a plainly different one, as in `1L + 250ml free` or `250g + 2oz free`, or `1L` with a `size` of `500ml` | The `1L` or `250g` is read as a shade, so the item is discontinued and new | `size`, with that size. Two sizes then leave the pair uncertain |
| Grams beside plainly different fluid ounces, as in `Dry Shampoo 120g 6.73 fl oz` | The `120g` is read as a shade, so if it changes, the item is discontinued and new | `size`, with the `120g` |
| A total beside the pack that makes it up, as in `1KG (2 x 500g)` | The `1KG` is read as a shade, so if it changes or is left out, the item is discontinued and new | None. Take the total out of the description |
| Lt for liters before a color word, as in `5 Lt Mint` | It's read as the shade 5 Light Mint, with no size. So if its size or spelling changes, the item is discontinued and new | `size`, with the `5 Lt` taken out of the description. Or write `5 Litre` |
| A size in Litre or Gallon after a name that ends in Hold, as in `Wet Hold 5 Litre` | It's read as one liter of Hold 5, so if its size or spelling changes, the item is discontinued and new | None. Write `5L` or `5 Litres` |

In these, part of a name, a repeated number or an offer is misread:

| Case | What happens | Column that settles it |
|-|-|-|
| One or two letters of the range's name after the shade, as in `Shades 09V EQ` or `Koleston 7/1 ME+` | They're read as part of the shade, so against `Shades EQ 09V` or `Koleston ME+ 7/1` the item is discontinued and new, and no rise is shown | `shade` |
| A color word in the name of something that isn't a dye, as in `Silver Shine Cream 88ml` | It counts as a dye, so if its name is reworded it may be discontinued and new | `range` |
| A whole shade number that's given twice, as in `Lumina 7 (7)` | It's read as a level and a tone, so against `Lumina 7` the item is discontinued and new | `shade` |
| An offer of 18% or less, as in `10% free` | It's read as a strength, so the item is discontinued and new | `strength`, with that `10%` for the item in both lists. Or take the offer out of the description |

Polishes with no shade number count towards a renamed or reworded range only where they're read as two or more different shades. So a real rename may be missed if the range has just one such shade, in however many kinds, or only shades that the vocabulary lacks, such as Flamingo. Decide `same` for its items, or if there are two or more shades, give those in a `shade` column.

## The code
A run goes through the modules in src/ in this order:
1. `main` does all the input and output, and `sheet` and `decision_sheet` read the CSV files.
2. `description` reads each product. `packaging` finds its size and count, `lookalikes` says which numbers only look like sizes, and `strength` finds its strength.
3. `matching` runs the pairing. `links` proposes pairs from `ranges` and `renames`, and `pairing` takes them in order of `rank`.
4. `update` applies the `decisions`, and has `pricing` fill in each `row`. The claims on `update.build`, with `row_rules`, state most of what's proved.
5. `update_sheet` and `report` write the results.

A module's tests are beside it, and src/end_to_end/ has the tests of whole runs. To check a change, run `stet prove --thorough` and then `stet test --thorough --scripts`.
