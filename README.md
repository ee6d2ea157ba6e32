# changeover

Pairs a salon supplier's new price list with your catalog, by range, shade, strength, bottle size and pack count. It shows the price rises that are hidden by smaller bottles, changed packs, worse discounts and reused codes, and writes a catalog update.

    stet build
    tmp/main examples/catalog.csv examples/price-list.csv --out tmp/update.csv

That prints [this report](examples/report.txt), with findings such as:

    [H1] Hydra Shampoo 1L -> [H1] HYDRA SHP 900ML
        smaller bottle; listed cost 9.00 -> 9.00
        from 1: 0.9000 -> 1.0000 per 100 ml (+11.1%)
        from 6: 0.8100 -> 0.9000 per 100 ml (+11.1%)

`--min-margin 25` flags margins below 25% of the selling price, in place of 20%. The exit code is 2 for bad input, in which case nothing is written, and 3 if the update or the report can't be written.

## The two lists
Both are UTF-8 CSV with a row of headings, in any order and any case. Other columns are ignored, and named in a warning.

| Column | Holds |
|-|-|
| `code`, `description` | The supplier's code, which may be blank, and description |
| `cost` | What you pay for one pack. The price list may call it `price` |
| `cost 6+` or `6+`, and so on | Optional. What each pack costs when you order that many packs, or a discount such as `10%` |
| `discount 6+`, and so on | Optional, in place of `cost 6+`. A percentage such as `12.5%`, or a blank. A bare number or an amount of money is refused |
| `price` | In the catalog, what you sell the pack for. It may be blank |
| `range`, `shade`, `strength`, `size`, `pack` | Optional, for what a description leaves out or is misread on |

## The update
It has one row for each pair and each item without a partner.

| Status | `code`, `description`, each `cost` and `price` hold |
|-|-|
| `paired` | The new code, description and costs, at your present price for each bottle |
| `uncertain` | What your catalog has now, unchanged. They're blank if the item is only in the price list |
| `new` | The new item, with no price |
| `discontinued` | What your catalog has now |

The other columns give the notes, the margins, a suggested price for a thin margin, the unit costs at each discount, and both source rows with how each was read. In the unit costs, "from 6" counts bottles, not packs. Codes get reused, so apply the update by `old row` or `old code`. Settle an uncertain row by hand. If a range "may have been renamed" and was, give it its new name in the catalog and run again.

## What's proved, and what's only tested
Proved of the update's rows, for any two lists of items:
- Every old and every new item is in exactly one row.
- No row has two items that were read as different shades or strengths, whatever their codes.
- An uncertain or discontinued row keeps the catalog's costs and price. A sure pair takes the new costs.
- A row is marked thin exactly when its margin is below the minimum at some quantity, and the suggested price reaches the minimum at every quantity.

Proved of the arithmetic: one unit cost counts as above another exactly when it is as a fraction, and comparing two offers leaves out no order size.

Only tested: reading the files and the descriptions, which includes finding each shade and strength and never taking a discount for a cost, choosing pairs and deciding which are uncertain, recognizing renamed ranges, marking a row as a rise and saying what hides it, carrying over the selling price, writing the rows and the report, and that the update is saved whole and never over an input. One test checks a made-up changeover of 21,000 items against its known pairs. That size takes about half a second, and ten times as many take 7 s and 2 GB.

## Where a description can mislead
Descriptions are read with an English vocabulary, in [src/vocabulary.stet](src/vocabulary.stet). The update shows how each was read. In these cases, add the column to both lists.

| Case | What happens | Column that settles it |
|-|-|-|
| A strength above 18% before extra, free, more or off, as in `30% Extra Strong` | It's taken for advertising, so it may pair with another strength | `strength` |
| An offer of 18% or less, as in `10% free` | It's read as a strength, so the item is discontinued and new | `strength`, with that `10%` for the item in both lists. Or take the offer out of the description |
| A shade such as `5L` or `7KG` with no other size | It's read as a size, so it may pair with another shade | `size`, with its unit, as in `60ml` |
| Such a shade within 15% of the item's size, as in `9CC 10ml`, or written another way, as in `7 KG` or `7.1CC` | The same | `shade`. It keeps the shades apart, though an unclear size leaves a pair uncertain |
| A size beside a plainly different one, as in `1L + 250ml free`, or `1L` with a `size` of `500ml` | The `1L` is read as a shade, so the item is discontinued and new | `size`, with `1L`. Two sizes then leave the pair uncertain |
| An invented shade name with no shade number before it, on an item that doesn't count as a dye, as in `Flamingo 88ml`, `Hot Pink` with no size or `Hot Pink Spray 100ml` | The unknown word is read as part of the range, so it may pair with another shade | `shade` |
| Two or more shades that gain or lose the same word, as when Pink and Red become Hot Pink and Hot Red | It looks like a reworded or renamed range, so they pair, even if they're dyes | `shade` |
| A color word in the name of something that isn't a dye, as in `Silver Shine Cream 88ml` | It counts as a dye, so if its name is reworded it may be discontinued and new | `range` |

An item counts as a dye if it says that it's one, or if it has a color word and a size in ml, g or oz, but no shade number, no strength and no kind of product such as shampoo. Dyes, toners and polishes aren't paired on a similar name or a shared code alone.
