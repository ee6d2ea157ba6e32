# Reviews
Each review describes the program as it was then. Since fixed: bugs 2 and 3 of the first review, and bugs 1, 3 and 8 of the second. In the first review's first question, `505G 3oz` and `506G 3oz` no longer pair. The other bugs are open.

## 2027-01-09, at 0d629d7
I found six bugs, all in how an item's description or columns are read. I found none in `--raise-prices`, the decisions, the arithmetic or the saving.

### What I tried
- About 150 hand-written pairs, with odd shades, strengths, sizes and pack counts, in descriptions and in columns.
- 1,500 drawn pairs of lists, with drawn decisions, amounts from 0 to a billion, and minimum margins from 0 to 99.99%. Each raise matched separate exact arithmetic and was shown and counted, each item came once, and each update came back the same when given as the decisions.
- Files cut short, swapped or given twice, other separators, stray quotes, an update as the catalog, a report to a full device, and an `--out` that reaches an input by a link or standard input. No input was changed.
- 20,000 shades of one renamed range took 1 s, and 20,000 ranges that all gain a word took 13 s.

### Bugs, worst first
`OLD` → `NEW` stands for these two files, with any other cost or column that's named, run as `tmp/main catalog.csv list.csv --out update.csv`:

    code,description,cost,price        code,description,cost
    A,"OLD",4.00,8.00                  A,"NEW",4.40

1. **Different named shades are a sure pair if the description has some other number.**
   - Input: `Silk Extensions 50cm Blonde` → `Silk Extensions 50cm Dark Blonde`. Also `Luxe 3-in-1 Polish Pink 15ml` → `Luxe 3-in-1 Polish Dark Pink 15ml`.
   - Right: discontinued and new, as they are without the `50cm`. SPEC.md says that different shades never pair. README.md allows a longer name with the same shade number, but a length isn't one.
   - Got: `paired`, and Blonde takes Dark Blonde's description and cost. A `shade` column with `Blonde` and `Dark Blonde` doesn't part them.
2. **Different strengths are a sure pair if Litre or Gallon follows the number.**
   - Input: `Oxy Developer Volume 20 Litre` → `Oxy Developer Volume 30 Litre`. Also `Volume 30 Gallon` → `Volume 40 Gallon`, `V20 Litre` → `V30 Litre`, `Fix Spray Hold 3 Litre` → `Fix Spray Hold 4 Litre`, and `Curl Perm No. 2 Litre` → `Curl Perm No. 3 Litre`.
   - Right: discontinued and new, as `Vol 20 Litre` and `Vol 30 Litre` are. SPEC.md says that different strengths never pair, and README.md doesn't list this exception.
   - Got: `paired`, as 20,000 ml and 30,000 ml with no strength. The 20 volume takes the 30 volume's description and cost, and the report has only its totals.
3. **A size in ounces is ignored beside a metric one that contradicts it, so a smaller bottle's rise is lost.**
   - Input: `SoColor 505G 3oz` → `SoColor 505G 2oz`, both costing 4.00, with `shade` 505G and `size` 3oz and 2oz. Also `Hydra Shampoo 300ml` in both lists at 4.00, with `size` 10 oz and 8 oz.
   - Right: a hidden rise of 50% for the first, as the shade `505N` gives, or at least uncertain. NOTES.md says that a `size` column that contradicts the description makes the contents unclear, and rule 4 that no rise is lost to a change of bottle.
   - Got: `paired`, at 505 g (or 300 ml) on both sides and a change of 0%, and the report has only its totals. The first is the same without its columns.
4. **A size with a space in its number is read as only its last part, so a rise can show as a fall.**
   - Input: `Hydra Wax 1 ½ oz` → `Hydra Wax 1 ¾ oz` costing 5.00.
   - Right: a rise of 7.1%, from 2.6667 to 2.8571 per oz, as `1½` and `1¾` give, or else uncertain. Rule 4 again.
   - Got: `paired`, as 0.5 oz and 0.75 oz of the shade 1, with a fall of 16.7%, and the report has only its totals. Likewise, `Hydra Shampoo 1 250 ml` → `Hydra Shampoo 1 200 ml` at 4.00 shows +25.0% for +4.2%, and `1 000 ml` → `1000 ml` is discontinued and new.
5. **Some plain pack counts are read as shades, so a changed pack's rise is lost.**
   - Input: `Neck Strips 2,500 pcs` → `Neck Strips 2,000 pcs`. Also, on `Hydra Shampoo`, a change from 12 to 10 in `250ml 12 per case`, `250ml 12 bottles`, `12 pack of 250ml` or `PK12 250ml`.
   - Right: a pair with a hidden rise, by SPEC.md and rule 4. For the first it's 37.5%, as `2500 pcs` gives. README.md lists none of these spellings as an exception.
   - Got: discontinued and new, with "code reused" and no rise. The old strips are one piece of the shade `2.500 pcs`.
6. **A `strength` column written in dots is ignored.**
   - Input: `Fix Spray 300ml` in both lists, with `strength` ●● and ●●●. Also with • or ⭐.
   - Right: discontinued and new, as with ★★ and ★★★. README.md says that this column settles a strength in signs, and NOTES.md that everything in it is a strength.
   - Got: `paired`, with no strength read, at the other strength's cost.

### For the owner to decide
README.md or NOTES.md allows each of these. I tried them, and each could hurt.

1. **Should the listed exceptions to "different shades or strengths are never paired" be sure pairs?** These all are: `SoColor 505G 3oz` and `506G 3oz`, `7.1 Ash` and `7.1 Ash Intense`, `5L` and `6L`, `7PK` and `8PK`, `Hold ★★` and `Hold ★★★`, `30% Extra Creamy` and `40% Extra Creamy`, and Pink and Red with Hot Pink and Hot Red. `Tan Lotion 30X Bronzer 250ml` → `Tan Lotion 20X Bronzer 250ml` also cuts the price from 8.00 to 5.34, as a smaller pack.
2. **Should a rename be sure whatever it costs?** Three shades of `Lumina Permanent` at 4.00 pair with the same three numbers of `Brow Pencil` at 40.00, with no code or word in common. `--raise-prices` then takes them from 9.00 to 50.00.
3. **Should an added word be passed over?** `Lye Relaxer` and `No-Lye Relaxer` are a sure pair, as are `Clipper` and `Clipper Case`, and Hydra's shampoo and mask with Hydra Kids'. So is `Hydra Shampoo 250ml` at 4.00 with `Hydra Shampoo 250ml Case` at 48.00.
4. **Should the report show a price that's scaled to a new pack?** `Hydra Shampoo 250ml` → `Hydra Shampoo 12 x 250ml`, both costing 36.00, is rightly uncertain. Say `same` with no `read as`, and the price goes from 54.00 to 648.00, with no note in the update and no line in the report.
5. **Should a bare number under `6+` always be a cost?** On an item that costs 4.00, a 10% discount exported as `0.1` becomes a cost of 0.10, with no finding. Exported as `10`, it makes `--raise-prices` take the price from 8.00 to 12.50, which the report does show.
6. **Should a decision still be followed after a re-sort?** Where two sizes share a description and differ in a `size` column, swapping their rows makes `same` pair the 250 ml with the 1 L. There's no warning, though the codes in the decisions no longer match.
7. **Should the update have the `shade`, `strength`, `size` and `pack` columns?** When `pack` goes from 12 to 10, the update has the cost and price for 10, but gives the count only inside `new reading`. A catalog that loads it would still say 12.
8. **Should `12/250ml` be a pack count on more than shampoos and conditioners?** `Hydra Mask 12/250ml` → `Hydra Mask 10/250ml` is discontinued and new, and its rise isn't shown.

## 2027-01-09, second review, at bb7fcdc
The code is as it was at 0d629d7, so the bugs above are still open. That review looked mostly at single pairs, so I looked at items that compete for a partner, at renames, and at headings. I found nine more bugs.

### What I tried
- About 50 hand-written pairs of lists: swapped codes, ranges that split, merge, go on or have a sister range, part of a range in stock, repeated rows, and headings that resemble known ones.
- 2,000 drawn pairs of lists, each run again with its rows shuffled. The sure pairs never changed.
- 300,000 drawn descriptions, some with columns, full of units, signs, huge numbers and odd Unicode. None panicked, and none was discontinued or new against itself.
- An `--out` that's a folder, a pipe or a link, lists from pipes, blank lines and line breaks in cells, and odd values for the options. No bug found.
- 200 renamed ranges of 100 shades took 1 s and 500 MB. 500 items against 40,000 took under 1 s, and 10,000 reworded polishes took 3 s.

### Bugs, worst first
The catalog's rows are on the left and the price list's on the right. Unless others are shown, their headings are `code,description,cost,price` and `code,description,cost`. Each was run as `tmp/main catalog.csv list.csv --out update.csv`.

1. **Different shades of polish are sure pairs if each comes in two kinds and the codes are reused.**

       A,Luxe Polish Flamingo 15ml,3.00,6.00          A,Luxe Polish Midnight 15ml,3.30
       B,Luxe Gel Polish Flamingo 15ml,6.00,12.00     B,Luxe Gel Polish Midnight 15ml,6.60

   - Right: discontinued and new, as row A is by itself. SPEC.md says that different shades never pair, even with the same code. README.md's exception for invented names doesn't cover a polish.
   - Got: both `paired`, and Flamingo takes Midnight's descriptions and costs. The report calls it a renamed range, even if other Luxe shades go on. With new codes, the two shades still share uncertain rows. `Sun` → `Sunset` and `Flamingo` → `Flamingo Glow` are sure even with new codes.
2. **Swapped codes pair two packs crosswise, so a changed pack's rise is lost.**

       A,Pro Foils 100 pcs,5.00,8.00                  B,Pro Foils 90 pcs,5.00
       B,Pro Foils 500 pcs,20.00,30.00                A,Pro Foils 450 pcs,20.00

   - Right: 100 with 90 and 500 with 450, each a hidden rise of 11.1%, as unswapped codes give. Or else uncertain, as two bottle sizes with swapped codes are. SPEC.md says that codes are reshuffled, and rule 4 that no rise is lost to a change of pack.
   - Got: both `paired`, 100 with 450 as a fall of 11.1%, and 500 with 90 as a rise of 38.9%. The prices become 36.00 and 5.40, for 27.00 and 7.20. `6 x 250ml` and `12 x 250ml` → `5 x 250ml` and `10 x 250ml` cross in the same way.
3. **Swapped codes pair two items crosswise although both descriptions are unchanged, letter for letter.**

       A,Oxy Cream Developer 20 vol 1L,6.00,10.00     B,Oxy Cream Developer 20 vol 1L,6.00
       B,Oxy Developer 20 vol 1L,3.00,5.00            A,Oxy Developer 20 vol 1L,3.00

   - Right: each with itself and no rise, or else uncertain, as they are with new codes. Nothing but the codes changed.
   - Got: both `paired`, each with the other, so they swap selling prices, and the report shows a rise of 100%. `Nitrile Gloves Large 100pk` and `Nitrile Gloves X-Large 100pk` cross too. So do `Pro Clipper` (60.00, sold at 90.00) and `Pro Clipper Case` (6.00, sold at 10.00), which leaves the case selling at 90.00.
4. **A new sister range takes the place of the real rename, so a rise shows as a fall.**

       S5,Silk 5.1 60ml,4.00,6.50                     S5,Chroma 5.1 50ml,4.00
       and likewise S6 to S9, for 6.1 to 9.1          and likewise S6 to S9
                                                      M5,Silk Men 5.1 60ml,3.00
                                                      M6,Silk Men 6.1 60ml,3.00

   - Right: all five with Chroma, each a hidden rise of 20%, as without the last two rows, or else uncertain. Chroma has all of Silk's shades and codes, and NOTES.md says that a pair is uncertain if another item fits as well.
   - Got: 5.1 and 6.1 are `paired` with Silk Men, as a fall of 25%, and Chroma's are new. The report says that Silk was renamed to both ranges. If Silk Men has all of Silk's shades, no rise is shown at all.
5. **One range is "renamed" to another although both are in both lists.**

       S6,Silk 6.1 60ml,4.00,6.50                     S9,Silk 9.1 60ml,4.00
       and likewise S7 to S9, for 7.1 to 9.1          C5,Chroma 5.1 60ml,7.00
       C5,Chroma 5.1 60ml,7.00,11.00                  and likewise C6 to C8, for 6.1 to 8.1

   - Right: Silk 6.1 to 8.1 are discontinued and Chroma's are new, or at most uncertain. SPEC.md speaks of a whole range being renamed. Here Silk goes on, and the catalog already stocks Chroma as another range. The counts in NOTES.md are met, but this is just a wholesaler who stocks part of a range.
   - Got: three `paired` rows and `"silk" -> "chroma"`, with no code or word in common. Those Chroma shades cost 7.00 and sell at Silk's 6.50.
6. **A cost of 1.300 € becomes 1.30 in a file that has decimal commas but no semicolons.**

       A,Wash Basin,1250,1900                         A,Wash Basin,1.300 €
       B,Comb,4.50,8                                  B,Comb,"4,50 €"

   - Right: refused, as it is with semicolons. NOTES.md says that an amount that could mean two things is refused, and the next row shows that this file's decimal mark is a comma.
   - Got: `paired` at a cost of 1.30, and the report has only its totals, so a rise of 4% is lost. A file with tabs does the same.
7. **A rename is missed if the range's name has a word such as Soft, Max, Gentle, Pearl or Oil, so its rises are lost.**

       S6,Soft Touch 6.1 60ml,4.00,6.50               S6,Chroma 6.1 50ml,4.00
       and likewise S7 and S8, for 7.1 and 8.1        and likewise S7 and S8

   - Right: a rename with three hidden rises of 20%, as `Silk Touch` gives, or else uncertain. SPEC.md asks for both, and README.md doesn't list this exception.
   - Got: discontinued and new, with no rise, and a plain `same` is refused as "different shades or strengths". A `range` column does settle it. `Color Max` and `Gentle Gloss` are missed too, as are five care products of `Pearl Care` or `Argan Oil` → `Aqua` that keep their codes.
8. **A column for another year's cost is read as a quantity discount.**

       code,description,cost,price                    code,description,price,price 2026
       A,Hydra Shampoo 250ml,4.00,5.00                A,Hydra Shampoo 250ml,4.00,4.80

   - Right: no rise, and the column is ignored with a warning, as README.md says of other columns. The heading has no + and names no quantity.
   - Got: no warning, a `cost 2026+` in the update, a hidden rise by a "worse discount" and a thin margin. `--raise-prices` takes the price from 5.00 to 6.00. `Price 2` does the same, and a `cost 2026` of 3.50 in the catalog also gives a false hidden rise.
9. **In a renamed range, a name can lose a word with nothing to bear it out, and still change a cost.**

       S6,Silk 6.1 60ml,4.00,6.50                     C6,Chroma 6.1 60ml,4.00
       and likewise S7 and S8, for 7.1 and 8.1        and likewise C7 and C8
       Y,Silk Tint Brush,1.00,2.00                    Q,Chroma Brush,14.00

   - Right: the brushes aren't a sure pair, by rule 8. `Silk Tint Brush` → `Silk Brush` is discontinued and new.
   - Got: `paired`, so the tint brush becomes a brush that costs 14.00 and sells at 2.00. `Silk Colour Shampoo 1L` → `Chroma Shampoo 1L` is sure too.

### For the owner to decide
Each of these looks deliberate or is allowed. I tried them, and each could hurt.

1. **Should `case qty` be the pack count?** README.md doesn't list that heading, but it's read as `pack`, with no warning. If it's only how many bottles ship together, a change from 12 to 10 cuts a bottle's price from 8.00 to 6.67 and shows a false rise of 20%.
2. **Should a run replace an update that has decisions filled in?** Fill them in without saving a copy, and run the first command again without `--decisions`. They're gone, with no warning.
3. **Should an abbreviation be sure whatever it costs?** `Wahl Clip` at 1.00 and `Wahl Clipper` at 60.00 are a sure pair with different codes, and `--raise-prices` takes the price from 2.00 to 75.00. `Pro Cap` and `Pro Cape` are sure too.
4. **Should an unchanged size outrank the code and the cost together?** When 250 ml becomes 200 ml and 300 ml becomes 250 ml, each keeping its code and cost, 250 is surely paired with 250 and 300 with 200. Likewise, `12 x 250ml` pairs with a new single 250 ml bottle, and not with the `10 x 225ml` that has its code.
5. **Should `N/A` in a `shade` or `strength` column mean none, as it does in `size`?** With `N/A` in the price list only, `Hydra Shampoo 250ml` → `Hydra Shampoo 225ml` is discontinued and new, and its rise isn't shown.
6. **Should `0%` be a blank, as an amount of 0 is?** With `10%` under `6+` and `0%` under `12+`, 12 packs go back to the full cost, and that's reported as a hidden rise.
