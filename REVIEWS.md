# Reviews

## 2027-01-09, at 0d629d7
I found six bugs, all in how an item's description or columns are read. I found none in `--raise-prices`, the decisions, the arithmetic or the saving.

### What I tried
- About 150 hand-written pairs, with odd shades, strengths, sizes and pack counts, in descriptions and in columns.
- 1,500 drawn pairs of lists, with drawn decisions, amounts from 0 to a billion, and minimum margins from 0 to 99.99%. Each raise matched separate exact arithmetic and was shown and counted, each item came once, and each update came back the same when given as the decisions.
- Files cut short, swapped or given twice, other separators, stray quotes, an update as the catalog, a report to a full device, and an `--out` that reaches an input by a link or standard input. No input was changed.
- 20,000 shades of one renamed range took 1 s, and 20,000 ranges that all gain a word took 13 s.

### Bugs, worst first
`OLD` → `NEW` stands for these two files, with any other cost or column that's named, run as `tmp/main catalog.csv list.csv --out update.csv`:

    code,description,cost,price        code,description,cost
    A,"OLD",4.00,8.00                  A,"NEW",4.40

1. **Different named shades are a sure pair if the description has some other number.**
   - Input: `Silk Extensions 50cm Blonde` → `Silk Extensions 50cm Dark Blonde`. Also `Luxe 3-in-1 Polish Pink 15ml` → `Luxe 3-in-1 Polish Dark Pink 15ml`.
   - Right: discontinued and new, as they are without the `50cm`. SPEC.md says that different shades never pair. README.md allows a longer name with the same shade number, but a length isn't one.
   - Got: `paired`, and Blonde takes Dark Blonde's description and cost. A `shade` column with `Blonde` and `Dark Blonde` doesn't part them.
2. **Different strengths are a sure pair if Litre or Gallon follows the number.**
   - Input: `Oxy Developer Volume 20 Litre` → `Oxy Developer Volume 30 Litre`. Also `Volume 30 Gallon` → `Volume 40 Gallon`, `V20 Litre` → `V30 Litre`, `Fix Spray Hold 3 Litre` → `Fix Spray Hold 4 Litre`, and `Curl Perm No. 2 Litre` → `Curl Perm No. 3 Litre`.
   - Right: discontinued and new, as `Vol 20 Litre` and `Vol 30 Litre` are. SPEC.md says that different strengths never pair, and README.md doesn't list this exception.
   - Got: `paired`, as 20,000 ml and 30,000 ml with no strength. The 20 volume takes the 30 volume's description and cost, and the report has only its totals.
3. **A size in ounces is ignored beside a metric one that contradicts it, so a smaller bottle's rise is lost.**
   - Input: `SoColor 505G 3oz` → `SoColor 505G 2oz`, both costing 4.00, with `shade` 505G and `size` 3oz and 2oz. Also `Hydra Shampoo 300ml` in both lists at 4.00, with `size` 10 oz and 8 oz.
   - Right: a hidden rise of 50% for the first, as the shade `505N` gives, or at least uncertain. NOTES.md says that a `size` column that contradicts the description makes the contents unclear, and rule 4 that no rise is lost to a change of bottle.
   - Got: `paired`, at 505 g (or 300 ml) on both sides and a change of 0%, and the report has only its totals. The first is the same without its columns.
4. **A size with a space in its number is read as only its last part, so a rise can show as a fall.**
   - Input: `Hydra Wax 1 ½ oz` → `Hydra Wax 1 ¾ oz` costing 5.00.
   - Right: a rise of 7.1%, from 2.6667 to 2.8571 per oz, as `1½` and `1¾` give, or else uncertain. Rule 4 again.
   - Got: `paired`, as 0.5 oz and 0.75 oz of the shade 1, with a fall of 16.7%, and the report has only its totals. Likewise, `Hydra Shampoo 1 250 ml` → `Hydra Shampoo 1 200 ml` at 4.00 shows +25.0% for +4.2%, and `1 000 ml` → `1000 ml` is discontinued and new.
5. **Some plain pack counts are read as shades, so a changed pack's rise is lost.**
   - Input: `Neck Strips 2,500 pcs` → `Neck Strips 2,000 pcs`. Also, on `Hydra Shampoo`, a change from 12 to 10 in `250ml 12 per case`, `250ml 12 bottles`, `12 pack of 250ml` or `PK12 250ml`.
   - Right: a pair with a hidden rise, by SPEC.md and rule 4. For the first it's 37.5%, as `2500 pcs` gives. README.md lists none of these spellings as an exception.
   - Got: discontinued and new, with "code reused" and no rise. The old strips are one piece of the shade `2.500 pcs`.
6. **A `strength` column written in dots is ignored.**
   - Input: `Fix Spray 300ml` in both lists, with `strength` ●● and ●●●. Also with • or ⭐.
   - Right: discontinued and new, as with ★★ and ★★★. README.md says that this column settles a strength in signs, and NOTES.md that everything in it is a strength.
   - Got: `paired`, with no strength read, at the other strength's cost.

### For the owner to decide
README.md or NOTES.md allows each of these. I tried them, and each could hurt.

1. **Should the listed exceptions to "different shades or strengths are never paired" be sure pairs?** These all are: `SoColor 505G 3oz` and `506G 3oz`, `7.1 Ash` and `7.1 Ash Intense`, `5L` and `6L`, `7PK` and `8PK`, `Hold ★★` and `Hold ★★★`, `30% Extra Creamy` and `40% Extra Creamy`, and Pink and Red with Hot Pink and Hot Red. `Tan Lotion 30X Bronzer 250ml` → `Tan Lotion 20X Bronzer 250ml` also cuts the price from 8.00 to 5.34, as a smaller pack.
2. **Should a rename be sure whatever it costs?** Three shades of `Lumina Permanent` at 4.00 pair with the same three numbers of `Brow Pencil` at 40.00, with no code or word in common. `--raise-prices` then takes them from 9.00 to 50.00.
3. **Should an added word be passed over?** `Lye Relaxer` and `No-Lye Relaxer` are a sure pair, as are `Clipper` and `Clipper Case`, and Hydra's shampoo and mask with Hydra Kids'. So is `Hydra Shampoo 250ml` at 4.00 with `Hydra Shampoo 250ml Case` at 48.00.
4. **Should the report show a price that's scaled to a new pack?** `Hydra Shampoo 250ml` → `Hydra Shampoo 12 x 250ml`, both costing 36.00, is rightly uncertain. Say `same` with no `read as`, and the price goes from 54.00 to 648.00, with no note in the update and no line in the report.
5. **Should a bare number under `6+` always be a cost?** On an item that costs 4.00, a 10% discount exported as `0.1` becomes a cost of 0.10, with no finding. Exported as `10`, it makes `--raise-prices` take the price from 8.00 to 12.50, which the report does show.
6. **Should a decision still be followed after a re-sort?** Where two sizes share a description and differ in a `size` column, swapping their rows makes `same` pair the 250 ml with the 1 L. There's no warning, though the codes in the decisions no longer match.
7. **Should the update have the `shade`, `strength`, `size` and `pack` columns?** When `pack` goes from 12 to 10, the update has the cost and price for 10, but gives the count only inside `new reading`. A catalog that loads it would still say 12.
8. **Should `12/250ml` be a pack count on more than shampoos and conditioners?** `Hydra Mask 12/250ml` → `Hydra Mask 10/250ml` is discontinued and new, and its rise isn't shown.
