# Notes

## Open questions
None.

## Rules that must always hold
1. Two items that are read as different shades or strengths never share a row, sure or uncertain, whatever their codes or my decisions.
2. Every item of my catalog and every item of the new list is in the update exactly once, whatever I decide.
3. An uncertain row, with or without a partner, changes none of my costs or prices, even with `--raise-prices`.
4. No rise in unit cost is lost to rounding, or to a change of bottle, pack or discount.
5. A margin below my minimum is always flagged, and the suggested price, or a raised one, really gives that minimum at every quantity.
6. My input files, the decisions among them, are never changed, and I never get half an update.
7. No figure under a heading that says "discount" is ever taken for a cost.
8. A name that gains or loses a word, with no other product to bear it out, never changes my costs or prices, unless I decide that the two are the same. The pair keeps its partner, and is uncertain. README.md's limits give the exceptions, one of which is a bug in renamed ranges.
   - The other product may be in any range, but has to gain just the same words, or lose them. Even then the pair is uncertain if the unit cost before discounts doubles or halves.
   - That product has to be in a pair, and to differ in more than its size, pack or spelling, or than the kind of a polish with no shade number. It doesn't count if its own range is in doubt, if another name fits it as well, or if it spells the added words another way.
   - Abbreviations, word order and words such as Professional aren't a gain or a loss, but Hydra Hydrating gains a word on Hydra.
9. A 0 in the price list never becomes my cost for an item that I pay for. A pair that would be sure but for that keeps its partner, and is uncertain.
10. A decision changes only the rows of the items that it names, and of their former partners.
11. An update given back unedited as the decisions, with the same lists and minimum margin, and with `--raise-prices` just if it was made with it, gives the same update.
12. `--raise-prices` never lowers a price, and never changes a cost or a pairing.
13. Every raised price is shown and counted in the report.
14. Among items that fit equally well, a code never beats the same words.
    - The words may be in any order or case. X, Cream and Case all count, as do an offer such as 30% Free and the Strength of Hydra Strength Shampoo.
    - Sizes, counts and the spelling of a shade or strength don't count, so nor do the No. of "No. 7" and the Case of "case of 6". A word that's repeated counts once, and the vocabulary's spellings, such as Creme and Cream, are one word.
15. One named polish shade, in however many kinds, never makes a rename or a rewording, and doesn't count against one. Its items still pair if other products show the change. A polish remover isn't a polish for this.
16. A column whose heading has no + or @ never becomes a quantity discount.

## Other rules
Reading
- A file with any bad row, such as a cost of POA or a section heading, is refused whole, and each bad row is named. Blank rows are skipped.
- An amount that could mean two things, such as 1,500, is refused. So is 1.500 in a file with semicolons.
- Currency signs are ignored. Both lists are taken to be in one currency.
- An amount has at most six decimal places and is at most a billion. A size or a pack count is at most a million.
- 7.1, 7/1, 7-1 and 7,1 are one shade. 7.10, 7.01 and 71 are others. Red Violet isn't Violet Red, with no number or a whole one, and Red Red isn't Red.
- E-0 is the shade E0. 7 / 7 isn't 7, but with its spaces it doesn't pair with 7/7 either.
- One or two letters after a shade's number are part of it, so 7N-B is 7NB. But anywhere after the size, UK, US and EU are plain words, as USA is, unless they're joined to the shade. UL, HL, SL or SB before tones or a number is a shade too, as in UL-A or HL-12.
- 7/1,60ml has the shade 7/1 and an unclear size, except on a shampoo or a conditioner. 7.1 Volume is a shade, unless the product is a developer.
- In 7.1/2oz or a developer's 20/1L, the first part is the shade and the size is unclear. 1/2 gal is only an unclear size, but 3/4 gal also has the shade 3.
- A size may be in words, as in Half Gallon, or have a fraction, as in (.5oz) or ¾L.
- A pack count may be in words, as in Six Pack, Triple Pack or Dozen. Duo, Twin or Trio straight after the size makes the count unclear.
- On any item, a whole number before /case, /box or /bx is a pack count. So is one before /cs, unless a size comes anywhere after it in the description. The 7 of "7/Box of 12" or "7 x 12/cs" is a shade.
- On a shampoo or a conditioner, a whole number from 2 up is a pack count before a slash and a size, or alone in round or square brackets straight after the size. 2/3 and 3/4 are fractions, 7/3 G and 12/10g are shades, and "Hold 3/250ml" and "Vol 20/1L" have strengths.
- Neither sort of count comes after No., Nr, Number, Shade, # or °, or is joined to a letter, as in B3/250ml. Either may have spaces around its slash, or be in a `size` or `pack` column.
- A number up to 12 before G is a shade, so a 10 g sachet needs a `size` column. A whole number before "x 60ml" is a pack count.
- 7/3 G is a shade. The 43 of 7/43 G is a tone beside a plainly different size, and otherwise grams, as in 7/60g.
- Lt means light if a color word comes after it, as in "5 Lt Brown", but 1 Lt is always a liter.
- A whole number up to 12 with KG, CC, LB or L joined to it is a shade if the item has other sizes, in its description or its columns, and it's plainly different from each: the smaller is under 85% of the larger, or the other can't be read. So is the 7G of "12 x 7G", and 5 L with a space beside ml or g.
- A whole number above 12 that's joined to G, as in 505G, is a shade if the item has sizes in ounces, pounds or gallons, in its description or its columns, and it's plainly different from each. It's still the size if a column gives just that size. For this, an ounce is 29 g or ml.
- If every size of an item could be a shade, 1L or 1KG is the size. Without one, plainly different amounts are all shades, as in "7LB 2L" and "5L 10g", but "7G 5L" is five liters.
- A percentage of 18 or less is a strength whatever word follows it. A higher one isn't before free, extra, more or off, unless it's as in 30% Extra Strong, and 100% never is. In a `strength` column, everything is.
- Words such as extra, very, mega, low and high are part of the strength if they lead up to a strength word or to "hold" or "strength". X-Strong is Extra Strong. They also count after a bare "hold", as in Hold: Extra, and so does the + of Strong+.
- On a perm or a relaxer, a lone letter, II, III or a word such as Super is a strength.
- Vol 20 Litre is one liter of 20 vol. Up to Vol 5 Litre, the number is the size. On a developer, Volume 20 and V20 read just as Vol 20 does, in a `strength` column too.
- A whole number isn't the size if Litre, Liter or Gallon comes next, and it's after No., Nr, Number, Shade, # or °, or after a Hold with no strength word straight before it. So Hold 3 Litre is one liter of Hold 3, but Firm Hold 5 Litre, Hold 5 Litres and Hold 5L are five liters.
- One volume is 0.3%. So 20 vol is 6%, but a plain 6 vol is 1.8% and doesn't pair with 1.9%.
- Milliliters, grams and ounces are never converted into each other, except roughly to see whether a label gives one size twice. An item with no size is one piece.
- Amounts that add up or multiply make the contents unclear, as in 250ml + 250ml, 250ml + 20% free or 10 x 10 x 5ml. But "6 x 250ml, case of 6" is six bottles.
- Ounces beside a metric size are passed over, as in an aerosol's 400ml 9.1oz.
- A `size` or `pack` column that contradicts the description makes the contents unclear, unless that makes a shade of the description's size. Sizes in any measures contradict each other if each of the column's is plainly different from each of the description's. A word such as Quart or Case in the column makes the contents unclear too, if nothing else gives that size or count. Each, Single and N/A mean one piece.

Pairing, before any decisions
- A sure pair needs the same, a rewritten or a renamed range. A code alone only breaks a tie, or suggests an uncertain pair.
- A code breaks a tie between changed sizes only if the sizes bear it out: they have the same place in order, where as many sizes go as come, and otherwise neither has a nearer one.
- A rewritten name has the same words in any order, perhaps abbreviated, and may add some. It's uncertain if either range has a closer match.
- A polish with no shade number, or a dye or a toner with no shade number and no strength, pairs only within the same or a renamed range, or one that has two products in common with its own. It stays within the same range if both lists have such dyes under a name that's part of both names, as Directions is of Directions Hot. A color word in a `range` column doesn't make an item a dye.
- A rename is sure if it has no close rival, the ranges share at least half of their products, and those are: three shades or strengths, five products, three products and a word of the name that no other range has, or two products with their codes.
- A pair is uncertain if another item fits as well, the contents are unclear or in different measures, the smaller bottle is under two thirds of the larger, or the kind of product is worded differently. It's also uncertain if the contents change and the unit cost doubles or halves, or if a bare shade number is named differently, as with 5 and 5 Ash.
- An item that loses a tie is uncertain, and not new or discontinued. It stays so when its rivals are decided, until a decision names it too.

Decisions
- A description has to match letter for letter, capitals included, apart from spaces at its ends and any ' that the update added.
- A description or a row number that the decision doesn't need isn't looked at. Nor are those of a row with no decision, but a `read as` there is refused.
- The same decision given twice puts its items in two decisions, unless it's `different`. Every row of a clash is named, but a row that's unreadable or names no item clashes with nothing.
- A decision that only confirms what the pairing found is still carried and counted, unless it's a `different` that parts nothing.
- After a `read as`, the update's `old reading` or `new reading` shows the corrected reading, and the report's renamed ranges go by it.

Costs, margins and output
- Discounts are lined up by bottles, so 2 packs of 12 are set against 4 packs of 6.
- A rise is hidden if the bottle is smaller, the pack count changed, a code was reused, or a discount got worse. A discount is worse if only larger orders cost more, or it lost a percentage point.
- A margin is judged at the item's highest cost, and shown rounded down. One that was already thin is flagged as such.
- The report's counts have commas, as in 21,000.
- In the update, a cell that a spreadsheet could run as a formula gets a ' in front. Other codes are written as they are, so Excel would turn 00123 into 123.
