# Notes

## Open questions
- SPEC.md gives no file format. Both lists are taken to be CSV, and the update is CSV too.
- SPEC.md doesn't say how thin is too thin. It's an option, with 20% of the selling price as its default.

## Rules that must always hold
1. Two different shades or strengths are never paired, even when they have the same code.
2. Every item of my catalog and every item of the new list is in the update exactly once.
3. A pair that's uncertain changes none of my costs or prices.
4. No rise in unit cost is lost to rounding, or to a change of bottle, pack or discount.
5. A margin below my minimum is always flagged, and the suggested price really restores it.
6. My input files are never changed, and I never get half an update.
