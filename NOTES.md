# Notes

## Open questions
None.

## Rules that must always hold
1. A lost variant never reappears.
2. The chances of all gene counts total exactly one.
3. The variant's expected frequency stays exactly the same.
4. A chance of loss that I'm shown is never below the exact one, and differs only in rounding.
5. The plan never exceeds the field space.
6. The plan names every collection that misses its target, and no other.
7. No other sharing of the field that gives every collection at least `--least-plants` leaves the
   worst-off collection that misses its target safer.
8. Two lines that each give a pollination are never read as one collection.
9. A plan never mixes plant spaces that I gave with ones that it assumed.
10. A schedule has every collection in exactly one year. That's never before `--from`, and never
    after its `regrow_by`, unless it's overdue and in the `--from` year.
11. No year's planting exceeds the field.
12. A schedule names every collection that misses its target, and no other.
13. No collection gets more than `--least-plants` unless it would miss its target with one fewer.
14. `--least-plants 0` gives the same answer as leaving the option out.
15. No other sharing of a field gives a plant to more of the collections that need one.
16. Running a refused schedule again with the number that it had room for gives a schedule.
17. If all plant spaces are equal, a schedule is refused for room only when no choice of years could
    give every collection its least plants.
18. When the least plants don't fit, the plan or schedule is refused. None is ever given fewer.

Rules 7, 13 and 15 hold within each year of a schedule, but 7 and 15 don't for the choice of years.

The one exception is that a large plot's last digit may be 0.0001% too high, as README.md describes.
That bears on rules 4, 6, 7, 12 and 13, and on a chance that's exactly at the target. It never hides
a miss, but it could name a collection that only just meets its target.

## Other rules
- The most vulnerable collection is the one likeliest to lose its variant. The plan gives up on none
  unless the curator asks, by loosening its target. So one very rare variant can take most of a
  field.
- A variant is lost when no seed drawn for the next planting carries it.
- About ten regrowings are enough. More are allowed, but may be slow.
- A tie in risk, as shown, goes to the collection with the fewest plants, and then to the first
  listed. Among those with no plants yet, the smallest plant space goes first, and then the first
  listed.
- Space that's too small for the most vulnerable collection's next plant goes to the next that fits.
- Space that no target needs is left spare.
- A collection with no plants has a 100% chance of loss. A target of 100% therefore gets it just
  `--least-plants`, which may be none.
- `--least-plants` is read as other counts are, so `+5` and `05` are 5, and `5.0` is refused.
- A chance that's exactly at the target meets it.
- A frequency of 0 or 1 is refused, as is a target of 0 or one that isn't a multiple of 0.0001%.
- A frequency has at most 18 decimal places, and a space at most 4. A space may have an exponent.
- A heading's case, spacing, hyphens, underscores and invisible characters don't matter. So
  `Seeds packed` contains `spac`, and is refused in a list with no plant_space column.
- Ignored columns are named in the file's order, and a repeated heading once. Columns are numbered
  from 1, and a cell that has only spaces or invisible characters is blank.
- Two names are the same if they differ only in spacing, invisible characters or how an accent is
  saved. Case counts, since `Wx` and `wx` are different variants.
- Blank rows are ignored, and the first other row has the headings. Every later one needs a cell for
  each heading. A file with no collections is refused.
- A cell's own quotation marks don't hide a pollination, so `Pea,",2%,"self"` gives one. So does a
  note whose last line is `cross"`.
- A year is just four digits, so `02027`, `+2027` and `2027.0` are refused.
- A collection whose need is 0 is booked like any other. So it keeps away from a year that's booked
  past the field.
- With least plants, a collection whose plant is larger than the field keeps its whole need. That
  sets its place in the booking order, and so which collection a refusal names.
- A schedule checks a list's years after its other cells, so a wrong year may not be the first fault
  that's reported.
