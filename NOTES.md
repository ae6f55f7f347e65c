# Notes

## Rules that must always hold
1. A lost variant never reappears.
2. The chances of all gene counts total exactly one.
3. The variant's expected frequency stays exactly the same.
4. A chance of loss that's shown is never below the exact one, and differs only in rounding.
5. No planting exceeds the field, in a plan or in any year of a schedule.
6. A plan or a schedule names every collection that misses its target, and no other.
7. No other sharing of a field that gives every collection at least `--least-plants` leaves the
   worst-off collection that misses its target safer.
8. No other sharing of a field gives a plant to more of the collections that need one.
9. No collection gets more than `--least-plants` unless it would miss its target with one fewer.
10. No collection gets fewer than `--least-plants`. If they don't fit, the plan or schedule is
    refused.
11. If all plant spaces are equal, a schedule is refused for room only when no choice of years could
    give every collection its least plants.
12. Running a refused schedule again with the number that it had room for gives a schedule.
13. A schedule has every collection in exactly one year. That's never before `--from`, and never
    after its `regrow_by`, unless it's overdue and in the `--from` year.
14. Two lines that each give a pollination are never read as one collection.
15. Plant spaces that the curator gave are never mixed with ones that were assumed.

Rules 7, 8 and 9 hold within each year of a schedule, but 7 and 8 don't for the choice of years.

The one exception is that a large plot's last digit may be 0.0001% too high, as README.md describes.
That bears on rules 4, 6, 7 and 9, and on a chance that's exactly at the target. It never hides a
miss, but it could name a collection that only just meets its target.

## Other rules
These are the ones that neither SPEC.md nor README.md gives.

### Sharing a field
- The plan gives up on no collection unless the curator asks, by loosening its target. So one very
  rare variant can take most of a field.
- A chance that's exactly at the target meets it.
- A collection with no plants has a 100% chance of loss. A target of 100% therefore gets it just
  `--least-plants`, which may be none.
- A tie in risk, as shown, goes to the collection with the fewest plants, and then to the first
  listed. Among those with no plants yet, the smallest plant space goes first, and then the first
  listed.
- Space that's too small for the most vulnerable collection's next plant goes to the next that fits.

### Booking years
- A collection whose need is 0 is booked like any other. So it keeps away from a year that's booked
  past the field.
- With least plants, a collection whose plant is larger than the field keeps its whole need. That
  sets its place in the booking order, and so which collection a refusal names.

### Reading numbers
- A frequency of 0 or 1 is refused, as is a target of 0 or one that isn't a multiple of 0.0001%.
- A frequency has at most 18 decimal places, and a space at most 4. A space may have an exponent.
- `--least-plants` is read as other counts are, so `+5` and `05` are 5, and `5.0` is refused.
- A year has nothing but its four digits, so `02027`, `+2027` and `2027.0` are refused.

### Reading a list
- Blank rows are ignored, and the first other row has the headings. Every later one needs a cell for
  each heading. A file with no collections is refused.
- A cell that has only spaces or invisible characters is blank.
- A heading's case, spacing, hyphens, underscores and invisible characters don't matter. So
  `Seeds packed` contains `spac`, and is refused in a list with no plant_space column.
- Ignored columns are named in the file's order, and a repeated heading once. Columns are numbered
  from 1.
- Two names are the same if they differ only in spacing, invisible characters or how an accent is
  saved. Case counts, since `Wx` and `wx` are different variants.
- A cell's own quotation marks don't hide a pollination, so `Pea,",2%,"self"` gives one. So does a
  note whose last line is `cross"`.
- A schedule checks a list's years after its other cells, so a wrong year may not be the first fault
  that's reported.
