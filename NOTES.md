# Notes

## Open questions
- **Who is "most vulnerable"?** Taken as the collection with the highest chance of loss among those
  that miss their target. So a very rare variant can take most of a small field and leave others
  short, where giving up on it would have let them meet their targets. The plan never gives up on a
  collection by itself. The curator can, by loosening its target.
- **When is a variant lost?** Taken as when none of the seeds drawn for the next planting carries it.
  That judges both harvests by the same number of seeds, but a large pooled harvest may still hold a
  variant that this counts as lost.
- **Is selection to be modeled?** The spec mentions it but gives no input for it, so there is none.
- **Who pollinates when one seed is kept per plant?** Taken as the whole plot at random, and not
  hand crosses in pairs, which would lose less.

## Rules that must always hold
1. A lost variant never reappears.
2. The chances of all gene counts total exactly one.
3. The variant's expected frequency stays exactly the same.
4. A chance of loss that I'm shown is the exact one, and rounding never makes it look safer.
5. The plan never exceeds the field space.
6. The plan names every collection that misses its target, and no other.
7. No other sharing of the field leaves the worst-off collection that misses its target safer.
