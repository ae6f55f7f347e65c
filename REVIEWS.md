# Reviews

## 2027-01-09, at e29c5ac
**No bug was found.**

### What was tried
- About 70,000 random plans and schedules of up to 9 collections, against a separate model that
  traces ancestors and gives out one plant at a time. They had both harvests and pollinations, mixed
  plant spaces, overdue seed, up to 20 least plants, and fields that just did or didn't hold those.
  Another 3,000 had very rare pure lines, whose risks tie. Every year, plant, space, risk, miss,
  refusal and exit code agreed.
- 240 tables from `counts`, against exact fractions from following each of up to 6 plants.
- Chances within 10^-13 of a rounding step. The slowest of those runs took 5 seconds.
- Frequencies from 10^-18 to just under 1, the largest field, 2^40 plants, 20,000 collections, and
  3,000 that keep until 9999. None gave a panic, and each run took under 7 seconds.
- Stray quotation marks, long notes, a list pasted twice, other separators, line ends and encodings,
  a file cut short, a link, a full disk, and a plan piped into `plan`.
- README.md's five examples, which all match.

### For the owner to decide
None of these breaks a stated rule, but each could hurt. The lists for 1 to 3 have the columns
`name,frequency,pollination,regrow_by`, and are run with `schedule --space 100 --from 2027`.

1. **`--least-plants` can refuse a schedule that could be planted.** Take `Rye,1%,self,2028` and
   three more like `Bean,50%,self,2028`, with `--least-plants 40`. Rye keeps the other three out of
   2028, so 2027 is crowded and nothing is planned. Two in each year would fit. This is the open
   question in NOTES.md. Should a collection keep away from a year that can't hold its least plants?
2. **Lowering N or raising `--space`, as README.md advises, can bring on a refusal,** since either
   changes the bookings. Should the message give an N that's known to work?
   - `A,50%,self,2028`, `B,50%,self,2027`, `C,50%,self,2028`, `D,50%,self,2028` and `E,2%,self,2028`
     are refused with 50 least plants, as there's "room for 33". With 33 they're refused again, as
     there's "room for 25".
   - `A,50%,self,2029`, `B,5%,self,2028`, `C,2%,self,2029`, `D,1%,self,2029` and `E,50%,self,2028`
     get a schedule with 50. They're refused with 40, and with 50 in a field of 120.
3. **A year can stand empty while others miss their targets for lack of it.** Add a `plant_space`
   column, and take `Palm,5%,cross,2028,150`, `A,5%,self,2028,1` and `B,5%,self,2028,1`. No palm
   fits, but its need books all of 2028, which has 0 planted. A and B share 2027, and both miss at
   7.6945%, though with a year each they'd meet their targets. Should a plant that's larger than the
   field be refused, or book nothing?
4. **A ditto mark with a misspelled pollination still loses a collection,** as README.md says. Under
   `name,origin,frequency,pollination`, the rows `A,",5%,selfing` and `B,",2%,self` give a plan for
   A alone, at B's 2%. In a field of 300 it says "Every collection meets its target", and exits with
   0. A mark in the headings and another in the first row lose that row too. Should a row that runs
   over several lines get a warning?
5. **A column with no heading is dropped with no warning.** Under `name,frequency,pollination,` the
   row `Bean,5%,self,4` gets 59 plants in a field of 100. If 4 is the plant space, they take 236.
   Under `Area` the plan is the same, but there's a warning. Should a filled column with a blank
   heading get one too?
6. **Ten regrowings are several times slower than README.md's times for five.** On four cores, 100
   collections took 33 seconds with a target of 1%. With `--least-plants 1000`, 100 crossing ones at
   up to 50% took nearly 2 minutes. Nothing is shown meanwhile. Is that quick enough?

Two other known gaps were seen again, and the owner has already accepted them. A variant at 0.01%
takes 99 plants of a field of 100, and leaves one at 10% with a 90% risk. And `counts` for 100,000
plants passed 4 GB in 6 seconds, when it was stopped.

## 2027-01-09, at 50411fd
**No bug was found.** The code is as it was for the review above, so this one looked elsewhere.

### What was tried
- 400 plans and schedules of 30 to 300 collections, against a separate model that gives out one plant
  at a time. They had up to 1000 least plants, plant spaces from 0.001 to 100, and no regrowings.
  Every year, plant, space, risk, miss, refusal and exit code agreed.
- 30,000 lists as a spreadsheet saves them, with shuffled columns, wrapped headings, blank rows, a
  byte-order mark, and notes full of commas, quotation marks and line breaks. Each gave the same
  answer as its plain list.
- 30,000 lists with stray quotation marks in any column but `name`. All but one were refused or read
  rightly. In that one a mark stood in for a pollination, which is the gap in case 4 above.
- A search for ordinary frequencies, such as 35/683, whose chance is next to a rounding step. For the
  39 that it found with 5 to 10 regrowings, the last digit matched a separate model.
- Up to 20,000 pure lines with thousands of different plant spaces, targets of 0.0001%, and variants
  at over 90%. Also a sheet with a million blank rows, and one with 16,384 columns. Each run took
  under 5 seconds.
- Odd spellings of `--space` and `--target`, repeated options, control characters in names, and a
  closed or full standard error. The one oddity was that `regrow --help` exits with 101 on a full
  disk, where a plan exits with 3.

### For the owner to decide
None of these breaks a stated rule.

1. **If the field can't hold one plant of each, the list's order decides whose seed dies.** Under
   `name,frequency,pollination,plant_space`, take `Palm,5%,cross,100`, `Bean,10%,self,1` and two more
   like Bean. With `plan --space 100`, one palm takes the field, at a 94.8516% risk, and the other
   three get no plants. With Palm listed last, or with `--space 99`, those three all meet their
   targets and only Palm gets none. The misses are named, but nothing hints at the other plan. It
   follows the rule for ties, and the worst risk is 100% either way, so the proof that no sharing is
   safer allows both. Should the smallest plants go first among collections that have none?
2. **A `--from` year that has passed is accepted with no warning.** Under
   `name,frequency,pollination,regrow_by`, take three rows like `A,5%,self,2028`, and `D,5%,self,1998`.
   In 2027, `schedule --space 100 --from 2017` books D in 2017 and another in 2026. It says "Every
   collection meets its target", and exits with 0. A typing slip could do that, and so could last
   year's command. Should a past year get a warning?
3. **Very rarely, one frequency is far slower than its neighbors,** since exact fractions have to
   decide its last digit. For `A,8.461%,cross`, `plan --space 73 --regrowings 10` took 11 seconds, and
   at 8.46% it took 1. With 20 regrowings, `compare` took 46 seconds for 99 crossing plants at
   129/725, and 0.3 for 98. The answers were right. Is that quick enough?

Three gaps that README.md names were tried, and the owner has already accepted them. Needs of 4, 4,
3, 3, 3 and 3 leave one miss in two years of a field of 10. Numbers under `Area` or `targte` get only
a warning. And 101 pure lines at 0.029225153539039072 are named as a miss, at 5.0001%.
