// Why no other choice would fit, if all take the same space and one finds no year. Each of its
// years is full, and all that are in them are due no later than it is. So there's one too many.
part of booking

// `placed` has the year of each request so far, and 0 for the rest. Each year's load is `space` for
// each that's in it.
spec fn is_tally(booked: [Load], placed: [Int], space: Int, from: Year) -> Bool {
  every offset, load in booked {
    load.least_space == placed.count_of(Int(from) + offset) * space
  }
}

proof fn fewer_by(last: Int, choice: [Year], placed: [Int], from: Year) {
  require Int(from) - 1 <= last <= 9999
  require every year in Int(from)..=last { choice.count_of(Year(year)) <= placed.count_of(year) }
  decreases last
  claim choice.count(year => from <= year and Int(year) <= last)
    <= placed.count(year => Int(from) <= year <= last)

  if last >= Int(from) {
    fewer_by(last - 1, choice, placed, from)
    one_year_more(last, choice, placed, from)
  }
}

proof fn one_year_more(last: Int, choice: [Year], placed: [Int], from: Year) {
  require Int(from) <= last <= 9999
  claim choice.count(year => from <= year and Int(year) <= last)
    == choice.count(year => from <= year and Int(year) <= last - 1) + choice.count_of(Year(last))
  claim placed.count(year => Int(from) <= year <= last)
    == placed.count(year => Int(from) <= year <= last - 1) + placed.count_of(last)
}

proof fn none_is_roomy(
  choice: [Year],
  deadlines: [Year],
  space: Int,
  field: Space,
  from: Year,
  placed: [Int],
  at: Int,
) {
  require space >= 0, 0 <= at < placed.size == deadlines.size, placed[at] == 0
  require every other, year in placed { year == 0 or deadlines[other] <= deadlines[at] }

  spec last = Int(max(deadlines[at], from))

  require every year in Int(from)..=last { (placed.count_of(year) + 1) * space > field.units }

  claim not is_roomy(choice, deadlines, space, field, from)

  if is_roomy(choice, deadlines, space, field, from) { fewer_by(last, choice, placed, from) }
}
