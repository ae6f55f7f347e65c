import ./collection { Amount }

// Each pair is a year to regrow by, and a need in whole units.
fn years_for(pairs: [(Int, Int)], field: Space, from: Year = 2027) -> List<Int> {
  requests = pairs.map(((year, need)) => Request { regrow_by: Year(year), need: need * 10_000 })
  book(requests, field, from).map(year => Int(year))
}

expect years_for([], 10) == []

// A year may be filled exactly.
expect years_for([(2029, 6), (2029, 4), (2029, 1)], 10) == [2029, 2029, 2028]
expect years_for([(2029, 6), (2029, 4)], 9.9999) == [2029, 2028]

// The earliest to expire chooses first, then the largest, and then the first listed.
expect years_for([(2029, 9), (2029, 9), (2028, 2)], 10) == [2029, 2027, 2028]
expect years_for([(2029, 5), (2029, 6)], 10) == [2028, 2029]

// One that's overdue has only the first year.
expect years_for([(1000, 9), (2026, 9), (2027, 9)], 10) == [2027, 2027, 2027]

// With no room, it's the year with the least booked, and the latest of equals.
expect years_for([(2027, 7), (2028, 8), (2028, 6)], 10) == [2027, 2028, 2027]
expect years_for([(2027, 8), (2028, 8), (2028, 6)], 10) == [2027, 2028, 2028]

// A need counts in full past the field, and even keeps away one that needs nothing.
expect years_for([(2028, 50), (2028, 20), (2028, 20), (2028, 1)], 10) == [2028, 2027, 2027, 2027]
expect years_for([(2028, 11), (2028, 0)], 10) == [2028, 2027]

// The first and last years that there are.
expect years_for([(9999, 1), (9999, 1), (1000, 1)], 1, from: 1000) == [9999, 9998, 1000]
expect years_for([(9999, 1), (9999, 1), (1000, 1)], 1, from: 9999) == [9999, 9999, 9999]

// All would fit as 4 + 3 + 3 in each year, which is the limit that README.md gives.
expect years_for([4, 4, 3, 3, 3, 3].map(need => (2028, need)), 10)
  == [2028, 2028, 2027, 2027, 2027, 2028]

// Follows the booking rules word for word, and keeps no totals.
fn by_the_rules(pairs: [(Int, Int)], field: Int, from: Int) -> List<Int> {
  var waiting = List.filled_by(pairs.size, at => (pairs[at].0, -pairs[at].1, at)).sorted()
  var made = List<(Int, Int, Int)>()
  for (regrow_by, _, at) in waiting {
    need = pairs[at].1
    var with_room = List<Int>(), by_need = List<(Int, Int)>()
    for year in from..=if regrow_by < from { from } else { regrow_by } {
      booked = made.filter(each => each.1 == year).sum(each => each.2)
      if booked + need <= field { with_room.push(year) }
      by_need.push((booked, -year))
    }

    made.push((at, with_room.max() else -by_need.sorted()[0].1, need))
  }

  made.sorted().map(each => each.1)
}

// There are few possible values, so that ties and full years are common.
type Deadline = Int where 2025 <= it <= 2031
type Small = Int where 0 <= it <= 8

test "every year is the one that the rules give" (samples: [(Deadline, Small); 12], field: Small) {
  pairs: List<(Int, Int)> = samples[..each(3, 7, 12)].map(((year, need)) => (Int(year), Int(need)))
  expect years_for(pairs, Amount(field)) == by_the_rules(pairs, field, 2027)
}
