import ./collection { Amount }

// Each row is a year to regrow by, a need and the space for the least plants, in whole units.
fn years_with_least(rows: [(Int, Int, Int)], field: Space, from: Year = 2027) -> List<Int> {
  requests = rows.map(((year, need, least)) => {
    Request { regrow_by: Year(year), need: need * 10_000, least: least * 10_000 }
  })

  book(requests, field, from).map(year => Int(year))
}

fn years_for(pairs: [(Int, Int)], field: Space, from: Year = 2027) -> List<Int> {
  years_with_least(pairs.map(((year, need)) => (year, need, 0)), field, from)
}

expect years_for([], 10) == []

// A year may be filled exactly.
expect years_for([(2029, 6), (2029, 4), (2029, 1)], 10) == [2029, 2029, 2028]
expect years_for([(2029, 6), (2029, 4)], 9.9999) == [2029, 2028]

// The earliest to expire chooses first, then the largest, and then the first listed.
expect years_for([(2029, 9), (2029, 9), (2028, 2)], 10) == [2029, 2027, 2028]
expect years_for([(2029, 5), (2029, 6)], 10) == [2028, 2029]

// One that's overdue has only the first year.
expect years_for([(1000, 9), (2026, 9), (2027, 9)], 10) == [2027, 2027, 2027]

// With no room, it's the year with the least booked, and the latest of equals.
expect years_for([(2027, 7), (2028, 8), (2028, 6)], 10) == [2027, 2028, 2027]
expect years_for([(2027, 8), (2028, 8), (2028, 6)], 10) == [2027, 2028, 2028]

// A need counts in full past the field, and even keeps away one that needs nothing.
expect years_for([(2028, 50), (2028, 20), (2028, 20), (2028, 1)], 10) == [2028, 2027, 2027, 2027]
expect years_for([(2028, 11), (2028, 0)], 10) == [2028, 2027]

// The first and last years that there are.
expect years_for([(9999, 1), (9999, 1), (1000, 1)], 1, from: 1000) == [9999, 9998, 1000]
expect years_for([(9999, 1), (9999, 1), (1000, 1)], 1, from: 9999) == [9999, 9999, 9999]

// All would fit as 4 + 3 + 3 in each year, which is the limit that README.md gives.
expect years_for([4, 4, 3, 3, 3, 3].map(need => (2028, need)), 10)
  == [2028, 2028, 2027, 2027, 2027, 2028]

// A year that can't hold the least plants is passed over, though it has less booked, or as little.
expect years_with_least([(2027, 6, 6), (2028, 50, 5), (2028, 5, 5)], 10) == [2027, 2028, 2028]
expect years_with_least([(2027, 8, 5), (2028, 8, 8), (2028, 5, 5)], 10) == [2027, 2028, 2027]

// The one that has no year is the first to find none, and not the first listed.
expect years_with_least([(2028, 11, 11), (2020, 6, 6), (2019, 6, 6)], 10) fails NoYear {
  position: 1,
}

// With mixed plant spaces, it can miss that 4 + 3 + 3 fits twice, as README.md says.
expect years_with_least([4, 4, 3, 3, 3, 3].map(least => (2028, least, least)), 10) fails NoYear {
  position: 5,
}

// Follows the booking rules word for word, and keeps no totals.
fn by_the_rules(rows: [(Int, Int, Int)], field: Int, from: Int) -> List<Int> {
  var waiting = List.filled_by(rows.size, at => (rows[at].0, -rows[at].1, at)).sorted()
  var made = List<(Int, Int, Int, Int)>()
  for (regrow_by, _, at) in waiting {
    (_, need, least) = rows[at]
    var with_room = List<Int>(), by_need = List<(Int, Int)>()
    for year in from..=if regrow_by < from { from } else { regrow_by } {
      there = made.filter(each => each.1 == year)
      if there.sum(each => each.3) + least > field { continue }
      booked = there.sum(each => each.2)
      if booked + need <= field { with_room.push(year) }
      by_need.push((booked, -year))
    }

    if by_need.is_empty() { fail NoYear { position: at } }
    made.push((at, with_room.max() else -by_need.sorted()[0].1, need, least))
  }

  made.sorted().map(each => each.1)
}

// There are few possible values, so that ties and full years are common.
type Deadline = Int where 2025 <= it <= 2031
type Small = Int where 0 <= it <= 8

test "every year is the one that the rules give" (samples: [(Deadline, Small); 12], field: Small) {
  pairs: List<(Int, Int)> = samples[..each(3, 7, 12)].map(((year, need)) => (Int(year), Int(need)))
  expect years_for(pairs, Amount(field))
    == by_the_rules(pairs.map(((year, need)) => (year, need, 0)), field, 2027)
}

test "so it is with least plants, and so is a refusal" (
  samples: [(Deadline, Small, Small); 12],
  room: Small,
) {
  rows: List<(Int, Int, Int)> = samples[..each(3, 7, 12)].map(
    ((year, least, more)) => (Int(year), least + 2 * more, Int(least))
  )
  field = room + each(4, 12)
  expected = by_the_rules(rows, field, 2027) catch refusal {
    expect years_with_least(rows, Amount(field)) fails actual and actual == refusal
    return
  }

  expect years_with_least(rows, Amount(field)) == expected
}
