import ./collection { Amount }

// A request in whole units of space.
data Row { regrow_by: Int, need: Int, least_space: Int }

fn due(regrow_by: Int, need: Int, least_space: Int = 0) -> Row {
  Row { regrow_by, need, least_space }
}

fn years_for(rows: [Row], field: Space, from: Year = 2027) -> List<Int> {
  requests = rows.map(row => Request {
    regrow_by: Year(row.regrow_by),
    need: row.need * 10_000,
    least_space: row.least_space * 10_000,
  })

  book(requests, field, from).map(year => Int(year))
}

expect years_for([], 10) == []

// A year may be filled exactly.
expect years_for([due(2029, need: 6), due(2029, need: 4), due(2029, need: 1)], 10)
  == [2029, 2029, 2028]

expect years_for([due(2029, need: 6), due(2029, need: 4)], 9.9999) == [2029, 2028]

// The earliest to expire chooses first, then the largest, and then the first listed.
expect years_for([due(2029, need: 9), due(2029, need: 9), due(2028, need: 2)], 10)
  == [2029, 2027, 2028]

expect years_for([due(2029, need: 5), due(2029, need: 6)], 10) == [2028, 2029]

// One that's overdue has only the first year.
expect years_for([due(1000, need: 9), due(2026, need: 9), due(2027, need: 9)], 10)
  == [2027, 2027, 2027]

// With no room, it's the year with the least booked, and the latest of equals.
expect years_for([due(2027, need: 7), due(2028, need: 8), due(2028, need: 6)], 10)
  == [2027, 2028, 2027]

expect years_for([due(2027, need: 8), due(2028, need: 8), due(2028, need: 6)], 10)
  == [2027, 2028, 2028]

// A need counts in full past the field, and even keeps away one that needs nothing.
expect years_for(
  [due(2028, need: 50), due(2028, need: 20), due(2028, need: 20), due(2028, need: 1)],
  10,
) == [2028, 2027, 2027, 2027]

expect years_for([due(2028, need: 11), due(2028, need: 0)], 10) == [2028, 2027]

// The first and last years that there are.
expect years_for([due(9999, need: 1), due(9999, need: 1), due(1000, need: 1)], 1, from: 1000)
  == [9999, 9998, 1000]

expect years_for([due(9999, need: 1), due(9999, need: 1), due(1000, need: 1)], 1, from: 9999)
  == [9999, 9999, 9999]

// All would fit as 4 + 3 + 3 in each year, which is the limit that README.md gives.
expect years_for([4, 4, 3, 3, 3, 3].map(need => due(2028, need)), 10)
  == [2028, 2028, 2027, 2027, 2027, 2028]

// A year that can't hold the least plants is passed over, though it has less booked, or as little.
expect years_for(
  [
    due(2027, need: 6, least_space: 6),
    due(2028, need: 50, least_space: 5),
    due(2028, need: 5, least_space: 5),
  ],
  10,
) == [2027, 2028, 2028]

expect years_for(
  [
    due(2027, need: 8, least_space: 5),
    due(2028, need: 8, least_space: 8),
    due(2028, need: 5, least_space: 5),
  ],
  10,
) == [2027, 2028, 2027]

// The one that has no year is the first to find none, and not the first listed.
expect years_for(
  [
    due(2028, need: 11, least_space: 11),
    due(2020, need: 6, least_space: 6),
    due(2019, need: 6, least_space: 6),
  ],
  10,
) fails NoYear { position: 1 }

// With mixed plant spaces, it can miss that 4 + 3 + 3 fits twice, as README.md says.
expect years_for(
  [4, 4, 3, 3, 3, 3].map(space => due(2028, space, least_space: space)),
  10,
) fails NoYear { position: 5 }

data Booking { position: Int, year: Int, row: Row }

// Follows the booking rules word for word, and keeps no totals.
fn by_the_rules(rows: [Row], field: Int, from: Int) -> List<Int> {
  waiting = List.filled_by(rows.size, at => (rows[at].regrow_by, -rows[at].need, at)).sorted()
  var made = List<Booking>()
  for (regrow_by, _, position) in waiting {
    row = rows[position]
    var with_room = List<Int>(), by_need = List<(Int, Int)>()
    for year in from..=if regrow_by < from { from } else { regrow_by } {
      there = made.filter(each => each.year == year)
      if there.sum(each => each.row.least_space) + row.least_space > field { continue }
      booked = there.sum(each => each.row.need)
      if booked + row.need <= field { with_room.push(year) }
      by_need.push((booked, year))
    }

    (_, least_booked) = by_need.min_by(((booked, year)) => (booked, -year))
      else fail NoYear { position }
    made.push(Booking { position, year: with_room.max() else least_booked, row })
  }

  made.sorted_by(each => each.position).map(each => each.year)
}

// There are few possible values, so that ties and full years are common.
type Deadline = Int where 2025 <= it <= 2031
type Small = Int where 0 <= it <= 8

test "every year is the one that the rules give" (samples: [(Deadline, Small); 12], field: Small) {
  rows = samples[..each(3, 7, 12)].map(((regrow_by, need)) => due(regrow_by, need))
  expect years_for(rows, Amount(field)) == by_the_rules(rows, field, 2027)
}

test "with least plants, every year and every refusal is the one that the rules give" (
  samples: [(Deadline, Small, Small); 12],
  room: Small,
) {
  rows = samples[..each(3, 7, 12)].map(
    ((regrow_by, least_space, more)) => due(regrow_by, least_space + 2 * more, least_space)
  )
  field = room + each(4, 12)
  expected = by_the_rules(rows, field, 2027) catch refusal {
    expect years_for(rows, Amount(field)) fails actual and actual == refusal
    return
  }

  expect years_for(rows, Amount(field)) == expected
}
