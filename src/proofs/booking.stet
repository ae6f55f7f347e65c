// Why `book` keeps its claims. Here `years` has the year of each request that has had its turn, and
// `loads` has the load of each year from `from` on.
part of booking

// Just those whose turn is over have a year, and none of them is due later than the next.
spec fn follows_turns(years: [Year?], requests: [Request], turns: [Size], done: Int) -> Bool {
  require 0 <= done <= turns.size, every at in turns { at < requests.size }

  years.size == requests.size
    and (every turn in done..turns.size { years[turns[turn]] is none })
    and every other, year in years {
      year is none
        or done == turns.size
        or requests[other].regrow_by <= requests[turns[done]].regrow_by
    }
}

// The needs in `year` of those among the first `count` requests that have been booked.
spec fn booked_so_far(year: Int, requests: [Request], years: [Year?], count: Int) -> Int {
  claim result >= 0

  if not (0 < count <= min(requests.size, years.size)) { return 0 }
  booked_so_far(year, requests, years, count - 1)
    + if is_in(years[count - 1], year) { requests[count - 1].need } else { 0 }
}

spec fn is_in(own: Year?, year: Int) -> Bool { own is some(booked) and Int(booked) == year }

// Every year that's booked has a load, whose need is no more than what's booked in it. If all
// requests have the same least space, the load has that once for each.
spec fn loads_match(loads: [Load], years: [Year?], requests: [Request], from: Year) -> Bool {
  (every own in years { own is not some(year) or Int(year) < Int(from) + loads.size })
    and (every wait, load in loads {
      load.need <= booked_so_far(Int(from) + wait, requests, years, requests.size)
    })
    and every space: Need {
      if requests.all(each => each.least_space == space) {
        every wait, load in loads {
          load.least_space == years.count(own => is_in(own, Int(from) + wait)) * space
        }
      }
    }
}

// Each that's booked is in one of its own years, and no later one has room left for it.
spec fn none_is_early(years: [Year?], requests: [Request], field: Space, from: Year) -> Bool {
  years.size == requests.size and every at, request in requests {
    if years[at] is some(year) {
      from <= year <= max(request.regrow_by, from)
        and every later in Int(year) + 1..=Int(request.regrow_by) {
          booked_so_far(later, requests, years, requests.size) + request.need > field.units
        }
    }
  }
}

// Booking a request adds its need to its own year, and to no other.
proof fn one_more_booked(years: [Year?], requests: [Request], at: Int, to: Year) {
  require 0 <= at < years.size == requests.size, years[at] is none
  claim every year: Int {
    booked_so_far(year, requests, years.with_item_at(at, to), requests.size)
      == booked_so_far(year, requests, years, requests.size)
        + if Int(to) == year { requests[at].need } else { 0 }
  }
}

// If all take the same space and the request at `at` finds no year, no other choice would fit. Each
// of its years is full, and all that are in them are due no later than it is. So there's one too
// many.
proof fn no_choice_is_roomy(
  loads: [Load],
  years: [Year?],
  requests: [Request],
  at: Int,
  field: Space,
  from: Year,
) {
  require 0 <= at < years.size == requests.size, years[at] is none
  require every other, year in years {
    year is none or requests[other].regrow_by <= requests[at].regrow_by
  }

  spec last = max(Int(requests[at].regrow_by) - Int(from), 0)
  spec space = requests[at].least_space
  spec deadlines = requests.map(each => each.regrow_by)

  require loads_match(loads, years, requests, from), last < loads.size
  require every wait in 0..=last { loads[wait].least_space + space > field.units }

  claim every choice: [Year] {
    if requests.all(each => each.least_space == space) {
      not is_roomy(choice, deadlines, space, field, from)
    }
  } by {
    prove every year in Int(from)..=Int(from) + last {
      loads[year - Int(from)].least_space == years.count(own => is_in(own, year)) * space
    }

    one_too_many(choice, deadlines, space, field, from, years, at)
  }
}

proof fn one_too_many(
  choice: [Year],
  deadlines: [Year],
  space: Int,
  field: Space,
  from: Year,
  years: [Year?],
  at: Int,
) {
  require space >= 0, 0 <= at < years.size == deadlines.size, years[at] is none
  require every other, year in years { year is none or deadlines[other] <= deadlines[at] }

  spec last = Int(max(deadlines[at], from))

  require every year in Int(from)..=last {
    (years.count(own => is_in(own, year)) + 1) * space > field.units
  }

  claim not is_roomy(choice, deadlines, space, field, from)

  if is_roomy(choice, deadlines, space, field, from) { fewer_by(last, choice, years, from) }
}

spec fn is_between(own: Year?, from: Year, last: Int) -> Bool {
  own is some(year) and from <= year and Int(year) <= last
}

proof fn fewer_by(last: Int, choice: [Year], years: [Year?], from: Year) {
  require Int(from) - 1 <= last <= 9999
  require every year in Int(from)..=last {
    choice.count_of(Year(year)) <= years.count(own => is_in(own, year))
  }

  decreases last
  claim choice.count(year => from <= year and Int(year) <= last)
    <= years.count(own => is_between(own, from, last))

  if last >= Int(from) {
    fewer_by(last - 1, choice, years, from)
    one_year_more(last, choice, years, from)
  }
}

proof fn one_year_more(last: Int, choice: [Year], years: [Year?], from: Year) {
  require Int(from) <= last <= 9999
  claim choice.count(year => from <= year and Int(year) <= last)
    == choice.count(year => from <= year and Int(year) <= last - 1) + choice.count_of(Year(last))
  claim years.count(own => is_between(own, from, last))
    == years.count(own => is_between(own, from, last - 1)) + years.count(own => is_in(own, last))
}
