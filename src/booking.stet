// Chooses the year in which each collection is regrown. That's as late as there's room for it,
// since each regrowing costs variety.
import ./collection { Space }
import ./year { Year }

// Space in ten-thousandths, which may be far more than any field has.
pub type Need = i128 where it >= 0

pub data Request { regrow_by: Year, need: Need }

// `booked` has the needs so far in each of a collection's years, and the result is a position in
// it.
fn best_year(booked: [Need], need: Need, field: Space) -> Size {
  require not booked.is_empty()
  claim result < booked.size

  // No later year has room. If this one hasn't either, none has, and it's the latest with the
  // least.
  claim every later in result + 1..booked.size { booked[later] + need > field.units }
  claim if booked[result] + need > field.units {
    every other, total in booked {
      total > booked[result] or total == booked[result] and other <= result
    }
  }

  if booked.find_last_where(total => total + need <= field.units) is some(latest) { return latest }

  // A small planting is better than letting the seed die.
  least = booked.min()
  booked.find_last_where(total => total == least) else panic("some year has the least")
}

// The needs in `year` of the first `count` requests.
pub spec fn booked_in(year: Int, requests: [Request], years: [Year], count: Int) -> Int {
  claim result >= 0

  if not (0 < count <= min(requests.size, years.size)) { return 0 }
  booked_in(year, requests, years, count - 1)
    + if Int(years[count - 1]) == year { requests[count - 1].need } else { 0 }
}

proof fn one_moves(year: Int, requests: [Request], before: [Year], at: Int, to: Year, count: Int) {
  require 0 <= at < before.size == requests.size, count <= before.size, Int(before[at]) != year
  claim booked_in(year, requests, before.with_item_at(at, to), count)
    == booked_in(year, requests, before, count)
      + if at < count and Int(to) == year { requests[at].need } else { 0 }

  if count > 0 { one_moves(year, requests, before, at, to, count - 1) }
}

// Returns the year of each request.
pub fn book(requests: [Request], field: Space, from: Year) -> List<Year> {
  claim result.size == requests.size
  claim every at, request in requests { from <= result[at] <= max(request.regrow_by, from) }

  // None is sown earlier than is needed: no later year of its own has room left for it.
  claim every at, request in requests {
    every later in Int(result[at]) + 1..=Int(request.regrow_by) {
      booked_in(later, requests, result, requests.size) + request.need > field.units
    }
  }

  turns = requests.sorted_indexes((a, b) => (a.regrow_by, -a.need) < (b.regrow_by, -b.need))
  var years = List.filled(requests.size, from), booked = List<Need>()
  for done, at in turns {
    invariant every other, request in requests {
      from <= years[other] <= max(request.regrow_by, from)
    }

    invariant every turn in done..turns.size { years[turns[turn]] == from }
    invariant every offset in 1..booked.size {
      Int(from) + offset <= 9999
        and booked[offset] <= booked_in(Int(from) + offset, requests, years, requests.size)
    }

    invariant every turn in 0..done {
      every later in Int(years[turns[turn]]) + 1..=Int(requests[turns[turn]].regrow_by) {
        booked_in(later, requests, years, requests.size) + requests[turns[turn]].need > field.units
      }
    }

    Request { regrow_by, need } = requests[at]
    last = max(Int(regrow_by) - Int(from), 0)
    booked.grow_to(last + 1, 0)
    wait = best_year(booked[..=last], need, field)
    booked[wait] += need
    spec before = years
    years[at] = Year(Int(from) + wait)
    prove every later in Int(from) + 1..=9999 {
      booked_in(later, requests, years, requests.size)
        == booked_in(later, requests, before, requests.size)
          + if later == Int(years[at]) { need } else { 0 }
    } by {
      one_moves(later, requests, before, at, years[at], requests.size)
    }
  }

  years
}
