// Chooses the year in which each collection is regrown. That's as late as there's room for it,
// since each regrowing costs variety.
import ./collection { Space }
import ./year { Year }

part proofs/booking

// Space in ten-thousandths, which may be far more than any field has.
pub type Need = i128 where it >= 0

// The collection's year has to hold `least_space`, which is the space for its least plants.
pub data Request { regrow_by: Year, need: Need, least_space: Need } where least_space <= need

// The totals of the requests that are booked in one year.
data Load { need: Need = 0, least_space: Need = 0 } where least_space <= need

// None of the years of the request at `position` can hold its least plants.
pub data NoYear { position: Size }

fn Load.can_hold(self, request: Request, field: Space) -> Bool {
  @least_space + request.least_space <= field.units
}

// `booked` has the loads so far in each of a collection's years, and the result is a position in
// it.
fn best_year(booked: [Load], request: Request, field: Space) -> Size? {
  // It's a year that can hold the least plants, if there is one.
  claim if result is some(at) {
    at < booked.size and booked[at].least_space + request.least_space <= field.units
  }

  claim if result is none {
    every load in booked { load.least_space + request.least_space > field.units }
  }

  // No later year has room for the need. If this one hasn't either, none has, and it's the latest
  // with the lowest need among those that can hold the least plants.
  claim if result is some(at) {
    every later in at + 1..booked.size { booked[later].need + request.need > field.units }
  }

  claim if result is some(at) and booked[at].need + request.need > field.units {
    every other, load in booked {
      load.least_space + request.least_space > field.units
        or load.need > booked[at].need
        or load.need == booked[at].need and other <= at
    }
  }

  // A year with room for the whole need can hold the least plants too.
  if booked.find_last_where(load => load.need + request.need <= field.units) is some(latest) {
    return latest
  }

  // A small planting is better than letting the seed die.
  lightest = try booked.min_by(load => (not load.can_hold(request, field), load.need))
  booked.find_last_where(load => load.can_hold(request, field) and load.need == lightest.need)
}

// The needs in `year` of the first `count` requests.
pub spec fn booked_in(year: Int, requests: [Request], years: [Year], count: Int) -> Int {
  claim result >= 0

  if not (0 < count <= min(requests.size, years.size)) { return 0 }
  booked_in(year, requests, years, count - 1)
    + if Int(years[count - 1]) == year { requests[count - 1].need } else { 0 }
}

proof fn one_moves(year: Int, requests: [Request], before: [Year], at: Int, to: Year, count: Int) {
  require 0 <= at < before.size == requests.size, count <= before.size, Int(before[at]) != year
  claim booked_in(year, requests, before.with_item_at(at, to), count)
    == booked_in(year, requests, before, count)
      + if at < count and Int(to) == year { requests[at].need } else { 0 }

  if count > 0 { one_moves(year, requests, before, at, to, count - 1) }
}

// This choice gives each collection one of its own years, and `space` in it.
pub spec fn is_roomy(
  choice: [Year],
  deadlines: [Year],
  space: Int,
  field: Space,
  from: Year,
) -> Bool {
  choice.size == deadlines.size and every at, year in choice {
    from <= year <= max(deadlines[at], from) and choice.count_of(year) * space <= field.units
  }
}

// Returns the year of each request, or fails with the first to take its turn and find none.
pub fn book(requests: [Request], field: Space, from: Year) -> List<Year> {
  claim if succeeds { result.size == requests.size }
  claim if succeeds {
    every at, request in requests { from <= result[at] <= max(request.regrow_by, from) }
  }

  // None is sown earlier than is needed: no later year of its own has room left for it.
  claim if succeeds {
    every at, request in requests {
      every later in Int(result[at]) + 1..=Int(request.regrow_by) {
        booked_in(later, requests, result, requests.size) + request.need > field.units
      }
    }
  }

  // Only least plants can be refused. If all take the same space, no other choice would hold them.
  claim if fails { requests.any(each => each.least_space > 0) }
  claim every space: Need, choice: [Year] {
    if fails and requests.all(each => each.least_space == space) {
      not is_roomy(choice, requests.map(each => each.regrow_by), space, field, from)
    }
  }

  turns = requests.sorted_indexes((a, b) => (a.regrow_by, -a.need) < (b.regrow_by, -b.need))
  var years = List.filled(requests.size, from), booked = List<Load>()
  spec var placed: [Int] = requests.map(_ => 0)
  for done, at in turns {
    invariant every other, request in requests {
      from <= years[other] <= max(request.regrow_by, from)
    }

    invariant every turn in done..turns.size { years[turns[turn]] == from }
    invariant every offset in 1..booked.size {
      Int(from) + offset <= 9999
        and booked[offset].need <= booked_in(Int(from) + offset, requests, years, requests.size)
    }

    invariant every turn in 0..done {
      every later in Int(years[turns[turn]]) + 1..=Int(requests[turns[turn]].regrow_by) {
        booked_in(later, requests, years, requests.size) + requests[turns[turn]].need > field.units
      }
    }

    invariant placed.size == requests.size
      and every turn in done..turns.size { placed[turns[turn]] == 0 }
    invariant every other, year in placed {
      year == 0
        or Int(from) <= year < Int(from) + booked.size
          and (done == turns.size or requests[other].regrow_by <= requests[turns[done]].regrow_by)
    }

    invariant every space: Need {
      if requests.all(each => each.least_space == space) { is_tally(booked, placed, space, from) }
    }

    Request { regrow_by, need, least_space } = requests[at]
    last = max(Int(regrow_by) - Int(from), 0)
    booked.grow_to(last + 1, Load {})
    prove if requests.all(each => each.least_space == least_space) {
      is_tally(booked, placed, least_space, from)
    }

    wait = best_year(booked[..=last], requests[at], field) else {
      prove every choice: [Year] {
        if requests.all(each => each.least_space == least_space) {
          not is_roomy(choice, requests.map(each => each.regrow_by), least_space, field, from)
        }
      } by {
        none_is_roomy(
          choice,
          requests.map(each => each.regrow_by),
          least_space,
          field,
          from,
          placed,
          at,
        )
      }

      fail NoYear { position: at }
    }

    booked[wait] = Load {
      need: booked[wait].need + need,
      least_space: booked[wait].least_space + least_space,
    }

    spec placed = placed.with_item_at(at, Int(from) + wait)
    spec before = years
    years[at] = Year(Int(from) + wait)
    prove every later in Int(from) + 1..=9999 {
      booked_in(later, requests, years, requests.size)
        == booked_in(later, requests, before, requests.size)
          + if later == Int(years[at]) { need } else { 0 }
    } by {
      one_moves(later, requests, before, at, years[at], requests.size)
    }
  }

  years
}
