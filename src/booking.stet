// Chooses the year in which each collection is regrown. That's as late as there's room for it,
// since each regrowing costs variety.
import ./collection { Space }
import ./year { Year }

part proofs/booking

// Space in ten-thousandths, which may be far more than any field has.
pub type Need = i128 where it >= 0

// The collection's year has to hold `least_space`, which is the space for its least plants.
pub data Request { regrow_by: Year, need: Need, least_space: Need } where least_space <= need

// The totals of the requests that are booked in one year.
data Load { need: Need = 0, least_space: Need = 0 } where least_space <= need

// None of the years of the request at `position` can hold its least plants.
pub data NoYear { position: Size }

fn Load.can_hold(self, request: Request, field: Space) -> Bool {
  @least_space + request.least_space <= field.units
}

fn Load.plus(self, request: Request) -> Load {
  Load { need: @need + request.need, least_space: @least_space + request.least_space }
}

// `booked` has the loads so far in each of a collection's years, and the result is a position in
// it.
fn best_year(booked: [Load], request: Request, field: Space) -> Size? {
  // It's a year that can hold the least plants, if there is one.
  claim if result is some(at) {
    at < booked.size and booked[at].least_space + request.least_space <= field.units
  }

  claim if result is none {
    every load in booked { load.least_space + request.least_space > field.units }
  }

  // No later year has room for the need. If this one hasn't either, none has, and it's the latest
  // with the lowest need among those that can hold the least plants.
  claim if result is some(at) {
    every later in at + 1..booked.size { booked[later].need + request.need > field.units }
  }

  claim if result is some(at) and booked[at].need + request.need > field.units {
    every other, load in booked {
      load.least_space + request.least_space > field.units
        or load.need > booked[at].need
        or load.need == booked[at].need and other <= at
    }
  }

  // A year with room for the whole need can hold the least plants too.
  if booked.find_last_where(load => load.need + request.need <= field.units) is some(latest) {
    return latest
  }

  // A small planting is better than letting the seed die.
  lightest = try booked.min_by(load => (not load.can_hold(request, field), load.need))
  booked.find_last_where(load => load.can_hold(request, field) and load.need == lightest.need)
}

// The needs in `year` of the first `count` requests.
pub spec fn booked_in(year: Int, requests: [Request], years: [Year], count: Int) -> Int {
  claim result >= 0

  if not (0 < count <= min(requests.size, years.size)) { return 0 }
  booked_in(year, requests, years, count - 1)
    + if Int(years[count - 1]) == year { requests[count - 1].need } else { 0 }
}

// This choice gives each collection one of its own years, and `space` in it.
pub spec fn is_roomy(
  choice: [Year],
  deadlines: [Year],
  space: Int,
  field: Space,
  from: Year,
) -> Bool {
  choice.size == deadlines.size and every at, year in choice {
    from <= year <= max(deadlines[at], from) and choice.count_of(year) * space <= field.units
  }
}

// Returns the year of each request, or fails with the first to take its turn and find none.
pub fn book(requests: [Request], field: Space, from: Year) -> List<Year> {
  claim if succeeds { result.size == requests.size }
  claim if succeeds {
    every at, request in requests { from <= result[at] <= max(request.regrow_by, from) }
  }

  // None is sown earlier than is needed: no later year of its own has room left for it.
  claim if succeeds {
    every at, request in requests {
      every later in Int(result[at]) + 1..=Int(request.regrow_by) {
        booked_in(later, requests, result, requests.size) + request.need > field.units
      }
    }
  }

  // Only least plants can be refused. If all take the same space, no other choice would hold them.
  claim if fails { requests.any(each => each.least_space > 0) }
  claim every space: Need, choice: [Year] {
    if fails and requests.all(each => each.least_space == space) {
      not is_roomy(choice, requests.map(each => each.regrow_by), space, field, from)
    }
  }

  turns = requests.sorted_indexes((a, b) => (a.regrow_by, -a.need) < (b.regrow_by, -b.need))
  var years = List<Year?>.filled(requests.size, none), loads = List<Load>()
  for done, at in turns {
    // Each is booked once, and those that expire sooner go first. A refusal rests on that.
    invariant follows_turns(years, requests, turns, done)

    // So `best_year` can judge a year by its load alone.
    invariant loads_match(loads, years, requests, from)

    // Loads only grow, so a year that had no room for a request never comes to have it.
    invariant none_is_early(years, requests, field, from)

    request = requests[at]
    last = max(Int(request.regrow_by) - Int(from), 0)
    loads.grow_to(last + 1, Load {})
    prove loads_match(loads, years, requests, from)
    wait = best_year(loads[..=last], request, field) else {
      proof no_choice_is_roomy(loads, years, requests, at, field, from)
      fail NoYear { position: at }
    }

    year = Year(Int(from) + wait)
    proof one_more_booked(years, requests, at, year)
    loads[wait] = loads[wait].plus(request)
    years[at] = year
  }

  years.map(year => year else panic("every request has had its turn"))
}
