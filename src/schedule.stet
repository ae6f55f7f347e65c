// Spreads the regrowing over several years. Each collection is booked in one year, and each year's
// field is then shared as a plan shares it.
import ./booking { Need, Request }
import ./collection { Space, Stock }
import ./needs { Finder, Goal }
import ./plan { Allotment, Plan }
import ./plot { max_plants }
import ./scheme { Scheme }
import ./year { Year }

// One year's planting. `positions` says where each of the plan's collections is in the list.
pub data Season { year: Year, positions: List<Size>, plan: Plan }

// Only the years that have a collection are here, and the earliest is first.
pub type Schedule {
  pub readonly stocks: List<Stock>,
  pub readonly scheme: Scheme,
  pub readonly seasons: List<Season>,
}

fn requests(stocks: [Stock], scheme: Scheme) -> List<Request> {
  goals =
    stocks.map(each => Goal { collection: each.collection, level: each.collection.target.chance })
  fewest = Finder(scheme).fewest_plants(goals)
  List.filled_by(stocks.size, at => Request {
    regrow_by: stocks[at].regrow_by,
    need: i128(fewest[at] else max_plants) * stocks[at].collection.plant_space.units,
  })
}

pub fn spread(stocks: [Stock], field: Space, scheme: Scheme, from: Year) -> Schedule {
  booked = booking.book(requests(stocks, scheme), field, from)
  var years = booked.sorted(), seasons = List<Season>()
  years.dedup()
  for year in years {
    var positions = List<Size>()
    for at, own_year in booked {
      if own_year == year { positions.push(at) }
    }

    collections = positions.map(at => stocks[at].collection)
    seasons.push(Season { year, positions, plan: plan.share(collections, field, scheme) })
  }

  Schedule { stocks, scheme, seasons }
}

// What the collection at `position` in the list is given, and when.
pub data Sowing { position: Size, year: Year, allotment: Allotment }

fn Season.sowings(self) -> List<Sowing> {
  List.filled_by(@positions.size, row => Sowing {
    position: @positions[row],
    year: @year,
    allotment: @plan.allotments[row],
  })
}

// Returns the misses of all years. The likeliest loss is first, and ties are in the list's order.
pub fn Schedule.misses(self) -> List<Sowing> {
  @seasons
    .flat_map(season => season.sowings())
    .filter(each => each.allotment.misses_target())
    .sorted_by(each => (-each.allotment.risk, each.position))
}
