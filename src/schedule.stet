// Spreads the regrowing over several years. Each collection is booked in one year, and each year's
// field is then shared as a plan shares it.
import parallel
import ./booking { Need, Request }
import ./collection { Space, Stock }
import ./needs { Finder, Goal }
import ./plan { Allotment, Plan }
import ./plot { max_plants }
import ./scheme { Scheme }
import ./year { Year }

// One year's planting. `positions` says where each of the plan's collections is in the list.
pub data Season { year: Year, positions: List<Size>, plan: Plan }

// Only the years that have a collection are here, and the earliest is first.
pub type Schedule {
  pub readonly stocks: List<Stock>,
  pub readonly scheme: Scheme,
  pub readonly seasons: List<Season>,
  pub readonly finder: Finder,  // It has already searched for the plants that each needs.
}

fn requests(stocks: [Stock], edit finder: Finder) -> List<Request> {
  goals =
    stocks.map(each => Goal { collection: each.collection, level: each.collection.target.chance })
  fewest = finder.fewest_plants(goals)
  List.filled_by(stocks.size, at => Request {
    regrow_by: stocks[at].regrow_by,
    need: i128(fewest[at] else max_plants) * stocks[at].collection.plant_space.units,
  })
}

fn season(year: Year, stocks: [Stock], booked: [Year], field: Space, finder: Finder) -> Season {
  var positions = List<Size>()
  for at, own_year in booked {
    if own_year == year { positions.push(at) }
  }

  collections = positions.map(at => stocks[at].collection)
  Season { year, positions, plan: plan.share(collections, field, finder.scheme, finder) }
}

pub fn spread(stocks: [Stock], field: Space, scheme: Scheme, from: Year) -> Schedule {
  var finder = Finder(scheme)
  booked = booking.book(requests(stocks, edit finder), field, from)
  var years = booked.sorted()
  years.dedup()

  // One year has too few collections to keep every core busy.
  seasons = parallel.map(years, year => season(year, stocks, booked, field, finder))
  Schedule { stocks, scheme, seasons, finder }
}

// What the collection at `position` in the list is given, and when.
pub data Sowing { position: Size, year: Year, allotment: Allotment }

fn Season.sowings(self) -> List<Sowing> {
  List.filled_by(@positions.size, row => Sowing {
    position: @positions[row],
    year: @year,
    allotment: @plan.allotments[row],
  })
}

// Returns the misses of all years. The likeliest loss is first, and ties are in the list's order.
pub fn Schedule.misses(self) -> List<Sowing> {
  @seasons
    .flat_map(each => each.sowings())
    .filter(each => each.allotment.misses_target())
    .sorted_by(each => (-each.allotment.risk, each.position))
}
