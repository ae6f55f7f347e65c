// Spreads the regrowing over several years. Each collection is booked in one year, and each year's
// field is then shared as a plan shares it.
import parallel
import ./booking { Need, Request }
import ./collection { Name, PlantSpace, Space, Stock }
import ./needs { Finder, Goal }
import ./plan { Allotment, LeastPlants, Plan }
import ./plot { max_plants }
import ./scheme { Scheme }
import ./year { Year }

// One year's planting. `positions` says where each of the plan's collections is in the list.
pub type Season {
  pub readonly year: Year,
  pub readonly positions: List<Size>,
  pub readonly plan: Plan,
}
  claim @positions.size == @plan.allotments.size

  // They're in the list's order, and none is there twice.
  claim every row, at in @positions {
    every earlier in 0..row { @positions[earlier] < at }
  }

// Only the years that have a collection are here.
pub type Schedule {
  pub readonly stocks: List<Stock>,
  pub readonly scheme: Scheme,
  pub readonly seasons: List<Season>,
  pub readonly finder: Finder,  // It has already searched for the plants that each needs.
}
  // The earliest year is first, and each is there once.
  claim every index, each in @seasons {
    every earlier in 0..index { @seasons[earlier].year < each.year }
  }

  // Every collection is in exactly one year.
  claim every at in 0..@stocks.size {
    any each in @seasons { each.positions.has(at) }
  }
  claim every one in @seasons {
    every other in @seasons {
      every at in one.positions { one.year == other.year or not other.positions.has(at) }
    }
  }

  // A year's plan has just those collections.
  claim every each in @seasons {
    each.plan.scheme == @scheme and every row, at in each.positions {
      at < @stocks.size and each.plan.allotments[row].collection == @stocks[at].collection
    }
  }

// No year up to `last_year` can hold this collection's least plants. `room` is the largest number
// below those that gives a schedule.
pub data Refusal { name: Name, last_year: Year, room: LeastPlants }

pub Refusal is Shown {
  fn text(self) -> Text {
    "{@name} can't be sown by {Int(@last_year)}, as {plan.lack_of_room(@room)}"
  }
}

// What the collections ask of the field. None of it depends on the least plants, so it's worked out
// once, and can be booked with any number of those.
type Demand {
  stocks: List<Stock>,
  field: Space,
  from: Year,
  // The fewest plants that meet each target, or else the most that a plan gives.
  needed: List<Size>,
  finder: Finder,  // It knows the risks that were worked out on the way.
}
  claim @needed.size == @stocks.size

fn Demand.new(stocks: [Stock], field: Space, scheme: Scheme, from: Year) -> Demand {
  claim result.stocks == stocks and result.field == field and result.from == from
  claim result.finder.scheme == scheme

  var finder = Finder(scheme)
  goals = stocks.map(each => Goal.for_target(each.collection))
  needed = finder.fewest_plants(goals).map(fewest => fewest else max_plants)
  Demand { stocks, field, from, needed, finder }
}

fn Demand.requests(self, least_plants: LeastPlants) -> List<Request> {
  claim result.size == @stocks.size
  claim result.map(each => each.regrow_by) == @stocks.map(each => each.regrow_by)
  claim every at, stock in @stocks {
    result[at].regrow_by == stock.regrow_by
      and result[at].least_space == least_plants * stock.collection.plant_space.units
  }

  List.filled_by(@stocks.size, at => {
    plant = i128(@stocks[at].collection.plant_space.units)

    // It would keep others out of a year in which it can't be planted. With least plants it's
    // refused instead, and its need still sets its turn.
    is_left_out = least_plants == 0 and plant > @field.units
    Request {
      regrow_by: @stocks[at].regrow_by,
      need: if is_left_out { 0 } else { max(@needed[at], least_plants) * plant },
      least_space: least_plants * plant,
    }
  })
}

// Returns the year of each collection.
fn Demand.book(self, least_plants: LeastPlants) -> List<Year> {
  booking.book(@requests(least_plants), @field, @from)
}

fn Demand.can_book(self, least_plants: LeastPlants) -> Bool {
  claim result or least_plants > 0

  _ = @book(least_plants) catch _ { return false }
  true
}

// Returns the largest number of least plants below `refused` that gives a schedule. Each is tried,
// since a different number changes the bookings, and so fewer plants may not fit where more do.
fn Demand.room_below(self, refused: LeastPlants) -> LeastPlants {
  claim result == 0 or result < refused and @can_book(result)
  claim every more in result + 1..refused { not @can_book(more) }

  for fewer in reverse 1..refused {
    if @can_book(fewer) { return fewer }
  }

  0
}

// Booking found no year for the collection at `position`.
fn Demand.refusal(self, position: Size, least_plants: LeastPlants) -> Refusal {
  Stock { collection, regrow_by } = @stocks[position]
  Refusal {
    name: collection.name,
    last_year: max(regrow_by, @from),
    room: @room_below(least_plants),
  }
}

fn positions_in(year: Year, booked: [Year]) -> List<Size> {
  var positions = List<Size>()
  for at, own_year in booked {
    if own_year == year { positions.push(at) }
  }

  positions
}

fn Demand.season(self, year: Year, booked: [Year], least_plants: LeastPlants) -> Season {
  claim result.year == year and result.plan.field == @field and result.plan.scheme == @finder.scheme
  claim result.plan.least_plants == least_plants and result.plan.gives_most_first_plants()
  claim every at, own_year in booked { own_year != year or result.positions.has(at) }
  claim every row, at in result.positions {
    at < min(booked.size, @stocks.size)
      and booked[at] == year
      and result.plan.allotments[row].collection == @stocks[at].collection
  }

  positions = positions_in(year, booked)
  collections = positions.map(at => @stocks[at].collection)
  shared = plan.share(collections, @field, @finder, least_plants) catch _ {
    panic("booking leaves room for the least plants")
  }

  Season { year, positions, plan: shared }
}

// Fails if booking finds no year that can hold some collection's least plants.
pub fn spread(
  stocks: [Stock],
  field: Space,
  scheme: Scheme,
  from: Year,
  least_plants: LeastPlants = 0,
) -> Schedule {
  claim if succeeds { result.stocks == stocks and result.scheme == scheme }

  // No year is before the first. None is too late for a collection's seed, unless that's overdue.
  claim if succeeds {
    every each in result.seasons {
      each.year >= from and every at in each.positions {
        each.year <= stocks[at].regrow_by or stocks[at].regrow_by < from and each.year == from
      }
    }
  }

  // No year's planting exceeds the field.
  claim if succeeds {
    every each in result.seasons {
      each.plan.field == field and plan.planted_space(each.plan.allotments) <= field.units
    }
  }

  // Each year is shared with the same least plants, and so every collection has that many.
  claim if succeeds {
    every each in result.seasons { each.plan.least_plants == least_plants }
  }

  // No other sharing of a year's field gives a plant to more of its collections that need one.
  claim if succeeds {
    every each in result.seasons { each.plan.gives_most_first_plants() }
  }

  // Only the least plants can have a schedule refused.
  claim if fails { least_plants > 0 }

  // With equal plant spaces, it's refused only if no choice of years gives all the least plants.
  claim every plant: PlantSpace, years: [Year] {
    if fails and stocks.all(each => each.collection.plant_space == plant) {
      not booking.is_roomy(
        years,
        stocks.map(each => each.regrow_by),
        least_plants * plant.units,
        field,
        from,
      )
    }
  }

  // It's refused just when the demand can't be booked, and then has the demand's room. Runs that
  // differ only in their least plants have the same demand, so room_is_right can compare them.
  claim fails == not Demand(stocks, field, scheme, from).can_book(least_plants)
  claim if fails refusal {
    refusal.room == Demand(stocks, field, scheme, from).room_below(least_plants)
  }

  demand = Demand(stocks, field, scheme, from)
  booked = demand.book(least_plants) catch unbooked {
    fail demand.refusal(unbooked.position, least_plants)
  }

  var years = booked.sorted()
  years.dedup()

  // One year has too few collections to keep every core busy.
  seasons = parallel.map(years, year => demand.season(year, booked, least_plants))
  prove every at, year in booked {
    years.find(year) is some(index) and seasons[index].positions.has(at)
  }

  Schedule { stocks: demand.stocks, scheme, seasons, finder: demand.finder }
}

// A refusal gives the largest number below the least plants that isn't refused in its turn.
pub proof fn room_is_right(
  stocks: [Stock],
  field: Space,
  scheme: Scheme,
  from: Year,
  least_plants: LeastPlants,
  fewer: LeastPlants,
) {
  claim if spread(stocks, field, scheme, from, least_plants) fails refusal {
    refusal.room < least_plants
      and (if spread(stocks, field, scheme, from, fewer) fails _ { fewer != refusal.room })
      and if fewer < least_plants and spread(stocks, field, scheme, from, fewer) succeeds {
        fewer <= refusal.room
      }
  }
}

// What the collection at `position` in the list is given, and when.
pub data Sowing { position: Size, year: Year, allotment: Allotment }

fn Season.sowings(self) -> List<Sowing> {
  List.filled_by(@positions.size, row => Sowing {
    position: @positions[row],
    year: @year,
    allotment: @plan.allotments[row],
  })
}

// Returns the misses of all years. The likeliest loss is first, and ties are in the list's order.
pub fn Schedule.misses(self) -> List<Sowing> {
  // It has every collection whose risk is above its target, and no other.
  claim every each in @seasons {
    every row, allotment in each.plan.allotments {
      result.has(Sowing { position: each.positions[row], year: each.year, allotment })
        == (allotment.risk > allotment.collection.target.chance)
    }
  }

  claim every miss in result {
    any each in @seasons {
      each.year == miss.year and each.plan.allotments.has(miss.allotment)
    }
  }

  // None is left out whose exact chance of loss is above its target.
  claim every each in @seasons {
    every row, allotment in each.plan.allotments {
      if @scheme.exceeds(
        allotment.collection, allotment.plants, allotment.collection.target.chance,
      ) {
        result.has(Sowing { position: each.positions[row], year: each.year, allotment })
      }
    }
  }

  // No other is named, unless its plot is large and it's within a millionth of its target.
  claim every miss in result {
    @scheme.exceeds(
      miss.allotment.collection,
      miss.allotment.plants,
      miss.allotment.collection.target.chance
        - @scheme.leeway(miss.allotment.collection, miss.allotment.plants),
    )
  }

  @seasons
    .flat_map(each => each.sowings())
    .filter(each => each.allotment.misses_target())
    .sorted_by(each => (-each.allotment.risk, each.position))
}
