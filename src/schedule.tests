import ./collection { Amount, Collection }
import ./plot { Harvest }
import ./samples { Sample, SampleSpace, common, hopeless, stocks_of }

// It needs few plants, so that its need can be counted, and often fits in a small field.
type EasySample = Sample where it.frequency.whole <= 5 and it.target.chance >= 300_000

type SmallField = Int where 0 <= it <= 16

// Counts up from the least plants.
fn counted_need(collection: Collection, scheme: Scheme, least: LeastPlants) -> Int {
  var plants: Int = least
  while scheme.risk(collection, plants) > collection.target.chance { plants += 1 }
  plants * collection.plant_space.units
}

test "each year has the plan for those that are booked in it, and every miss is listed" (
  samples: [EasySample; 6],
  space: SmallField,
  harvest: Harvest,
) {
  least = each(0, 1, 3)
  stocks = stocks_of(samples)
  scheme = Scheme { harvest, regrowings: 1 }
  field = Amount(space + 4 * least)
  counted = stocks.map(each => Request {
    regrow_by: each.regrow_by,
    need: if least == 0 and each.collection.plant_space > field {
      0
    } else {
      counted_need(each.collection, scheme, least)
    },
    least_space: least * each.collection.plant_space.units,
  })

  booked = booking.book(counted, field, 2027) catch unbooked {
    expect spread(stocks, field, scheme, 2027, least) fails refusal
      and refusal.name == "{unbooked.position}"
      and Int(refusal.last_year) == max(samples[unbooked.position].regrow_by, 2027)
    return
  }

  var expected = List<(Int, List<Allotment>)>(), missed = List<(Int, Name, Int)>()
  for year in 2027..=2030 {
    var own = List<Collection>()
    for at, stock in stocks {
      if Int(booked[at]) == year { own.push(stock.collection) }
    }

    if own.is_empty() { continue }
    alone = plan.share(own, field, Finder(scheme), least)
    expected.push((year, alone.allotments))
    for miss in alone.misses() { missed.push((-miss.risk, miss.collection.name, year)) }

    // A year whose needs fit has no miss.
    expect alone.misses().is_empty()
      == (own.sum(each => counted_need(each, scheme, least)) <= field.units)
  }

  schedule = spread(stocks, field, scheme, 2027, least)
  expect schedule.seasons.map(each => (Int(each.year), each.plan.allotments)) == expected
  expect schedule.misses()
      .map(each => (-each.allotment.risk, each.allotment.collection.name, Int(each.year)))
    == missed.sorted()
}

const usual = Scheme { harvest: :one_seed, regrowings: 5 }

// This needs two plants, or six at 1/5.
const easy = Sample { ..common, target: :percent_30 }

test "misses that tie are in the list's order, whatever their years" {
  stocks = stocks_of([2029, 2027, 2028].map(regrow_by => Sample { ..easy, regrow_by }))
  expect spread(stocks, 1, usual, 2027).misses().map(each => (each.position, Int(each.year)))
    == [(0, 2029), (1, 2027), (2, 2028)]
}

fn hopeless_stock(plant_space: PlantSpace) -> Stock {
  stock = stocks_of([easy])[0]
  Stock { ..stock, collection: Collection { ..stock.collection, frequency: hopeless, plant_space } }
}

fn positions_by_year(
  stocks: [Stock],
  field: Space,
  least: LeastPlants = 0,
) -> List<(Int, List<Size>)> {
  spread(stocks, field, usual, 2027, least).seasons.map(each => (Int(each.year), each.positions))
}

test "a collection that needs more plants than a plan can give counts as just that many" {
  stocks = [hopeless_stock(1)] + stocks_of([easy])
  expect positions_by_year(stocks, Amount(max_plants + 2)) == [(2028, [0, 1])]
  expect positions_by_year(stocks, Amount(max_plants + 1)) == [(2027, [1]), (2028, [0])]
}

test "needs that are far too large for 64 bits are still told apart" {
  stocks = [1, 2, 0].map(less => hopeless_stock(Amount.units(Int.max_value() - less)))
  expect positions_by_year(stocks, Amount.units(Int.max_value())) == [(2027, [0, 1]), (2028, [2])]
}

test "a need is the space for the least plants if that's more, even with a target of 100%" {
  stocks = stocks_of([Sample { ..easy, target: :percent_100, plant_space: :five }, easy])
  expect positions_by_year(stocks, 60, least: 10) == [(2028, [0, 1])]
  expect positions_by_year(stocks, 59, least: 10) == [(2027, [1]), (2028, [0])]
}

test "needs that the least plants make equal are booked as listed" {
  stocks = stocks_of([easy, Sample { ..easy, frequency: :one_in_5 }])
  expect positions_by_year(stocks, 7) == [(2027, [0]), (2028, [1])]
  expect positions_by_year(stocks, 7, least: 6) == [(2027, [1]), (2028, [0])]
}

test "a plant that's larger than the field needs nothing, but one that just fills it does" {
  stocks = stocks_of([Sample { ..easy, plant_space: :five }, easy])
  expect positions_by_year(stocks, 4.9999) == [(2028, [0, 1])]
  expect positions_by_year(stocks, 5) == [(2027, [1]), (2028, [0])]
}

test "with least plants, a plant that's larger than the field is refused, in its whole need's turn" {
  large = Sample { ..easy, plant_space: :five }
  stocks = stocks_of([large, Sample { ..large, frequency: :one_in_5 }])
  expect positions_by_year(stocks, 4, least: 1) fails Refusal {
    name: "1",
    last_year: 2028,
    room: 0,
  }
}

test "a refusal names the first collection that has no year, and the last of its years" {
  stocks = stocks_of(List.filled(5, Sample { ..easy, regrow_by: 2029 }))
  expect positions_by_year(stocks, 19, least: 10) fails Refusal {
    name: "3",
    last_year: 2029,
    room: 9,
  }
}

const single = Scheme { harvest: :one_seed, regrowings: 0 }

fn refusal_of(stocks: [Stock], field: Space, least: LeastPlants) -> Refusal? {
  _ = spread(stocks, field, single, 2027, least) catch refusal { return refusal }
  none
}

test "a refusal has room for the largest number below that gives a schedule" (
  samples: [EasySample; 7],
  space: SmallField,
) {
  stocks = stocks_of(samples)
  var largest = 0
  for least in 0..=8 {
    if refusal_of(stocks, Amount(space), least) is some(refusal) {
      expect least > 0 and refusal.room == largest
    } else {
      largest = least
    }
  }
}

// Tries every choice of years. `left` has the room in each, from 2027 on.
fn could_fit(stocks: [Stock], least: LeastPlants, left: [Int]) -> Bool {
  first = stocks.first() else return true
  for wait in 0..=max(Int(first.regrow_by) - 2027, 0) {
    var after = copy left
    after[wait] -= least * first.collection.plant_space.units
    if after[wait] >= 0 and could_fit(stocks[1..], least, after) { return true }
  }

  false
}

test "with equal plant spaces, a schedule is refused just when no choice of years would do" (
  samples: [EasySample; 7],
  plant_space: SampleSpace,
  space: SmallField,
) {
  stocks = stocks_of(samples.map(each => Sample { ..each, plant_space }))
  field = Amount(space)
  for least in 0..=4 {
    expect (refusal_of(stocks, field, least) is none) == could_fit(stocks, least, [field.units; 4])
  }
}

// One whose plant is larger than the field would miss in any year, so it isn't counted.
test "none misses its target in a shared field while one of its years stands empty" (
  samples: [EasySample; 7],
) {
  stocks = stocks_of(samples)
  field = Amount(each(2, 4, 5, 8))
  least = each(0, 1)
  schedule = spread(stocks, field, single, 2027, least) catch _ { return }
  sown = schedule.seasons.flat_map(each => each.sowings()).filter(each => each.allotment.plants > 0)
  for Sowing { position, year, allotment } in schedule.misses() {
    is_shared = sown.any(other => other.year == year and other.position != position)
    if is_shared and allotment.collection.plant_space <= field {
      for own_year in 2027..=Int(stocks[position].regrow_by) {
        expect sown.any(other => Int(other.year) == own_year)
      }
    }
  }
}
