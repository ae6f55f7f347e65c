import ./ancestors
import ./collection { Amount, Target }
import ./plot { Frequency, Harvest, Plot, Pollination }
import ./samples { Sample, collections_of, common, hopeless }

const rare = Sample { ..common, frequency: :one_in_5 }
const very_rare = Sample { ..common, frequency: :one_in_ten_million }

// A generated field has this many steps of space, and each test chooses the size of a step.
type Steps = Int where 0 <= it <= 24

type Few = Int where 1 <= it <= 6

// Just the space for `least` plants of each.
fn space_for(least: Size, collections: [Collection]) -> Space {
  Amount.units(collections.sum(each => least * each.plant_space.units))
}

fn shortfall(collection: Collection, chance: Millionths) -> Millionths {
  if chance > collection.target.chance { chance } else { 0 }
}

// Tries every sharing that gives each at least `least` plants, and returns the lowest that the
// highest risk among the misses can be.
fn best_possible(collections: [Collection], room: Int, scheme: Scheme, least: Size) -> Millionths {
  first = collections.first() else return 0
  var best: Millionths = percent.million
  for plants in least..=room / first.plant_space.units {
    others = best_possible(collections[1..], room - plants * first.plant_space.units, scheme, least)
    best = min(best, max(shortfall(first, scheme.risk(first, plants)), others))
  }

  best
}

test "no other sharing that gives all the least plants leaves the worst-off safer" (
  samples: [Sample; 3],
  few: Few,
  steps: Steps,
  harvest: Harvest,
) {
  (least, step): (LeastPlants, Space) = each((0, 0.5), (few, 0.25))
  collections = collections_of(samples)
  scheme = Scheme { harvest, regrowings: 1 }
  field = space_for(least, collections) + step * steps
  plan = share(collections, field, Finder(scheme), least)
  worst = plan.allotments.map(each => shortfall(each.collection, each.risk)).max()
  expect worst == best_possible(collections, field.units, scheme, least)
}

// Tries every choice of collections, and returns the most that need a plant and could each have
// one.
fn most_first_plants(collections: [Collection], room: Int) -> Int {
  first = collections.first() else return 0
  without = most_first_plants(collections[1..], room)
  if first.target.chance == percent.million or first.plant_space.units > room { return without }
  max(without, 1 + most_first_plants(collections[1..], room - first.plant_space.units))
}

test "no other sharing gives a plant to more collections" (samples: [Sample; 6], steps: Steps) {
  collections = collections_of(samples)
  field = Amount(0.25) * steps
  plan = share(collections, field, Finder(Scheme { harvest: :one_seed, regrowings: 1 }))
  expect plan.allotments.count(each => each.plants > 0)
    == most_first_plants(collections, field.units)
}

test "no collection gets more than the least plants unless its target needs them" (
  samples: [Sample; 4],
  few: Few,
  steps: Steps,
) {
  (least, step): (LeastPlants, Space) = each((0, 1), (few, 1.25))
  collections = collections_of(samples)
  scheme = Scheme { harvest: each(Harvest.all), regrowings: 1 }
  field = space_for(least, collections) + step * steps
  for each in share(collections, field, Finder(scheme), least).allotments {
    expect each.plants == least
      or scheme.risk(each.collection, each.plants - 1) > each.collection.target.chance
  }
}

// Gives out every plant singly, with no leaps.
fn plant_by_plant(
  collections: [Collection],
  field: Space,
  scheme: Scheme,
  least: Size,
) -> List<Int> {
  var plants = List.filled(collections.size, Int(least)), spare: Amount = field
  for collection in collections { spare -= collection.plant_space * least }
  loop {
    var candidates = List<(Int, Int, Int)>(), unplanted = List<(Int, Int)>()
    for at, collection in collections {
      chance = scheme.risk(collection, plants[at])
      if chance > collection.target.chance and collection.plant_space <= spare {
        candidates.push((-chance, plants[at], at))
        if plants[at] == 0 { unplanted.push((collection.plant_space.units, at)) }
      }
    }

    (_, _, neediest) = candidates.min() else return plants
    chosen = if unplanted.min() is some((_, smallest)) { smallest } else { neediest }
    plants[chosen] += 1
    spare -= collections[chosen].plant_space
  }
}

test "leaping gives the same plan as single plants do" (
  samples: [Sample; 4],
  few: Few,
  steps: Steps,
  harvest: Harvest,
) {
  least: LeastPlants = each(0, few)
  collections = collections_of(samples)
  scheme = Scheme { harvest, regrowings: 1 }
  field = space_for(least, collections) + Amount(1.25) * steps
  expect share(collections, field, Finder(scheme), least).allotments.map(each => Int(each.plants))
    == plant_by_plant(collections, field, scheme, least)
}

test "a huge field of tiny plants is shared in leaps, even after a large plant runs out of room" {
  [tiny, large] = collections_of([very_rare, rare]) else panic("there are two")
  collections = [
    Collection { ..tiny, plant_space: 0.0001, target: Target { chance: 1 } },
    Collection { ..large, plant_space: 1000, target: Target { chance: 1 } },
  ]
  plan = share(collections, 1900, Finder(Scheme { harvest: :one_seed, regrowings: 1 }))
  expect plan.allotments.map(each => Int(each.plants)) == [9_000_000, 1]
}

test "a huge field is shared in leaps, even while every risk rounds to the same level" {
  collections =
    collections_of([common, common]).map(each => Collection { ..each, frequency: hopeless })
  (field, expected): (Space, List<Int>) = each(
    (2_000_000_001, [1_000_000_001, 1_000_000_000]),
    (900_000_000_000_000, [max_plants, max_plants]),
  )
  plan = share(collections, field, Finder(Scheme { harvest: :one_seed, regrowings: 1 }))
  expect plan.allotments.map(each => Int(each.plants)) == expected
}

test "past 100 plants or 20 regrowings, each verdict is the one that tracing ancestors gives" {
  set_time_limit(120s)
  (whole, field, regrowings): (Int, Space, Size) = each((150, 650, 2), (7, 150, 21))
  harvest = each(Harvest.all)
  kinds: List<(Pollination, Millionths)> = [(:crossing, 400_000), (:crossing, 1), (:selfing, 1)]
  collections = kinds.map(((pollination, chance)) => Collection {
    name: "{pollination} {chance}",
    frequency: Frequency { parts: 1, whole },
    pollination,
    target: Target { chance },
    plant_space: 1,
  })

  plan = share(collections, field, Finder(Scheme { harvest, regrowings }))
  expect regrowings > 20 or plan.allotments.all(each => each.plants > 100)
  expect plan.misses().size == 2
  for allotment in plan.allotments {
    Collection { frequency, pollination, target, .. } = allotment.collection
    plot = Plot { frequency, pollination, harvest, plants: allotment.plants }
    expected = ancestors.risk_of(plot, regrowings)
    expect allotment.risk == expected
    expect plan.misses().has(allotment) == (expected > target.chance)
  }
}

fn plants_given(samples: [Sample], field: Space, least: LeastPlants = 0) -> List<Int> {
  plan = share(
    collections_of(samples),
    field,
    Finder(Scheme { harvest: :one_seed, regrowings: 3 }),
    least,
  )
  plan.allotments.map(each => Int(each.plants))
}

// Two plants at 1/2 meet 25% exactly, and it takes seven at 1/5.
expect plants_given([common, rare], 100) == [2, 7]
expect plants_given([common, rare], 6) == [2, 4]
expect plants_given([rare, rare], 5) == [3, 2]
expect plants_given([rare, rare], 0) == [0, 0]
expect plants_given([], 5) == []

// Everyone gets one plant before a variant whose risk still rounds to 100% gets a second.
expect plants_given([very_rare, common], 2) == [1, 1]

// The smallest plant is the first to be sown, but a later tie goes to the first listed.
expect plants_given([common, Sample { ..common, plant_space: :three_quarters }], 1) == [0, 1]
expect plants_given([common, Sample { ..common, plant_space: :three_quarters }], 2.75) == [2, 1]

// Space that's too small for a large plant goes to a smaller one.
expect plants_given([Sample { ..rare, plant_space: :five }, common], 9) == [1, 2]

// All get the least plants, even with a target that's met sooner or by none, and however large.
expect plants_given([common, rare], 100, least: 4) == [4, 7]
expect plants_given([Sample { ..rare, target: :percent_100 }], 100, least: 4) == [4]
expect plants_given([Sample { ..common, plant_space: :five }, rare], 25, least: 4) == [4, 5]
expect plants_given([], 0, least: 1000) == []

// They may fill the field exactly, but no more.
expect plants_given([common, rare], 2000, least: 1000) == [1000, 1000]
expect plants_given([common, rare], 1999.9999, least: 1000) fails Crowded { room: 999 }
expect plants_given([common], 0, least: 1) fails Crowded { room: 0 }

test "least plants whose space is far too large for 64 bits are refused" {
  most = Amount.units(Int.max_value())
  huge = collections_of([common, rare]).map(each => Collection { ..each, plant_space: most })
  scheme = Scheme { harvest: :one_seed, regrowings: 1 }
  expect share(huge, most, Finder(scheme), 1000) fails Crowded { room: 0 }
  expect share(huge[..1], most, Finder(scheme), 2) fails Crowded { room: 1 }
}

test "a field that's just too small for the least plants has room for one fewer" (
  samples: [Sample; 3],
  least: Few,
) {
  field = space_for(least, collections_of(samples)) - 0.0001
  expect plants_given(samples, field, least) fails Crowded { room } and room == least - 1
}
