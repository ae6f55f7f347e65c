import ./ancestors
import ./collection { Target }
import ./plot { Frequency, Harvest, Pollination }
import ./samples { SmallPlot }

fn collection_with(frequency: Frequency, pollination: Pollination) -> Collection {
  Collection { name: "a", frequency, pollination, target: Target { chance: 1 }, plant_space: 1 }
}

test "finds what counting up from no plants finds" (
  samples: [(SmallPlot, Millionths); 3],
  harvest: Harvest,
) {
  scheme = Scheme { harvest, regrowings: 2 }
  goals = samples.map(((sample, level)) => Goal {
    collection: collection_with(sample.plot().frequency, sample.pollination),
    level,
    most_plants: sample.plants,
  })

  for at, found in Finder(scheme).fewest_plants(goals) {
    Goal { collection, level, most_plants } = goals[at]
    risks = List.filled_by(most_plants + 1, plants => scheme.risk(collection, plants))
    expect found == risks.find_where(chance => chance <= level)
  }
}

// ln(0.05) / ln(1 - 1/1,000,000) is 2,995,730.8.
test "very rare variants" {
  goals = [1_000_000, Int.max_value()].map(whole => Goal {
    collection: collection_with(Frequency { parts: 1, whole }, :selfing),
    level: 50_000,
  })

  found = Finder(Scheme { harvest: :one_seed, regrowings: 5 }).fewest_plants(goals)
  expect found[0] == 2_995_731 and found[1] is none
}

test "hundreds of plants are just enough, by tracing ancestors" {
  scheme = Scheme { harvest: each(Harvest.all), regrowings: 3 }
  collection = collection_with(Frequency { parts: 1, whole: 50 }, each(Pollination.all))
  [some(plants)] = Finder(scheme).fewest_plants([Goal { collection, level: 50_000 }])
    else panic("some number of plants is enough")
  expect plants > 100
  expect ancestors.risk_of(scheme.plot(collection, plants), 3) <= 50_000
  expect ancestors.risk_of(scheme.plot(collection, plants - 1), 3) > 50_000
}

// Here a plant lowers the chance by less than the bounds are apart, so the leeway comes and goes.
test "near a trillion plants the risk can rise a millionth, and the plants found are still enough" {
  scheme = Scheme { harvest: :pooled, regrowings: 5 }
  collection = collection_with(Frequency { parts: 1, whole: 17_500_000_000 }, :selfing)
  expect scheme.risk(collection, 901_873_720_775) == 1
  expect scheme.risk(collection, 901_873_720_776) == 2
  [some(plants)] = Finder(scheme).fewest_plants([Goal { collection, level: 1 }])
    else panic("some number of plants is enough")
  expect scheme.risk(collection, plants) == 1 and scheme.risk(collection, plants - 1) == 2
}
