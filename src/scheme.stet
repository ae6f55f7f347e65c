// The risk that a collection runs with a given number of plants.
import ./collection { Collection }
import ./percent { Millionths }
import ./plot { Harvest, Plants, Plot, max_plants }
import ./risk

// How every collection is regrown.
pub data Scheme { harvest: Harvest, regrowings: Size }

pub fn Scheme.plot(self, collection: Collection, plants: Plants) -> Plot {
  Collection { frequency, pollination, .. } = collection
  Plot { frequency, pollination, harvest: @harvest, plants }
}

// For claims, the plot that these plants make, if any.
spec fn Scheme.plot_if_any(self, collection: Collection, plants: Int) -> Plot? {
  if not (1 <= plants <= max_plants) { return none }
  Plot {
    frequency: collection.frequency,
    pollination: collection.pollination,
    harvest: @harvest,
    plants,
  }
}

// With these plants, the exact chance of loss is above this many millionths.
pub spec fn Scheme.exceeds(self, collection: Collection, plants: Int, millionths: Int) -> Bool {
  plot = @plot_if_any(collection, plants) else return percent.million > millionths
  risk.exceeds(plot, @regrowings, millionths)
}

pub spec fn Scheme.leeway(self, collection: Collection, plants: Int) -> Int {
  if @plot_if_any(collection, plants) is some(plot) { risk.leeway(plot, @regrowings) } else { 0 }
}

// `chance` is the exact chance of loss, rounded up, and is otherwise too high by at most the
// leeway.
pub spec fn Scheme.is_risk(self, collection: Collection, plants: Int, chance: Int) -> Bool {
  not @exceeds(collection, plants, chance)
    and @exceeds(collection, plants, chance - 1 - @leeway(collection, plants))
}

// A collection that isn't regrown loses its variant when its stored seed dies.
pub fn Scheme.risk(self, collection: Collection, plants: Size) -> Millionths {
  claim @is_risk(collection, plants, result)
  claim @known_risk(collection, plants) == result

  if plants == 0 { percent.million } else { risk.after(@plot(collection, plants), @regrowings) }
}

pub spec fn Scheme.known_risk(self, collection: Collection, plants: Size) -> Millionths? {
  if plants == 0 { return percent.million }
  risk.known(try @plot_if_any(collection, plants), @regrowings)
}

pub spec fn Scheme.meets(self, collection: Collection, plants: Size, level: Int) -> Bool {
  @known_risk(collection, plants) is some(chance) and chance <= level
}

pub spec fn Scheme.misses(self, collection: Collection, plants: Size, level: Int) -> Bool {
  @known_risk(collection, plants) is some(chance) and chance > level
}

// More plants never raise the risk, up to this many. The claims that need this have it as a
// condition, since it's only tested, and the leeway can break it near a trillion plants.
pub spec fn Scheme.never_rises(self, collection: Collection, most_plants: Int) -> Bool {
  every fewer: Size, more: Size {
    if fewer <= more <= most_plants and @known_risk(collection, fewer) is some(chance) {
      not @misses(collection, more, chance)
    }
  }
}
