// The risk that a collection runs with a given number of plants.
import ./collection { Collection }
import ./percent { Millionths }
import ./plot { Harvest, Plants, Plot }
import ./risk

// How every collection is regrown.
pub data Scheme { harvest: Harvest, regrowings: Size }

pub fn Scheme.plot(self, collection: Collection, plants: Plants) -> Plot {
  Collection { frequency, pollination, .. } = collection
  Plot { frequency, pollination, harvest: @harvest, plants }
}

// A collection that isn't regrown loses its variant when its stored seed dies.
pub fn Scheme.risk(self, collection: Collection, plants: Size) -> Millionths {
  if plants == 0 { percent.million } else { risk.after(@plot(collection, plants), @regrowings) }
}
