// Shares a field among collections. Each plant goes to the collection that's likeliest to lose its
// variant, among those that still miss their targets and have room for one.
import ./collection { Collection, Space }
import ./percent { Millionths }
import ./plot { max_plants }
import ./scheme { Scheme }

pub data Allotment { collection: Collection, plants: Size, risk: Millionths }

pub fn Allotment.misses_target(self) -> Bool { @risk > @collection.target.chance }

fn Allotment.can_grow(self, spare: Space) -> Bool {
  @misses_target() and @collection.plant_space <= spare and @plants < max_plants
}

// The space that's planted, in ten-thousandths.
pub spec fn planted(allotments: [Allotment]) -> Int {
  allotments.sum(allotment => allotment.plants * allotment.collection.plant_space.units)
}

pub type Plan {
  pub readonly field: Space,
  pub readonly scheme: Scheme,
  pub readonly allotments: List<Allotment>,
  pub readonly spare: Space,
}
  // The plan never exceeds the field, since what's spare can't be negative.
  claim planted(@allotments) + @spare.units == @field.units

fn Plan.empty(collections: [Collection], field: Space, scheme: Scheme) -> Plan {
  allotments = collections.map(collection => {
    Allotment { collection, plants: 0, risk: scheme.risk(collection, 0) }
  })

  Plan { field, scheme, allotments, spare: field }
}

// A tie goes to the collection with the fewest plants, and then to the first in the list.
fn Plan.most_vulnerable(self) -> Size? {
  claim if result is some(at) { at < @allotments.size and @allotments[at].can_grow(@spare) }
  claim if result is none {
    every allotment in @allotments { not allotment.can_grow(@spare) }
  }

  at = try @allotments.find_min_by(each => (not each.can_grow(@spare), -each.risk, each.plants))
  if @allotments[at].can_grow(@spare) { at } else { none }
}

fn Plan.add_plant(edit self, at: Size) {
  proved require at < @allotments.size, @allotments[at].can_grow(@spare)

  Allotment { collection, plants, .. } = @allotments[at]
  @spare -= collection.plant_space
  @allotments[at] = Allotment {
    collection,
    plants: plants + 1,
    risk: @scheme.risk(collection, plants + 1),
  }
}

pub fn share(collections: [Collection], field: Space, scheme: Scheme) -> Plan {
  claim result.field == field and result.scheme == scheme

  // Every collection is in the plan, and its risk is the one for the plants that it's given.
  claim result.allotments.size == collections.size
  claim every at, allotment in result.allotments {
    allotment.collection == collections[at]
      and allotment.risk == scheme.risk(collections[at], allotment.plants)
  }

  // No collection misses its target while there's room for another of its plants.
  claim every allotment in result.allotments {
    allotment.risk <= allotment.collection.target.chance
      or allotment.collection.plant_space > result.spare
      or allotment.plants >= max_plants
  }

  var plan = Plan.empty(collections, field, scheme)
  while plan.most_vulnerable() is some(at) { plan.add_plant(at) }
  plan
}

// Returns those that miss their targets, the likeliest to lose its variant first.
pub fn Plan.misses(self) -> List<Allotment> {
  claim every allotment in @allotments {
    result.has(allotment) == (allotment.risk > allotment.collection.target.chance)
  }

  claim every allotment in result { @allotments.has(allotment) }

  @allotments.filter(each => each.misses_target()).sorted_by(each => -each.risk)
}
