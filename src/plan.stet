// Shares a field among collections. Each plant goes to the collection that's likeliest to lose its
// variant, among those that still miss their targets and have room for one.
import ./collection { Collection, Space }
import ./needs { Finder, Goal }
import ./percent { Millionths }
import ./plot { max_plants }
import ./scheme { Scheme }

pub data Allotment { collection: Collection, plants: Size, risk: Millionths }

pub fn Allotment.misses_target(self) -> Bool { @risk > @collection.target.chance }

fn Allotment.can_grow(self, spare: Space) -> Bool {
  @misses_target() and @collection.plant_space <= spare and @plants < max_plants
}

// The space that's planted, in ten-thousandths.
pub spec fn planted(allotments: [Allotment]) -> Int {
  allotments.sum(allotment => allotment.plants * allotment.collection.plant_space.units)
}

pub type Plan {
  pub readonly field: Space,
  pub readonly scheme: Scheme,
  pub readonly allotments: List<Allotment>,
  pub readonly spare: Space,
}
  // The plan never exceeds the field, since what's spare can't be negative.
  claim planted(@allotments) + @spare.units == @field.units

  // Each risk is the exact chance of loss for the plants that are given, rounded up.
  claim every allotment in @allotments {
    @scheme.is_risk(allotment.collection, allotment.plants, allotment.risk)
  }

fn Plan.empty(collections: [Collection], field: Space, scheme: Scheme) -> Plan {
  allotments = collections.map(collection => {
    Allotment { collection, plants: 0, risk: scheme.risk(collection, 0) }
  })

  Plan { field, scheme, allotments, spare: field }
}

// A tie goes to the collection with the fewest plants, and then to the first in the list.
fn Plan.most_vulnerable(self) -> Size? {
  claim if result is some(at) { at < @allotments.size and @allotments[at].can_grow(@spare) }
  claim if result is none {
    every allotment in @allotments { not allotment.can_grow(@spare) }
  }

  at = try @allotments.find_min_by(each => (not each.can_grow(@spare), -each.risk, each.plants))
  if @allotments[at].can_grow(@spare) { at } else { none }
}

fn Plan.add_plants(edit self, at: Size, extra: Size) {
  proved require at < @allotments.size
  proved require extra * @allotments[at].collection.plant_space.units <= @spare.units

  Allotment { collection, plants, .. } = @allotments[at]
  @spare -= collection.plant_space * extra
  @allotments[at] = Allotment {
    collection,
    plants: plants + extra,
    risk: @scheme.risk(collection, plants + extra),
  }
}

// A collection that can't grow is content with any risk.
fn Allotment.goal(self, level: Int, spare: Space) -> Goal {
  room = min(spare.units / @collection.plant_space.units, max_plants - @plants)
  Goal {
    collection: @collection,
    level: if @can_grow(spare) { max(level, @collection.target.chance) } else { percent.million },
    most_plants: @plants + room,
  }
}

// More plants for the allotment at a position, and the ten-thousandths of space that they take.
data Growth { at: Size, extra: Size, units: Int }

spec fn Plan.has_room_for(self, growths: [Growth]) -> Bool {
  growths.sum(growth => growth.units) <= @spare.units and every growth in growths {
    growth.at < @allotments.size
      and growth.units == growth.extra * @allotments[growth.at].collection.plant_space.units >= 0
  }
}

// A point in the order in which plants are given out. It's reached when no collection's risk is
// above `level`, and those at that level have `plants` plants. The second part matters for a very
// rare variant, whose risk can round to the same level for billions of plants.
data Mark { level: Millionths, plants: Size }

const marks_per_level = max_plants + 1

// At this mark the level is 0, so every collection has met its target.
const last_mark = percent.million * marks_per_level

fn Mark.numbered(number: Int) -> Mark {
  Mark { level: percent.million - number / marks_per_level, plants: number % marks_per_level }
}

// Returns each collection's plants at the mark, or none if one of them alone has no room.
fn Plan.plants_at(self, mark: Mark, edit finder: Finder) -> List<Size>? {
  to_reach = finder.fewest_plants(@allotments.map(each => each.goal(mark.level, @spare)))
  to_pass = finder.fewest_plants(@allotments.map(each => each.goal(mark.level - 1, @spare)))
  var plants = List<Size>()
  for at, reached in to_reach {
    tied = if to_pass[at] is some(passed) { min(passed, mark.plants) } else { mark.plants }
    plants.push(max(try reached, tied))
  }

  plants
}

// Returns what would bring the plan to the mark, or none if that doesn't fit.
fn Plan.growth_to(self, mark: Mark, edit finder: Finder) -> List<Growth>? {
  claim if result is some(growths) { @has_room_for(growths) }

  var growths = List<Growth>(), spare = @spare.units
  for at, plants in try @plants_at(mark, edit finder) {
    invariant @has_room_for(growths) and spare == @spare.units - growths.sum(each => each.units)

    extra = plants - @allotments[at].plants
    if extra <= 0 { continue }
    plant_units = @allotments[at].collection.plant_space.units
    if extra > spare / plant_units { return none }
    spare -= extra * plant_units
    growths.push(Growth { at, extra, units: extra * plant_units })
  }

  growths
}

// Finds the furthest mark that fits. Adding a plant at a time would pass through the same plan, but
// would work out the risk for every number of plants on the way.
fn Plan.longest_leap(self, edit finder: Finder) -> List<Growth> {
  claim @has_room_for(result)

  if @growth_to(Mark.numbered(last_mark), edit finder) is some(to_targets) { return to_targets }

  var best = List<Growth>(), fits = 0, too_far = last_mark
  while too_far - fits > 1 {
    middle = (fits + too_far) / 2
    if @growth_to(Mark.numbered(middle), edit finder) is some(growths) {
      best = growths
      fits = middle
    } else {
      too_far = middle
    }
  }

  best
}

fn Plan.leap(edit self, edit finder: Finder) {
  growths = @longest_leap(edit finder)
  for done, growth in growths {
    invariant @has_room_for(growths[done..])

    @add_plants(growth.at, growth.extra)
  }
}

pub fn share(collections: [Collection], field: Space, scheme: Scheme) -> Plan {
  claim result.field == field and result.scheme == scheme

  // Every collection is in the plan, and its risk is the one for the plants that it's given.
  claim result.allotments.size == collections.size
  claim every at, allotment in result.allotments {
    allotment.collection == collections[at]
      and allotment.risk == scheme.risk(collections[at], allotment.plants)
  }

  // No collection misses its target while there's room for another of its plants.
  claim every allotment in result.allotments {
    allotment.risk <= allotment.collection.target.chance
      or allotment.collection.plant_space > result.spare
      or allotment.plants >= max_plants
  }

  var plan = Plan.empty(collections, field, scheme), finder = Finder(scheme)
  loop {
    plan.leap(edit finder)

    // Single plants settle the last ties. If they go on for long, a collection with large plants
    // has run out of room, and the others can leap again.
    for _ in 0..=collections.size {
      at = plan.most_vulnerable() else return plan
      plan.add_plants(at, 1)
    }
  }
}

// Returns those that miss their targets, the likeliest to lose its variant first.
pub fn Plan.misses(self) -> List<Allotment> {
  claim every allotment in @allotments {
    result.has(allotment) == (allotment.risk > allotment.collection.target.chance)
  }

  claim every allotment in result { @allotments.has(allotment) }

  // None is left out whose exact chance of loss is above its target.
  claim every allotment in @allotments {
    if @scheme.exceeds(allotment.collection, allotment.plants, allotment.collection.target.chance) {
      result.has(allotment)
    }
  }

  // No other is named, unless its plot is large and it's within a millionth of its target.
  claim every allotment in result {
    @scheme.exceeds(
      allotment.collection,
      allotment.plants,
      allotment.collection.target.chance - @scheme.leeway(allotment.collection, allotment.plants),
    )
  }

  @allotments.filter(each => each.misses_target()).sorted_by(each => -each.risk)
}
