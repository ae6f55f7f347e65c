// Shares a field among collections. All start with the same least number of plants. Each further
// plant goes to the collection that's likeliest to lose its variant, among those that still miss
// their targets and have room for one.
import parallel
import ./collection { Amount, Collection, Space }
import ./needs { Finder, Goal }
import ./percent { Millionths }
import ./plot { max_plants }
import ./scheme { Scheme }

part proofs/plan, proofs/first_plants

// The plants that every collection is given, whatever its target.
pub type LeastPlants = Int where 0 <= it <= 1000

// The field can't hold the least plants of every collection, but only `room` plants of each.
pub data Crowded { room: Size }

pub Crowded is Shown {
  fn text(self) -> LogLine { lack_of_room(@room) }
}

// A plan's refusal and a schedule's both end with these words.
pub fn lack_of_room(room: Size) -> LogLine {
  plants = if room == 1 { "plant" } else { "plants" }
  "the field has room for {room} {plants} of each collection, which is below --least-plants"
}

pub data Allotment { collection: Collection, plants: Size, risk: Millionths }

pub fn Allotment.misses_target(self) -> Bool { @risk > @collection.target.chance }

fn Allotment.can_grow(self, spare: Space) -> Bool {
  @misses_target() and @collection.plant_space <= spare and @plants < max_plants
}

// The space that's planted, in ten-thousandths.
pub spec fn planted_space(allotments: [Allotment]) -> Int {
  allotments.sum(allotment => allotment.plants * allotment.collection.plant_space.units)
}

pub type Plan {
  pub readonly field: Space,
  pub readonly scheme: Scheme,
  pub readonly least_plants: LeastPlants,
  pub readonly allotments: List<Allotment>,
  pub readonly spare: Space,
}
  // The plan never exceeds the field, since what's spare can't be negative.
  claim planted_space(@allotments) + @spare.units == @field.units

  // Every collection has at least the least plants.
  claim every allotment in @allotments { allotment.plants >= @least_plants }

  // None has more than that unless it would miss its target with one fewer.
  claim every allotment in @allotments {
    allotment.plants == @least_plants
      or needs_all(allotment.collection, allotment.plants, @field, @scheme)
  }

  // Each risk is the exact chance of loss for the plants that are given, rounded up.
  claim every allotment in @allotments {
    @scheme.is_risk(allotment.collection, allotment.plants, allotment.risk)
      and @scheme.known_risk(allotment.collection, allotment.plants) == allotment.risk
  }

// Any sharing of a field in which no collection that misses its target has a risk above `worst`.
pub spec data Rival { allotments: List<Allotment>, worst: Int }

pub spec fn Rival.level(self, collection: Collection) -> Int {
  max(@worst, collection.target.chance)
}

// The plants that a collection could have if the field were all its own.
pub spec fn capacity(field: Space, collection: Collection) -> Int {
  field.units / collection.plant_space.units
}

// One plant fewer wouldn't meet the target, provided that more plants never raise the risk.
pub spec fn needs_all(collection: Collection, plants: Size, field: Space, scheme: Scheme) -> Bool {
  plants > 0
    and not (scheme.meets(collection, plants - 1, collection.target.chance)
      and scheme.never_rises(collection, 2 * capacity(field, collection)))
}

// The rival shares the same field among the same collections, and gives each the least plants or
// more. It only counts if more plants never raise their risks, as far as a search may look.
pub spec fn Plan.has_rival(self, rival: Rival) -> Bool {
  planted_space(rival.allotments) <= @field.units
    and rival.allotments.size == @allotments.size
    and every at, allotment in rival.allotments {
      allotment.collection == @allotments[at].collection
        and @least_plants <= allotment.plants <= max_plants
        and @scheme.meets(allotment.collection, allotment.plants, rival.level(allotment.collection))
        and @scheme.never_rises(allotment.collection, 2 * capacity(@field, allotment.collection))
    }
}

// How many of the collections that need a plant have one. Only a target of 100% is met with none.
pub spec fn first_plants_given(allotments: [Allotment]) -> Int {
  allotments.count(each => each.plants > 0 and each.collection.target.chance < percent.million)
}

// The other allotments share the same field among the same collections, in any way at all.
pub spec fn Plan.has_first_plant_rival(self, other: [Allotment]) -> Bool {
  planted_space(other) <= @field.units
    and other.size == @allotments.size
    and every at, allotment in other { allotment.collection == @allotments[at].collection }
}

pub spec fn Plan.gives_most_first_plants(self) -> Bool {
  opaque

  every other: [Allotment] {
    if @has_first_plant_rival(other) {
      first_plants_given(other) <= first_plants_given(@allotments)
    }
  }
}

// The space that's left once every collection has the least plants.
fn spare_at_start(collections: [Collection], field: Space, least_plants: LeastPlants) -> Space {
  one_of_each = collections.sum(each => i128(each.plant_space.units))
  taken = least_plants * one_of_each
  if taken > field.units { fail Crowded { room: Size(field.units / one_of_each) } }
  field - Amount.units(Int(taken))
}

fn Plan.start(
  collections: [Collection],
  field: Space,
  scheme: Scheme,
  least_plants: LeastPlants,
) -> Plan {
  claim if succeeds {
    every at, allotment in result.allotments {
      allotment.collection == collections[at] and allotment.plants == least_plants
    }
  }

  spare = spare_at_start(collections, field, least_plants)
  allotments = parallel.map(collections, collection => {
    Allotment { collection, plants: least_plants, risk: scheme.risk(collection, least_plants) }
  })

  proof evenly_planted(allotments, collections, least_plants, collections.size)
  Plan { field, scheme, least_plants, allotments, spare }
}

spec fn Plan.is_most_vulnerable(self, at: Int) -> Bool {
  0 <= at < @allotments.size and @allotments[at].can_grow(@spare) and every other in @allotments {
    not other.can_grow(@spare) or other.risk <= @allotments[at].risk
  }
}

// The space that it takes to start this collection, or 0 if it already has a plant.
fn Allotment.space_to_start(self) -> Space {
  if @plants == 0 { @collection.plant_space } else { 0 }
}

// A tie goes to the collection with the fewest plants, and then to the first in the list. But among
// those with none, the smallest plant goes first, so that as many as possible get one.
fn Plan.most_vulnerable(self) -> Size? {
  claim if result is some(at) { @is_most_vulnerable(at) and @is_next_for_first_plant(at) }
  claim if result is none {
    every allotment in @allotments { not allotment.can_grow(@spare) }
  }

  at = try @allotments.find_min_by(each => {
    (not each.can_grow(@spare), -each.risk, each.plants, each.space_to_start().units)
  })

  if @allotments[at].can_grow(@spare) { at } else { none }
}

fn Plan.add_plants(edit self, at: Size, extra: Size) {
  proved require at < @allotments.size
  proved require extra * @allotments[at].collection.plant_space.units <= @spare.units
  proved require @may_have(at, @allotments[at].plants + extra)

  Allotment { collection, plants, .. } = @allotments[at]
  @spare -= collection.plant_space * extra
  @allotments[at] = Allotment {
    collection,
    plants: plants + extra,
    risk: @scheme.risk(collection, plants + extra),
  }
}

// A collection that can't grow is content with any risk.
fn Allotment.goal(self, level: Int, spare: Space) -> Goal {
  room = min(spare.units / @collection.plant_space.units, max_plants - @plants)
  Goal {
    collection: @collection,
    level: if @can_grow(spare) { max(level, @collection.target.chance) } else { percent.million },
    most_plants: @plants + room,
  }
}

// A point in the order in which plants are given out. It's reached when no collection's risk is
// above `level`, and those at that level have `plants` plants. The second part matters for a very
// rare variant, whose risk can round to the same level for billions of plants.
data Mark { level: Millionths, plants: Size }

const marks_per_level = max_plants + 1

// At this mark the level is 0, so every collection has met its target.
const last_mark = percent.million * marks_per_level

fn Mark.numbered(number: Int) -> Mark {
  Mark { level: percent.million - number / marks_per_level, plants: number % marks_per_level }
}

// Returns each collection's plants at the mark, or none if one of them alone has no room.
fn Plan.plants_at(self, mark: Mark, edit finder: Finder) -> List<Size>? {
  proved require finder.scheme == @scheme
  claim finder.scheme == @scheme
  claim if result is some(wanted) {
    wanted.size == @allotments.size
      and (every at, plants in wanted { plants >= @allotments[at].plants })
      and (not @can_afford(@plants()) or @can_afford(wanted))
  }

  claim if result is some(wanted) {
    every at, plants in wanted { not @has_room(at, plants) or @may_have(at, plants) }
  }

  claim if result is some(wanted) { @keeps_first_plant_order(wanted) }

  to_reach = finder.fewest_plants(@allotments.map(each => each.goal(mark.level, @spare)))
  to_pass = finder.fewest_plants(@allotments.map(each => each.goal(mark.level - 1, @spare)))
  var wanted = List<Size>()
  for at, reached in to_reach {
    invariant wanted.size == at
    invariant every done, plants in wanted { @mark_gives_first_plant(done, mark, plants) }

    tied = if to_pass[at] is some(passed) { min(passed, mark.plants) } else { mark.plants }
    wanted.push(max(max(try reached, tied), @allotments[at].plants))
  }

  prove every rival: Rival {
    if @has_rival(rival) and @can_afford(@plants()) {
      rival.leads(wanted) or rival.is_matched(wanted, @field, @scheme)
    }
  } by {
    marks_are_affordable(self, rival, mark, to_reach, to_pass, wanted)
  }

  prove every at, plants in wanted { not @has_room(at, plants) or @may_have(at, plants) } by {
    needed_at_mark(self, at, mark, to_reach[at], to_pass[at], plants)
  }

  wanted
}

// Returns each collection's plants at the mark, or none if they don't all fit.
fn Plan.growth_to(self, mark: Mark, edit finder: Finder) -> List<Size>? {
  proved require finder.scheme == @scheme
  claim finder.scheme == @scheme
  claim if result is some(wanted) { @may_leap_to(wanted) and @keeps_first_plant_order(wanted) }

  wanted = try @plants_at(mark, edit finder)
  var spare = @spare.units
  for at, plants in wanted {
    invariant 0 <= spare <= @spare.units
    invariant every done in 0..at { @has_room(done, wanted[done]) }
    invariant spare - extra_space(@allotments, wanted, at)
      == @spare.units - extra_space(@allotments, wanted, 0)

    extra = plants - @allotments[at].plants
    plant_units = @allotments[at].collection.plant_space.units
    if extra > spare / plant_units { return none }
    spare -= extra * plant_units
  }

  wanted
}

// Finds the furthest mark that fits. Adding a plant at a time would pass through the same plan, but
// would work out the risk for every number of plants on the way.
fn Plan.longest_leap(self, edit finder: Finder) -> List<Size> {
  proved require finder.scheme == @scheme
  claim finder.scheme == @scheme and @may_leap_to(result) and @keeps_first_plant_order(result)

  if @growth_to(Mark.numbered(last_mark), edit finder) is some(to_targets) { return to_targets }

  var best = @allotments.map(each => each.plants), fits = 0, too_far = last_mark
  proof no_extra_space(@allotments, best, 0)
  while too_far - fits > 1 {
    // The best so far is always a leap that the plan could make.
    invariant finder.scheme == @scheme and @may_leap_to(best) and @keeps_first_plant_order(best)

    middle = (fits + too_far) / 2
    if @growth_to(Mark.numbered(middle), edit finder) is some(wanted) {
      best = wanted
      fits = middle
    } else {
      too_far = middle
    }
  }

  best
}

fn Plan.leap(edit self, edit finder: Finder) {
  proved require finder.scheme == @scheme, @can_afford(@plants()), @is_in_first_plant_order()
  claim finder.scheme == @scheme
    and @continues(old self)
    and @can_afford(@plants())
    and @is_in_first_plant_order()

  wanted = @longest_leap(edit finder)
  for at, plants in wanted {
    invariant @continues(old self) and extra_space(old @allotments, wanted, at) <= @spare.units
    invariant every other, allotment in @allotments {
      allotment.plants == if other < at { wanted[other] } else { (old @allotments)[other].plants }
    }

    extra = plants - @allotments[at].plants
    if extra > 0 { @add_plants(at, extra) }
  }

  prove @plants() == wanted
  proof same_rivals(old self, self)
  proof stays_in_first_plant_order(old self, self)
}

fn Plan.add_one_plant(edit self, at: Size) {
  proved require @is_most_vulnerable(at),
    @is_next_for_first_plant(at),
    @can_afford(@plants()),
    @is_in_first_plant_order()
  claim @continues(old self) and @can_afford(@plants()) and @is_in_first_plant_order()

  @add_plants(at, 1)
  prove every rival: Rival {
    if (old self).has_rival(rival) {
      rival.leads(@plants()) or rival.is_matched(@plants(), @field, @scheme)
    }
  } by {
    one_more_plant(old self, rival, at, @plants())
  }

  proof stays_in_first_plant_order(old self, self)
}

// The plan is for the finder's scheme. Any risks that the finder already knows only save time.
pub fn share(
  collections: [Collection],
  field: Space,
  take finder: Finder,
  least_plants: LeastPlants = 0,
) -> Plan {
  spec scheme = (old finder).scheme

  // It's refused just when the least plants alone would exceed the field.
  claim fails == (least_plants * collections.sum(each => each.plant_space.units) > field.units)
  claim if succeeds {
    result.field == field and result.scheme == scheme and result.least_plants == least_plants
  }

  // Every collection is in the plan, and its risk is the one for the plants that it's given.
  claim if succeeds { result.allotments.size == collections.size }
  claim if succeeds {
    every at, allotment in result.allotments {
      allotment.collection == collections[at]
        and allotment.risk == scheme.risk(collections[at], allotment.plants)
    }
  }

  // No collection misses its target while there's room for another of its plants.
  claim if succeeds {
    every allotment in result.allotments {
      allotment.risk <= allotment.collection.target.chance
        or allotment.collection.plant_space > result.spare
        or allotment.plants >= max_plants
    }
  }

  // No other sharing that gives all the least plants leaves the worst-off collection that misses
  // its target safer.
  claim if succeeds {
    every rival: Rival {
      if result.has_rival(rival) {
        every allotment in result.allotments { allotment.risk <= rival.level(allotment.collection) }
      }
    }
  }

  // No other sharing gives a plant to more of the collections that need one.
  claim if succeeds { result.gives_most_first_plants() }

  var plan = Plan.start(collections, field, finder.scheme, least_plants)
  spec start = plan
  proof every_rival_leads(plan)
  loop {
    invariant finder.scheme == scheme and plan.continues(start) and plan.can_afford(plan.plants())
    invariant plan.is_in_first_plant_order()

    plan.leap(edit finder)

    // Single plants settle the last ties. If they go on for long, a collection with large plants
    // has run out of room, and the others can leap again.
    for _ in 0..=collections.size {
      prove every rival: Rival {
        if plan.has_rival(rival) {
          every allotment in plan.allotments {
            allotment.risk <= rival.level(allotment.collection) or allotment.can_grow(plan.spare)
          }
        }
      } by {
        matched_or_can_grow(plan, rival)
      }

      prove if plan.is_finished() { plan.gives_most_first_plants() } by {
        finishes_with_most_first_plants(plan)
      }

      at = plan.most_vulnerable() else return plan
      plan.add_one_plant(at)
    }
  }
}

// Returns those that miss their targets, the likeliest to lose its variant first.
pub fn Plan.misses(self) -> List<Allotment> {
  claim every allotment in @allotments {
    result.has(allotment) == (allotment.risk > allotment.collection.target.chance)
  }

  claim every allotment in result { @allotments.has(allotment) }

  // None is left out whose exact chance of loss is above its target.
  claim every allotment in @allotments {
    if @scheme.exceeds(allotment.collection, allotment.plants, allotment.collection.target.chance) {
      result.has(allotment)
    }
  }

  // No other is named, unless its plot is large and it's within a millionth of its target.
  claim every allotment in result {
    @scheme.exceeds(
      allotment.collection,
      allotment.plants,
      allotment.collection.target.chance - @scheme.leeway(allotment.collection, allotment.plants),
    )
  }

  @allotments.filter(each => each.misses_target()).sorted_by(each => -each.risk)
}
