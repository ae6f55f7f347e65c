// Why no other sharing does better. So long as some collection is worse off than a rival's worst,
// no collection has more plants than the rival gives it, and so there's room to help that one.
part of plan

// The space that it takes to give these plants to the allotments from `at` on.
spec fn extra_space(allotments: [Allotment], wanted: [Size], at: Int) -> Int {
  decreases allotments.size - at
  claim result >= 0

  if not (0 <= at < min(allotments.size, wanted.size)) { return 0 }
  max(wanted[at] - allotments[at].plants, 0) * allotments[at].collection.plant_space.units
    + extra_space(allotments, wanted, at + 1)
}

spec fn Plan.plants(self) -> [Size] { @allotments.map(allotment => allotment.plants) }

spec fn Rival.leads(self, plants: [Size]) -> Bool {
  plants.size == @allotments.size and every at, count in plants { count <= @allotments[at].plants }
}

// With these plants, no collection that fits in the field is worse off than the rival's worst.
spec fn Rival.is_matched(self, plants: [Size], field: Space, scheme: Scheme) -> Bool {
  plants.size == @allotments.size and every at, allotment in @allotments {
    plants[at] > capacity(field, allotment.collection)
      or not scheme.misses(allotment.collection, plants[at], @level(allotment.collection))
  }
}

// Giving out these plants leaves the plan able to match any rival.
spec fn Plan.can_afford(self, plants: [Size]) -> Bool {
  every rival: Rival {
    if @has_rival(rival) {
      rival.leads(plants) or rival.is_matched(plants, @field, @scheme)
    }
  }
}

// The allotment could grow to these plants, if no other did.
spec fn Plan.has_room(self, at: Int, plants: Size) -> Bool {
  require 0 <= at < @allotments.size

  plants - @allotments[at].plants <= @spare.units / @allotments[at].collection.plant_space.units
}

// These plants are the allotment's own, or it needs them all.
spec fn Plan.may_have(self, at: Int, plants: Size) -> Bool {
  require 0 <= at < @allotments.size

  plants == @allotments[at].plants or needs_all(@allotments[at].collection, plants, @field, @scheme)
}

// The plan could go on to give out these plants.
spec fn Plan.may_leap_to(self, wanted: [Size]) -> Bool {
  wanted.size == @allotments.size
    and extra_space(@allotments, wanted, 0) <= @spare.units
    and (every at, plants in wanted { plants >= @allotments[at].plants and @may_have(at, plants) })
    and (not @can_afford(@plants()) or @can_afford(wanted))
}

proof fn no_extra_space(allotments: [Allotment], wanted: [Size], at: Int) {
  require wanted.size == allotments.size,
    every other, plants in wanted { plants == allotments[other].plants }
  decreases allotments.size - at
  claim extra_space(allotments, wanted, at) == 0

  if 0 <= at < allotments.size { no_extra_space(allotments, wanted, at + 1) }
}

proof fn evenly_planted(allotments: [Allotment], collections: [Collection], plants: Int, end: Int) {
  require 0 <= end <= allotments.size == collections.size
  require every at, allotment in allotments {
    allotment.collection == collections[at] and allotment.plants == plants
  }

  decreases end
  claim planted_space(allotments[..end])
    == plants * collections[..end].sum(each => each.plant_space.units)

  if end > 0 { evenly_planted(allotments, collections, plants, end - 1) }
}

// At the start, no collection has more plants than any rival gives it.
proof fn every_rival_leads(plan: Plan) {
  require every allotment in plan.allotments { allotment.plants == plan.least_plants }
  claim plan.can_afford(plan.plants())
}

proof fn within_field(plan: Plan, at: Int) {
  require 0 <= at < plan.allotments.size

  spec allotment = plan.allotments[at]
  claim allotment.plants + plan.spare.units / allotment.collection.plant_space.units
    <= capacity(plan.field, allotment.collection)
}

proof fn more_space(ours: [Allotment], theirs: [Allotment], at: Int, end: Int) {
  require ours.size == theirs.size, 0 <= at < ours.size, 0 <= end <= ours.size
  require every other, allotment in ours {
    allotment.collection == theirs[other].collection and allotment.plants <= theirs[other].plants
  }

  decreases end
  claim planted_space(theirs[..end]) - planted_space(ours[..end])
    >= if at < end {
      (theirs[at].plants - ours[at].plants) * ours[at].collection.plant_space.units
    } else {
      0
    }

  if end > 0 { more_space(ours, theirs, at, end - 1) }
}

// While a rival leads, there's room to catch up with it, and one who's worse off has yet to.
proof fn room_to_catch_up(plan: Plan, rival: Rival, at: Int) {
  require plan.has_rival(rival), rival.leads(plan.plants()), 0 <= at < plan.allotments.size

  spec ours = plan.allotments[at]
  spec theirs = rival.allotments[at]
  claim theirs.plants <= ours.plants + plan.spare.units / ours.collection.plant_space.units
  claim if ours.risk > rival.level(ours.collection) {
    ours.plants < theirs.plants and ours.can_grow(plan.spare)
  }

  more_space(plan.allotments, rival.allotments, at, plan.allotments.size)
}

// A collection that has reached a rival's level stays there as it gets more plants.
proof fn stays_matched(plan: Plan, rival: Rival, at: Int, fewer: Size, more: Size) {
  require plan.has_rival(rival), 0 <= at < plan.allotments.size, fewer <= more

  spec collection = plan.allotments[at].collection

  require plan.scheme.meets(collection, fewer, rival.level(collection))

  claim more > capacity(plan.field, collection)
    or not plan.scheme.misses(collection, more, rival.level(collection))
}

proof fn still_matched(plan: Plan, rival: Rival, wanted: [Size]) {
  require plan.has_rival(rival), wanted.size == plan.allotments.size
  require every at, plants in wanted { plants >= plan.allotments[at].plants }
  require rival.is_matched(plan.plants(), plan.field, plan.scheme)
  claim rival.is_matched(wanted, plan.field, plan.scheme)
}

// `plants` is what a mark gives the allotment, from the searches for its level and the next.
spec fn Plan.is_at_mark(
  self,
  at: Int,
  mark: Mark,
  reached: Size?,
  passed: Size?,
  plants: Size,
) -> Bool {
  require 0 <= at < @allotments.size

  allotment = @allotments[at]
  allotment.goal(mark.level, @spare).is_answered(@scheme, reached)
    and allotment.goal(mark.level - 1, @spare).is_answered(@scheme, passed)
    and reached is some(least)
    and max(least, allotment.plants) <= plants
    and (passed is not some(most) or plants <= max(max(least, most), allotment.plants))
}

// A mark whose level is above the rival's worst takes no more plants than the rival does, and any
// other mark matches it.
proof fn one_at_mark(
  plan: Plan,
  rival: Rival,
  at: Int,
  mark: Mark,
  reached: Size?,
  passed: Size?,
  plants: Size,
) {
  require plan.has_rival(rival), rival.leads(plan.plants()), 0 <= at < plan.allotments.size
  require plan.is_at_mark(at, mark, reached, passed, plants)

  spec ours = plan.allotments[at]
  claim if mark.level > rival.worst {
    plants <= rival.allotments[at].plants
  } else {
    plants > capacity(plan.field, ours.collection)
      or not plan.scheme.misses(ours.collection, plants, rival.level(ours.collection))
  }

  room_to_catch_up(plan, rival, at)
  within_field(plan, at)
  if mark.level > rival.worst {
    // The rival's plants reach both levels, so neither search finds more than that.
    spec theirs = rival.allotments[at].plants
    needs.none_fewer(ours.goal(mark.level, plan.spare), plan.scheme, reached, theirs)
    needs.none_fewer(ours.goal(mark.level - 1, plan.spare), plan.scheme, passed, theirs)
  } else if ours.can_grow(plan.spare) and reached is some(least) {
    stays_matched(plan, rival, at, least, plants)
  } else {
    stays_matched(plan, rival, at, ours.plants, plants)
  }
}

// A mark gives no more plants than one of its searches showed to be needed.
proof fn needed_at_mark(
  plan: Plan,
  at: Int,
  mark: Mark,
  reached: Size?,
  passed: Size?,
  plants: Size,
) {
  require 0 <= at < plan.allotments.size, plan.is_at_mark(at, mark, reached, passed, plants)
  claim not plan.has_room(at, plants) or plan.may_have(at, plants)

  within_field(plan, at)
}

proof fn marks_are_affordable(
  plan: Plan,
  rival: Rival,
  mark: Mark,
  to_reach: [Size?],
  to_pass: [Size?],
  wanted: [Size],
) {
  require to_reach.size == to_pass.size == wanted.size == plan.allotments.size
  require every at, plants in wanted {
    plan.is_at_mark(at, mark, to_reach[at], to_pass[at], plants)
  }

  require plan.has_rival(rival), plan.can_afford(plan.plants())
  claim rival.leads(wanted) or rival.is_matched(wanted, plan.field, plan.scheme)

  if not rival.leads(plan.plants()) {
    still_matched(plan, rival, wanted)
  } else {
    prove every at, ours in plan.allotments {
      if mark.level > rival.worst {
        wanted[at] <= rival.allotments[at].plants
      } else {
        wanted[at] > capacity(plan.field, ours.collection)
          or not plan.scheme.misses(ours.collection, wanted[at], rival.level(ours.collection))
      }
    } by {
      one_at_mark(plan, rival, at, mark, to_reach[at], to_pass[at], wanted[at])
    }
  }
}

// A rival that leads has been matched, unless one who's worse off has room to grow.
proof fn matched_or_can_grow(plan: Plan, rival: Rival) {
  require plan.has_rival(rival), plan.can_afford(plan.plants())
  claim every allotment in plan.allotments {
    allotment.risk <= rival.level(allotment.collection)
      or rival.leads(plan.plants()) and allotment.can_grow(plan.spare)
  }

  prove every at, allotment in plan.allotments {
    allotment.risk <= rival.level(allotment.collection)
      or rival.leads(plan.plants()) and allotment.can_grow(plan.spare)
  } by {
    within_field(plan, at)
    if rival.leads(plan.plants()) { room_to_catch_up(plan, rival, at) }
  }
}

proof fn one_more_plant(plan: Plan, rival: Rival, at: Int, wanted: [Size]) {
  require plan.has_rival(rival), plan.can_afford(plan.plants()), plan.is_most_vulnerable(at)
  require wanted == plan.plants().with_item_at(at, plan.allotments[at].plants + 1)
  claim rival.leads(wanted) or rival.is_matched(wanted, plan.field, plan.scheme)

  matched_or_can_grow(plan, rival)
  if plan.allotments[at].risk > rival.worst {
    // It's worse off than in the rival, which must therefore give it more plants.
    room_to_catch_up(plan, rival, at)
  } else {
    still_matched(plan, rival, wanted)
  }
}

// The plan has the same field, scheme, least plants and collections, and so the same rivals.
spec fn Plan.continues(self, earlier: Plan) -> Bool {
  @field == earlier.field
    and @scheme == earlier.scheme
    and @least_plants == earlier.least_plants
    and @allotments.size == earlier.allotments.size
    and every at, allotment in @allotments {
      allotment.collection == earlier.allotments[at].collection
    }
}

proof fn same_rivals(earlier: Plan, plan: Plan) {
  require plan.continues(earlier), earlier.can_afford(plan.plants())
  claim plan.can_afford(plan.plants())
}
