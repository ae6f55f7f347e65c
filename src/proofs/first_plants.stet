// Why no other sharing gives a plant to more collections. They get one in *first plant order*: the
// smallest plant first, and before any collection gets a second. So those that have one are the
// smallest, and the next smallest wouldn't fit beside even one plant of each.
part of plan

spec fn Allotment.needs_a_plant(self) -> Bool { @collection.target.chance < percent.million }

spec fn Allotment.is_waiting(self) -> Bool { @plants == 0 and @needs_a_plant() }

spec fn Allotment.plant_units(self) -> Int { @collection.plant_space.units }

// The space that each collection's first plant takes.
spec fn first_plant_space(allotments: [Allotment]) -> Int {
  allotments.sum(each => if each.plants > 0 { each.plant_units() } else { 0 })
}

// No space that a waiting collection could have used has gone to one that needs no plant, to a
// larger plant or to a second one.
spec fn Plan.is_in_first_plant_order(self) -> Bool {
  opaque

  every waiting in @allotments {
    every each in @allotments {
      if waiting.is_waiting() and each.plants > 0 {
        each.needs_a_plant()
          and each.plant_units() <= waiting.plant_units()
          and (each.plants == 1
            or first_plant_space(@allotments) + waiting.plant_units() > @field.units)
      }
    }
  }
}

// Only those that can grow do. If one of them is left with none, the others only get a first plant,
// which is no larger.
spec fn Plan.keeps_first_plant_order(self, wanted: [Size]) -> Bool {
  opaque

  wanted.size == @allotments.size and every at, each in @allotments {
    wanted[at] == each.plants
      or wanted[at] > each.plants and each.can_grow(@spare) and every other, passed in @allotments {
        if wanted[other] == 0 and passed.can_grow(@spare) {
          wanted[at] == 1 and each.plant_units() <= passed.plant_units()
        }
      }
  }
}

// If any that can grow has no plants, this is the smallest of those.
spec fn Plan.is_next_for_first_plant(self, at: Int) -> Bool {
  0 <= at < @allotments.size and every other in @allotments {
    if other.plants == 0 and other.can_grow(@spare) {
      @allotments[at].plants == 0 and @allotments[at].plant_units() <= other.plant_units()
    }
  }
}

// A mark only adds to a collection that can grow. The first adds nothing, and any other leaves none
// of those without a plant.
spec fn Plan.mark_gives_first_plant(self, at: Int, mark: Mark, plants: Size) -> Bool {
  require 0 <= at < @allotments.size

  is_first = mark.level == percent.million and mark.plants == 0
  if is_first or not @allotments[at].can_grow(@spare) { return plants == @allotments[at].plants }
  plants >= max(@allotments[at].plants, 1)
}

proof fn beyond_first_plants(allotments: [Allotment], end: Int) {
  require 0 <= end <= allotments.size
  decreases end
  claim first_plant_space(allotments[..end]) <= planted_space(allotments[..end])
  claim if every each in allotments { each.plants <= 1 } {
    first_plant_space(allotments[..end]) == planted_space(allotments[..end])
  }

  if end > 0 { beyond_first_plants(allotments, end - 1) }
}

// What's spare is too small for a waiting collection just when what the first plants leave is.
proof fn room_for_waiting(plan: Plan, at: Int) {
  require plan.is_in_first_plant_order(),
    0 <= at < plan.allotments.size,
    plan.allotments[at].is_waiting()
  claim plan.allotments[at].can_grow(plan.spare)
    == (first_plant_space(plan.allotments) + plan.allotments[at].plant_units() <= plan.field.units)
}

proof fn more_first_plant_space(fewer: [Allotment], more: [Allotment], end: Int) {
  require 0 <= end <= fewer.size == more.size
  require every at, each in fewer {
    each.collection == more[at].collection and each.plants <= more[at].plants
  }

  decreases end
  claim first_plant_space(fewer[..end]) <= first_plant_space(more[..end])

  if end > 0 { more_first_plant_space(fewer, more, end - 1) }
}

proof fn stays_in_first_plant_order(earlier: Plan, plan: Plan) {
  require plan.continues(earlier),
    earlier.is_in_first_plant_order(),
    earlier.keeps_first_plant_order(plan.plants())
  claim plan.is_in_first_plant_order()

  more_first_plant_space(earlier.allotments, plan.allotments, plan.allotments.size)
  prove every at, waiting in plan.allotments {
    if waiting.is_waiting() {
      every each in plan.allotments {
        if each.plants > 0 {
          each.needs_a_plant()
            and each.plant_units() <= waiting.plant_units()
            and (each.plants == 1
              or first_plant_space(plan.allotments) + waiting.plant_units() > plan.field.units)
        }
      }
    }
  } by {
    room_for_waiting(earlier, at)
  }
}

// If none of our plants is above `size`, and none that's waiting is below it, then each further
// collection that another sharing gives a plant to takes at least that much more space.
proof fn cost_of_first_plants(ours: [Allotment], theirs: [Allotment], size: Int, end: Int) {
  require 0 <= end <= ours.size == theirs.size, size >= 0
  require every at, each in ours {
    each.collection == theirs[at].collection
      and (each.plants == 0 or each.needs_a_plant() and each.plant_units() <= size)
      and (not each.is_waiting() or each.plant_units() >= size)
  }

  decreases end
  claim first_plant_space(theirs[..end]) - first_plant_space(ours[..end])
    >= size * (first_plants_given(theirs[..end]) - first_plants_given(ours[..end]))

  if end > 0 { cost_of_first_plants(ours, theirs, size, end - 1) }
}

spec fn Plan.is_finished(self) -> Bool {
  every each in @allotments { not each.can_grow(@spare) }
}

proof fn no_rival_gives_more_first_plants(plan: Plan, other: [Allotment]) {
  require plan.is_in_first_plant_order(), plan.is_finished(), plan.has_first_plant_rival(other)
  claim first_plants_given(other) <= first_plants_given(plan.allotments)

  if plan.allotments.find_min_by(each => (not each.is_waiting(), each.plant_units())) is some(next)
      and plan.allotments[next].is_waiting() {
    room_for_waiting(plan, next)
    beyond_first_plants(other, other.size)
    cost_of_first_plants(plan.allotments, other, plan.allotments[next].plant_units(), other.size)
  }
}

proof fn finishes_with_most_first_plants(plan: Plan) {
  require plan.is_in_first_plant_order(), plan.is_finished()
  claim plan.gives_most_first_plants()

  prove every other: [Allotment] {
    if plan.has_first_plant_rival(other) {
      first_plants_given(other) <= first_plants_given(plan.allotments)
    }
  } by {
    no_rival_gives_more_first_plants(plan, other)
  }
}
