// Why no other sharing gives a plant to more collections. Those that have one are the smallest, and
// the next smallest wouldn't fit beside even one plant of each.
part of plan

spec fn Allotment.needs_a_plant(self) -> Bool { @collection.target.chance < percent.million }

spec fn Allotment.is_waiting(self) -> Bool { @plants == 0 and @needs_a_plant() }

spec fn Allotment.size(self) -> Int { @collection.plant_space.units }

// The space that each collection's first plant takes.
spec fn first_plants(allotments: [Allotment]) -> Int {
  allotments.sum(each => if each.plants > 0 { each.size() } else { 0 })
}

// No space that a waiting collection could have used has gone to one that needs no plant, to a
// larger plant or to a second one.
spec fn Plan.is_fair(self) -> Bool {
  opaque

  every waiting in @allotments {
    every each in @allotments {
      if waiting.is_waiting() and each.plants > 0 {
        each.needs_a_plant()
          and each.size() <= waiting.size()
          and (each.plants == 1 or first_plants(@allotments) + waiting.size() > @field.units)
      }
    }
  }
}

// Only those that can grow do. If one of them is left with none, the others only get a first plant,
// which is no larger.
spec fn Plan.is_in_turn(self, wanted: [Size]) -> Bool {
  opaque

  wanted.size == @allotments.size and every at, each in @allotments {
    wanted[at] == each.plants
      or wanted[at] > each.plants and each.can_grow(@spare) and every other, passed in @allotments {
        if wanted[other] == 0 and passed.can_grow(@spare) {
          wanted[at] == 1 and each.size() <= passed.size()
        }
      }
  }
}

// If any that can grow has no plants, this is the smallest of those.
spec fn Plan.is_next(self, at: Int) -> Bool {
  0 <= at < @allotments.size and every other in @allotments {
    if other.plants == 0 and other.can_grow(@spare) {
      @allotments[at].plants == 0 and @allotments[at].size() <= other.size()
    }
  }
}

// A mark only adds to a collection that can grow. The first adds nothing, and any other leaves none
// of those without a plant.
spec fn Plan.starts_all(self, at: Int, mark: Mark, plants: Size) -> Bool {
  require 0 <= at < @allotments.size

  is_first = mark.level == percent.million and mark.plants == 0
  if is_first or not @allotments[at].can_grow(@spare) { return plants == @allotments[at].plants }
  plants >= max(@allotments[at].plants, 1)
}

proof fn beyond_first_plants(allotments: [Allotment], end: Int) {
  require 0 <= end <= allotments.size
  decreases end
  claim first_plants(allotments[..end]) <= planted(allotments[..end])
  claim if every each in allotments { each.plants <= 1 } {
    first_plants(allotments[..end]) == planted(allotments[..end])
  }

  if end > 0 { beyond_first_plants(allotments, end - 1) }
}

// What's spare is too small for a waiting collection just when what the first plants leave is.
proof fn room_for_waiting(plan: Plan, at: Int) {
  require plan.is_fair(), 0 <= at < plan.allotments.size, plan.allotments[at].is_waiting()
  claim plan.allotments[at].can_grow(plan.spare)
    == (first_plants(plan.allotments) + plan.allotments[at].size() <= plan.field.units)
}

proof fn more_first_plants(fewer: [Allotment], more: [Allotment], end: Int) {
  require 0 <= end <= fewer.size == more.size
  require every at, each in fewer {
    each.collection == more[at].collection and each.plants <= more[at].plants
  }

  decreases end
  claim first_plants(fewer[..end]) <= first_plants(more[..end])

  if end > 0 { more_first_plants(fewer, more, end - 1) }
}

proof fn stays_fair(earlier: Plan, plan: Plan) {
  require plan.continues(earlier), earlier.is_fair(), earlier.is_in_turn(plan.plants())
  claim plan.is_fair()

  more_first_plants(earlier.allotments, plan.allotments, plan.allotments.size)
  prove every at, waiting in plan.allotments {
    if waiting.is_waiting() {
      every each in plan.allotments {
        if each.plants > 0 {
          each.needs_a_plant()
            and each.size() <= waiting.size()
            and (each.plants == 1
              or first_plants(plan.allotments) + waiting.size() > plan.field.units)
        }
      }
    }
  } by {
    room_for_waiting(earlier, at)
  }
}

// If none of our plants is above `size`, and none that's waiting is below it, then each further
// collection that another sharing rescues takes at least that much more space.
proof fn cost_of_rescues(ours: [Allotment], theirs: [Allotment], size: Int, end: Int) {
  require 0 <= end <= ours.size == theirs.size, size >= 0
  require every at, each in ours {
    each.collection == theirs[at].collection
      and (each.plants == 0 or each.needs_a_plant() and each.size() <= size)
      and (not each.is_waiting() or each.size() >= size)
  }

  decreases end
  claim first_plants(theirs[..end]) - first_plants(ours[..end])
    >= size * (rescued(theirs[..end]) - rescued(ours[..end]))

  if end > 0 { cost_of_rescues(ours, theirs, size, end - 1) }
}

spec fn Plan.is_finished(self) -> Bool {
  every each in @allotments { not each.can_grow(@spare) }
}

proof fn none_rescues_more(plan: Plan, other: [Allotment]) {
  require plan.is_fair(), plan.is_finished(), plan.could_be(other)
  claim rescued(other) <= rescued(plan.allotments)

  if plan.allotments.find_min_by(each => (not each.is_waiting(), each.size())) is some(next)
      and plan.allotments[next].is_waiting() {
    room_for_waiting(plan, next)
    beyond_first_plants(other, other.size)
    cost_of_rescues(plan.allotments, other, plan.allotments[next].size(), other.size)
  }
}

proof fn finished_fairly(plan: Plan) {
  require plan.is_fair(), plan.is_finished()
  claim plan.rescues_most()

  prove every other: [Allotment] {
    if plan.could_be(other) { rescued(other) <= rescued(plan.allotments) }
  } by {
    none_rescues_more(plan, other)
  }
}
