// Defines the exact chance, for claims to use. None of this runs, and it calls none of the code
// that works chances out.
//
// A plot goes from state to state by random draws. The chance of an event is the number of equally
// likely ways in which the draws lead to it, out of all the ways in which they can go.
import big { power }
import ./draws { Draw }
import ./plot { Plot }
import ./ways { factorial }

part proofs/model

// What may be true of the genes in the last planting.
pub spec type Event = carriers(Int) | kept

pub spec fn Event.holds(self, carriers: Int) -> Bool {
  match self {
    :carriers(count) => carriers == count
    :kept => carriers > 0
  }
}

// An event, and the regrowings that are still to be started before it.
pub spec data Question { event: Event, regrowings: Int } where regrowings >= 0

pub spec fn Question.later(self, regrowings: Int) -> Question {
  Question { event: @event, regrowings: max(@regrowings + regrowings, 0) }
}

// Each number counts those that carry the variant.
pub spec type Point =
  | stored
  | pool(genes: Int)
  | first_eggs(eggs: Int)
  | plants(with_two_copies: Int, with_one_copy: Int)
  | eggs(eggs: Int, parents_genes: Int)
  | gametes(eggs: Int, pollen: Int)

// The points that differ only in the number that's drawn to reach them.
pub spec type Family =
  | pools
  | first_eggs
  | plants(genes: Int)
  | eggs(parents_genes: Int)
  | gametes(eggs: Int)

pub spec fn Family.point(self, number: Int) -> Point {
  match self {
    :pools => :pool(number)
    :first_eggs => :first_eggs(number)
    :plants(genes) => :plants(number, genes - 2 * number)
    :eggs(parents_genes) => :eggs(number, parents_genes)
    :gametes(eggs) => :gametes(eggs, number)
  }
}

// A draw, whose number plus `offset` picks the next point. Each of its ways counts `repeats` times,
// so that all the points of a family have the same total.
pub spec data Step { draw: Draw, next: Family, offset: Int = 0, repeats: Int = 1 }

// Only when crossing plants each leave one seed does it matter how their genes are paired.
pub spec fn has_pairs(plot: Plot) -> Bool {
  plot.harvest is :one_seed and plot.pollination is :crossing
}

pub spec fn genes_in(plot: Plot) -> Int {
  if plot.pollination is :selfing { plot.plants } else { 2 * plot.plants }
}

// Returns none for a point whose numbers are too large or too small for the plot.
pub spec fn Point.step(self, plot: Plot) -> Step? {
  plants = plot.plants
  genes = genes_in(plot)
  parts = plot.frequency.parts
  whole = plot.frequency.whole
  match self {
    :stored if has_pairs(plot) => Step { draw: :binomial(plants, parts, whole), next: :first_eggs }
    :stored => Step { draw: :binomial(genes, parts, whole), next: :pools }
    :first_eggs(eggs) => Step { draw: :binomial(plants, parts, whole), next: :gametes(eggs) }
    :pool(carriers) if 0 <= carriers <= genes => Step {
      draw: :binomial(genes, carriers, genes),
      next: :pools,
    }

    // Each plant's egg gets either of its genes, which only matters if it has one copy.
    :plants(two, one) if 0 <= one <= plants => Step {
      draw: :binomial(one, 1, 2),
      next: :eggs(2 * two + one),
      offset: two,
      repeats: power(2, plants - one),
    }

    // Each pollen grain gets any gene in the plot.
    :eggs(eggs, carriers) if 0 <= carriers <= 2 * plants => Step {
      draw: :binomial(plants, carriers, 2 * plants),
      next: :gametes(eggs),
    }

    // The grains meet the eggs in any order.
    :gametes(eggs, pollen) if 0 <= eggs <= plants and 0 <= pollen <= plants => Step {
      draw: :overlap(plants, eggs, pollen),
      next: :plants(eggs + pollen),
      repeats: factorial(pollen) * factorial(plants - pollen),
    }
    else => none
  }
}

// The genes that carry the variant, if the point is a planting of whole seeds.
pub spec fn Point.carriers(self) -> Int? {
  match self {
    :pool(genes) => genes
    :plants(two, one) => 2 * two + one
    else => none
  }
}

// What's left to ask after a step from the point.
pub spec fn Question.past(self, point: Point) -> Question {
  if point.carriers() is none { self } else { @later(-1) }
}

spec fn Point.steps_to_seeds(self) -> Int {
  match self {
    :stored => 3
    :first_eggs(_) | :eggs(_, _) => 2
    :gametes(_, _) => 1
    :pool(_) | :plants(_, _) => 0
  }
}

// The ways in which the point leads to the event.
pub spec fn Question.ways(self, plot: Plot, point: Point) -> Int {
  decreases (@regrowings, point.steps_to_seeds(), 0)

  if @regrowings == 0 and point.carriers() is some(carriers) {
    return if @event.holds(carriers) { 1 } else { 0 }
  }

  step = point.step(plot) else return 0
  step.repeats * @past(point).ways_below(plot, step.draw, step.next, step.offset, step.draw.end())
}

// The ways in which a draw gives a number below `end`, and that leads to the event.
pub spec fn Question.ways_below(
  self,
  plot: Plot,
  draw: Draw,
  next: Family,
  offset: Int,
  end: Int,
) -> Int {
  decreases (@regrowings, next.point(0).steps_to_seeds(), max(end, 0) + 1)

  if end <= 0 { return 0 }
  @ways_below(plot, draw, next, offset, end - 1)
    + draw.ways(end - 1) * @ways(plot, next.point(offset + (end - 1)))
}

// The ways in which the first planting can be drawn.
pub spec fn sowings(plot: Plot) -> Int {
  claim result > 0

  per_gamete = power(plot.frequency.whole, plot.plants)
  if has_pairs(plot) { return per_gamete * per_gamete * factorial(plot.plants) }
  power(plot.frequency.whole, genes_in(plot))
}

// The ways in which one regrowing can go.
pub spec fn harvests(plot: Plot) -> Int {
  claim result > 0

  plants = plot.plants
  if has_pairs(plot) {
    return power(2, plants) * power(2 * plants, plants) * factorial(plants)
  }

  power(genes_in(plot), genes_in(plot))
}

// The regrowings that involve a draw. A pure line's one seed is just like its parent.
pub spec fn drawn(plot: Plot, regrowings: Int) -> Int {
  if plot.harvest is :one_seed and plot.pollination is :selfing { 0 } else { max(regrowings, 0) }
}

// The exact chance of an event after some regrowings is `ways_to` out of `all_ways`.
pub spec fn ways_to(event: Event, plot: Plot, regrowings: Int) -> Int {
  Question { event, regrowings: drawn(plot, regrowings) }.ways(plot, :stored)
}

pub spec fn all_ways(plot: Plot, regrowings: Int) -> Int {
  claim result > 0

  sowings(plot) * power(harvests(plot), drawn(plot, regrowings))
}

pub spec fn ways_to_lose(plot: Plot, regrowings: Int) -> Int {
  ways_to(:carriers(0), plot, regrowings)
}
