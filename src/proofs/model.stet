// What's true of the exact chance of loss, for any plot and any number of regrowings.
part of model

pub proof fn never_negative(question: Question, plot: Plot, point: Point) {
  decreases (question.regrowings, point.steps_to_seeds(), 0)
  claim question.ways(plot, point) >= 0

  if (question.regrowings > 0 or point.carriers() is none) and point.step(plot) is some(step) {
    more_numbers(question.past(point), plot, step.draw, step.next, step.offset, 0, step.draw.end())
  }
}

pub proof fn more_numbers(
  question: Question,
  plot: Plot,
  draw: Draw,
  next: Family,
  offset: Int,
  from: Int,
  to: Int,
) {
  require draw.is_possible(), 0 <= from <= to
  decreases (question.regrowings, next.point(0).steps_to_seeds(), to + 1)
  claim 0
    <= question.ways_below(plot, draw, next, offset, from)
    <= question.ways_below(plot, draw, next, offset, to)

  if to > 0 {
    more_numbers(question, plot, draw, next, offset, min(from, to - 1), to - 1)
    never_negative(question, plot, next.point(offset + (to - 1)))
  }
}

// The plot can be at this point.
spec fn Point.fits(self, plot: Plot) -> Bool {
  match self {
    :stored => true
    :pool(genes) => not has_pairs(plot) and 0 <= genes <= genes_in(plot)
    :first_eggs(eggs) => has_pairs(plot) and 0 <= eggs <= plot.plants
    :plants(two, one) => has_pairs(plot) and two >= 0 and one >= 0 and two + one <= plot.plants
    :eggs(eggs, genes) =>
      has_pairs(plot) and 0 <= eggs <= plot.plants and 0 <= genes <= genes_in(plot)
    :gametes(eggs, pollen) =>
      has_pairs(plot) and 0 <= eggs <= plot.plants and 0 <= pollen <= plot.plants
  }
}

// The ways in which the step from a point can go.
pub spec fn Point.branches(self, plot: Plot) -> Int {
  match self {
    :stored if not has_pairs(plot) => power(plot.frequency.whole, genes_in(plot))
    :stored | :first_eggs(_) => power(plot.frequency.whole, plot.plants)
    :pool(_) => power(genes_in(plot), genes_in(plot))
    :plants(_, _) => power(2, plot.plants)
    :eggs(_, _) => power(2 * plot.plants, plot.plants)
    :gametes(_, _) => factorial(plot.plants)
  }
}

pub proof fn even_steps(plot: Plot, point: Point) {
  claim if point.step(plot) is some(step) {
    step.draw.is_possible()
      and step.repeats > 0
      and step.repeats * step.draw.total() == point.branches(plot)
  }

  if point.step(plot) is not none {
    if point is :plants(_, one) { big.exponents_add(2, plot.plants - one, one) }
    if point is :gametes(_, pollen) { ways.orders_by_choice(plot.plants, pollen) }
  }
}

// The ways in which all the draws after a point can go.
spec fn Point.all_ways(self, plot: Plot, regrowings: Int) -> Int {
  opaque

  to_seeds = match self {
    :stored => sowings(plot)
    :first_eggs(_) | :eggs(_, _) => @branches(plot) * factorial(plot.plants)
    :gametes(_, _) => factorial(plot.plants)
    :pool(_) | :plants(_, _) => 1
  }

  to_seeds * power(harvests(plot), regrowings)
}

// The chance that a gene of the next planting lacks the variant, out of `all_genes`.
spec fn Point.absent(self, plot: Plot) -> Int {
  opaque

  parts = plot.frequency.parts
  whole = plot.frequency.whole
  all_genes(plot) - match self {
    :stored => 2 * genes_in(plot) * parts
    :pool(genes) => 2 * genes * whole
    :first_eggs(eggs) => 2 * (eggs * whole + plot.plants * parts)
    :plants(two, one) => 2 * (2 * two + one) * whole
    :eggs(eggs, parents_genes) => (2 * eggs + parents_genes) * whole
    :gametes(eggs, pollen) => 2 * (eggs + pollen) * whole
  }
}

spec fn all_genes(plot: Plot) -> Int { 2 * genes_in(plot) * plot.frequency.whole }

// What each 1 in the number that's drawn takes from `absent`.
spec fn Family.slope(self, plot: Plot) -> Int {
  if self is :plants(_) { 0 } else { 2 * plot.frequency.whole }
}

pub spec fn losing(regrowings: Int) -> Question {
  Question { event: :carriers(0), regrowings: max(regrowings, 0) }
}

pub spec fn keeping(regrowings: Int) -> Question {
  Question { event: :kept, regrowings: max(regrowings, 0) }
}

proof fn next_point(plot: Plot, point: Point, step: Step, number: Int) {
  require point.fits(plot), point.step(plot) == step

  spec next = step.next.point(step.offset + number)
  claim step.draw.ways(number) == 0 or step.draw.ways(number) > 0 and next.fits(plot)
  claim next.absent(plot)
    == step.next.point(step.offset).absent(plot) - step.next.slope(plot) * number
}

// On average, a step leaves the frequency as it was.
proof fn fair_step(plot: Plot, point: Point, step: Step) {
  require point.fits(plot), point.step(plot) == step

  spec draw = step.draw
  spec drawn_sum = draw.numbers_below(draw.end())
  claim step.next.point(step.offset).absent(plot) * draw.total() - step.next.slope(plot) * drawn_sum
    == point.absent(plot) * draw.total()

  draws.binomial_mean(draw)
  match point {
    :stored | :first_eggs(_) => {
      spec count = if has_pairs(plot) { plot.plants } else { genes_in(plot) }
      prove drawn_sum * plot.frequency.whole == count * plot.frequency.parts * draw.total()
    }
    :pool(genes) => prove drawn_sum == genes * draw.total()
    :plants(_, one) => prove 2 * drawn_sum == one * draw.total()
    :eggs(_, genes) => prove 2 * drawn_sum == genes * draw.total()
    :gametes(_, _) => {}
  }
}

proof fn ways_on(plot: Plot, regrowings: Int, point: Point, step: Step) {
  require point.fits(plot), point.step(plot) == step, regrowings > 0 or point.carriers() is none
  claim point.all_ways(plot, regrowings)
    == point.branches(plot)
      * step.next.point(0).all_ways(plot, losing(regrowings).past(point).regrowings)
}

proof fn from_point(plot: Plot, regrowings: Int, point: Point) {
  require regrowings >= 0, point.fits(plot)
  decreases (regrowings, point.steps_to_seeds(), 0)

  spec lost = losing(regrowings).ways(plot, point)
  spec total = point.all_ways(plot, regrowings)
  claim lost + keeping(regrowings).ways(plot, point) == total
  claim lost * all_genes(plot) <= point.absent(plot) * total

  if (regrowings > 0 or point.carriers() is none) and point.step(plot) is some(step) {
    spec left = losing(regrowings).past(point).regrowings
    spec rest = step.next.point(0).all_ways(plot, left)
    spec lost_after =
      losing(left).ways_below(plot, step.draw, step.next, step.offset, step.draw.end())
    even_steps(plot, point)
    draws.ways_add_up(step.draw)
    from_step(plot, left, point, step, step.draw.end())
    fair_step(plot, point, step)
    ways_on(plot, regrowings, point, step)
    prove lost == step.repeats * lost_after
    prove total == step.repeats * step.draw.total() * rest
    prove lost_after * all_genes(plot) <= point.absent(plot) * step.draw.total() * rest
  }
}

proof fn from_step(plot: Plot, regrowings: Int, point: Point, step: Step, end: Int) {
  require regrowings >= 0, end >= 0, point.fits(plot), point.step(plot) == step
  decreases (regrowings, step.next.point(0).steps_to_seeds(), end + 1)

  spec lost = losing(regrowings).ways_below(plot, step.draw, step.next, step.offset, end)
  spec kept = keeping(regrowings).ways_below(plot, step.draw, step.next, step.offset, end)
  spec rest = step.next.point(0).all_ways(plot, regrowings)
  claim lost + kept == step.draw.ways_below(end) * rest
  claim lost * all_genes(plot)
    <= (
      step.next.point(step.offset).absent(plot) * step.draw.ways_below(end)
        - step.next.slope(plot) * step.draw.numbers_below(end)
    ) * rest

  if end > 0 {
    spec next = step.next.point(step.offset + (end - 1))
    from_step(plot, regrowings, point, step, end - 1)
    next_point(plot, point, step, end - 1)
    if step.draw.ways(end - 1) > 0 {
      from_point(plot, regrowings, next)
      prove next.all_ways(plot, regrowings) == rest
      prove losing(regrowings).ways(plot, next) * all_genes(plot) <= next.absent(plot) * rest
    }

    spec before = losing(regrowings).ways_below(plot, step.draw, step.next, step.offset, end - 1)
    prove (lost - before) * all_genes(plot) <= step.draw.ways(end - 1) * next.absent(plot) * rest
  }
}

// Every draw from here may give no carriers.
proof fn all_may_miss(plot: Plot, regrowings: Int, point: Point) {
  require point is :stored
    | :pool(0)
    | :first_eggs(0)
    | :plants(0, 0)
    | :eggs(0, 0)
    | :gametes(0, 0)
  decreases (max(regrowings, 0), point.steps_to_seeds())
  claim losing(regrowings).ways(plot, point) > 0

  if (regrowings > 0 or point.carriers() is none) and point.step(plot) is some(step) {
    spec left = losing(regrowings).past(point)
    all_may_miss(plot, left.regrowings, step.next.point(0))
    more_numbers(left, plot, step.draw, step.next, 0, 1, step.draw.end())
    prove left.ways_below(plot, step.draw, step.next, 0, 1) > 0
  }
}

pub proof fn limits_of_loss(plot: Plot, regrowings: Size) {
  spec lost = ways_to_lose(plot, regrowings)
  spec total = all_ways(plot, regrowings)

  // The variant is either lost or kept.
  claim lost + ways_to(:kept, plot, regrowings) == total

  // It can always be lost, and it's kept at least as often as its frequency.
  claim lost > 0
  claim lost * plot.frequency.whole <= (plot.frequency.whole - plot.frequency.parts) * total

  from_point(plot, drawn(plot, regrowings), :stored)
  all_may_miss(plot, drawn(plot, regrowings), :stored)
}
