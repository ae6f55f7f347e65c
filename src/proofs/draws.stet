// The shape of a draw's chances: they total one, and each is a falling multiple of the one before.
part of draws

// The ways to give a number below `end`.
pub spec fn Draw.ways_below(self, end: Int) -> Int {
  if end <= 0 { 0 } else { @ways_below(end - 1) + @ways(end - 1) }
}

// One more than any number that it could give, whatever the frequency.
pub spec fn Draw.end(self) -> Int {
  match self {
    :binomial(draws, _, _) => draws + 1
    :overlap(_, eggs, _) => eggs + 1
  }
}

pub proof fn possible_numbers(draw: Draw, number: Int) {
  require draw.is_possible()
  claim 0 <= draw.lowest() <= draw.highest() < draw.end()
  claim if draw.lowest() <= number <= draw.highest() {
    draw.ways(number) > 0
  } else {
    draw.ways(number) == 0
  }
}

proof fn no_ways_outside(draw: Draw, end: Int) {
  require draw.is_possible()
  decreases end
  claim if end <= draw.lowest() { draw.ways_below(end) == 0 }
  claim if end > draw.highest() { draw.ways_below(end) == draw.ways_below(draw.highest() + 1) }

  if end > 0 { no_ways_outside(draw, end - 1) }
}

pub proof fn ways_add_up(draw: Draw) {
  require draw.is_possible()
  claim draw.ways_below(draw.lowest()) == 0
  claim draw.ways_below(draw.highest() + 1) == draw.ways_below(draw.end()) == draw.total()
  claim draw.total() > 0

  no_ways_outside(draw, draw.lowest())
  no_ways_outside(draw, draw.end())
  match draw {
    :binomial(draws, parts, whole) => ways.binomial_sums(draws, parts, whole - parts)
    :overlap(seeds, eggs, pollen) => ways.all_splits(eggs, seeds - eggs, pollen)
  }
}

// The numbers below `end`, added up over the ways to give them.
pub spec fn Draw.numbers_below(self, end: Int) -> Int {
  if end <= 0 { 0 } else { @numbers_below(end - 1) + (end - 1) * @ways(end - 1) }
}

proof fn same_numbers_below(draw: Draw, end: Int) {
  decreases end
  claim if draw is :binomial(draws, parts, whole) {
    draw.numbers_below(end) == ways.carriers_below(draws, end, parts, whole - parts)
  }

  if end > 0 { same_numbers_below(draw, end - 1) }
}

pub proof fn binomial_mean(draw: Draw) {
  claim if draw is :binomial(draws, parts, whole) {
    draw.numbers_below(draw.end()) * whole == draws * parts * draw.total()
  }

  same_numbers_below(draw, draw.end())
  if draw is :binomial(draws, parts, whole) { ways.binomial_sums(draws, parts, whole - parts) }
}

proof fn next_binomial(draws: Int, n: Int, hits: Int, misses: Int) {
  require 0 <= n < draws
  claim ways.binomial(draws, n + 1, hits, misses) * ((n + 1) * misses)
    == ways.binomial(draws, n, hits, misses) * ((draws - n) * hits)

  ways.next_choice(draws, n)
  prove power(hits, n + 1) == hits * power(hits, n)
  prove power(misses, draws - n) == misses * power(misses, draws - (n + 1))
}

proof fn next_overlap(eggs: Int, others: Int, pollen: Int, n: Int) {
  require eggs >= 0, others >= 0
  claim choose(eggs, n + 1) * choose(others, pollen - (n + 1))
      * ((n + 1) * (others - pollen + n + 1))
    == choose(eggs, n) * choose(others, pollen - n) * ((eggs - n) * (pollen - n))

  ways.next_choice(eggs, n)
}

pub proof fn next_number(draw: Draw, n: Int) {
  require draw.is_possible(), draw.lowest() <= n < draw.highest()
  claim draw.ways(n + 1) * draw.fall(n) == draw.ways(n) * draw.rise(n)

  match draw {
    :binomial(draws, parts, whole) => next_binomial(draws, n, parts, whole - parts)
    :overlap(seeds, eggs, pollen) => next_overlap(eggs, seeds - eggs, pollen, n)
  }
}

pub proof fn ratios_fall(draw: Draw, earlier: Int, later: Int) {
  require draw.is_possible(), draw.lowest() <= earlier <= later < draw.highest()
  claim 0 < draw.rise(later) <= draw.rise(earlier)
  claim 0 < draw.fall(earlier) <= draw.fall(later)
}
