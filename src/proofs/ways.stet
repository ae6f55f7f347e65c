// The facts about binomial coefficients that the rules of regrowing rest on.
part of ways

pub proof fn next_choice(count: Int, picked: Int) {
  require count >= 0
  decreases count
  claim choose(count, picked + 1) * (picked + 1) == choose(count, picked) * (count - picked)

  if count > 0 {
    next_choice(count - 1, picked)
    next_choice(count - 1, picked - 1)
  }
}

proof fn exact_quotient(quotient: Int, remainder: Int, divisor: Int, factor: Int) {
  require 0 <= remainder < divisor, quotient * divisor + remainder == factor * divisor
  claim quotient == factor
}

// To order things, pick those that come first, and then order those and the rest.
pub proof fn orders_by_choice(count: Int, picked: Int) {
  require 0 <= picked <= count
  decreases picked
  claim choose(count, picked) * (factorial(picked) * factorial(count - picked)) == factorial(count)

  if picked > 0 {
    orders_by_choice(count, picked - 1)
    next_choice(count, picked - 1)
  }
}

// The last draw either gives a carrier or doesn't.
proof fn last_draw(draws: Int, carriers: Int, hits: Int, misses: Int) {
  require draws > 0
  claim binomial(draws, carriers, hits, misses)
    == hits * binomial(draws - 1, carriers - 1, hits, misses)
      + misses * binomial(draws - 1, carriers, hits, misses)
}

// The ways to draw fewer than `end` carriers.
pub spec fn ways_below(draws: Int, end: Int, hits: Int, misses: Int) -> Int {
  if end <= 0 { return 0 }
  ways_below(draws, end - 1, hits, misses) + binomial(draws, end - 1, hits, misses)
}

// The number of carriers, added up over those ways.
pub spec fn carriers_below(draws: Int, end: Int, hits: Int, misses: Int) -> Int {
  if end <= 0 { return 0 }
  carriers_below(draws, end - 1, hits, misses) + (end - 1) * binomial(draws, end - 1, hits, misses)
}

proof fn last_draw_of_sums(draws: Int, end: Int, hits: Int, misses: Int) {
  require draws > 0
  decreases end
  claim ways_below(draws, end, hits, misses)
    == hits * ways_below(draws - 1, end - 1, hits, misses)
      + misses * ways_below(draws - 1, end, hits, misses)
  claim carriers_below(draws, end, hits, misses)
    == hits * carriers_below(draws - 1, end - 1, hits, misses)
      + hits * ways_below(draws - 1, end - 1, hits, misses)
      + misses * carriers_below(draws - 1, end, hits, misses)

  if end > 0 {
    last_draw_of_sums(draws, end - 1, hits, misses)
    last_draw(draws, end - 1, hits, misses)
  }
}

// The ways to pick `picked` things from two groups, with fewer than `end` from the first.
pub spec fn splits_below(first: Int, second: Int, picked: Int, end: Int) -> Int {
  if end <= 0 { return 0 }
  splits_below(first, second, picked, end - 1)
    + choose(first, end - 1) * choose(second, picked - (end - 1))
}

proof fn last_of_first_group(first: Int, second: Int, picked: Int, end: Int) {
  require first > 0
  decreases end
  claim splits_below(first, second, picked, end)
    == splits_below(first - 1, second, picked - 1, end - 1)
      + splits_below(first - 1, second, picked, end)

  if end > 0 { last_of_first_group(first, second, picked, end - 1) }
}

// Vandermonde's identity.
pub proof fn all_splits(first: Int, second: Int, picked: Int) {
  require first >= 0, second >= 0
  decreases first
  claim splits_below(first, second, picked, first + 1) == choose(first + second, picked)

  if first > 0 {
    all_splits(first - 1, second, picked)
    all_splits(first - 1, second, picked - 1)
    last_of_first_group(first, second, picked, first + 1)
  }
}

// The binomial theorem, and the mean of a binomial distribution.
pub proof fn binomial_sums(draws: Int, hits: Int, misses: Int) {
  require draws >= 0
  decreases draws
  claim ways_below(draws, draws + 1, hits, misses) == power(hits + misses, draws)
  claim carriers_below(draws, draws + 1, hits, misses) * (hits + misses)
    == draws * hits * power(hits + misses, draws)

  if draws > 0 {
    binomial_sums(draws - 1, hits, misses)
    last_draw_of_sums(draws, draws + 1, hits, misses)
  }
}
