// The chances of random draws in fixed point, for bounds.stet. Each is at most the true chance.
import ./draws { Draw }

part proofs/odds

const unit_bits = 62

// A chance of 1.
pub const certain = 1 << unit_bits

pub type Units = Int where 0 <= it <= certain

pub fn times(a: Units, b: Units) -> Units {
  claim result * certain <= a * b

  Int((i128(a) * b) >> unit_bits)
}

// The chances of `first`, `first + 1` and so on. Those too small to matter are left out.
pub type Odds {
  pub readonly of: ProofOnly<Draw>,
  pub readonly first: Size,
  pub readonly chances: List<Units>,
}
  claim @of.is_possible() and @first + @chances.size <= @of.end()

  // No chance is above the true one.
  claim every at, chance in @chances { chance * @of.total() <= @of.ways(@first + at) * certain }

// The chance of one number, relative to its neighbor's.
data Ratio { above: i128, below: i128 }

// The chance of n + 1 relative to that of n. It falls as n grows.
fn next_ratio(draw: Draw, n: Int) -> Ratio {
  claim result.above == draw.rise(n) and result.below == draw.fall(n)

  match draw {
    :binomial(draws, parts, whole) => Ratio {
      above: i128(draws - n) * parts,
      below: i128(n + 1) * (whole - parts),
    }
    :overlap(seeds, eggs, pollen) => Ratio {
      above: i128(eggs - n) * (pollen - n),
      below: i128(n + 1) * (seeds - eggs - pollen + n + 1),
    }
  }
}

fn likeliest_number(draw: Draw) -> Size {
  proved require draw.is_possible()
  claim draw.lowest() <= result <= draw.highest()
  claim if result < draw.highest() { draw.rise(result) <= draw.fall(result) }
  claim if result > draw.lowest() { draw.fall(result - 1) <= draw.rise(result - 1) }

  match draw {
    :binomial(draws, parts, whole) => min(Int(i128(draws + 1) * parts / whole), draws)
    :overlap(seeds, eggs, pollen) => Int(i128(eggs + 1) * (pollen + 1) / (seeds + 2))
  }
}

// The weight of the likeliest number, which the others are measured against.
const peak = 1 << 60

// Returns `weight` times a ratio of at most 1. It's never too much, and is short by less than 2.
fn scaled(weight: Int, ratio: Ratio) -> Int {
  proved require 0 <= weight <= peak, ratio.above == 0 or 0 < ratio.above <= ratio.below
  claim 0 <= result <= weight
  claim if ratio.above == 0 {
    result == 0
  } else {
    result * ratio.below <= weight * ratio.above < (result + 2) * ratio.below
  }

  if ratio.above == 0 { return 0 }

  var above = ratio.above, below = ratio.below
  spec var divisor = 1
  while below >= 1 << 66 {
    // Once any bits are dropped, the bottom is still long enough for that to lose little.
    invariant 0 <= above <= below and (divisor == 1 or divisor > 1 and below >= 1 << 65)
    invariant above * divisor <= ratio.above < (above + 1) * divisor  // Rounded down.
    invariant (below - 1) * divisor < ratio.below <= below * divisor  // Rounded up.

    above /= 2
    below = (below + 1) / 2
    spec divisor *= 2
  }

  proof rounded_ratio(weight, ratio, above, below, divisor)
  Int(weight * above / below)
}

// The numbers above or below a draw's likeliest one.
data Side { draw: Draw, likeliest: Size, is_higher: Bool }

// The chance after one more step away from the likeliest number, relative to the one before.
fn Side.ratio(self, step: Size) -> Ratio {
  claim result.above == @above(step) and result.below == @below(step)

  if @is_higher { return next_ratio(@draw, @likeliest + step) }
  Ratio { above, below } = next_ratio(@draw, @likeliest - step - 1)
  Ratio { above: below, below: above }
}

// Takes steps 0, 1, 2 … away from the peak, until the weight rounds down to nothing.
fn Side.slope(self) -> List<Int> {
  proved require @descends()
  claim result.size <= @length()
  claim every at, weight in result { 0 <= weight and weight * @ways(0) <= peak * @ways(at + 1) }
  claim peak * @within(@length())
    <= (result.sum() + 5 * (result.size + 1) * (result.size + 1)) * @ways(0)

  var weights = List<Int>(), weight = peak
  loop {
    invariant weights.size <= @length() and 0 <= weight <= peak
    invariant @is_near(weight, weights.size)
    invariant every at, kept in weights { 0 <= kept and kept * @ways(0) <= peak * @ways(at + 1) }
    invariant peak * @within(weights.size)
      <= (weights.sum() + weights.size * (weights.size + 1)) * @ways(0)

    proof one_step(self, weights.size)
    spec before = weight
    weight = scaled(weight, @ratio(weights.size))
    proof stays_near(self, weights.size, before, weight)
    if weight == 0 {
      proof short_tail(self, weights.size)
      return weights
    }

    weights.push(weight)
  }
}

// The most that a slope's true weights can add up to, if it reached nothing in `steps` steps. Those
// that were kept are short by at most steps² in all. The next is below 2 * steps, and since the
// ratios keep falling, it and all the rest come to less than 2 * steps times that.
fn most_weight(weights: [Int]) -> i128 {
  claim result == weights.sum() + 5 * (weights.size + 1) * (weights.size + 1)

  steps = i128(weights.size + 1)
  var total = 5 * steps * steps
  for weight in weights { total += weight }
  total
}

fn odds_of(draw: Draw) -> Odds {
  proved require draw.is_possible()
  claim result.of == draw

  likeliest = likeliest_number(draw)
  higher = Side { draw, likeliest, is_higher: true }.slope()
  lower = Side { draw, likeliest, is_higher: false }.slope()
  total = most_weight(lower) + peak + most_weight(higher)
  weights = lower.reversed() + [peak] + higher
  first = likeliest - lower.size

  proof draws.ways_add_up(draw)
  proof draws.possible_numbers(draw, likeliest)
  prove peak * draw.total() <= total * draw.ways(likeliest)

  prove every at, weight in weights {
    weight * certain / total * draw.total() <= draw.ways(first + at) * certain
  } by {
    normalized(weight, total, draw.ways(first + at), draw.ways(likeliest), draw.total())
  }

  Odds {
    of: proof_only(draw),
    first,
    chances: weights.map(weight => Units(Int((i128(weight) << unit_bits) / total))),
  }
}

pub fn binomial(draws: Size, parts: Int, whole: Int) -> Odds {
  require 0 <= parts <= whole, whole > 0
  claim result.of == :binomial(draws, parts, whole)

  odds_of(:binomial(draws, parts, whole))
}

pub fn overlap(seeds: Size, eggs: Size, pollen: Size) -> Odds {
  require eggs <= seeds, pollen <= seeds
  claim result.of == :overlap(seeds, eggs, pollen)

  odds_of(:overlap(seeds, eggs, pollen))
}
