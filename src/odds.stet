// The chances of random draws in fixed point, for bounds.stet. Each is at most the true chance.

const unit_bits = 62

// A chance of 1.
pub const certain = 1 << unit_bits

pub type Units = Int where 0 <= it <= certain

pub fn times(a: Units, b: Units) -> Units { Int((i128(a) * b) >> unit_bits) }

// The chances of `first`, `first + 1` and so on. Those too small to matter are left out.
pub data Odds { first: Size, chances: List<Units> }

// The chance of one number, relative to its neighbor's.
data Ratio { above: i128, below: i128 }

// The weight of the likeliest number, which the others are measured against.
const peak = 1 << 60

// Returns `weight` times a ratio of at most 1. It's never too much, and is short by less than 2.
fn scaled(weight: Int, ratio: Ratio) -> Int {
  if ratio.above == 0 { return 0 }

  var above = ratio.above, below = ratio.below
  while below >= 1 << 66 {
    above /= 2
    below = (below + 1) / 2
  }

  Int(weight * above / below)
}

// Takes steps 0, 1, 2 … away from the peak, until the weight rounds down to nothing.
fn slope(ratio: fn(Int) -> Ratio) -> List<Int> {
  var weights = List<Int>(), weight = peak
  loop {
    weight = scaled(weight, ratio(weights.size))
    if weight == 0 { return weights }
    weights.push(weight)
  }
}

// The most that a slope's true weights can add up to, if it reached nothing in `steps` steps. Those
// that were kept are short by at most steps² in all. The next is below 2 * steps, and since the
// ratios keep falling, it and all the rest come to less than 2 * steps times that.
fn most_weight(weights: [Int]) -> i128 {
  steps = i128(weights.size + 1)
  var total = 5 * steps * steps
  for weight in weights { total += weight }
  total
}

// `rise(n)` is the chance of n + 1 relative to that of n, and has to fall as n grows.
fn around(likeliest: Size, rise: fn(Int) -> Ratio) -> Odds {
  higher = slope(step => rise(likeliest + step))
  lower = slope(step => {
    Ratio { above, below } = rise(likeliest - step - 1)
    Ratio { above: below, below: above }
  })

  total = most_weight(lower) + peak + most_weight(higher)
  weights = lower.reversed() + [peak] + higher
  Odds {
    first: likeliest - lower.size,
    chances: weights.map(weight => Units(Int((i128(weight) << unit_bits) / total))),
  }
}

// How many of `draws` carry the variant, if `parts` of `whole` do.
pub fn binomial(draws: Size, parts: Int, whole: Int) -> Odds {
  require 0 <= parts <= whole, whole > 0

  likeliest = min(Int(i128(draws + 1) * parts / whole), draws)
  around(likeliest, n => Ratio {
    above: i128(draws - n) * parts,
    below: i128(n + 1) * (whole - parts),
  })
}

// How many seeds get the variant twice, if this many of their eggs and pollen grains carry it.
pub fn overlap(seeds: Size, eggs: Size, pollen: Size) -> Odds {
  require eggs <= seeds, pollen <= seeds

  likeliest = Int(i128(eggs + 1) * (pollen + 1) / (seeds + 2))
  around(likeliest, n => Ratio {
    above: i128(eggs - n) * (pollen - n),
    below: i128(n + 1) * (seeds - eggs - pollen + n + 1),
  })
}
