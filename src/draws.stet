// The two kinds of random draw that regrowing is made of, and the ways in which each can turn out.
import big { power }
import ./ways { choose }

part proofs/draws

// Each gives a number.
pub type Draw =
  // How many of `draws` carry the variant, if `parts` of `whole` do.
  | binomial(draws: Size, parts: Int, whole: Int)
  // How many seeds get the variant twice, if this many of their eggs and pollen grains carry it.
  | overlap(seeds: Size, eggs: Size, pollen: Size)

pub spec fn Draw.is_possible(self) -> Bool {
  match self {
    :binomial(_, parts, whole) => 0 <= parts <= whole and whole > 0
    :overlap(seeds, eggs, pollen) => eggs <= seeds and pollen <= seeds
  }
}

// The equally likely ways in which the draw gives this number.
pub spec fn Draw.ways(self, number: Int) -> Int {
  match self {
    :binomial(draws, parts, whole) => ways.binomial(draws, number, parts, whole - parts)
    :overlap(seeds, eggs, pollen) => choose(eggs, number) * choose(seeds - eggs, pollen - number)
  }
}

// The ways in which it gives any number.
pub spec fn Draw.total(self) -> Int {
  match self {
    :binomial(draws, _, whole) => power(whole, draws)
    :overlap(seeds, _, pollen) => choose(seeds, pollen)
  }
}

// The lowest number that it can give.
pub spec fn Draw.lowest(self) -> Int {
  match self {
    :binomial(draws, parts, whole) => if parts == whole { draws } else { 0 }
    :overlap(seeds, eggs, pollen) => max(eggs + pollen - seeds, 0)
  }
}

pub spec fn Draw.highest(self) -> Int {
  match self {
    :binomial(draws, parts, _) => if parts == 0 { 0 } else { draws }
    :overlap(_, eggs, pollen) => min(eggs, pollen)
  }
}

// The chance of n + 1, relative to that of n, is `rise(n) / fall(n)`.
pub spec fn Draw.rise(self, n: Int) -> Int {
  match self {
    :binomial(draws, parts, _) => (draws - n) * parts
    :overlap(_, eggs, pollen) => (eggs - n) * (pollen - n)
  }
}

pub spec fn Draw.fall(self, n: Int) -> Int {
  match self {
    :binomial(_, parts, whole) => (n + 1) * (whole - parts)
    :overlap(seeds, eggs, pollen) => (n + 1) * (seeds - eggs - pollen + n + 1)
  }
}
