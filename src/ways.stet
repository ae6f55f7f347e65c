// Counts the ways in which random draws can turn out, in whole numbers of any size.
import big { Nat, power }

part proofs/ways

// The number of ways to pick `picked` of `count` things, by Pascal's triangle.
pub spec fn choose(count: Int, picked: Int) -> Int {
  claim result >= 0
  claim if picked < 0 or picked > count { result == 0 }
  claim if picked == 0 and count >= 0 { result == 1 }
  claim if 0 <= picked <= count { result > 0 }

  if picked < 0 or picked > count { return 0 }
  if count == 0 { 1 } else { choose(count - 1, picked - 1) + choose(count - 1, picked) }
}

// The number of orders that `count` things can be in.
pub spec fn factorial(count: Int) -> Int {
  claim result > 0

  if count <= 0 { 1 } else { count * factorial(count - 1) }
}

// The number of ways in which `draws` draws give `carriers` carriers, if each draw has `hits` ways
// to give one and `misses` ways not to.
pub spec fn binomial(draws: Int, carriers: Int, hits: Int, misses: Int) -> Int {
  choose(draws, carriers) * (power(hits, carriers) * power(misses, draws - carriers))
}

pub fn nat(n: Int) -> Nat {
  require n >= 0
  claim result.value() == n

  Nat.from_u64(u64(n))
}

// Returns a row of Pascal's triangle.
pub fn choices(count: Size) -> List<Nat> {
  claim result.size == count + 1
  claim every picked in 0..=count { result[picked].value() == choose(count, picked) }

  var row: List<Nat> = [nat(1)]
  for picked in 0..count {
    invariant row.size == picked + 1
    invariant every at in 0..row.size { row[at].value() == choose(count, at) }

    division = row[picked].mul(nat(count - picked)).div_rem(nat(picked + 1))
      else panic("the divisor is at least 1")
    proof next_choice(count, picked)

    // The division leaves no remainder.
    prove division.quotient.value() == choose(count, picked + 1) by {
      exact_quotient(
        division.quotient.value(),
        division.remainder.value(),
        picked + 1,
        choose(count, picked + 1),
      )
    }

    row.push(division.quotient)
  }

  row
}

fn powers(base: Int, highest: Size) -> List<Nat> {
  require base >= 0
  claim result.size == highest + 1
  claim every exponent in 0..=highest { result[exponent].value() == power(base, exponent) }

  factor = nat(base)
  var row: List<Nat> = [nat(1)]
  for exponent in 0..highest {
    invariant row.size == exponent + 1
    invariant every at in 0..row.size { row[at].value() == power(base, at) }

    row.push(row[exponent].mul(factor))
  }

  row
}

// For each number of carriers, returns the ways to draw that many in one particular order.
pub fn in_one_order(draws: Size, hits: Int, misses: Int) -> List<Nat> {
  require hits >= 0, misses >= 0
  claim result.size == draws + 1
  claim every carriers in 0..=draws {
    result[carriers].value() == power(hits, carriers) * power(misses, draws - carriers)
  }

  hit_powers = powers(hits, draws)
  miss_powers = powers(misses, draws)
  List.filled_by(draws + 1, carriers => hit_powers[carriers].mul(miss_powers[draws - carriers]))
}

// For each number of carriers, returns the ways to draw that many in any order.
pub fn in_any_order(draws: Size, hits: Int, misses: Int) -> List<Nat> {
  require hits >= 0, misses >= 0
  claim result.size == draws + 1
  claim every carriers in 0..=draws {
    result[carriers].value() == binomial(draws, carriers, hits, misses)
  }

  orders = choices(draws)
  ordered = in_one_order(draws, hits, misses)
  List.filled_by(draws + 1, carriers => orders[carriers].mul(ordered[carriers]))
}

expect "{choices(4)}" == "[1, 4, 6, 4, 1]"
expect "{choices(100)[50]}" == "100891344545564193334812497256"
expect "{in_one_order(2, 1, 3)}" == "[9, 3, 1]"
expect "{in_any_order(2, 1, 3)}" == "[9, 6, 1]"
expect "{in_any_order(2, 0, 4)}" == "[16, 0, 0]"
expect "{in_any_order(0, 1, 3)}" == "[1]"
