import big { Nat }
import ./ways { nat }

// No chance is above the exact one, and together they fall short by less than one in 2^45.
fn expect_just_below(odds: Odds, exact: [Nat], total: Nat) {
  for at, chance in odds.chances {
    expect nat(chance).mul(total).compare(exact[odds.first + at].mul(nat(certain))) <= 0
  }

  expect certain - odds.chances.sum() < certain >> 45
}

fn check_binomial(draws: Size, parts: Int, whole: Int) {
  exact = ways.in_any_order(draws, parts, whole - parts)
  expect_just_below(binomial(draws, parts, whole), exact, nat(whole).pow(draws))
}

test "binomial odds are just below the exact ones" (draws: u8, hits: u32, misses: u32) {
  if hits > 0 or misses > 0 { check_binomial(draws, hits, Int(hits) + misses) }
}

test "so they are for a long row, and for the longest fractions" {
  whole = Int.max_value()
  check_binomial(2000, 1, each(2, 2000))
  check_binomial(300, each(0, 1, whole / 3, whole - 1, whole), whole)
}

test "overlap odds are just below the exact ones" (eggs: u8, other_eggs: u8, choice: u16) {
  seeds = Int(eggs) + other_eggs
  pollen = Int(choice) % (seeds + 1)
  others = ways.choices(other_eggs)
  var exact = List<Nat>()
  for both, count in ways.choices(eggs) {
    exact.push(if others.get(pollen - both) is some(rest) { count.mul(rest) } else { nat(0) })
  }

  expect_just_below(overlap(seeds, eggs, pollen), exact, ways.choices(seeds)[pollen])
}
