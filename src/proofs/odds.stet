// Why the weights on each side of a draw's likeliest number miss so little of the true ones.
part of odds

// The ways to draw the number that's this many steps from the likeliest.
spec fn Side.ways(self, steps: Int) -> Int {
  @draw.ways(if @is_higher { @likeliest + steps } else { @likeliest - steps })
}

// The ways to draw one that's from 1 to `steps` steps away.
spec fn Side.within(self, steps: Int) -> Int {
  if @is_higher {
    @draw.ways_below(@likeliest + steps + 1) - @draw.ways_below(@likeliest + 1)
  } else {
    @draw.ways_below(@likeliest) - @draw.ways_below(@likeliest - steps)
  }
}

// The steps to the last number that can be drawn.
spec fn Side.length(self) -> Int {
  if @is_higher { @draw.highest() - @likeliest } else { @likeliest - @draw.lowest() }
}

spec fn Side.above(self, step: Int) -> Int {
  if @is_higher { @draw.rise(@likeliest + step) } else { @draw.fall(@likeliest - step - 1) }
}

spec fn Side.below(self, step: Int) -> Int {
  if @is_higher { @draw.fall(@likeliest + step) } else { @draw.rise(@likeliest - step - 1) }
}

spec fn Side.descends(self) -> Bool {
  @draw.is_possible()
    and @draw.lowest() <= @likeliest <= @draw.highest()
    and (@length() == 0 or @above(0) <= @below(0))
}

// The weight is never too much, and is short by at most 2 for each step.
spec fn Side.is_near(self, weight: Int, steps: Int) -> Bool {
  weight * @ways(0) <= peak * @ways(steps) <= (weight + 2 * steps) * @ways(0)
}

// Dropping a long ratio's last bits costs less than 1, and so does rounding down.
proof fn rounded_ratio(weight: Int, ratio: Ratio, above: Int, below: Int, divisor: Int) {
  require 0 <= weight <= peak, 0 <= above <= below, below > 0, ratio.below > 0
  require divisor == 1 or divisor > 1 and below >= 1 << 65
  require above * divisor <= ratio.above < (above + 1) * divisor
  require (below - 1) * divisor < ratio.below <= below * divisor

  spec rounded = weight * above / below
  claim 0 <= rounded <= weight
  claim rounded * ratio.below <= weight * ratio.above < (rounded + 2) * ratio.below

  prove rounded * below * divisor <= weight * above * divisor
  if divisor > 1 { prove weight * (above + 1) < (rounded + 2) * (below - 1) }
}

proof fn keeps_falling(side: Side, earlier: Int, later: Int) {
  require side.descends(), 0 <= earlier <= later < side.length()
  claim 0 < side.above(later) <= side.above(earlier)
  claim 0 < side.below(earlier) <= side.below(later)

  if side.is_higher {
    draws.ratios_fall(side.draw, side.likeliest + earlier, side.likeliest + later)
  } else {
    draws.ratios_fall(side.draw, side.likeliest - later - 1, side.likeliest - earlier - 1)
  }
}

proof fn one_step(side: Side, step: Int) {
  require side.descends(), 0 <= step <= side.length()
  claim side.ways(0) > 0 and side.ways(step) > 0
  claim if step == side.length() { side.above(step) == 0 }
  claim if step < side.length() {
    0 < side.above(step) <= side.below(step)
      and side.ways(step + 1) * side.below(step) == side.ways(step) * side.above(step)
      and side.within(step + 1) == side.within(step) + side.ways(step + 1)
  }

  draws.possible_numbers(side.draw, side.likeliest)
  if step < side.length() {
    keeps_falling(side, 0, step)
    draws.next_number(side.draw, side.likeliest + if side.is_higher { step } else { -step - 1 })
  }
}

proof fn stays_near(side: Side, step: Int, weight: Int, next: Int) {
  require side.descends(), 0 <= step <= side.length(), side.is_near(weight, step)

  spec above = side.above(step)
  spec below = side.below(step)

  require above == 0 or next * below <= weight * above < (next + 2) * below

  claim if step < side.length() { side.is_near(next, step + 1) }

  one_step(side, step)
  if step < side.length() {
    error_grows(
      side.ways(0),
      side.ways(step),
      side.ways(step + 1),
      above,
      below,
      weight,
      next,
      2 * step,
    )
  }
}

proof fn error_grows(
  top: Int,
  ways: Int,
  next_ways: Int,
  above: Int,
  below: Int,
  weight: Int,
  next: Int,
  error: Int,
) {
  require top > 0, 0 < above <= below, error >= 0, next_ways * below == ways * above
  require weight * top <= peak * ways <= (weight + error) * top
  require next * below <= weight * above < (next + 2) * below
  claim next * top <= peak * next_ways <= (next + error + 2) * top

  prove next * below * top <= weight * above * top <= peak * ways * above
  prove (weight + error) * above * top <= (next + error + 2) * below * top
}

// No step before `step` fell faster than it does, so the ways have dropped by no more than this.
proof fn slow_start(side: Side, step: Int, steps: Int) {
  require side.descends(), 0 <= step < side.length(), 0 <= steps <= step + 1
  decreases steps

  spec above = side.above(step)
  spec below = side.below(step)
  claim side.ways(steps) <= side.ways(0)
  claim (side.ways(0) - side.ways(steps)) * below <= steps * side.ways(0) * (below - above)

  if steps > 0 {
    slow_start(side, step, steps - 1)
    one_step(side, steps - 1)
    keeps_falling(side, steps - 1, step)
  }
}

// No step after `step` falls more slowly, so the rest come to less than a geometric series.
proof fn fast_end(side: Side, step: Int, from: Int) {
  require side.descends(), 0 <= step <= from < side.length()
  decreases side.length() - from

  spec above = side.above(step)
  spec below = side.below(step)
  claim (side.within(side.length()) - side.within(from)) * (below - above)
    <= side.ways(from + 1) * below

  one_step(side, step)
  one_step(side, from)
  one_step(side, from + 1)
  if from + 1 < side.length() {
    fast_end(side, step, from + 1)
    keeps_falling(side, step, from + 1)
  }
}

proof fn tail_bound(top: Int, next: Int, tail: Int, below: Int, drop: Int, steps: Int) {
  require top > 0, next >= 0, below > 0, drop >= 0, 0 < steps <= peak / 4
  require peak * next <= 2 * steps * top
  require (top - next) * below <= steps * top * drop, tail * drop <= next * below
  claim peak * tail <= 4 * steps * steps * top

  prove 2 * next <= top
  prove tail <= 2 * steps * next
}

// Once a weight rounds down to nothing, this is the most that it and all the rest can come to.
proof fn short_tail(side: Side, step: Size) {
  require side.descends(), step <= side.length()
  require step == side.length() or side.is_near(0, step + 1)

  spec tail = side.within(side.length()) - side.within(step)
  claim peak * tail <= 4 * (step + 1) * (step + 1) * side.ways(0)

  one_step(side, step)
  if step < side.length() {
    slow_start(side, step, step + 1)
    fast_end(side, step, step)
    spec below = side.below(step)
    tail_bound(side.ways(0), side.ways(step + 1), tail, below, below - side.above(step), step + 1)
  }
}

// A weight that's never too much, out of a total that's never too little.
proof fn normalized(weight: Int, total: Int, ways: Int, top: Int, all_ways: Int) {
  require weight >= 0, top > 0, all_ways > 0
  require weight * top <= peak * ways, peak * all_ways <= total * top
  claim total > 0 and weight * certain / total * all_ways <= ways * certain

  spec chance = weight * certain / total
  prove chance * peak * all_ways <= chance * total * top <= weight * certain * top
}
