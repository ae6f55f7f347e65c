// A plot's *risk* is its exact chance of losing the variant, rounded up to the next millionth. A
// target is a whole number of millionths, so the risk meets it just when the exact chance does.
// The one exception is `leeway`.
import ./bounds { Bounds }
import ./exact
import ./model
import ./odds
import ./percent { Millionths, million }
import ./plot { Plot }
import ./ways { nat }

// The exact chance of loss is above this many millionths.
pub spec fn exceeds(plot: Plot, regrowings: Int, millionths: Int) -> Bool {
  model.ways_to_lose(plot, regrowings) * million > millionths * model.all_ways(plot, regrowings)
}

// How many millionths too high a risk may be, beyond rounding up.
pub spec fn leeway(plot: Plot, regrowings: Int) -> Int {
  if plot.plants <= 100 and model.drawn(plot, regrowings) <= 20 { 0 } else { 1 }
}

// The risk is never below the exact chance, and is above it only by rounding and the leeway.
pub spec fn is_right(risk: Int, plot: Plot, regrowings: Int) -> Bool {
  not exceeds(plot, regrowings, risk)
    and exceeds(plot, regrowings, risk - 1 - leeway(plot, regrowings))
}

fn exactly(plot: Plot, regrowings: Size) -> Millionths {
  claim not exceeds(plot, regrowings, result) and exceeds(plot, regrowings, result - 1)

  chances = exact.after(plot, regrowings)
  lost = chances.gene_counts()[0]
  risk = percent.rounded_up(lost, chances.total)
  proof same_side(lost.value(), chances.total.value(), plot, regrowings, risk)
  proof same_side(lost.value(), chances.total.value(), plot, regrowings, risk - 1)
  risk
}

// Past this size, exact fractions can take hours.
fn is_small(plot: Plot, regrowings: Size) -> Bool { plot.plants <= 100 and regrowings <= 20 }

// The bounds nearly always round to the same millionth. If they don't, exact fractions decide for a
// small plot, and a large one is given the higher risk, so long as that's only a millionth higher.
fn settle(plot: Plot, regrowings: Size, loss: Bounds) -> Millionths {
  claim if loss.hold(plot, regrowings) { is_right(result, plot, regrowings) }

  // The first sowing can always miss the variant. And as its expected frequency is constant, it
  // survives at least that often. Large plots come too near the first limit for bounds to tell, and
  // small ones that are regrown many times come too near the second.
  absent = plot.frequency.whole - plot.frequency.parts
  limit = percent.rounded_up(nat(absent), nat(plot.frequency.whole))
  low = max(percent.rounded_up(nat(loss.low), nat(odds.certain)), 1)
  high = min(percent.rounded_up(nat(loss.high), nat(odds.certain)), limit)
  changes = if plot.never_changes() { 0 } else { regrowings }
  allowed_doubt = if is_small(plot, changes) { 0 } else { 1 }

  proof model.limits_of_loss(plot, regrowings)
  prove if loss.hold(plot, regrowings) {
    exceeds(plot, regrowings, low - 1) and not exceeds(plot, regrowings, high)
  } by {
    same_side(loss.low, odds.certain, plot, regrowings, low - 1)
    same_side(loss.high, odds.certain, plot, regrowings, high)
    same_side(absent, plot.frequency.whole, plot, regrowings, high)
  }

  if high - low > allowed_doubt { exactly(plot, changes) } else { high }
}

pub fn after(plot: Plot, regrowings: Size) -> Millionths {
  claim is_right(result, plot, regrowings)

  settle(plot, regrowings, bounds.losses(plot, regrowings)[regrowings])
}

// This is never none when it runs. To a proof it is if `after` never returns, which lets a claim
// speak of risks that nothing has worked out.
pub fn known(plot: Plot, regrowings: Size) -> Millionths? { after(plot, regrowings) }

// Returns the risk at the first sowing, and after each regrowing.
pub fn history(plot: Plot, regrowings: Size) -> List<Millionths> {
  claim result.size == regrowings + 1
  claim every done, risk in result { is_right(risk, plot, done) }

  losses = bounds.losses(plot, regrowings)
  List.filled_by(losses.size, done => settle(plot, done, losses[done]))
}

// What `ways` out of `total` says about the exact chance, if it's on one side of it.
proof fn same_side(ways: Int, total: Int, plot: Plot, regrowings: Int, millionths: Int) {
  require total > 0

  spec ours = ways * model.all_ways(plot, regrowings)
  spec exact_ways = model.ways_to_lose(plot, regrowings) * total
  claim if ours <= exact_ways and ways * million > millionths * total {
    exceeds(plot, regrowings, millionths)
  }

  claim if ours >= exact_ways and ways * million <= millionths * total {
    not exceeds(plot, regrowings, millionths)
  }
}
