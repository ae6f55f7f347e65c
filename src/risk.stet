// A plot's *risk* is its exact chance of losing the variant, rounded up to the next millionth. A
// target is a whole number of millionths, so the risk meets it just when the exact chance does.
import ./bounds { Bounds }
import ./exact
import ./odds
import ./percent { Millionths }
import ./plot { Plot }
import ./ways { nat }

fn exactly(plot: Plot, regrowings: Size) -> Millionths {
  chances = exact.after(plot, regrowings)
  percent.rounded_up(chances.gene_counts()[0], chances.total)
}

// Past this size, exact fractions can take hours.
fn is_small(plot: Plot, regrowings: Size) -> Bool { plot.plants <= 100 and regrowings <= 20 }

// The bounds nearly always round to the same millionth. If they don't, exact fractions decide for a
// small plot, and a large one is given the higher risk.
fn settle(plot: Plot, regrowings: Size, loss: Bounds) -> Millionths {
  // The first sowing can always miss the variant. And as its expected frequency is constant, it
  // survives at least that often. Large plots come too near the first limit for bounds to tell, and
  // small ones that are regrown many times come too near the second.
  absent = plot.frequency.whole - plot.frequency.parts
  limit = percent.rounded_up(nat(absent), nat(plot.frequency.whole))
  low = max(percent.rounded_up(nat(loss.low), nat(odds.certain)), 1)
  high = min(percent.rounded_up(nat(loss.high), nat(odds.certain)), limit)
  changes = if plot.never_changes() { 0 } else { regrowings }
  if low < high and is_small(plot, changes) { exactly(plot, changes) } else { high }
}

pub fn after(plot: Plot, regrowings: Size) -> Millionths {
  settle(plot, regrowings, bounds.losses(plot, regrowings)[regrowings])
}

// Returns the risk at the first sowing, and after each regrowing.
pub fn history(plot: Plot, regrowings: Size) -> List<Millionths> {
  losses = bounds.losses(plot, regrowings)
  List.filled_by(losses.size, done => settle(plot, done, losses[done]))
}
