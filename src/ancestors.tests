// A second way to the chance of loss, which shares no step with the program and is quick enough for
// hundreds of plants. It traces the last planting's genes back to stored seed. The variant is lost
// just when none of their ancestors there carried it.
import ./plot { Plot }

// How far this model's floating point may be from the exact chance.
pub const tolerance = 1e-12

// Takes chances by the number of genes that are ancestors, and returns them a planting earlier.
fn pooled_parents(by_ancestors: [F64]) -> List<F64> {
  genes = by_ancestors.size - 1
  var parents = List.filled(genes + 1, 0.0)
  for left in reverse 1..=genes {
    // Each of the `left` ancestors picks any gene as its parent, which may be a new one.
    parents[0] += by_ancestors[left]
    for known in reverse 0..genes {
      moved = parents[known] * F64(genes - known) / F64(genes)
      parents[known] -= moved
      parents[known + 1] += moved
    }
  }

  parents
}

// Chances by the ancestors that came from eggs, and then by those that came from pollen.
type Grid = List<List<F64>>

fn empty_grid(plants: Size) -> Grid { List.filled(plants + 1, List.filled(plants + 1, 0.0)) }

// Traces one pollen grain back to any gene of any plant.
fn add_father(edit parents: Grid) {
  plants = parents.size - 1
  for eggs in reverse 0..=plants {
    for pollen in reverse 0..=plants {
      per_gene = parents[eggs][pollen] / F64(2 * plants)
      if per_gene == 0.0 { continue }
      parents[eggs][pollen] = per_gene * F64(eggs + pollen)
      if eggs < plants { parents[eggs + 1][pollen] += per_gene * F64(plants - eggs) }
      if pollen < plants { parents[eggs][pollen + 1] += per_gene * F64(plants - pollen) }
    }
  }
}

// Each egg has a mother of its own, and comes from either of her genes.
fn one_seed_parents(by_ancestors: Grid) -> Grid {
  plants = by_ancestors.size - 1
  var parents = empty_grid(plants)
  for pollen in reverse 0..=plants {
    for eggs in 0..=plants {
      var chance = by_ancestors[eggs][pollen] * 0.5.powi(eggs)
      if chance == 0.0 { continue }
      for from_eggs in 0..=eggs {
        parents[from_eggs][eggs - from_eggs] += chance
        chance *= F64(eggs - from_eggs) / F64(from_eggs + 1)
      }
    }

    if pollen > 0 { add_father(edit parents) }
  }

  parents
}

// Returns chances by the number of genes in the first planting that are ancestors of the last.
fn founders(plot: Plot, regrowings: Size) -> List<F64> {
  genes = if plot.pollination is :selfing { plot.plants } else { 2 * plot.plants }
  var by_ancestors = List.filled(genes + 1, 0.0)
  if plot.harvest is :one_seed and plot.pollination is :crossing {
    var grid = empty_grid(plot.plants)
    grid[plot.plants][plot.plants] = 1.0
    for _ in 0..regrowings { grid = one_seed_parents(grid) }
    for eggs, row in grid {
      for pollen, chance in row { by_ancestors[eggs + pollen] += chance }
    }
  } else {
    by_ancestors[genes] = 1.0
    if plot.harvest is :pooled {
      for _ in 0..regrowings { by_ancestors = pooled_parents(by_ancestors) }
    }
  }

  by_ancestors
}

pub fn chance_of_loss(plot: Plot, regrowings: Size) -> F64 {
  absent = F64(plot.frequency.whole - plot.frequency.parts) / F64(plot.frequency.whole)
  var loss = 0.0
  for count, chance in founders(plot, regrowings) { loss += chance * absent.powi(count) }
  loss
}

// The chance of loss in millionths, rounded up. It panics if floating point can't tell.
pub fn risk_of(plot: Plot, regrowings: Size) -> Int {
  loss = chance_of_loss(plot, regrowings)
  risk = ((loss + tolerance) * 1e6).ceil()
  if max(((loss - tolerance) * 1e6).ceil(), 1.0) != risk { panic("it's too near a millionth") }
  risk.to_int() else panic("a chance is a number")
}
