// Brackets the chance of loss quickly, since exact fractions take minutes for a few hundred plants.
//
// It takes the same steps as exact.stet, but in fixed point, and always rounds down. So each state
// has at least the chance that's kept for it, and whatever was rounded away could belong to any.
// Unlikely states round down to nothing and cost nothing, which is what makes large plots quick.
import ./odds { Odds, Units, certain }
import ./plot { Frequency, Plot }

// The exact chance of loss is from `low` to `high`.
pub data Bounds { low: Units, high: Units }

// Chances by a count. Those past the end are 0.
type Row = List<Units>

type Seeds =
  | pool(Row)          // by the genes that carry the variant
  | plants(List<Row>)  // by those genes, and then by the plants that have two of them

// Shares `chance` out by the odds, with each count raised by `offset`.
fn spread(edit row: Row, chance: Units, draw: Odds, offset: Size = 0) {
  start = offset + draw.first
  row.grow_to(start + draw.chances.size, 0)
  for at, share in draw.chances { row[start + at] += odds.times(chance, share) }
}

fn spread_in_row(edit rows: List<Row>, at: Size, chance: Units, draw: Odds) {
  rows.grow_to(at + 1, [])
  spread(edit rows[at], chance, draw)
}

fn redraw(pool: Row, genes: Size) -> Row {
  var next: Row = []
  for carriers, chance in pool {
    if chance > 0 {
      spread(edit next, chance, odds.binomial(genes, carriers, genes))
    }
  }

  next
}

// `gametes` has chances by the eggs that carry the variant, and then by the pollen that does.
fn pollinate(edit gametes: List<Row>, eggs: Row, pollen: Odds) {
  for carriers, chance in eggs {
    if chance > 0 { spread_in_row(edit gametes, carriers, chance, pollen) }
  }
}

fn make_gametes(by_genes: [Row], plants: Size) -> List<Row> {
  var gametes = List<Row>()
  for genes, row in by_genes {
    var eggs: Row = []
    for two, chance in row {
      if chance > 0 {
        spread(edit eggs, chance, odds.binomial(genes - 2 * two, 1, 2), two)
      }
    }

    if not eggs.is_empty() {
      pollinate(edit gametes, eggs, odds.binomial(plants, genes, 2 * plants))
    }
  }

  gametes
}

fn pair_up(gametes: [Row], plants: Size) -> List<Row> {
  var by_genes = List<Row>()
  for eggs, row in gametes {
    for pollen, chance in row {
      if chance > 0 {
        spread_in_row(edit by_genes, eggs + pollen, chance, odds.overlap(plants, eggs, pollen))
      }
    }
  }

  by_genes
}

fn draw_row(draws: Size, frequency: Frequency) -> Row {
  var row: Row = []
  spread(edit row, certain, odds.binomial(draws, frequency.parts, frequency.whole))
  row
}

fn sow(plot: Plot) -> Seeds {
  if plot.harvest is :pooled or plot.pollination is :selfing {
    return :pool(draw_row(plot.genes(), plot.frequency))
  }

  pollen = odds.binomial(plot.plants, plot.frequency.parts, plot.frequency.whole)
  var gametes = List<Row>()
  pollinate(edit gametes, draw_row(plot.plants, plot.frequency), pollen)
  :plants(pair_up(gametes, plot.plants))
}

fn Seeds.regrown(take self, plot: Plot) -> Seeds {
  match self {
    :pool(pool) if plot.harvest is :pooled => :pool(redraw(pool, plot.genes()))
    :pool(_) => self  // Each pure line's seed is just like its parent.
    :plants(by_genes) => :plants(pair_up(make_gametes(by_genes, plot.plants), plot.plants))
  }
}

fn Seeds.loss(self) -> Bounds {
  by_genes: Row = match self {
    :pool(pool) => pool
    :plants(rows) => rows.map(row => Units(row.sum()))
  }

  Bounds { low: by_genes[0], high: certain - by_genes[1..].sum() }
}

// Returns the bounds at the first sowing, and after each regrowing.
pub fn losses(plot: Plot, regrowings: Size) -> List<Bounds> {
  claim result.size == regrowings + 1

  var seeds = sow(plot)
  var all: List<Bounds> = [seeds.loss()]
  for _ in 0..regrowings {
    seeds = seeds.regrown(plot)
    all.push(seeds.loss())
  }

  all
}
