// Brackets the chance of loss quickly, since exact fractions take minutes for a few hundred plants.
//
// It takes the same steps as exact.stet, but in fixed point, and always rounds down. So each state
// has at least the chance that's kept for it, and whatever was rounded away could belong to any.
// Unlikely states round down to nothing and cost nothing, which is what makes large plots quick.
//
// Each step claims that it makes no event likelier than the model's step would. proofs/bounds.stet
// has the terms that those claims use.
import big { power }
import ./draws { Draw }
import ./model { Event, Family, Point, Question }
import ./odds { Odds, Units, certain }
import ./plot { Frequency, Plot }
import ./ways { factorial }

part proofs/bounds

// The exact chance of loss is from `low` to `high`.
pub data Bounds { low: Units, high: Units }

pub spec fn Bounds.hold(self, plot: Plot, regrowings: Int) -> Bool {
  total = model.all_ways(plot, regrowings)
  @low * total <= model.ways_to_lose(plot, regrowings) * certain <= @high * total
}

// Chances by a count. Those past the end are 0.
type Row = List<Units>

type Seeds =
  | pool(Row)          // by the genes that carry the variant
  | plants(List<Row>)  // by those genes, and then by the plants that have two of them

// Shares `chance` out by the odds, with each count raised by `offset`.
fn spread(edit row: Row, chance: Units, draw: Odds, offset: Size = 0) {
  claim every family: Family, plot: Plot, question: Question {
    gain(old row, row, family, plot, question) * draw.of.total()
      <= chance * question.ways_below(plot, draw.of, family, offset, draw.of.end())
  }

  start = offset + draw.first
  row.grow_to(start + draw.chances.size, 0)
  prove every family: Family, plot: Plot, question: Question {
    weigh(row, family, plot, question) == weigh(old row, family, plot, question)
      and question.ways_below(plot, draw.of, family, offset, draw.first) >= 0
  } by {
    one_chance(old row, row, -1, row.size, family, plot, question)
    model.more_numbers(question, plot, draw.of, family, offset, 0, draw.first)
  }

  for at, share in draw.chances {
    invariant every family: Family, plot: Plot, question: Question {
      gain(old row, row, family, plot, question) * draw.of.total()
        <= chance * question.ways_below(plot, draw.of, family, offset, draw.first + at)
    }

    spec before = row
    row[start + at] += odds.times(chance, share)
    prove every family: Family, plot: Plot, question: Question {
      gain(before, row, family, plot, question) * draw.of.total()
        <= chance * draw.of.ways(draw.first + at) * question.ways(plot, family.point(start + at))
    } by {
      one_share(before, row, chance, draw, offset, at, family, plot, question)
    }
  }

  spec reached = draw.first + draw.chances.size
  prove every family: Family, plot: Plot, question: Question {
    question.ways_below(plot, draw.of, family, offset, reached)
      <= question.ways_below(plot, draw.of, family, offset, draw.of.end())
  } by {
    model.more_numbers(question, plot, draw.of, family, offset, reached, draw.of.end())
  }
}

fn spread_in_row(edit rows: List<Row>, at: Size, chance: Units, draw: Odds) {
  claim every layout: Layout, plot: Plot, question: Question {
    rows_gain(old rows, rows, layout, plot, question) * draw.of.total()
      <= chance * question.ways_below(plot, draw.of, layout.family(at), 0, draw.of.end())
  }

  rows.grow_to(at + 1, [])
  spec before = rows
  spread(edit rows[at], chance, draw)
  prove every layout: Layout, plot: Plot, question: Question {
    rows_gain(old rows, rows, layout, plot, question)
      == gain(before[at], rows[at], layout.family(at), plot, question)
  } by {
    one_row(old rows, before, -1, before.size, layout, plot, question)
    one_row(before, rows, at, rows.size, layout, plot, question)
  }
}

fn redraw(pool: Row, plot: Plot) -> Row {
  spec scale = power(plot.genes(), plot.genes())
  claim every question: Question {
    weigh(result, :pools, plot, question) * scale <= weigh(pool, :pools, plot, question.later(1))
  }

  genes = plot.genes()
  var next: Row = []
  for carriers, chance in pool {
    invariant every question: Question {
      weigh(next, :pools, plot, question) * scale
        <= weigh_below(pool, carriers, :pools, plot, question.later(1))
    }

    if chance > 0 {
      spread(edit next, chance, odds.binomial(genes, carriers, genes))
    }
  }

  next
}

// `gametes` has chances by the eggs that carry the variant, and then by the pollen that does.
fn pollinate(edit gametes: List<Row>, eggs: Row, pollen: Odds) {
  claim every family: Family, plot: Plot, question: Question {
    if is_pollinated_by(family, plot, pollen.of) {
      rows_gain(old gametes, gametes, :gametes, plot, question) * pollen.of.total()
        <= weigh(eggs, family, plot, question)
    }
  }

  for carriers, chance in eggs {
    invariant every family: Family, plot: Plot, question: Question {
      if is_pollinated_by(family, plot, pollen.of) {
        rows_gain(old gametes, gametes, :gametes, plot, question) * pollen.of.total()
          <= weigh_below(eggs, carriers, family, plot, question)
      }
    }

    if chance > 0 { spread_in_row(edit gametes, carriers, chance, pollen) }
  }
}

// `row` has the chances of plantings with this many carrying genes.
fn lay_eggs(row: Row, genes: Size, plot: Plot) -> Row {
  spec scale = power(2, plot.plants)
  claim every question: Question {
    weigh(result, :eggs(genes), plot, question) * scale
      <= weigh(row, :plants(genes), plot, question.later(1))
  }

  var eggs: Row = []
  for two, chance in row {
    // The eggs so far come from the plantings so far.
    invariant every question: Question {
      weigh(eggs, :eggs(genes), plot, question) * scale
        <= weigh_below(row, two, :plants(genes), plot, question.later(1))
    }

    if chance > 0 {
      one = genes - 2 * two
      if one > plot.plants { panic("a planting has no more plants than its plot") }
      spec before = eggs
      spread(edit eggs, chance, odds.binomial(one, 1, 2), two)
      prove every question: Question {
        gain(before, eggs, :eggs(genes), plot, question) * scale
          <= chance * question.later(1).ways(plot, :plants(two, one))
      } by {
        spec gained = gain(before, eggs, :eggs(genes), plot, question)
        one_point(gained, chance, :plants(two, one), plot, question)
      }
    }
  }

  eggs
}

fn make_gametes(by_genes: [Row], plot: Plot) -> List<Row> {
  spec scale = power(2 * plot.plants, plot.plants) * power(2, plot.plants)
  claim every question: Question {
    weigh_rows(result, :gametes, plot, question) * scale
      <= weigh_rows(by_genes, :plants, plot, question.later(1))
  }

  var gametes = List<Row>()
  for genes, row in by_genes {
    invariant every question: Question {
      weigh_rows(gametes, :gametes, plot, question) * scale
        <= weigh_rows_below(by_genes, genes, :plants, plot, question.later(1))
    }

    eggs = lay_eggs(row, genes, plot)
    spec before = gametes
    if not eggs.is_empty() {
      pollinate(edit gametes, eggs, odds.binomial(plot.plants, genes, 2 * plot.plants))
    }

    prove every question: Question {
      rows_gain(before, gametes, :gametes, plot, question) * power(2 * plot.plants, plot.plants)
        <= weigh(eggs, :eggs(genes), plot, question)
    }
  }

  gametes
}

fn pair_up(gametes: [Row], plot: Plot) -> List<Row> {
  spec scale = factorial(plot.plants)
  claim every question: Question {
    weigh_rows(result, :plants, plot, question) * scale
      <= weigh_rows(gametes, :gametes, plot, question)
  }

  var by_genes = List<Row>()
  for eggs, row in gametes {
    // The plants so far come from the gametes so far.
    invariant every question: Question {
      weigh_rows(by_genes, :plants, plot, question) * scale
        <= weigh_rows_below(gametes, eggs, :gametes, plot, question)
    }

    for pollen, chance in row {
      invariant every question: Question {
        weigh_rows(by_genes, :plants, plot, question) * scale
          <= weigh_rows_below(gametes, eggs, :gametes, plot, question)
            + weigh_below(row, pollen, :gametes(eggs), plot, question)
      }

      if chance > 0 {
        spec before = by_genes
        spread_in_row(edit by_genes, eggs + pollen, chance, odds.overlap(plot.plants, eggs, pollen))
        prove every question: Question {
          rows_gain(before, by_genes, :plants, plot, question) * scale
            <= chance * question.ways(plot, :gametes(eggs, pollen))
        } by {
          spec gained = rows_gain(before, by_genes, :plants, plot, question)
          one_point(gained, chance, :gametes(eggs, pollen), plot, question)
        }
      }
    }
  }

  by_genes
}

fn draw_row(draws: Size, frequency: Frequency) -> Row {
  spec draw = Draw.binomial(draws, frequency.parts, frequency.whole)
  claim every family: Family, plot: Plot, question: Question {
    weigh(result, family, plot, question) * draw.total()
      <= certain * question.ways_below(plot, draw, family, 0, draw.end())
  }

  var row: Row = []
  spread(edit row, certain, odds.binomial(draws, frequency.parts, frequency.whole))
  row
}

fn sow(plot: Plot) -> Seeds {
  claim result.are_below(plot, 0)

  if plot.harvest is :pooled or plot.pollination is :selfing {
    return :pool(draw_row(plot.genes(), plot.frequency))
  }

  pollen = odds.binomial(plot.plants, plot.frequency.parts, plot.frequency.whole)
  var gametes = List<Row>()
  eggs = draw_row(plot.plants, plot.frequency)
  pollinate(edit gametes, eggs, pollen)
  by_genes = pair_up(gametes, plot)
  prove every question: Question {
    weigh_rows(by_genes, :plants, plot, question) * model.sowings(plot)
      <= certain * question.ways(plot, :stored)
  } by {
    first_pairs(eggs, gametes, by_genes, plot, question)
  }

  :plants(by_genes)
}

fn Seeds.regrown(take self, plot: Plot) -> Seeds {
  proved require (self is :plants(_)) == model.has_pairs(plot)
  claim (result is :plants(_)) == model.has_pairs(plot)
  claim if model.drawn(plot, 1) == 0 {
    result == old self
  } else {
    every question: Question {
      result.weigh(plot, question) * model.harvests(plot)
        <= (old self).weigh(plot, question.later(1))
    }
  }

  match self {
    :pool(pool) if plot.harvest is :pooled => :pool(redraw(pool, plot))
    :pool(_) => self  // Each pure line's seed is just like its parent.
    :plants(by_genes) => :plants(pair_up(make_gametes(by_genes, plot), plot))
  }
}

fn Seeds.loss(self) -> Bounds {
  claim every plot: Plot {
    result.low == @weigh(plot, model.losing(0))
      and result.high == certain - @weigh(plot, model.keeping(0))
  }

  by_genes: Row = match self {
    :pool(pool) => pool
    :plants(rows) => rows.map(row => Units(row.sum()))
  }

  loss = Bounds { low: by_genes[0], high: certain - by_genes[1..].sum() }
  prove every plot: Plot {
    by_genes[0] == @weigh(plot, model.losing(0))
      and by_genes[1..].sum() == @weigh(plot, model.keeping(0))
  } by {
    match self {
      :pool(pool) => final_pool(pool, pool.size, plot)
      :plants(rows) => final_rows(rows, by_genes, rows.size, plot)
    }
  }

  loss
}

// Returns the bounds at the first sowing, and after each regrowing.
pub fn losses(plot: Plot, regrowings: Size) -> List<Bounds> {
  claim result.size == regrowings + 1
  claim every done, bounds in result { bounds.hold(plot, done) }

  var seeds = sow(plot)
  var all: List<Bounds> = [seeds.loss()]
  proof both_bounds(seeds, all[0], plot, 0)
  for done in 0..regrowings {
    invariant all.size == done + 1 and seeds.are_below(plot, done)

    spec before = seeds
    seeds = seeds.regrown(plot)
    proof still_below(before, seeds, plot, done)
    all.push(seeds.loss())
    proof both_bounds(seeds, all[done + 1], plot, done + 1)
  }

  all
}
