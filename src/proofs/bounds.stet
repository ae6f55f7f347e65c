// Why rounding down keeps the bounds safe. Weigh each chance that's kept by the model's ways from
// its point to an event. An exact step would leave that sum as it was, and ours can only lower it.
part of bounds

spec fn weigh_below(row: [Units], end: Int, family: Family, plot: Plot, question: Question) -> Int {
  if end <= 0 { return 0 }
  weigh_below(row, end - 1, family, plot, question)
    + (row.get(end - 1) else 0) * question.ways(plot, family.point(end - 1))
}

spec fn weigh(row: [Units], family: Family, plot: Plot, question: Question) -> Int {
  weigh_below(row, row.size, family, plot, question)
}

// What a list of rows holds the chances of.
spec type Layout = gametes | plants

spec fn Layout.family(self, at: Int) -> Family {
  if self is :gametes { :gametes(at) } else { :plants(at) }
}

spec fn weigh_rows_below(
  rows: [Row],
  end: Int,
  layout: Layout,
  plot: Plot,
  question: Question,
) -> Int {
  if end <= 0 { return 0 }
  weigh_rows_below(rows, end - 1, layout, plot, question)
    + if end <= rows.size {
      weigh(rows[end - 1], layout.family(end - 1), plot, question)
    } else {
      0
    }
}

spec fn weigh_rows(rows: [Row], layout: Layout, plot: Plot, question: Question) -> Int {
  weigh_rows_below(rows, rows.size, layout, plot, question)
}

spec fn gain(before: [Units], row: [Units], family: Family, plot: Plot, question: Question) -> Int {
  weigh(row, family, plot, question) - weigh(before, family, plot, question)
}

spec fn rows_gain(
  before: [Row],
  rows: [Row],
  layout: Layout,
  plot: Plot,
  question: Question,
) -> Int {
  weigh_rows(rows, layout, plot, question) - weigh_rows(before, layout, plot, question)
}

spec fn Seeds.weigh(self, plot: Plot, question: Question) -> Int {
  match self {
    :pool(pool) => weigh(pool, :pools, plot, question)
    :plants(by_genes) => weigh_rows(by_genes, :plants, plot, question)
  }
}

// `row` is `before`, padded with zeros and changed only at `at`.
proof fn one_chance(
  before: [Units],
  row: [Units],
  at: Int,
  end: Int,
  family: Family,
  plot: Plot,
  question: Question,
) {
  require 0 <= end <= row.size,
    every other, chance in row { other == at or chance == (before.get(other) else 0) }
  decreases end
  claim weigh_below(row, end, family, plot, question)
    == weigh_below(before, min(end, before.size), family, plot, question)
      + if 0 <= at < end {
        (row[at] - (before.get(at) else 0)) * question.ways(plot, family.point(at))
      } else {
        0
      }

  if end > 0 { one_chance(before, row, at, end - 1, family, plot, question) }
}

// `rows` is `before`, padded with empty rows and changed only at `at`.
proof fn one_row(
  before: [Row],
  rows: [Row],
  at: Int,
  end: Int,
  layout: Layout,
  plot: Plot,
  question: Question,
) {
  require 0 <= end <= rows.size, at < before.size
  require every other, row in rows {
    other == at or if other < before.size { row == before[other] } else { row.size == 0 }
  }

  decreases end
  claim weigh_rows_below(rows, end, layout, plot, question)
    == weigh_rows_below(before, min(end, before.size), layout, plot, question)
      + if 0 <= at < end {
        weigh(rows[at], layout.family(at), plot, question)
          - weigh(before[at], layout.family(at), plot, question)
      } else {
        0
      }

  if end > 0 { one_row(before, rows, at, end - 1, layout, plot, question) }
}

// Adding the share at `index` of the odds gains no more than the exact share would.
proof fn one_share(
  before: [Units],
  row: [Units],
  chance: Units,
  draw: Odds,
  offset: Int,
  index: Int,
  family: Family,
  plot: Plot,
  question: Question,
) {
  spec number = draw.first + index
  spec at = offset + number

  require 0 <= index < draw.chances.size,
    0 <= at < row.size,
    row == before.with_item_at(at, row[at])
  require (row[at] - before[at]) * certain <= chance * draw.chances[index]

  claim gain(before, row, family, plot, question) * draw.of.total()
    <= chance * draw.of.ways(number) * question.ways(plot, family.point(at))

  spec total = draw.of.total()
  model.never_negative(question, plot, family.point(at))
  draws.ways_add_up(draw.of)
  one_chance(before, row, at, row.size, family, plot, question)
  prove (row[at] - before[at]) * certain * total <= chance * draw.chances[index] * total
  prove (row[at] - before[at]) * total <= chance * draw.of.ways(number)
}

// Sharing out a point's chance by its step's odds gains no more than the point was worth.
proof fn one_point(gained: Int, chance: Int, point: Point, plot: Plot, question: Question) {
  spec asked = if point.carriers() is none { question } else { question.later(1) }

  require point.step(plot) is some(step)
    and gained * step.draw.total()
      <= chance * question.ways_below(plot, step.draw, step.next, step.offset, step.draw.end())

  claim gained * point.branches(plot) <= chance * asked.ways(plot, point)

  model.even_steps(plot, point)
}

// With no regrowings left, a weight just says whether the point is the event.
proof fn final_pool(pool: [Units], end: Int, plot: Plot) {
  require 1 <= end <= pool.size
  decreases end
  claim weigh_below(pool, end, :pools, plot, model.losing(0)) == pool[0]
  claim weigh_below(pool, end, :pools, plot, model.keeping(0)) == pool[1..end].sum()

  if end > 1 { final_pool(pool, end - 1, plot) }
}

proof fn final_row(row: [Units], end: Int, genes: Int, plot: Plot, event: Event) {
  require 0 <= end <= row.size
  decreases end
  claim weigh_below(row, end, :plants(genes), plot, Question { event, regrowings: 0 })
    == if event.holds(genes) { row[..end].sum() } else { 0 }

  if end > 0 { final_row(row, end - 1, genes, plot, event) }
}

proof fn final_rows(rows: [Row], sums: [Units], end: Int, plot: Plot) {
  require 1 <= end <= rows.size,
    sums.size == rows.size,
    every at, row in rows { sums[at] == row.sum() }
  decreases end
  claim weigh_rows_below(rows, end, :plants, plot, model.losing(0)) == sums[0]
  claim weigh_rows_below(rows, end, :plants, plot, model.keeping(0)) == sums[1..end].sum()

  final_row(rows[end - 1], rows[end - 1].size, end - 1, plot, :carriers(0))
  final_row(rows[end - 1], rows[end - 1].size, end - 1, plot, :kept)
  if end > 1 { final_rows(rows, sums, end - 1, plot) }
}

// No event is likelier from these seeds than the model says that it is, this many regrowings in.
spec fn Seeds.are_below(self, plot: Plot, done: Int) -> Bool {
  (self is :plants(_)) == model.has_pairs(plot) and every question: Question {
    @weigh(plot, question) * model.all_ways(plot, done)
      <= certain * question.later(model.drawn(plot, done)).ways(plot, :stored)
  }
}

// The family is of eggs, whose pollen comes from this draw.
spec fn is_pollinated_by(family: Family, plot: Plot, pollen: Draw) -> Bool {
  family is :first_eggs | :eggs(_)
    and family.point(0).step(plot) is some(step)
    and step.draw == pollen
}

proof fn first_pairs(
  eggs: [Units],
  gametes: [Row],
  by_genes: [Row],
  plot: Plot,
  question: Question,
) {
  spec per_gamete = power(plot.frequency.whole, plot.plants)
  spec after_eggs = weigh(eggs, :first_eggs, plot, question)
  spec after_pollen = weigh_rows(gametes, :gametes, plot, question)
  spec after_pairs = weigh_rows(by_genes, :plants, plot, question)

  require model.has_pairs(plot), after_eggs * per_gamete <= certain * question.ways(plot, :stored)
  require after_pollen * per_gamete <= after_eggs,
    after_pairs * factorial(plot.plants) <= after_pollen

  claim after_pairs * model.sowings(plot) <= certain * question.ways(plot, :stored)

  prove after_pairs * factorial(plot.plants) * per_gamete * per_gamete <= after_eggs * per_gamete
}

proof fn still_below(before: Seeds, seeds: Seeds, plot: Plot, done: Size) {
  require before.are_below(plot, done), (seeds is :plants(_)) == model.has_pairs(plot)
  require if model.drawn(plot, 1) == 0 {
    seeds == before
  } else {
    every question: Question {
      seeds.weigh(plot, question) * model.harvests(plot) <= before.weigh(plot, question.later(1))
    }
  }

  claim seeds.are_below(plot, done + 1)

  if model.drawn(plot, 1) != 0 {
    prove model.all_ways(plot, done + 1) == model.all_ways(plot, done) * model.harvests(plot)
    prove every question: Question {
      seeds.weigh(plot, question) * model.all_ways(plot, done + 1)
        <= before.weigh(plot, question.later(1)) * model.all_ways(plot, done)
    }
  }
}

// Keeping the variant is at least as likely as the seeds say, which limits the loss from above.
proof fn both_bounds(seeds: Seeds, bounds: Bounds, plot: Plot, done: Size) {
  require seeds.are_below(plot, done), bounds.low == seeds.weigh(plot, model.losing(0))
  require bounds.high == certain - seeds.weigh(plot, model.keeping(0))
  claim bounds.hold(plot, done)

  model.limits_of_loss(plot, done)
}
