import ./ancestors
import ./exact
import ./plot { Harvest, Pollination }
import ./samples { Regrowings, SmallPlot }
import ./ways { nat }

fn expect_tight_bounds(plot: Plot, regrowings: Size) {
  var chances = exact.sow(plot)
  for at, bounds in losses(plot, regrowings) {
    if at > 0 { chances = chances.regrown() }
    lost = chances.gene_counts()[0].mul(nat(certain))
    expect nat(bounds.low).mul(chances.total).compare(lost) <= 0
    expect nat(bounds.high).mul(chances.total).compare(lost) >= 0
    expect bounds.high - bounds.low < certain >> 40
  }
}

test "the exact chance is within tight bounds" (sample: SmallPlot, regrowings: Regrowings) {
  expect_tight_bounds(sample.plot(), regrowings)
}

test "so it is when states are too unlikely to keep" {
  plot = Plot {
    frequency: each(Frequency { parts: 1, whole: 50 }, Frequency { parts: 9, whole: 10 }),
    pollination: each(Pollination.all),
    harvest: each(Harvest.all),
    plants: 35,
  }

  expect_tight_bounds(plot, 2)
}

fn expect_near_ancestry(plot: Plot, regrowings: Size) {
  Bounds { low, high } = losses(plot, regrowings)[regrowings]
  expected = ancestors.chance_of_loss(plot, regrowings)
  for bound in [low, high] {
    expect (F64(bound) / F64(certain) - expected).abs() < ancestors.tolerance
  }
}

test "the bounds agree with tracing ancestors" (sample: SmallPlot, regrowings: Regrowings) {
  expect_near_ancestry(sample.plot(), regrowings)
}

test "so they do for hundreds of plants, and for many regrowings" {
  (whole, plants, regrowings) = each((50, 101, 5), (200, 250, 3), (20, 30, 21), (7, 12, 100))
  plot = Plot {
    frequency: Frequency { parts: 1, whole },
    pollination: each(Pollination.all),
    harvest: each(Harvest.all),
    plants,
  }

  expect_near_ancestry(plot, regrowings)
}
