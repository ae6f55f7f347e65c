import ./exact
import ./plot { Harvest, Pollination }
import ./samples { Regrowings, SmallPlot }
import ./ways { nat }

fn expect_tight_bounds(plot: Plot, regrowings: Size) {
  var chances = exact.sow(plot)
  for at, bounds in losses(plot, regrowings) {
    if at > 0 { chances = chances.regrown() }
    lost = chances.gene_counts()[0].mul(nat(certain))
    expect nat(bounds.low).mul(chances.total).compare(lost) <= 0
    expect nat(bounds.high).mul(chances.total).compare(lost) >= 0
    expect bounds.high - bounds.low < certain >> 40
  }
}

test "the exact chance is within tight bounds" (sample: SmallPlot, regrowings: Regrowings) {
  expect_tight_bounds(sample.plot(), regrowings)
}

test "so it is when states are too unlikely to keep" {
  plot = Plot {
    frequency: each(Frequency { parts: 1, whole: 50 }, Frequency { parts: 9, whole: 10 }),
    pollination: each(Pollination.all),
    harvest: each(Harvest.all),
    plants: 35,
  }

  expect_tight_bounds(plot, 2)
}
