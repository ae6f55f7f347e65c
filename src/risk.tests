import ./ancestors
import ./plot { Frequency, Harvest, Pollination }
import ./samples { Regrowings, SmallPlot }

fn at_5_percent(pollination: Pollination, harvest: Harvest, plants: Int) -> Plot {
  Plot { frequency: Frequency { parts: 1, whole: 20 }, pollination, harvest, plants }
}

test "the risk is the exact chance, rounded up" (sample: SmallPlot, regrowings: Regrowings) {
  expected = exactly(sample.plot(), regrowings)
  expect after(sample.plot(), regrowings) == expected
  expect history(sample.plot(), regrowings).last() == expected
}

test "so it is past 100 plants or 20 regrowings, where exact fractions aren't used" {
  (plants, regrowings) = each((101, 2), (15, 22))
  plot = at_5_percent(each(Pollination.all), each(Harvest.all), plants)
  expected = List.filled_by(regrowings + 1, done => ancestors.risk_of(plot, done))
  expect history(plot, regrowings).map(risk => Int(risk)) == expected
  expect after(plot, regrowings) == expected[regrowings]
}

test "a chance of exactly 0.95² isn't rounded up" {
  regrowings = each(1, 20, 21, 1000)
  expect history(at_5_percent(:selfing, :one_seed, 2), regrowings)
    == List.filled(regrowings + 1, 902_500)
}

test "a large plot whose bounds straddle a millionth gets the higher risk" {
  loss = Bounds { low: odds.certain / 2 - 1, high: odds.certain / 2 + 1 }
  expect settle(at_5_percent(:crossing, :one_seed, 1_000_000), 5, loss) == 500_001
}

test "bounds that are further apart than that leave it to exact fractions" {
  plot = at_5_percent(:selfing, :pooled, 101)
  expect settle(plot, 1, Bounds { low: 0, high: odds.certain }) == ancestors.risk_of(plot, 1)
}

test "a tiny chance isn't shown as none" {
  expect after(at_5_percent(:selfing, each(Harvest.all), 100_000), 0) == 1
}

test "in the long run, the variant survives as often as its frequency" {
  expect after(at_5_percent(:crossing, each(Harvest.all), 4), 5000) == 950_000
}

test "another plant never raises the risk" (sample: SmallPlot, regrowings: Regrowings) {
  plot = sample.plot()
  expect after(Plot { ..plot, plants: plot.plants + 1 }, regrowings) <= after(plot, regrowings)
}

type ManyPlants = Int where 1 <= it <= 1000
type Copies = Int where 1 <= it <= 20

// The first planting is expected to have `copies` of the variant, so that the risk is neither
// nearly certain nor too small to show.
test "nor does it among hundreds of plants" (
  plants: ManyPlants,
  copies: Copies,
  pollination: Pollination,
  harvest: Harvest,
  regrowings: Regrowings,
) {
  frequency = Frequency { parts: copies, whole: 2 * plants + copies }
  plot = Plot { frequency, pollination, harvest, plants }
  expect after(Plot { ..plot, plants: plants + 1 }, regrowings) <= after(plot, regrowings)
}

test "nor does it at any step from 1 plant to 120, across the change of method at 100" {
  set_time_limit(120s)
  frequency = Frequency { parts: 1, whole: each(30, 1000, 1_000_000_000) }
  plot = Plot {
    frequency,
    pollination: each(Pollination.all),
    harvest: each(Harvest.all),
    plants: 1,
  }

  risks = List.filled_by(120, more => after(Plot { ..plot, plants: 1 + more }, 2))
  expect risks.reversed().is_sorted()
}

// Here a plant changes the chance very little. needs.tests has a case where rounding undoes that.
test "nor does it where these very rare pure lines' risk steps down a millionth" {
  (whole, from, expected) = each(
    (1_000_000_000_000_000_000, 1_000_000_499_000, 1_000_000),
    (20_000_000_000, 276_310_211_000, 2),
  )
  frequency = Frequency { parts: 1, whole }
  plot = Plot { frequency, pollination: :selfing, harvest: :one_seed, plants: from }
  risks = List.filled_by(2000, more => after(Plot { ..plot, plants: from + more }, 5))
  expect risks.reversed().is_sorted()
  expect risks.first() == expected and risks.last() == expected - 1
}

test "one seed per plant is never riskier" (sample: SmallPlot, regrowings: Regrowings) {
  expect after(Plot { ..sample.plot(), harvest: :one_seed }, regrowings)
    <= after(Plot { ..sample.plot(), harvest: :pooled }, regrowings)
}
