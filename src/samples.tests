// Plots for generated tests, which are small enough to follow exactly.
import ./plot { Frequency, Harvest, Plot, Pollination }

type Few = Int where 1 <= it <= 12
type Weight = Int where 1 <= it <= 1000

pub type Regrowings = Int where 0 <= it <= 5

pub data SmallPlot {
  carriers: Weight,
  others: Weight,
  pollination: Pollination,
  harvest: Harvest,
  plants: Few,
}

pub fn SmallPlot.plot(self) -> Plot {
  Plot {
    frequency: Frequency { parts: @carriers, whole: @carriers + @others },
    pollination: @pollination,
    harvest: @harvest,
    plants: @plants,
  }
}
