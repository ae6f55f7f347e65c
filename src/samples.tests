// The plots and collections that tests share.
import ./collection { Collection, PlantSpace, Stock, Target }
import ./percent { Millionths }
import ./plot { Frequency, Harvest, Plot, Pollination }
import ./year { Year }

type Few = Int where 1 <= it <= 12
type Weight = Int where 1 <= it <= 1000

pub type Regrowings = Int where 0 <= it <= 5

// It's small enough to follow exactly.
pub data SmallPlot {
  carriers: Weight,
  others: Weight,
  pollination: Pollination,
  harvest: Harvest,
  plants: Few,
}

pub fn SmallPlot.plot(self) -> Plot {
  Plot {
    frequency: Frequency { parts: @carriers, whole: @carriers + @others },
    pollination: @pollination,
    harvest: @harvest,
    plants: @plants,
  }
}

pub table SampleFrequency | whole: Int {
  one_in_2                | 2
  one_in_3                | 3
  one_in_5                | 5
  one_in_20               | 20
  one_in_ten_million      | 10_000_000
}

pub table SampleTarget | chance: Millionths {
  percent_100          | 1_000_000
  percent_64           | 640_000
  percent_30           | 300_000
  percent_25           | 250_000
  one_millionth        | 1
}

pub table SampleSpace | amount: PlantSpace {
  one                 | 1
  three_quarters      | 0.75
  five                | 5
}

pub type SampleYear = Int where 2026 <= it <= 2030

// A collection with few possible values, so that ties and full years are common in generated lists.
pub data Sample {
  frequency: SampleFrequency,
  pollination: Pollination,
  target: SampleTarget,
  plant_space: SampleSpace,
  regrow_by: SampleYear,
}

// With one seed per plant, two plants meet this target exactly.
pub const common = Sample {
  frequency: :one_in_2,
  pollination: :selfing,
  target: :percent_25,
  plant_space: :one,
  regrow_by: 2028,
}

// No number of plants that a plan can give would save a variant at this frequency.
pub const hopeless = Frequency { parts: 1, whole: Int.max_value() }

// Each is named by its position.
pub fn collections_of(samples: [Sample]) -> List<Collection> {
  List.filled_by(samples.size, at => Collection {
    name: "{at}",
    frequency: Frequency { parts: 1, whole: samples[at].frequency.whole },
    pollination: samples[at].pollination,
    target: Target { chance: samples[at].target.chance },
    plant_space: samples[at].plant_space.amount,
  })
}

pub fn stocks_of(samples: [Sample]) -> List<Stock> {
  collections = collections_of(samples)
  List.filled_by(samples.size, at => {
    Stock { collection: collections[at], regrow_by: Year(samples[at].regrow_by) }
  })
}
