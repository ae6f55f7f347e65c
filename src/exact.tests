import ./plot { Harvest, Pollination }

// A slow model that follows every plant and both of its gene copies, and knows no formulas.
data Plant { from_egg: Bool, from_pollen: Bool }

fn Plant.copies(self) -> List<Bool> { [@from_egg, @from_pollen] }

// Each list of seeds holds equally likely choices for one place in the planting.
fn add_plantings(edit plantings: Map<List<Plant>, Nat>, weight: Nat, places: [List<Plant>]) {
  var partial: Map<List<Plant>, Int> = Map.of_pairs([([], 1)])
  for seeds in places {
    var longer = Map<List<Plant>, Int>()
    for planting, count in partial {
      for seed in seeds { longer.get_or_insert(planting + [seed], 0) += count }
    }

    partial = longer
  }

  for planting, count in partial {
    edit sum = plantings.get_or_insert(planting, Nat.zero())
    sum = sum.add(weight.mul(nat(count)))
  }
}

fn stored_seeds(plot: Plot) -> List<Plant> {
  copies = List.filled_by(plot.frequency.whole, at => at < plot.frequency.parts)
  match plot.pollination {
    :selfing => copies.map(gene => Plant { from_egg: gene, from_pollen: gene })
    :crossing =>
      copies.flat_map(from_egg => { copies.map(from_pollen => Plant { from_egg, from_pollen }) })
  }
}

fn seeds_of(mother: Plant, planting: [Plant], pollination: Pollination) -> List<Plant> {
  pollen = match pollination {
    :selfing => mother.copies()
    :crossing => planting.flat_map(father => father.copies())
  }

  mother.copies().flat_map(from_egg => pollen.map(from_pollen => Plant { from_egg, from_pollen }))
}

fn model_counts(plot: Plot, regrowings: Int) -> List<Nat> {
  var plantings = Map<List<Plant>, Nat>()
  add_plantings(edit plantings, nat(1), List.filled(plot.plants, stored_seeds(plot)))
  for _ in 0..regrowings {
    var next = Map<List<Plant>, Nat>()
    for planting, weight in plantings {
      by_mother = planting.map(mother => seeds_of(mother, planting, plot.pollination))
      places = match plot.harvest {
        :pooled => List.filled(plot.plants, by_mother.flat_map(seeds => seeds))
        :one_seed => by_mother
      }

      add_plantings(edit next, weight, places)
    }

    plantings = next
  }

  var counts = List.filled(plot.genes() + 1, Nat.zero())
  for planting, weight in plantings {
    copies = planting.sum(plant => plant.copies().count(carries => carries))
    carriers = if plot.pollination is :selfing { copies / 2 } else { copies }
    counts[carriers] = counts[carriers].add(weight)
  }

  counts
}

fn in_lowest_terms(counts: [Nat]) -> List<Nat> {
  var common = Nat.zero()
  for count in counts { common = common.gcd(count) }
  counts.map(count => (count.div_rem(common) else panic("some count is possible")).quotient)
}

test "matches a model that follows every plant" {
  plot = Plot {
    frequency: each(Frequency { parts: 1, whole: 5 }, Frequency { parts: 2, whole: 3 }),
    pollination: each(Pollination.all),
    harvest: each(Harvest.all),
    plants: each(1, 2, 3),
  }

  regrowings = each(0, 1, 3)
  expect in_lowest_terms(after(plot, regrowings).gene_counts())
    == in_lowest_terms(model_counts(plot, regrowings))
}

test "two pure lines at one half, worked by hand" {
  plot = Plot {
    frequency: Frequency { parts: 1, whole: 2 },
    pollination: :selfing,
    harvest: :pooled,
    plants: 2,
  }

  expect "{after(plot, 0).gene_counts()}" == "[1, 2, 1]"
  expect "{after(plot, 1).gene_counts()} of {after(plot, 1).total}" == "[6, 4, 6] of 16"
}
