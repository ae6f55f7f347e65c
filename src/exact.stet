// Follows the chance of every gene count through regrowing, with no rounding. A chance is a whole
// number of ways, out of a total that all the states share.
import big { Nat, power }
import ./plot { Frequency, Plot }
import ./stages { Measure, Outcome, Stage, State, added_up, worth }
import ./ways { nat }

// Outcomes, with those that have the same state merged.
type Tally { outcomes: List<Outcome> = [], positions: Map<State, Size> = Map() }
  claim every state, at in @positions { at < @outcomes.size and @outcomes[at].state == state }

spec fn Tally.added_up(self, measure: Measure) -> Int { added_up(@outcomes, measure) }

fn Tally.add(edit self, state: State, take ways: Nat) {
  claim every measure: Measure {
    @added_up(measure) == (old self).added_up(measure) + (old ways).value() * worth(measure, state)
  }

  if ways.is_zero() { return }
  if @positions.get(state) is some(at) {
    @outcomes[at] = Outcome { state, ways: @outcomes[at].ways.add(ways) }
  } else {
    @positions[state] = @outcomes.size
    @outcomes.push(Outcome { state, ways })
  }
}

// Adds the outcomes of something that itself happens in this many ways.
fn Tally.add_all(edit self, ways: Nat, outcomes: [Outcome]) {
  claim every measure: Measure {
    @added_up(measure) == (old self).added_up(measure) + ways.value() * added_up(outcomes, measure)
  }

  for at, outcome in outcomes {
    invariant every measure: Measure {
      @added_up(measure)
        == (old self).added_up(measure) + ways.value() * added_up(outcomes[..at], measure)
    }

    @add(outcome.state, ways.mul(outcome.ways))
  }
}

fn Tally.step(self, plot: Plot, stage: Stage) -> Tally {
  spec scale = stage.scale(plot)
  claim result.added_up(:chance) == scale * @added_up(:chance)
  claim result.added_up(:frequency) == scale * @added_up(:frequency)
  claim result.added_up(:loss) >= scale * @added_up(:loss)

  var next = Tally {}
  for at, outcome in @outcomes {
    invariant next.added_up(:chance) == scale * added_up(@outcomes[..at], :chance)
    invariant next.added_up(:frequency) == scale * added_up(@outcomes[..at], :frequency)
    invariant next.added_up(:loss) >= scale * added_up(@outcomes[..at], :loss)

    next.add_all(outcome.ways, stage.outcomes(plot, outcome.state))
  }

  next
}

// The chance of every state that a plot's seeds may be in.
pub type Chances { pub readonly plot: Plot, tally: Tally, pub readonly total: Nat }
  // The chances total exactly one.
  claim @tally.added_up(:chance) == @total.value() > 0

  // The expected frequency is exactly the one that the stored seed had.
  claim @tally.added_up(:frequency) * @plot.frequency.whole
    == 2 * @plot.genes() * @plot.frequency.parts * @total.value()

// The number of ways in which the variant is lost.
pub spec fn Chances.lost(self) -> Int { @tally.added_up(:loss) }

fn Chances.through(self, stage: Stage) -> Chances {
  claim result.plot == @plot
  claim result.lost() * @total.value() >= @lost() * result.total.value()

  Chances {
    plot: @plot,
    tally: @tally.step(@plot, stage),
    total: @total.mul(stage.branches(@plot)),
  }
}

// Draws the eggs and the pollen that made a planting's seeds, each from `parts` of `whole`.
fn draw_gametes(plants: Size, parts: Int, whole: Int) -> Tally {
  require whole > 0
  spec scale = power(whole, plants)
  claim result.added_up(:chance) == scale * scale
  claim result.added_up(:frequency) * whole == 4 * plants * parts * scale * scale

  var tally = Tally {}
  for eggs, count in ways.in_any_order(plants, parts, whole - parts) {
    spec so_far = ways.ways_below(plants, eggs, parts, whole - parts)
    spec eggs_so_far = ways.carriers_below(plants, eggs, parts, whole - parts)

    invariant tally.added_up(:chance) == so_far * scale
    invariant tally.added_up(:frequency) * whole
      == 2 * (eggs_so_far * whole + so_far * plants * parts) * scale

    tally.add_all(count, stages.pollinate(plants, eggs, parts, whole))
  }

  proof ways.binomial_sums(plants, parts, whole - parts)
  tally
}

// Draws the first planting from stored seed.
pub fn sow(plot: Plot) -> Chances {
  claim result.plot == plot

  Frequency { parts, whole } = plot.frequency
  total = nat(whole).pow(plot.genes())
  if plot.pollination is :crossing and plot.harvest is :one_seed {
    proof big.exponents_add(whole, plot.plants, plot.plants)
    return Chances { plot, tally: draw_gametes(plot.plants, parts, whole), total }.through(:pair_up)
  }

  var tally = Tally {}
  tally.add_all(nat(1), stages.draw_pool(plot.genes(), parts, whole))
  Chances { plot, tally, total }
}

// Grows the seeds, and draws the next planting from their harvest.
pub fn Chances.regrown(self) -> Chances {
  claim result.plot == @plot

  // The chance of loss never falls.
  claim result.lost() * @total.value() >= @lost() * result.total.value()

  match (@plot.harvest, @plot.pollination) {
    (:pooled, _) => @through(:redraw)
    (:one_seed, :selfing) => self  // Each pure line's seed is just like its parent.
    (:one_seed, :crossing) => @through(:lay_eggs).through(:pollinate).through(:pair_up)
  }
}

pub fn after(plot: Plot, regrowings: Size) -> Chances {
  claim result.plot == plot

  var chances = sow(plot)
  for _ in 0..regrowings { chances = chances.regrown() }
  chances
}

pub spec fn ways_in(counts: [Nat]) -> Int { counts.sum(ways => ways.value()) }

pub spec fn carriers_in(counts: [Nat]) -> Int {
  range_list(0, counts.size).sum(carriers => carriers * counts[carriers].value())
}

fn add_ways(edit counts: [Nat], carriers: Size, ways: Nat) {
  claim counts[0].value() == (old counts)[0].value() + if carriers == 0 { ways.value() } else { 0 }
  claim ways_in(counts) == ways_in(old counts) + ways.value()
  claim carriers_in(counts) == carriers_in(old counts) + carriers * ways.value()

  counts[carriers] = counts[carriers].add(ways)
}

// Returns the ways, out of `total`, in which 0, 1, 2 … of the genes carry the variant.
pub fn Chances.gene_counts(self) -> List<Nat> {
  claim result.size == @plot.genes() + 1
  claim result[0].value() == @lost()
  claim ways_in(result) == @total.value()
  claim carriers_in(result) * @plot.frequency.whole
    == @plot.genes() * @plot.frequency.parts * @total.value()

  var counts = List.filled(@plot.genes() + 1, Nat.zero())
  for at, outcome in @tally.outcomes {
    spec done = @tally.outcomes[..at]

    invariant counts[0].value() == added_up(done, :loss)
    invariant ways_in(counts) == added_up(done, :chance)
    invariant 2 * carriers_in(counts) == added_up(done, :frequency)

    carriers = match outcome.state {
      :pool(genes) => genes
      :plants(two, one) => 2 * two + one
      :eggs(_, _) | :gametes(_, _, _) => panic("a regrowing ends with whole seeds")
    }

    prove worth(:chance, outcome.state) == 1 and worth(:frequency, outcome.state) == 2 * carriers
    add_ways(edit counts, carriers, outcome.ways)
  }

  counts
}
