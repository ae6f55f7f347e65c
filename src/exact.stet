// Follows the chance of every gene count through regrowing, with no rounding. A chance is a whole
// number of ways, out of a total that all the states share.
import big { Nat, power }
import ./model { Question }
import ./plot { Frequency, Plot }
import ./stages { Measure, Outcome, Stage, State, added_up, worth }
import ./ways { factorial, nat }

// Outcomes, with those that have the same state merged.
type Tally { outcomes: List<Outcome> = [], positions: Map<State, Size> = Map() }
  claim every state, at in @positions { at < @outcomes.size and @outcomes[at].state == state }

spec fn Tally.added_up(self, measure: Measure) -> Int { added_up(@outcomes, measure) }

fn Tally.add(edit self, state: State, take ways: Nat) {
  claim every measure: Measure {
    @added_up(measure) == (old self).added_up(measure) + (old ways).value() * worth(measure, state)
  }

  if ways.is_zero() { return }
  if @positions.get(state) is some(at) {
    @outcomes[at] = Outcome { state, ways: @outcomes[at].ways.add(ways) }
  } else {
    @positions[state] = @outcomes.size
    @outcomes.push(Outcome { state, ways })
  }
}

// Adds the outcomes of something that itself happens in this many ways.
fn Tally.add_all(edit self, ways: Nat, outcomes: [Outcome]) {
  claim every measure: Measure {
    @added_up(measure) == (old self).added_up(measure) + ways.value() * added_up(outcomes, measure)
  }

  for outcome in outcomes { @add(outcome.state, ways.mul(outcome.ways)) }
}

fn Tally.step(self, plot: Plot, stage: Stage) -> Tally {
  spec scale = stage.scale(plot)
  claim result.added_up(:chance) == scale * @added_up(:chance)
  claim result.added_up(:frequency) == scale * @added_up(:frequency)
  claim result.added_up(:loss) >= scale * @added_up(:loss)
  claim every question: Question {
    result.added_up(:future(plot, question)) * stage.orders(plot)
      == @added_up(:future(plot, question.later(stage.regrowings())))
  }

  var next = Tally {}
  for at, outcome in @outcomes {
    invariant next.added_up(:chance) == scale * added_up(@outcomes[..at], :chance)
    invariant next.added_up(:frequency) == scale * added_up(@outcomes[..at], :frequency)
    invariant next.added_up(:loss) >= scale * added_up(@outcomes[..at], :loss)
    invariant every question: Question {
      next.added_up(:future(plot, question)) * stage.orders(plot)
        == added_up(@outcomes[..at], :future(plot, question.later(stage.regrowings())))
    }

    next.add_all(outcome.ways, stage.outcomes(plot, outcome.state))
  }

  next
}

// The chance of every state that a plot's seeds may be in.
pub type Chances { pub readonly plot: Plot, tally: Tally, pub readonly total: Nat }
  // The chances total exactly one.
  claim @tally.added_up(:chance) == @total.value() > 0

  // The expected frequency is exactly the one that the stored seed had.
  claim @tally.added_up(:frequency) * @plot.frequency.whole
    == 2 * @plot.genes() * @plot.frequency.parts * @total.value()

// The number of ways in which the variant is lost.
pub spec fn Chances.lost(self) -> Int { @tally.added_up(:loss) }

// The ways in which these seeds lead to an event.
pub spec fn Chances.future(self, question: Question) -> Int {
  @tally.added_up(:future(@plot, question))
}

// The ways in which this many of the genes carry the variant.
pub spec fn Chances.with_carriers(self, carriers: Int) -> Int {
  @future(Question { event: :carriers(carriers), regrowings: 0 })
}

// How many of the model's ways each way of drawing a planting stands for.
pub spec fn orders(plot: Plot) -> Int {
  if model.has_pairs(plot) { factorial(plot.plants) } else { 1 }
}

fn Chances.through(self, stage: Stage) -> Chances {
  claim result.plot == @plot and result.total.value() == @total.value() * stage.scale(@plot)
  claim result.lost() * @total.value() >= @lost() * result.total.value()
  claim every question: Question {
    result.future(question) * stage.orders(@plot) == @future(question.later(stage.regrowings()))
  }

  Chances {
    plot: @plot,
    tally: @tally.step(@plot, stage),
    total: @total.mul(stage.branches(@plot)),
  }
}

// Draws the eggs and the pollen that made the first planting's seeds.
fn draw_gametes(plot: Plot) -> Tally {
  spec scale = power(plot.frequency.whole, plot.plants)
  claim result.added_up(:chance) == scale * scale
  claim result.added_up(:frequency) * plot.frequency.whole
    == 4 * plot.plants * plot.frequency.parts * scale * scale
  claim if model.has_pairs(plot) {
    every question: Question {
      result.added_up(:future(plot, question)) == question.ways(plot, :stored)
    }
  }

  Plot { plants, frequency: Frequency { parts, whole }, .. } = plot
  var tally = Tally {}
  for eggs, count in ways.in_any_order(plants, parts, whole - parts) {
    spec so_far = ways.ways_below(plants, eggs, parts, whole - parts)
    spec eggs_so_far = ways.carriers_below(plants, eggs, parts, whole - parts)

    invariant tally.added_up(:chance) == so_far * scale
    invariant tally.added_up(:frequency) * whole
      == 2 * (eggs_so_far * whole + so_far * plants * parts) * scale
    invariant every question: Question {
      tally.added_up(:future(plot, question))
        == question.ways_below(plot, :binomial(plants, parts, whole), :first_eggs, 0, eggs)
    }

    tally.add_all(count, stages.pollinate(plants, eggs, parts, whole))
  }

  proof ways.binomial_sums(plants, parts, whole - parts)
  tally
}

// Draws the first planting from stored seed.
pub fn sow(plot: Plot) -> Chances {
  claim result.plot == plot and result.total.value() * orders(plot) == model.sowings(plot)
  claim every question: Question {
    result.future(question) * orders(plot) == question.ways(plot, :stored)
  }

  Frequency { parts, whole } = plot.frequency
  total = nat(whole).pow(plot.genes())
  if plot.pollination is :crossing and plot.harvest is :one_seed {
    proof big.exponents_add(whole, plot.plants, plot.plants)
    return Chances { plot, tally: draw_gametes(plot), total }.through(:pair_up)
  }

  var tally = Tally {}
  tally.add_all(nat(1), stages.draw_pool(plot.genes(), parts, whole))
  Chances { plot, tally, total }
}

// Grows the seeds, and draws the next planting from their harvest.
pub fn Chances.regrown(self) -> Chances {
  claim result.plot == @plot

  // The chance of loss never falls.
  claim result.lost() * @total.value() >= @lost() * result.total.value()

  // It takes just one of the model's regrowings.
  claim if model.drawn(@plot, 1) == 0 {
    identical(result, self)
  } else {
    result.total.value() * orders(@plot) == @total.value() * model.harvests(@plot)
      and every question: Question {
        result.future(question) * orders(@plot) == @future(question.later(1))
      }
  }

  match (@plot.harvest, @plot.pollination) {
    (:pooled, _) => @through(:redraw)
    (:one_seed, :selfing) => self  // Each pure line's seed is just like its parent.
    (:one_seed, :crossing) => @through(:lay_eggs).through(:pollinate).through(:pair_up)
  }
}

pub fn after(plot: Plot, regrowings: Size) -> Chances {
  claim result.plot == plot

  // Each gene count has the chance that the model gives it after this many regrowings.
  claim every carriers: Size {
    result.with_carriers(carriers) * model.all_ways(plot, regrowings)
      == model.ways_to(:carriers(carriers), plot, regrowings) * result.total.value()
  }

  var chances = sow(plot)
  spec var repeats = orders(plot)
  for done in 0..regrowings {
    invariant chances.plot == plot and chances.total.value() * repeats == model.all_ways(plot, done)
    invariant every question: Question {
      chances.future(question) * repeats
        == question.later(model.drawn(plot, done)).ways(plot, :stored)
    }

    chances = chances.regrown()
    spec repeats *= if model.drawn(plot, 1) == 0 { 1 } else { orders(plot) }
    prove model.drawn(plot, 1) == 0
      or model.all_ways(plot, done + 1) == model.all_ways(plot, done) * model.harvests(plot)
  }

  chances
}

pub spec fn ways_in(counts: [Nat]) -> Int { counts.sum(ways => ways.value()) }

pub spec fn carriers_in(counts: [Nat]) -> Int {
  range_list(0, counts.size).sum(carriers => carriers * counts[carriers].value())
}

fn add_ways(edit counts: [Nat], carriers: Size, ways: Nat) {
  claim every at in 0..counts.size {
    counts[at].value() == (old counts)[at].value() + if carriers == at { ways.value() } else { 0 }
  }

  claim ways_in(counts) == ways_in(old counts) + ways.value()
  claim carriers_in(counts) == carriers_in(old counts) + carriers * ways.value()

  counts[carriers] = counts[carriers].add(ways)
}

// Returns the ways, out of `total`, in which 0, 1, 2 … of the genes carry the variant.
pub fn Chances.gene_counts(self) -> List<Nat> {
  claim result.size == @plot.genes() + 1
  claim result[0].value() == @lost()
  claim every carriers, ways in result { ways.value() == @with_carriers(carriers) }
  claim ways_in(result) == @total.value()
  claim carriers_in(result) * @plot.frequency.whole
    == @plot.genes() * @plot.frequency.parts * @total.value()

  var counts = List.filled(@plot.genes() + 1, Nat.zero())
  for at, outcome in @tally.outcomes {
    spec done = @tally.outcomes[..at]

    invariant counts[0].value() == added_up(done, :loss)
    invariant every count, ways in counts {
      ways.value()
        == added_up(done, :future(@plot, Question { event: :carriers(count), regrowings: 0 }))
    }

    invariant ways_in(counts) == added_up(done, :chance)
    invariant 2 * carriers_in(counts) == added_up(done, :frequency)

    carriers = match outcome.state {
      :pool(genes) => genes
      :plants(two, one) => 2 * two + one
      :eggs(_, _) | :gametes(_, _, _) => panic("a regrowing ends with whole seeds")
    }

    prove worth(:chance, outcome.state) == 1 and worth(:frequency, outcome.state) == 2 * carriers
    add_ways(edit counts, carriers, outcome.ways)
  }

  counts
}
