// Follows the chance of every gene count through regrowing, with no rounding. A chance is a whole
// number of ways, out of a total that all the states share.
import big { Nat, power }
import ./plot { Plot }
import ./ways { nat }

// What's known of the seeds for the next planting.
type State = pool(carriers: Size)

data Outcome { state: State, ways: Nat }

// What the rules add up over the states.
spec type Measure = chance | frequency | loss

// The number of genes that a state is expected to pass on with the variant, doubled to be whole.
spec fn doubled_carriers(state: State) -> Int {
  match state {
    :pool(carriers) => 2 * carriers
  }
}

spec fn worth(measure: Measure, state: State) -> Int {
  match measure {
    :chance => 1
    :frequency => doubled_carriers(state)
    :loss => if doubled_carriers(state) == 0 { 1 } else { 0 }
  }
}

spec fn added_up(outcomes: [Outcome], measure: Measure) -> Int {
  outcomes.sum(outcome => outcome.ways.value() * worth(measure, outcome.state))
}

// Outcomes, with those that have the same state merged.
type Tally { outcomes: List<Outcome> = [], positions: Map<State, Size> = Map() }
  claim every state, at in @positions { at < @outcomes.size and @outcomes[at].state == state }

spec fn Tally.added_up(self, measure: Measure) -> Int { added_up(@outcomes, measure) }

fn Tally.add(edit self, state: State, take ways: Nat) {
  claim every measure: Measure {
    @added_up(measure) == (old self).added_up(measure) + (old ways).value() * worth(measure, state)
  }

  if ways.is_zero() { return }
  if @positions.get(state) is some(at) {
    @outcomes[at] = Outcome { state, ways: @outcomes[at].ways.add(ways) }
  } else {
    @positions[state] = @outcomes.size
    @outcomes.push(Outcome { state, ways })
  }
}

// Adds the outcomes of something that itself happens in this many ways.
fn Tally.add_all(edit self, ways: Nat, outcomes: [Outcome]) {
  claim every measure: Measure {
    @added_up(measure) == (old self).added_up(measure) + ways.value() * added_up(outcomes, measure)
  }

  for at, outcome in outcomes {
    invariant every measure: Measure {
      @added_up(measure)
        == (old self).added_up(measure) + ways.value() * added_up(outcomes[..at], measure)
    }

    @add(outcome.state, ways.mul(outcome.ways))
  }
}

// Draws each gene of a planting at random from seed in which `parts` of `whole` carry the variant.
fn draw_pool(genes: Size, parts: Int, whole: Int) -> List<Outcome> {
  claim added_up(result, :chance) == power(whole, genes)
  claim added_up(result, :frequency) * whole == 2 * genes * parts * power(whole, genes)

  var outcomes = List<Outcome>()
  for carriers, count in ways.in_any_order(genes, parts, whole - parts) {
    invariant added_up(outcomes, :chance) == ways.ways_below(genes, carriers, parts, whole - parts)
    invariant added_up(outcomes, :frequency)
      == 2 * ways.carriers_below(genes, carriers, parts, whole - parts)

    outcomes.push(Outcome { state: :pool(carriers), ways: count })
  }

  proof ways.binomial_sums(genes, parts, whole - parts)
  outcomes
}

// The number of equally likely ways in which a state goes on to the next.
fn branches(plot: Plot) -> Nat {
  claim result.value() == power(plot.genes(), plot.genes())

  nat(plot.genes()).pow(plot.genes())
}

fn outcomes(plot: Plot, state: State) -> List<Outcome> {
  spec scale = power(plot.genes(), plot.genes())
  claim added_up(result, :chance) == scale
  claim added_up(result, :frequency) == scale * worth(:frequency, state)

  // A lost variant never reappears: all of a lost state's ways lead to lost states.
  claim added_up(result, :loss) >= scale * worth(:loss, state)

  match state {
    :pool(carriers) => draw_pool(plot.genes(), carriers, plot.genes())
  }
}

fn Tally.step(self, plot: Plot) -> Tally {
  spec scale = power(plot.genes(), plot.genes())
  claim result.added_up(:chance) == scale * @added_up(:chance)
  claim result.added_up(:frequency) == scale * @added_up(:frequency)
  claim result.added_up(:loss) >= scale * @added_up(:loss)

  var next = Tally {}
  for at, outcome in @outcomes {
    invariant next.added_up(:chance) == scale * added_up(@outcomes[..at], :chance)
    invariant next.added_up(:frequency) == scale * added_up(@outcomes[..at], :frequency)
    invariant next.added_up(:loss) >= scale * added_up(@outcomes[..at], :loss)

    next.add_all(outcome.ways, outcomes(plot, outcome.state))
  }

  next
}

// The chance of every state that a plot's seeds may be in.
pub type Chances { pub readonly plot: Plot, tally: Tally, pub readonly total: Nat }
  // The chances total exactly one.
  claim @tally.added_up(:chance) == @total.value() > 0

  // The expected frequency is exactly the one that the stored seed had.
  claim @tally.added_up(:frequency) * @plot.frequency.whole
    == 2 * @plot.genes() * @plot.frequency.parts * @total.value()

// The number of ways in which the variant is lost.
pub spec fn Chances.lost(self) -> Int { @tally.added_up(:loss) }

// Draws the first planting from stored seed.
pub fn sow(plot: Plot) -> Chances {
  claim result.plot == plot

  var tally = Tally {}
  tally.add_all(nat(1), draw_pool(plot.genes(), plot.frequency.parts, plot.frequency.whole))
  Chances { plot, tally, total: nat(plot.frequency.whole).pow(plot.genes()) }
}

// Grows the seeds, and draws the next planting from their harvest.
pub fn Chances.regrown(self) -> Chances {
  claim result.plot == @plot

  // The chance of loss never falls.
  claim result.lost() * @total.value() >= @lost() * result.total.value()

  Chances { plot: @plot, tally: @tally.step(@plot), total: @total.mul(branches(@plot)) }
}

pub fn after(plot: Plot, regrowings: Size) -> Chances {
  claim result.plot == plot

  var chances = sow(plot)
  for _ in 0..regrowings { chances = chances.regrown() }
  chances
}

pub spec fn ways_in(counts: [Nat]) -> Int { counts.sum(ways => ways.value()) }

pub spec fn carriers_in(counts: [Nat]) -> Int {
  range_list(0, counts.size).sum(carriers => carriers * counts[carriers].value())
}

// Returns the ways, out of `total`, in which 0, 1, 2 … of the genes carry the variant.
pub fn Chances.gene_counts(self) -> List<Nat> {
  claim result.size == @plot.genes() + 1
  claim result[0].value() == @lost()
  claim ways_in(result) == @total.value()
  claim carriers_in(result) * @plot.frequency.whole
    == @plot.genes() * @plot.frequency.parts * @total.value()

  var counts = List.filled(@plot.genes() + 1, Nat.zero())
  for at, outcome in @tally.outcomes {
    spec done = @tally.outcomes[..at]

    invariant counts.size == @plot.genes() + 1
    invariant counts[0].value() == added_up(done, :loss)
    invariant ways_in(counts) == added_up(done, :chance)
    invariant 2 * carriers_in(counts) == added_up(done, :frequency)

    :pool(carriers) = outcome.state
    counts[carriers] = counts[carriers].add(outcome.ways)
  }

  counts
}
