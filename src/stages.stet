// What may happen to one state of a plot in one stage of regrowing, and in how many ways.
//
// Gene counts alone describe a pooled harvest. When crossing plants each leave one seed, it also
// matters how the genes are paired, so that regrowing takes three stages. Taken in one, its work
// would grow as the fourth power of the number of plants, and not the third.
import big { Nat, power }
import ./model { Point, Question }
import ./plot { Plot }
import ./ways { choose, factorial, nat }

pub type Stage =
  | redraw     // a pool gives the next pool
  | lay_eggs   // each of the plants makes one egg
  | pollinate  // each of the eggs gets pollen from any plant, its own included
  | pair_up    // the gametes meet at random, and make the next plants

// Each number counts those that carry the variant, apart from `other_eggs`.
pub type State =
  | pool(genes: Size)
  | plants(with_two_copies: Size, with_one_copy: Size)
  | eggs(eggs: Size, parents_genes: Size)
  | gametes(eggs: Size, other_eggs: Size, pollen: Size)

// The ways of a `:gametes` state are those of each single choice of the eggs that get the variant's
// pollen. That lets `pair_up` share them out without dividing.
pub data Outcome { state: State, ways: Nat }

// What the rules add up over the outcomes. A `future` is the model's ways to reach an event.
pub spec type Measure = chance | frequency | loss | future(Plot, Question)

pub spec fn State.point(self) -> Point {
  match self {
    :pool(genes) => :pool(genes)
    :plants(two, one) => :plants(two, one)
    :eggs(eggs, parents_genes) => :eggs(eggs, parents_genes)
    :gametes(eggs, _, pollen) => :gametes(eggs, pollen)
  }
}

// The number of the planting's genes that are expected to carry the variant, doubled to be whole.
pub spec fn doubled_carriers(state: State) -> Int {
  match state {
    :pool(genes) => 2 * genes
    :plants(two, one) => 2 * (2 * two + one)
    :eggs(eggs, parents_genes) => 2 * eggs + parents_genes
    :gametes(eggs, _, pollen) => 2 * (eggs + pollen)
  }
}

pub spec fn worth(measure: Measure, state: State) -> Int {
  choices = if state is :gametes(eggs, others, pollen) { choose(eggs + others, pollen) } else { 1 }
  match measure {
    :chance => choices
    :frequency => choices * doubled_carriers(state)
    :loss => if doubled_carriers(state) == 0 { choices } else { 0 }
    :future(plot, question) => choices * question.ways(plot, state.point())
  }
}

pub spec fn added_up(outcomes: [Outcome], measure: Measure) -> Int {
  outcomes.sum(outcome => outcome.ways.value() * worth(measure, outcome.state))
}

// Draws each gene of a planting at random from seed in which `parts` of `whole` carry the variant.
pub fn draw_pool(genes: Size, parts: Int, whole: Int) -> List<Outcome> {
  require 0 <= parts <= whole
  claim added_up(result, :chance) == power(whole, genes)
  claim added_up(result, :frequency) * whole == 2 * genes * parts * power(whole, genes)
  claim every plot: Plot, question: Question {
    added_up(result, :future(plot, question))
      == question.ways_below(plot, :binomial(genes, parts, whole), :pools, 0, genes + 1)
  }

  var outcomes = List<Outcome>()
  for carriers, count in ways.in_any_order(genes, parts, whole - parts) {
    invariant added_up(outcomes, :chance) == ways.ways_below(genes, carriers, parts, whole - parts)
    invariant added_up(outcomes, :frequency)
      == 2 * ways.carriers_below(genes, carriers, parts, whole - parts)
    invariant every plot: Plot, question: Question {
      added_up(outcomes, :future(plot, question))
        == question.ways_below(plot, :binomial(genes, parts, whole), :pools, 0, carriers)
    }

    outcomes.push(Outcome { state: :pool(carriers), ways: count })
  }

  proof ways.binomial_sums(genes, parts, whole - parts)
  outcomes
}

// A plant with one copy passes it on half the time. Each other plant's two choices are alike.
fn lay_eggs(plants: Size, two: Size, one: Size) -> List<Outcome> {
  require one <= plants
  claim added_up(result, :chance) == power(2, plants)
  claim added_up(result, :frequency) == power(2, plants) * worth(:frequency, :plants(two, one))
  claim added_up(result, :loss) >= power(2, plants) * worth(:loss, :plants(two, one))
  claim every plot: Plot, question: Question {
    added_up(result, :future(plot, question))
      == power(2, plants - one)
        * question.ways_below(plot, :binomial(one, 1, 2), :eggs(2 * two + one), two, one + 1)
  }

  alike = nat(2).pow(plants - one)
  parents_genes = 2 * two + one
  var outcomes = List<Outcome>()
  for passed, count in ways.in_any_order(one, 1, 1) {
    spec so_far = alike.value() * ways.ways_below(one, passed, 1, 1)

    invariant added_up(outcomes, :chance) == so_far
    invariant added_up(outcomes, :frequency)
      == (2 * two + parents_genes) * so_far
        + 2 * alike.value() * ways.carriers_below(one, passed, 1, 1)
    invariant added_up(outcomes, :loss) == if parents_genes == 0 { so_far } else { 0 }
    invariant every plot: Plot, question: Question {
      added_up(outcomes, :future(plot, question))
        == alike.value()
          * question.ways_below(plot, :binomial(one, 1, 2), :eggs(parents_genes), two, passed)
    }

    outcomes.push(Outcome { state: :eggs(two + passed, parents_genes), ways: count.mul(alike) })
  }

  proof ways.binomial_sums(one, 1, 1)
  proof big.exponents_add(2, plants - one, one)
  outcomes
}

// Draws each egg's pollen at random from a cloud in which `parts` of `whole` carry the variant.
pub fn pollinate(plants: Size, eggs: Size, parts: Int, whole: Int) -> List<Outcome> {
  require eggs <= plants, 0 <= parts <= whole
  spec scale = power(whole, plants)
  claim added_up(result, :chance) == scale
  claim added_up(result, :frequency) * whole == 2 * (eggs * whole + plants * parts) * scale
  claim added_up(result, :loss) >= if eggs == 0 and parts == 0 { scale } else { 0 }
  claim every plot: Plot, question: Question {
    added_up(result, :future(plot, question))
      == question.ways_below(plot, :binomial(plants, parts, whole), :gametes(eggs), 0, plants + 1)
  }

  var outcomes = List<Outcome>()
  for pollen, count in ways.in_one_order(plants, parts, whole - parts) {
    spec so_far = ways.ways_below(plants, pollen, parts, whole - parts)

    invariant added_up(outcomes, :chance) == so_far
    invariant added_up(outcomes, :frequency)
      == 2 * eggs * so_far + 2 * ways.carriers_below(plants, pollen, parts, whole - parts)
    invariant added_up(outcomes, :loss) >= if eggs == 0 and parts == 0 { so_far } else { 0 }
    invariant every plot: Plot, question: Question {
      added_up(outcomes, :future(plot, question))
        == question.ways_below(plot, :binomial(plants, parts, whole), :gametes(eggs), 0, pollen)
    }

    outcomes.push(Outcome { state: :gametes(eggs, plants - eggs, pollen), ways: count })
  }

  proof ways.binomial_sums(plants, parts, whole - parts)
  outcomes
}

fn pair_up(plants: Size, eggs: Size, other_eggs: Size, pollen: Size) -> List<Outcome> {
  require eggs + other_eggs == plants, pollen <= plants
  claim every measure: Measure {
    measure is :future(_, _)
      or added_up(result, measure) == worth(measure, :gametes(eggs, other_eggs, pollen))
  }

  claim every plot: Plot, question: Question {
    added_up(result, :future(plot, question)) == question.ways_below(
      plot,
      :overlap(plants, eggs, pollen),
      :plants(eggs + pollen),
      0,
      eggs + 1,
    )
  }

  other_choices = ways.choices(other_eggs)
  var outcomes = List<Outcome>()
  for two, count in ways.choices(eggs) {
    spec so_far = ways.splits_below(eggs, other_eggs, pollen, two)

    invariant added_up(outcomes, :chance) == so_far
    invariant added_up(outcomes, :frequency) == 2 * (eggs + pollen) * so_far
    invariant added_up(outcomes, :loss) == if eggs + pollen == 0 { so_far } else { 0 }
    invariant every plot: Plot, question: Question {
      added_up(outcomes, :future(plot, question))
        == question.ways_below(plot, :overlap(plants, eggs, pollen), :plants(eggs + pollen), 0, two)
    }

    if 0 <= pollen - two <= other_eggs {
      outcomes.push(Outcome {
        state: :plants(two, eggs + pollen - 2 * two),
        ways: count.mul(other_choices[pollen - two]),
      })
    }
  }

  proof ways.all_splits(eggs, other_eggs, pollen)
  outcomes
}

// The number of equally likely ways in which a stage goes on from any state.
pub spec fn Stage.scale(self, plot: Plot) -> Int {
  claim result > 0

  match self {
    :redraw => power(plot.genes(), plot.genes())
    :lay_eggs => power(2, plot.plants)
    :pollinate => power(2 * plot.plants, plot.plants)
    :pair_up => 1
  }
}

// The model also counts the orders that pollen grains can be in, which changes no chance.
pub spec fn Stage.orders(self, plot: Plot) -> Int {
  if self is :pair_up { factorial(plot.plants) } else { 1 }
}

// Two of the stages start a regrowing, and the others go on with one.
pub spec fn Stage.regrowings(self) -> Int {
  if self is :redraw | :lay_eggs { 1 } else { 0 }
}

pub fn Stage.branches(self, plot: Plot) -> Nat {
  claim result.value() == @scale(plot)

  match self {
    :redraw => nat(plot.genes()).pow(plot.genes())
    :lay_eggs => nat(2).pow(plot.plants)
    :pollinate => nat(2 * plot.plants).pow(plot.plants)
    :pair_up => nat(1)
  }
}

pub fn Stage.outcomes(self, plot: Plot, state: State) -> List<Outcome> {
  claim added_up(result, :chance) == @scale(plot) * worth(:chance, state)
  claim added_up(result, :frequency) == @scale(plot) * worth(:frequency, state)

  // A lost variant never reappears: all of a lost state's ways lead to lost states.
  claim added_up(result, :loss) >= @scale(plot) * worth(:loss, state)

  // The stage takes the model's step.
  claim every question: Question {
    added_up(result, :future(plot, question)) * @orders(plot)
      == worth(:future(plot, question.later(@regrowings())), state)
  }

  if state is :gametes(_, _, pollen) and pollen <= plot.plants {
    proof ways.orders_by_choice(plot.plants, pollen)
  }

  match (self, state) {
    (:redraw, :pool(genes)) => draw_pool(plot.genes(), genes, plot.genes())
    (:lay_eggs, :plants(two, one)) => lay_eggs(plot.plants, two, one)
    (:pollinate, :eggs(eggs, genes)) => pollinate(plot.plants, eggs, genes, 2 * plot.plants)
    (:pair_up, :gametes(eggs, other_eggs, pollen)) => pair_up(plot.plants, eggs, other_eggs, pollen)
    else => panic("a stage is only given the states that the one before it makes")
  }
}
