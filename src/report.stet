// The text that each command prints.
import big { Nat }
import unicode
import ./exact
import ./percent
import ./plot { Plot }
import ./risk
import ./ways { nat }

fn describe(plot: Plot) -> Text {
  plants = plot.plants.with_noun(
    "{plot.pollination}-pollinated plant",
    "{plot.pollination}-pollinated plants",
  )
  "{plants}, with a variant at {plot.frequency}"
}

// Shows both harvests, whichever the plot has.
pub fn comparison(plot: Plot, regrowings: Size) -> Text {
  pooled = risk.history(Plot { ..plot, harvest: :pooled }, regrowings)
  one_seed = risk.history(Plot { ..plot, harvest: :one_seed }, regrowings)
  var rows: List<List<Text>> = [["regrowings", "pooled", "one seed per plant"]]
  for done in 0..=regrowings {
    rows.push(["{done}", percent.text(pooled[done]), percent.text(one_seed[done])])
  }

  """
    {describe(plot)}
    Chance that it's lost:

    {unicode.format_table(rows, [:right, :right, :right])}
    """
}

fn fraction(ways: Nat, total: Nat) -> Text {
  common = ways.gcd(total)
  above = (ways.div_rem(common) else panic("a total isn't 0")).quotient
  below = (total.div_rem(common) else panic("a total isn't 0")).quotient
  if below == nat(1) { "{above}" } else { "{above}/{below}" }
}

fn count_row(label: Str, ways: Nat, total: Nat) -> List<Text> {
  [label, percent.text(percent.rounded_up(ways, total)), fraction(ways, total)]
}

// The total and the expected frequency are worked out from the rows, so that they check them.
pub fn counts(plot: Plot, regrowings: Size) -> Text {
  chances = exact.after(plot, regrowings)
  copies_per_gene = 2 / plot.pollination.genes_per_plant
  var rows: List<List<Text>> = [["copies", "chance", "exactly"]]
  var all_ways = Nat.zero(), all_carriers = Nat.zero()
  for carriers, ways in chances.gene_counts() {
    rows.push(count_row("{carriers * copies_per_gene}", ways, chances.total))
    all_ways = all_ways.add(ways)
    all_carriers = all_carriers.add(ways.mul(nat(carriers)))
  }

  rows.push(count_row("total", all_ways, chances.total))
  expected = fraction(all_carriers, chances.total.mul(nat(plot.genes())))
  """
    {describe(plot)}
    Copies of it after {regrowings.with_noun("regrowing", "regrowings")} with {plot.harvest.phrase}:

    {unicode.format_table(rows, [:right, :right])}
    Expected frequency: {expected}

    """
}
