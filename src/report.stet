// The text that each command prints.
import big { Nat }
import parallel
import unicode
import ./collection { Amount }
import ./exact
import ./needs { Finder, Goal }
import ./percent
import ./plan { Allotment, Plan }
import ./plot { Frequency, Harvest, Plants, Plot, Pollination, max_plants }
import ./risk
import ./schedule { Schedule }
import ./scheme { Scheme }
import ./ways { nat }
import ./year { Year }

// The most plants that a curator may ask about directly, since the memory grows with them.
pub const max_asked_plants = 100_000

fn describe(frequency: Frequency, pollination: Pollination, plants: Plants) -> Text {
  counted = plants.with_noun("{pollination}-pollinated plant", "{pollination}-pollinated plants")
  "{counted}, with a variant at {frequency}"
}

pub fn comparison(
  frequency: Frequency,
  pollination: Pollination,
  plants: Plants,
  regrowings: Size,
) -> Text {
  proved require plants <= max_asked_plants

  pooled = risk.history(Plot { frequency, pollination, harvest: :pooled, plants }, regrowings)
  one_seed = risk.history(Plot { frequency, pollination, harvest: :one_seed, plants }, regrowings)
  var rows: List<List<Text>> = [["regrowings", "pooled", "one seed per plant"]]
  for done in 0..=regrowings {
    rows.push(["{done}", percent.text(pooled[done]), percent.text(one_seed[done])])
  }

  """
    {describe(frequency, pollination, plants)}
    Chance that it's lost:

    {unicode.format_table(rows, [:right, :right, :right])}
    """
}

fn fraction(ways: Nat, total: Nat) -> Text {
  common = ways.gcd(total)
  above = (ways.div_rem(common) else panic("a total isn't 0")).quotient
  below = (total.div_rem(common) else panic("a total isn't 0")).quotient
  if below == nat(1) { "{above}" } else { "{above}/{below}" }
}

fn count_row(label: Str, ways: Nat, total: Nat) -> List<Text> {
  [label, percent.text(percent.rounded_up(ways, total)), fraction(ways, total)]
}

// The total and the expected frequency are worked out from the rows, so that they check them.
pub fn counts(plot: Plot, regrowings: Size) -> Text {
  proved require plot.plants <= max_asked_plants

  chances = exact.after(plot, regrowings)
  copies_per_gene = 2 / plot.pollination.genes_per_plant
  var rows: List<List<Text>> = [["copies", "chance", "exactly"]]
  var all_ways = Nat.zero(), all_carriers = Nat.zero()
  for carriers, ways in chances.gene_counts() {
    rows.push(count_row("{carriers * copies_per_gene}", ways, chances.total))
    all_ways = all_ways.add(ways)
    all_carriers = all_carriers.add(ways.mul(nat(carriers)))
  }

  rows.push(count_row("total", all_ways, chances.total))
  expected = fraction(all_carriers, chances.total.mul(nat(plot.genes())))
  """
    {describe(plot.frequency, plot.pollination, plot.plants)}
    Copies of it after {regrowings.with_noun("regrowing", "regrowings")} with {plot.harvest.phrase}:

    {unicode.format_table(rows, [:right, :right])}
    Expected frequency: {expected}

    """
}

fn space_text(space: Amount) -> Text { space.text().without_trailing_zeros() }

fn loss_text(allotment: Allotment, scheme: Scheme, harvest: Harvest) -> Text {
  if harvest == scheme.harvest { return percent.text(allotment.risk) }
  percent.text(Scheme { ..scheme, harvest }.risk(allotment.collection, allotment.plants))
}

fn allotment_row(allotment: Allotment, scheme: Scheme) -> List<Text> {
  Allotment { collection, plants, .. } = allotment
  [
    collection.name,
    "{collection.pollination}",
    "{collection.frequency}",
    "{plants}",
    space_text(collection.plant_space * plants),
    loss_text(allotment, scheme, :pooled),
    loss_text(allotment, scheme, :one_seed),
    "{collection.target}",
  ]
}

// A table's rows, with its headings first.
type Rows = List<List<Text>>

// The first columns hold words, and the others hold numbers.
fn table_text(rows: Rows, word_columns: Size) -> Text {
  alignments: List<unicode.Align> =
    List.filled_by(rows[0].size, at => if at < word_columns { :left } else { :right })
  unicode.format_table(rows, alignments)
}

fn planting_rows(plan: Plan) -> Rows {
  header: List<Text> = [
    "collection", "pollination", "frequency", "plants", "space", "loss pooled", "loss one seed",
    "target",
  ]
  [header] + parallel.map(plan.allotments, allotment => allotment_row(allotment, plan.scheme))
}

fn miss_rows(missed: [Allotment], take finder: Finder) -> Rows {
  goals = missed.map(each => Goal.for_target(each.collection))
  var rows: Rows = [["collection", "loss", "target", "plants", "plants needed"]]
  for at, needed in finder.fewest_plants(goals) {
    rows.push([
      missed[at].collection.name,
      percent.text(missed[at].risk),
      "{missed[at].collection.target}",
      "{missed[at].plants}",
      if needed is some(plants) { "{plants}" } else { "over {max_plants}" },
    ])
  }

  rows
}

fn verdict(misses: Rows) -> Text {
  count = misses.size - 1
  if count == 0 { return "Every collection meets its target.\n" }

  """
    {count.with_noun("collection misses its target", "collections miss their targets")}:

    {table_text(misses, word_columns: 1)}
    """
}

fn scheme_text(scheme: Scheme) -> Text {
  "{scheme.regrowings.with_noun("regrowing", "regrowings")} with {scheme.harvest.phrase}"
}

fn space_used(plan: Plan) -> Text {
  planted = space_text(plan.field - plan.spare)
  "{planted} planted and {space_text(plan.spare)} spare, of {space_text(plan.field)}"
}

// What's printed for a list, and whether every collection in it meets its target.
pub data Answer { text: Text, meets_targets: Bool }

pub fn field_plan(plan: Plan) -> Answer {
  missed = plan.misses()
  text = """
    Plan for {scheme_text(plan.scheme)}
    Space: {space_used(plan)}

    {table_text(planting_rows(plan), word_columns: 2)}
    {verdict(miss_rows(missed, Finder(plan.scheme)))}
    """
  Answer { text, meets_targets: missed.is_empty() }
}

fn with_years(rows: Rows, heading: Str, years: [Year]) -> Rows {
  require rows.size == years.size + 1

  cells: List<Text> = ["{heading}"] + years.map(year => "{year}")
  List.filled_by(rows.size, at => rows[at] + [cells[at]])
}

pub fn field_schedule(schedule: Schedule) -> Answer {
  var text = "Schedule for {scheme_text(schedule.scheme)}\n\n"
  for season in schedule.seasons {
    deadlines = season.positions.map(at => schedule.stocks[at].regrow_by)
    rows = with_years(planting_rows(season.plan), "regrow by", deadlines)
    text.add("{season.year}: {space_used(season.plan)}\n\n{table_text(rows, word_columns: 2)}\n")
  }

  missed = schedule.misses()
  rows = miss_rows(missed.map(each => each.allotment), schedule.finder)
  text.add(verdict(with_years(rows, "year", missed.map(each => each.year))))
  Answer { text, meets_targets: missed.is_empty() }
}
