// Finds the fewest plants that bring a collection's risk down to a level. It relies on more plants
// never raising the risk.
import parallel
import ./collection { Collection }
import ./percent { Millionths }
import ./plot { Plants, Plot, max_plants }
import ./risk
import ./scheme { Scheme }

pub data Goal { collection: Collection, level: Millionths, most_plants: Size = max_plants }

// It doubles the plants until they're enough, and then halves the gap. Every search starts from 0,
// so that those for nearby levels try mostly the same numbers, whose risks are already known.
data Search { goal: Goal, too_few: Size, enough: Size? }

fn Search.new(goal: Goal) -> Search {
  Search { goal, too_few: 0, enough: if goal.level == percent.million { 0 } else { none } }
}

// Returns none once the search is over.
fn Search.next_try(self) -> Plants? {
  if @enough is some(enough) {
    return if enough - @too_few > 1 { (@too_few + enough) / 2 } else { none }
  }

  if @too_few >= @goal.most_plants { none } else { Plants.of(max(2 * @too_few, 1)) }
}

// Remembers risks from one search to the next, and shares them among collections that are alike.
pub type Finder { scheme: Scheme, risks: Map<Plot, Millionths> }

pub fn Finder.new(scheme: Scheme) -> Finder { Finder { scheme, risks: Map() } }

fn Finder.learn(edit self, plots: [Plot]) {
  unknown = Set.of(plots.filter(plot => not @risks.has(plot))).keys()
  for at, chance in parallel.map(unknown, plot => risk.after(plot, @scheme.regrowings)) {
    @risks[unknown[at]] = chance
  }
}

// A goal gets none if it takes more than its `most_plants`. The searches advance together, so that
// each round's risks can be worked out on all cores.
pub fn Finder.fewest_plants(edit self, goals: [Goal]) -> List<Size?> {
  var searches = goals.map(goal => Search(goal))
  loop {
    plots = searches.filter_map(each => @scheme.plot(each.goal.collection, try each.next_try()))
    if plots.is_empty() { break }

    @learn(plots)
    for edit search in searches {
      plants = search.next_try() else continue
      if @risks[@scheme.plot(search.goal.collection, plants)] <= search.goal.level {
        search.enough = plants
      } else {
        search.too_few = plants
      }
    }
  }

  searches.map(each => {
    plants = try each.enough
    if plants <= each.goal.most_plants { plants } else { none }
  })
}
