// Finds the fewest plants that bring a collection's risk down to a level. It relies on more plants
// never raising the risk.
import parallel
import ./collection { Collection }
import ./percent { Millionths }
import ./plot { Plants, Plot, max_plants }
import ./risk
import ./scheme { Scheme }

pub data Goal { collection: Collection, level: Millionths, most_plants: Size = max_plants }
  where most_plants <= max_plants

pub fn Goal.for_target(collection: Collection) -> Goal {
  Goal { collection, level: collection.target.chance }
}

// The plants that are found reach the level, and one fewer wouldn't. If none are found, the most
// that are allowed, or even more, were too few.
pub spec fn Goal.is_answered(self, scheme: Scheme, found: Size?) -> Bool {
  plants = found else return any tried: Size {
    @most_plants <= tried <= 2 * @most_plants and scheme.misses(@collection, tried, @level)
  }

  plants <= @most_plants
    and scheme.meets(@collection, plants, @level)
    and (plants == 0 or scheme.misses(@collection, plants - 1, @level))
}

// So no smaller number reaches the level, provided that more plants never raise the risk.
pub proof fn none_fewer(goal: Goal, scheme: Scheme, found: Size?, plants: Size) {
  require goal.is_answered(scheme, found), scheme.never_rises(goal.collection, 2 * goal.most_plants)
  require plants <= goal.most_plants, scheme.meets(goal.collection, plants, goal.level)
  claim found is some(fewest) and fewest <= plants
}

// It doubles the plants until they're enough, and then halves the gap. Every search starts from 0,
// so that those for nearby levels try mostly the same numbers, whose risks are already known.
data Search { goal: Goal, too_few: Size, enough: Size? }

fn Search.new(goal: Goal) -> Search {
  Search { goal, too_few: 0, enough: if goal.level == percent.million { 0 } else { none } }
}

spec fn Search.is_sound(self, scheme: Scheme) -> Bool {
  Goal { collection, level, most_plants } = @goal
  if @enough is some(enough)
      and not (@too_few <= enough <= min(2 * most_plants, max_plants)
        and scheme.meets(collection, enough, level)) {
    return false
  }

  @too_few <= min(2 * most_plants, max_plants)
    and (@enough == 0 or scheme.misses(collection, @too_few, level))
}

// Returns none once the search is over.
fn Search.next_try(self) -> Plants? {
  if @enough is some(enough) {
    return if enough - @too_few > 1 { (@too_few + enough) / 2 } else { none }
  }

  if @too_few >= @goal.most_plants { none } else { (2 * @too_few).clamp(1, max_plants) }
}

fn Search.answer(self) -> Size? {
  claim every scheme: Scheme {
    if @is_sound(scheme) and @next_try() is none { @goal.is_answered(scheme, result) }
  }

  plants = try @enough
  if plants <= @goal.most_plants { plants } else { none }
}

// Remembers risks from one search to the next, and shares them among collections that are alike.
pub type Finder { pub readonly scheme: Scheme, risks: Map<Plot, Millionths> }
  claim every plot, chance in @risks { risk.known(plot, @scheme.regrowings) == chance }

pub fn Finder.new(scheme: Scheme) -> Finder { Finder { scheme, risks: Map() } }

fn Finder.learn(edit self, plots: [Plot]) {
  claim @scheme == old @scheme

  unknown = Set.of(plots.filter(plot => not @risks.has(plot))).keys()
  regrowings = @scheme.regrowings
  chances = parallel.map(unknown, plot => risk.known(plot, regrowings))
  for at, chance in chances {
    @risks[unknown[at]] = chance else panic("a risk that was worked out is known")
  }
}

// The risk for the search's next try has to have been learned.
fn Finder.advance(self, search: Search) -> Search {
  claim result.goal == search.goal
  claim if search.is_sound(@scheme) { result.is_sound(@scheme) }

  plants = search.next_try() else return search
  if @risks[@scheme.plot(search.goal.collection, plants)] <= search.goal.level {
    Search { ..search, enough: plants }
  } else {
    Search { ..search, too_few: plants }
  }
}

// A goal gets none if it takes more than its `most_plants`. The searches advance together, so that
// each round's risks can be worked out on all cores.
pub fn Finder.fewest_plants(edit self, goals: [Goal]) -> List<Size?> {
  claim @scheme == old @scheme and result.size == goals.size
  claim every at, goal in goals { goal.is_answered(@scheme, result[at]) }

  var searches = goals.map(goal => Search(goal))
  loop {
    invariant @scheme == old @scheme and searches.size == goals.size
    invariant every at, search in searches { search.goal == goals[at] and search.is_sound(@scheme) }

    plots = searches.filter_map(each => @scheme.plot(each.goal.collection, try each.next_try()))
    if plots.is_empty() { break }

    @learn(plots)
    searches = searches.map(search => @advance(search))
  }

  prove every search in searches { search.next_try() is none }
  searches.map(search => search.answer())
}
